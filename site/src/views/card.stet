// The sheep that the player has picked, or else the one that's closest to going.
import ../game
import ../names
import ../rules/farm { sale_price, training_price }
import ../rules/prices { trained }
import ../rules/sheep { Nature, Sheep }
import ../rules/street { lowest_height }
import ../state/deals
import ../state/selection
import ../words
import ./effect { Effect }
import ./portrait { Portrait }
import ./price { Price }
import ./send { Send }

pub view Card() {
  <section class="panel sheep-card" aria-label="Sheep" tabindex="-1">
    if selection.featured is some(member) {
      <About member={member}/>

      // The key stops a double click from dealing in the next sheep that's shown here.
      <Choices key={member.id} member={member}/>
    } else {
      <Legend/>
    }
  </section>
}

view Legend() {
  <h2>"Pick a sheep to train, sell or move her"</h2>
  <Key nature={Nature { wariness: 0, ribbon: :red }}>
    "A number is how many she must see jump. A crown marks a leader, who needs none."
  </Key>
  <Key nature={Nature { wariness: 3, ribbon: :blue, quirk: :loyal }}>
    "A scarf means that she counts only friends, who wear her color."
  </Key>
  <Key nature={Nature { wariness: 5, ribbon: :gold, quirk: :superstitious }}>
    "A charm means that she won’t go straight after a black sheep."
  </Key>
}

view Key(nature: Nature, children: view()) {
  <div class="key"><Portrait nature={nature} height={lowest_height}/><small>children()</small></div>
}

view About(member: Sheep) {
  <div class="about">
    <Portrait nature={member.nature} height={selection.height}/>
    <div>
      <h2>"{names.name(member)} " <small class="muted">{words.looks(member.nature)}</small></h2>
      <p class="conditions">{words.conditions(member.nature, selection.height)}</p>
      if selection.bedroom is some(bedroom) {
        <p class="prospect muted">{words.prospect(member, bedroom.run)}</p>
      }
    </div>
  </div>
}

view Choices(member: Sheep) {
  live lesson = training_price([member])

  <div class="choices">
    if member.nature.wariness > 0 {
      <button
        class="small train"
        disabled={@lesson > game.farm.coins}
        on.click={deals.make(:train([member.id]))}
      >
        "Train to {trained(member.nature).need(selection.height)}" <Price coins={@lesson}/>
      </button>
      <div><Effect deal={:train([member.id])}/></div>
    } else {
      <button class="small train" disabled>"Train"</button>
      <small class="muted">"She has nothing to learn."</small>
    }

    <button class="small sell" on.click={deals.sell([member.id])}>
      "Sell" <Price coins={sale_price([member])} is_income/>
    </button>
    <div><Effect deal={:sell([member.id])}/></div>
    <Send ids={[member.id]}/>
  </div>
}
