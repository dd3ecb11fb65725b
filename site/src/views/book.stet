// A table of the sheep that are on the stage, for dealing in many at once, or by the keyboard.
import fields
import extra/data_table

import ../game
import ../names
import ../picture/crowd { Figure, Mood }
import ../rules/farm { sale_price, training_price }
import ../state/deals
import ../state/selection
import ../words
import ./effect { Effect }
import ./price { Price }
import ./send { Send }

data Entry {
  id: Int,
  name: Text,
  need: Int,
  temper: Text,
  coat: Text,
  ribbon: Text,
  tonight: Text,
  worth: Int,
}

pub Entry is fields.Fields

table outlook(mood: Mood) -> Str {
  :willing => "jumps"
  :balking => "balks"
  :closest => "closest to going"
  :resting => "rests"
}

fn entry(figure: Figure) -> Entry {
  nature = figure.sheep.nature
  Entry {
    id: figure.sheep.id,
    name: names.name(figure.sheep),
    need: figure.need,
    temper: nature.quirk.name,
    coat: words.coat(nature),
    ribbon: nature.ribbon.name,
    tonight: outlook(figure.mood),
    worth: sale_price([figure.sheep]),
  }
}

pub view Book() {
  live columns = [
    data_table.column("name", "Name"),
    data_table.column("need", "Must see", numeric: true),
    data_table.column("tonight", "Tonight", filter: true),
    data_table.column("temper", "Temper", filter: true),
    data_table.column("coat", "Coat", filter: true),
    data_table.column("ribbon", "Ribbon", filter: true),
    data_table.column("worth", "Sells for", numeric: true),
  ]
  live entries = selection.figures.map(entry)
  live table = data_table.table(
    @entries,
    row => "{row.id}",
    @columns,
    default_sort: "need",
    is_paged: false,
    selectable: true,
  )

  // A ticked sheep who has since been sold or sent away isn't dealt in again.
  live ticked = @entries.filter(row => @table.selected.has("{row.id}")).map(row => row.id)

  // A sheep who's ticked alone goes on the card, which is how the keyboard picks her.
  live ticked_alone: Int? = if @ticked is [only] { only } else { none }
  var last_ticked_alone: Int? = none

  task pick_ticked {
    restart on @ticked_alone

    // Opening the book doesn't drop a sheep who was picked on the stage.
    if @ticked_alone != @last_ticked_alone { selection.pick(@ticked_alone) }
    @last_ticked_alone = @ticked_alone
  }

  <section class="panel book" aria-label="Flock book">
    <h2>"Flock book " <small class="muted">{words.place(selection.shown)}</small></h2>
    <Dealings ids={@ticked}/>
    <data_table.Toolbar table={@table}/>
    <data_table.Table
      table={@table}
      label="Sheep"
      empty="There are no sheep here."
      class="rows"
      cards={false}
    />
  </section>
}

view Dealings(ids: List<Int>) {
  live ticked = game.farm.pick(ids)
  live lessons = training_price(@ticked)

  <div class="dealings">
    <b>
      if ids.is_empty() { "Tick sheep to deal in them together" } else { "{ids.size} ticked" }
    </b>
    <Send ids={ids}/>
    <button
      class="small train-all"
      disabled={not 0 < @lessons <= game.farm.coins}
      on.click={deals.make(:train(ids))}
    >
      "Train each" <Price coins={@lessons}/>
    </button>
    if @lessons > 0 { <Effect deal={:train(ids)}/> }
    <button class="small sell-all" disabled={ids.is_empty()} on.click={deals.sell(ids)}>
      "Sell" <Price coins={sale_price(@ticked)} is_income/>
    </button>
    if not ids.is_empty() { <Effect deal={:sell(ids)}/> }
  </div>
}
