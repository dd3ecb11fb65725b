// The buttons that lie over the street, one for the pasture and one for each house.
import ../game
import ../rules/night { Bedroom }
import ../rules/street { House }
import ../rules/timing { Progress }
import ../state/playback
import ../state/selection
import ../words

pub view Street() {
  <nav class="street" aria-label="Lullaby Lane">
    <button
      class="plot plain"
      aria-pressed={selection.shown is none}
      on.click={selection.show(none)}
    >
      <span class="sign">
        <Name full="Pasture" short="Pasture"/>
        <b>{game.grazing.size}</b>
      </span>
    </button>
    for house in House.all {
      if game.night.bedroom(house) is some(bedroom) {
        <Client bedroom={bedroom}/>
      } else {
        <div class="plot stranger">
          <span class="sign">
            <Name full={house.client} short={words.short_name(house)}/>
            <b>"needs {house.goal}"</b>
          </span>
        </div>
      }
    }
  </nav>
}

view Client(bedroom: Bedroom) {
  // By day, the sign shows how the night would end.
  live progress = Progress(bedroom.run, playback.elapsed else Int.max_value())

  <button
    class="plot plain"
    class.sleeps={@progress.state == :asleep}
    class.wakes={@progress.state == :awake}
    aria-pressed={selection.shown == bedroom.house}
    on.click={selection.show(bedroom.house)}
  >
    <span class="sign">
      <Name full={bedroom.house.client} short={words.short_name(bedroom.house)}/>
      <b>"{@progress.count}/{bedroom.run.goal}"</b>
    </span>
  </button>
}

// The style sheet shows whichever fits, and a screen reader always gets the full one.
view Name(full: Str, short: Str) {
  <span class="who">{full}</span>
  <span class="short" aria-hidden="true">{short}</span>
}
