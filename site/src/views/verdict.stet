// What tonight holds for the place that's on the stage.
import ../game
import ../rules/night { Bedroom }
import ../rules/timing { Progress }
import ../state/playback
import ../state/selection
import ../words
import ./tools { RoundUp, Tools }

pub view Verdict() {
  <section class="verdict" aria-label="Forecast">
    if selection.bedroom is some(bedroom) {
      <BedroomVerdict bedroom={bedroom}/>
    } else {
      <h2>"{game.grazing.size} sheep in the pasture"</h2>
      <p>"They eat hay and earn nothing. Their numbers are for the lowest fence."</p>
    }
    if playback.is_day { <RoundUp/> }
  </section>
}

view BedroomVerdict(bedroom: Bedroom) {
  live is_counting =
    playback.elapsed is some(elapsed) and Progress(bedroom.run, elapsed).state == :counting

  <div role="status">
    if @is_counting {
      <h2>"Counting sheep…"</h2>
      <p class="explanation">"Choose another house to look in on it."</p>
    } else {
      <h2 class.sleeps={bedroom.run.is_asleep()}>{words.headline(bedroom.run)}</h2>
      <p class="explanation">{words.explanation(bedroom.run)}</p>
    }
  </div>
  <p class="terms muted">{words.terms(bedroom)}</p>
  if playback.is_day { <Tools bedroom={bedroom}/> }
}
