// The bar along the top: the news, the purse and the main buttons.
import icons { Icon }

import ../game
import ../music_box
import ../state/best
import ../state/deals
import ../state/playback
import ../state/saving
import ../words
import ./help { Help }

pub view Top() {
  var shows_help = false

  <header class="top">
    <h1>"Sheep for the Sleepless"</h1>
    <div class="notices">
      if saving.has_lost_save {
        <p class="lost" role="alert">"Your saved game couldn’t be read, so this is a new one."</p>
      }
      <p
        id="news"
        tabindex="-1"
        class="news"
        class.calm={game.farm.news == :calm and game.farm.night > 1}
      >
        {words.bulletin(game.farm)}
      </p>
      if game.farm.won_on is some(nights) and best.nights is some(fewest) {
        <p class="won">"{words.win(nights)} {words.best(fewest)}"</p>
      }
    </div>
    <dl class="figures">
      <div><dt>"Night"</dt><dd>{game.farm.night}</dd></div>
      <div><dt>"Flock"</dt><dd>{game.farm.flock.size}</dd></div>
    </dl>
    <div class="buttons">
      <dl class="figures purse">
        <div><dt>"Coins"</dt><dd>{game.coins.with_commas()}</dd></div>
      </dl>
      <button
        class="ghost icon"
        aria-label={if music_box.is_muted { "Unmute" } else { "Mute" }}
        on.click={music_box.toggle()}
      >
        <Icon name={if music_box.is_muted { icons.volume_x } else { icons.volume_2 }}/>
      </button>
      <button class="ghost icon" aria-label="How to play" on.click={@shows_help = true}>
        <Icon name={icons.circle_help}/>
      </button>
      <button
        class="ghost"
        aria-label="Undo"
        disabled={not deals.can_undo}
        on.click={deals.undo_last()}
      >
        <Icon name={icons.undo_2}/><span class="wide-only">"Undo"</span>
      </button>
      <button class="primary" disabled={not playback.is_day} on.click={game.lights_out()}>
        <Icon name={icons.moon}/>"Lights out"
      </button>
    </div>
  </header>
  if @shows_help { <Help on.close={@shows_help = false}/> }
}
