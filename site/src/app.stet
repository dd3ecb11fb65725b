// Sheep for the Sleepless: the frame of the page.
import icons { Icon }

import ./game
import ./views/report { Report }
import ./views/stage { Stage }
import ./views/verdict { Verdict }

view Page() {
  <div class="game dark">
    <Top/>
    <main class="board">
      <div class="theatre"><Stage/><Verdict/></div>
      <aside>
        if game.elapsed is some(elapsed) { <Report elapsed={elapsed}/> }
      </aside>
    </main>
  </div>
}

view Top() {
  <header class="top">
    <h1>"Sheep for the Sleepless"</h1>
    <dl class="figures">
      <div><dt>"Night"</dt><dd>{game.farm.night}</dd></div>
      <div><dt>"Flock"</dt><dd>{game.farm.flock.size}</dd></div>
      <div><dt>"Coins"</dt><dd class="coins">{game.coins.with_commas()}</dd></div>
    </dl>
    <button class="primary" disabled={not game.is_day} on.click={game.lights_out()}>
      <Icon name={icons.moon}/>"Lights out"
    </button>
  </header>
}
