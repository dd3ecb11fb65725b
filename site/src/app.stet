// Sheep for the Sleepless: the frame of the page.
import ./game
import ./views/stage { Stage }
import ./views/verdict { Verdict }

view Page() {
  <div class="game dark">
    <Top/>
    <main class="board">
      <div class="theatre"><Stage/><Verdict/></div>
    </main>
  </div>
}

view Top() {
  <header class="top">
    <h1>"Sheep for the Sleepless"</h1>
    <dl class="figures">
      <div><dt>"Night"</dt><dd>{game.farm.night}</dd></div>
      <div><dt>"Flock"</dt><dd>{game.farm.flock.size}</dd></div>
      <div><dt>"Coins"</dt><dd class="coins">{game.farm.coins.with_commas()}</dd></div>
    </dl>
  </header>
}
