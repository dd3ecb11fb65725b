// Sheep for the Sleepless: the frame of the page.
import icons { Icon }
import widgets/toasts

import ./game
import ./views/book { Book }
import ./views/card { Card }
import ./views/market { Market }
import ./views/report { Report }
import ./views/stage { Stage }
import ./views/verdict { Verdict }
import ./words

view Page() {
  <div class="game dark">
    <Top/>
    <main class="board">
      <div class="theatre"><Stage/><Verdict/></div>
      <aside>
        if game.elapsed is some(elapsed) { <Report elapsed={elapsed}/> } else { <Card/><Market/> }
      </aside>
      if game.is_day { <Book key={game.shown}/> }
    </main>
    <toasts.ToastList/>
  </div>
}

view Top() {
  <header class="top">
    <h1>"Sheep for the Sleepless"</h1>
    <p class="news" class.calm={game.farm.news == :calm}>{words.tidings(game.farm.news)}</p>
    <dl class="figures">
      <div><dt>"Night"</dt><dd>{game.farm.night}</dd></div>
      <div><dt>"Flock"</dt><dd>{game.farm.flock.size}</dd></div>
      <div><dt>"Coins"</dt><dd class="coins">{game.coins.with_commas()}</dd></div>
    </dl>
    <button class="ghost" disabled={not game.can_undo} on.click={game.undo_deal()}>
      <Icon name={icons.undo_2}/>"Undo"
    </button>
    <button class="primary" disabled={not game.is_day} on.click={game.lights_out()}>
      <Icon name={icons.moon}/>"Lights out"
    </button>
  </header>
}
