// Sheep for the Sleepless: the frame of the page.
import widgets/dialog
import widgets/toasts

import ./game
import ./state/playback
import ./state/saving
import ./state/selection
import ./views/book { Book }
import ./views/card { Card }
import ./views/market { Market }
import ./views/report { Report }
import ./views/stage { Stage }
import ./views/top { Top }
import ./views/verdict { Verdict }

// Whichever control starts a new game, the player has agreed to lose the old one.
claim before game.start_over() { dialog.confirm returned true }
claim before saving.save_new_game() { dialog.confirm returned true }

view Page() {
  <div class="game dark">
    <Top/>
    <main class="board">
      <div class="theatre"><Stage/><Verdict/></div>
      <aside>
        if playback.elapsed is some(elapsed) {
          <Report elapsed={elapsed}/>
        } else {
          <Card/><Market/>
        }
      </aside>
      if playback.is_day { <Book key={(game.farm.seed, selection.shown)}/> }
    </main>
    <dialog.ConfirmDialog/>
    <toasts.ToastList/>
  </div>
}
