// The rules, and the way to start again.
import widgets/dialog

import ../game
import ../rules/farm { sheep_per_bale }
import ../state/best
import ../words

pub view Help(on.close) {
  fn start_over() {
    if await game.offer_new_game() { await on.close() }
  }

  <dialog.Dialog class="help" aria-label="How to play" on.close={on.close()}>
    <h2 tabindex="-1" autofocus>"How to play"</h2>
    <p>
      "You hire out sheep to the insomniacs of Lullaby Lane. A client pays on counting enough of "
      "them in one unbroken run, and then the next house signs on. "
      <b>"Get all six houses asleep on the same night,"</b>
      " in as few nights as you can."
    </p>
    <ul>
      <li>
        <b>"Each sheep wears a number."</b>
        " She jumps once she has seen that many go first. If several are willing, the wariest "
        "goes next. If none is, the run stalls, and the closest speaks up."
      </li>
      <li>
        <b>"Some are fussy."</b>
        " A loyal sheep, in a scarf, counts only friends who wear her color. A superstitious "
        "one, with a charm, won’t go straight after a black sheep."
      </li>
      <li>
        <b>"Timid sheep are cheap."</b>
        " Hoard them, and then bridge the gap with a leader, a lesson or a lower fence. Green "
        "tags will jump tonight, and red ones won’t."
      </li>
      <li>
        <b>"The fair"</b>
        " comes on the day before every fifth night, when the dealer takes a fifth off each lot, "
        "though he never asks less than its sheep would sell for."
      </li>
      <li>
        <b>"A sheep works in one bedroom a night."</b>
        " Drag her to a house, tick several in the flock book, or have the dog fetch from the "
        "pasture."
      </li>
      <li>
        <b>"Round up the lane,"</b>
        " and the dog divides the whole flock afresh, for nothing. From the first house along, he "
        "leaves each client just the sheep who would bring sleep, or else passes the house over. "
        "The rest go to the first house he passed, or to the pasture. He goes only if it would "
        "help, and you can sometimes divide better."
      </li>
      <li>
        <b>"Wakefulness spreads."</b>
        " Whoever lies awake paces the floor, and the next house along needs a quarter more sheep."
      </li>
      <li>
        <b>"Hay"</b>
        " costs a coin a night for every {sheep_per_bale} sheep. You can undo any deal until "
        "lights out, a reload or a deal in another tab."
      </li>
    </ul>
    <footer class="row">
      <button class="ghost" on.click={await start_over()}>"New game"</button>
      if best.nights is some(nights) { <span class="muted">{words.best(nights)}</span> }
      <button class="primary end" on.click={on.close()}>"Back to the flock"</button>
    </footer>
  </dialog.Dialog>
}
