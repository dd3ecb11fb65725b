// Making deals by day, and taking them back.
import extra/undo
import widgets/toasts

import ../game
import ../rules/advice { woken }
import ../rules/farm { Deal, Farm }
import ../rules/street { House }
import ../words
import ./playback
import ./saving
import ./selection

// The farm as it was before each of today's deals.
var history = undo.History<Farm>.new()

// Returns whether the deal changed the farm.
pub fn make(deal: Deal) -> ignorable Bool {
  if not playback.is_day { return false }

  before = copy game.farm
  var after = copy before
  after.make(deal) catch why {
    warn(words.refusal(why))
    return false
  }

  if after == before or not saving.save(after) { return false }
  @history.record(before)
  true
}

pub fn sell(ids: List<Int>) {
  sold = game.farm.pick(ids)
  wakes = make_and_count_woken(:sell(ids))
  if wakes > 0 { warn(words.sale_regret(sold, wakes)) }
}

pub fn send(ids: List<Int>, to: House?) {
  sent = game.farm.pick(ids)
  wakes = make_and_count_woken(:move(ids, to))
  if wakes > 0 { warn(words.move_regret(sent, wakes)) }
}

fn make_and_count_woken(deal: Deal) -> Int {
  before = copy game.night
  if make(deal) { woken(before, game.night).size } else { 0 }
}

fn warn(text: Str) { toasts.show(text, kind: :warning) }

pub fn round_up() {
  if not make(:round_up) { return }
  if game.night.first_awake() is some(bedroom) { selection.show(bedroom.house) }
}

pub live can_undo = @history.can_undo()

pub fn undo_last() {
  var restored = copy game.farm
  if @history.undo(edit restored) { _ = saving.save(restored) }
}

pub fn end_undo() { @history.clear() }
