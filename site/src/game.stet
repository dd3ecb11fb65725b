// The farm on the screen, and the turns that a game takes: lights out, a new day and a new game.
import widgets/dialog

import ./rules/farm { newcomer }
import ./rules/street { House }
import ./state/best
import ./state/deals
import ./state/playback { Evening }
import ./state/saving
import ./state/selection
import ./words

pub live farm = playback.evening?.farm else saving.farm
pub live night = @farm.tonight()
pub live grazing = @farm.flock.filter(it => it.bedroom is none)
pub live coins = @farm.coins + (if playback.is_morning { @farm.accounts(@night).net() } else { 0 })

pub fn lights_out() {
  if not playback.is_day { return }

  before = copy @farm
  var after = copy before
  after.pass_night()
  if not saving.save(after) { return }

  deals.end_undo()
  playback.start(Evening { farm: before, best: best.saved })
  if after.won_on is some(nights) { best.count_win(nights) }

  // There's nothing to watch in the pasture.
  if selection.shown is none { selection.show(@night.bedrooms.last()?.house) }
}

pub fn begin_day() {
  if newcomer(@night) is some(house) { selection.show(house) }
  selection.pick(none)
  playback.stop()
}

// Returns whether a new game was started. The question is about the saved game, since another tab
// may have played on while this one shows an old night.
pub fn offer_new_game() -> Bool {
  saving.catch_up()
  is_sure = await dialog.confirm(
    "Start a new game?",
    detail: words.loss(saving.farm),
    accept: "Start over",
    is_destructive: true,
  )
  if is_sure { start_over() }
  is_sure
}

fn start_over() {
  saving.save_new_game()
  forget_old_farm()
  playback.stop()
  selection.show(House.baker)
}

// The farm has been replaced, by a new game or another tab. Undo would erase what replaced it, and
// the picked id may now be another sheep's.
pub fn forget_old_farm() {
  deals.end_undo()
  selection.pick(none)
}
