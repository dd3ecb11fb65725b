// The state of the page.
import extra/undo
import widgets/dialog
import widgets/toasts

import ./picture/crowd
import ./rules/advice { woken }
import ./rules/farm { Deal, Farm, newcomer }
import ./rules/sheep { Sheep }
import ./rules/street { House, lowest_height }
import ./state/best
import ./state/playback { Evening }
import ./state/saving
import ./words

// Today's deals. Once another tab has made one, undoing these would erase it.
var history = undo.History<Farm>.new()

pub live farm = playback.evening?.farm else saving.farm
pub live night = @farm.tonight()
pub live grazing = @farm.flock.filter(it => it.bedroom is none)
pub live coins = @farm.coins + (if playback.is_morning { @farm.accounts(@night).net() } else { 0 })

// The house that the player last chose to look at, or none for the pasture.
var chosen: House? = House.baker

pub live bedroom = @night.look_into(@chosen)
pub live shown = @bedroom?.house
pub live height = @bedroom?.run.height else lowest_height

pub live figures = if @bedroom is some(bedroom) {
  crowd.lined_up(bedroom.run)
} else {
  crowd.put_to_grass(@grazing)
}

var picked: Int? = none

// The sheep on the card: the one that's picked while she's on the stage, or else the closest.
pub live featured: Sheep? = if @figures.first_where(it => it.sheep.id == @picked) is some(figure) {
  figure.sheep
} else {
  @bedroom?.run.closest()
}

pub fn show(place: House?) { @chosen = place }

pub fn pick(id: Int?) { @picked = id }

// The farm has been replaced, so its ids may now be other sheep's.
pub fn forget_old_farm() {
  @history.clear()
  @picked = none
}

// Returns whether the deal changed the farm.
pub fn make(deal: Deal) -> ignorable Bool {
  if not playback.is_day { return false }

  before = copy @farm
  var after = copy before
  after.make(deal) catch why {
    toasts.show(words.refusal(why), kind: :warning)
    return false
  }

  if after == before or not saving.save(after) { return false }
  @history.record(before)
  true
}

pub fn sell(ids: List<Int>) { make_and_warn(:sell(ids), "Selling", @farm.pick(ids)) }

pub fn send(ids: List<Int>, to: House?) { make_and_warn(:move(ids, to), "Moving", @farm.pick(ids)) }

fn make_and_warn(deal: Deal, doing: Str, whom: [Sheep]) {
  before = copy @night
  if not make(deal) { return }
  wakes = woken(before, @night).size
  if wakes > 0 {
    toasts.show(words.regret(doing, whom, wakes), kind: :warning)
  }
}

pub fn round_up() {
  if not make(:round_up) { return }
  if @night.first_awake() is some(bedroom) { @chosen = bedroom.house }
}

pub live can_undo = @history.can_undo()

pub fn undo_deal() {
  var restored = copy @farm
  if @history.undo(edit restored) { _ = saving.save(restored) }
}

pub fn lights_out() {
  if not playback.is_day { return }

  before = copy @farm
  var after = copy before
  after.pass_night()
  if not saving.save(after) { return }

  @history.clear()
  playback.start(Evening { farm: before, best: best.saved })
  if after.won_on is some(nights) { best.count_win(nights) }

  // There's nothing to watch in the pasture.
  if @shown is none { @chosen = @night.bedrooms.last()?.house }
}

pub fn begin_day() {
  if newcomer(@night) is some(house) { @chosen = house }
  @picked = none
  playback.stop()
}

// Returns whether a new game was started. The question is about the saved game, since another tab
// may have played on while this one shows an old night.
pub fn offer_new_game() -> Bool {
  saving.catch_up()
  is_sure = await dialog.confirm(
    "Start a new game?",
    detail: words.loss(saving.farm),
    accept: "Start over",
    is_destructive: true,
  )
  if is_sure { start_over() }
  is_sure
}

fn start_over() {
  saving.save_new_game()
  forget_old_farm()
  playback.stop()
  @chosen = House.baker
}
