// The state of the page.
import storage
import extra/undo
import widgets/dialog
import widgets/toasts

import ./picture/crowd
import ./rules/advice { woken }
import ./rules/farm { Deal, Farm, newcomer }
import ./rules/sheep { Sheep }
import ./rules/street { House, lowest_height }
import ./rules/timing { end_of_night, next_moment }
import ./state/saving
import ./words

// Today's deals. Once another tab has made one, undoing these would erase it.
var history = undo.History<Farm>.new()

// The fewest nights in which a game has been won.
live record = storage.slot<Int?>("best", none)

fn fewest(record: Int?, won_on: Int?) -> Int? {
  nights = won_on else return record
  min(nights, record else nights)
}

// A night is settled and saved at lights out, so nothing that happens as it plays can change it.
// Meanwhile the page shows the farm and the record as they were that evening.
var evening: Farm? = none
var evening_record: Int? = none
var played_ms = 0

pub live farm = @evening else saving.farm
pub live night = @farm.tonight()
pub live grazing = @farm.flock.filter(it => it.bedroom is none)

pub live is_day = @evening is none
pub live elapsed: Int? = if @is_day { none } else { @played_ms }
live night_ms = end_of_night(@night)
pub live is_morning = not @is_day and @played_ms >= @night_ms
live is_playing = not @is_day and not @is_morning
pub live coins = @farm.coins + (if @is_morning { @farm.accounts(@night).net() } else { 0 })

// The record is saved apart from the game, so a win counts here even if the record has been lost.
pub live best = fewest(if @is_playing { @evening_record } else { @record.value }, @farm.won_on)

// The house that the player last chose to look at, or none for the pasture.
var chosen: House? = House.baker

pub live bedroom = @night.look_into(@chosen)
pub live shown = @bedroom?.house
pub live height = @bedroom?.run.height else lowest_height

pub live figures = if @bedroom is some(bedroom) {
  crowd.lined_up(bedroom.run)
} else {
  crowd.put_to_grass(@grazing)
}

var picked: Int? = none

// The sheep on the card: the one that's picked while she's on the stage, or else the closest.
pub live featured: Sheep? = if @figures.first_where(it => it.sheep.id == @picked) is some(figure) {
  figure.sheep
} else {
  @bedroom?.run.closest()
}

pub fn show(place: House?) { @chosen = place }

pub fn pick(id: Int?) { @picked = id }

// The farm has been replaced, so its ids may now be other sheep's.
pub fn forget_old_farm() {
  @history.clear()
  @picked = none
}

// Returns whether the deal changed the farm.
pub fn make(deal: Deal) -> ignorable Bool {
  if not @is_day { return false }

  before = copy @farm
  var after = copy before
  after.make(deal) catch why {
    toasts.show(words.refusal(why), kind: :warning)
    return false
  }

  if after == before or not saving.save(after) { return false }
  @history.record(before)
  true
}

pub fn sell(ids: List<Int>) { make_and_warn(:sell(ids), "Selling", @farm.pick(ids)) }

pub fn send(ids: List<Int>, to: House?) { make_and_warn(:move(ids, to), "Moving", @farm.pick(ids)) }

fn make_and_warn(deal: Deal, doing: Str, whom: [Sheep]) {
  before = copy @night
  if not make(deal) { return }
  wakes = woken(before, @night).size
  if wakes > 0 {
    toasts.show(words.regret(doing, whom, wakes), kind: :warning)
  }
}

pub fn round_up() {
  if not make(:round_up) { return }
  if @night.first_awake() is some(bedroom) { @chosen = bedroom.house }
}

pub live can_undo = @history.can_undo()

pub fn undo_deal() {
  var restored = copy @farm
  if @history.undo(edit restored) { _ = saving.save(restored) }
}

pub fn lights_out() {
  if not @is_day { return }

  before = copy @farm
  var after = copy before
  after.pass_night()
  if not saving.save(after) { return }

  @history.clear()
  @played_ms = 0
  @evening = before
  @evening_record = @record.value
  if after.won_on is some(nights) { @record.change(it => it = fewest(it, nights)) }

  // There's nothing to watch in the pasture.
  if @shown is none { @chosen = @night.bedrooms.last()?.house }
}

// A hidden tab gets no frames, so a long gap between two counts as a short one.
const longest_frame = 250

task play_night {
  run while @is_playing

  var last_frame = await Window.next_frame()
  loop {
    now = await Window.next_frame()
    frame_ms = (now - last_frame).round().to_int_clamped(0, longest_frame)
    @played_ms = next_moment(@night, @played_ms, frame_ms)
    last_frame = now
  }
}

pub fn skip_to_morning() { @played_ms = @night_ms }

pub fn begin_day() {
  if newcomer(@night) is some(house) { @chosen = house }
  @picked = none
  @evening = none
}

// Returns whether a new game was started. The question is about the saved game, since another tab
// may have played on while this one shows an old night.
pub fn offer_new_game() -> Bool {
  saving.catch_up()
  is_sure = await dialog.confirm(
    "Start a new game?",
    detail: words.loss(saving.farm),
    accept: "Start over",
    is_destructive: true,
  )
  if is_sure { start_over() }
  is_sure
}

fn start_over() {
  saving.save_new_game()
  forget_old_farm()
  @evening = none
  @chosen = House.baker
}
