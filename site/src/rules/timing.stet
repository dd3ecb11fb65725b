// When each jump happens as a night is played back, in milliseconds after lights out. The picture
// and the count both go by these times, so the count ticks just as a sheep clears the fence.
import ./night { Night }
import ./run { Run }

const first_jump = 1200

// The run starts at a stroll and builds to a torrent, but jumps are never closer than this. It's
// longer than a frame, so an ordinary screen shows every number.
const least_gap = 22

// The pause after the last jump, in which the last sheep lands and the last client nods off.
const closing_pause = 1500

pub fn jump_time(turn: Size) -> Int { first_jump + least_gap * turn + 8000 - 112_000 / (turn + 14) }

// The count that's shown at this moment, in a run of `jumps` in all.
pub fn count_at(elapsed: Int, jumps: Size) -> Size {
  claim result <= jumps
  claim every turn in 0..jumps { (turn < result) == (jump_time(turn) <= elapsed) }

  var count = 0
  while count < jumps and jump_time(count) <= elapsed { count += 1 }
  count
}

// At the moment of each jump the count rises by exactly one.
pub proof fn one_per_jump(turn: Size, jumps: Size) {
  require turn < jumps
  claim count_at(jump_time(turn) - 1, jumps) == turn
  claim count_at(jump_time(turn), jumps) == turn + 1
}

// When a run of this many jumps is seen to be over. For a stall, that's when the next was due.
pub fn end_of_run(jumps: Size) -> Int { jump_time(jumps) }

pub fn end_of_night(night: Night) -> Int {
  claim every bedroom in night.bedrooms { result > end_of_run(bedroom.run.tally.count) }

  (night.bedrooms.map(it => end_of_run(it.run.tally.count)).max() else 0) + closing_pause
}

pub type State = counting | asleep | awake

// How one bedroom stands partway through the night.
pub data Progress { count: Int, state: State }

pub fn Progress.new(run: Run, elapsed: Int) -> Progress {
  count = count_at(elapsed, run.tally.count)
  if count >= run.goal { return Progress { count, state: :asleep } }
  Progress { count, state: if elapsed >= end_of_run(run.tally.count) { :awake } else { :counting } }
}
