// When each jump happens as a night is played back, in milliseconds after lights out. The picture
// and the count both go by these times, so the count ticks just as a sheep clears the fence.
import ./night { Night }
import ./run { Run }

const first_jump = 1200

// The run starts at a stroll and builds to a torrent, but jumps are never closer than this. It's
// longer than a frame, so an ordinary screen plays the night at full speed.
const least_gap = 22

// The pause after the last jump, in which the last sheep lands and the last client nods off.
const closing_pause = 1500

pub fn jump_time(turn: Size) -> Int { first_jump + least_gap * turn + 8000 - 112_000 / (turn + 14) }

// The count that's shown at this moment, in a run of `jumps` in all.
pub fn count_at(elapsed: Int, jumps: Size) -> Size {
  claim result <= jumps
  claim every turn in 0..jumps { (turn < result) == (jump_time(turn) <= elapsed) }

  var count = 0
  while count < jumps and jump_time(count) <= elapsed { count += 1 }
  count
}

// At the moment of each jump the count rises by exactly one.
pub proof fn one_per_jump(turn: Size, jumps: Size) {
  require turn < jumps
  claim count_at(jump_time(turn) - 1, jumps) == turn
  claim count_at(jump_time(turn), jumps) == turn + 1
}

// When a run of this many jumps is seen to be over. For a stall, that's when the next was due.
pub fn end_of_run(jumps: Size) -> Int { jump_time(jumps) }

pub fn end_of_night(night: Night) -> Int {
  claim every bedroom in night.bedrooms { result > end_of_run(bedroom.run.tally.count) }

  (night.bedrooms.map(it => end_of_run(it.run.tally.count)).max() else 0) + closing_pause
}

pub type State = counting | asleep | awake

// How one bedroom stands partway through the night.
pub data Progress { count: Int, state: State }

pub fn Progress.new(run: Run, elapsed: Int) -> Progress {
  spec jumps = run.tally.jumpers.size

  // The count is the number of jumps whose moment has come.
  claim 0 <= result.count <= jumps
  claim every turn in 0..jumps { (turn < result.count) == (jump_time(turn) <= elapsed) }

  // The client is shown asleep from the jump that reaches the goal, and awake from when a jump that
  // was needed doesn't come.
  claim (result.state == :asleep) == (result.count >= run.goal)
  claim (result.state == :awake) == (jumps < run.goal and elapsed >= jump_time(jumps))

  // The page never shows an ending that the night doesn't have, or a stall with jumps still to
  // come.
  claim if result.state == :asleep { run.is_asleep() }
  claim if result.state == :awake { not run.is_asleep() and result.count == jumps }

  count = count_at(elapsed, run.tally.count)
  if count >= run.goal { return Progress { count, state: :asleep } }
  Progress { count, state: if elapsed >= end_of_run(run.tally.count) { :awake } else { :counting } }
}

pub proof fn shown_count_never_falls(run: Run, earlier: Int, later: Int) {
  require earlier <= later

  spec after = Progress(run, later).count
  claim Progress(run, earlier).count <= after
}

// From one millisecond to the next, the count that's shown rises by one if a sheep jumps, and
// otherwise stays as it was.
pub proof fn shown_count_follows_jumps(run: Run, elapsed: Int) {
  require elapsed > 0

  spec before = Progress(run, elapsed - 1).count
  spec after = Progress(run, elapsed).count
  claim every turn in 0..run.tally.count {
    if jump_time(turn) == elapsed { before == turn and after == turn + 1 }
  }

  claim after == before or (before < run.tally.count and jump_time(before) == elapsed)

  if before < after { prove jump_time(before) == elapsed }
}

// The moment to show next, when the screen has taken `frame_ms` since it showed `elapsed`.
pub fn next_moment(night: Night, elapsed: Int, frame_ms: Size) -> Int {
  // However slow the screen is, no bedroom's count skips a number.
  claim every bedroom in night.bedrooms {
    Progress(bedroom.run, result).count <= Progress(bedroom.run, elapsed).count + 1
  }

  // The night goes on, and never faster than the clock.
  claim if frame_ms == 0 { result == elapsed } else { elapsed < result <= elapsed + frame_ms }

  // It's held back only as far as it has to be.
  claim result == elapsed + frame_ms or any bedroom in night.bedrooms {
    Progress(bedroom.run, result + 1).count > Progress(bedroom.run, elapsed).count + 1
  }

  // Every bedroom keeps the same time, so the longest run has all the jumps that could be missed.
  jumps = night.bedrooms.map(it => it.run.tally.count).max() else 0
  jump_after_next = count_at(elapsed, jumps) + 1
  if jump_after_next >= jumps { return elapsed + frame_ms }

  next = min(elapsed + frame_ms, jump_time(jump_after_next) - 1)
  prove every bedroom in night.bedrooms {
    shown = Progress(bedroom.run, elapsed).count
    (shown == bedroom.run.tally.count or elapsed < jump_time(shown))
      and Progress(bedroom.run, next).count <= jump_after_next
  }

  next
}

// The show starts at nothing, and once a client is shown asleep or awake, that doesn't change.
pub proof fn an_ending_lasts(run: Run, earlier: Int, later: Int) {
  require earlier <= later
  claim Progress(run, 0).count == 0
  claim Progress(run, earlier).state == :counting
    or Progress(run, later).state == Progress(run, earlier).state

  shown_count_never_falls(run, earlier, later)
}

// By morning, when the fees are paid, every bedroom shows its whole count and its true ending.
pub proof fn morning_shows_the_outcome(night: Night, elapsed: Int) {
  require elapsed >= end_of_night(night)
  claim every bedroom in night.bedrooms {
    shown = Progress(bedroom.run, elapsed)
    shown.count == bedroom.run.tally.jumpers.size
      and shown.state == (if bedroom.run.is_asleep() { :asleep } else { :awake })
  }
}
