// One bedroom's night: the sheep jump one after another, until the client sleeps or they stall.
import ./sheep { Height, Sheep, is_in_id_order, may_jump }
import ./tally { Tally }

pub data Run { height: Height, goal: Int, tally: Tally, waiting: List<Sheep> }

// Of two willing sheep the warier goes first. Ids are given out in order, so in a tie, it's the one
// who has been owned longer.
spec fn goes_before(one: Sheep, other: Sheep) -> Bool {
  one.nature.wariness > other.nature.wariness
    or (one.nature.wariness == other.nature.wariness and one.id < other.id)
}

// No sheep jumps ahead of a willing one, who goes later or not at all, unless it's her turn.
pub spec fn keeps_turns(jumpers: [Sheep], waiting: [Sheep], height: Height) -> Bool {
  every turn, jumper in jumpers {
    (every later in turn + 1..jumpers.size {
      if may_jump(jumpers[later].nature, height, jumpers[..turn]) {
        goes_before(jumper, jumpers[later])
      }
    })
      and (every other in waiting {
        if may_jump(other.nature, height, jumpers[..turn]) { goes_before(jumper, other) }
      })
  }
}

pub fn Run.new(flock: [Sheep], height: Height, goal: Size) -> Run {
  spec jumpers = result.tally.jumpers

  claim result.height == height and result.goal == goal

  // A sheep jumps only once her conditions are met by those who went before her.
  claim every turn, jumper in jumpers { may_jump(jumper.nature, height, jumpers[..turn]) }

  // Every sheep either jumps once or is left waiting, and no others appear.
  claim is_permutation(jumpers + result.waiting, flock)

  // The count is the number of jumps, and it stops short only if nobody is willing to go.
  claim result.tally.count == jumpers.size <= goal
  claim if jumpers.size < goal {
    every other in result.waiting { not may_jump(other.nature, height, jumpers) }
  }

  // The wariest willing sheep goes next, and those who are left stay in the order they were bought.
  claim if is_in_id_order(flock) {
    keeps_turns(jumpers, result.waiting, height) and is_in_id_order(result.waiting)
  }

  var tally = Tally(), waiting = flock.list()
  while tally.count < goal {
    next = next_to_go(waiting, tally, height) else break
    tally.record(waiting.remove(next))
  }

  Run { height, goal, tally, waiting }
}

// The wariest sheep that's willing goes next, before she loses her nerve. That leaves the boldest
// to spare, and they're the ones that another bedroom can use.
fn next_to_go(waiting: [Sheep], tally: Tally, height: Height) -> Int? {
  claim match result {
    some(at) => 0 <= at < waiting.size and may_jump(waiting[at].nature, height, tally.jumpers)
    none => every other in waiting { not may_jump(other.nature, height, tally.jumpers) }
  }

  // Every other willing sheep is bolder, or is as wary and stands behind her.
  claim if result is some(found) {
    every at, other in waiting {
      if may_jump(other.nature, height, tally.jumpers) {
        (other.nature.wariness, found) <= (waiting[found].nature.wariness, at)
      }
    }
  }

  var next: Int? = none, wariest = -1
  for at, candidate in waiting {
    invariant match next {
      some(found) => 0 <= found < at and may_jump(waiting[found].nature, height, tally.jumpers)
      none => wariest == -1
        and every other in waiting[..at] { not may_jump(other.nature, height, tally.jumpers) }
    }

    invariant if next is some(found) {
      wariest == waiting[found].nature.wariness and every earlier in 0..at {
        if may_jump(waiting[earlier].nature, height, tally.jumpers) {
          (waiting[earlier].nature.wariness, found) <= (wariest, earlier)
        }
      }
    }

    if candidate.nature.wariness > wariest and tally.shortfall(candidate.nature, height) == 0 {
      next = at
      wariest = candidate.nature.wariness
    }
  }

  next
}

pub fn Run.is_asleep(self) -> Bool {
  claim result == (@tally.jumpers.size >= @goal)

  @tally.count >= @goal
}

pub fn Run.shortfall(self, waiter: Sheep) -> Int { @tally.shortfall(waiter.nature, @height) }

// Whether the black sheep who has just gone is all that holds her back.
pub fn Run.is_only_spooked(self, waiter: Sheep) -> Bool {
  claim if @shortfall(waiter) > 0 {
    result == (@tally.seen_by(waiter.nature) >= waiter.nature.need(@height))
  }

  @tally.spooks(waiter.nature) and @tally.seen_by(waiter.nature) >= waiter.nature.need(@height)
}

// The sheep closest to going, if the run has stalled with any left.
pub fn Run.closest(self) -> Sheep? {
  claim (result is none) == (@tally.count >= @goal or @waiting.is_empty())
  claim if result is some(closest) {
    @waiting.has(closest) and every other in @waiting { @shortfall(closest) <= @shortfall(other) }
  }

  // The longest owned breaks a tie.
  claim if result is some(closest) and is_in_id_order(@waiting) {
    every other in @waiting {
      if @shortfall(other) == @shortfall(closest) { closest.id <= other.id }
    }
  }

  if @is_asleep() { return none }
  @waiting.min_by(waiter => @shortfall(waiter))
}

// If some further jumps would send any waiting sheep over, as many by white friends of the closest
// would send her.
pub proof fn nobody_is_closer(run: Run, other: Sheep, for_her: [Sheep], friends: [Sheep]) {
  require run.waiting.has(other), friends.size == for_her.size
  require may_jump(other.nature, run.height, run.tally.jumpers + for_her)

  claim if run.closest() is some(closest) {
    are_white_friends = every it in friends {
      it.nature.ribbon == closest.nature.ribbon and not it.nature.is_black
    }

    if are_white_friends {
      may_jump(closest.nature, run.height, run.tally.jumpers + friends)
    }
  }
}
