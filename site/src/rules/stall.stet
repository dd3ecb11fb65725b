// Why a run stops short of its goal.
import ./run { Run }

pub type Cause = gap | too_few_friends | black_sheep | too_few_sheep

// It's none if the client sleeps.
pub fn cause_of(run: Run) -> Cause? {
  spec count = run.tally.jumpers.size

  claim (result is none) == (count >= run.goal)
  claim (result == Cause.too_few_sheep) == (count < run.goal and run.waiting.is_empty())

  // A gap is blamed only if the closest must see more than have jumped.
  claim if result == Cause.gap {
    run.closest() is some(closest) and closest.nature.need(run.height) > count
  }

  // A quirk is blamed only if it's all that holds some sheep back.
  spec has_stalled = every other in run.waiting { run.shortfall(other) > 0 }
  claim if has_stalled and result == Cause.too_few_friends {
    any other in run.waiting {
      need = other.nature.need(run.height)
      other.nature.quirk == :loyal
        and run.tally.jumpers.count(it => it.nature.ribbon == other.nature.ribbon) < need <= count
    }
  }

  claim if has_stalled and result == Cause.black_sheep {
    count > 0 and run.tally.jumpers[count - 1].nature.is_black and any other in run.waiting {
      other.nature.quirk == :superstitious and other.nature.need(run.height) <= count
    }
  }

  if run.is_asleep() { return none }
  closest = run.closest() else return :too_few_sheep

  // These have seen their number jump, so only a quirk holds them back. If they aren't enough to
  // reach the closest, there's a gap anyway.
  fussy = run.waiting.filter(it => it.nature.need(run.height) <= run.tally.count)
  culprit = fussy.min_by(it => run.shortfall(it)) else return :gap
  if closest.nature.need(run.height) > count_without_quirks(run) { return :gap }
  if culprit.nature.quirk == :loyal { :too_few_friends } else { :black_sheep }
}

// How far the run would go on, if those who are waiting minded nothing but their numbers.
fn count_without_quirks(run: Run) -> Int {
  var count = run.tally.count
  for need in run.waiting.map(it => it.nature.need(run.height)).sorted() {
    if need > count { break }
    count += 1
  }

  count
}
