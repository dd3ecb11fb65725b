// A slow, plain model of a run. It shares no code with the rules, so that one slip can't change
// both.
import ../rules/sheep { Nature, Sheep }

// Works the conditions out afresh from the sheep that have gone, with no running totals.
fn is_willing(nature: Nature, height: Int, gone: [Sheep]) -> Bool {
  if nature.quirk == :superstitious and gone.last()?.nature.is_black == true { return false }
  seen = gone.count(other => nature.quirk != :loyal or other.nature.ribbon == nature.ribbon)
  (seen + 1) * 100 > nature.wariness * height
}

pub fn model_jumpers(flock: [Sheep], height: Int, goal: Int) -> List<Sheep> {
  var gone = List<Sheep>(), left = flock.list()
  while gone.size < goal {
    willing = left.filter(it => is_willing(it.nature, height, gone))
    next = willing.min_by(it => (-it.nature.wariness, it.id)) else break
    left.retain(it => it.id != next.id)
    gone.push(next)
  }

  gone
}

// Sends white friends over one at a time, and sees who is first to be won round.
pub fn model_closest(left: [Sheep], height: Int, gone: [Sheep]) -> Sheep? {
  left.min_by(waiter => {
    friend = Sheep { id: -1, nature: Nature { wariness: 0, ribbon: waiter.nature.ribbon } }
    var seen = gone.list()
    while not is_willing(waiter.nature, height, seen) { seen.push(friend) }
    (seen.size, waiter.id)
  })
}
