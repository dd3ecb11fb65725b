// The record of who has jumped in one bedroom, as the sheep that are still waiting see it.
import ./sheep { Height, Nature, Ribbon, Sheep, may_jump }

pub type Tally {
  pub readonly jumpers: List<Sheep> = [],
  pub readonly count: Int = 0,
  by_ribbon: [Int; 4] = [0; 4],
}
  claim @count == @jumpers.size
  claim every ribbon: Ribbon {
    @by_ribbon[Int(ribbon)] == @jumpers.count(other => other.nature.ribbon == ribbon)
  }

pub fn Tally.new() -> Tally {
  claim result.jumpers.is_empty()

  Tally {}
}

pub fn Tally.record(edit self, jumper: Sheep) {
  claim @count == old @count + 1
  claim @jumpers == old @jumpers + [jumper]

  @jumpers.push(jumper)
  @count += 1
  @by_ribbon[Int(jumper.nature.ribbon)] += 1
}

// How many of the jumps so far mean anything to this sheep.
pub fn Tally.seen_by(self, nature: Nature) -> Int {
  if nature.quirk == :loyal { @by_ribbon[Int(nature.ribbon)] } else { @count }
}

// Whether this sheep is put off by the one that has just gone.
pub fn Tally.spooks(self, nature: Nature) -> Bool {
  nature.quirk == :superstitious and @jumpers.last() is some(last) and last.nature.is_black
}

// The fewest further jumps that this sheep must see before she'll go.
pub fn Tally.shortfall(self, nature: Nature, height: Height) -> Int {
  claim result >= 0
  claim (result == 0) == may_jump(nature, height, @jumpers)

  max(nature.need(height) - @seen_by(nature), if @spooks(nature) { 1 } else { 0 })
}

// The shortfall is no guess: no shorter run of further jumps would get her over the fence.
pub proof fn nothing_less_will_do(tally: Tally, nature: Nature, height: Height, more: [Sheep]) {
  require more.size < tally.shortfall(nature, height)
  claim not may_jump(nature, height, tally.jumpers + more)
}

// And that many will do, if they're white sheep who wear her ribbon.
pub proof fn that_many_will_do(tally: Tally, nature: Nature, height: Height, more: [Sheep]) {
  require more.size == tally.shortfall(nature, height)
  require every other in more {
    other.nature.ribbon == nature.ribbon and not other.nature.is_black
  }

  claim may_jump(nature, height, tally.jumpers + more)
}
