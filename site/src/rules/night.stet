// A whole night on the street. Nothing in it is left to chance, so the same function gives the
// forecast by day and the outcome at night.
import ./run { Run, keeps_turns }
import ./sheep { Sheep, is_in_id_order, may_jump }
import ./street { Fences, House, News, Rails }

pub data Bedroom { key house: House, rails: Rails, is_disturbed: Bool, fee: Size, run: Run }

// One bedroom for each client, from the first house along.
pub data Night { bedrooms: List<Bedroom> }

// The bedroom's run is made by the sheep who were sent there, at its fence, and keeps the rules.
pub spec fn is_true_to(bedroom: Bedroom, flock: [Sheep], news: News) -> Bool {
  run = bedroom.run
  jumpers = run.tally.jumpers
  run.height == street.height(bedroom.rails, news)
    and run.goal == bedroom.house.goal_on(news, bedroom.is_disturbed)
    and bedroom.fee == bedroom.house.fee_on(news)
    and is_permutation(jumpers + run.waiting, flock.filter(it => it.bedroom == bedroom.house))
    and (every turn, jumper in jumpers { may_jump(jumper.nature, run.height, jumpers[..turn]) })
    and jumpers.size <= run.goal
    and (jumpers.size == run.goal
      or every other in run.waiting { not may_jump(other.nature, run.height, jumpers) })
    and (if is_in_id_order(flock) {
      keeps_turns(jumpers, run.waiting, run.height) and is_in_id_order(run.waiting)
    })
}

pub fn Bedroom.new(
  house: House,
  flock: [Sheep],
  rails: Rails,
  news: News,
  is_disturbed: Bool,
) -> Bedroom {
  claim result.house == house and result.rails == rails and result.is_disturbed == is_disturbed
  claim is_true_to(result, flock, news)

  here = flock.filter(it => it.bedroom == house)
  run = Run(here, street.height(rails, news), house.goal_on(news, is_disturbed))
  Bedroom { house, rails, is_disturbed, fee: house.fee_on(news), run }
}

// A client pays in full on falling asleep, and otherwise nothing.
pub fn Bedroom.payment(self) -> Size {
  claim result == if @run.tally.jumpers.size >= @run.goal { @fee } else { 0 }

  if @run.is_asleep() { @fee } else { 0 }
}

pub fn Night.new(flock: [Sheep], fences: Fences, news: News) -> Night {
  claim result.bedrooms.size == fences.size
  claim every at, bedroom in result.bedrooms {
    Int(bedroom.house) == at and bedroom.rails == fences[at] and is_true_to(bedroom, flock, news)
  }

  // Whoever lies awake disturbs the next house along, and nobody else does.
  claim every at, bedroom in result.bedrooms {
    bedroom.is_disturbed == (at > 0 and not result.bedrooms[at - 1].run.is_asleep())
  }

  var bedrooms = List<Bedroom>()
  for at, rails in fences {
    is_disturbed = at > 0 and not bedrooms[at - 1].run.is_asleep()
    bedrooms.push(Bedroom(House.all[at], flock, rails, news, is_disturbed))
  }

  Night { bedrooms }
}

pub fn Night.bedroom(self, house: House) -> read Bedroom? { @bedrooms.get(Int(house)) }

// The bedroom to put on the stage, or none for the pasture. Another tab can start a new game, in
// which the chosen house hasn't signed on, and then it's the first.
pub fn Night.look_into(self, chosen: House?) -> Bedroom? {
  require not @bedrooms.is_empty()
  claim (result is none) == (chosen is none)
  claim if chosen is some(house) {
    result == @bedrooms[if Int(house) < @bedrooms.size { Int(house) } else { 0 }]
  }

  house = try chosen
  @bedroom(house) else @bedrooms[0]
}

pub fn Night.first_awake(self) -> Bedroom? { @bedrooms.first_where(it => not it.run.is_asleep()) }

pub fn Night.takings(self) -> Int { @bedrooms.sum(it => it.payment()) }

pub fn Night.sleepers(self) -> Int { @bedrooms.count(it => it.run.is_asleep()) }

pub fn Night.jumps(self) -> Int { @bedrooms.sum(it => it.run.tally.count) }

// A sheep that jumps in two of a night's bedrooms would be paid for twice.
pub proof fn one_bedroom_a_night(flock: [Sheep], fences: Fences, news: News, a: Int, b: Int) {
  require is_in_id_order(flock), 0 <= a < b < fences.size

  spec bedrooms = Night(flock, fences, news).bedrooms
  claim every one in bedrooms[a].run.tally.jumpers {
    every other in bedrooms[b].run.tally.jumpers { one.id != other.id }
  }

  // Each jumper is a member of the flock who was sent to that house.
  prove every one in bedrooms[a].run.tally.jumpers {
    flock.has(one) and one.bedroom == House.all[a]
  }

  prove every one in bedrooms[b].run.tally.jumpers {
    flock.has(one) and one.bedroom == House.all[b]
  }
}
