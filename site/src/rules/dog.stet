// The round-up: how the sheepdog divides the whole flock, and whether that does any good.
import ./night { Night }
import ./run { Run }
import ./sheep { Sheep }
import ./street { Fences, House, News }

// The flock as the dog would leave it. He gathers them all first, so where they were doesn't
// matter.
pub fn divided(flock: [Sheep], fences: Fences, news: News) -> List<Sheep> {
  claim is_same_flock(flock, result)
  claim every member in result {
    if member.bedroom is some(house) { Int(house) < fences.size }
  }

  plan = Plan(gathered(flock), fences, news)
  flock.map(it => Sheep { ..it, bedroom: plan.place_of(it.id) })
}

fn gathered(flock: [Sheep]) -> List<Sheep> { flock.map(it => Sheep { ..it, bedroom: none }) }

// They're the same sheep in the same order, wherever they are.
pub spec fn is_same_flock(before: [Sheep], after: [Sheep]) -> Bool {
  after.size == before.size
    and every at, was in before { after[at].id == was.id and after[at].nature == was.nature }
}

pub proof fn dividing_again_moves_nobody(flock: [Sheep], fences: Fences, news: News) {
  spec once = divided(flock, fences, news)
  claim divided(once, fences, news) == once

  // The plan is made from the gathered flock, which is the same both times.
  prove gathered(once) == gathered(flock)
}

// Where each jumper stays, by her id, and the house that gets all the others.
data Plan { stays: Map<Int, House>, first_passed: House? }

fn Plan.new(flock: [Sheep], fences: Fences, news: News) -> Plan {
  claim every _, house in result.stays { Int(house) < fences.size }
  claim if result.first_passed is some(house) { Int(house) < fences.size }

  var stays = Map<Int, House>(), first_passed: House? = none, is_disturbed = false
  for at, rails in fences {
    house = House.all[at]
    unplaced = flock.filter(it => not stays.has(it.id))
    trial = Run(unplaced, street.height(rails, news), house.goal_on(news, is_disturbed))
    if trial.is_asleep() {
      for jumper in trial.tally.jumpers { stays[jumper.id] = house }
    } else if first_passed is none {
      first_passed = house
    }

    is_disturbed = not trial.is_asleep()
  }

  Plan { stays, first_passed }
}

fn Plan.place_of(self, id: Int) -> House? {
  if @stays.get(id) is some(house) { house } else { @first_passed }
}

// Whether a round-up that turns one night into the other is worth making.
pub fn is_better(before: Night, after: Night) -> Bool {
  spec same_sleepers = before.bedrooms.size == after.bedrooms.size
    and every at, was in before.bedrooms {
      was.run.is_asleep() == after.bedrooms[at].run.is_asleep()
    }

  claim if after.takings() != before.takings() {
    result == (after.takings() > before.takings())
  } else {
    result
      == (same_sleepers and any at, was in before.bedrooms {
        not was.run.is_asleep()
          and (every earlier in 0..at { before.bedrooms[earlier].run.is_asleep() })
          and after.bedrooms[at].run.tally.count > was.run.tally.count
      })
  }

  if after.takings() != before.takings() { return after.takings() > before.takings() }
  if after.bedrooms.map(it => it.run.is_asleep()) != before.bedrooms.map(it => it.run.is_asleep()) {
    return false
  }

  before.first_awake() is some(was)
    and after.first_awake() is some(now)
    and now.run.tally.count > was.run.tally.count
}
