// The round-up: how the sheepdog divides the whole flock, and whether that does any good.
import ./night { Night }
import ./run { Run }
import ./sheep { Sheep }
import ./street { Fences, House, News }

// The flock as the dog would leave it. He gathers them all first, so where they were doesn't
// matter.
pub fn divided(flock: [Sheep], fences: Fences, news: News) -> List<Sheep> {
  gathered = flock.map(it => Sheep { ..it, bedroom: none })
  plan = Plan(gathered, fences, news)
  gathered.map(it => Sheep { ..it, bedroom: plan.place_of(it.id) })
}

// Where each jumper stays, by her id, and the house that gets all the others.
data Plan { stays: Map<Int, House>, first_passed: House? }

fn Plan.new(flock: [Sheep], fences: Fences, news: News) -> Plan {
  var stays = Map<Int, House>(), first_passed: House? = none, is_disturbed = false
  for at, rails in fences {
    house = House.all[at]
    unplaced = flock.filter(it => not stays.has(it.id))
    trial = Run(unplaced, street.height(rails, news), house.goal_on(news, is_disturbed))
    if trial.is_asleep() {
      for jumper in trial.tally.jumpers { stays[jumper.id] = house }
    } else if first_passed is none {
      first_passed = house
    }

    is_disturbed = not trial.is_asleep()
  }

  Plan { stays, first_passed }
}

fn Plan.place_of(self, id: Int) -> House? {
  if @stays.get(id) is some(house) { house } else { @first_passed }
}

// Whether a round-up that turns one night into the other is worth making.
pub fn is_better(before: Night, after: Night) -> Bool {
  if after.takings() != before.takings() { return after.takings() > before.takings() }
  if after.bedrooms.map(it => it.run.is_asleep()) != before.bedrooms.map(it => it.run.is_asleep()) {
    return false
  }

  before.first_awake() is some(was)
    and after.first_awake() is some(now)
    and now.run.tally.count > was.run.tally.count
}
