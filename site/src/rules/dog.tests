import ./farm { Farm, Refusal, at_grass, farm_with, with_news }
import ../helpers/farms { scattered_farm, spooked_farm }
import ../helpers/flocks { ids, ladder, leaders, plain }
import ../helpers/model { model_jumpers }

fn ids_in(farm: Farm, place: House?) -> List<Int> {
  ids(farm.flock.filter(it => it.bedroom == place))
}

fn counts(farm: Farm) -> List<(Int, Int)> {
  farm.tonight().bedrooms.map(it => (it.run.tally.count, it.run.goal))
}

test "each client keeps just the sheep who jump, and the rest go to the pasture" {
  var farm = farm_with([[], ladder(8) + ladder(16) + [plain(50)]], [1, 1])
  farm.make(:round_up)
  expect ids_in(farm, House.baker) == List.filled_by(8, at => at)
  expect ids_in(farm, House.student) == List.filled_by(16, at => 8 + at)
  expect ids_in(farm, none) == [24] and farm.coins == 100
  expect farm.make(:round_up) fails Refusal.no_better
}

test "the house after one that's passed over needs more, and the first passed over gets the rest" {
  var farm = at_grass(ladder(8) + ladder(38) + [plain(50), plain(60)], [1, 2, 1, 1])
  farm.make(:round_up)
  expect counts(farm) == [(8, 8), (0, 16), (38, 38), (0, 60)]
  expect ids_in(farm, House.student) == [46, 47]
}

test "a player can divide better, and then the dog leaves well alone" {
  var farm = farm_with([[], ladder(20)], [1, 1])
  expect farm.make(:round_up) fails Refusal.no_better
}

test "a round-up that swaps one sleeper for another at the same fee is refused" {
  // Nurse Okafor's espresso doubles her fee to the Judge's, and the first two fences are too high.
  var farm = with_news(farm_with([[], [], [], [], ladder(150)], [5, 5, 1, 5, 1]), :espresso(:nurse))
  after = Night(divided(farm.flock, farm.fences, farm.news), farm.fences, farm.news)
  expect farm.tonight().takings() == 120 and after.takings() == 120
  expect farm.make(:round_up) fails Refusal.no_better
}

test "with the same sleepers, only the first wakeful client's count decides" {
  var helped = farm_with([ladder(3), [plain(3), plain(0)]], [1, 1])
  helped.make(:round_up)
  expect counts(helped) == [(5, 8), (0, 20)]

  var unhelped = farm_with([ladder(3), [plain(9)]], [1, 1])
  expect unhelped.make(:round_up) fails Refusal.no_better
}

test "there's nothing to round up with no sheep, or when all would sleep" {
  var empty = farm_with([], [1, 2])
  expect empty.make(:round_up) fails Refusal.no_better
  var asleep = farm_with([leaders(20)], [1])
  expect asleep.make(:round_up) fails Refusal.no_better
}

test "a house that's passed over can sleep after all, once a black sheep has gone next door" {
  var farm = spooked_farm()
  farm.make(:round_up)
  expect counts(farm) == [(8, 8), (16, 16), (30, 30)] and ids_in(farm, House.nurse).size == 38
  expect farm.make(:round_up) fails Refusal.no_better
}

// The dog's division as README.md gives it, on the slow model of a run. It gives each sheep's
// place, by her id.
fn model_places(farm: Farm) -> List<House?> {
  var places = List.filled<House?>(farm.flock.size, none), passed = List<House>()
  for at, rails in farm.fences {
    house = House.all[at]
    goal = house.goal_on(farm.news, at > 0 and passed.has(House.all[at - 1]))
    unplaced = farm.flock.filter(it => places[it.id] is none)
    jumpers = model_jumpers(unplaced, street.height(rails, farm.news), goal)
    if jumpers.size < goal {
      passed.push(house)
      continue
    }

    for jumper in jumpers { places[jumper.id] = house }
  }

  places.map(it => if it is none { passed.first() } else { it })
}

fn model_is_offered(before: Night, after: Night) -> Bool {
  awake = before.bedrooms.filter(it => not it.run.is_asleep())
  still_awake = after.bedrooms.filter(it => not it.run.is_asleep())
  after.takings() > before.takings()
    or (awake.map(it => it.house) == still_awake.map(it => it.house)
      and awake.size > 0
      and still_awake[0].run.tally.count > awake[0].run.tally.count)
}

test "a round-up matches a slow model, and can't be bettered straight away" (seed: u32) {
  before = scattered_farm(seed)
  var by_hand = copy before
  for id, place in model_places(before) { by_hand.make(:move([id], place)) }
  is_offered = model_is_offered(before.tonight(), by_hand.tonight())

  var farm = copy before
  if is_offered {
    farm.make(:round_up)
    expect farm == by_hand and farm.tonight().takings() >= before.tonight().takings()
  }

  expect farm.make(:round_up) fails Refusal.no_better
}
