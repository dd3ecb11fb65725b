// Farms that several files of tests start from.
import random

import ./flocks { black, ladder, leaders, loyal, plain, superstitious }
import ../rules/farm { Farm, at_grass, farm_with, on_night, stocked, with_news }
import ../rules/market { Lot }
import ../rules/sheep { Nature, Quirk, Ribbon }
import ../rules/street { House, Rails }

// Mrs Crumb's sheep stall at three, and Young Tobias has none. The leader's id is 0.
pub fn two_clients() -> Farm {
  on_night(farm_with([[0, 1, 2, 4, 4, 5, 6, 7].map(it => plain(it)), []], [1, 1]), 2)
}

// The first three clients sleep, and none has a sheep to spare.
pub fn three_sleepers() -> Farm { farm_with([ladder(8), ladder(16), ladder(30)], [1, 1, 1]) }

// All six houses will sleep tonight, and none has a sheep to spare.
pub fn about_to_win(night: Int) -> Farm {
  on_night(farm_with(House.all.map(house => leaders(house.goal)), [1, 1, 1, 1, 1, 1]), night)
}

// All six houses have signed on, and only the Countess has any sheep.
pub fn countess_alone() -> Farm {
  farm_with([[], [], [], [], [], ladder(400)], [1, 1, 1, 1, 1, 1])
}

// The same, but her sheep lack one of wariness 200, and stall there.
pub fn countess_stalled() -> Farm {
  farm_with([[], [], [], [], [], ladder(401).filter(it => it.wariness != 200)], [1, 1, 1, 1, 1, 1])
}

// At Young Tobias's fence the black sheep stops all the others, but at the Nurse's, one follows
// her.
pub fn spooked_farm() -> Farm {
  spooked = List.filled(60, superstitious(0))
  at_grass(spooked + [black(9), plain(10)], [1, 2, 1])
}

// Up to four clients, with sheep of every kind scattered among them and the pasture.
pub fn scattered_farm(seed: u32) -> Farm {
  var rng = random.new(seed)
  var fences = List<Rails>(), natures = List<Nature>()
  for _ in 0..=rng.below(4) {
    fences.push(if rng.chance(0.6) { 1 } else { 1 + rng.below(5) })
  }

  (size, spread) = (rng.below(45 * fences.size), 2 + rng.below(14))
  for _ in 0..size {
    natures.push(Nature {
      wariness: rng.below(1 + rng.below(2 * spread)),
      ribbon: Ribbon.all[rng.below(4)],
      quirk: if rng.chance(0.5) { :plain } else { Quirk.all[rng.below(3)] },
      is_black: rng.chance(0.2),
    })
  }

  clients = House.all[..fences.size]
  var farm = with_news(at_grass(natures, fences), street.any_news(edit rng, clients))
  for id in 0..size {
    farm.make(:move([id], clients.get(rng.below(clients.size + 1)))) catch _ { panic("it's open") }
  }

  farm
}

// Every kind of deal can be made here, and the last sheep is in the pasture.
pub fn busy_farm() -> Farm {
  var busy = farm_with([ladder(3) + [plain(9), plain(3)]], [2], coins: 500)
  busy.make(:move([4], none)) catch _ { panic("the pasture is always open") }
  busy
}

pub const family_of_two = Lot.of(:family, [1, 4].map(it => loyal(it)))

// Mrs Crumb's sheep lack only a leader, and Young Tobias has none, behind a fence of three rails.
pub fn shopper(coins: Size) -> Farm {
  farm = farm_with([ladder(8)[1..].list(), []], [1, 3], coins)
  stocked(farm, [
    Lot.of(:leader, [plain(0)]),
    Lot.of(:timid, [plain(20), plain(50)]),
    family_of_two,
  ])
}

// A round-up settles Mrs Crumb and Nurse Okafor, but Young Tobias's fence is too high.
pub fn tobias_passed_over() -> Farm {
  at_grass(ladder(8) + ladder(38) + [plain(50), plain(60)], [1, 2, 1])
}

// Only Mrs Crumb has signed on, and her sheep lack only a leader.
pub fn market_day(night: Int, lots: List<Lot>, coins: Size = 100) -> Farm {
  on_night(stocked(farm_with([ladder(8)[1..].list()], [1], coins), lots), night)
}
