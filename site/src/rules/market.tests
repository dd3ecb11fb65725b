import ./farm { Farm, farm_with }
import ./run { Run }
import ../helpers/flocks { leaders, numbered, plain }

expect Lot.of(:leader, [plain(0)]).price == 40
expect Lot.of(:timid, [plain(50), plain(20)]).price == 6

fn price_of(breed: Breed, wariness: [Wariness]) -> Int {
  Lot.of(breed, wariness.map(it => plain(it))).price
}

test "a lot of each breed costs what was worked out by hand" {
  expect price_of(:leader, [0]) == 40
  expect price_of(:black_leader, [0]) == 26
  expect price_of(:keen, [1, 2]) == 27
  expect price_of(:followers, [3, 3, 4, 4]) == 34
  expect price_of(:family, [1, 1, 2, 3]) == 29
  expect price_of(:superstitious, [2, 3, 3, 4]) == 28
  expect price_of(:timid, [3, 3, 4, 4, 5, 5, 5]) == 41
}

// What the dealer asks for sheep that would sell for 100 coins. The claims read the markups from
// the code, so this is what catches a change to one.
table price_of_a_hundred(breed: Breed) -> Int {
  :leader        => 200
  :black_leader  => 130
  :keen          => 190
  :followers     => 170
  :family        => 110
  :superstitious => 125
  :timid         => 115
}

test "each breed's markup is right to the last percent" {
  breed = each(Breed.all)
  expect Lot.of(breed, leaders(5)).price == price_of_a_hundred(breed)
}

test "each day's lots cost their resale price and their markup, rounded up" (seed: u32) {
  var first = Farm(seed), later = farm_with([], List.filled(1 + Int(seed % 6), 1))
  var lots = copy first.market
  for _ in 0..3 {
    first.pass_night()
    later.pass_night()
    lots += first.market + later.market
  }

  for lot in lots {
    expect lot.price == (lot.sheep.sum(resale) * price_of_a_hundred(lot.breed)).ceil_div(100)
  }
}

test "a lot is cheaper before every fifth night, and before no other" {
  leader = Lot.of(:leader, [plain(0)])
  prices = List.filled_by(16, at => leader.price_on(at + 1))
  expect prices == [40, 40, 40, 40, 32, 40, 40, 40, 40, 32, 40, 40, 40, 40, 32, 40]
  expect leader.price_on(1_000_000) == 32 and leader.price_on(Int.max_value()) == 40
}

fn fair_price_of(breed: Breed, wariness: [Wariness]) -> Int {
  Lot.of(breed, wariness.map(it => plain(it))).price_on(5)
}

test "the fair takes a fifth off, and what it takes off is rounded down" {
  expect fair_price_of(:black_leader, [0]) == 21
  expect fair_price_of(:keen, [1, 2]) == 22
  expect fair_price_of(:followers, [3, 3, 4, 4]) == 28
  expect fair_price_of(:superstitious, [2, 3, 3, 4]) == 23
}

// A whole fifth off would make these 24 and 33.
test "the fair stops at what a family or timid sheep would sell for" {
  expect fair_price_of(:family, [1, 1, 2, 3]) == 26
  expect fair_price_of(:timid, [3, 3, 4, 4, 5, 5, 5]) == 35
}

test "each lot is what its name says" (seed: u32, scale: Scale) {
  var rng = random.new(seed)
  lots = stock(edit rng, scale)
  expect Set.of(lots.map(it => it.breed)).size == 6
  for lot in lots {
    expect not lot.sheep.is_empty()
    for nature in lot.sheep {
      expect (nature.wariness == 0) == (lot.breed is :leader | :black_leader)
      expect (nature.quirk == :loyal) == (lot.breed == :family)
      expect (nature.quirk == :superstitious) == (lot.breed == :superstitious)
      if nature.wariness == 0 { expect nature.is_black == (lot.breed == :black_leader) }
    }
  }
}

test "one bold friend sets off a whole family" (seed: u32) {
  var rng = random.new(seed)
  sheep = family(edit rng, 40)
  friend = Nature { wariness: 0, ribbon: sheep[0].ribbon }
  expect Run(numbered(sheep + [friend]), 100, 999).tally.count == 41
}

test "among a few days' cheap lots, one more leader releases a cascade of hundreds" {
  var rng = random.new(each(1, 2, 3))
  var sheep = List<Nature>()
  for breed in [Breed.keen, :followers, :followers, :timid, :timid] {
    sheep.append(raise(edit rng, breed, 300))
  }

  counts =
    List.filled_by(80, bought => Run(numbered(sheep + leaders(bought)), 100, 999).tally.count)
  expect List.filled_by(79, at => counts[at + 1] - counts[at]).any(gain => gain >= 200)
}
