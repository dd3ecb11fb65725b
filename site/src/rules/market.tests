import ./helpers { leaders, numbered, plain }
import ./run { Run }

expect Lot.of(:leader, [plain(0)]).price == 40
expect Lot.of(:timid, [plain(50), plain(20)]).price == 6

test "each lot is what its name says" (seed: u32, scale: Scale) {
  var rng = random.new(seed)
  lots = stock(edit rng, scale)
  expect Set.of(lots.map(it => it.breed)).size == 6
  for lot in lots {
    expect not lot.sheep.is_empty()
    for nature in lot.sheep {
      expect (nature.wariness == 0) == (lot.breed is :leader | :black_leader)
      expect (nature.quirk == :loyal) == (lot.breed == :family)
      expect (nature.quirk == :superstitious) == (lot.breed == :superstitious)
      if nature.wariness == 0 { expect nature.is_black == (lot.breed == :black_leader) }
    }
  }
}

test "one bold friend sets off a whole family" (seed: u32) {
  var rng = random.new(seed)
  sheep = family(edit rng, 40)
  friend = Nature { wariness: 0, ribbon: sheep[0].ribbon }
  expect Run(numbered(sheep + [friend]), 100, 999).tally.count == 41
}

test "among a few days' cheap lots, one more leader releases a cascade of hundreds" {
  var rng = random.new(each(1, 2, 3))
  var sheep = List<Nature>()
  for breed in [Breed.keen, :followers, :followers, :timid, :timid] {
    sheep.append(raise(edit rng, breed, 300))
  }

  counts =
    List.filled_by(80, bought => Run(numbered(sheep + leaders(bought)), 100, 999).tally.count)
  expect List.filled_by(79, at => counts[at + 1] - counts[at]).any(gain => gain >= 200)
}
