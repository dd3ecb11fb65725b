import ./helpers { housed, ids, ladder, leaders }

// A farm partway through a game, with a client for each group of sheep.
pub fn farm_with(groups: [List<Nature>], fences: Fences, coins: Size = 100) -> Farm {
  flock = housed(groups)
  Farm { ..Farm(1), flock, fences, coins, next_id: flock.size }
}

fn first_count(farm: Farm) -> Int { farm.tonight().bedrooms[0].run.tally.count }

test "the first flock stalls at three, and one lesson releases it" {
  var farm = Farm(1)
  expect first_count(farm) == 3
  farm.make(:train([3]))
  expect first_count(farm) == 8 and farm.coins == 41
}

test "a lot is bought once, at its price, and goes where it's sent" {
  var farm = farm_with([ladder(2), []], [1, 2])
  farm.make(:buy(:leader, House.student))
  expect farm.coins == 60
  expect farm.flock.map(it => (it.nature.wariness, it.bedroom))
    == [(0, some(House.baker)), (1, some(House.baker)), (0, some(House.student))]
  expect farm.make(:buy(:leader, none)) fails Refusal.sold_out
}

test "a purchase needs the coins, the room and a client" {
  var poor = farm_with([], [1], coins: 39)
  expect poor.make(:buy(:leader, none)) fails Refusal.too_dear

  var exact = farm_with([leaders(998)], [1], coins: 66)
  expect exact.make(:buy(:leader, House.student)) fails Refusal.not_a_client
  exact.make(:buy(:leader, none))
  expect exact.make(:buy(:black_leader, none)) fails Refusal.too_many_sheep
}

test "a sheep is sold once, even if she's named twice, and her id isn't used again" {
  var farm = farm_with([ladder(4)], [1])
  farm.make(:sell([3, 0, 3, 77]))
  farm.make(:sell([3]))
  expect farm.coins == 125
  farm.make(:buy(:leader, none))
  expect ids(farm.flock) == [1, 2, 4]
}

test "a class is trained whole or not at all" {
  var farm = farm_with([ladder(5)], [1], coins: 37)
  expect farm.make(:train([1, 3])) fails Refusal.too_dear
  farm.make(:train([0, 1, 4]))
  expect farm.flock.map(it => it.nature.wariness) == [0, 0, 2, 3, 3] and farm.coins == 3
}

test "a sheep that moves leaves her old bedroom" {
  var farm = farm_with([leaders(3), []], [1, 2])
  farm.make(:move([0], House.student))
  farm.make(:move([1], none))
  expect farm.tonight().bedrooms.map(it => ids(it.run.tally.jumpers)) == [[2], [0]]
  expect farm.make(:move([2], House.nurse)) fails Refusal.not_a_client
}

test "a fence comes down a rail at a time, as far as the last" {
  var farm = farm_with([], [1, 3, 3], coins: 100)
  farm.make(:lower_fence(:student))
  farm.make(:lower_fence(:student))
  expect farm.fences == [1, 1, 3] and farm.coins == 20
  expect farm.make(:lower_fence(:student)) fails Refusal.lowest_fence
  expect farm.make(:lower_fence(:nurse)) fails Refusal.too_dear
  expect farm.make(:lower_fence(:judge)) fails Refusal.not_a_client
}
