import ../helpers/flocks { ids, ladder, leaders }

fn first_count(farm: Farm) -> Int { farm.tonight().bedrooms[0].run.tally.count }

test "the first flock stalls at three, and one lesson releases it" {
  var farm = Farm(1)
  expect first_count(farm) == 3
  farm.make(:train([3]))
  expect first_count(farm) == 8 and farm.coins == 41
}

test "a lot is bought once, at its price, and goes where it's sent" {
  var farm = farm_with([ladder(2), []], [1, 2])
  farm.make(:buy(:leader, House.student))
  expect farm.coins == 60
  expect farm.flock.map(it => (it.nature.wariness, it.bedroom))
    == [(0, some(House.baker)), (1, some(House.baker)), (0, some(House.student))]
  expect farm.make(:buy(:leader, none)) fails Refusal.sold_out
}

test "a purchase needs the coins, the room and a client" {
  var poor = farm_with([], [1], coins: 39)
  expect poor.make(:buy(:leader, none)) fails Refusal.too_dear

  var exact = farm_with([leaders(998)], [1], coins: 66)
  expect exact.make(:buy(:leader, House.student)) fails Refusal.not_a_client
  exact.make(:buy(:leader, none))
  expect exact.make(:buy(:black_leader, none)) fails Refusal.too_many_sheep
}

test "the fair's price decides whether a lot can be bought" {
  var poor = on_night(farm_with([], [1], coins: 31), 5)
  expect poor.make(:buy(:leader, none)) fails Refusal.too_dear

  var exact = on_night(farm_with([], [1], coins: 32), 5)
  exact.make(:buy(:leader, none))
  expect exact.coins == 0
}

test "no lot can be bought at the fair and sold straight back at a profit" (seed: u32) {
  var fair = on_night(farm_with([], List.filled(1 + Int(seed % 6), 1), coins: 5000), 4)
  fair.pass_night()
  for lot in fair.market {
    var farm = copy fair
    farm.make(:buy(lot.breed, none))
    expect fair.coins - lot.price < farm.coins
    farm.make(:sell(ids(farm.flock)))
    expect farm.coins <= fair.coins
  }
}

test "a sheep is sold once, even if she's named twice, and her id isn't used again" {
  var farm = farm_with([ladder(4)], [1])
  farm.make(:sell([3, 0, 3, 77]))
  farm.make(:sell([3]))
  expect farm.coins == 125
  farm.make(:buy(:leader, none))
  expect ids(farm.flock) == [1, 2, 4]
}

test "a class is trained whole or not at all" {
  var farm = farm_with([ladder(5)], [1], coins: 37)
  expect farm.make(:train([1, 3])) fails Refusal.too_dear
  farm.make(:train([0, 1, 4]))
  expect farm.flock.map(it => it.nature.wariness) == [0, 0, 2, 3, 3] and farm.coins == 3
}

test "a sheep that moves leaves her old bedroom" {
  var farm = farm_with([leaders(3), []], [1, 2])
  farm.make(:move([0], House.student))
  farm.make(:move([1], none))
  expect farm.tonight().bedrooms.map(it => ids(it.run.tally.jumpers)) == [[2], [0]]
  expect farm.make(:move([2], House.nurse)) fails Refusal.not_a_client
}

test "a fence comes down a rail at a time, as far as the last" {
  var farm = farm_with([], [1, 3, 3], coins: 80)
  farm.make(:lower_fence(:student))
  farm.make(:lower_fence(:student))
  expect farm.fences == [1, 1, 3] and farm.coins == 24
  expect farm.make(:lower_fence(:student)) fails Refusal.lowest_fence
  expect farm.make(:lower_fence(:nurse)) fails Refusal.too_dear
  expect farm.make(:lower_fence(:judge)) fails Refusal.not_a_client
}

test "a night pays the fees, less the hay, and the next house signs on" {
  var farm = farm_with([ladder(29)], [1])
  farm.pass_night()
  expect farm.night == 2 and farm.coins == 143 and farm.fences == [1, 2]

  // The first client's sleep isn't enough to bring in a third.
  farm.pass_night()
  expect farm.coins == 186 and farm.fences == [1, 2]
}

test "a player with nothing gets Gran's allowance, and owes nothing for hay" {
  var farm = farm_with([ladder(51)[1..].list()], [1], coins: 2)
  expect farm.accounts(farm.tonight()) == Accounts { fees: 0, hay: 2, gift: 15 }
  farm.pass_night()
  expect farm.coins == 15 and farm.fences == [1]
}

test "the game is won on the first night that all six sleep" {
  groups = House.all.map(house => leaders(house.goal + house.goal / 2))
  var almost = farm_with([List<Nature>()] + groups[1..], [1, 1, 1, 1, 1, 1])
  almost.pass_night()
  expect almost.won_on is none

  var farm = farm_with(groups, [1, 1, 1, 1, 1, 1])
  farm.pass_night()
  farm.pass_night()
  expect farm.won_on == 1 and farm.fences.size == 6
}

test "a day's market doesn't depend on what was bought the day before" (seed: u32) {
  var frugal = Farm(seed), lavish = Farm(seed)
  lavish.make(:buy(:leader, none))
  frugal.pass_night()
  lavish.pass_night()
  expect frugal.market == lavish.market and frugal.market != Farm(seed).market
}

test "a farm reads back as it was saved" (seed: u32) {
  var farm = Farm(seed)
  for _ in 0..5 { farm.pass_night() }
  expect json.try_decode<Farm>(json.encode(farm)) == farm
}

test "a save in which a sheep appears twice is refused" {
  saved = json.encode(Farm(1))
  expect json.try_decode<Farm>(saved.replace(`"id":1,`, `"id":0,`)) is none
}

test "the first three nights are calm, and then every kind of news turns up" {
  var farm = farm_with([[], []], [1, 2]), heard = List<News>()
  for _ in 0..100 {
    heard.push(farm.news)
    farm.pass_night()
  }

  expect heard[..3].all(it => it == :calm)
  kinds: List<News> = [
    :full_moon, :thunder, :espresso(:baker), :espresso(:student), :cocoa(:student),
  ]
  expect kinds.all(it => heard.has(it))
}

test "the lots grow to suit the newest client, from the day that she signs on" {
  var farm = farm_with([ladder(8), ladder(16)], [1, 1])
  expect farm.market.first_where(it => it.breed == :timid)?.sheep.size == 7
  farm.pass_night()
  expect farm.market.first_where(it => it.breed == :timid)?.sheep.size == 22
}
