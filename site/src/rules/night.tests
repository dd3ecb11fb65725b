import ../helpers/flocks { housed, ladder, leaders, numbered }

fn counts(night: Night) -> List<(Int, Int)> {
  night.bedrooms.map(it => (it.run.tally.count, it.run.goal))
}

test "only a client who falls asleep pays" {
  night = Night(housed([ladder(8), ladder(15)]), [1, 1], :calm)
  expect counts(night) == [(8, 8), (15, 16)]
  expect night.takings() == 45 and night.sleepers() == 1 and night.jumps() == 23
}

test "a sheep in the pasture or next door is no help" {
  expect counts(Night(numbered(leaders(8)), [1], :calm)) == [(0, 8)]
  expect counts(Night(housed([leaders(8), ladder(17)[1..].list()]), [1, 1], :calm))
    == [(8, 8), (0, 16)]
}

test "losing the wrong ewe leaves the whole street awake" {
  var flock = housed(House.all.map(house => ladder(house.goal)))
  fences: Fences = [1, 1, 1, 1, 1, 1]
  expect Night(flock, fences, :calm).takings() == 605

  _ = flock.remove(0)
  night = Night(flock, fences, :calm)
  expect counts(night) == [(0, 8), (16, 20), (30, 38), (60, 75), (120, 150), (300, 375)]
  expect night.takings() == 0
}

test "spare sheep next door stop the wakefulness from spreading" {
  night = Night(housed([[], ladder(20), ladder(30)]), [1, 1, 1], :calm)
  expect counts(night) == [(0, 8), (20, 20), (30, 30)]
}

test "a drink changes one client's night" {
  flock = housed([ladder(10), ladder(16)])
  espresso = Night(flock, [1, 1], :espresso(:baker))
  expect counts(espresso) == [(10, 10), (16, 16)] and espresso.takings() == 140
  cocoa = Night(flock, [1, 1], :cocoa(:student))
  expect counts(cocoa) == [(8, 8), (12, 12)] and cocoa.takings() == 95
}

test "the rails and the weather set the height of every fence" {
  expect Night([], [1, 5], :calm).bedrooms.map(it => it.run.height) == [100, 180]
  expect Night([], [1, 5], :thunder).bedrooms.map(it => it.run.height) == [110, 190]
  expect Night([], [1, 5], :full_moon).bedrooms.map(it => it.run.height) == [90, 170]
}
