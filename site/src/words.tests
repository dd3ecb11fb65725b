import ./helpers/flocks { black, ladder, loyal, numbered, plain, superstitious }
import ./rules/farm { with_news }

fn verdict(natures: [Nature], goal: Size) -> Text {
  run = Run(numbered(natures), 100, goal)
  "{headline(run)}. {explanation(run)}"
}

test "a sheep's conditions allow for the fence and her quirk" {
  expect conditions(plain(0), 180) == "Is willing to go first."
  expect conditions(plain(1), 100) == "Must see 1 other jump."
  expect conditions(plain(10), 140) == "Must see 14 others jump."
  expect conditions(loyal(2), 100) == "Must see 2 friends with a blue ribbon jump."
  expect conditions(superstitious(1), 100)
    == "Must see 1 other jump. Won’t go straight after a black sheep."
}

test "a stall names the closest sheep, and says what holds her back" {
  expect verdict([plain(5), plain(2)], 8)
    == "Stalls at 0 of 8. Bramble is closest to going. She must see 2 jump, and sees none."
  expect verdict([loyal(2), plain(0), Nature { wariness: 1, ribbon: :blue }], 8)
    == "Stalls at 2 of 8. Agnes is closest to going. She must see 2 with a blue ribbon jump, and sees only 1."
  expect verdict([black(0), superstitious(1)], 8)
    == "Stalls at 1 of 8. Bramble is closest to going. She has seen enough, but the last to jump was a black sheep."
}

fn first_excuse(natures: [Nature]) -> Text {
  run = Run(numbered(natures), 100, 8)
  excuse(run.waiting[0], run)
}

test "a sheep's excuse fits her reason" {
  expect first_excuse([plain(2)]) == "After you…"
  expect first_excuse([plain(0), plain(3)]) == "Just 2 more…"
  expect first_excuse([plain(0), loyal(2)]) == "2 more blue first!"
  expect first_excuse([black(0), superstitious(1)]) == "Not after a black one!"
}

test "a run that doesn't stall says how many sheep are short or spare" {
  expect verdict([], 8) == "No sheep to count. It will take 8 more sheep."
  expect verdict(ladder(5), 8) == "Runs out of sheep at 5 of 8. It will take 3 more sheep."
  expect verdict(ladder(8), 8) == "Asleep after 8 sheep. Every sheep here is needed."
  expect verdict(ladder(11), 8) == "Asleep after 8 sheep. 3 sheep aren’t needed here."
}

test "at a high fence, a sheep's reasons go by her number there" {
  run = Run(numbered([plain(0), plain(0), plain(2)]), 160, 8)
  expect holdup(run.waiting[0], run) == "must see 3 jump, and sees only 2"
  expect excuse(run.waiting[0], run) == "Just 1 more…"
}

test "a sheep's prospect says when she jumps, how far short she is, or that she's spare" {
  flock = numbered([plain(0), plain(0), plain(1), plain(5)])
  expect flock.map(it => prospect(it, Run(flock, 100, 8))) == [
    "She jumps as number 1 tonight.",
    "She jumps as number 3 tonight.",
    "She jumps as number 2 tonight.",
    "She’s 2 short tonight.",
  ]
  expect prospect(flock[1], Run(flock, 100, 2)) == "She isn’t needed here tonight."
}

test "a lot warns of its black sheep and its superstitions" {
  expect lot_conditions(Lot.of(:followers, [plain(5), black(10), black(10)]), 120)
    == "Must see 6–12 · 2 black"
  expect lot_conditions(Lot.of(:superstitious, [superstitious(1)]), 200)
    == "Must see 2, not after black"
  expect lot_conditions(Lot.of(:black_leader, [black(0)]), 100) == "Spooks the superstitious"
}

test "the bulletin says which way the news cuts, and by how much" {
  expect bulletin(with_news(Farm(1), :full_moon)) == "A full moon makes the sheep bolder tonight."
  expect bulletin(with_news(Farm(1), :thunder)) == "Thunder makes the sheep warier tonight."
  expect bulletin(with_news(Farm(1), :cocoa(:nurse)))
    == "Nurse Okafor had cocoa: 8 fewer sheep will do tonight."
}

const quiet = Forecast {
  house: :baker,
  from: 3,
  to: 3,
  settles_client: false,
  others_settled: 0,
  woken: 0,
  fees_from: 50,
  fees_to: 50,
}

test "a forecast gives the count, and then who settles and who wakes" {
  expect effect(quiet) == "Count stays at 3"
  expect effect(Forecast { ..quiet, to: 0, others_settled: 1 }) == "Count 3 → 0, settles 1 other"
  expect effect(Forecast { ..quiet, settles_client: true }) == "Count stays at 3, asleep"
  expect effect(Forecast {
    ..quiet,
    from: 0,
    to: 8,
    settles_client: true,
    others_settled: 2,
    woken: 1,
  }) == "Count 0 → 8, asleep, settles 2 others, wakes 1 client"
}

test "a round-up's forecast gives the fees if they'd change, and otherwise the count" {
  expect gain(Forecast { ..quiet, to: 5 }) == "Mrs Crumb’s count 3 → 5"
  expect gain(Forecast { ..quiet, settles_client: true, others_settled: 1, woken: 1, fees_to: 105 })
    == "Fees 50 → 105, settles 2 clients, wakes 1 client"
  expect refusal(:no_better) == "The dog can’t do better."
}

test "the chalkboard's caption names its own cause, and no other" {
  names = ["gap", "too few friends", "black sheep", "too few sheep"]
  for at, cause in [Cause.gap, :too_few_friends, :black_sheep, :too_few_sheep] {
    expect names.filter(it => caption(cause).lower_ascii().contains(it)) == [names[at]]
  }

  expect caption(none) == "Enough of them will jump"
}
