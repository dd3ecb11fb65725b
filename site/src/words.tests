import ./rules/helpers { ladder, numbered, plain }

const loyal = Nature { wariness: 2, ribbon: :blue, quirk: :loyal }
const superstitious = Nature { wariness: 1, ribbon: :red, quirk: :superstitious }

fn verdict(natures: [Nature], goal: Size) -> Text {
  run = Run(numbered(natures), 100, goal)
  "{headline(run)}. {explanation(run)}"
}

test "a sheep's conditions allow for the fence and her quirk" {
  expect conditions(plain(0), 180) == "Is willing to go first."
  expect conditions(plain(1), 100) == "Must see 1 other jump."
  expect conditions(plain(10), 140) == "Must see 14 others jump."
  expect conditions(loyal, 100) == "Must see 2 friends with a blue ribbon jump."
  expect conditions(superstitious, 100)
    == "Must see 1 other jump. Won’t go straight after a black sheep."
}

test "a stall names the closest sheep, and says what holds her back" {
  expect verdict([plain(5), plain(2)], 8)
    == "Stalls at 0 of 8. Bramble is closest to going. She must see 2 jump, and sees none."
  expect verdict([loyal, plain(0), Nature { wariness: 1, ribbon: :blue }], 8)
    == "Stalls at 2 of 8. Agnes is closest to going. She must see 2 with a blue ribbon jump, and sees only 1."
  expect verdict([Nature { ..plain(0), is_black: true }, superstitious], 8)
    == "Stalls at 1 of 8. Bramble is closest to going. She has seen enough, but the last to jump was a black sheep."
}

fn first_excuse(natures: [Nature]) -> Text {
  run = Run(numbered(natures), 100, 8)
  excuse(run.waiting[0], run)
}

test "a sheep's excuse fits her reason" {
  expect first_excuse([plain(2)]) == "After you…"
  expect first_excuse([plain(0), plain(3)]) == "Just 2 more…"
  expect first_excuse([plain(0), loyal]) == "2 more blue first!"
  expect first_excuse([Nature { ..plain(0), is_black: true }, superstitious])
    == "Not after a black one!"
}

test "a run that doesn't stall says how many sheep are short or spare" {
  expect verdict([], 8) == "No sheep to count. It will take 8 more sheep."
  expect verdict(ladder(5), 8) == "Runs out of sheep at 5 of 8. It will take 3 more sheep."
  expect verdict(ladder(8), 8) == "Asleep after 8 sheep. Every sheep here is needed."
  expect verdict(ladder(11), 8) == "Asleep after 8 sheep. 3 sheep aren’t needed here."
}
