import ./sheep { Height, Nature, Quirk, Ribbon }
import ../helpers/flocks { black, ladder, loyal, numbered, plain, superstitious }

fn cause(natures: [Nature], height: Height = 100) -> Cause? {
  cause_of(Run(numbered(natures), height, 8))
}

test "each kind of stall has its cause" {
  expect cause([black(0), superstitious(1)] + ladder(8)[2..].list()) == Cause.black_sheep
  expect cause([plain(0), loyal(1)] + ladder(8)[2..].list()) == Cause.too_few_friends
  expect cause(ladder(5)) == Cause.too_few_sheep and cause([]) == Cause.too_few_sheep
  expect cause([plain(0), plain(2)]) == Cause.gap and cause(ladder(8), height: 160) == Cause.gap
  expect cause(ladder(8)) is none and cause(ladder(8) + [loyal(1)]) is none
}

test "a quirk isn't blamed if the closest would stall without it" {
  expect cause([black(0), superstitious(2)]) == Cause.gap
  expect cause([Nature { ..plain(0), ribbon: :blue }, loyal(2)]) == Cause.gap
  expect cause(ladder(4) + [loyal(4), plain(6)]) == Cause.gap
}

test "a plain sheep who's closest only because a loyal one won't go isn't a gap" {
  expect cause([plain(0), plain(1), loyal(2), plain(3)]) == Cause.too_few_friends
}

test "of two fussy sheep, the closer is blamed" {
  expect cause([black(0), loyal(1), superstitious(1)]) == Cause.too_few_friends
  expect cause([black(0), superstitious(1), loyal(1)]) == Cause.black_sheep
  expect cause([black(0), black(0), loyal(2), superstitious(1)]) == Cause.black_sheep
}

type Small = Int where 0 <= it <= 5

test "a gap is blamed just when the closest wouldn't go in a flock with no quirks" (
  drawn: List<(Small, Ribbon, Quirk, Bool)>,
  height: Height,
) {
  natures = [plain(0)] + drawn.map(((wariness, ribbon, quirk, is_black)) => Nature {
    wariness,
    ribbon,
    quirk,
    is_black,
  })

  run = Run(numbered(natures), height, 999)
  unfussy = Run(numbered(natures.map(it => Nature { ..it, quirk: :plain })), height, 999)
  is_gap = cause_of(run) == Cause.gap
  expect is_gap == unfussy.waiting.any(it => it.id == run.closest()?.id)

  // And then the chalkboard has a bar above its stairs.
  bars = natures.map(it => it.need(height)).sorted()
  if is_gap {
    expect any column, need in bars { need > column }
  }
}
