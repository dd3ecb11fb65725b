import ./helpers { ids, numbered, plain }
import ./sheep { Nature, Quirk, Ribbon }

fn run_of(natures: [Nature], height: Height = 100, goal: Size = 999) -> Run {
  Run(numbered(natures), height, goal)
}

test "a gap stalls the flock, and one sheep in the gap releases hundreds" {
  var natures = List.filled_by(300, wariness => plain(wariness))
  natures[3] = plain(4)
  stalled = run_of(natures)
  expect stalled.tally.count == 3 and stalled.closest()?.id == 3

  natures.push(plain(3))
  expect run_of(natures).tally.count == 301
}

test "nobody jumps without a leader" {
  run = run_of([plain(2), plain(1)])
  expect run.tally.count == 0 and run.closest()?.id == 1
}

test "the run ends when the client sleeps, with the boldest to spare" {
  run = run_of([plain(0), plain(0), plain(1), plain(2)], goal: 3)
  expect ids(run.tally.jumpers) == [0, 2, 3] and ids(run.waiting) == [1]
  expect run.is_asleep() and run.closest() is none
}

test "a flock that runs out has nobody closest to going" {
  expect run_of([]).closest() is none
  expect run_of([plain(0)]).closest() is none and not run_of([plain(0)]).is_asleep()
}

test "a higher fence raises what a follower must see, but not a leader" {
  natures = [plain(0), plain(1), plain(2)]
  expect run_of(natures, height: 140).tally.count == 3
  expect run_of(natures, height: 160).tally.count == 2
  expect run_of(natures, height: 200).tally.count == 1
}

test "a loyal sheep counts only her friends" {
  loyal = Nature { wariness: 2, ribbon: :blue, quirk: :loyal }
  friend = Nature { wariness: 0, ribbon: :blue }
  expect run_of([loyal, plain(0), plain(0), friend]).tally.count == 3
  expect run_of([loyal, friend, friend]).tally.count == 3
}

test "a superstitious sheep waits until a white sheep has gone" {
  black = Nature { ..plain(0), is_black: true }
  superstitious = Nature { ..plain(1), quirk: :superstitious }
  stalled = run_of([black, superstitious, plain(3)])
  expect stalled.tally.count == 1 and stalled.closest()?.id == 1
  expect ids(run_of([black, superstitious, plain(1)]).tally.jumpers) == [0, 2, 1]
}

test "the closest sheep is the one short of fewest jumps, and not the least wary" {
  loyal = Nature { wariness: 2, ribbon: :blue, quirk: :loyal }
  expect run_of([plain(0), plain(1), loyal, plain(3)]).closest()?.id == 3
}

type Small = Int where 0 <= it <= 5

// Works the conditions out afresh from the sheep that have gone, with no running totals.
fn is_willing(nature: Nature, height: Int, gone: [Sheep]) -> Bool {
  if nature.quirk == :superstitious and gone.last()?.nature.is_black == true { return false }
  seen = gone.count(other => nature.quirk != :loyal or other.nature.ribbon == nature.ribbon)
  (seen + 1) * 100 > nature.wariness * height
}

test "a run matches a slow model" (drawn: List<(Small, Ribbon, Quirk, Bool)>, height: Height) {
  flock = numbered(drawn.map(((wariness, ribbon, quirk, is_black)) => Nature {
    wariness,
    ribbon,
    quirk,
    is_black,
  }))

  var gone = List<Sheep>()
  while gone.size < 12 {
    willing = flock.filter(it => not gone.has(it) and is_willing(it.nature, height, gone))
    gone.push(willing.min_by(it => (-it.nature.wariness, it.id)) else break)
  }

  expect Run(flock, height, 12).tally.jumpers == gone
}
