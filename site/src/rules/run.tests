import random

import ./sheep { Nature, Quirk, Ribbon }
import ../helpers/flocks { black, ids, leaders, loyal, numbered, plain, superstitious }
import ../helpers/model { model_closest, model_jumpers }

fn run_of(natures: [Nature], height: Height = 100, goal: Size = 999) -> Run {
  Run(numbered(natures), height, goal)
}

test "a gap stalls the flock, and one sheep in the gap releases hundreds" {
  var natures = List.filled_by(300, wariness => plain(wariness))
  natures[3] = plain(4)
  stalled = run_of(natures)
  expect stalled.tally.count == 3 and stalled.closest()?.id == 3

  natures.push(plain(3))
  expect run_of(natures).tally.count == 301
}

test "nobody jumps without a leader" {
  run = run_of([plain(2), plain(1)])
  expect run.tally.count == 0 and run.closest()?.id == 1
}

test "the run ends when the client sleeps, with the boldest to spare" {
  run = run_of([plain(0), plain(0), plain(1), plain(2)], goal: 3)
  expect ids(run.tally.jumpers) == [0, 2, 3] and ids(run.waiting) == [1]
  expect run.is_asleep() and run.closest() is none
}

test "a flock that runs out has nobody closest to going" {
  expect run_of([]).closest() is none
  expect run_of([plain(0)]).closest() is none and not run_of([plain(0)]).is_asleep()
}

test "a higher fence raises what a follower must see, but not a leader" {
  natures = [plain(0), plain(1), plain(2)]
  expect run_of(natures, height: 140).tally.count == 3
  expect run_of(natures, height: 160).tally.count == 2
  expect run_of(natures, height: 200).tally.count == 1
}

test "a loyal sheep counts only her friends" {
  friend = Nature { wariness: 0, ribbon: :blue }
  expect run_of([loyal(2), plain(0), plain(0), friend]).tally.count == 3
  expect run_of([loyal(2), friend, friend]).tally.count == 3
}

test "a superstitious sheep waits until a white sheep has gone" {
  stalled = run_of([black(0), superstitious(1), plain(3)])
  expect stalled.tally.count == 1 and stalled.closest()?.id == 1
  expect ids(run_of([black(0), superstitious(1), plain(1)]).tally.jumpers) == [0, 2, 1]
}

test "the closest sheep is the one short of fewest jumps, and not the least wary" {
  expect run_of([plain(0), plain(1), loyal(2), plain(3)]).closest()?.id == 3
}

type Small = Int where 0 <= it <= 5

fn expect_model(flock: [Sheep], height: Height, goal: Size) {
  gone = model_jumpers(flock, height, goal)
  left = flock.filter(it => not gone.has(it))
  run = Run(flock, height, goal)
  expect run.tally.jumpers == gone and run.waiting == left
  expect run.closest() == if gone.size < goal { model_closest(left, height, gone) } else { none }
}

test "a run matches a slow model" (drawn: List<(Small, Ribbon, Quirk, Bool)>, height: Height) {
  flock = numbered(drawn.map(((wariness, ribbon, quirk, is_black)) => Nature {
    wariness,
    ribbon,
    quirk,
    is_black,
  }))

  expect_model(flock, height, 12)
}

// Two sheep to each rung of a ladder, in no order. That keeps a run going at any fence, with ties.
fn mixed_flock(seed: u32, size: Size) -> List<Sheep> {
  var rng = random.new(seed)
  var natures = leaders(3)
  for at in 3..size {
    quirk: Quirk = if rng.chance(0.7) { :plain } else { Quirk.all[rng.below(3)] }
    natures.push(Nature {
      wariness: at / (if quirk == :loyal { 8 } else { 2 }),
      ribbon: Ribbon.all[rng.below(4)],
      quirk,
      is_black: rng.chance(0.15),
    })
  }

  rng.shuffle(edit natures)
  numbered(natures)
}

type Middling = Int where 20 <= it <= 80

test "a longer run matches the model" (seed: u32, size: Middling, goal: Middling, height: Height) {
  expect_model(mixed_flock(seed, size), height, goal)
}

test "the longest run that a client can ask for matches the model, and so does its stall" {
  (size, is_enough) = each((520, true), (440, false))
  flock = mixed_flock(1, size) + [Sheep { id: size, nature: plain(999) }]
  run = Run(flock, 120, 450)
  expect run.tally.count > 400 and run.is_asleep() == is_enough
  expect_model(flock, 120, 450)
}

test "the wariest willing sheep goes next, even among the very wariest" {
  run = run_of(leaders(500) + [plain(998), plain(999), plain(999)], height: 50)
  expect ids(run.tally.jumpers[498..]) == [498, 501, 502, 500, 499]
}

test "of two sheep who are equally close, the longer owned is named, whichever is the warier" {
  expect run_of([plain(0), plain(2), loyal(1)]).closest()?.id == 1
  expect run_of([plain(0), loyal(1), plain(2)]).closest()?.id == 1
}
