import random

import ./crowd { lined_up }
import ../helpers/flocks { black, ids, ladder, leaders, numbered, plain, superstitious }
import ../rules/market
import ../rules/sheep { Sheep }

// The fence slants, so this says where it is at a sheep's own depth.
fn is_over_fence(figure: Figure) -> Bool {
  figure.at.x >= mix(604.0, 516.0, (figure.at.y - 440.0) / 146.0) - 0.001
}

test "at every moment, the count is the number of sheep drawn beyond the fence" {
  run = Run(numbered(ladder(each(3, 8, 40, 300)) + [plain(900)]), 100, 999)
  figures = lined_up(run)
  for elapsed in 0..end_of_run(run.tally.count) + 1000 by 37 {
    expect in_flight(figures, run, 3, elapsed).count(is_over_fence)
      == count_at(elapsed, run.tally.count)
  }
}

// The sheep in the order in which they're seen to cross. None may cross back, or cross with
// another.
fn crossings(run: Run) -> List<Sheep> {
  figures = lined_up(run)
  var crossed = List<Sheep>()
  for elapsed in 0..end_of_run(run.tally.count) + 1000 by 17 {
    beyond = in_flight(figures, run, 3, elapsed).filter(is_over_fence).map(it => it.sheep)
    seen = Set.of(ids(crossed))
    newly = beyond.filter(it => not seen.has(it.id))
    expect newly.size <= 1 and beyond.size == crossed.size + newly.size
    crossed.append(newly)
  }

  crossed
}

test "the sheep are seen to jump in the run's order, which isn't the order they stand in" {
  run = Run(numbered([plain(3), superstitious(1), black(0), plain(0), plain(9), plain(1)]), 100, 8)
  expect ids(lined_up(run).map(it => it.sheep)) == [2, 3, 1, 5, 0, 4]
  expect ids(crossings(run)) == [2, 5, 1, 0, 3]
}

test "nobody is seen to cross before her conditions are met by those seen to cross before her" {
  var rng = random.new(1)
  natures = market.stock(edit rng, each(16, 60, 150)).flat_map(lot => lot.sheep)
  run = Run(numbered(natures + leaders(12)), 120, 999)
  crossed = crossings(run)
  expect crossed.size > natures.size / 2 and crossed == run.tally.jumpers
  for turn, jumper in crossed {
    nature = jumper.nature
    counted =
      crossed[..turn].count(it => nature.quirk != :loyal or it.nature.ribbon == nature.ribbon)
    expect counted >= nature.need(120)
    if nature.quirk == :superstitious { expect not crossed[turn - 1].nature.is_black }
  }
}
