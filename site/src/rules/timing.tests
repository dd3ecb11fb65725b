import ../helpers/flocks { ladder, numbered }

expect [0, 1, 7, 299].map(it => jump_time(it)) == [1200, 1756, 4021, 15421]

test "frame by frame, the count passes through every number" {
  var shown = [0].list()
  for elapsed in 0..end_of_run(450) by 17 {
    count = count_at(elapsed, 450)
    if count != shown.last() { shown.push(count) }
  }

  expect shown == List.filled_by(451, count => count)
}

fn shown_at(sheep: Size, goal: Size, elapsed: Int) -> (Int, State) {
  progress = Progress(Run(numbered(ladder(sheep)), 100, goal), elapsed)
  (progress.count, progress.state)
}

// The first three jumps are due at 1200, 1756 and 2244.
test shown_at {
  3, 2, 1199 => (0, :counting)
  3, 2, 1200 => (1, :counting)
  3, 2, 1755 => (1, :counting)
  3, 2, 1756 => (2, :asleep)
  3, 2, 9999 => (2, :asleep)
  2, 3, 2243 => (2, :counting)
  2, 3, 2244 => (2, :awake)
  0, 3, 1199 => (0, :counting)
  0, 3, 1200 => (0, :awake)
}
