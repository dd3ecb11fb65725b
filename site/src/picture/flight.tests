import ./crowd { lined_up }
import ../rules/helpers { ladder, numbered, plain }

// The fence slants, so this says where it is at a sheep's own depth.
fn is_over_fence(figure: Figure) -> Bool {
  figure.at.x >= mix(604.0, 516.0, (figure.at.y - 440.0) / 146.0) - 0.001
}

test "at every moment, the count is the number of sheep drawn beyond the fence" {
  run = Run(numbered(ladder(each(3, 8, 40, 300)) + [plain(900)]), 100, 999)
  figures = lined_up(run)
  for elapsed in 0..end_of_run(run.tally.count) + 1000 by 37 {
    expect in_flight(figures, run, 3, elapsed).count(is_over_fence)
      == count_at(elapsed, run.tally.count)
  }
}
