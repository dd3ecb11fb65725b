expect [0, 1, 7, 299].map(it => jump_time(it)) == [1200, 1756, 4021, 15421]

test "frame by frame, the count passes through every number" {
  var shown = [0].list()
  for elapsed in 0..end_of_run(450) by 17 {
    count = count_at(elapsed, 450)
    if count != shown.last() { shown.push(count) }
  }

  expect shown == List.filled_by(451, count => count)
}
