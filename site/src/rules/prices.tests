import ../helpers/flocks { plain }

expect [0, 1, 2, 3, 6, 7, 15, 16, 39, 40, 99, 100].map(it => price_at(it))
  == [20, 7, 7, 5, 5, 4, 4, 3, 3, 2, 2, 1]

test "a lesson takes off a quarter, and always something" {
  expect [0, 1, 4, 5, 200].map(it => trained(plain(it)).wariness) == [0, 0, 3, 3, 150]
}

test "a lesson costs most when it makes a leader or undoes a lot of wariness" {
  expect [0, 1, 3, 4, 200].map(it => lesson_price(plain(it))) == [0, 30, 8, 4, 29]
}
