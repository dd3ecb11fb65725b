import ./helpers/flocks { ladder, numbered }

expect [2, 4, 14, 49].map(it => roman(it)) == ["II", "IV", "XIV", "XLIX"]

test "no two sheep have the same name" {
  expect Set.of(numbered(ladder(999)).map(name)).size == 999
}
