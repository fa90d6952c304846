expect walk_round([0], 0) == [0]

test "the round starts at the first number that's reached twice, and has none before that" {
  waits_for: List<Int?> = [3, 2, 3, 1, none]
  expect walk_round(waits_for, 0) == [3, 1, 2]
  expect walk_round(waits_for, 2) == [2, 3, 1]
}
