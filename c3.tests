import ./tests/model

expect merge([]) == :merged([])
expect merge([[], [1], []]) == :merged([1])

test "an item waits until it's in no tail" {
  expect merge([[1, 0], [2, 0], [1, 2]]) == :merged([1, 2, 0])
}

test "the search starts again from the first list after each item" {
  expect merge([[1, 3], [2, 1, 4]]) == :merged([2, 1, 3, 4])
}

test "lists that disagree can't be merged" {
  expect merge([[1, 2], [2, 1]]) is :stuck
  expect merge([[1, 2], [2, 3], [3, 1]]) is :stuck
  expect merge([[1, 1]]) is :stuck
}

// With so few items, the lists often overlap.
type Item = Int where 0 <= it < 8

test "it agrees with the textbook merge" (drawn: List<List<Item>>) {
  lists = drawn.map(items => Set.of(items).map(item => Int(item)))

  // Many lists nearly always disagree, so the first few are tried alone too.
  for count in 0..=lists.size {
    match merge(lists[..count]) {
      :merged(merged) => expect model.merge(lists[..count]) == merged
      :stuck => expect model.merge(lists[..count]) is none
    }
  }
}
