import ./tests/model

expect merge([]) == :merged([])
expect merge([[], [1], []]) == :merged([1])

test "an item waits until it's in no tail" {
  expect merge([[1, 0], [2, 0], [1, 2]]) == :merged([1, 2, 0])
}

test "the search starts again from the first list after each item" {
  expect merge([[1, 3], [2, 1, 4]]) == :merged([2, 1, 3, 4])
}

fn ring(lists: [List<Int>]) -> List<(Int, Int, Int)> {
  :stuck(edges) = merge(lists) else panic("the lists were merged")
  edges.map(edge => (edge.list, edge.first, edge.second))
}

test "lists that disagree can't be merged" {
  expect ring([[1, 2], [2, 1]]) == [(0, 1, 2), (1, 2, 1)]
  expect ring([[1, 2], [2, 3], [3, 1]]) == [(0, 1, 2), (1, 2, 3), (2, 3, 1)]
  expect ring([[1, 1]]) == [(0, 1, 1)]
}

test "a list that only waits for the ring is left out of it" {
  expect ring([[9], [1, 2, 9], [2, 1]]) == [(1, 1, 2), (2, 2, 1)]
}

test "the search for a ring comes round to a list, and not just to the same head" {
  expect ring([[1], [1, 2], [2, 1]]) == [(2, 2, 1), (1, 1, 2)]
}

// With so few items, the lists often overlap.
type Item = Int where 0 <= it < 8

test "it agrees with the textbook merge" (drawn: List<List<Item>>) {
  lists = drawn.map(items => Set.of(items).map(item => Int(item)))

  // Many lists nearly always disagree, so the first few are tried alone too.
  for count in 0..=lists.size {
    match merge(lists[..count]) {
      :merged(merged) => expect model.merge(lists[..count]) == merged
      :stuck(edges) => {
        expect model.merge(lists[..count]) is none and not edges.is_empty()
        for i, edge in edges {
          expect model.is_before(lists[edge.list], edge.first, edge.second)
          expect edge.second == edges[(i + 1) % edges.size].first
        }
      }
    }
  }
}
