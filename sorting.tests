import ./tests/model

fn sort_pairs(size: Size, pairs: [(Int, Int)]) -> Outcome {
  sort(size, pairs.map(((first, second)) => SortEdge { by: first, first, second }))
}

expect sort_pairs(0, []) == :sorted([])
expect sort_pairs(3, []) == :sorted([0, 1, 2])

test "those that a low number waits for are hurried along" {
  expect sort_pairs(3, [(2, 0)]) == :sorted([2, 0, 1])
  expect sort_pairs(4, [(2, 0), (3, 0), (1, 3), (1, 3)]) == :sorted([1, 2, 3, 0])
}

test "an edge that only leads to the ring is left out of it" {
  :stuck(ring) = sort_pairs(4, [(3, 1), (1, 0), (1, 2), (2, 1)]) else panic("they were sorted")
  expect ring.map(edge => (edge.first, edge.second)) == [(1, 2), (2, 1)]
}

type Item = Int where 0 <= it < 6

test "it finds the best of all orders, or else a ring" (drawn: List<(Item, Item)>) {
  // Many pairs nearly always clash, so each one that does is dropped before the next is tried.
  var pairs = List<(Int, Int)>()
  for (first, second) in drawn.first_items(12) {
    pairs.push((first, second))
    match sort_pairs(6, pairs) {
      :sorted(order) => expect model.best_order(6, pairs) == order
      :stuck(ring) => {
        expect model.best_order(6, pairs) is none and not ring.is_empty()
        expect Set.of(ring.map(edge => edge.first)).size == ring.size
        for i, edge in ring {
          expect pairs.has((edge.first, edge.second))
          expect edge.second == ring[(i + 1) % ring.size].first
        }

        pairs.pop()
      }
    }
  }
}
