// The terms and lemmas that the proof of `sort` uses. `placed` is the end of the order, backward.

part of sorting

spec fn edges_waiting(edges: [SortEdge], placed: [Int], item: Int) -> Int {
  edges.count(edge => edge.first == item and not placed.has(edge.second))
}

spec fn counts_waits(waits: [Int], edges: [SortEdge], placed: [Int]) -> Bool {
  every item, count in waits { count == edges_waiting(edges, placed, item) }
}

spec fn count_edges(edges: [SortEdge], first: Int, second: Int) -> Int {
  edges.count(edge => edge.first == first and edge.second == second)
}

spec fn lists_leaders(leaders: [List<Int>], edges: [SortEdge]) -> Bool {
  every second, list in leaders, first: Int {
    list.count_of(first) == count_edges(edges, first, second)
  }
}

// Each number that waits for nothing is either ready or placed, once, and no other number is.
spec fn holds_the_free(ready: [Int], placed: [Int], waits: [Int]) -> Bool {
  every item: Int {
    ready.count_of(item) + placed.count_of(item) == Int(waits.get(item) == 0)
  }
}

spec fn is_free(edges: [SortEdge], placed: [Int], item: Int) -> Bool {
  every edge in edges {
    if edge.first == item { placed.has(edge.second) }
  }
}

spec fn is_highest_free(edges: [SortEdge], size: Int, placed: [Int], item: Int) -> Bool {
  is_free(edges, placed, item)
    and every other in item + 1..size { placed.has(other) or not is_free(edges, placed, other) }
}

proof fn free_when_none_waits(edges: [SortEdge], placed: [Int], item: Int) {
  about edges_waiting(edges, placed, item)
  claim edges_waiting(edges, placed, item) >= 0
  claim (edges_waiting(edges, placed, item) == 0) == is_free(edges, placed, item)
}

proof fn placing_ends_waits(edges: [SortEdge], placed: [Int], item: Int, other: Int) {
  require not placed.has(item)
  claim edges_waiting(edges, placed + [item], other)
    == edges_waiting(edges, placed, other) - count_edges(edges, other, item)

  if edges.size > 0 {
    placing_ends_waits(edges[..edges.size - 1], placed, item, other)
  }
}

proof fn reversing_sorts(edges: [SortEdge], size: Int, placed: [Int], order: [Int]) {
  require size >= 0, has_no_repeats(placed), every item in placed { 0 <= item < size }
  require every item in 0..size { placed.has(item) }
  require every at, item in placed { is_highest_free(edges, size, placed[..at], item) }
  require order == placed.reversed()
  claim has_each_once(order, size) and keeps_edges(order, edges) and favors_lower(order, edges)

  pigeonhole_in_range(placed, item => item, 0, size)
  pigeonhole(range_list(0, size), item => item, placed)
  prove every i, first in order, j, second in order {
    if has_edge(edges, first, second) { i < j }
  } by {
    prove is_free(edges, placed[..size - 1 - i], first)
  }

  prove every j, lower in order, i in 0..j {
    if order[i] > lower {
      any k in i + 1..=j { has_edge(edges, order[i], order[k]) }
    }
  } by {
    prove is_highest_free(edges, size, placed[..size - 1 - j], lower)
    prove not is_free(edges, placed[..size - 1 - j], order[i])
    prove is_free(edges, placed[..size - 1 - i], order[i])
    if edges.first_where(
      edge => edge.first == order[i] and not placed[..size - 1 - j].has(edge.second)
    ) is some(edge) {
      if placed[..size - 1 - i].find(edge.second) is some(at) {
        prove i < size - 1 - at <= j and has_edge(edges, order[i], order[size - 1 - at])
      }
    }
  }
}
