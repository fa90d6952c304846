// Sorts the numbers from 0 up so that some are ahead of others. It knows nothing about handlers.

must not panic

part proofs/placing

import ./rings { Edge, is_simple_ring, walk_round }
import ./sequences { has_no_repeats }

// Says that the number `by` asks for `first` to be ahead of `second`. The sort ignores `by`.
pub data SortEdge { by: Int, first: Int, second: Int }

pub SortEdge is Edge {
  End = Int
  spec fn first(self) -> Int { @first }
  spec fn second(self) -> Int { @second }
}

// The edges of a sort that's stuck form a ring.
pub type Outcome = sorted(List<Int>) | stuck(List<SortEdge>)

pub spec fn are_below(edges: [SortEdge], size: Int) -> Bool {
  every edge in edges { 0 <= edge.first < size and 0 <= edge.second < size }
}

pub spec fn has_edge(edges: [SortEdge], first: Int, second: Int) -> Bool {
  any edge in edges { edge.first == first and edge.second == second }
}

// `order` has each number below `size` once, and no others.
pub spec fn has_each_once(order: [Int], size: Int) -> Bool {
  order.size == size
    and has_no_repeats(order)
    and (every item in order { 0 <= item < size })
    and every item in 0..size { order.has(item) }
}

pub spec fn keeps_edges(order: [Int], edges: [SortEdge]) -> Bool {
  every i, first in order, j, second in order {
    if has_edge(edges, first, second) { i < j }
  }
}

// A number is only ahead of a lower one if it has to be ahead of that, or of one between them.
pub spec fn favors_lower(order: [Int], edges: [SortEdge]) -> Bool {
  every j, lower in order, i in 0..j {
    if order[i] > lower {
      any k in i + 1..=j { has_edge(edges, order[i], order[k]) }
    }
  }
}

// Orders the numbers below `size`, with each edge's `first` ahead of its `second`. Where that
// leaves a choice, 0 is as far ahead as it can be, then 1, and so on.
//
// That takes filling the order from the back, each time with the highest number that needn't be
// ahead of any that's left. Taking the lowest from the front wouldn't hurry those that 0 waits for.
// c3.merge could do this, but it searches all of its lists for each item.
pub fn sort(size: Size, edges: [SortEdge]) -> Outcome {
  proved require are_below(edges, size)
  claim terminates
  claim if result is :sorted(order) {
    has_each_once(order, size) and keeps_edges(order, edges) and favors_lower(order, edges)
  }

  claim if result is :stuck(ring) {
    is_simple_ring(ring) and every edge in ring { edges.has(edge) }
  }

  leaders = find_leaders(size, edges)
  var waits = count_waits(size, edges), ready = find_ready(waits), placed = List<Int>()
  while ready.pop(is_higher) is some(item) {
    invariant waits.size == size and counts_waits(waits, edges, placed)
    invariant is_heap(ready.items(), is_higher) and holds_the_free(ready.items(), placed, waits)
    invariant has_no_repeats(placed) and every earlier in placed { 0 <= earlier < size }

    // Each number was the highest that could be placed when it was.
    invariant every at, earlier in placed { is_highest_free(edges, size, placed[..at], earlier) }
    decreases size - placed.size

    spec before = placed
    prove 0 <= item < size and waits[item] == 0 and not placed.has(item)
    prove every other in item + 1..size {
      if waits[other] == 0 { placed.has(other) }
    }

    prove is_highest_free(edges, size, placed, item)
    placed.push(item)
    proof pigeonhole_in_range(placed, number => number, 0, size)

    prove every other in 0..size {
      edges_waiting(edges, placed, other) == waits[other] - leaders[item].count_of(other)
    } by {
      placing_ends_waits(edges, before, item, other)
    }

    release(leaders[item], edit waits, edit ready)
  }

  highest_left = waits.find_last_where(count => count > 0) else {
    proof reversing_sorts(edges, size, placed, placed.reversed())
    return :sorted(placed.reversed())
  }

  :stuck(ring_of_waits(edges, waits, highest_left))
}

fn is_higher(a: Int, b: Int) -> Bool { a > b }

// Returns, for each number, those that have to be ahead of it.
fn find_leaders(size: Size, edges: [SortEdge]) -> List<List<Int>> {
  proved require are_below(edges, size)
  claim result.size == size and lists_leaders(result, edges)

  var leaders = List.filled(size, List<Int>())
  for done, edge in edges {
    invariant leaders.size == size and lists_leaders(leaders, edges[..done])

    leaders[edge.second].push(edge.first)
  }

  leaders
}

// Returns, for each number, how many have to be placed behind it before it can be.
fn count_waits(size: Size, edges: [SortEdge]) -> List<Int> {
  proved require are_below(edges, size)
  claim result.size == size and counts_waits(result, edges, [])

  var waits = List.filled(size, 0)
  for edge in edges { waits[edge.first] += 1 }

  waits
}

fn find_ready(waits: [Int]) -> Heap<Int> {
  claim is_heap(result.items(), is_higher) and holds_the_free(result.items(), [], waits)

  var ready = Heap<Int>()
  for item in reverse 0..waits.size {
    invariant every other: Int {
      ready.items().count_of(other) == Int(other >= item and waits.get(other) == 0)
    }

    if waits[item] == 0 { ready.push(item, is_higher) }
  }

  ready
}

// The leaders of a number that has just been placed each have one less to wait for.
fn release(leaders: [Int], edit waits: [Int], edit ready: Heap<Int>) {
  proved require is_heap(ready.items(), is_higher)
  proved require every leader in leaders { 0 <= leader < waits.size }
  proved require every item, count in waits { count >= leaders.count_of(item) }
  claim is_heap(ready.items(), is_higher)
  claim every item, count in waits { count == (old waits)[item] - leaders.count_of(item) }
  claim every item: Int {
    ready.items().count_of(item) - Int(waits.get(item) == 0)
      == (old ready).items().count_of(item) - Int((old waits).get(item) == 0)
  }

  for done, leader in leaders {
    // The proof here finds this by itself, but a user's proof of `claim never panics` doesn't.
    invariant every item, count in waits { count >= leaders[done..].count_of(item) }

    waits[leader] -= 1
    if waits[leader] == 0 { ready.push(leader, is_higher) }
  }
}

// Each number that's left waits for another that's left, by way of its first such edge.
fn ring_of_waits(edges: [SortEdge], waits: [Int], start: Int) -> List<SortEdge> {
  proved require are_below(edges, waits.size) and 0 <= start < waits.size and waits[start] > 0
  proved require every item, count in waits {
    if count > 0 {
      any edge in edges { edge.first == item and waits[edge.second] > 0 }
    }
  }

  claim is_simple_ring(result) and every edge in result { edges.has(edge) }

  var edge_from = List<SortEdge?>.filled(waits.size, none)
  for done, edge in reverse edges {
    invariant edge_from.size == waits.size and every first, entry in edge_from {
      if entry is some(found) {
        found.first == first and edges.has(found) and waits[found.second] > 0
      }
    }

    invariant every at in done..edges.size {
      if waits[edges[at].second] > 0 { edge_from[edges[at].first] is not none }
    }

    if waits[edge.second] > 0 { edge_from[edge.first] = edge }
  }

  round = walk_round(edge_from.map(edge => edge?.second), start)
  round.map(item => edge_from[item] else panic("a number that waits has an edge"))
}
