// Says what a ring is, whether it's made of demands, of wishes or of the numbers behind them, and
// finds one.

must not panic

import ./sequences { has_no_repeats, is_before }

// Says that one thing has to come before another.
pub trait Edge {
  type End: Equal
  spec first(self) -> Self.End
  spec second(self) -> Self.End
}

// Says that, of several lists, the one numbered `list` puts `first` somewhere before `second`.
pub data ListEdge { list: Int, first: Int, second: Int }

pub ListEdge is Edge {
  End = Int
  spec fn first(self) -> Int { @first }
  spec fn second(self) -> Int { @second }
}

// Writes a ring of demands or of wishes as one line.
pub fn ring_text<E: Shown>(ring: [E]) -> Text { ring.map(edge => "{edge}").join("; ") }

// Each number that's stuck waits for another, so going from one to the next has to come round.
// Returns the numbers on that round, from the first that's reached twice. Each waits for the one
// after it, and the last for the first.
pub fn walk_round(waits_for: [Int?], start: Int) -> List<Int> {
  proved require is_held_up(waits_for, start)
  proved require every other in waits_for {
    if other is some(next) { is_held_up(waits_for, next) }
  }

  claim result.size > 0 and has_no_repeats(result)
  claim every i, number in result {
    0 <= number < waits_for.size
      and waits_for[number] == result[if i + 1 < result.size { i + 1 } else { 0 }]
  }

  var visited = Set<Int>(), number = start
  loop {
    // The walk never leaves those that wait, so there's always a next one.
    invariant is_held_up(waits_for, number)
    invariant every i in 0..visited.size {
      0 <= visited.key_at(i) < waits_for.size
        and waits_for[visited.key_at(i)]
          == if i + 1 < visited.size { visited.key_at(i + 1) } else { number }
    }

    decreases waits_for.size - visited.size

    // No number is visited twice.
    proof pigeonhole_in_range(visited.keys(), seen => seen, 0, waits_for.size)
    if visited.position(number) is some(at) { return visited.keys()[at..] }
    visited.add(number)
    number = waits_for[number] else panic("each waits for one that's waiting too")
  }
}

// The claims here and in the other modules use these definitions, which are never compiled.

pub spec fn is_held_up(waits_for: [Int?], number: Int) -> Bool {
  0 <= number < waits_for.size and waits_for[number] is not none
}

// Each one's second is the next one's first.
pub spec fn are_joined<E: Edge>(edges: [E]) -> Bool {
  every i in 1..edges.size { edges[i - 1].second() == edges[i].first() }
}

// The edges lead from `start` to `goal`.
pub spec fn is_path<E: Edge>(edges: [E], start: E.End, goal: E.End) -> Bool {
  edges.size > 0
    and edges[0].first() == start
    and edges[edges.size - 1].second() == goal
    and are_joined(edges)
}

// The edges lead back to where they start, so no order can meet them all.
pub spec fn is_ring<E: Edge>(edges: [E]) -> Bool {
  edges.size > 0 and is_path(edges, edges[0].first(), edges[0].first())
}

// It's a ring that passes through nothing twice, so none of its edges could be left out.
pub spec fn is_simple_ring<E: Edge>(edges: [E]) -> Bool {
  is_ring(edges) and every i in 0..edges.size, j in 0..i { edges[i].first() != edges[j].first() }
}

pub spec fn ListEdge.is_in(self, lists: [List<Int>]) -> Bool {
  0 <= @list < lists.size and is_before(lists[@list], @first, @second)
}
