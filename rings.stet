// Says what a ring is, whether it's made of demands, of wishes or of the numbers behind them.

must not panic

import ./sequences { is_before }

// Says that one thing has to come before another.
pub trait Edge {
  type End: Equal
  spec first(self) -> Self.End
  spec second(self) -> Self.End
}

// Each one's second is the next one's first.
pub spec fn are_joined<E: Edge>(edges: [E]) -> Bool {
  every i in 1..edges.size { edges[i - 1].second() == edges[i].first() }
}

// The edges lead from `start` to `goal`.
pub spec fn is_path<E: Edge>(edges: [E], start: E.End, goal: E.End) -> Bool {
  edges.size > 0
    and edges[0].first() == start
    and edges[edges.size - 1].second() == goal
    and are_joined(edges)
}

// The edges lead back to where they start, so no order can meet them all.
pub spec fn is_ring<E: Edge>(edges: [E]) -> Bool {
  edges.size > 0 and is_path(edges, edges[0].first(), edges[0].first())
}

// It's a ring that passes through nothing twice, so none of its edges could be left out.
pub spec fn is_simple_ring<E: Edge>(edges: [E]) -> Bool {
  is_ring(edges) and every i in 0..edges.size, j in 0..i { edges[i].first() != edges[j].first() }
}

// Says that, of several lists, the one numbered `list` puts `first` somewhere before `second`.
pub data ListEdge { list: Int, first: Int, second: Int }

pub ListEdge is Edge {
  End = Int
  spec fn first(self) -> Int { @first }
  spec fn second(self) -> Int { @second }
}

pub spec fn ListEdge.is_in(self, lists: [List<Int>]) -> Bool {
  0 <= @list < lists.size and is_before(lists[@list], @first, @second)
}
