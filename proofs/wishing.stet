// The terms and lemmas that the proofs of a lineup use.

part of lineups

// It has the number of each name among the first `count` tags, and nothing else.
spec fn is_index(numbers: Map<Str, Int>, tags: [Tag?], count: Int) -> Bool {
  (every name, number in numbers { is_named(tags, number, name) }) and every number in 0..count {
    if tag_at(tags, number) is some(tag) { numbers.get(tag.name) == number }
  }
}

spec fn is_wished(tags: [Tag?], edge: SortEdge) -> Bool {
  tag_at(tags, edge.first) is some(a)
    and tag_at(tags, edge.second) is some(b)
    and ((edge.by == edge.first and a.ahead_of.has(b.name))
      or (edge.by == edge.second and b.behind.has(a.name)))
}

// There's an edge for each wish that the first `count` handlers make about one that's there.
spec fn has_edges_of(edges: [SortEdge], tags: [Tag?], count: Int) -> Bool {
  every by in 0..count, other in 0..tags.size {
    if tag_at(tags, by) is some(a) and tag_at(tags, other) is some(b) {
      (if a.ahead_of.has(b.name) { has_edge(edges, by, other) })
        and (if a.behind.has(b.name) { has_edge(edges, other, by) })
    }
  }
}

spec fn stands_for(tags: [Tag?], wish: Wish, edge: SortEdge) -> Bool {
  is_named(tags, edge.first, wish.first)
    and is_named(tags, edge.second, wish.second)
    and is_made(tags, wish)
}

spec fn place_of(order: [Int], tags: [Tag?], name: Str) -> Int {
  order.find_where(number => is_named(tags, number, name)) else -1
}

proof fn naming_keeps_ring(ring: [SortEdge], wishes: [Wish], tags: [Tag?]) {
  require has_unique_names(tags), is_simple_ring(ring)
  require wishes.size == ring.size, every i, wish in wishes { stands_for(tags, wish, ring[i]) }
  claim is_ring_among(wishes, tags)
}

proof fn ring_was_there_before(ring: [Wish], tags: [Tag?], removed: Int) {
  require 0 <= removed < tags.size, is_ring_among(ring, tags.without(removed))
  claim is_ring_among(ring, tags)

  prove every number in 0..tags.size - 1 {
    tag_at(tags.without(removed), number)
      == tag_at(tags, if number < removed { number } else { number + 1 })
  }
}

// Going round the ring, each name would be further back than the last.
proof fn ring_has_no_order(ring: [Wish], tags: [Tag?], order: [Int]) {
  require has_unique_names(tags), is_ring_among(ring, tags)
  claim not meets_wishes(order, tags)

  if meets_wishes(order, tags) { ring_leads_back(ring, tags, order, ring.size - 1) }
}

proof fn ring_leads_back(ring: [Wish], tags: [Tag?], order: [Int], at: Int) {
  require has_unique_names(tags), is_ring_among(ring, tags), meets_wishes(order, tags)
  require 0 <= at < ring.size
  claim place_of(order, tags, ring[0].first) < place_of(order, tags, ring[at].second)

  wish_is_met(ring[at], tags, order)
  if at > 0 { ring_leads_back(ring, tags, order, at - 1) }
}

proof fn wish_is_met(wish: Wish, tags: [Tag?], order: [Int]) {
  require has_unique_names(tags), meets_wishes(order, tags), is_made(tags, wish)
  require has_name(tags, wish.first), has_name(tags, wish.second)
  claim place_of(order, tags, wish.first) < place_of(order, tags, wish.second)
}

proof fn padding_keeps_best(tags: [Tag?], order: [Int], more_tags: [Tag?], longer: [Int]) {
  require is_best_order(order, tags), longer.size == more_tags.size, longer.size >= order.size
  require every number, tag in more_tags { tag == tag_at(tags, number) }
  require every place, number in longer {
    number == if place < order.size { order[place] } else { place }
  }

  claim is_best_order(longer, more_tags)
}

// Each handler up to `place` is older than the one there, or has to be ahead of a later one of
// them.
proof fn leaders_come_along(tags: [Tag?], best: [Int], other: [Int], place: Int, from: Int) {
  require is_best_order(best, tags), meets_wishes(other, tags), 0 <= from <= place < best.size
  require every at, number in best {
    if number < best[place] { other[at] == number }
  }

  require other[..place].has(best[place])
  decreases place - from
  claim every at in from..=place { other[..place].has(best[at]) }

  if from < place {
    leaders_come_along(tags, best, other, place, from + 1)
    prove other.has(best[from])
  }
}

proof fn oldest_stand_alike(tags: [Tag?], a: [Int], b: [Int], count: Int) {
  require is_best_order(a, tags), is_best_order(b, tags), 0 <= count <= tags.size
  claim every place in 0..tags.size {
    if a[place] < count or b[place] < count { a[place] == b[place] }
  }

  if count > 0 {
    oldest_stand_alike(tags, a, b, count - 1)
    if a.find(count - 1) is some(in_a) and b.find(count - 1) is some(in_b) {
      none_could_be_further_ahead(tags, a, b, in_a)
      none_could_be_further_ahead(tags, b, a, in_b)
    }
  }
}
