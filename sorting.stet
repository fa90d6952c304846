// Sorts the numbers from 0 up so that some are ahead of others. It knows nothing about handlers.

must not panic

part proofs/placing

import ./rings { Link, is_simple_ring }
import ./sequences { has_no_repeats }

// The links of a sort that's stuck form a ring.
pub type Outcome = sorted(List<Int>) | stuck(List<Link>)

pub spec fn are_below(links: [Link], size: Int) -> Bool {
  every link in links { 0 <= link.first < size and 0 <= link.second < size }
}

pub spec fn is_linked(links: [Link], first: Int, second: Int) -> Bool {
  any link in links { link.first == first and link.second == second }
}

// `order` has each number below `size` once, and no others.
pub spec fn has_each_once(order: [Int], size: Int) -> Bool {
  order.size == size
    and has_no_repeats(order)
    and (every item in order { 0 <= item < size })
    and every item in 0..size { order.has(item) }
}

pub spec fn keeps_links(order: [Int], links: [Link]) -> Bool {
  every i, first in order, j, second in order {
    if is_linked(links, first, second) { i < j }
  }
}

// A number is only ahead of a lower one if it has to be ahead of that, or of one between them.
pub spec fn favors_lower(order: [Int], links: [Link]) -> Bool {
  every j, lower in order, i in 0..j {
    if order[i] > lower {
      any k in i + 1..=j { is_linked(links, order[i], order[k]) }
    }
  }
}

// Orders the numbers below `size`, with each link's `first` ahead of its `second`. Where that
// leaves a choice, 0 is as far ahead as it can be, then 1, and so on.
//
// That takes filling the order from the back, each time with the highest number that needn't be
// ahead of any that's left. Taking the lowest from the front wouldn't hurry those that 0 waits for.
// c3.merge could do this, but it searches all of its lists for each item.
pub fn sort(size: Size, links: [Link]) -> Outcome {
  proved require are_below(links, size)
  claim terminates
  claim if result is :sorted(order) {
    has_each_once(order, size) and keeps_links(order, links) and favors_lower(order, links)
  }

  claim if result is :stuck(ring) {
    is_simple_ring(ring) and every link in ring { links.has(link) }
  }

  leaders = find_leaders(size, links)
  var waits = count_waits(size, links), ready = find_ready(waits), placed = List<Int>()
  while ready.pop(is_higher) is some(item) {
    invariant waits.size == size and counts_waits(waits, links, placed)
    invariant is_heap(ready.items(), is_higher) and holds_the_free(ready.items(), placed, waits)
    invariant has_no_repeats(placed) and every earlier in placed { 0 <= earlier < size }

    // Each number was the highest that could be placed when it was.
    invariant every at, earlier in placed { is_highest_free(links, size, placed[..at], earlier) }
    decreases size - placed.size

    spec before = placed
    prove 0 <= item < size and waits[item] == 0 and not placed.has(item)
    prove every other in item + 1..size {
      if waits[other] == 0 { placed.has(other) }
    }

    prove is_highest_free(links, size, placed, item)
    placed.push(item)
    proof pigeonhole_in_range(placed, number => number, 0, size)

    prove every other in 0..size {
      links_waiting(links, placed, other) == waits[other] - leaders[item].count_of(other)
    } by {
      placing_ends_waits(links, before, item, other)
    }

    release(leaders[item], edit waits, edit ready)
  }

  highest_left = waits.find_last_where(count => count > 0) else {
    proof reversing_sorts(links, size, placed, placed.reversed())
    return :sorted(placed.reversed())
  }

  :stuck(find_ring(links, waits, highest_left))
}

fn is_higher(a: Int, b: Int) -> Bool { a > b }

// Returns, for each number, those that have to be ahead of it.
fn find_leaders(size: Size, links: [Link]) -> List<List<Int>> {
  proved require are_below(links, size)
  claim result.size == size and lists_leaders(result, links)

  var leaders = List.filled(size, List<Int>())
  for done, link in links {
    invariant leaders.size == size and lists_leaders(leaders, links[..done])

    leaders[link.second].push(link.first)
  }

  leaders
}

// Returns, for each number, how many have to be placed behind it before it can be.
fn count_waits(size: Size, links: [Link]) -> List<Int> {
  proved require are_below(links, size)
  claim result.size == size and counts_waits(result, links, [])

  var waits = List.filled(size, 0)
  for link in links { waits[link.first] += 1 }

  waits
}

fn find_ready(waits: [Int]) -> Heap<Int> {
  claim is_heap(result.items(), is_higher) and holds_the_free(result.items(), [], waits)

  var ready = Heap<Int>()
  for item in reverse 0..waits.size {
    invariant every other: Int {
      ready.items().count_of(other) == Int(other >= item and waits.get(other) == 0)
    }

    if waits[item] == 0 { ready.push(item, is_higher) }
  }

  ready
}

// The leaders of a number that has just been placed each have one less to wait for.
fn release(leaders: [Int], edit waits: [Int], edit ready: Heap<Int>) {
  proved require is_heap(ready.items(), is_higher)
  proved require every leader in leaders { 0 <= leader < waits.size }
  proved require every item, count in waits { count >= leaders.count_of(item) }
  claim is_heap(ready.items(), is_higher)
  claim every item, count in waits { count == (old waits)[item] - leaders.count_of(item) }
  claim every item: Int {
    ready.items().count_of(item) - Int(waits.get(item) == 0)
      == (old ready).items().count_of(item) - Int((old waits).get(item) == 0)
  }

  for done, leader in leaders {
    // The proof here finds this by itself, but a user's proof of `claim never panics` doesn't.
    invariant every item, count in waits { count >= leaders[done..].count_of(item) }

    waits[leader] -= 1
    if waits[leader] == 0 { ready.push(leader, is_higher) }
  }
}

// Each number that's left waits for another that's left, so following them has to come round.
fn find_ring(links: [Link], waits: [Int], start: Int) -> List<Link> {
  proved require are_below(links, waits.size) and 0 <= start < waits.size and waits[start] > 0
  proved require every item, count in waits {
    if count > 0 {
      any link in links { link.first == item and waits[link.second] > 0 }
    }
  }

  claim is_simple_ring(result) and every link in result { links.has(link) }

  var link_from = Map<Int, Link>()
  for done, link in reverse links {
    invariant every first, found in link_from {
      found.first == first and links.has(found) and waits[found.second] > 0
    }

    invariant every at in done..links.size {
      if waits[links[at].second] > 0 { link_from.has(links[at].first) }
    }

    if waits[link.second] > 0 { link_from[link.first] = link }
  }

  var visited = Set<Int>(), path = List<Link>(), item = start
  loop {
    invariant 0 <= item < waits.size and waits[item] > 0 and path.size == visited.size
    invariant every i, link in path { links.has(link) and link.first == visited.key_at(i) }
    invariant every i in 1..path.size { path[i - 1].second == path[i].first }
    invariant if path.last() is some(last) { last.second == item }
    decreases waits.size - visited.size

    // No number is visited twice.
    proof pigeonhole_in_range(visited.keys(), number => number, 0, waits.size)
    if visited.position(item) is some(ring_start) { return path[ring_start..] }
    visited.add(item)
    link = link_from[item]
    path.push(link)
    item = link.second
  }
}
