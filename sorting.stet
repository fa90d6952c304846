// Sorts the numbers from 0 up so that some are ahead of others. It knows nothing about handlers.

must not panic

import ./c3 { Link }

// The links of a sort that's stuck form a ring.
pub type Outcome = sorted(List<Int>) | stuck(List<Link>)

// Orders the numbers below `size`, with each link's `first` ahead of its `second`. Where that
// leaves a choice, 0 is as far ahead as it can be, then 1, and so on.
//
// That takes filling the order from the back, each time with the highest number that needn't be
// ahead of any that's left. Taking the lowest from the front wouldn't hurry those that 0 waits for.
// c3.merge could do this, but it searches all of its lists for each item.
pub fn sort(size: Size, links: [Link]) -> Outcome {
  proved require every link in links { 0 <= link.first < size and 0 <= link.second < size }

  // For each number, those that have to be ahead of it, and how many have yet to be put behind it.
  var leaders = List.filled(size, List<Int>()), waits = List.filled(size, 0)
  for link in links {
    leaders[link.second].push(link.first)
    waits[link.first] += 1
  }

  var ready = Heap<Int>(), placed = List<Int>()
  for item in reverse 0..size {
    if waits[item] == 0 { ready.push(item, is_higher) }
  }

  while ready.pop(is_higher) is some(item) {
    decreases size - placed.size

    placed.push(item)
    for leader in leaders[item] {
      waits[leader] -= 1
      if waits[leader] == 0 { ready.push(leader, is_higher) }
    }
  }

  highest_left = waits.find_last_where(count => count > 0) else return :sorted(placed.reversed())
  :stuck(find_ring(links, waits, highest_left))
}

fn is_higher(a: Int, b: Int) -> Bool { a > b }

// Each number that's left waits for another that's left, so following them has to come round.
fn find_ring(links: [Link], waits: [Int], start: Int) -> List<Link> {
  var link_from = Map<Int, Link>()
  for link in reverse links {
    if waits[link.second] > 0 { link_from[link.first] = link }
  }

  var visited = Set<Int>(), path = List<Link>(), item = start
  loop {
    decreases waits.size - visited.size

    if visited.position(item) is some(ring_start) { return path[ring_start..] }
    visited.add(item)
    link = link_from[item]
    path.push(link)
    item = link.second
  }
}
