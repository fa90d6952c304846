// The terms and lemmas that the proof of `sort` uses. `placed` is the end of the order, backward.

part of sorting

spec fn links_waiting(links: [Link], placed: [Int], item: Int) -> Int {
  links.count(link => link.first == item and not placed.has(link.second))
}

spec fn counts_waits(waits: [Int], links: [Link], placed: [Int]) -> Bool {
  every item, count in waits { count == links_waiting(links, placed, item) }
}

spec fn times_linked(links: [Link], first: Int, second: Int) -> Int {
  links.count(link => link.first == first and link.second == second)
}

spec fn lists_leaders(leaders: [List<Int>], links: [Link]) -> Bool {
  every second, list in leaders, first: Int {
    list.count_of(first) == times_linked(links, first, second)
  }
}

// Each number that waits for nothing is either ready or placed, once, and no other number is.
spec fn holds_the_free(ready: [Int], placed: [Int], waits: [Int]) -> Bool {
  every item: Int {
    ready.count_of(item) + placed.count_of(item) == Int(waits.get(item) == 0)
  }
}

spec fn is_free(links: [Link], placed: [Int], item: Int) -> Bool {
  every link in links {
    if link.first == item { placed.has(link.second) }
  }
}

spec fn is_highest_free(links: [Link], size: Int, placed: [Int], item: Int) -> Bool {
  is_free(links, placed, item)
    and every other in item + 1..size { placed.has(other) or not is_free(links, placed, other) }
}

proof fn free_when_none_waits(links: [Link], placed: [Int], item: Int) {
  about links_waiting(links, placed, item)
  claim links_waiting(links, placed, item) >= 0
  claim (links_waiting(links, placed, item) == 0) == is_free(links, placed, item)
}

proof fn placing_ends_waits(links: [Link], placed: [Int], item: Int, other: Int) {
  require not placed.has(item)
  claim links_waiting(links, placed + [item], other)
    == links_waiting(links, placed, other) - times_linked(links, other, item)

  if links.size > 0 {
    placing_ends_waits(links[..links.size - 1], placed, item, other)
  }
}

proof fn reversing_sorts(links: [Link], size: Int, placed: [Int], order: [Int]) {
  require size >= 0, has_no_repeats(placed), every item in placed { 0 <= item < size }
  require every item in 0..size { placed.has(item) }
  require every at, item in placed { is_highest_free(links, size, placed[..at], item) }
  require order == placed.reversed()
  claim has_each_once(order, size) and keeps_links(order, links) and favors_lower(order, links)

  pigeonhole_in_range(placed, item => item, 0, size)
  pigeonhole(range_list(0, size), item => item, placed)
  prove placed.size == size
  prove every i, first in order, j, second in order {
    if is_linked(links, first, second) { i < j }
  } by {
    prove is_free(links, placed[..size - 1 - i], first)
  }

  prove every j, lower in order, i in 0..j {
    if order[i] > lower {
      any k in i + 1..=j { is_linked(links, order[i], order[k]) }
    }
  } by {
    prove is_highest_free(links, size, placed[..size - 1 - j], lower)
    prove not is_free(links, placed[..size - 1 - j], order[i])
    prove is_free(links, placed[..size - 1 - i], order[i])
    if links.first_where(
      link => link.first == order[i] and not placed[..size - 1 - j].has(link.second)
    ) is some(link) {
      if placed[..size - 1 - i].find(link.second) is some(at) {
        prove i < size - 1 - at <= j and is_linked(links, order[i], order[size - 1 - at])
      }
    }
  }
}
