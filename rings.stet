// Paths and rings of links, each of which says that one thing has to come before another.

must not panic

import ./sequences { is_before }

// Says that the list or declaration numbered `source` puts `first` somewhere before `second`.
pub data Link { source: Int, first: Int, second: Int }

// The links lead from `start` to `goal`, with each one's `second` as the next one's `first`.
pub spec fn is_path(links: [Link], start: Int, goal: Int) -> Bool {
  links.size > 0
    and links[0].first == start
    and links[links.size - 1].second == goal
    and every i in 1..links.size { links[i - 1].second == links[i].first }
}

pub spec fn is_ring(links: [Link]) -> Bool {
  links.size > 0 and is_path(links, links[0].first, links[0].first)
}

pub spec fn Link.is_in(self, lists: [List<Int>]) -> Bool {
  0 <= @source < lists.size and is_before(lists[@source], @first, @second)
}
