// The merge at the heart of C3 linearization. It works on numbers, and knows nothing about kinds.

// Says that the list or declaration numbered `source` puts `first` somewhere before `second`.
pub data Link { source: Int, first: Int, second: Int }

// The links of a merge that's stuck form a ring, where each one's `second` is the next one's
// `first`.
pub type Outcome = merged(List<Int>) | stuck(List<Link>)

// One of the lists that are being merged. The items before `at` have been placed, the one at `at`
// is its head, and those after that are its tail.
type Queue { items: List<Int>, at: Size = 0 } where at <= items.size

fn Queue.head(self) -> Int? { @items.get(@at) }

// Merges the lists into one that has each of their items once, and keeps the order of every list.
// The next item is always the first head that isn't in any tail.
pub fn merge(lists: [List<Int>]) -> Outcome {
  var queues = lists.map(items => Queue { items })
  var in_tails = count_tails(queues), merged = List<Int>()
  while first_free_head(queues, in_tails) is some(item) {
    merged.push(item)
    remove_head(edit queues, edit in_tails, item)
  }

  unfinished = queues.find_where(queue => queue.head() is not none) else return :merged(merged)
  :stuck(find_ring(queues, unfinished))
}

// Counts how often each item is in a tail, so that testing a head doesn't take a search.
fn count_tails(queues: [Queue]) -> Map<Int, Int> {
  var in_tails = Map<Int, Int>()
  for queue in queues {
    for i in queue.at + 1..queue.items.size { in_tails.increment(queue.items[i]) }
  }

  in_tails
}

fn first_free_head(queues: [Queue], in_tails: Map<Int, Int>) -> Int? {
  for queue in queues {
    if queue.head() is some(head) and (in_tails.get(head) else 0) == 0 { return head }
  }

  none
}

// Takes the item off every queue that it heads.
fn remove_head(edit queues: [Queue], edit in_tails: Map<Int, Int>, item: Int) {
  for edit queue in queues {
    if queue.head() != item { continue }
    queue.at += 1
    if queue.head() is some(next) { in_tails[next] -= 1 }
  }
}

// Once the merge is stuck, every head is in the tail of some queue, and so waits for that queue's
// head. Going from each queue to the one that it waits for has to come round to one again.
fn find_ring(queues: [Queue], start: Int) -> List<Link> {
  var holder_of = Map<Int, Int>()
  for source, queue in reverse queues {
    for i in queue.at + 1..queue.items.size { holder_of[queue.items[i]] = source }
  }

  var visited = Set<Int>(), links = List<Link>(), waiting = start
  loop {
    decreases queues.size - visited.size

    if visited.position(waiting) is some(ring_start) { return links[ring_start..].reversed() }
    visited.add(waiting)
    second = queues[waiting].head() else panic("a queue that waits has a head")
    waiting = holder_of[second]
    first = queues[waiting].head() else panic("a queue with a tail has a head")
    links.push(Link { source: waiting, first, second })
  }
}
