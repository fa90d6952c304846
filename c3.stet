// The merge at the heart of C3 linearization. It works on numbers, and knows nothing about kinds.

pub type Outcome = merged(List<Int>) | stuck

// One of the lists that are being merged. The items before `at` have been placed, the one at `at`
// is its head, and those after that are its tail.
type Queue { items: List<Int>, at: Size = 0 } where at <= items.size

fn Queue.head(self) -> Int? { @items.get(@at) }

// Merges the lists into one that has each of their items once, and keeps the order of every list.
// The next item is always the first head that isn't in any tail.
pub fn merge(lists: [List<Int>]) -> Outcome {
  var queues = lists.map(items => Queue { items })
  var in_tails = count_tails(queues), merged = List<Int>()
  while first_free_head(queues, in_tails) is some(item) {
    merged.push(item)
    remove_head(edit queues, edit in_tails, item)
  }

  if queues.all(queue => queue.head() is none) { :merged(merged) } else { :stuck }
}

// Counts how often each item is in a tail, so that testing a head doesn't take a search.
fn count_tails(queues: [Queue]) -> Map<Int, Int> {
  var in_tails = Map<Int, Int>()
  for queue in queues {
    for i in queue.at + 1..queue.items.size { in_tails.increment(queue.items[i]) }
  }

  in_tails
}

fn first_free_head(queues: [Queue], in_tails: Map<Int, Int>) -> Int? {
  for queue in queues {
    if queue.head() is some(head) and (in_tails.get(head) else 0) == 0 { return head }
  }

  none
}

// Takes the item off every queue that it heads.
fn remove_head(edit queues: [Queue], edit in_tails: Map<Int, Int>, item: Int) {
  for edit queue in queues {
    if queue.head() != item { continue }
    queue.at += 1
    if queue.head() is some(next) { in_tails[next] -= 1 }
  }
}
