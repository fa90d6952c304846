// The merge at the heart of C3 linearization. It works on numbers, and knows nothing about kinds.

must not panic

part proofs/merging

import ./rings { ListEdge, is_ring, walk_round }
import ./sequences { has_no_repeats, keeps, never_reverses }

// The edges of a merge that's stuck form a ring.
pub type Outcome = merged(List<Int>) | stuck(List<ListEdge>)

// One of the lists that are being merged. The items before `at` have been placed, the one at `at`
// is its head, and those after that are its tail.
type Queue { items: List<Int>, at: Size = 0 } where at <= items.size

fn Queue.head(self) -> Int? { @items.get(@at) }

fn Queue.tail(self) -> [Int] { @items[min(@at + 1, @items.size)..] }

// Merges the lists into one that has each of their items once, and keeps the order of every list.
// The next item is always the first head that isn't in any tail.
pub fn merge(lists: [List<Int>]) -> Outcome {
  proved require can_be_counted(lists)
  claim terminates
  claim if result is :merged(order) { is_c3_merge(order, lists) }

  // It only gives up if there's no such order at all.
  claim if result is :stuck(_) {
    every order: List<Int> {
      not every list in lists { keeps(order, list) }
    }
  }

  claim if result is :stuck(ring) {
    is_ring(ring) and every edge in ring { edge.is_in(lists) }
  }

  var queues = lists.map(items => Queue { items })
  prove every item: Int { times_in_tails(queues, item) <= Int.max_value() } by {
    tails_have_fewer(lists, queues, item)
  }

  var in_tails = count_tails(queues), merged = List<Int>()
  while first_free_head(queues, in_tails) is some(item) {
    invariant queues.size == lists.size and every i, queue in queues { queue.items == lists[i] }

    // The counts stay exact, and what's been merged of each list is the part before its head.
    invariant counts_tails(in_tails, queues)
    invariant every queue in queues { is_placed_up_to_head(merged, queue) }
    invariant has_no_repeats(merged) and every placed in merged {
      any list in lists { list.has(placed) }
    }

    invariant every at, placed in merged { is_first_choice(lists, merged[..at], placed) }
    decreases items_left(queues)

    proof first_free_head_is_first_choice(lists, queues, merged, item)
    spec queues_before = queues
    spec merged_before = merged
    merged.push(item)
    prove every at, placed in merged { is_first_choice(lists, merged[..at], placed) } by {
      prove merged[..at] == merged_before[..at]
    }

    remove_head(edit queues, edit in_tails, item)
    proof advancing_leaves_fewer(queues_before, queues, item)
    prove every i in 0..queues.size { is_placed_up_to_head(merged, queues[i]) } by {
      placing_keeps_order(merged_before, item, queues_before[i], queues[i])
    }
  }

  unfinished = queues.find_where(queue => queue.head() is not none) else return :merged(merged)
  prove every order: List<Int> {
    not every list in lists { keeps(order, list) }
  } by {
    no_order_when_stuck(queues, unfinished, order)
  }

  :stuck(ring_of_heads(queues, unfinished))
}

// Counts how often each item is in a tail, so that testing a head doesn't take a search.
fn count_tails(queues: [Queue]) -> Map<Int, Int> {
  proved require every item: Int { times_in_tails(queues, item) <= Int.max_value() }
  claim counts_tails(result, queues)

  var in_tails = Map<Int, Int>()
  for done, queue in queues {
    tail = queue.tail()
    for i, next in tail {
      invariant every item: Int {
        (in_tails.get(item) else 0)
          == times_in_tails(queues[..done], item) + tail[..i].count_of(item)
      }

      proof part_has_fewer(queues, done, i)
      in_tails.get_or_insert(next, 0) += 1
    }
  }

  in_tails
}

fn first_free_head(queues: [Queue], in_tails: Map<Int, Int>) -> Int? {
  proved require counts_tails(in_tails, queues)
  claim if result is some(item) { is_first_free_head(queues, item) } else { is_stuck(queues) }

  for done, queue in queues {
    // No earlier queue could have gone next, which is what makes the choice C3's.
    invariant every i in 0..done { is_blocked(queues, queues[i]) }

    if queue.head() is some(head) and (in_tails.get(head) else 0) == 0 { return head }
  }

  none
}

// Takes the item off every queue that it heads.
fn remove_head(edit queues: [Queue], edit in_tails: Map<Int, Int>, item: Int) {
  proved require counts_tails(in_tails, queues)
  claim counts_tails(in_tails, queues)
  claim every i, queue in queues { has_advanced((old queues)[i], queue, item) }

  for done, edit queue in queues {
    invariant counts_tails(in_tails, queues)

    if queue.head() != item { continue }
    spec before = queues
    queue.at += 1
    proof advancing_uncounts_head(before, done, queue)
    if queue.head() is some(next) { in_tails[next] -= 1 }
  }
}

// Once the merge is stuck, every head is in the tail of some queue, and so waits for that queue's
// head. The walk goes from queue to queue, since two with the same head are different places on it.
fn ring_of_heads(queues: [Queue], start: Int) -> List<ListEdge> {
  proved require is_stuck(queues) and is_unfinished(queues, start)
  claim is_ring(result) and every edge in result { is_waiting(queues, edge) }

  holder_of = find_holders(queues)
  waits_for = queues.map(queue => queue.head().map(head => holder_of[head]))

  // A queue's head has to come after the one that it waits for, so the ring runs the other way.
  edges = walk_round(waits_for, start).map(waiting => {
    second = queues[waiting].head() else panic("a queue that waits has a head")
    list = holder_of[second]
    first = queues[list].head() else panic("a queue with a tail has a head")
    ListEdge { list, first, second }
  })

  edges.reversed()
}

// Returns the first queue that has each item in its tail.
fn find_holders(queues: [Queue]) -> Map<Int, Int> {
  claim are_holders(result, queues)
  claim every queue in queues, item in queue.tail() { result.has(item) }

  var holder_of = Map<Int, Int>()
  for holder, queue in reverse queues {
    for done, item in queue.tail() {
      invariant every held in queue.tail()[..done] { holder_of.has(held) }

      holder_of[item] = holder
    }
  }

  holder_of
}

// The claims above are written in terms of these definitions, which are never compiled.

// `order` has each item of the lists once and no others, keeps the order of every list, and chooses
// as C3 does wherever that leaves a choice.
pub spec fn is_c3_merge<T: Exact + Equal>(order: [T], lists: [List<T>]) -> Bool {
  has_no_repeats(order)
    and (every list in lists { keeps(order, list) })
    and (every item in order {
      any list in lists { list.has(item) }
    })
    and every at, item in order { is_first_choice(lists, order[..at], item) }
}

// No item that could come next is in an earlier list than `item` is.
pub spec fn is_first_choice<T: Exact + Equal>(lists: [List<T>], placed: [T], item: T) -> Bool {
  every i, list in lists, other in list {
    if could_come_next(lists, placed, other) {
      any j in 0..=i { lists[j].has(item) }
    }
  }
}

// The item hasn't been placed, but everything that a list puts before it has.
pub spec fn could_come_next<T: Exact + Equal>(lists: [List<T>], placed: [T], item: T) -> Bool {
  not placed.has(item) and every list in lists, i in 0..list.size, j in 0..i {
    if list[i] == item { placed.has(list[j]) }
  }
}

// No item is in the lists too often for an Int to count.
pub spec fn can_be_counted(lists: [List<Int>]) -> Bool {
  every item: Int { lists.sum(list => list.count_of(item)) <= Int.max_value() }
}
