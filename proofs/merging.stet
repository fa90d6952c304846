// The terms and lemmas that the proofs of `merge` and of its callers use.

part of c3

spec fn times_in_tails(queues: [Queue], item: Int) -> Int {
  queues.sum(queue => queue.tail().count_of(item))
}

spec fn counts_tails(in_tails: Map<Int, Int>, queues: [Queue]) -> Bool {
  every item: Int { (in_tails.get(item) else 0) == times_in_tails(queues, item) }
}

spec fn Queue.holds_back(self, item: Int) -> Bool {
  any i in @at + 1..@items.size { @items[i] == item }
}

spec fn is_free(queues: [Queue], item: Int) -> Bool {
  every queue in queues { not queue.holds_back(item) }
}

spec fn is_blocked(queues: [Queue], queue: Queue) -> Bool {
  if queue.head() is some(head) { not is_free(queues, head) } else { true }
}

spec fn is_stuck(queues: [Queue]) -> Bool {
  every queue in queues { is_blocked(queues, queue) }
}

spec fn is_first_free_head(queues: [Queue], item: Int) -> Bool {
  is_free(queues, item) and any i, queue in queues {
    queue.head() == item and every j in 0..i { is_blocked(queues, queues[j]) }
  }
}

spec fn is_unfinished(queues: [Queue], at: Int) -> Bool {
  0 <= at < queues.size and queues[at].head() is not none
}

// The edge's `first` heads its queue, and its `second` is in that queue's tail.
spec fn is_waiting(queues: [Queue], edge: ListEdge) -> Bool {
  0 <= edge.list < queues.size
    and queues[edge.list].head() == edge.first
    and queues[edge.list].holds_back(edge.second)
}

spec fn are_holders(holder_of: Map<Int, Int>, queues: [Queue]) -> Bool {
  every item, holder in holder_of {
    0 <= holder < queues.size and queues[holder].holds_back(item)
  }
}

spec fn has_advanced(before: Queue, after: Queue, item: Int) -> Bool {
  after.items == before.items
    and after.at == if before.head() == item { before.at + 1 } else { before.at }
}

spec fn is_placed_up_to_head(merged: [Int], queue: Queue) -> Bool {
  (every i, item in queue.items { merged.has(item) == (i < queue.at) })
    and never_reverses(merged, queue.items)
}

spec fn items_left(queues: [Queue]) -> Int {
  claim result >= 0

  queues.sum(queue => queue.items.size - queue.at)
}

proof fn advancing_leaves_fewer(before: [Queue], after: [Queue], item: Int) {
  require after.size == before.size,
    every i, queue in after { has_advanced(before[i], queue, item) }
  claim items_left(after) <= items_left(before)
  claim if any queue in before { queue.head() == item } { items_left(after) < items_left(before) }

  if before.size > 0 {
    advancing_leaves_fewer(before[..before.size - 1], after[..after.size - 1], item)
  }
}

pub proof fn lists_without_repeats_can_be_counted(lists: [List<Int>]) {
  require lists.size <= Int.max_value(), every list in lists { has_no_repeats(list) }
  claim can_be_counted(lists)

  prove every item: Int { lists.sum(list => list.count_of(item)) <= lists.size } by {
    prove every list in lists { list.count_of(item) <= 1 }
  }
}

proof fn tails_have_fewer(lists: [List<Int>], queues: [Queue], item: Int) {
  require queues.size == lists.size, every i, queue in queues { queue.items == lists[i] }
  claim times_in_tails(queues, item) <= lists.sum(list => list.count_of(item))

  if queues.size > 0 {
    tails_have_fewer(lists[..lists.size - 1], queues[..queues.size - 1], item)
  }
}

proof fn part_has_fewer(queues: [Queue], done: Int, at: Int) {
  require 0 <= done < queues.size

  spec tail = queues[done].tail()

  require 0 <= at < tail.size

  claim times_in_tails(queues[..done], tail[at]) + tail[..at].count_of(tail[at])
    < times_in_tails(queues, tail[at])
}

proof fn advancing_uncounts_head(queues: [Queue], at: Int, advanced: Queue) {
  require 0 <= at < queues.size,
    advanced.items == queues[at].items,
    advanced.at == queues[at].at + 1
  claim every item: Int {
    times_in_tails(queues.with_item_at(at, advanced), item)
      == times_in_tails(queues, item) - if advanced.head() == item { 1 } else { 0 }
  }

  prove queues[at].tail()
    == if advanced.head() is some(head) { [head] + advanced.tail() } else { [] }
}

proof fn free_when_uncounted(queues: [Queue], item: Int) {
  about times_in_tails(queues, item)
  claim (times_in_tails(queues, item) == 0) == is_free(queues, item)
}

proof fn placing_keeps_order(merged: [Int], item: Int, before: Queue, after: Queue) {
  require is_placed_up_to_head(merged, before), has_advanced(before, after, item)
  require not merged.has(item), not before.holds_back(item)
  claim is_placed_up_to_head(merged + [item], after)
}

// An item that could come next heads every queue that has it, so it's a free head.
proof fn first_free_head_is_first_choice(
  lists: [List<Int>],
  queues: [Queue],
  merged: [Int],
  item: Int,
) {
  require queues.size == lists.size, every i, queue in queues { queue.items == lists[i] }
  require every queue in queues { is_placed_up_to_head(merged, queue) }
  require is_first_free_head(queues, item)
  claim is_first_choice(lists, merged, item)
}

// Whichever head an order put first, it would be ahead of the head that it waits for.
proof fn no_order_when_stuck(queues: [Queue], unfinished: Int, order: [Int]) {
  require is_stuck(queues), 0 <= unfinished < queues.size, queues[unfinished].head() is not none
  claim not every queue in queues { keeps(order, queue.items) }

  if every queue in queues { keeps(order, queue.items) } {
    no_head_is_early(queues, order, order.size)
  }
}

proof fn no_head_is_early(queues: [Queue], order: [Int], count: Int) {
  require is_stuck(queues), 0 <= count <= order.size
  require every queue in queues { keeps(order, queue.items) }
  claim every queue in queues, a in 0..count { queue.head() != order[a] }

  if count > 0 { no_head_is_early(queues, order, count - 1) }
}

// `is_c3_merge` leaves no choice, so it says what the order is.
pub proof fn only_one_merge<T: Exact + Equal>(lists: [List<T>], a: [T], b: [T]) {
  require is_c3_merge(a, lists), is_c3_merge(b, lists)
  claim a == b

  merges_start_alike(lists, a, b, min(a.size, b.size))
}

proof fn merges_start_alike<T: Exact + Equal>(lists: [List<T>], a: [T], b: [T], count: Int) {
  require is_c3_merge(a, lists), is_c3_merge(b, lists), 0 <= count <= min(a.size, b.size)
  claim a[..count] == b[..count]

  if count > 0 {
    merges_start_alike(lists, a, b, count - 1)
    only_one_first_choice(lists, a[..count - 1], a[count - 1], b[count - 1], lists.size)
  }
}

// The first list that has either item has both, and then neither can be behind the other.
proof fn only_one_first_choice<T: Exact + Equal>(
  lists: [List<T>],
  placed: [T],
  a: T,
  b: T,
  count: Int,
) {
  require could_come_next(lists, placed, a), is_first_choice(lists, placed, a)
  require could_come_next(lists, placed, b), is_first_choice(lists, placed, b)
  require 0 <= count <= lists.size
  claim a == b or every i in 0..count { not lists[i].has(a) and not lists[i].has(b) }

  if count > 0 { only_one_first_choice(lists, placed, a, b, count - 1) }
}
