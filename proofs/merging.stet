// The terms and lemmas that the proof of `merge` uses.

part of c3

spec fn times_in_tails(queues: [Queue], item: Int) -> Int {
  queues.sum(queue => queue.tail().count_of(item))
}

spec fn counts_tails(in_tails: Map<Int, Int>, queues: [Queue]) -> Bool {
  every item: Int { (in_tails.get(item) else 0) == times_in_tails(queues, item) }
}

spec fn Queue.holds_back(self, item: Int) -> Bool {
  any i in @at + 1..@items.size { @items[i] == item }
}

spec fn is_free(queues: [Queue], item: Int) -> Bool {
  every queue in queues { not queue.holds_back(item) }
}

spec fn is_stuck(queues: [Queue]) -> Bool {
  every queue in queues {
    if queue.head() is some(head) { not is_free(queues, head) }
  }
}

spec fn has_advanced(before: Queue, after: Queue, item: Int) -> Bool {
  after.items == before.items
    and after.at == if before.head() == item { before.at + 1 } else { before.at }
}

spec fn is_placed_up_to_head(merged: [Int], queue: Queue) -> Bool {
  (every i, item in queue.items { merged.has(item) == (i < queue.at) })
    and never_reverses(merged, queue.items)
}

proof fn free_when_uncounted(queues: [Queue], item: Int) {
  about times_in_tails(queues, item)
  claim (times_in_tails(queues, item) == 0) == is_free(queues, item)
}

proof fn placing_keeps_order(merged: [Int], item: Int, before: Queue, after: Queue) {
  require is_placed_up_to_head(merged, before), has_advanced(before, after, item)
  require not merged.has(item), not before.holds_back(item)
  claim is_placed_up_to_head(merged + [item], after)
}

// Whichever head an order put first, it would be ahead of the head that it waits for.
proof fn no_order_when_stuck(queues: [Queue], unfinished: Int, order: [Int]) {
  require is_stuck(queues), 0 <= unfinished < queues.size, queues[unfinished].head() is not none
  claim not every queue in queues { keeps(order, queue.items) }

  if every queue in queues { keeps(order, queue.items) } {
    no_head_is_early(queues, order, order.size)
  }
}

proof fn no_head_is_early(queues: [Queue], order: [Int], count: Int) {
  require is_stuck(queues), 0 <= count <= order.size
  require every queue in queues { keeps(order, queue.items) }
  claim every queue in queues, a in 0..count { queue.head() != order[a] }

  if count > 0 { no_head_is_early(queues, order, count - 1) }
}
