// The terms and lemmas that the proofs about batches use.

part of lineage

spec fn is_index(positions: Map<Text, Int>, batch: [Declaration]) -> Bool {
  (every kind, position in positions {
    0 <= position < batch.size and batch[position].kind == kind
  }) and every position, declaration in batch { positions.get(declaration.kind) == position }
}

// Each kind on the path has the next as a parent.
spec fn is_line_of_descent(batch: [Declaration], path: [Visit]) -> Bool {
  (every visit in path { 0 <= visit.position < batch.size }) and every i in 1..path.size {
    batch[path[i - 1].position].parents.has(batch[path[i].position].kind)
  }
}

// `sorted` has some of the batch's positions once each, after those of their parents in the batch.
spec fn has_parents_first(batch: [Declaration], sorted: [Int]) -> Bool {
  has_no_repeats(sorted)
    and (every position in sorted { 0 <= position < batch.size })
    and every i, position in sorted, at, parent in batch {
      if batch[position].parents.has(parent.kind) {
        any j in 0..i { sorted[j] == at }
      }
    }
}

spec fn is_progress(progress: [Progress], sorted: [Int], path: [Visit]) -> Bool {
  (every position, state in progress {
    (state == :placed) == sorted.has(position)
      and (state == :on_path) == any visit in path { visit.position == position }
  }) and every i in 0..path.size, j in 0..i { path[i].position != path[j].position }
}

// Each parent that this visit has seen has been placed, or is the one that's being visited now.
spec fn has_seen_parents(
  batch: [Declaration],
  progress: [Progress],
  path: [Visit],
  i: Int,
) -> Bool {
  require 0 <= i < path.size, 0 <= path[i].position < batch.size, progress.size == batch.size

  parents = batch[path[i].position].parents
  path[i].parents_seen <= parents.size
    and every seen in 0..path[i].parents_seen, at, parent in batch {
      if parents[seen] == parent.kind {
        progress[at] == :placed or (i + 1 < path.size and path[i + 1].position == at)
      }
    }
}

spec fn parents_left(batch: [Declaration], path: [Visit]) -> Int {
  visit = path.last() else return 0
  declaration = batch.get(visit.position) else return 0
  declaration.parents.size - visit.parents_seen
}

proof fn refusal_is_of_the_batch(
  earlier: Hierarchy,
  partial: Hierarchy,
  batch: [Declaration],
  refused: Declaration,
  refusal: Refusal,
) {
  require partial.lies_between(earlier, batch), batch.has(refused), not partial.has(refused.kind)
  require every parent in batch {
    if refused.parents.has(parent.kind) { partial.has(parent.kind) }
  }

  require partial.justifies(refusal, refused)
  claim earlier.justifies_refusing(batch, refusal)
}
