// The terms and lemmas that the proofs about batches use.

part of lineage

spec fn is_index(positions: Map<Text, Int>, batch: [Declaration]) -> Bool {
  (every kind, position in positions {
    0 <= position < batch.size and batch[position].kind == kind
  }) and every position, declaration in batch { positions.get(declaration.kind) == position }
}

// Each kind on the path has the next as a parent.
spec fn is_line_of_descent(batch: [Declaration], path: [Visit]) -> Bool {
  (every visit in path { 0 <= visit.position < batch.size }) and every i in 1..path.size {
    batch[path[i - 1].position].parents.has(batch[path[i].position].kind)
  }
}
