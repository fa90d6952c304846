// Declares several kinds at once, in whatever order they arrive.

part of lineage

// Builds a hierarchy from declarations in any order.
pub fn Hierarchy.of(declarations: [Declaration]) -> Hierarchy fails Refusal {
  spec empty = Hierarchy.new()

  claim if succeeds {
    empty.are_new(declarations) and result.is_union_of(empty, declarations)
  }

  claim if fails refusal { empty.justifies_refusing(declarations, refusal) }
  claim if fails { not empty.could_take(declarations) }

  var kinds = Hierarchy.new()
  kinds.declare_all(declarations)
  kinds
}

// Adds all of the kinds or, if one is refused, none of them. A parent can be a kind that's already
// declared, or one that's anywhere in the batch.
pub fn Hierarchy.declare_all(edit self, batch: [Declaration]) fails Refusal {
  claim if succeeds { (old self).are_new(batch) and @is_union_of(old self, batch) }
  claim if fails { identical(self, old self) }
  claim if fails refusal { (old self).justifies_refusing(batch, refusal) }
  claim if fails { not (old self).could_take(batch) }
  claim every kind: Text {
    if (old self).has(kind) { @agrees_with(old self, kind) }
  }

  proof maps_go_by_entries()
  size_before = @kinds.size
  @declare_each(batch) catch refusal {
    proof refused_batch_is_impossible(old self, batch, refusal)
    @truncate(size_before)
    fail refusal
  }
}

// Stops at the first refusal, and keeps the kinds that were accepted before it.
fn Hierarchy.declare_each(edit self, batch: [Declaration]) fails Refusal {
  claim @extends(old self)
  claim if fails refusal { (old self).justifies_refusing(batch, refusal) }
  claim if succeeds { (old self).are_new(batch) and @is_union_of(old self, batch) }
  claim every kind: Text {
    if (old self).has(kind) { @agrees_with(old self, kind) }
  }

  sorted = parents_first(batch, @index_batch(batch))
  for done, position in sorted {
    invariant @extends(old self) and @lies_between(old self, batch)
    invariant every kind: Text {
      if (old self).has(kind) { @agrees_with(old self, kind) }
    }

    invariant every i, at in sorted {
      if i < done { @has_declaration(batch[at]) } else { not @has(batch[at].kind) }
    }

    @declare(batch[position].kind, batch[position].parents) catch refusal {
      // The refusal is true of the kinds so far, and this is why it's true of the whole batch.
      proof refusal_is_of_the_batch(old self, self, batch, batch[position], refusal)
      fail refusal
    }
  }
}

// Returns the position in the batch of each kind, all of which have to be new.
fn Hierarchy.index_batch(self, batch: [Declaration]) -> Map<Text, Int> fails Refusal {
  claim if succeeds { is_index(result, batch) and @are_new(batch) }
  claim if fails refusal { @justifies_refusing(batch, refusal) }

  var positions = Map<Text, Int>()
  for position, declaration in batch {
    invariant is_index(positions, batch[..position]) and @are_new(batch[..position])

    @refuse_if_declared(declaration)
    if positions.put(declaration.kind, position) is some(earlier) {
      fail :repeated_kind(batch[earlier], declaration)
    }
  }

  positions
}

// Forgets the newest kinds, which no older one can refer to.
fn Hierarchy.truncate(edit self, size: Size) {
  claim (old self).extends(self) and @kinds.size == min(size, old @kinds.size)

  while @kinds.size > size {
    invariant @kinds.size >= min(size, old @kinds.size)

    spec before = @kinds.values()
    @kinds.swap_remove(copy @kinds.key_at(@kinds.size - 1))
    prove @kinds.values() == before[..before.size - 1]
  }
}

type Progress = unseen | on_path | placed

// A declaration whose parents are being visited, and how many of them have been.
type Visit { position: Int, parents_seen: Size = 0 }

// Returns the batch's positions, with each kind after its parents. The search keeps its own stack,
// so that a deep hierarchy can't overflow the real one.
fn parents_first(batch: [Declaration], positions: Map<Text, Int>) -> List<Int> fails Refusal {
  proved require is_index(positions, batch)
  claim if succeeds {
    has_parents_first(batch, result) and every position in 0..batch.size { result.has(position) }
  }

  claim if fails refusal { refusal is :clash(clash) and clash.is_cycle_in(batch) }

  var progress = List.filled(batch.size, Progress.unseen), sorted = List<Int>()
  for start in 0..batch.size {
    // Between searches, nothing is on a path.
    invariant is_progress(progress, sorted, [])

    if progress[start] != :unseen { continue }
    progress[start] = :on_path
    var path: List<Visit> = [Visit { position: start }]
    while path.pop() is some(visit) {
      // A kind is only placed once all of its parents have been.
      invariant progress.size == batch.size and has_parents_first(batch, sorted)
      invariant is_line_of_descent(batch, path) and is_progress(progress, sorted, path)
      invariant every position in 0..=start { progress[position] != :unseen }
      invariant every i in 0..path.size { has_seen_parents(batch, progress, path, i) }
      decreases (progress.count(state => state == :unseen), path.size, parents_left(batch, path))

      name = batch[visit.position].parents.get(visit.parents_seen) else {
        progress[visit.position] = :placed
        sorted.push(visit.position)
        continue
      }

      path.push(Visit { ..visit, parents_seen: visit.parents_seen + 1 })
      parent = positions.get(name) else continue
      match progress[parent] {
        :unseen => {
          progress[parent] = :on_path
          path.push(Visit { position: parent })
        }
        :on_path => {
          at = path.find_where(step => step.position == parent) else panic("it's on the path")
          fail :clash(cycle_of(path[at..].map(step => copy batch[step.position])))
        }
        :placed => {}
      }
    }
  }

  sorted
}

// The claims about batches are written in terms of these definitions, which are never compiled.

// The batch's names are new, and there's some Hierarchy that has just these kinds and the batch's.
pub spec fn Hierarchy.could_take(self, batch: [Declaration]) -> Bool {
  @are_new(batch) and any whole: Hierarchy { whole.is_union_of(self, batch) }
}

// The refusal is of one of the batch's declarations, and what it says is true. A conflict may be
// with kinds of the batch, so it's one that arises once some of those have been declared.
pub spec fn Hierarchy.justifies_refusing(self, batch: [Declaration], refusal: Refusal) -> Bool {
  match refusal {
    :already_declared(existing, refused) =>
      batch.has(refused) and existing.kind == refused.kind and @has_declaration(existing)
    :repeated_kind(earlier, later) =>
      is_before(batch, earlier, later) and earlier.kind == later.kind and not @has(later.kind)
    :unknown_parent(refused, parent) => batch.has(refused)
      and refused.parents.has(parent)
      and not @has(parent)
      and not batch.any(other => other.kind == parent)
    :repeated_parent(refused, parent) =>
      batch.has(refused) and is_before(refused.parents, parent, parent)
    :clash(clash) => batch.has(clash.refused)
      and (clash.is_cycle_in(batch) or any partial: Hierarchy {
        partial.lies_between(self, batch) and partial.has_conflict(clash)
      })
  }
}

// None of the batch's names is declared, or is used twice.
pub spec fn Hierarchy.are_new(self, batch: [Declaration]) -> Bool {
  every i, declaration in batch {
    not @has(declaration.kind) and every j in 0..i { batch[j].kind != declaration.kind }
  }
}

// It has the declarations of `earlier` and those of the batch, and no others.
pub spec fn Hierarchy.is_union_of(self, earlier: Hierarchy, batch: [Declaration]) -> Bool {
  @lies_between(earlier, batch) and every declaration in batch { @has_declaration(declaration) }
}

// It has the declarations of `earlier`, and any others that it has are from the batch.
pub spec fn Hierarchy.lies_between(self, earlier: Hierarchy, batch: [Declaration]) -> Bool {
  every kind: Text {
    if earlier.has(kind) {
      @has(kind) and @parents_of(kind) == earlier.parents_of(kind)
    } else {
      not @has(kind)
        or any declaration in batch { declaration.kind == kind and @has_declaration(declaration) }
    }
  }
}
