// What holds of every kind in a Hierarchy, in terms of ids, and why declaring a kind keeps it so.

part of lineage

spec fn all_are_in_order(kinds: [Kind]) -> Bool {
  every id, kind in kinds { is_in_order(kinds, id, kind) }
}

spec fn is_in_order(kinds: [Kind], id: Int, kind: Kind) -> Bool {
  kind.order.size > 0
    and kind.order[0] == id
    and has_no_repeats(kind.order)
    and keeps(kind.order, kind.parents)
    and (every parent in kind.parents { 0 <= parent < id })
    and (every ancestor in kind.order { 0 <= ancestor <= id })
    and (every ancestor in kind.order { ancestor == id or inherits_order(kinds, kind, ancestor) })
}

// The ancestor comes by way of a parent, and the kind keeps the ancestor's own order.
spec fn inherits_order(kinds: [Kind], kind: Kind, ancestor: Int) -> Bool {
  0 <= ancestor < kinds.size
    and keeps(kind.order, kinds[ancestor].order)
    and any parent in kind.parents {
      0 <= parent < kinds.size and kinds[parent].order.has(ancestor)
    }
}

proof fn adding_keeps_all_in_order(kinds: [Kind], ancestors: [Id], added: Kind) {
  require all_are_in_order(kinds), added.order == [kinds.size] + ancestors
  require has_no_repeats(ancestors), keeps(ancestors, added.parents)
  require every parent in added.parents {
    0 <= parent < kinds.size and keeps(ancestors, kinds[parent].order)
  }

  require every ancestor in ancestors {
    added.parents.has(ancestor) or any parent in added.parents { kinds[parent].order.has(ancestor) }
  }

  claim all_are_in_order(kinds + [added])

  prove every parent in added.parents, ancestor in kinds[parent].order {
    keeps(added.order, kinds[ancestor].order)
  } by {
    if ancestor != parent {
      keeping_is_transitive(added.order, kinds[parent].order, kinds[ancestor].order)
    }
  }

  prove every ancestor in ancestors { inherits_order(kinds, added, ancestor) }
}

spec fn all_follow_c3(kinds: [Kind]) -> Bool {
  every kind in kinds { follows_c3(kinds, kind) }
}

spec fn follows_c3(kinds: [Kind], kind: Kind) -> Bool {
  opaque
  kind.order.size > 0 and is_c3_merge(kind.order[1..], id_lists(kinds, kind.parents))
}

spec fn id_lists(kinds: [Kind], parents: [Id]) -> [List<Id>] {
  claim result.size == parents.size + 1 and result[parents.size] == parents
  claim every i, parent in parents {
    if 0 <= parent < kinds.size { result[i] == kinds[parent].order }
  }

  parents.map(parent => if 0 <= parent < kinds.size { kinds[parent].order } else { [] }) + [parents]
}

proof fn adding_follows_c3(kinds: [Kind], ancestors: [Id], added: Kind) {
  require all_are_in_order(kinds), all_follow_c3(kinds), added.order == [kinds.size] + ancestors
  require every parent in added.parents { 0 <= parent < kinds.size }
  require is_c3_merge(ancestors, id_lists(kinds, added.parents))
  claim all_follow_c3(kinds + [added])

  // A kind's merge only reads older kinds, so adding one changes none, its own included.
  adding_leaves_merge_alone(kinds, added, added)
  prove every kind in kinds { follows_c3(kinds + [added], kind) } by {
    adding_leaves_merge_alone(kinds, added, kind)
  }
}

proof fn adding_leaves_merge_alone(kinds: [Kind], added: Kind, kind: Kind) {
  require follows_c3(kinds, kind), every parent in kind.parents { 0 <= parent < kinds.size }
  claim follows_c3(kinds + [added], kind)
}
