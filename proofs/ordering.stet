// What holds of every kind in a Hierarchy, in terms of ids, and why declaring a kind keeps it so.

part of lineage

spec fn all_are_in_order(kinds: [Kind]) -> Bool {
  every id, kind in kinds { is_in_order(kinds, id, kind) }
}

spec fn is_in_order(kinds: [Kind], id: Int, kind: Kind) -> Bool {
  kind.order.size > 0
    and kind.order[0] == id
    and has_no_repeats(kind.order)
    and keeps(kind.order, kind.parents)
    and (every parent in kind.parents { 0 <= parent < id })
    and (every ancestor in kind.order { 0 <= ancestor <= id })
    and (every ancestor in kind.order { ancestor == id or inherits_order(kinds, kind, ancestor) })
}

// The ancestor comes by way of a parent, and the kind keeps the ancestor's own order.
spec fn inherits_order(kinds: [Kind], kind: Kind, ancestor: Int) -> Bool {
  0 <= ancestor < kinds.size
    and keeps(kind.order, kinds[ancestor].order)
    and any parent in kind.parents {
      0 <= parent < kinds.size and kinds[parent].order.has(ancestor)
    }
}

proof fn adding_keeps_all_in_order(kinds: [Kind], ancestors: [Id], added: Kind) {
  require all_are_in_order(kinds), added.order == [kinds.size] + ancestors
  require has_no_repeats(ancestors), keeps(ancestors, added.parents)
  require every parent in added.parents {
    0 <= parent < kinds.size and keeps(ancestors, kinds[parent].order)
  }

  require every ancestor in ancestors {
    added.parents.has(ancestor) or any parent in added.parents { kinds[parent].order.has(ancestor) }
  }

  claim all_are_in_order(kinds + [added])

  prove every ancestor in ancestors {
    any parent in added.parents { kinds[parent].order.has(ancestor) }
  }

  prove every ancestor in ancestors { 0 <= ancestor < kinds.size }
  prove every parent in added.parents { keeps(added.order, kinds[parent].order) } by {
    new_front_keeps_order(kinds.size, ancestors, kinds[parent].order)
  }

  new_front_keeps_order(kinds.size, ancestors, added.parents)
  prove every parent in added.parents, ancestor in kinds[parent].order {
    keeps(added.order, kinds[ancestor].order)
  } by {
    if ancestor != parent {
      keeping_is_transitive(added.order, kinds[parent].order, kinds[ancestor].order)
    }
  }

  prove every ancestor in ancestors { inherits_order(kinds, added, ancestor) }
  prove has_no_repeats(added.order)
  prove is_in_order(kinds, kinds.size, added)
  prove every id, kind in kinds + [added] { is_in_order(kinds + [added], id, kind) } by {
    only_earlier_kinds_matter(kinds, kinds + [added], id, kind)
  }
}

proof fn dropping_keeps_all_in_order(kinds: [Kind]) {
  require all_are_in_order(kinds), kinds.size > 0
  claim all_are_in_order(kinds[..kinds.size - 1])

  prove every id, kind in kinds[..kinds.size - 1] {
    is_in_order(kinds[..kinds.size - 1], id, kind)
  } by {
    only_earlier_kinds_matter(kinds, kinds[..kinds.size - 1], id, kind)
  }
}

proof fn only_earlier_kinds_matter(kinds: [Kind], others: [Kind], id: Int, kind: Kind) {
  require is_in_order(kinds, id, kind), id <= kinds.size, id <= others.size
  require every earlier in 0..id { kinds[earlier] == others[earlier] }
  claim is_in_order(others, id, kind)
}

proof fn new_front_keeps_order(front: Int, order: [Int], list: [Int]) {
  require keeps(order, list), not order.has(front)
  claim keeps([front] + order, list)
}

proof fn keeping_is_transitive(outer: [Int], middle: [Int], inner: [Int]) {
  require keeps(outer, middle), keeps(middle, inner)
  claim keeps(outer, inner)
}
