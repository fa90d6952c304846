// The lemmas that the proof of a mix's order uses.

part of lineage

proof fn mix_is_named(hierarchy: Hierarchy, mix: [Text], ids: [Id], lists: [List<Id>]) {
  spec names = hierarchy.kinds.keys()

  require ids.size == mix.size, lists.size == mix.size
  require every i, id in ids { hierarchy.kinds.position(mix[i]) == id }
  require every i, id in ids { lists[i] == hierarchy.kinds.values()[id].order }

  claim are_named(names, lists, hierarchy.orders_of(mix))
  claim are_ids(names, ids) and named(names, ids) == mix
}

proof fn mix_is_in_order(hierarchy: Hierarchy, mix: [Text], order: [Text]) {
  spec orders = hierarchy.orders_of(mix)

  require (every kind in mix { hierarchy.has(kind) }), is_c3_merge(order, orders)

  claim every kind in order {
    hierarchy.has(kind) and keeps(order, hierarchy.order_of(kind))
  }

  claim every i, child in order, j, parent in order {
    if hierarchy.parents_of(child).has(parent) { i < j }
  }

  claim if mix.size == 1 { order == hierarchy.order_of(mix[0]) }
  claim every i in 0..mix.size {
    if c3.is_unshared(orders, i) { c3.goes_in_turn(order, orders, i) }
  }

  prove every i, listed in mix, kind in orders[i] {
    hierarchy.has(kind) and keeps(order, hierarchy.order_of(kind))
  } by {
    names_are_in_order(hierarchy, listed)
    keeping_is_transitive(order, orders[i], hierarchy.order_of(kind))
  }

  prove every i, child in order, j, parent in order {
    if hierarchy.parents_of(child).has(parent) { i < j }
  } by {
    child_leads_its_parent(hierarchy, child, parent)
  }

  if mix.size == 1 {
    names_are_in_order(hierarchy, mix[0])
    c3.one_list_merges_to_itself(orders)
    c3.only_one_merge(orders, order, orders[0])
  }

  prove every i in 0..mix.size {
    if c3.is_unshared(orders, i) { c3.goes_in_turn(order, orders, i) }
  } by {
    c3.unshared_list_goes_in_turn(order, orders, i)
  }
}

// An order of names that kept each kind's order would give one of ids that does.
proof fn ids_keep_too(hierarchy: Hierarchy, order: [Text], mix: [Text], lists: [List<Id>]) {
  require are_named(hierarchy.kinds.keys(), lists, hierarchy.orders_of(mix))
  claim if every kind in mix { keeps(order, hierarchy.order_of(kind)) } {
    every list in lists { keeps(numbered(hierarchy, order), list) }
  }

  if not every kind in mix { keeps(order, hierarchy.order_of(kind)) } { return }
  prove every i, list in lists { keeps(numbered(hierarchy, order), list) } by {
    prove keeps(order, hierarchy.order_of(mix[i]))
  }
}
