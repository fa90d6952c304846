// The terms and lemmas that the proof of a mix's order uses.

part of lineage

spec fn id_orders(hierarchy: Hierarchy, ids: [Id]) -> [List<Id>] {
  id_lists(hierarchy.kinds.values(), ids)[..ids.size]
}

spec fn are_by_precedence(hierarchy: Hierarchy, ids: [Id], mix: [Text]) -> Bool {
  names = hierarchy.kinds.keys()
  are_ids(names, ids) and named(names, ids) == hierarchy.by_precedence(mix)
}

proof fn merged_mix_is_in_order(hierarchy: Hierarchy, mix: [Text], ids: [Id], merged: [Id]) {
  spec by_precedence = hierarchy.by_precedence(mix)
  spec orders = hierarchy.orders_of(by_precedence)
  spec order = named(hierarchy.kinds.keys(), merged)

  require (every kind in mix { hierarchy.has(kind) }), are_by_precedence(hierarchy, ids, mix)
  require is_c3_merge(merged, id_orders(hierarchy, ids))

  claim is_c3_merge(order, orders)
  claim if mix.size == 1 { order == hierarchy.order_of(mix[0]) }
  claim every kind in order {
    hierarchy.has(kind) and keeps(order, hierarchy.order_of(kind))
  }

  claim every i, child in order, j, parent in order {
    if hierarchy.parents_of(child).has(parent) { i < j }
  }

  claim every i in 0..orders.size {
    if is_unshared(orders, i) { goes_in_turn(order, orders, i) }
  }

  claim if hierarchy.family_stands_apart(mix) { hierarchy.has_family_first(order, mix) }

  naming_keeps_merge(hierarchy.kinds.keys(), merged, id_orders(hierarchy, ids), orders)
  mix_is_in_order(hierarchy, by_precedence, order)
  family_comes_first(hierarchy, mix, order)
}

proof fn stuck_mix_is_impossible(hierarchy: Hierarchy, mix: [Text], ids: [Id], demands: [Demand]) {
  spec by_precedence = hierarchy.by_precedence(mix)
  spec lists = id_orders(hierarchy, ids)

  require are_by_precedence(hierarchy, ids, mix)
  require hierarchy.has_conflict_in_mix(by_precedence, demands)
  require every order: List<Id> {
    not every list in lists { keeps(order, list) }
  }

  claim mix.size > 1 and hierarchy.has_conflict_in_mix(mix, demands)
  claim every order: List<Text> {
    not every kind in mix { keeps(order, hierarchy.order_of(kind)) }
  } by {
    mix_is_named(hierarchy, by_precedence, ids)
    ids_keep_too(hierarchy, order, by_precedence, lists)
  }

  prove every kind in by_precedence { mix.has(kind) }

  // One kind's order would keep itself.
  if ids.size == 1 {
    prove keeps(hierarchy.kinds.values()[ids[0]].order, lists[0])
  }
}

proof fn mix_is_named(hierarchy: Hierarchy, mix: [Text], ids: [Id]) {
  spec names = hierarchy.kinds.keys()

  require are_ids(names, ids), named(names, ids) == mix

  claim are_named(names, id_orders(hierarchy, ids), hierarchy.orders_of(mix))
}

proof fn mix_is_in_order(hierarchy: Hierarchy, mix: [Text], order: [Text]) {
  spec orders = hierarchy.orders_of(mix)

  require (every kind in mix { hierarchy.has(kind) }), is_c3_merge(order, orders)

  claim every kind in order {
    hierarchy.has(kind) and keeps(order, hierarchy.order_of(kind))
  }

  claim every i, child in order, j, parent in order {
    if hierarchy.parents_of(child).has(parent) { i < j }
  }

  claim if mix.size == 1 { order == hierarchy.order_of(mix[0]) }
  claim every i in 0..mix.size {
    if is_unshared(orders, i) { goes_in_turn(order, orders, i) }
  }

  prove every i, listed in mix, kind in orders[i] {
    hierarchy.has(kind) and keeps(order, hierarchy.order_of(kind))
  } by {
    names_are_in_order(hierarchy, listed)
    keeping_is_transitive(order, orders[i], hierarchy.order_of(kind))
  }

  prove every i, child in order, j, parent in order {
    if hierarchy.parents_of(child).has(parent) { i < j }
  } by {
    child_leads_its_parent(hierarchy, child, parent)
  }

  if mix.size == 1 {
    names_are_in_order(hierarchy, mix[0])
    one_list_merges_to_itself(orders)
    c3.only_one_merge(orders, order, orders[0])
  }

  prove every i in 0..mix.size {
    if is_unshared(orders, i) { goes_in_turn(order, orders, i) }
  } by {
    unshared_list_goes_in_turn(order, orders, i)
  }
}

// An order of names that kept each kind's order would give one of ids that does.
proof fn ids_keep_too(hierarchy: Hierarchy, order: [Text], mix: [Text], lists: [List<Id>]) {
  require are_named(hierarchy.kinds.keys(), lists, hierarchy.orders_of(mix))
  claim if every kind in mix { keeps(order, hierarchy.order_of(kind)) } {
    every list in lists { keeps(numbered(hierarchy, order), list) }
  }

  if not every kind in mix { keeps(order, hierarchy.order_of(kind)) } { return }
  prove every i, list in lists { keeps(numbered(hierarchy, order), list) } by {
    prove keeps(order, hierarchy.order_of(mix[i]))
  }
}

proof fn precedence_skips_a_repeat(hierarchy: Hierarchy, mix: [Text], taken: [Id], id: Id) {
  spec names = hierarchy.kinds.keys()

  require are_ids(names, taken), 0 <= id < names.size, mix.last() == names[id]
  require named(names, taken) == hierarchy.by_precedence(mix[..mix.size - 1])

  claim if taken.has(id) { named(names, taken) == hierarchy.by_precedence(mix) }
}

proof fn precedence_takes_one_more(
  hierarchy: Hierarchy,
  mix: [Text],
  taken: [Id],
  id: Id,
  at: Int,
) {
  spec names = hierarchy.kinds.keys()

  require are_ids(names, taken), 0 <= id < names.size, mix.last() == names[id]
  require named(names, taken) == hierarchy.by_precedence(mix[..mix.size - 1])
  require not taken.has(id), 0 <= at <= taken.size
  require every i in 0..at { not hierarchy.kinds.values()[id].order.has(taken[i]) }
  require at == taken.size or hierarchy.kinds.values()[id].order.has(taken[at])

  claim named(names, taken[..at] + [id] + taken[at..]) == hierarchy.by_precedence(mix)

  taken_names = named(names, taken)
  prove not taken_names.has(names[id])
  prove every i in 0..at { not hierarchy.order_of(names[id]).has(taken_names[i]) }
}

proof fn repeat_same_precedence(hierarchy: Hierarchy, mix: [Text], repeat: Int) {
  require 0 <= repeat < mix.size, mix[..repeat].has(mix[repeat])
  claim hierarchy.by_precedence(mix.without(repeat)) == hierarchy.by_precedence(mix)

  last = mix.size - 1
  if repeat < last { repeat_same_precedence(hierarchy, mix[..last], repeat) }
}

// One mix's order would keep each of the other's kinds' own.
proof fn same_kinds_same_refusal(hierarchy: Hierarchy, mix: [Text], other: [Text]) {
  require hierarchy.by_precedence(mix) == hierarchy.by_precedence(other)
  claim not ((hierarchy.mixed_order(mix) returns _) and (hierarchy.mixed_order(other) fails _))

  if hierarchy.mixed_order(mix) returns order {
    prove every kind in other { hierarchy.by_precedence(mix).has(kind) }
    prove every kind in other {
      hierarchy.has(kind) and keeps(order, hierarchy.order_of(kind))
    }
  }
}

// The first kind and its listed descendants go before all the other listed kinds.
proof fn descendants_take_precedence(hierarchy: Hierarchy, mix: [Text]) {
  spec by_precedence = hierarchy.by_precedence(mix)

  require mix.size > 0, every kind in mix { hierarchy.has(kind) }

  claim every j, later in by_precedence, i in 0..j {
    if hierarchy.order_of(later).has(mix[0]) { hierarchy.order_of(by_precedence[i]).has(mix[0]) }
  }

  if mix.size == 1 { return }
  kind = mix[mix.size - 1]
  taken = hierarchy.by_precedence(mix[..mix.size - 1])
  descendants_take_precedence(hierarchy, mix[..mix.size - 1])
  if taken.has(kind) { return }
  at = taken.find_where(other => hierarchy.order_of(kind).has(other)) else taken.size
  prove by_precedence == taken[..at] + [kind] + taken[at..]
  names_are_in_order(hierarchy, kind)
  names_are_in_order(hierarchy, mix[0])
  prove taken.has(mix[0])

  // A descendant goes before the first kind. Any other has no ancestor among the descendants.
  if hierarchy.order_of(kind).has(mix[0]) {
    prove every i in 0..at { hierarchy.order_of(taken[i]).has(mix[0]) }
  } else {
    prove every i in at..taken.size { not hierarchy.order_of(taken[i]).has(mix[0]) }
  }
}

proof fn family_comes_first(hierarchy: Hierarchy, mix: [Text], order: [Text]) {
  spec by_precedence = hierarchy.by_precedence(mix)
  spec orders = hierarchy.orders_of(by_precedence)

  require (every kind in mix { hierarchy.has(kind) }), is_c3_merge(order, orders)

  claim if hierarchy.family_stands_apart(mix) { hierarchy.has_family_first(order, mix) }

  if mix.size == 0 or not hierarchy.family_stands_apart(mix) { return }
  descendants_take_precedence(hierarchy, mix)
  descendants = by_precedence.find_where(kind => not hierarchy.order_of(kind).has(mix[0]))
    else by_precedence.size
  family_is_in_first(hierarchy, mix, descendants)
  prove every j, later in order, i in 0..j {
    if hierarchy.is_in_family(mix, later) { hierarchy.is_in_family(mix, order[i]) }
  } by {
    first_lists_go_first(order, orders, descendants, i, j)
  }
}

proof fn family_is_in_first(hierarchy: Hierarchy, mix: [Text], descendants: Int) {
  spec by_precedence = hierarchy.by_precedence(mix)
  spec orders = hierarchy.orders_of(by_precedence)

  require mix.size > 0, hierarchy.family_stands_apart(mix)
  require every i, kind in by_precedence {
    (i < descendants) == hierarchy.order_of(kind).has(mix[0])
  }

  claim every item: Text {
    hierarchy.is_in_family(mix, item) == is_in_first(orders, descendants, item)
  }

  claim every i, list in orders, item in list {
    if is_in_first(orders, descendants, item) { i < descendants }
  }

  prove every i, list in orders, item in list {
    if hierarchy.is_in_family(mix, item) { i < descendants }
  } by {
    prove mix.has(by_precedence[i]) and hierarchy.order_of(by_precedence[i]).has(item)
  }
}

// The rest is true of any C3 merge, but only mixes need it.

// One of the first `count` lists has the item.
spec fn is_in_first<T: Exact + Equal>(lists: [List<T>], count: Int, item: T) -> Bool {
  any i, list in lists { i < count and list.has(item) }
}

proof fn one_list_merges_to_itself<T: Exact + Equal>(lists: [List<T>]) {
  require lists.size == 1, has_no_repeats(lists[0])
  claim is_c3_merge(lists[0], lists)
}

// Nothing can hold back a list that shares no item, so no later list gets ahead of it.
proof fn unshared_list_goes_in_turn<T: Exact + Equal>(order: [T], lists: [List<T>], number: Int) {
  require is_c3_merge(order, lists), is_unshared(lists, number)
  claim goes_in_turn(order, lists, number)

  prove every at, item in order {
    (any i in 0..=number { lists[i].has(item) })
      or every own in lists[number] { order[..at].has(own) }
  } by {
    if not any i in 0..=number { lists[i].has(item) } {
      unshared_items_are_placed(lists, number, order[..at], item, lists[number].size)
    }
  }
}

// The first of the list's items that wasn't placed could have come next, and ahead of `item`.
proof fn unshared_items_are_placed<T: Exact + Equal>(
  lists: [List<T>],
  number: Int,
  placed: [T],
  item: T,
  count: Int,
) {
  require is_unshared(lists, number), has_no_repeats(lists[number])
  require is_first_choice(lists, placed, item), not any i in 0..=number { lists[i].has(item) }
  require 0 <= count <= lists[number].size
  claim every i in 0..count { placed.has(lists[number][i]) }

  if count > 0 {
    unshared_items_are_placed(lists, number, placed, item, count - 1)
  }
}

// If the first lists share no item with the rest, only their own items come before any of theirs.
proof fn first_lists_go_first<T: Exact + Equal>(
  order: [T],
  lists: [List<T>],
  count: Int,
  earlier: Int,
  later: Int,
) {
  require is_c3_merge(order, lists), 0 <= earlier < later < order.size
  require is_in_first(lists, count, order[later])
  require every i, list in lists, item in list {
    if is_in_first(lists, count, item) { i < count }
  }

  decreases later
  claim is_in_first(lists, count, order[earlier])

  // The first of their items to come after `earlier` could have come in its place.
  prove every between in earlier + 1..later {
    if is_in_first(lists, count, order[between]) { is_in_first(lists, count, order[earlier]) }
  } by {
    first_lists_go_first(order, lists, count, earlier, between)
  }

  if is_in_first(lists, count, order[earlier]) { return }
  prove could_come_next(lists, order[..earlier], order[later])
}
