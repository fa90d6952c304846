// Carries what's known about ids over to the names that callers see.

part of lineage

spec fn named(names: [Text], ids: [Id]) -> [Text] {
  claim result.size == ids.size
  claim every i, id in ids {
    if 0 <= id < names.size { result[i] == names[id] }
  }

  ids.map(id => names.get(id) else "")
}

spec fn are_ids(names: [Text], ids: [Id]) -> Bool {
  every id in ids { 0 <= id < names.size }
}

proof fn naming_keeps_order(names: [Text], order: [Id], list: [Id]) {
  require has_no_repeats(names), are_ids(names, order), keeps(order, list)
  claim keeps(named(names, order), named(names, list))
}

proof fn names_are_in_order(hierarchy: Hierarchy, kind: Str) {
  require hierarchy.has(kind)

  spec order = hierarchy.order_of(kind)
  spec parents = hierarchy.parents_of(kind)
  claim order.size > 0 and order[0] == kind and has_no_repeats(order)
  claim hierarchy.satisfies(order, parents)
  claim every ancestor in order {
    hierarchy.has(ancestor) and keeps(order, hierarchy.order_of(ancestor))
  }

  claim every ancestor in order {
    ancestor == kind or any parent in parents { hierarchy.order_of(parent).has(ancestor) }
  }

  claim every i, child in order, j, parent in order {
    if hierarchy.parents_of(child).has(parent) { i < j }
  }

  names = hierarchy.kinds.keys()
  kinds = hierarchy.kinds.values()
  id = hierarchy.kinds.position(kind) else return
  found = kinds[id]
  prove has_no_repeats(names)
  prove is_in_order(kinds, id, found)
  name_leads_to_id(hierarchy, id)
  prove order == named(names, found.order) and parents == named(names, found.parents)
  naming_keeps_order(names, found.order, found.parents)
  prove every i, ancestor in found.order {
    hierarchy.has(order[i]) and keeps(order, hierarchy.order_of(order[i]))
  } by {
    name_leads_to_id(hierarchy, ancestor)
    naming_keeps_order(names, found.order, kinds[ancestor].order)
  }

  prove every i, ancestor in found.order, p, parent in found.parents {
    if kinds[parent].order.has(ancestor) { hierarchy.order_of(parents[p]).has(order[i]) }
  } by {
    name_leads_to_id(hierarchy, parent)
  }

  prove every i, child in order, j, parent in order {
    if hierarchy.parents_of(child).has(parent) { i < j }
  } by {
    child_leads_its_parent(hierarchy, child, parent)
  }
}

proof fn name_leads_to_id(hierarchy: Hierarchy, id: Id) {
  require 0 <= id < hierarchy.kinds.size

  spec names = hierarchy.kinds.keys()
  spec kind = hierarchy.kinds.values()[id]
  claim hierarchy.has(names[id]) and are_ids(names, kind.order) and are_ids(names, kind.parents)
  claim hierarchy.order_of(names[id]) == named(names, kind.order)
  claim hierarchy.parents_of(names[id]) == named(names, kind.parents)
}

proof fn child_leads_its_parent(hierarchy: Hierarchy, child: Text, parent: Text) {
  require hierarchy.parents_of(child).has(parent)

  spec order = hierarchy.order_of(child)
  claim order.size > 0 and order[0] == child and any i in 1..order.size { order[i] == parent }
}

// An order of names that satisfied the parents would give one of ids that does.
proof fn ids_satisfy_too(hierarchy: Hierarchy, order: [Text], parents: [Text], ids: [Id]) {
  require ids.size == parents.size,
    every i, id in ids { hierarchy.kinds.position(parents[i]) == id }

  spec numbers = numbered(hierarchy, order)
  claim if hierarchy.satisfies(order, parents) {
    keeps(numbers, ids) and every id in ids { keeps(numbers, hierarchy.kinds.values()[id].order) }
  }

  if not hierarchy.satisfies(order, parents) { return }
  numbering_keeps_order(hierarchy, order, ids)
}

spec fn numbered(hierarchy: Hierarchy, order: [Text]) -> [Id] {
  claim result.size == order.size
  claim every i, name in order { result[i] == (hierarchy.kinds.position(name) else -1) }

  order.map(name => hierarchy.kinds.position(name) else -1)
}

proof fn numbering_keeps_order(hierarchy: Hierarchy, order: [Text], ids: [Id]) {
  spec names = hierarchy.kinds.keys()

  require are_ids(names, ids), keeps(order, named(names, ids))

  claim keeps(numbered(hierarchy, order), ids)
}

proof fn names_follow_c3(hierarchy: Hierarchy, kind: Str) {
  require hierarchy.has(kind)

  spec order = hierarchy.order_of(kind)
  spec lists = hierarchy.lists_for(hierarchy.parents_of(kind))
  claim order.size > 0 and is_c3_merge(order[1..], lists)

  names = hierarchy.kinds.keys()
  kinds = hierarchy.kinds.values()
  id = hierarchy.kinds.position(kind) else return
  found = kinds[id]
  ids = id_lists(kinds, found.parents)

  naming_keeps_merge(names, found.order[1..], ids, lists)
}

spec fn are_named(names: [Text], ids: [List<Id>], lists: [List<Text>]) -> Bool {
  lists.size == ids.size
    and every i, list in ids { are_ids(names, list) and lists[i] == named(names, list) }
}

proof fn naming_keeps_merge(names: [Text], order: [Id], ids: [List<Id>], lists: [List<Text>]) {
  require has_no_repeats(names), are_named(names, ids, lists), is_c3_merge(order, ids)

  spec renamed = named(names, order)
  claim is_c3_merge(renamed, lists)

  prove are_ids(names, order)

  prove every at, item in renamed { is_first_choice(lists, renamed[..at], item) } by {
    prove renamed[..at] == named(names, order[..at])
    naming_keeps_choice(names, order[..at], order[at], ids, lists)
  }
}

proof fn naming_keeps_choice(
  names: [Text],
  placed: [Id],
  id: Id,
  ids: [List<Id>],
  lists: [List<Text>],
) {
  require has_no_repeats(names), are_named(names, ids, lists), are_ids(names, placed)
  require 0 <= id < names.size, is_first_choice(ids, placed, id)
  claim is_first_choice(lists, named(names, placed), names[id])

  prove every i, list in lists, at, other in list {
    if could_come_next(lists, named(names, placed), other) {
      could_come_next(ids, placed, ids[i][at])
    }
  } by {
    numbering_keeps_next(names, placed, ids[i][at], ids, lists)
  }
}

proof fn numbering_keeps_next(
  names: [Text],
  placed: [Id],
  id: Id,
  ids: [List<Id>],
  lists: [List<Text>],
) {
  require has_no_repeats(names), are_named(names, ids, lists), are_ids(names, placed)
  require 0 <= id < names.size, could_come_next(lists, named(names, placed), names[id])
  claim could_come_next(ids, placed, id)
}

proof fn parent_is_older(hierarchy: Hierarchy, kind: Str, parent: Text) {
  require hierarchy.parents_of(kind).has(parent)
  claim hierarchy.kinds.position(kind) is some(id)
    and hierarchy.kinds.position(parent) is some(parent_id)
    and parent_id < id
}
