// Shows that an order is only put down to C3 if no chain of declarations and of parents' orders
// asks for it.
//
// The search finds all that leads to `second`. If `first` isn't among that, then nothing leads from
// outside that set into it, so no chain can.

part of lineage

spec fn is_place(lists: [List<Id>], place: Place) -> Bool {
  0 <= place.list < lists.size
    and 0 <= place.at < lists[place.list].size
    and lists[place.list][place.at] == place.id
}

spec fn is_reached(onward: Map<Id, ListEdge>, goal: Id, id: Id) -> Bool {
  id == goal or onward.has(id)
}

// The list's first `count` items each have a step to take.
spec fn are_reached(onward: Map<Id, ListEdge>, list: [Id], count: Int) -> Bool {
  0 <= count <= list.size and every at in 0..count { onward.has(list[at]) }
}

spec fn are_searched(onward: Map<Id, ListEdge>, lists: [List<Id>], searched: [Int]) -> Bool {
  searched.size == lists.size and every i, list in lists { are_reached(onward, list, searched[i]) }
}

spec fn are_steps_toward(onward: Map<Id, ListEdge>, lists: [List<Id>], goal: Id) -> Bool {
  every id, edge in onward {
    edge.first == id
      and edge.is_in(lists)
      and is_reached(onward, goal, edge.second)
      and (edge.second == goal
        or id == goal
        or when_reached(onward, goal, edge.second) < when_reached(onward, goal, id))
  }
}

// Each step leads to a kind that the search reached earlier, which is why following them ends.
spec fn when_reached(onward: Map<Id, ListEdge>, goal: Id, id: Id) -> Int {
  if id == goal { 0 } else { 1 + (onward.position(id) else onward.size) }
}

spec fn count_unreached(onward: Map<Id, ListEdge>, places: [Place]) -> Int {
  places.count(place => not onward.has(place.id))
}

// Some kinds. Unlike a plain List, it has no limit on its size for a proof to meet.
spec data Region { ids: List<Id> }

spec fn no_edge_enters(inside: Region, list: [Id]) -> Bool {
  every j in 0..list.size, i in 0..j {
    if inside.ids.has(list[j]) { inside.ids.has(list[i]) }
  }
}

spec fn is_cut_off(lists: [List<Id>], start: Id, goal: Id) -> Bool {
  any inside: Region {
    inside.ids.has(goal)
      and not inside.ids.has(start)
      and every list in lists { no_edge_enters(inside, list) }
  }
}

spec fn no_demand_enters(inside: Region, id: Id, parents: [Id]) -> Bool {
  every j, parent in parents {
    if inside.ids.has(parent) {
      inside.ids.has(id) and every i in 0..j { inside.ids.has(parents[i]) }
    }
  }
}

spec fn separates(inside: Region, kinds: [Kind], edge: KindEdge) -> Bool {
  0 <= edge.kind < kinds.size
    and inside.ids.has(edge.second)
    and not inside.ids.has(edge.first)
    and (every id in kinds[edge.kind].order {
      0 <= id < kinds.size and no_demand_enters(inside, id, kinds[id].parents)
    })
    and every parent in kinds[edge.kind].parents {
      0 <= parent < kinds.size and no_edge_enters(inside, kinds[parent].order)
    }
}

spec fn has_no_chain(kinds: [Kind], edge: KindEdge) -> Bool {
  any inside: Region { separates(inside, kinds, edge) }
}

proof fn unreached_is_cut_off(lists: [List<Id>], onward: Map<Id, ListEdge>, start: Id, goal: Id) {
  require every list in lists, at, id in list {
    if is_reached(onward, goal, id) { are_reached(onward, list, at) }
  }

  claim is_reached(onward, goal, start) or is_cut_off(lists, start, goal)

  inside = Region { ids: onward.keys() + [goal] }
  prove every id: Id { inside.ids.has(id) == is_reached(onward, goal, id) }
  if not is_reached(onward, goal, start) { region_cuts_off(inside, lists, start, goal) }
}

proof fn region_cuts_off(inside: Region, lists: [List<Id>], start: Id, goal: Id) {
  require inside.ids.has(goal),
    not inside.ids.has(start),
    every list in lists { no_edge_enters(inside, list) }
  claim is_cut_off(lists, start, goal)
}

// `lists` is what the declaration of the edge's kind says, and then each of its parents' orders.
proof fn no_path_means_chosen(kinds: [Kind], lists: [List<Id>], edge: KindEdge) {
  require all_are_in_order(kinds), is_kept(kinds, edge)

  spec parents = kinds[edge.kind].parents

  require lists.size == parents.size + 1, lists[0] == [edge.kind] + parents
  require every i, parent in parents { lists[i + 1] == kinds[parent].order }
  require is_cut_off(lists, edge.first, edge.second)

  claim is_chosen(kinds, edge) and has_no_chain(kinds, edge)

  prove every inside: Region {
    if inside.ids.has(edge.second)
        and not inside.ids.has(edge.first)
        and every list in lists { no_edge_enters(inside, list) } {
      separates(inside, kinds, edge) and is_chosen(kinds, edge)
    }
  } by {
    parents_are_enough(kinds, inside, edge)
  }
}

// A parent's order has all that its own and its ancestors' declarations ask for.
proof fn parents_are_enough(kinds: [Kind], inside: Region, edge: KindEdge) {
  require all_are_in_order(kinds), is_kept(kinds, edge)

  spec kind = kinds[edge.kind]

  require inside.ids.has(edge.second), not inside.ids.has(edge.first)
  require no_edge_enters(inside, [edge.kind] + kind.parents)
  require every parent in kind.parents { no_edge_enters(inside, kinds[parent].order) }

  claim separates(inside, kinds, edge) and is_chosen(kinds, edge)

  prove is_in_order(kinds, edge.kind, kind)
  prove no_demand_enters(inside, edge.kind, kind.parents)
  prove every parent in kind.parents, id in kinds[parent].order {
    no_demand_enters(inside, id, kinds[id].parents)
  } by {
    order_has_demands(kinds, inside, parent, id)
  }
}

proof fn order_has_demands(kinds: [Kind], inside: Region, descendant: Id, id: Id) {
  require all_are_in_order(kinds), 0 <= descendant < kinds.size, kinds[descendant].order.has(id)
  require no_edge_enters(inside, kinds[descendant].order)
  claim 0 <= id < kinds.size and no_demand_enters(inside, id, kinds[id].parents)

  prove keeps(kinds[descendant].order, kinds[id].order)
}

proof fn naming_makes_no_chain(hierarchy: Hierarchy, edge: KindEdge) {
  spec names = hierarchy.kinds.keys()
  spec kinds = hierarchy.kinds.values()

  require is_between_kinds(kinds, edge), has_no_chain(kinds, edge)

  claim every chain: List<Text> {
    not (chain.first() == names[edge.first]
      and chain.last() == names[edge.second]
      and hierarchy.must_keep_chain(names[edge.kind], chain))
  }

  prove every inside: Region, chain: List<Text> {
    if separates(inside, kinds, edge)
        and chain.last() == names[edge.second]
        and hierarchy.must_keep_chain(names[edge.kind], chain) {
      chain.first() != names[edge.first]
    }
  } by {
    chain_stays_inside(hierarchy, inside, edge, chain, 0)
  }
}

proof fn chain_stays_inside(
  hierarchy: Hierarchy,
  inside: Region,
  edge: KindEdge,
  chain: [Text],
  at: Int,
) {
  spec names = hierarchy.kinds.keys()
  spec kinds = hierarchy.kinds.values()

  require is_between_kinds(kinds, edge), separates(inside, kinds, edge)
  require 0 <= at < chain.size, chain.last() == names[edge.second]
  require hierarchy.must_keep_chain(names[edge.kind], chain)
  decreases chain.size - at

  claim hierarchy.kinds.position(chain[at]) is some(id) and inside.ids.has(id)

  if at == chain.size - 1 { return }
  chain_stays_inside(hierarchy, inside, edge, chain, at + 1)
  name_leads_to_id(hierarchy, edge.kind)
  prove every ancestor in kinds[edge.kind].order {
    if hierarchy.asks_for(names[ancestor], chain[at], chain[at + 1]) {
      hierarchy.kinds.position(chain[at]) is some(id) and inside.ids.has(id)
    }
  } by {
    name_leads_to_id(hierarchy, ancestor)
  }

  prove every parent in kinds[edge.kind].parents {
    if is_before(hierarchy.order_of(names[parent]), chain[at], chain[at + 1]) {
      hierarchy.kinds.position(chain[at]) is some(id) and inside.ids.has(id)
    }
  } by {
    name_leads_to_id(hierarchy, parent)
  }
}
