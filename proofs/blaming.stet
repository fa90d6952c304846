// The terms and lemmas that the proofs about clashes use, mostly in terms of ids.

part of lineage

spec fn is_cycle(cycle: [Declaration]) -> Bool {
  cycle.size > 0
    and cycle[cycle.size - 1].parents.has(cycle[0].kind)
    and every i in 1..cycle.size { cycle[i - 1].parents.has(cycle[i].kind) }
}

spec fn name_of(names: [Text], id: Id) -> Text { names.get(id) else "" }

spec fn is_between_kinds(kinds: [Kind], link: Link) -> Bool {
  0 <= link.source < kinds.size and 0 <= link.first < kinds.size and 0 <= link.second < kinds.size
}

// The declaration of the link's source asks for it outright.
spec fn is_stated(kinds: [Kind], link: Link) -> Bool {
  0 <= link.source < kinds.size
    and ((link.first == link.source and kinds[link.source].parents.has(link.second))
      or is_before(kinds[link.source].parents, link.first, link.second))
}

// The source's order has the link, and no parent's does.
spec fn is_chosen(kinds: [Kind], link: Link) -> Bool {
  0 <= link.source < kinds.size
    and is_before(kinds[link.source].order, link.first, link.second)
    and not any parent in kinds[link.source].parents { has_both(kinds, parent, link) }
}

spec fn has_both(kinds: [Kind], id: Id, link: Link) -> Bool {
  0 <= id < kinds.size and kinds[id].order.has(link.first) and kinds[id].order.has(link.second)
}

proof fn most_general_chose(kinds: [Kind], id: Id, link: Link) {
  require all_are_in_order(kinds), 0 <= id < kinds.size

  spec order = kinds[id].order

  require is_before(order, link.first, link.second), has_both(kinds, link.source, link)
  require any at, source in order {
    source == link.source
      and every later in at + 1..order.size { not has_both(kinds, order[later], link) }
  }

  claim is_chosen(kinds, link)

  prove keeps(order, kinds[link.source].order)
}

proof fn naming_keeps_demand(hierarchy: Hierarchy, link: Link, demand: Demand) {
  spec names = hierarchy.kinds.keys()
  spec kinds = hierarchy.kinds.values()

  require is_between_kinds(kinds, link),
    is_stated(kinds, link) or (is_chosen(kinds, link) and has_no_chain(kinds, link))
  require demand.declaration.kind == names[link.source],
    hierarchy.has_declaration(demand.declaration)
  require demand.first == names[link.first], demand.second == names[link.second]

  claim hierarchy.bears_out(demand)

  kind = kinds[link.source]
  parents = demand.declaration.parents
  name_leads_to_id(hierarchy, link.source)
  prove has_no_repeats(names) and is_in_order(kinds, link.source, kind)
  prove parents.has(demand.first) == kind.parents.has(link.first)
  prove parents.has(demand.second) == kind.parents.has(link.second)
  if demand.reason() == :merged {
    prove not is_stated(kinds, link)
    naming_makes_no_chain(hierarchy, link)
    prove is_before(hierarchy.order_of(names[link.source]), demand.first, demand.second)
    prove every p, parent in parents {
      not (hierarchy.order_of(parent).has(demand.first)
        and hierarchy.order_of(parent).has(demand.second))
    } by {
      name_leads_to_id(hierarchy, kind.parents[p])
    }
  } else if demand.reason() == :listed {
    prove is_before(kind.parents, link.first, link.second)
  }
}
