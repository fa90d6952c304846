// The terms and lemmas that the proofs about clashes use, mostly in terms of ids.

part of lineage

spec fn is_cycle(cycle: [Declaration]) -> Bool {
  cycle.size > 0
    and cycle[cycle.size - 1].parents.has(cycle[0].kind)
    and every i in 1..cycle.size { cycle[i - 1].parents.has(cycle[i].kind) }
}

spec fn name_of(names: [Text], id: Id) -> Text { names.get(id) else "" }

spec fn is_between_kinds(kinds: [Kind], link: Link) -> Bool {
  0 <= link.source < kinds.size and 0 <= link.first < kinds.size and 0 <= link.second < kinds.size
}

// The declaration of the link's source asks for it outright.
spec fn is_stated(kinds: [Kind], link: Link) -> Bool {
  0 <= link.source < kinds.size
    and ((link.first == link.source and kinds[link.source].parents.has(link.second))
      or is_before(kinds[link.source].parents, link.first, link.second))
}

// The source's order has the link, and no parent's does.
spec fn is_chosen(kinds: [Kind], link: Link) -> Bool {
  is_kept(kinds, link)
    and not any parent in kinds[link.source].parents { has_both(kinds, parent, link) }
}

spec fn has_both(kinds: [Kind], id: Id, link: Link) -> Bool {
  0 <= id < kinds.size and kinds[id].order.has(link.first) and kinds[id].order.has(link.second)
}

// The source's order has the link.
spec fn is_kept(kinds: [Kind], link: Link) -> Bool {
  0 <= link.source < kinds.size and is_before(kinds[link.source].order, link.first, link.second)
}

// The source is responsible for the link, so there's no tracing it any further.
spec fn is_origin(kinds: [Kind], link: Link) -> Bool {
  is_between_kinds(kinds, link)
    and (is_stated(kinds, link) or (is_chosen(kinds, link) and has_no_chain(kinds, link)))
}

// The link is that of a kind in the order, and if that's among the first `done`, it's an origin.
spec fn is_traced(kinds: [Kind], order: [Id], done: Int, link: Link) -> Bool {
  is_kept(kinds, link) and any at, source in order {
    source == link.source and (at >= done or is_origin(kinds, link))
  }
}

// This kind is the link's origin, or the link is in the order of one of its parents.
spec fn is_passed_up(kinds: [Kind], id: Id, link: Link) -> Bool {
  0 <= id < kinds.size
    and is_kept(kinds, link)
    and if link.source == id { is_origin(kinds, link) } else { kinds[id].parents.has(link.source) }
}

proof fn stated_order_is_kept(kinds: [Kind], link: Link) {
  require all_are_in_order(kinds), 0 <= link.source < kinds.size
  require is_before([link.source] + kinds[link.source].parents, link.first, link.second)
  claim is_kept(kinds, link) and is_origin(kinds, link)
}

proof fn parents_come_later(kinds: [Kind], id: Id, done: Int, link: Link) {
  require all_are_in_order(kinds), 0 <= id < kinds.size

  spec order = kinds[id].order

  require 0 <= done < order.size, is_passed_up(kinds, order[done], link)

  claim is_traced(kinds, order, done + 1, link)

  kind = order[done]
  prove is_in_order(kinds, id, kinds[id]) and is_in_order(kinds, kind, kinds[kind])
}

proof fn naming_keeps_demand(hierarchy: Hierarchy, link: Link, demand: Demand) {
  spec names = hierarchy.kinds.keys()
  spec kinds = hierarchy.kinds.values()

  require is_origin(kinds, link)
  require demand.declaration.kind == names[link.source],
    hierarchy.has_declaration(demand.declaration)
  require demand.first == names[link.first], demand.second == names[link.second]

  claim hierarchy.bears_out(demand)

  kind = kinds[link.source]
  parents = demand.declaration.parents
  name_leads_to_id(hierarchy, link.source)
  prove has_no_repeats(names) and is_in_order(kinds, link.source, kind)
  prove parents.has(demand.first) == kind.parents.has(link.first)
  prove parents.has(demand.second) == kind.parents.has(link.second)
  if demand.reason() == :merged {
    prove not is_stated(kinds, link)
    naming_makes_no_chain(hierarchy, link)
    prove is_before(hierarchy.order_of(names[link.source]), demand.first, demand.second)
    prove every p, parent in parents {
      not (hierarchy.order_of(parent).has(demand.first)
        and hierarchy.order_of(parent).has(demand.second))
    } by {
      name_leads_to_id(hierarchy, kind.parents[p])
    }
  } else if demand.reason() == :listed {
    prove is_before(kind.parents, link.first, link.second)
  }
}
