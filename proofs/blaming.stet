// The terms and lemmas that the proofs about clashes use, mostly in terms of ids.

part of lineage

spec fn is_cycle(cycle: [Declaration]) -> Bool {
  cycle.size > 0
    and cycle[cycle.size - 1].parents.has(cycle[0].kind)
    and every i in 1..cycle.size { cycle[i - 1].parents.has(cycle[i].kind) }
}

spec fn name_of(names: [Text], id: Id) -> Text { names.get(id) else "" }

// The demand is really made, by the refused declaration if there's one, or else by that of one of
// the kinds in `ids` or their ancestors.
spec fn Hierarchy.is_to_blame(self, demand: Demand, ids: [Id], refused: Declaration?) -> Bool {
  if refused is some(declaration) { return @is_bound_by(declaration, demand) }
  any kind in named(@kinds.keys(), ids) { @inherits_demand(kind, demand) }
}

spec fn is_between_kinds(kinds: [Kind], edge: KindEdge) -> Bool {
  0 <= edge.kind < kinds.size and 0 <= edge.first < kinds.size and 0 <= edge.second < kinds.size
}

// The declaration of the edge's kind asks for it outright.
spec fn is_stated(kinds: [Kind], edge: KindEdge) -> Bool {
  0 <= edge.kind < kinds.size
    and ((edge.first == edge.kind and kinds[edge.kind].parents.has(edge.second))
      or is_before(kinds[edge.kind].parents, edge.first, edge.second))
}

// The edge is in its kind's order, and in no parent's.
spec fn is_chosen(kinds: [Kind], edge: KindEdge) -> Bool {
  is_kept(kinds, edge)
    and not any parent in kinds[edge.kind].parents { has_both(kinds, parent, edge) }
}

spec fn has_both(kinds: [Kind], id: Id, edge: KindEdge) -> Bool {
  0 <= id < kinds.size and kinds[id].order.has(edge.first) and kinds[id].order.has(edge.second)
}

// The edge is in its kind's order.
spec fn is_kept(kinds: [Kind], edge: KindEdge) -> Bool {
  0 <= edge.kind < kinds.size and is_before(kinds[edge.kind].order, edge.first, edge.second)
}

// The edge's kind is responsible for it, so there's no tracing it any further.
spec fn is_origin(kinds: [Kind], edge: KindEdge) -> Bool {
  is_between_kinds(kinds, edge)
    and (is_stated(kinds, edge) or (is_chosen(kinds, edge) and has_no_chain(kinds, edge)))
}

// The edge is that of a kind in the order, and if that's among the first `done`, it's an origin.
spec fn is_traced(kinds: [Kind], order: [Id], done: Int, edge: KindEdge) -> Bool {
  is_kept(kinds, edge)
    and any at, id in order { id == edge.kind and (at >= done or is_origin(kinds, edge)) }
}

// This kind is the edge's origin, or the edge is in the order of one of its parents.
spec fn is_passed_up(kinds: [Kind], id: Id, edge: KindEdge) -> Bool {
  0 <= id < kinds.size
    and is_kept(kinds, edge)
    and if edge.kind == id { is_origin(kinds, edge) } else { kinds[id].parents.has(edge.kind) }
}

proof fn stated_order_is_kept(kinds: [Kind], edge: KindEdge) {
  require all_are_in_order(kinds), 0 <= edge.kind < kinds.size
  require is_before([edge.kind] + kinds[edge.kind].parents, edge.first, edge.second)
  claim is_kept(kinds, edge) and is_origin(kinds, edge)
}

proof fn parents_come_later(kinds: [Kind], id: Id, done: Int, edge: KindEdge) {
  require all_are_in_order(kinds), 0 <= id < kinds.size

  spec order = kinds[id].order

  require 0 <= done < order.size, is_passed_up(kinds, order[done], edge)

  claim is_traced(kinds, order, done + 1, edge)

  kind = order[done]
  prove is_in_order(kinds, id, kinds[id]) and is_in_order(kinds, kind, kinds[kind])
}

proof fn naming_keeps_demand(hierarchy: Hierarchy, edge: KindEdge, demand: Demand) {
  spec names = hierarchy.kinds.keys()
  spec kinds = hierarchy.kinds.values()

  require is_origin(kinds, edge)
  require demand.declaration.kind == names[edge.kind], hierarchy.has_declaration(demand.declaration)
  require demand.first == names[edge.first], demand.second == names[edge.second]

  claim hierarchy.bears_out(demand)

  kind = kinds[edge.kind]
  parents = demand.declaration.parents
  name_leads_to_id(hierarchy, edge.kind)
  prove has_no_repeats(names) and is_in_order(kinds, edge.kind, kind)
  prove parents.has(demand.first) == kind.parents.has(edge.first)
  prove parents.has(demand.second) == kind.parents.has(edge.second)
  if demand.reason() == :merged {
    prove not is_stated(kinds, edge)
    naming_makes_no_chain(hierarchy, edge)
    prove is_before(hierarchy.order_of(names[edge.kind]), demand.first, demand.second)
    prove every p, parent in parents {
      not (hierarchy.order_of(parent).has(demand.first)
        and hierarchy.order_of(parent).has(demand.second))
    } by {
      name_leads_to_id(hierarchy, kind.parents[p])
    }
  } else if demand.reason() == :listed {
    prove is_before(kind.parents, edge.first, edge.second)
  }
}
