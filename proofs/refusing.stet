// Shows that if a refusal is true, then no Hierarchy at all has the declarations that it names.

part of lineage

proof fn refused_batch_is_impossible(earlier: Hierarchy, batch: [Declaration], refusal: Refusal) {
  require earlier.justifies_refusing(batch, refusal)
  claim not earlier.could_take(batch)

  if not earlier.are_new(batch) { return }
  prove every whole: Hierarchy { not whole.is_union_of(earlier, batch) } by {
    no_union_when_refused(earlier, batch, refusal, whole)
  }
}

proof fn no_union_when_refused(
  earlier: Hierarchy,
  batch: [Declaration],
  refusal: Refusal,
  whole: Hierarchy,
) {
  require earlier.justifies_refusing(batch, refusal), earlier.are_new(batch)
  claim not whole.is_union_of(earlier, batch)

  if not whole.is_union_of(earlier, batch) { return }
  if refusal is :unknown_parent(refused, parent) { parent_is_older(whole, refused.kind, parent) }
  if refusal is :repeated_parent(refused, _) { names_are_in_order(whole, refused.kind) }
  if refusal is :clash(clash) {
    if clash.is_cycle_in(batch) {
      parents_get_older(whole, clash.demands, clash.demands.size - 1)
    }

    prove every partial: Hierarchy {
      if partial.lies_between(earlier, batch) { not partial.has_conflict(clash) }
    } by {
      conflict_is_final(partial, clash, whole)
    }
  }
}

proof fn parents_get_older(whole: Hierarchy, demands: [Demand], last: Int) {
  require 0 <= last < demands.size, are_joined(demands)
  require every demand in demands { whole.parents_of(demand.first).has(demand.second) }
  claim whole.kinds.position(demands[0].first) is some(child)
    and whole.kinds.position(demands[last].second) is some(ancestor)
    and ancestor < child

  parent_is_older(whole, demands[last].first, demands[last].second)
  if last > 0 { parents_get_older(whole, demands, last - 1) }
}

// Whatever else is declared, and in whatever order, the refused kind can't be.
proof fn conflict_is_final(partial: Hierarchy, clash: Clash, whole: Hierarchy) {
  require whole.includes(partial)
  claim not (partial.has_conflict(clash) and whole.has_declaration(clash.refused))

  if not (partial.has_conflict(clash) and whole.has_declaration(clash.refused)) { return }
  order = whole.order_of(clash.refused.kind)
  names_are_in_order(whole, clash.refused.kind)
  prove every demand in clash.demands { is_before(order, demand.first, demand.second) } by {
    order_meets_demand(partial, whole, clash.refused, demand)
  }

  met_demands_go_forward(order, clash.demands, clash.demands.size - 1)
}

proof fn order_meets_demand(
  partial: Hierarchy,
  whole: Hierarchy,
  refused: Declaration,
  demand: Demand,
) {
  require whole.includes(partial),
    whole.has_declaration(refused),
    partial.is_bound_by(refused, demand)

  spec order = whole.order_of(refused.kind)
  claim is_before(order, demand.first, demand.second)

  maker = demand.declaration
  names_are_in_order(whole, refused.kind)
  prove every parent in refused.parents {
    if partial.order_of(parent).has(maker.kind) { order.has(maker.kind) }
  } by {
    same_declarations_same_order(partial, whole, parent)
  }

  maker_meets_demand(partial, whole, demand)
  prove keeps(order, whole.order_of(maker.kind))
}

proof fn maker_meets_demand(partial: Hierarchy, whole: Hierarchy, demand: Demand) {
  require whole.includes(partial),
    whole.has_declaration(demand.declaration),
    partial.bears_out(demand)

  spec kind = demand.declaration.kind
  claim is_before(whole.order_of(kind), demand.first, demand.second)

  if demand.reason() == :merged { same_declarations_same_order(partial, whole, kind) }
  if demand.reason() == :listed { names_are_in_order(whole, kind) }
}

proof fn met_demands_go_forward(order: [Text], demands: [Demand], last: Int) {
  require has_no_repeats(order), 0 <= last < demands.size
  require are_joined(demands)
  require every demand in demands { is_before(order, demand.first, demand.second) }
  claim is_before(order, demands[0].first, demands[last].second)

  if last > 0 { met_demands_go_forward(order, demands, last - 1) }
}
