// Rules that compare several calls, or that a user's proof may cite. They're never compiled.

part of lineage

// A kind's order depends only on declarations, and not on when or how they were made.
pub proof fn same_declarations_same_order(smaller: Hierarchy, larger: Hierarchy, kind: Str) {
  require larger.includes(smaller), smaller.has(kind)
  decreases smaller.kinds.position(kind) else 0
  claim smaller.order_of(kind) == larger.order_of(kind)

  parents = smaller.parents_of(kind)

  // By induction, the parents' orders are the same.
  prove every parent in parents { smaller.order_of(parent) == larger.order_of(parent) } by {
    // The prover can find this itself, but it's why the induction ends.
    parent_is_older(smaller, kind, parent)
    same_declarations_same_order(smaller, larger, parent)
  }

  // So both orders are C3's merge of the same lists, and there's only one of those.
  prove smaller.lists_for(parents) == larger.lists_for(parents)
  names_follow_c3(smaller, kind)
  names_follow_c3(larger, kind)  // This stays so that both halves of the argument show.
  c3.only_one_merge(
    smaller.lists_for(parents),
    smaller.order_of(kind)[1..],
    larger.order_of(kind)[1..],
  )
}

// Leaving out a repeat changes neither a mix's order nor whether it's refused.
pub proof fn Hierarchy.repeat_same_order(self, mix: [Text], repeat: Int) {
  spec shorter = mix.without(repeat)

  require 0 <= repeat < mix.size, mix[..repeat].has(mix[repeat])

  claim (@mixed_order(mix) fails _) == (@mixed_order(shorter) fails _)
  claim if @mixed_order(mix) returns order { @mixed_order(shorter) == order }

  repeat_same_precedence(self, mix, repeat)
  same_kinds_same_refusal(self, mix, shorter)
  same_kinds_same_refusal(self, shorter, mix)
  if @mixed_order(mix) returns a and @mixed_order(shorter) returns b {
    c3.only_one_merge(@orders_of(@by_precedence(mix)), a, b)
  }
}

// A list with no repeats, and no kind before its own descendant, stays as it is.
pub proof fn Hierarchy.descendants_first_stay(self, mix: [Text]) {
  require every j, later in mix, i in 0..j { mix[i] != later and not @order_of(later).has(mix[i]) }
  claim @by_precedence(mix) == mix

  if mix.size > 0 { @descendants_first_stay(mix[..mix.size - 1]) }
}

// A mix of one kind gets just that kind's plan.
pub proof fn Handlers.one_kind_same_plan(self, kinds: Hierarchy, kind: Text) {
  require kinds.has(kind)
  claim identical(@mixed_plan(kinds, [kind]), @plan(kinds, kind))
}

// Leaving a repeat out of a mix doesn't change its plan.
pub proof fn Handlers.repeat_same_plan(self, kinds: Hierarchy, mix: [Text], repeat: Int) {
  require 0 <= repeat < mix.size, mix[..repeat].has(mix[repeat])
  claim if @mixed_plan(kinds, mix) returns plan {
    identical(@mixed_plan(kinds, mix.without(repeat)), plan)
  }

  kinds.repeat_same_order(mix, repeat)
}

// A kind's list depends only on the handlers that are there, and not on any that were removed or
// refused.
pub proof fn Handlers.same_entries_same_list(
  self,
  other: Handlers<Handler>,
  kind: Str,
  role: Role,
) {
  require identical(@entries(kind, role), other.entries(kind, role))
  claim identical(@added_to(kind, role), other.added_to(kind, role))

  @ranking_is_best(kind, role)
  other.ranking_is_best(kind, role)
  lineups.only_one_best_order(
    tags_of(@entries(kind, role)),
    @ranking(kind, role),
    other.ranking(kind, role),
  )
}
