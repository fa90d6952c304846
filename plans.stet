// Puts the handlers that apply to a kind, or to a mix, in calling order.

part of lineage

// What to call for a value of one kind. Each list is in calling order.
pub data Plan<Handler: Owned + Copy> {
  // Outermost first, which is the most specific. The last one wraps everything below.
  wrappers: List<Step<Handler>>,
  // From most specific to least.
  before: List<Step<Handler>>,
  // From most specific to least. Only the first is called, and each may fall back on the next.
  main: List<Step<Handler>>,
  // From least specific to most.
  after: List<Step<Handler>>,
}

// Returns copies of the handlers that apply to a value of this kind.
pub fn Handlers.plan(self, kinds: Hierarchy, kind: Str) -> Plan<Handler> fails UnknownKind {
  claim fails == not kinds.has(kind)
  claim if succeeds { @follows(result, kinds.order_of(kind)) }

  @plan_along(kinds.order(kind))
}

// Returns copies of the handlers that apply to a value that has all of these kinds at once. They
// follow `mixed_order`, in which an earlier kind goes first unless it has to wait. It waits for its
// own descendants, and for whatever a listed kind's order puts before it.
pub fn Handlers.mixed_plan(self, kinds: Hierarchy, mix: [Text]) -> Plan<Handler> fails MixRefusal {
  claim fails == (kinds.mixed_order(mix) fails _)
  claim if fails refusal { kinds.justifies_for_mix(refusal, mix) }
  claim if succeeds { @follows(result, kinds.mixed_order(mix)) }

  @plan_along(kinds.mixed_order(mix))
}

fn Handlers.plan_along(self, order: [Text]) -> Plan<Handler> {
  claim if has_no_repeats(order) { @follows(result, order) }

  var after = @along(order, :after)
  after.reverse()
  Plan {
    wrappers: @along(order, :wrapper),
    before: @along(order, :before),
    main: @along(order, :main),
    after,
  }
}

fn Handlers.along(self, order: [Text], role: Role) -> List<Step<Handler>> {
  claim if has_no_repeats(order) { @is_lined_up(result, order, role) }

  var steps = List<Step<Handler>>()
  for done, kind in order {
    // The steps so far are those of the kinds so far.
    invariant if has_no_repeats(order) { @is_lined_up(steps, order[..done], role) }

    added = @added_to(kind, role)

    // Without this, the proof takes a long search, which fails for some types of handler.
    proof if has_no_repeats(order) { @lines_up_one_more(steps, order[..=done], role, added) }
    steps.append(added)
  }

  steps
}

// The claims above are written in terms of these definitions, which are never compiled.

// The plan's lists follow the order, and its after handlers go the opposite way.
pub spec fn Handlers.follows(self, plan: Plan<Handler>, order: [Text]) -> Bool {
  @is_lined_up(plan.wrappers, order, :wrapper)
    and @is_lined_up(plan.before, order, :before)
    and @is_lined_up(plan.main, order, :main)
    and @is_lined_up(plan.after.reversed(), order, :after)
}

// Each kind in the order has just the handlers that were added to it, no other kind has any, and a
// more specific kind's are never behind a less specific one's.
pub spec fn Handlers.is_lined_up(self, steps: [Step<Handler>], order: [Text], role: Role) -> Bool {
  (every kind in order {
    identical(steps.filter(step => step.kind == kind), @added_to(kind, role))
  })
    and (every step in steps { order.has(step.kind) })
    and every i, later in steps, j in 0..i, a, first in order, b in 0..a {
      not (steps[j].kind == first and later.kind == order[b])
    }
}
