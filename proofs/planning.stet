// The lemma that the proof of a plan's order uses.

part of lineage

// `added` is the handlers of the order's last kind, and `steps` is those of the kinds before it.
proof fn Handlers.lines_up_one_more(
  self,
  steps: [Step<Handler>],
  order: [Text],
  role: Role,
  added: [Step<Handler>],
) {
  require order.size > 0, has_no_repeats(order)

  spec earlier = order[..order.size - 1]
  spec last = order[order.size - 1]

  require @is_lined_up(steps, earlier, role), identical(added, @added_to(last, role))
  require every step in added { step.kind == last }

  claim @is_lined_up(steps + added, order, role)

  // The two lists have no kind in common, so each kind's handlers are all in one of them.
  proof {
    prove every step in steps { step.kind != last }
    prove identical((steps + added).filter(step => step.kind == last), added)
    prove every kind in earlier { added.filter(step => step.kind == kind).size == 0 }
  }
}
