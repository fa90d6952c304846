// Orders a mix, which is the list of kinds of a value that has several at once.

part of lineage

// Why a mix has no order. In a clash, the demands form a ring, as they do in a Clash. Each is made
// by the declaration of one of the mix's kinds or their ancestors.
pub type MixRefusal = unknown_kind(kind: Text) | clash(mix: List<Text>, demands: List<Demand>)

MixRefusal is Shown {
  fn text(self) -> Text {
    match self {
      :unknown_kind(kind) => "{UnknownKind { kind }}"
      :clash(mix, demands) =>
        "can't mix {mix.join(", ")}: {demands.map(demand => "{demand}").join("; ")}"
    }
  }
}

// Returns each of the kinds and their ancestors once, from most specific to least. The first kind
// comes with its ancestors, then the second, and so on, except that a kind waits for any that a
// listed kind's order puts before it. So a shared ancestor comes after all that inherit from it.
pub fn Hierarchy.mixed_order(self, mix: [Text]) -> List<Text> fails MixRefusal {
  ids = @find_kinds(mix)

  // Unlike a list of parents, the mix itself isn't merged in. That would only matter if it listed
  // a kind and one of its ancestors, and then the kind's own order says where the ancestor goes.
  match c3.merge(ids.map(id => copy @kinds.value_at(id).order)) {
    :merged(order) => @names(order)
    :stuck(ring) => fail :clash(mix, @explain_mix(ids, ring))
  }
}

fn Hierarchy.find_kinds(self, mix: [Text]) -> List<Id> fails MixRefusal {
  var ids = List<Id>()
  for kind in mix {
    id = @kinds.position(kind) else fail :unknown_kind(kind)
    ids.push(id)
  }

  ids
}

// The sources of the ring's links are positions in `ids`.
fn Hierarchy.explain_mix(self, ids: [Id], ring: [Link]) -> List<Demand> {
  var demands = List<Demand>()
  for link in ring { demands.append(@demands_in_order(ids[link.source], link)) }
  demands
}
