// Orders a mix, which is the list of kinds of a value that has several at once.

part of lineage

// Why a mix has no order. In a clash, the demands form a ring, as they do in a Clash. Each is made
// by the declaration of one of the mix's kinds or their ancestors.
pub type MixRefusal = unknown_kind(kind: Text) | clash(mix: List<Text>, demands: List<Demand>)

MixRefusal is Shown {
  fn text(self) -> Text {
    match self {
      :unknown_kind(kind) => "{UnknownKind { kind }}"
      :clash(mix, demands) => "can't mix {mix.join(", ")}: {ring_text(demands)}"
    }
  }
}

// Returns each of the kinds and their ancestors once, from most specific to least. The first kind
// comes with its ancestors, then the second, and so on, except that a kind waits for any that a
// listed kind's order puts before it. So a shared ancestor comes after all that inherit from it.
// A kind that's listed after its own ancestor counts as listed just before it.
pub fn Hierarchy.mixed_order(self, mix: [Text]) -> List<Text> fails MixRefusal {
  spec orders = @orders_of(@by_precedence(mix))

  claim if succeeds { mix.all(kind => @has(kind)) and is_c3_merge(result, orders) }
  claim if mix.size == 1 and @has(mix[0]) { succeeds and result == @order_of(mix[0]) }

  // No kind in the order is ever overridden by its own parent, or has its own order reversed.
  claim if succeeds {
    every i, child in result, j, parent in result {
      if @parents_of(child).has(parent) { i < j }
    }
  }

  claim if succeeds {
    every kind in result { @has(kind) and keeps(result, @order_of(kind)) }
  }

  // A kind that's related to none of the others comes, with all its ancestors, before whatever only
  // later ones bring.
  claim if succeeds {
    every i in 0..orders.size {
      if is_unshared(orders, i) { goes_in_turn(result, orders, i) }
    }
  }

  // Listing descendants of the first kind doesn't let an unrelated kind override it.
  claim if succeeds and @family_stands_apart(mix) { @has_family_first(result, mix) }

  claim if fails refusal { @justifies_for_mix(refusal, mix) }

  // Declared kinds are only refused if no order at all would keep each one's own.
  claim if fails and mix.all(kind => @has(kind)) {
    every order: List<Text> {
      not every kind in mix { keeps(order, @order_of(kind)) }
    }
  }

  // Unlike a list of parents, the mix itself isn't merged in. That would only matter if it listed
  // a kind and one of its ancestors, and then the kind's own order says where the ancestor goes.
  ids = @ids_by_precedence(@find_kinds(mix))
  match c3.merge(@orders_at(ids)) {
    :merged(order) => {
      proof merged_mix_is_in_order(self, mix, ids, order)
      @names(order)
    }
    :stuck(ring) => {
      demands = @explain(ring, ids)
      proof stuck_mix_is_impossible(self, mix, ids, demands)
      fail :clash(mix, demands)
    }
  }
}

fn Hierarchy.find_kinds(self, mix: [Text]) -> List<Id> fails MixRefusal {
  claim if succeeds {
    result.size == mix.size and every i, id in result { @kinds.position(mix[i]) == id }
  }

  claim if succeeds {
    are_ids(@kinds.keys(), result) and named(@kinds.keys(), result) == mix
  }

  claim if fails refusal {
    refusal is :unknown_kind(_) and @justifies_for_mix(refusal, mix)
  }

  var ids = List<Id>()
  for done, kind in mix {
    invariant ids.size == done and every i, id in ids { @kinds.position(mix[i]) == id }

    id = @kinds.position(kind) else fail :unknown_kind(kind)
    ids.push(id)
  }

  ids
}

// Leaves out repeats, and puts each kind just before the first of its ancestors so far, or else
// last. An ancestor has to wait for the kind, and later kinds would otherwise go ahead meanwhile.
fn Hierarchy.ids_by_precedence(self, ids: [Id]) -> List<Id> {
  spec names = @kinds.keys()

  proved require are_ids(names, ids)
  claim are_ids(names, result) and named(names, result) == @by_precedence(named(names, ids))

  var seen = Set<Id>(), taken = List<Id>()
  for done, id in ids {
    invariant are_ids(names, taken) and every other: Id { seen.has(other) == taken.has(other) }
    invariant named(names, taken) == @by_precedence(named(names, ids)[..done])

    proof precedence_skips_a_repeat(self, named(names, ids)[..=done], taken, id)
    if seen.has(id) { continue }

    // Most kinds have no ancestor in the list, and so needn't search it.
    order = @kinds.value_at(id).order
    var at = taken.size
    if order.any(ancestor => seen.has(ancestor)) {
      ancestors = Set.of(order)
      at = taken.find_where(other => ancestors.has(other)) else panic("one was seen")
    }

    proof precedence_takes_one_more(self, named(names, ids)[..=done], taken, id, at)
    taken.insert(at, id)
    seen.add(id)
  }

  taken
}

fn Hierarchy.orders_at(self, ids: [Id]) -> List<List<Id>> {
  proved require are_ids(@kinds.keys(), ids)
  claim result == id_orders(self, ids) and c3.can_be_counted(result)

  // With this, a user's proof that `mixed_order` never panics doesn't rest on its lemmas.
  claim every order in result { are_ids(@kinds.keys(), order) }

  orders = ids.map(id => copy @kinds.value_at(id).order)
  proof c3.lists_without_repeats_can_be_counted(orders)
  orders
}

// The claims above are written in terms of these definitions, which are never compiled.

// The mix in order of precedence, as README.md defines it.
pub spec fn Hierarchy.by_precedence(self, mix: [Text]) -> [Text] {
  claim has_no_repeats(result) and result.size <= mix.size
  claim every kind: Text { result.has(kind) == mix.has(kind) }

  kind = mix.last() else return []
  taken = @by_precedence(mix[..mix.size - 1])
  if taken.has(kind) { return taken }
  at = taken.find_where(other => @order_of(kind).has(other)) else taken.size
  taken[..at] + [kind] + taken[at..]
}

pub spec fn Hierarchy.orders_of(self, mix: [Text]) -> [List<Text>] {
  claim result.size == mix.size and every i, kind in mix { result[i] == @order_of(kind) }

  mix.map(kind => @order_of(kind))
}

// No other list has any of the items of the list numbered `number`.
pub spec fn is_unshared<T: Exact + Equal>(lists: [List<T>], number: Int) -> Bool {
  0 <= number < lists.size
    and every item in lists[number], i, other in lists { i == number or not other.has(item) }
}

// The order has all of that list before any item that only later lists have.
pub spec fn goes_in_turn<T: Exact + Equal>(order: [T], lists: [List<T>], number: Int) -> Bool {
  0 <= number < lists.size and every at, item in order {
    (any i in 0..=number { lists[i].has(item) })
      or every own in lists[number] { order[..at].has(own) }
  }
}

// A mix's first family is its first kind, that one's listed descendants, and all their ancestors.
pub spec fn Hierarchy.is_in_family(self, mix: [Text], kind: Text) -> Bool {
  any descendant in mix {
    @order_of(descendant).has(mix[0]) and @order_of(descendant).has(kind)
  }
}

// No other listed kind is related to that family, even by a shared ancestor.
pub spec fn Hierarchy.family_stands_apart(self, mix: [Text]) -> Bool {
  every other in mix, kind in @order_of(other) {
    if @is_in_family(mix, kind) { @order_of(other).has(mix[0]) }
  }
}

pub spec fn Hierarchy.has_family_first(self, order: [Text], mix: [Text]) -> Bool {
  every j, later in order, i in 0..j {
    if @is_in_family(mix, later) { @is_in_family(mix, order[i]) }
  }
}

// The refusal is for the first reason that applies, and what it says is true.
pub spec fn Hierarchy.justifies_for_mix(self, refusal: MixRefusal, mix: [Text]) -> Bool {
  match refusal {
    :unknown_kind(unknown) => not @has(unknown) and any i, kind in mix {
      kind == unknown and every j in 0..i { @has(mix[j]) }
    }
    :clash(refused, demands) =>
      refused == mix and (every kind in mix { @has(kind) }) and @has_conflict_in_mix(mix, demands)
  }
}

// The demands form a ring, and each is really made by one of the mix's kinds or their ancestors.
pub spec fn Hierarchy.has_conflict_in_mix(self, mix: [Text], demands: [Demand]) -> Bool {
  is_ring(demands) and every demand in demands {
    any kind in mix { @inherits_demand(kind, demand) }
  }
}
