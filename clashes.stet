// Traces an impossible order back to the declarations that are responsible for it.

part of lineage

// Why a kind has no order. The demands form a ring: each one's `second` is the next one's `first`,
// and the last leads back to the first, so no order can meet them all.
pub data Clash { refused: Declaration, demands: List<Demand> }

// Says that a declaration needs the kind `first` to come before the kind `second`.
pub data Demand { declaration: Declaration, first: Text, second: Text }

Demand is Edge {
  End = Text
  spec fn first(self) -> Text { @first }
  spec fn second(self) -> Text { @second }
}

pub type Reason =
  | parent  // The declaration makes `second` a parent of `first`.
  | listed  // It lists both as parents, in this order.
  | merged  // The kind's parents allowed either order, and C3 chose this one when it was declared.

// Returns the refused declaration, and then each other one that makes a demand, once.
pub fn Clash.declarations(self) -> List<Declaration> {
  claim result.size > 0 and result[0] == @refused and has_no_repeats(result)
  claim every declaration: Declaration {
    result.has(declaration)
      == (declaration == @refused or @demands.any(demand => demand.declaration == declaration))
  }

  Set.of([@refused] + @demands.map(demand => copy demand.declaration)).into_list()
}

pub fn Demand.reason(self) -> Reason {
  parents = @declaration.parents
  if not parents.has(@second) { return :merged }
  if @first == @declaration.kind {
    :parent
  } else if parents.has(@first) {
    :listed
  } else {
    :merged
  }
}

Clash is Shown {
  fn text(self) -> Text { "can't declare {@refused}: {ring_text(@demands)}" }
}

Demand is Shown {
  fn text(self) -> Text {
    match @reason() {
      :parent => "{@declaration} puts {@first} before its parent {@second}"
      :listed => "{@declaration} lists {@first} before {@second}"
      :merged => "{@declaration} merges its ancestors with {@first} before {@second}"
    }
  }
}

// Each of the declarations has the next as a parent, and the last has the first.
fn cycle_of(cycle: [Declaration]) -> Clash {
  proved require is_cycle(cycle)
  claim result.is_cycle_in(cycle) and result.refused == cycle[0]

  demands = List.filled_by(cycle.size, i => {
    Demand { declaration: cycle[i], first: cycle[i].kind, second: cycle[(i + 1) % cycle.size].kind }
  })

  Clash { refused: cycle[0], demands }
}

// Returns the demands behind the ring of a merge that's stuck. What was merged is the order of each
// kind in `ids`. If those are the parents of a refused declaration, its list of them came last.
fn Hierarchy.explain(
  self,
  ring: [ListEdge],
  ids: [Id],
  refused: Declaration? = none,
) -> List<Demand> {
  spec names = @kinds.keys()

  proved require are_ids(names, ids) and is_ring(ring)
  proved require every edge in ring { edge.is_in(id_lists(@kinds.values(), ids)) }
  proved require if refused is some(declaration) {
    not @has(declaration.kind) and declaration.parents == named(names, ids)
  } else {
    every edge in ring { edge.list < ids.size }
  }

  claim is_ring(result) and every demand in result { @is_to_blame(demand, ids, refused) }

  var demands = List<Demand>()
  for done, edge in ring {
    invariant if done == 0 {
      demands.size == 0
    } else {
      is_path(demands, name_of(names, ring[0].first), name_of(names, ring[done - 1].second))
    }

    invariant every demand in demands { @is_to_blame(demand, ids, refused) }

    if refused is some(declaration) and edge.list == ids.size {
      demands.push(@demand(declaration, edge.first, edge.second))
    } else {
      demands.append(@demands_in_order(ids[edge.list], edge))
    }
  }

  demands
}

// Returns the demands that put the edge's two kinds that way round in a kind's order.
fn Hierarchy.demands_in_order(self, id: Id, edge: ListEdge) -> List<Demand> {
  proved require 0 <= id < @kinds.size
    and is_before(@kinds.values()[id].order, edge.first, edge.second)
  claim is_path(result, name_of(@kinds.keys(), edge.first), name_of(@kinds.keys(), edge.second))
  claim every demand in result { @inherits_demand(@kinds.key_at(id), demand) }

  origins = @origins(id, edge.first, edge.second)
  demands =
    origins.map(origin => @demand(@declaration_at(origin.kind), origin.first, origin.second))
  prove every i, demand in demands { @inherits_demand(@kinds.key_at(id), demand) } by {
    naming_keeps_demand(self, origins[i], demand)
    prove @order_of(@kinds.key_at(id)).has(demand.declaration.kind)
  }

  demands
}

fn Hierarchy.demand(self, take declaration: Declaration, first: Id, second: Id) -> Demand {
  proved require 0 <= first < @kinds.size and 0 <= second < @kinds.size

  Demand { declaration, first: @kinds.key_at(first), second: @kinds.key_at(second) }
}

// Says that the order of `kind` has `first` somewhere before `second`.
type KindEdge { kind: Id, first: Id, second: Id }

KindEdge is Edge {
  End = Id
  spec fn first(self) -> Id { @first }
  spec fn second(self) -> Id { @second }
}

fn KindEdge.of(kind: Id, edge: ListEdge) -> KindEdge {
  KindEdge { kind, first: edge.first, second: edge.second }
}

// Returns edges that lead from `first` to `second`, which a kind's order has that way round. They
// belong to the kinds that established this, which may be far above the one that inherited it.
fn Hierarchy.origins(self, id: Id, first: Id, second: Id) -> List<KindEdge> {
  spec kinds = @kinds.values()

  proved require 0 <= id < kinds.size and is_before(kinds[id].order, first, second)
  claim is_path(result, first, second)
  claim every edge in result { kinds[id].order.has(edge.kind) and is_origin(kinds, edge) }

  order = @kinds.value_at(id).order
  lists = order.map(ancestor => @stated_order(ancestor))
  if shortest_path(lists, first, second) is some(path) {
    return path.map(edge => KindEdge.of(order[edge.list], edge))
  }

  // C3 had a part in it. A kind comes before its ancestors, so an edge that's passed up to a parent
  // is traced further when that parent's turn comes.
  var path: List<KindEdge> = [KindEdge { kind: id, first, second }]
  for done, kind in order {
    // The path keeps its ends, and the edges of the kinds so far can't be traced any further.
    invariant is_path(path, first, second)
    invariant every edge in path { is_traced(kinds, order, done, edge) }

    var traced = List<KindEdge>()
    for i, edge in path {
      invariant if i == 0 { traced.size == 0 } else { is_path(traced, first, path[i - 1].second) }

      // Without this, the proof takes a long search, which a user's project would have to repeat.
      invariant every step in traced { is_traced(kinds, order, done + 1, step) }

      steps = if edge.kind == kind { @pass_up(edge) } else { [edge] }
      prove every step in steps { is_traced(kinds, order, done + 1, step) } by {
        if edge.kind == kind { parents_come_later(kinds, id, done, step) }
      }

      traced.append(steps)
    }

    path = traced
  }

  path
}

// Returns the edges of a kind's declaration and its parents' orders that left it no choice about an
// edge of its own order. If it had a choice, that's just the edge itself.
fn Hierarchy.pass_up(self, edge: KindEdge) -> List<KindEdge> {
  spec kinds = @kinds.values()

  proved require is_kept(kinds, edge)
  claim is_path(result, edge.first, edge.second)
  claim every step in result { is_passed_up(kinds, edge.kind, step) }

  line = @stated_order(edge.kind)
  lists = [line] + line[1..].map(parent => copy @kinds.value_at(parent).order)
  steps = shortest_path(lists, edge.first, edge.second) else {
    proof no_path_means_chosen(kinds, lists, edge)
    return [edge]
  }

  passed = steps.map(step => KindEdge.of(line[step.list], step))
  prove every i, step in passed { is_passed_up(kinds, edge.kind, step) } by {
    if steps[i].list == 0 { stated_order_is_kept(kinds, step) }
  }

  passed
}

// Returns what a kind's declaration says outright: the kind comes first, and then each parent.
fn Hierarchy.stated_order(self, id: Id) -> List<Id> {
  proved require 0 <= id < @kinds.size
  claim result == [id] + @kinds.values()[id].parents

  [id] + @kinds.value_at(id).parents
}

// Returns as few edges as lead from `start` to `goal`. An edge can go from any item of a list to
// any later one.
fn shortest_path(lists: [List<Id>], start: Id, goal: Id) -> List<ListEdge>? {
  proved require start != goal
  claim if result is some(path) {
    is_path(path, start, goal) and every edge in path { edge.is_in(lists) }
  }

  claim if result is none { is_cut_off(lists, start, goal) }

  // An order may be handed down a long line of descent, and a search at each step would be slow.
  for i, list in lists {
    if list.find(start) is some(at) and list[at + 1..].has(goal) {
      return [ListEdge { list: i, first: start, second: goal }]
    }
  }

  onward = steps_toward(lists, goal)
  proof unreached_is_cut_off(lists, onward, start, goal)
  var path = List<ListEdge>(), at = start
  while at != goal {
    invariant if path.size == 0 { at == start } else { is_path(path, start, at) }
    invariant at == start or at == goal or onward.has(at)
    decreases when_reached(onward, goal, at)

    edge = try onward.get(at)
    path.push(edge)
    at = edge.second
  }

  path
}

// Returns the edge to take from each kind that leads to the goal. The search goes backward from the
// goal, so that a path can be read off forward.
fn steps_toward(lists: [List<Id>], goal: Id) -> Map<Id, ListEdge> {
  claim are_steps_toward(result, lists, goal)
  claim every list in lists, at, id in list {
    if is_reached(result, goal, id) { are_reached(result, list, at) }
  }

  places = places_in(lists)
  places_of = places.group_by(place => place.id)

  // How many of each list's first items have been reached, so that none is looked at twice.
  var searched = List.filled(lists.size, 0)
  var onward = Map<Id, ListEdge>(), queue = Deque<Id>()
  queue.push_back(goal)
  while queue.pop_front() is some(id) {
    invariant are_steps_toward(onward, lists, goal) and are_searched(onward, lists, searched)
    invariant every waiting in queue { is_reached(onward, goal, waiting) }
    invariant every place in places {
      if is_reached(onward, goal, place.id) {
        place.at <= searched[place.list] or queue.items().has(place.id)
      }
    }

    decreases queue.size + count_unreached(onward, places)

    spec work_left = queue.size + count_unreached(onward, places)
    its_places = places_of.get(id) else continue
    prove every place in places {
      if place.id == id { its_places.has(place) }
    }

    prove every place in its_places { place.id == id and places.has(place) }
    for done, place in its_places {
      invariant are_steps_toward(onward, lists, goal) and are_searched(onward, lists, searched)
      invariant is_reached(onward, goal, id)
      invariant every waiting in queue { is_reached(onward, goal, waiting) }
      invariant queue.size + count_unreached(onward, places) <= work_left
      invariant every seen in its_places[..done] { seen.at <= searched[seen.list] }
      invariant every other in places {
        if other.id != id and is_reached(onward, goal, other.id) {
          other.at <= searched[other.list] or queue.items().has(other.id)
        }
      }

      if place.at <= searched[place.list] { continue }
      for at in searched[place.list]..place.at {
        invariant are_steps_toward(onward, lists, goal) and are_searched(onward, lists, searched)
        invariant is_reached(onward, goal, id) and are_reached(onward, lists[place.list], at)
        invariant every waiting in queue { is_reached(onward, goal, waiting) }
        invariant queue.size + count_unreached(onward, places) <= work_left
        invariant every other in places {
          if other.id != id and is_reached(onward, goal, other.id) {
            other.at <= searched[other.list] or queue.items().has(other.id)
          }
        }

        first = lists[place.list][at]
        if onward.has(first) { continue }
        onward[first] = ListEdge { list: place.list, first, second: id }
        queue.push_back(first)
      }

      searched[place.list] = place.at
    }
  }

  onward
}

// Says that the list numbered `list` has `id` at the position `at`.
type Place { list: Int, at: Int, id: Id }

fn places_in(lists: [List<Id>]) -> List<Place> {
  claim every place in result { is_place(lists, place) }
  claim every i, list in lists, at, id in list { result.has(Place { list: i, at, id }) }

  var places = List<Place>()
  for i, list in lists {
    places.append(List.filled_by(list.size, at => Place { list: i, at, id: list[at] }))
  }

  places
}

// The claims about clashes are written in terms of these definitions, which are never compiled.

pub spec fn Clash.is_ring(self) -> Bool { is_ring(@demands) }

// The refused kind inherits from itself, by way of some of these declarations.
pub spec fn Clash.is_cycle_in(self, declarations: [Declaration]) -> Bool {
  @is_ring() and @demands[0].declaration == @refused and every demand in @demands {
    declarations.has(demand.declaration)
      and demand.reason() == :parent
      and demand.first == demand.declaration.kind
      and demand.declaration.parents.has(demand.second)
  }
}

// The refused kind would have to meet a ring of demands.
pub spec fn Hierarchy.has_conflict(self, clash: Clash) -> Bool {
  clash.is_ring() and every demand in clash.demands { @is_bound_by(clash.refused, demand) }
}

// The demand is really made, by the refused declaration or by that of one of its ancestors.
pub spec fn Hierarchy.is_bound_by(self, refused: Declaration, demand: Demand) -> Bool {
  opaque
  maker = demand.declaration
  is_inherited = @has_declaration(maker)
    and any parent in refused.parents { @order_of(parent).has(maker.kind) }
  (maker == refused or is_inherited) and @bears_out(demand)
}

// The demand is really made, by the declaration of the kind or of one of its ancestors.
pub spec fn Hierarchy.inherits_demand(self, kind: Str, demand: Demand) -> Bool {
  maker = demand.declaration
  @has_declaration(maker) and @order_of(kind).has(maker.kind) and @bears_out(demand)
}

// The demand's declaration makes it, for the reason that it gives.
pub spec fn Hierarchy.bears_out(self, demand: Demand) -> Bool {
  Declaration { kind, parents } = demand.declaration
  match demand.reason() {
    :parent => demand.first == kind and parents.has(demand.second)
    :listed => is_before(parents, demand.first, demand.second)
    :merged => @chose(kind, demand.first, demand.second)
  }
}

// The kind's order has `first` before `second`, though it didn't inherit that, and no chain of its
// own and its ancestors' declarations and its parents' orders asks for it.
pub spec fn Hierarchy.chose(self, kind: Str, first: Text, second: Text) -> Bool {
  is_before(@order_of(kind), first, second)
    and not (any parent in @parents_of(kind) {
      @order_of(parent).has(first) and @order_of(parent).has(second)
    })
    and every chain: List<Text> {
      not (chain.first() == first and chain.last() == second and @must_keep_chain(kind, chain))
    }
}

// Each name in the chain is put before the next by the declaration of the kind or an ancestor, or
// by a parent's order.
pub spec fn Hierarchy.must_keep_chain(self, kind: Str, chain: [Text]) -> Bool {
  every i in 1..chain.size {
    (any ancestor in @order_of(kind) { @asks_for(ancestor, chain[i - 1], chain[i]) })
      or any parent in @parents_of(kind) { is_before(@order_of(parent), chain[i - 1], chain[i]) }
  }
}

pub spec fn Hierarchy.asks_for(self, kind: Text, first: Text, second: Text) -> Bool {
  (first == kind and @parents_of(kind).has(second)) or is_before(@parents_of(kind), first, second)
}
