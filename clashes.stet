// Traces an impossible order back to the declarations that are responsible for it.

part of lineage

// Why a kind has no order. The demands form a ring: each one's `second` is the next one's `first`,
// and the last leads back to the first, so no order can meet them all.
pub data Clash { refused: Declaration, demands: List<Demand> }

// Says that a declaration needs the kind `first` to come before the kind `second`.
pub data Demand { declaration: Declaration, first: Text, second: Text }

pub type Reason =
  | parent  // The declaration makes `second` a parent of `first`.
  | listed  // It lists both as parents, in this order.
  | merged  // No declaration asks for this order, but C3 chose it when this one joined the two.

// Returns the refused declaration, and then each other one that makes a demand, once.
pub fn Clash.declarations(self) -> List<Declaration> {
  Set.of([@refused] + @demands.map(demand => copy demand.declaration)).into_list()
}

pub fn Demand.reason(self) -> Reason {
  parents = @declaration.parents
  if not parents.has(@second) { return :merged }
  if @first == @declaration.kind {
    :parent
  } else if parents.has(@first) {
    :listed
  } else {
    :merged
  }
}

Clash is Shown {
  fn text(self) -> Text {
    "can't declare {@refused}: {@demands.map(demand => "{demand}").join("; ")}"
  }
}

Demand is Shown {
  fn text(self) -> Text {
    match @reason() {
      :parent => "{@declaration} puts {@first} before its parent {@second}"
      :listed => "{@declaration} lists {@first} before {@second}"
      :merged => "{@declaration} merges its ancestors with {@first} before {@second}"
    }
  }
}

// Each of the declarations has the next as a parent, and the last has the first.
fn cycle_of(cycle: [Declaration]) -> Clash {
  demands = List.filled_by(cycle.size, i => {
    Demand { declaration: cycle[i], first: cycle[i].kind, second: cycle[(i + 1) % cycle.size].kind }
  })

  Clash { refused: cycle[0], demands }
}

// The sources of the ring's links are positions in `lists_to_merge(parents)`.
fn Hierarchy.explain(self, refused: Declaration, parents: [Id], ring: [Link]) -> Clash {
  demands = ring.flat_map(link => {
    if link.source == parents.size { return [@demand(refused, link)] }
    origins = @origins(parents[link.source], link.first, link.second)
    origins.map(origin => @demand(@declaration_at(origin.source), origin))
  })

  Clash { refused, demands }
}

fn Hierarchy.demand(self, declaration: Declaration, link: Link) -> Demand {
  Demand { declaration, first: @kinds.key_at(link.first), second: @kinds.key_at(link.second) }
}

// Returns links that lead from `first` to `second`, which a kind's order has that way round. Their
// sources are the kinds that established this, which may be far above the one that inherited it.
fn Hierarchy.origins(self, id: Id, first: Id, second: Id) -> List<Link> {
  order = @kinds.value_at(id).order
  if shortest_path(@stated_links(order), first, second) is some(path) { return join_runs(path) }

  // The most general kind that has both can't have inherited their order.
  source = order.last_where(ancestor => {
    inherited = @kinds.value_at(ancestor).order
    inherited.has(first) and inherited.has(second)
  }) else panic("the kind's own order has both")

  [Link { source, first, second }]
}

// Returns what these kinds' declarations say outright: that each kind comes before its parents, and
// each parent before the next.
fn Hierarchy.stated_links(self, ids: [Id]) -> List<Link> {
  var links = List<Link>()
  for source in ids {
    parents = @kinds.value_at(source).parents
    for i, parent in parents {
      links.push(Link { source, first: source, second: parent })
      if i > 0 {
        links.push(Link { source, first: parents[i - 1], second: parent })
      }
    }
  }

  links
}

fn shortest_path(links: [Link], start: Id, goal: Id) -> List<Link>? {
  // The search goes backward from the goal, so that the path can be read off forward.
  links_into = links.group_by(link => link.second)
  var onward = Map<Id, Link>(), queue = Deque<Id>()
  queue.push_back(goal)
  while queue.pop_front() is some(id) {
    incoming = links_into.get(id) else continue
    for link in incoming {
      if onward.has(link.first) { continue }
      onward[link.first] = link
      queue.push_back(link.first)
    }
  }

  var path = List<Link>(), at = start
  while at != goal {
    link = try onward.get(at)
    path.push(link)
    at = link.second
  }

  path
}

// Makes one link of each run that comes from a single declaration.
fn join_runs(path: [Link]) -> List<Link> {
  path
    .chunks_by(link => link.source)
    .map(run => Link { ..run[0], second: run[run.size - 1].second })
}
