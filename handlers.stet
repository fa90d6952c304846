// Keeps the handlers of one operation, and puts those that apply to a kind in calling order.

part of lineage

pub type Role = wrapper | before | main | after

// A handler, the kind that it was added to, and its name if it has one.
pub data Step<Handler: Owned + Copy> { kind: Text, handler: Handler, name: Text? = none }

// What to call for a value of one kind. Each list is in calling order.
pub data Plan<Handler: Owned + Copy> {
  // Outermost first, which is the most specific. The last one wraps everything below.
  wrappers: List<Step<Handler>>,
  // From most specific to least.
  before: List<Step<Handler>>,
  // From most specific to least. Only the first is called, and each may fall back on the next.
  main: List<Step<Handler>>,
  // From least specific to most.
  after: List<Step<Handler>>,
}

pub type Wish = lineups.Wish

// Why a named handler was refused. In a ring, each wish's `second` is the next one's `first`, and
// the last leads back to the first, so no order can meet them all.
pub type HandlerRefusal =
  | unknown_kind(kind: Text, name: Text)
  | name_taken(kind: Text, role: Role, name: Text)
  | wishes_clash(kind: Text, role: Role, name: Text, ring: List<Wish>)

HandlerRefusal is Shown {
  fn text(self) -> Text {
    match self {
      :unknown_kind(kind, name) => "can't add the handler {name}: {UnknownKind { kind }}"
      :name_taken(kind, role, name) =>
        "can't add the {role.name} handler {name} to {kind}: that name is taken"
      :wishes_clash(kind, role, name, ring) => {
        wishes = ring.map(wish => "{wish}").join("; ")
        "can't add the {role.name} handler {name} to {kind}: {wishes}"
      }
    }
  }
}

pub data UnknownHandler { kind: Text, role: Role, name: Text }

UnknownHandler is Shown {
  fn text(self) -> Text { "the kind {@kind} has no {@role.name} handler named {@name}" }
}

type Registration<Handler: Owned + Copy> { role: Role, handler: Handler }

// One kind's handlers, oldest first. A role has no lineup until it's given a named handler.
type Roster<Handler: Owned + Copy> {
  registrations: List<Registration<Handler>> = [],
  lineups: Map<Role, Lineup> = Map(),
}

// The handlers of one operation, such as "render" or "save". A handler is any value that says what
// to do, such as a case of your own variant or a named function. Kinds are kept by name, so several
// operations can share a Hierarchy, and it can go on growing.
pub type Handlers<Handler: Owned + Copy> { by_kind: Map<Text, Roster<Handler>> }

pub fn Handlers.new() -> Handlers<Handler> {
  claim every kind: Text, role: Role { result.added_to(kind, role).is_empty() }

  Handlers { by_kind: Map() }
}

// Adds a handler to a kind. If the kind has others in that role, they stay, and count as more
// specific. The kind has to be declared, since a handler on a misspelled one would never run.
pub fn Handlers.add(edit self, kinds: Hierarchy, kind: Str, role: Role, take handler: Handler)
    fails UnknownKind {
  claim fails == not kinds.has(kind)
  claim if fails { identical(self, old self) }
  claim if succeeds {
    identical(
      @added_to(kind, role),
      (old self).added_to(kind, role) + [Step { kind, handler: old handler }],
    )
  }

  claim every other: Text, other_role: Role {
    (other == kind and other_role == role)
      or identical(@added_to(other, other_role), (old self).added_to(other, other_role))
  }

  if not kinds.has(kind) { fail UnknownKind { kind } }
  @by_kind.get_or_insert(kind, Roster {}).registrations.push(Registration { role, handler })
}

// Adds a handler under a name that no other has on that kind and in that role. It stands ahead
// of those there that are named in `ahead_of`, and behind those in `behind`, whenever they're
// added. Ahead means more specific. A refusal changes nothing.
pub fn Handlers.add_named(
  edit self,
  kinds: Hierarchy,
  kind: Str,
  role: Role,
  name: Str,
  take handler: Handler,
  ahead_of: [Text] = [],
  behind: [Text] = [],
) fails HandlerRefusal {
  if not kinds.has(kind) { fail :unknown_kind(kind, name) }
  edit roster = @by_kind.get_or_insert(kind, Roster {})
  older = roster.registrations.count(registration => registration.role == role)
  edit lineup = roster.lineups.get_or_insert(role, Lineup.new())
  if lineup.find(name) is not none { fail :name_taken(kind, role, name) }
  lineup.add(older, Tag { name, ahead_of, behind }) catch ring {
    fail :wishes_clash(kind, role, name, ring.wishes)
  }

  roster.registrations.push(Registration { role, handler })
}

// Removes a named handler and its wishes, and returns how many went, which is 0 or 1. Others'
// wishes about it stay.
pub fn Handlers.remove(edit self, kind: Str, role: Role, name: Str) -> ignorable Int {
  edit roster = @by_kind.get(kind) else return 0
  roster.remove(role, name)
}

// Removes the handlers with this name from every kind and role, and returns how many went.
pub fn Handlers.remove_all(edit self, name: Str) -> ignorable Int {
  var removed = 0
  for _, edit roster in @by_kind {
    for role in Role.all { removed += roster.remove(role, name) }
  }

  removed
}

// Gives a named handler another value. It keeps its wishes, and its place in ties.
pub fn Handlers.replace(edit self, kind: Str, role: Role, name: Str, take handler: Handler)
    fails UnknownHandler {
  edit roster = @by_kind.get(kind) else fail UnknownHandler { kind, role, name }
  number = roster.find(role, name) else fail UnknownHandler { kind, role, name }
  roster.registrations[index_of(roster.registrations, role, number)].handler = handler
}

// Returns copies of the handlers that apply to a value of this kind.
pub fn Handlers.plan(self, kinds: Hierarchy, kind: Str) -> Plan<Handler> fails UnknownKind {
  claim fails == not kinds.has(kind)
  claim if succeeds {
    @is_lined_up(result.wrappers, kinds.order_of(kind), :wrapper)
      and @is_lined_up(result.before, kinds.order_of(kind), :before)
      and @is_lined_up(result.main, kinds.order_of(kind), :main)
      and @is_lined_up(result.after.reversed(), kinds.order_of(kind), :after)
  }

  order = kinds.order(kind)
  var after = @along(order, :after)
  after.reverse()
  Plan {
    wrappers: @along(order, :wrapper),
    before: @along(order, :before),
    main: @along(order, :main),
    after,
  }
}

// Returns the handlers that were added to this very kind in a role, most specific first.
pub fn Handlers.added_to(self, kind: Str, role: Role) -> List<Step<Handler>> {
  claim every step in result { step.kind == kind }

  roster = @by_kind.get(kind) else return []
  steps = roster.registrations
    .filter(registration => registration.role == role)
    .map(registration => Step { kind, handler: registration.handler })

  lineup = roster.lineups.get(role) else return steps
  List.filled_by(steps.size, place => {
    number = lineup.number_at(place)
    Step { ..steps[number], name: lineup.name_of(number) }
  })
}

fn Handlers.along(self, order: [Text], role: Role) -> List<Step<Handler>> {
  claim if has_no_repeats(order) { @is_lined_up(result, order, role) }

  var steps = List<Step<Handler>>()
  for done, kind in order {
    // The steps so far are those of the kinds so far.
    invariant if has_no_repeats(order) { @is_lined_up(steps, order[..done], role) }

    added = @added_to(kind, role)

    // Without this, the proof takes a long search, which fails for some types of handler.
    proof if has_no_repeats(order) { @lines_up_one_more(steps, order[..=done], role, added) }
    steps.append(added)
  }

  steps
}

// Returns the named handler's number in its role's lineup.
fn Roster.find(self, role: Role, name: Str) -> Int? {
  lineup = try @lineups.get(role)
  lineup.find(name)
}

fn Roster.remove(edit self, role: Role, name: Str) -> Int {
  number = @find(role, name) else return 0
  @lineups[role].remove(number)
  @registrations.remove(index_of(@registrations, role, number))
  1
}

// Finds the registration that has `number` older ones in its role.
fn index_of<Handler: Owned + Copy>(
  registrations: [Registration<Handler>],
  role: Role,
  number: Int,
) -> Int {
  var older = 0
  for index, registration in registrations {
    if registration.role != role { continue }
    if older == number { return index }
    older += 1
  }

  panic("a lineup only has handlers that are registered")
}

// Each kind in the order has just the handlers that were added to it, no other kind has any, and a
// more specific kind's are never behind a less specific one's.
pub spec fn Handlers.is_lined_up(self, steps: [Step<Handler>], order: [Text], role: Role) -> Bool {
  (every kind in order {
    identical(steps.filter(step => step.kind == kind), @added_to(kind, role))
  })
    and (every step in steps { order.has(step.kind) })
    and every i, later in steps, j in 0..i, a, first in order, b in 0..a {
      not (steps[j].kind == first and later.kind == order[b])
    }
}
