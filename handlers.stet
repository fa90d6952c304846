// Adds, removes and replaces the handlers of one operation.

part of lineage

pub type Role = wrapper | before | main | after

// A handler, the kind that it was added to, and its name if it has one.
pub data Step<Handler: Owned + Copy> { kind: Text, handler: Handler, name: Text? = none }

// A handler's name and its wishes.
pub type Tag = lineups.Tag

pub type Wish = lineups.Wish

// Why a named handler was refused. In a ring, each wish's `second` is the next one's `first`, and
// the last leads back to the first, so no order can meet them all.
pub type HandlerRefusal =
  | unknown_kind(kind: Text, name: Text)
  | name_taken(kind: Text, role: Role, name: Text)
  | wishes_clash(kind: Text, role: Role, name: Text, ring: List<Wish>)

HandlerRefusal is Shown {
  fn text(self) -> Text {
    match self {
      :unknown_kind(kind, name) => "can't add the handler {name}: {UnknownKind { kind }}"
      :name_taken(kind, role, name) =>
        "can't add the {role.name} handler {name} to {kind}: that name is taken"
      :wishes_clash(kind, role, name, ring) =>
        "can't add the {role.name} handler {name} to {kind}: {ring_text(ring)}"
    }
  }
}

pub data UnknownHandler { kind: Text, role: Role, name: Text }

UnknownHandler is Shown {
  fn text(self) -> Text { "the kind {@kind} has no {@role.name} handler named {@name}" }
}

// The handlers of one operation, such as "render" or "save". A handler is any value that says what
// to do, such as a case of your own variant or a named function. Kinds are kept by name, so several
// operations can share a Hierarchy, and it can go on growing.
pub type Handlers<Handler: Owned + Copy> { by_kind: Map<Text, Slots<Handler>> }

pub fn Handlers.new() -> Handlers<Handler> {
  claim every kind: Text, role: Role { result.entries(kind, role).is_empty() }

  Handlers { by_kind: Map() }
}

// Adds a handler with no name. If the kind has others in that role, they stay, and count as more
// specific. The kind has to be declared, since a handler on a misspelled one would never run.
pub fn Handlers.add(edit self, kinds: Hierarchy, kind: Str, role: Role, take handler: Handler)
    fails UnknownKind {
  claim fails == not kinds.has(kind)
  claim if fails { identical(self, old self) }
  claim @agrees_elsewhere(old self, kind, role)
  claim if succeeds {
    identical(
      @entries(kind, role),
      (old self).entries(kind, role) + [Entry { handler: old handler, tag: none }],
    )
  }

  // The entries only say that it's the newest. This adds that it stands last, and moves no other.
  claim if succeeds {
    identical(
      @added_to(kind, role),
      (old self).added_to(kind, role) + [Step { kind, handler: old handler }],
    )
  }

  if not kinds.has(kind) { fail UnknownKind { kind } }
  @slot(kind, role).handlers.push(handler)
}

// Adds a handler under a name that no other has on that kind and in that role. It stands ahead
// of those there that are named in `ahead_of`, and behind those in `behind`, whenever they're
// added. Ahead means more specific. A refusal changes nothing.
pub fn Handlers.add_named(
  edit self,
  kinds: Hierarchy,
  kind: Str,
  role: Role,
  name: Str,
  take handler: Handler,
  ahead_of: [Text] = [],
  behind: [Text] = [],
) fails HandlerRefusal {
  spec tag = Tag { name, ahead_of, behind }
  spec earlier = (old self).entries(kind, role)
  spec tags = tags_of(earlier)

  claim @agrees_elsewhere(old self, kind, role)
  claim identical(
    @entries(kind, role),
    if fails { earlier } else { earlier + [Entry { handler: old handler, tag }] },
  )

  claim if succeeds {
    kinds.has(kind) and not has_name(tags, name) and not tag.is_contradictory()
  }

  // A refusal is for the first reason that applies, and what it says is true.
  claim if fails refusal {
    if not kinds.has(kind) {
      refusal == :unknown_kind(kind, name)
    } else if has_name(tags, name) {
      refusal == :name_taken(kind, role, name)
    } else {
      refusal is :wishes_clash(_, _, _, ring)
        and refusal == :wishes_clash(kind, role, name, ring)
        and (tag.clashes_alone(ring) or is_ring_among(ring, tags + [tag]))
    }
  }

  // Wishes that can all be met are never refused.
  claim if fails and kinds.has(kind) and not has_name(tags, name) {
    tag.is_contradictory() or not can_be_met(tags + [tag])
  }

  if not kinds.has(kind) { fail :unknown_kind(kind, name) }
  edit slot = @slot(kind, role)
  prove identical(slot.entries(), earlier)
  proof slot.finds_by_name(name)
  if slot.find(name) is not none { fail :name_taken(kind, role, name) }
  slot.add(Tag { name, ahead_of, behind }, handler) catch ring {
    fail :wishes_clash(kind, role, name, ring.wishes)
  }
}

// Removes a named handler and its wishes, and returns how many went, which is 0 or 1. Others'
// wishes about it stay.
pub fn Handlers.remove(edit self, kind: Str, role: Role, name: Str) -> ignorable Int {
  claim result == Int(has_name(tags_of((old self).entries(kind, role)), name))
  claim identical(@entries(kind, role), all_but((old self).entries(kind, role), name))
  claim @agrees_elsewhere(old self, kind, role)

  edit slots = @by_kind.get(kind) else return 0
  slots[Int(role)].remove(name)
}

// Removes the handlers with this name from every kind and role, and returns how many went.
pub fn Handlers.remove_all(edit self, name: Str) -> ignorable Int {
  claim result == (old self).count_named(name)
  claim every kind: Text, role: Role {
    identical(@entries(kind, role), all_but((old self).entries(kind, role), name))
  }

  var removed = 0
  for at in 0..@by_kind.size {
    // A slot loses one handler at most, so the sum can't overflow.
    invariant 0 <= removed <= role_count * at and @by_kind.size == (old @by_kind).size

    removed += remove_from_each(edit @by_kind.value_at(at), name)
  }

  removed
}

// Gives a named handler another value. It keeps its wishes, and its place in ties.
pub fn Handlers.replace(edit self, kind: Str, role: Role, name: Str, take handler: Handler)
    fails UnknownHandler {
  spec earlier = (old self).entries(kind, role)

  claim fails == not has_name(tags_of(earlier), name)
  claim if fails missing { missing == UnknownHandler { kind, role, name } }
  claim @agrees_elsewhere(old self, kind, role)
  claim identical(
    @entries(kind, role),
    earlier.map(entry => if entry.is_named(name) {
      Entry { ..entry, handler: old handler }
    } else {
      entry
    }),
  )

  edit slots = @by_kind.get(kind) else fail UnknownHandler { kind, role, name }
  edit slot = slots[Int(role)]
  number = slot.find(name) else fail UnknownHandler { kind, role, name }
  slot.handlers[number] = handler
}

// Returns the handlers that were added to this very kind in a role, most specific first.
pub fn Handlers.added_to(self, kind: Str, role: Role) -> List<Step<Handler>> {
  spec entries = @entries(kind, role)
  spec ranking = @ranking(kind, role)

  claim every step in result { step.kind == kind }
  claim is_best_order(ranking, tags_of(entries)) and result.size == ranking.size by {
    @ranking_is_best(kind, role)
  }

  claim every place, step in result {
    identical(step.handler, entries[ranking[place]].handler)
      and step.name == entries[ranking[place]].tag?.name
  }

  // No wish is broken.
  claim every wish: Wish, i, first in result, j, second in result {
    if is_made(tags_of(entries), wish) and first.name == wish.first and second.name == wish.second {
      i < j
    }
  } by {
    @ranking_is_best(kind, role)
  }

  slots = @by_kind.get(kind) else return []
  slots[Int(role)].steps(kind)
}

// The claims above are written in terms of these definitions, which are never compiled.

// A handler as it was added.
pub spec data Entry<Handler: Owned + Copy> { handler: Handler, tag: Tag? }

pub spec fn Entry.is_named(self, name: Str) -> Bool { @tag is some(tag) and tag.name == name }

pub spec fn tags_of<Handler: Owned + Copy>(entries: [Entry<Handler>]) -> [Tag?] {
  entries.map(entry => entry.tag)
}

pub spec fn all_but<Handler: Owned + Copy>(
  entries: [Entry<Handler>],
  name: Str,
) -> [Entry<Handler>] {
  entries.filter(entry => not entry.is_named(name))
}

// A kind's own handlers in a role, oldest first. The calls that edit say what they do to these.
// What `added_to` returns follows from them, by its own claims and by `same_entries_same_list`.
pub spec fn Handlers.entries(self, kind: Str, role: Role) -> [Entry<Handler>] {
  slots = @by_kind.get(kind) else return []
  slots[Int(role)].entries()
}

// The positions of those entries, from most specific to least.
pub spec fn Handlers.ranking(self, kind: Str, role: Role) -> [Int] {
  slots = @by_kind.get(kind) else return []
  size = slots[Int(role)].handlers.size
  lineup = slots[Int(role)].lineup else return range_list(0, size)
  lineup.order_up_to(size)
}

// How many kinds and roles have a handler with this name.
pub spec fn Handlers.count_named(self, name: Str) -> Int {
  @by_kind.values().sum(slots => count_named(slots, name))
}

pub spec fn Handlers.agrees_elsewhere(
  self,
  earlier: Handlers<Handler>,
  kind: Str,
  role: Role,
) -> Bool {
  every other: Text, other_role: Role {
    (other == kind and other_role == role)
      or identical(@entries(other, other_role), earlier.entries(other, other_role))
  }
}
