// Stores a kind's handlers, in a slot for each role.

part of lineage

const role_count = Role.all.size

// One kind's handlers in one role, oldest first. It has no lineup until one of them has a name.
type Slot<Handler: Owned + Copy> { handlers: List<Handler> = [], lineup: Box<Lineup>? = none }
  claim if @lineup is some(lineup) { lineup.tags.size <= @handlers.size }

// A kind's slots, by `Int(role)`.
type Slots<Handler: Owned + Copy> = [Slot<Handler>; role_count]

fn Handlers.slot(edit self, kind: Str, role: Role) -> edit Slot<Handler> {
  @by_kind.get_or_insert_by(kind, () => [Slot {}; role_count])[Int(role)]
}

fn Slot.find(self, name: Str) -> Int? {
  claim if result is some(number) { 0 <= number < @handlers.size }

  lineup = try @lineup
  in_range(try lineup.find(name), @handlers.size)
}

// Returns the handlers from most specific to least.
fn Slot.steps(self, kind: Str) -> List<Step<Handler>> {
  lineup = @lineup else return @handlers.map(handler => Step { kind, handler })
  List.filled_by(@handlers.size, place => {
    number = in_range(lineup.number_at(place), @handlers.size)
    Step { kind, handler: @handlers[number], name: lineup.name_of(number) }
  })
}

fn Slot.add(edit self, take tag: Tag, take handler: Handler) fails Ring {
  spec earlier = (old self).entries()
  spec tags = tags_of(earlier) + [old tag]

  proved require not has_name(@tags(), tag.name)
  claim identical(
    @entries(),
    if fails { earlier } else { earlier + [Entry { handler: old handler, tag: old tag }] },
  )

  claim if succeeds { not (old tag).is_contradictory() }
  claim if fails ring {
    ((old tag).clashes_alone(ring.wishes) or is_ring_among(ring.wishes, tags))
      and ((old tag).is_contradictory() or not can_be_met(tags))
  } by {
    // The lineup speaks of its own tags, which leave out the newest handlers if they have no names.
    prove tags_of(earlier) == lineups.padded((old self).tags(), earlier.size)
  }

  if @lineup is none { @lineup = Box.of(Lineup.new()) }
  if edit @lineup is some(lineup) { lineup.add(@handlers.size, tag) }
  @handlers.push(handler)
}

fn Slot.remove(edit self, name: Str) -> Int {
  claim 0 <= result <= 1
  claim result == Int(has_name(tags_of((old self).entries()), name))
  claim identical(@entries(), all_but((old self).entries(), name))

  proof @finds_by_name(name)
  number = @find(name) else return 0
  if edit @lineup is some(lineup) { lineup.remove(number) }
  @handlers.remove(number)
  prove identical(@entries(), (old self).entries().without(number))
  proof all_but_one((old self).entries(), name, number)
  1
}

fn remove_from_each<Handler: Owned + Copy>(edit slots: Slots<Handler>, name: Str) -> Int {
  claim 0 <= result <= role_count
  claim result == count_named(old slots, name)
  claim every i, slot in slots {
    identical(slot.entries(), all_but((old slots)[i].entries(), name))
  }

  var removed = 0
  for done in 0..role_count {
    invariant removed == count_named((old slots)[..done], name)

    removed += slots[done].remove(name)
  }

  removed
}

// A user's release checks the indexes in generic code again for its own type of handler, and can't
// use a Slot's claim to do so. It can use this test, whose panic is ruled out here for every type.
fn in_range(number: Int, size: Int) -> Int {
  proved require 0 <= number < size
  claim 0 <= result < size and result == number

  if number < 0 or number >= size { panic("a lineup only has its slot's handlers") }
  number
}
