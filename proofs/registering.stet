// The terms and lemmas that the proofs of adding, removing and replacing handlers use.

part of lineage

spec fn Slot.tags(self) -> [Tag?] {
  lineup = @lineup else return []
  lineup.tags
}

spec fn Slot.entries(self) -> [Entry<Handler>] {
  range_list(0, @handlers.size).map(number => {
    Entry { handler: @handlers[number], tag: lineups.tag_at(@tags(), number) }
  })
}

spec fn count_named<Handler: Owned + Copy>(slots: [Slot<Handler>], name: Str) -> Int {
  slots.count(slot => has_name(tags_of(slot.entries()), name))
}

proof fn Slot.finds_by_name(self, name: Str) {
  claim has_name(tags_of(@entries()), name) == has_name(@tags(), name)
  claim every number in 0..@tags().size, i, entry in @entries() {
    if lineups.is_named(@tags(), number, name) { entry.is_named(name) == (i == number) }
  }
}

proof fn Handlers.ranking_is_best(self, kind: Str, role: Role) {
  spec tags = tags_of(@entries(kind, role))

  claim is_best_order(@ranking(kind, role), tags) and lineups.has_unique_names(tags)

  if @by_kind.get(kind) is some(slots) {
    if slots[Int(role)].lineup is some(lineup) { lineup.stays_best(tags.size) }
  }
}

proof fn all_but_one<Handler: Owned + Copy>(entries: [Entry<Handler>], name: Str, number: Int) {
  require 0 <= number < entries.size
  require every i, entry in entries { entry.is_named(name) == (i == number) }
  claim identical(all_but(entries, name), entries.without(number))
}
