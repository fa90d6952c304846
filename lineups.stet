// Keeps the names of one kind's handlers in one role. It knows a handler only by its number, which
// counts from the oldest.

must not panic

// What a named handler was added with.
pub data Tag { name: Text }

// `tags` needn't go past the newest named handler, so adding one with no name costs nothing here.
pub type Lineup { pub readonly tags: List<Tag?> = [] }

pub fn Lineup.new() -> Lineup { Lineup {} }

pub fn Lineup.find(self, name: Str) -> Int? {
  @tags.find_where(tag => tag is some(found) and found.name == name)
}

pub fn Lineup.name_of(self, number: Int) -> Text? {
  tag = try @tags.get(number)
  tag?.name
}

// Adds the newest handler, which has `number` older ones.
pub fn Lineup.add(edit self, number: Size, take tag: Tag) {
  proved require number >= @tags.size

  @tags.grow_to(number, none)
  @tags.push(tag)
}
