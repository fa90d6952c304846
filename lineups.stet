// Orders one kind's handlers in one role by their wishes. It knows a handler only by its number,
// which counts from the oldest.

must not panic

import ./c3 { Link }
import ./sorting

// Says that the handler named `by` wishes `first` to be ahead of `second`, and is one of the two.
pub data Wish { by: Text, first: Text, second: Text }

pub Wish is Shown {
  fn text(self) -> Text { "{@by} puts {@first} ahead of {@second}" }
}

// Each wish's `second` is the next one's `first`, and the last leads back to the first.
pub data Ring { wishes: List<Wish> }

// What a named handler was added with.
pub data Tag { name: Text, ahead_of: List<Text>, behind: List<Text> }

// `tags` is by number, and `order` has the numbers from most specific to least. Neither has to go
// past the newest named handler. Those after it have no names and stand last, oldest first, so
// adding one costs nothing here.
pub type Lineup { pub readonly tags: List<Tag?> = [], order: List<Int> = [] }

pub fn Lineup.new() -> Lineup { Lineup {} }

pub fn Lineup.find(self, name: Str) -> Int? {
  @tags.find_where(tag => tag is some(found) and found.name == name)
}

pub fn Lineup.name_of(self, number: Int) -> Text? {
  tag = try @tags.get(number)
  tag?.name
}

pub fn Lineup.number_at(self, place: Int) -> Int { @order.get(place) else place }

// Adds the newest handler, which has `number` older ones. A refusal changes nothing.
pub fn Lineup.add(edit self, number: Size, take tag: Tag) fails Ring {
  proved require number >= @tags.size

  tag.refuse_if_contradictory()
  size_before = @tags.size
  @tags.grow_to(number, none)
  @tags.push(tag)
  @order = arrange(@tags) catch ring {
    @tags.truncate(size_before)
    fail ring
  }
}

// Each newer handler's number goes down by one.
pub fn Lineup.remove(edit self, number: Int) {
  proved require 0 <= number < @tags.size

  // Others may have been hurried along for this one's sake, so the rest are sorted afresh.
  @tags.remove(number)
  @order = arrange(@tags) catch _ { panic("fewer wishes can't clash") }
}

// These wishes could never be met, so they don't wait for the other handler to arrive.
fn Tag.refuse_if_contradictory(self) fails Ring {
  if @ahead_of.has(@name) or @behind.has(@name) {
    fail Ring { wishes: [Wish { by: @name, first: @name, second: @name }] }
  }

  behind = Set.of(@behind)
  other = @ahead_of.first_where(name => behind.has(name)) else return
  fail Ring {
    wishes: [
      Wish { by: @name, first: @name, second: other },
      Wish { by: @name, first: other, second: @name },
    ],
  }
}

fn arrange(tags: [Tag?]) -> List<Int> fails Ring {
  match sorting.sort(tags.size, links_between(tags)) {
    :sorted(order) => order
    :stuck(ring) => fail Ring { wishes: ring.map(link => wish_behind(tags, link)) }
  }
}

// Returns a link for each wish about a handler that's there. Its source is the one that wishes.
fn links_between(tags: [Tag?]) -> List<Link> {
  numbers = numbers_by_name(tags)
  var links = List<Link>()
  for source, entry in tags {
    tag = entry else continue
    for name in tag.ahead_of {
      if numbers.get(name) is some(second) { links.push(Link { source, first: source, second }) }
    }

    for name in tag.behind {
      if numbers.get(name) is some(first) { links.push(Link { source, first, second: source }) }
    }
  }

  links
}

fn numbers_by_name(tags: [Tag?]) -> Map<Str, Int> {
  var numbers = Map<Str, Int>()
  numbers.reserve(tags.size)
  for number, entry in tags {
    if entry is some(tag) { numbers[tag.name] = number }
  }

  numbers
}

fn wish_behind(tags: [Tag?], link: Link) -> Wish {
  Wish {
    by: linked_name(tags, link.source),
    first: linked_name(tags, link.first),
    second: linked_name(tags, link.second),
  }
}

fn linked_name(tags: [Tag?], number: Int) -> Text {
  tag = tags[number] else panic("only named handlers are linked")
  tag.name
}
