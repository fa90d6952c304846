// Orders one kind's handlers in one role by their wishes. It knows a handler only by its number,
// which counts from the oldest.

must not panic

part proofs/wishing

import ./rings { Edge, is_simple_ring }
import ./sorting { SortEdge, has_each_once, has_edge }

// Says that the handler named `by` wishes `first` to be ahead of `second`, and is one of the two.
pub data Wish { by: Text, first: Text, second: Text }

pub Wish is Edge {
  End = Text
  spec fn first(self) -> Text { @first }
  spec fn second(self) -> Text { @second }
}

pub Wish is Shown {
  fn text(self) -> Text { "{@by} puts {@first} ahead of {@second}" }
}

// Each wish's `second` is the next one's `first`, and the last leads back to the first.
pub data Ring { wishes: List<Wish> }

// What a named handler was added with.
pub data Tag { name: Text, ahead_of: List<Text>, behind: List<Text> }

// `tags` is by number, and `order` has the numbers from most specific to least. Neither has to go
// past the newest named handler. Those after it have no names and stand last, oldest first, so
// adding one costs nothing here.
pub type Lineup { pub readonly tags: List<Tag?> = [], order: List<Int> = [] }
  claim has_unique_names(@tags) and is_best_order(@order, @tags)

pub fn Lineup.new() -> Lineup {
  claim result.tags.is_empty()

  Lineup {}
}

pub fn Lineup.find(self, name: Str) -> Int? {
  claim (result is not none) == has_name(@tags, name)
  claim if result is some(number) { is_named(@tags, number, name) }

  @tags.find_where(tag => tag is some(found) and found.name == name)
}

pub fn Lineup.name_of(self, number: Int) -> Text? {
  tag = try @tags.get(number)
  tag?.name
}

pub fn Lineup.number_at(self, place: Int) -> Int { @order.get(place) else place }

// Adds the newest handler, which has `number` older ones. A refusal changes nothing.
pub fn Lineup.add(edit self, number: Size, take tag: Tag) fails Ring {
  spec all = padded(old @tags, number) + [old tag]

  proved require number >= @tags.size and not has_name(@tags, tag.name)
  claim if fails {
    identical(self, old self)
  } else {
    @tags == all and not (old tag).is_contradictory()
  }

  claim if fails ring {
    (old tag).clashes_alone(ring.wishes) or is_ring_among(ring.wishes, all)
  }

  claim if fails { (old tag).is_contradictory() or not can_be_met(all) }

  tag.refuse_if_contradictory()
  size_before = @tags.size
  @tags.grow_to(number, none)
  @tags.push(tag)
  prove @tags == all
  @order = arrange(@tags) catch ring {
    @tags.truncate(size_before)
    fail ring
  }
}

// Each newer handler's number goes down by one.
pub fn Lineup.remove(edit self, number: Int) {
  proved require 0 <= number < @tags.size
  claim @tags == (old @tags).without(number)

  // Others may have been hurried along for this one's sake, so the rest are sorted afresh.
  @tags.remove(number)
  @order = arrange(@tags) catch ring {
    proof ring_was_there_before(ring.wishes, old @tags, number)
    proof ring_has_no_order(ring.wishes, old @tags, old @order)
    panic("fewer wishes can't clash")
  }
}

// The rule for ties. No order that meets the wishes has a handler further ahead than the best does,
// unless it moves an older one.
pub proof fn none_could_be_further_ahead(tags: [Tag?], best: [Int], other: [Int], place: Int) {
  require is_best_order(best, tags), meets_wishes(other, tags), 0 <= place < best.size
  require every at, number in best {
    if number < best[place] { other[at] == number }
  }

  claim not other[..place].has(best[place])

  // If it were, so would all that's ahead of it in the best order be, and there isn't room.
  if other[..place].has(best[place]) {
    leaders_come_along(tags, best, other, place, 0)
    pigeonhole(best[..place + 1], number => number, other[..place])
  }
}

pub proof fn only_one_best_order(tags: [Tag?], a: [Int], b: [Int]) {
  require is_best_order(a, tags), is_best_order(b, tags)
  claim a == b

  oldest_stand_alike(tags, a, b, tags.size)
}

pub proof fn Lineup.stays_best(self, size: Int) {
  require size >= @tags.size
  claim is_best_order(@order_up_to(size), padded(@tags, size))
  claim has_unique_names(padded(@tags, size))

  padding_keeps_best(@tags, @order, padded(@tags, size), @order_up_to(size))
}

// These wishes could never be met, so they don't wait for the other handler to arrive.
fn Tag.refuse_if_contradictory(self) fails Ring {
  claim fails == @is_contradictory()
  claim if fails ring { @clashes_alone(ring.wishes) }

  if @ahead_of.has(@name) or @behind.has(@name) {
    fail Ring { wishes: [Wish { by: @name, first: @name, second: @name }] }
  }

  behind = Set.of(@behind)
  other = @ahead_of.first_where(name => behind.has(name)) else return
  fail Ring {
    wishes: [
      Wish { by: @name, first: @name, second: other },
      Wish { by: @name, first: other, second: @name },
    ],
  }
}

fn arrange(tags: [Tag?]) -> List<Int> fails Ring {
  proved require has_unique_names(tags)
  claim if succeeds { is_best_order(result, tags) }
  claim if fails ring { is_ring_among(ring.wishes, tags) and not can_be_met(tags) }

  match sorting.sort(tags.size, edges_between(tags)) {
    :sorted(order) => order
    :stuck(ring) => {
      wishes = ring.map(edge => wish_behind(tags, edge))
      proof naming_keeps_ring(ring, wishes, tags)
      prove every order: List<Int> { not meets_wishes(order, tags) } by {
        ring_has_no_order(wishes, tags, order)
      }

      fail Ring { wishes }
    }
  }
}

// Returns an edge for each wish about a handler that's there.
fn edges_between(tags: [Tag?]) -> List<SortEdge> {
  proved require has_unique_names(tags)
  claim every edge in result { is_wished(tags, edge) }
  claim has_edges_of(result, tags, tags.size)

  numbers = numbers_by_name(tags)
  var edges = List<SortEdge>()
  for by, entry in tags {
    invariant has_edges_of(edges, tags, by)

    tag = entry else continue
    spec before = edges
    for done, name in tag.ahead_of {
      invariant before.is_prefix_of(edges) and every edge in edges { is_wished(tags, edge) }
      invariant every i in 0..done {
        if numbers.get(tag.ahead_of[i]) is some(second) { has_edge(edges, by, second) }
      }

      if numbers.get(name) is some(second) { edges.push(SortEdge { by, first: by, second }) }
    }

    spec between = edges
    for done, name in tag.behind {
      invariant between.is_prefix_of(edges) and every edge in edges { is_wished(tags, edge) }
      invariant every i in 0..done {
        if numbers.get(tag.behind[i]) is some(first) { has_edge(edges, first, by) }
      }

      if numbers.get(name) is some(first) { edges.push(SortEdge { by, first, second: by }) }
    }
  }

  edges
}

fn numbers_by_name(tags: [Tag?]) -> Map<Str, Int> {
  proved require has_unique_names(tags)
  claim is_index(result, tags, tags.size)

  var numbers = Map<Str, Int>()
  numbers.reserve(tags.size)
  for number, entry in tags {
    if entry is some(tag) { numbers[tag.name] = number }
  }

  numbers
}

fn wish_behind(tags: [Tag?], edge: SortEdge) -> Wish {
  proved require is_wished(tags, edge)
  claim stands_for(tags, result, edge)

  Wish {
    by: name_at(tags, edge.by),
    first: name_at(tags, edge.first),
    second: name_at(tags, edge.second),
  }
}

fn name_at(tags: [Tag?], number: Int) -> Text {
  proved require tag_at(tags, number) is not none
  claim is_named(tags, number, result)

  tag = tags[number] else panic("only named handlers have edges")
  tag.name
}

// The claims above are written in terms of these definitions, which are never compiled.

pub spec fn tag_at(tags: [Tag?], number: Int) -> Tag? {
  if 0 <= number < tags.size { tags[number] } else { none }
}

// The tags of `size` handlers, counting the newest ones that have none.
pub spec fn padded(tags: [Tag?], size: Int) -> [Tag?] {
  range_list(0, size).map(number => tag_at(tags, number))
}

pub spec fn Lineup.order_up_to(self, size: Int) -> [Int] {
  range_list(0, size).map(place => if place < @order.size { @order[place] } else { place })
}

pub spec fn is_named(tags: [Tag?], number: Int, name: Str) -> Bool {
  tag_at(tags, number) is some(tag) and tag.name == name
}

pub spec fn has_name(tags: [Tag?], name: Str) -> Bool {
  any number in 0..tags.size { is_named(tags, number, name) }
}

pub spec fn has_unique_names(tags: [Tag?]) -> Bool {
  every a in 0..tags.size, b in 0..a {
    if tags[a] is some(tag) { not is_named(tags, b, tag.name) }
  }
}

// Both handlers are there, and one of them wishes for this order.
pub spec fn must_precede(tags: [Tag?], first: Int, second: Int) -> Bool {
  tag_at(tags, first) is some(a)
    and tag_at(tags, second) is some(b)
    and (a.ahead_of.has(b.name) or b.behind.has(a.name))
}

// The order has each handler once, and meets every wish between two of them.
pub spec fn meets_wishes(order: [Int], tags: [Tag?]) -> Bool {
  has_each_once(order, tags.size) and every i, first in order, j, second in order {
    if must_precede(tags, first, second) { i < j }
  }
}

pub spec fn can_be_met(tags: [Tag?]) -> Bool {
  any order: List<Int> { meets_wishes(order, tags) }
}

// The order meets the wishes, and a handler is only ahead of an older one if it has to be ahead of
// that, or of one between them.
pub spec fn is_best_order(order: [Int], tags: [Tag?]) -> Bool {
  meets_wishes(order, tags) and every j, older in order, i in 0..j {
    if order[i] > older {
      any k in i + 1..=j { must_precede(tags, order[i], order[k]) }
    }
  }
}

pub spec fn Tag.makes(self, wish: Wish) -> Bool {
  wish.by == @name
    and ((wish.first == @name and @ahead_of.has(wish.second))
      or (wish.second == @name and @behind.has(wish.first)))
}

pub spec fn Tag.is_contradictory(self) -> Bool {
  @ahead_of.has(@name) or @behind.has(@name) or any name in @ahead_of { @behind.has(name) }
}

// It's a ring of this handler's own wishes, in which the other name needn't be there.
pub spec fn Tag.clashes_alone(self, ring: [Wish]) -> Bool {
  is_simple_ring(ring) and every wish in ring { @makes(wish) }
}

// It's a ring of wishes that these handlers make about each other.
pub spec fn is_ring_among(ring: [Wish], tags: [Tag?]) -> Bool {
  is_simple_ring(ring) and every wish in ring { has_name(tags, wish.first) and is_made(tags, wish) }
}

pub spec fn is_made(tags: [Tag?], wish: Wish) -> Bool {
  any number in 0..tags.size { tag_at(tags, number) is some(tag) and tag.makes(wish) }
}
