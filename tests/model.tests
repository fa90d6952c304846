// A slow, plain C3 and a slow sort, written from their definitions. They call nothing of the
// package's.

// Takes the first head that's in no list's tail, removes it from every list, and repeats.
pub fn merge<T: Equal + Copy + Owned>(lists: [List<T>]) -> List<T>? {
  left = lists.filter(list => not list.is_empty())
  if left.is_empty() { return [] }

  heads = left.map(list => list[0])
  head = try heads.first_where(head => not left.any(list => list[1..].has(head)))
  var merged: List<T> = [head]
  merged.append(try merge(left.map(list => list.filter(item => item != head))))
  merged
}

// Returns the kind and its ancestors, or none if they have no order. Every kind that it reaches has
// to be in `parents_of`, and none may inherit from itself.
pub fn order(parents_of: Map<Text, List<Text>>, kind: Str) -> List<Text>? {
  var lists = List<List<Text>>()
  for parent in parents_of[kind] { lists.push(try order(parents_of, parent)) }
  lists.push(parents_of[kind])

  var whole: List<Text> = [kind]
  whole.append(try merge(lists))
  whole
}

// Takes a mix's kinds from left to right, less repeats. One that has ancestors among those taken
// goes just before the first of them, and any other goes last.
pub fn by_precedence(parents_of: Map<Text, List<Text>>, mix: [Text]) -> List<Text> {
  var taken = List<Text>()
  for i, kind in mix {
    if mix[..i].has(kind) { continue }
    ancestors = order(parents_of, kind) else panic("a listed kind has an order")
    places = ancestors.filter_map(ancestor => taken.find(ancestor))
    taken.insert(places.min() else taken.size, kind)
  }

  taken
}

pub fn is_before<T: Equal + Copy + Owned>(list: [T], first: T, second: T) -> Bool {
  list.find(first) is some(at) and list[at + 1..].has(second)
}

// Returns what the declarations of `kinds` put after `first`, by themselves or in a chain.
pub fn asked_to_follow(parents_of: Map<Text, List<Text>>, kinds: [Text], first: Str) -> Set<Text> {
  var followers = Set<Text>()
  for _ in kinds {
    for kind in kinds {
      var line: List<Text> = [kind]
      line.extend(parents_of[kind])
      if line.find_where(name => name == first or followers.has(name)) is some(at) {
        followers.extend(line[at + 1..])
      }
    }
  }

  followers
}

// Returns how few of these kinds' declarations it takes to make a chain from `first` to `second`.
pub fn fewest_demands(
  parents_of: Map<Text, List<Text>>,
  kinds: [Text],
  first: Str,
  second: Str,
) -> Int? {
  var reached: List<Text> = [first]
  for count in 1..=kinds.size {
    var next = copy reached
    for kind in kinds {
      line: List<Text> = [kind] + parents_of[kind]
      if line.find_where(name => reached.has(name)) is some(at) {
        for name in line[at + 1..] { next.push_unique(name) }
      }
    }

    if next.has(second) { return count }
    reached = next
  }

  none
}

// Says whether the kind is its own ancestor. A name that isn't in `parents_of` has no parents.
pub fn is_on_cycle(parents_of: Map<Text, List<Text>>, kind: Str) -> Bool {
  var ancestors = Set.of(parents_of[kind])
  for _ in 0..parents_of.size {
    for child, parents in parents_of {
      if ancestors.has(child) { ancestors.extend(parents) }
    }
  }

  ancestors.has(kind)
}

// Says whether every kind has an order, however the kinds were declared.
pub fn is_possible(parents_of: Map<Text, List<Text>>) -> Bool {
  parents_of.all((_, parents) => parents.all(parent => parents_of.has(parent)))
    and not parents_of.any((kind, _) => is_on_cycle(parents_of, kind))
    and parents_of.all((kind, _) => order(parents_of, kind) is not none)
}

// Tries every order of the numbers below `size` that has each pair's first ahead of its second. The
// best has 0 as far ahead as it can be, then 1, and so on.
pub fn best_order(size: Size, pairs: [(Int, Int)]) -> List<Int>? {
  var orders: List<List<Int>> = [[]]
  for item in 0..size {
    orders = orders
      .flat_map(order => List.filled_by(item + 1, at => order[..at] + [item] + order[at..]))
      .filter(order => {
        pairs.all(((a, b)) => a > item or b > item or is_before(order, a, b))
      })
  }

  copy orders.min_by(
    order => List.filled_by(size, item => order.find(item) else panic("it's there"))
  )
}
