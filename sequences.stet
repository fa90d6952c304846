// Terms for the order of a list's items, which the other modules' claims share. They're never
// compiled.

// `order` has every item of `list`, and no two of them the other way round.
pub spec fn keeps<T: Exact + Equal>(order: [T], list: [T]) -> Bool {
  (every item in list { order.has(item) }) and never_reverses(order, list)
}

pub spec fn never_reverses<T: Exact + Equal>(order: [T], list: [T]) -> Bool {
  every i in 0..list.size, j in 0..list.size, a in 0..order.size, b in 0..order.size {
    if i < j and order[a] == list[i] and order[b] == list[j] { a < b }
  }
}

pub spec fn has_no_repeats<T: Exact + Equal>(order: [T]) -> Bool {
  every a in 0..order.size, b in 0..a { order[a] != order[b] }
}

pub spec fn is_before<T: Exact + Equal>(list: [T], first: T, second: T) -> Bool {
  any j in 0..list.size, i in 0..j { list[i] == first and list[j] == second }
}

pub proof fn keeping_is_transitive<T: Exact + Equal>(outer: [T], middle: [T], inner: [T]) {
  require keeps(outer, middle), keeps(middle, inner)
  claim keeps(outer, inner)
}
