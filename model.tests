// A slow, plain C3, written from the method's definition. It calls nothing of the package's.

// Takes the first head that's in no list's tail, removes it from every list, and repeats.
pub fn merge<T: Equal + Copy + Owned>(lists: [List<T>]) -> List<T>? {
  left = lists.filter(list => not list.is_empty())
  if left.is_empty() { return [] }

  heads = left.map(list => list[0])
  head = try heads.first_where(head => not left.any(list => list[1..].has(head)))
  var merged: List<T> = [head]
  merged.append(try merge(left.map(list => list.filter(item => item != head))))
  merged
}
