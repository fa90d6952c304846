import lineage { Declaration, Hierarchy }
import random
import ./model
import ./samples { hierarchy, parse, random_declaration }

expect Hierarchy.of([]).declarations().is_empty()

test "a kind can come before its parents, or build on an earlier batch" {
  var kinds = Hierarchy.of(parse("C A B; A O; O; B O"))
  kinds.declare_all(parse("E D C; D A"))
  expect kinds.order("E") == ["E", "D", "C", "A", "B", "O"]
  expect kinds.declarations() == parse("O; A O; B O; C A B; D A; E D C")
}

test "a cycle comes back with just the declarations that are on it" {
  _ = Hierarchy.of(parse("Leaf A; O; A B O; B C; C O A")) catch refusal {
    :clash(clash) = refusal else fail refusal
    expect clash.declarations() == parse("A B O; B C; C O A")
    expect clash.demands.map(demand => "{demand.first}{demand.second}") == ["AB", "BC", "CA"]
    expect clash.demands.all(demand => demand.reason() == :parent)
    return
  }

  panic("the cycle was accepted")
}

test "a refused batch leaves none of its kinds behind" {
  var kinds = hierarchy("A; B A")
  (batch, message): (Str, Str) = each(
    ("C B; D C; E X", "can't declare E(X): its parent X isn't declared"),
    ("C B; D C C", "can't declare D(C, C): it lists C twice"),
    ("C B; C A", "can't declare C(A): C(B) is already declared"),
    ("C B; B C", "can't declare B(C): B(A) is already declared"),
    ("C B; D D", "can't declare D(D): D(D) puts D before its parent D"),
    (
      "D A C; C A",
      "can't declare D(A, C): C(A) puts C before its parent A; D(A, C) lists A before C",
    ),
  )

  kinds.declare_all(parse(batch)) catch refusal {
    expect "{refusal}" == message
    expect kinds.declarations() == parse("A; B A")
    kinds.declare_all(parse("D; C D B"))
    expect kinds.order("C") == ["C", "D", "B", "A"]
    return
  }

  panic("the batch was accepted")
}

test "the order of a batch makes no difference" (seed: u64) {
  var rng = random.new(seed), parents_of = Map<Text, List<Text>>(), batch = List<Declaration>()
  for number in 0..rng.below(9) {
    declaration = random_declaration(edit rng, "k{number}", parents_of.keys())
    parents_of[declaration.kind] = declaration.parents
    batch.push(declaration)
  }

  rng.shuffle(edit batch)
  var kinds = Hierarchy.new()
  if parents_of.any((kind, _) => model.order(parents_of, kind) is none) {
    expect kinds.declare_all(batch) fails :clash(_)
    expect kinds.declarations().is_empty()
  } else {
    kinds.declare_all(batch)
    for kind, _ in parents_of { expect kinds.order(kind) == model.order(parents_of, kind) }
  }
}

test "a long cycle doesn't overflow the stack" {
  size = 100_000
  batch = List.filled_by(size, i => Declaration { kind: "k{i}", parents: ["k{(i + 1) % size}"] })
  expect Hierarchy.of(batch) fails :clash(_)
}
