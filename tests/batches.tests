import lineage { Declaration, Hierarchy, Refusal }
import random
import ./clash_checks { check_cycle, check_ring }
import ./model
import ./samples { document_kinds, hierarchy, parse, random_declaration, refusal_of }

expect Hierarchy.of([]).declarations().is_empty()

test "a kind can come before its parents, or build on an earlier batch" {
  var kinds = Hierarchy.of(parse("C A B; A O; O; B O"))
  kinds.declare_all(parse("E D C; D A"))
  expect kinds.order("E") == ["E", "D", "C", "A", "B", "O"]
  expect kinds.declarations() == parse("O; A O; B O; C A B; D A; E D C")
}

test "a cycle comes back with just the declarations that are on it" {
  refusal = refusal_of(() => Hierarchy.of(parse("Leaf A; O; A B O; B C; C O A")))
  :clash(clash) = refusal else fail refusal
  expect clash.declarations() == parse("A B O; B C; C O A")
  expect clash.demands.map(demand => "{demand.first}{demand.second}") == ["AB", "BC", "CA"]
  expect clash.demands.all(demand => demand.reason() == :parent)
}

test "a refused batch leaves none of its kinds behind" {
  var kinds = hierarchy("A; B A")
  (batch, message): (Str, Str) = each(
    ("C B; D C; E X", "can't declare E(X): its parent X isn't declared"),
    ("C B; D C C", "can't declare D(C, C): it lists C twice"),
    ("C B; C A", "can't declare C(A): the batch also has C(B)"),
    ("C B; B C", "can't declare B(C): B(A) is already declared"),
    ("C B; D D", "can't declare D(D): D(D) puts D before its parent D"),
    (
      "D A C; C A",
      "can't declare D(A, C): C(A) puts C before its parent A; D(A, C) lists A before C",
    ),
  )

  refusal = refusal_of(() => kinds.declare_all(parse(batch)))
  expect "{refusal}" == message
  expect kinds.declarations() == parse("A; B A")
  kinds.declare_all(parse("D; C D B"))
  expect kinds.order("C") == ["C", "D", "B", "A"]
}

test "a batch that uses a new name twice isn't told that the kind is declared" {
  var kinds = hierarchy("Node")
  refusal = refusal_of(() => kinds.declare_all(parse("A Node; B A; A")))
  expect "{refusal}" == "can't declare A(): the batch also has A(Node)"
  expect refusal
    == :repeated_kind(Declaration { kind: "A", parents: ["Node"] }, Declaration { kind: "A" })
  expect not kinds.has("A") and not kinds.has("B")
}

test "a new hierarchy can't have even the same declaration twice" {
  refusal = refusal_of(() => Hierarchy.of(parse("A; A")))
  expect "{refusal}" == "can't declare A(): the batch also has A()"
}

test "a kind that was there before is already declared, even if the batch has it twice" {
  var kinds = hierarchy("Node; Quote Node; Draft; Locked")
  refusal = refusal_of(() => kinds.declare_all(parse("Quote Draft; Quote Locked")))
  expect "{refusal}" == "can't declare Quote(Draft): Quote(Node) is already declared"
}

test "of a batch's names that are taken or used twice, the first is reported, before all else" {
  var kinds = hierarchy("Node")
  (batch, refused): (Str, Str) = each(
    ("A Nobody; A Node; Node A; A A", "A(Node)"),
    ("A Nobody; Node A; A Node", "Node(A)"),
    ("A; B B; B A; A B", "B(A)"),
  )

  refusal = refusal_of(() => kinds.declare_all(parse(batch)))
  expect "{refusal}".starts_with("can't declare {refused}: ")
}

test "a batch is checked for names, then for cycles, and then kind by kind, parents first" {
  var kinds = document_kinds()
  (batch, message): (Str, Str) = each(
    ("A; A Node; A Draft", "can't declare A(Node): the batch also has A()"),
    (
      "A Nobody; B C; C B",
      "can't declare B(C): B(C) puts B before its parent C; C(B) puts C before its parent B",
    ),
    ("A B Nobody; B Node Node", "can't declare B(Node, Node): it lists Node twice"),
  )

  refusal = refusal_of(() => kinds.declare_all(parse(batch)))
  expect "{refusal}" == message
}

test "the order of a batch makes no difference" (seed: u64) {
  var rng = random.new(seed), parents_of = Map<Text, List<Text>>(), batch = List<Declaration>()
  for number in 0..rng.below(9) {
    declaration = random_declaration(edit rng, "k{number}", parents_of.keys())
    parents_of[declaration.kind] = declaration.parents
    batch.push(declaration)
  }

  rng.shuffle(edit batch)
  var kinds = Hierarchy.new()
  if parents_of.any((kind, _) => model.order(parents_of, kind) is none) {
    expect kinds.declare_all(batch) fails :clash(_)
    expect kinds.declarations().is_empty()
  } else {
    kinds.declare_all(batch)
    for kind, _ in parents_of { expect kinds.order(kind) == model.order(parents_of, kind) }
  }
}

test "batches that build on each other are accepted just when they're possible" (seed: u64) {
  var rng = random.new(seed), kinds = Hierarchy.new(), accepted = Map<Text, List<Text>>()
  for _ in 0..8 {
    batch = random_batch(edit rng, accepted.keys())
    before = kinds.declarations()
    var wanted = copy accepted
    for declaration in batch { wanted[declaration.kind] = declaration.parents }
    is_possible = wanted.size == accepted.size + batch.size and model.is_possible(wanted)

    kinds.declare_all(batch) catch refusal {
      expect not is_possible and kinds.declarations() == before
      check_refusal(refusal, before, batch, wanted)
      continue
    }

    expect is_possible
    accepted = wanted
    after = kinds.declarations()
    expect after[..before.size] == before and after.size == accepted.size
    for i, declaration in after {
      expect declaration.parents == accepted[declaration.kind]
      expect declaration.parents.all(parent => after[..i].any(other => other.kind == parent))
      expect kinds.order(declaration.kind) == model.order(accepted, declaration.kind)
    }

    // The same kinds, declared all at once and children first, get the same orders.
    rebuilt = Hierarchy.of(after.reversed())
    expect rebuilt.declarations().size == after.size
    for kind, _ in accepted { expect rebuilt.order(kind) == kinds.order(kind) }
  }
}

// Makes up a batch that builds on `declared`. Its new names are those of any refused batch again.
fn random_batch(edit rng: random.Rng, declared: [Text]) -> List<Declaration> {
  var names = copy declared, batch = List<Declaration>()
  for _ in 0..rng.below(5) {
    declaration = random_declaration(edit rng, "k{names.size}", names)
    names.push(declaration.kind)
    batch.push(declaration)
  }

  // Any name may be put in any place, which can make a cycle, use a name twice or leave one out.
  names.push("stranger")
  for edit declaration in batch {
    name = names[rng.below(names.size)]
    match rng.below(12) {
      0 => declaration.kind = name
      1 | 2 => declaration.parents.insert(rng.below(declaration.parents.size + 1), name)
      else => {}
    }
  }

  rng.shuffle(edit batch)
  batch
}

// `wanted` has the parents of the kinds that were declared before, and of those in the batch.
fn check_refusal(
  refusal: Refusal,
  before: [Declaration],
  batch: [Declaration],
  wanted: Map<Text, List<Text>>,
) {
  match refusal {
    :already_declared(existing, refused) =>
      expect batch.has(refused) and existing.kind == refused.kind and before.has(existing)
    :repeated_kind(earlier, later) => {
      expect model.is_before(batch, earlier, later) and earlier.kind == later.kind
      expect not before.any(existing => existing.kind == later.kind)
    }
    :unknown_parent(declaration, parent) =>
      expect batch.has(declaration) and declaration.parents.has(parent) and not wanted.has(parent)
    :repeated_parent(declaration, parent) =>
      expect batch.has(declaration) and model.is_before(declaration.parents, parent, parent)
    :clash(clash) => {
      expect batch.has(clash.refused)
      if model.is_on_cycle(wanted, clash.refused.kind) {
        check_cycle(clash, batch)
      } else {
        check_ring(clash, wanted)
      }
    }
  }
}

test "a long cycle doesn't overflow the stack" {
  size = 100_000
  batch = List.filled_by(size, i => Declaration { kind: "k{i}", parents: ["k{(i + 1) % size}"] })
  expect Hierarchy.of(batch) fails :clash(_)
}
