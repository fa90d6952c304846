import lineage { Declaration, Hierarchy, UnknownKind }
import random
import ./model
import ./samples { Drawn, document_kinds, hierarchy, random_hierarchy, refusal_of }

expect hierarchy("A").order("A") == ["A"]
expect hierarchy("A").order("B") fails UnknownKind { kind: "B" }
expect "{UnknownKind { kind: "B" }}" == "the kind B isn't declared"

test "a shared ancestor comes once, after everything that inherits from it" {
  expect hierarchy("O; A O; B O; C A B").order("C") == ["C", "A", "B", "O"]
}

test "kinds needn't share a root" {
  expect hierarchy("X; Y; A X; B Y; C A B").order("C") == ["C", "A", "X", "B", "Y"]
}

test "the example from the description of Python 2.3's method resolution order" {
  kinds = hierarchy("O; A O; B O; C O; D O; E O; K1 A B C; K2 D B E; K3 D A; Z K1 K2 K3")
  expect kinds.order("Z").join(" ") == "Z K1 K2 K3 D A B C E O"
}

test "the boats from the paper that introduced C3" {
  kinds = hierarchy(
    "boat; day boat; wheel boat; engineless day; multihull day; pedal_wheel engineless wheel;"
      + "catamaran multihull; pedalo pedal_wheel catamaran"
  )

  expect kinds.order("pedalo").join(" ")
    == "pedalo pedal_wheel engineless catamaran multihull day wheel boat"
}

test "any text is a name, and names are compared exactly" {
  var kinds = Hierarchy.new()
  for name in ["", "é", "É", "a b"] { kinds.declare(name) }
  kinds.declare("all", ["a b", "É", "", "é"])
  expect kinds.order("all") == ["all", "a b", "É", "", "é"]
}

test "a bad declaration is refused with its reason, and changes nothing" {
  var kinds = hierarchy("A; B A")
  before = kinds.declarations()
  (kind, parents, message): (Str, List<Text>, Str) = each(
    ("B", [], "can't declare B(): B(A) is already declared"),
    ("B", ["A"], "can't declare B(A): B(A) is already declared"),
    ("C", ["A", "X"], "can't declare C(A, X): its parent X isn't declared"),
    ("C", ["B", "A", "B"], "can't declare C(B, A, B): it lists B twice"),
    ("C", ["A", "C"], "can't declare C(A, C): C(A, C) puts C before its parent C"),
  )

  refusal = refusal_of(() => kinds.declare(kind, parents))
  expect "{refusal}" == message
  expect kinds.declarations() == before and not kinds.has("C")
}

test "a taken name is reported first, then the first bad parent, and only then a clash" {
  var kinds = document_kinds()
  (kind, parents, problem): (Str, List<Text>, Str) = each(
    ("Quote", ["Nobody"], "Quote(Node) is already declared"),
    ("A", ["Nobody", "Node", "Node"], "its parent Nobody isn't declared"),
    ("A", ["Node", "Node", "Nobody"], "it lists Node twice"),
    ("A", ["A", "Nobody"], "A(A, Nobody) puts A before its parent A"),
    ("A", ["Node", "Quote", "Nobody"], "its parent Nobody isn't declared"),
  )

  refusal = refusal_of(() => kinds.declare(kind, parents))
  expect "{refusal}" == "can't declare {kind}({parents.join(", ")}): {problem}"
}

test "it accepts and orders kinds just as the textbook does" (seed: u64) {
  var rng = random.new(seed)
  Drawn { kinds, accepted, refused } = random_hierarchy(edit rng, 12)
  for (declaration, _) in refused {
    var wanted = copy accepted
    wanted[declaration.kind] = declaration.parents
    expect model.order(wanted, declaration.kind) is none
  }

  // Every declaration has been made by now, so this shows that the later ones left the rest alone.
  expect kinds.declarations() == accepted.map((kind, parents) => Declaration { kind, parents })
  for kind, _ in accepted { expect kinds.order(kind) == model.order(accepted, kind) }
}
