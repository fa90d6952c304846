import lineage { Clash, Declaration }
import random
import ./clash_checks { check_ring }
import ./samples { Drawn, documents, hierarchy, parse, random_hierarchy, refusal_of }

// Returns the clash that the last of the declarations causes.
fn clash_of(text: Str) -> Clash {
  (earlier, some(last)) = text.cut_last(';') else panic("there's only one declaration")
  var kinds = hierarchy(earlier)
  Declaration { kind, parents } = parse(last)[0]
  refusal = refusal_of(() => kinds.declare(kind, parents))
  :clash(clash) = refusal else fail refusal
  clash
}

fn demands_of(text: Str) -> List<Text> { clash_of(text).demands.map(demand => "{demand}") }

test "two parents disagree" {
  clash = clash_of("A; B; X A B; Y B A; Z X Y")
  expect clash.declarations() == parse("Z X Y; X A B; Y B A")
  expect "{clash}" == "can't declare Z(X, Y): X(A, B) lists A before B; Y(B, A) lists B before A"
}

test "a parent is listed before its own child" {
  expect demands_of("A; B A; C A B")
    == ["B(A) puts B before its parent A", "C(A, B) lists A before B"]
  expect clash_of("A; B A; C A B").declarations() == parse("C A B; B A")
}

test "each step of a line of descent is named" {
  expect clash_of("A; B A; C B; D A C").declarations() == parse("D A C; C B; B A")
}

test "the blame goes to the kinds that set the order, and not to those that inherit it" {
  clash = clash_of("A; B; X A B; Y B A; X2 X; Y2 Y; Other; Z Other X2 Y2")
  expect clash.declarations() == parse("Z Other X2 Y2; X A B; Y B A")
}

test "three parents clash though any two of them agree" {
  clash = clash_of("A; B; C; X A B; Y B C; W C A; Z X Y W")
  expect clash.declarations() == parse("Z X Y W; X A B; Y B C; W C A")
}

test "a ring starts where the search for it came round, and not at the first parent in it" {
  expect clash_of("{documents}; Footnote Pull Citation Bookmark").declarations()
    == parse("Footnote Pull Citation Bookmark; Bookmark Link Quote; Citation Quote Link")
}

test "parents that are listed far apart make one demand" {
  expect demands_of("A; B; M; N; X A M N B; Y B A; Z X Y")
    == ["X(A, M, N, B) lists A before B", "Y(B, A) lists B before A"]
}

test "parents that are listed far apart make one demand, even if those between them are related" {
  expect demands_of("A; B; M B; N; X A M N B; Y B A; Z X Y")
    == ["X(A, M, N, B) lists A before B", "Y(B, A) lists B before A"]
  expect demands_of("A; B; P; M P; N; O; X A M N O P B; Y B A; Z X Y")
    == ["X(A, M, N, O, P, B) lists A before B", "Y(B, A) lists B before A"]
}

test "a chain of declarations is followed through any place in a list of parents" {
  clash = clash_of("A; B; M; N B; X M A N; Y B A; Z X Y")
  expect clash.declarations() == parse("Z X Y; X M A N; N B; Y B A")
  expect clash.demands.map(demand => demand.reason()) == [:listed, :parent, :listed]
}

test "an order that only C3 chose is traced to the kind where it chose" {
  expect demands_of("A; B; P A; Q B; X P Q; X2 X; Y B A; Z X2 Y")
    == ["X(P, Q) merges its ancestors with A before B", "Y(B, A) lists B before A"]
}

test "a kind whose parents left it no choice isn't blamed for its order" {
  // P chose A before M, and Q lists M before B, so it makes no difference how X lists them.
  joined = each("X P Q", "X Q P")
  expect demands_of("A; B; M; A2 A; M2 M; P A2 M2; Q M B; {joined}; Y B A; Z X Y") == [
    "P(A2, M2) merges its ancestors with A before M",
    "Q(M, B) lists M before B",
    "Y(B, A) lists B before A",
  ]
}

test "a kind's own list of parents can be part of what left it no choice" {
  expect demands_of("A; B; M; A2 A; M2 M; P A2 M2; X P M B; Y B A; Z X Y") == [
    "P(A2, M2) merges its ancestors with A before M",
    "X(P, M, B) lists M before B",
    "Y(B, A) lists B before A",
  ]
}

test "every clash is a ring of demands that its declarations really make" (seed: u64) {
  var rng = random.new(seed)
  Drawn { accepted, refused, .. } = random_hierarchy(edit rng, 16)
  for (declaration, clash) in refused {
    expect clash.refused == declaration
    check_ring(clash, accepted)
  }
}

// Random declarations mostly clash outright. These clash over orders that C3 had a part in.
test "reversing any two kinds of an order makes a ring of real demands" (seed: u64) {
  var rng = random.new(seed)
  drawn = random_hierarchy(edit rng, 14, more_parents_every: 4)
  var accepted = copy drawn.accepted
  newest = copy accepted.key_at(accepted.size - 1)
  order = drawn.kinds.order(newest)
  for j in 1..order.size {
    for i in 1..j {
      var trial = copy drawn.kinds
      accepted["reversed"] = [order[j], order[i]]
      trial.declare("reversed", accepted["reversed"]) catch :clash(_) { continue }
      refusal = refusal_of(() => trial.declare("both", [newest, "reversed"]))
      :clash(clash) = refusal else fail refusal
      check_ring(clash, accepted)
    }
  }
}
