import lineage { Declaration, Handlers, MixRefusal, Plan, Role, Step }
import random
import ./clash_checks { check_demands }
import ./model
import ./samples { Drawn, documents, hierarchy, names, parse, random_hierarchy, refusal_of }

const declared = "{documents}; Sealed Locked; Frozen Locked; Tracked; Edited Tracked"

const kinds = hierarchy(declared)

fn order(mix: Str) -> Text {
  kinds.mixed_order(mix.words().map(word => copy word)).join(" ")
}

test "each kind comes with its ancestors, in the order that they're listed" {
  expect order("Quote Edited") == "Quote Node Edited Tracked"
  expect order("Edited Quote") == "Edited Tracked Quote Node"
  expect order("Locked Citation Edited") == "Locked Citation Quote Link Node Edited Tracked"
}

test "a mix of one kind has that kind's order, and an empty one has an empty order" {
  expect kinds.mixed_order(["Citation"]) == kinds.order("Citation")
  expect kinds.mixed_order([]).is_empty()
}

test "a kind that's listed twice counts where it's first listed" {
  expect order("Edited Locked Edited") == "Edited Tracked Locked"
  expect order("Quote Link Quote") == "Quote Link Node"
}

test "listing an ancestor of an earlier kind changes nothing" {
  expect order("Quote Edited Node") == "Quote Node Edited Tracked"
  expect order("Citation Link Quote") == "Citation Quote Link Node"
}

test "a shared ancestor waits for all that inherit from it" {
  expect order("Quote Link") == "Quote Link Node"
  expect order("Link Edited Quote") == "Link Edited Tracked Quote Node"
}

test "a kind that's listed before its own descendant comes after it" {
  expect order("Node Quote") == "Quote Node"
  expect order("Node Locked Quote") == "Quote Node Locked"
  expect order("Link Quote Citation") == "Citation Quote Link Node"
}

test "a kind goes just before the first of its ancestors, as they stand by then" {
  expect order("Link Draft Citation") == "Citation Quote Link Node Draft"
  expect order("Node Draft Link Citation") == "Citation Quote Link Node Draft"
  expect order("Locked Draft Frozen Sealed") == "Frozen Sealed Locked Draft"
  expect order("Locked Draft Locked Sealed Draft") == "Sealed Locked Draft"
}

test "a kind with no ancestor before it stays where it's listed" {
  expect order("Quote Draft Link") == "Quote Draft Link Node"
  expect order("Quote Draft Node") == "Quote Node Draft"
}

test "a later kind can still go ahead of one that's waiting for a shared ancestor" {
  expect order("Quote Node Draft Link") == "Quote Link Node Draft"
  expect order("Link Draft Citation Pull") == "Citation Draft Pull Quote Link Node"
  expect order("Sealed Draft Frozen") == "Sealed Draft Frozen Locked"
  expect order("Locked Sealed Draft Frozen") == "Sealed Frozen Locked Draft"
}

test "the first kind that isn't declared is named, and asking declares nothing" {
  expect kinds.mixed_order(["Quote", "Nobody", "Nothing"]) fails :unknown_kind("Nobody")
  refusal = refusal_of(() => kinds.mixed_order(["Quote", "Nobody", "Nothing"]))
  expect "{refusal}" == "the kind Nobody isn't declared"
  expect order("Quote Edited") == "Quote Node Edited Tracked"
  expect kinds.declarations() == parse(declared)
}

test "a refusal is of the list as it was given" {
  expect kinds.mixed_order(["Link", "Citation", "Link", "Bookmark"]) fails :clash(
    ["Link", "Citation", "Link", "Bookmark"],
    _,
  )
  expect kinds.mixed_order(["Locked", "Nobody", "Sealed", "Nothing"]) fails :unknown_kind("Nobody")
}

test "kinds whose orders disagree can't be mixed, and the declarations to blame are named" {
  disagreeing = hierarchy("{declared}; Footnote Citation")
  refusal = refusal_of(() => disagreeing.mixed_order(["Footnote", "Locked", "Bookmark"]))
  expect "{refusal}"
    == "can't mix Footnote, Locked, Bookmark: Citation(Quote, Link) lists Quote before Link; "
      + "Bookmark(Link, Quote) lists Link before Quote"
  expect disagreeing.mixed_order(["Citation", "Bookmark", "Nobody"]) fails :unknown_kind("Nobody")
}

test "a mix's clash has the demands that a declaration's has, in the same order" {
  var more = hierarchy("{declared}; P Draft; Q Locked; X P Q; Y Locked Draft")
  (mix, demands): (List<Text>, Text) = each(
    (
      ["X", "Y"],
      "X(P, Q) merges its ancestors with Draft before Locked; "
        + "Y(Locked, Draft) lists Locked before Draft",
    ),
    (
      ["Pull", "Citation", "Bookmark"],
      "Bookmark(Link, Quote) lists Link before Quote; "
        + "Citation(Quote, Link) lists Quote before Link",
    ),
  )

  listed = mix.join(", ")
  expect "{refusal_of(() => more.mixed_order(mix))}" == "can't mix {listed}: {demands}"
  expect "{refusal_of(() => more.declare("Z", mix))}" == "can't declare Z({listed}): {demands}"
}

test "three kinds can clash though any two of them mix" {
  circular = hierarchy("A; B; C; X A B; Y B C; Z C A")
  expect circular.mixed_order(["X", "Y"]) == ["X", "A", "Y", "B", "C"]
  refusal = refusal_of(() => circular.mixed_order(["X", "Y", "Z"]))
  :clash(_, demands) = refusal else fail refusal
  expect demands.map(demand => copy demand.declaration) == parse("X A B; Y B C; Z C A")
}

// Each of the kinds gets one handler in each role, which is that role's number.
fn one_in_each_role(owners: [Text]) -> Handlers<Int> {
  var handlers = Handlers<Int>.new()
  for kind in owners {
    for role in Role.all { handlers.add(kinds, kind, role, Int(role)) }
  }

  handlers
}

fn steps(role: Role, owners: [Text]) -> List<Step<Int>> {
  owners.map(kind => Step { kind, handler: Int(role) })
}

test "a mix's plan follows its order, and after handlers go the other way" {
  expect one_in_each_role(["Node", "Quote", "Draft"]).mixed_plan(kinds, ["Quote", "Draft"])
    == Plan {
      wrappers: steps(:wrapper, ["Quote", "Node", "Draft"]),
      before: steps(:before, ["Quote", "Node", "Draft"]),
      main: steps(:main, ["Quote", "Node", "Draft"]),
      after: steps(:after, ["Draft", "Node", "Quote"]),
    }
}

test "a shared ancestor's handlers appear once, and override no listed kind's" {
  plan = one_in_each_role(["Node", "Quote", "Link"]).mixed_plan(kinds, ["Quote", "Link"])
  expect plan.main == steps(:main, ["Quote", "Link", "Node"])
  expect plan.after == steps(:after, ["Node", "Link", "Quote"])
}

test "in a mix, wishes place a kind's own handlers, and move none past another kind's" {
  var handlers = Handlers<Int>.new()
  handlers.add_named(kinds, "Node", :main, "core", 0)
  handlers.add_named(kinds, "Node", :main, "fancy", 0, ahead_of: ["core"])
  handlers.add_named(kinds, "Draft", :main, "stamp", 0, ahead_of: ["core"])
  expect names(handlers.mixed_plan(kinds, ["Link", "Draft"]).main) == "fancy core stamp"
  expect names(handlers.mixed_plan(kinds, ["Draft", "Link"]).main) == "stamp fancy core"
  handlers.remove("Node", :main, "fancy")
  expect names(handlers.mixed_plan(kinds, ["Link", "Draft"]).main) == "core stamp"
}

test "a mix of one kind has that kind's plan, and an empty one has no steps" {
  handlers = one_in_each_role(["Node", "Quote", "Draft"])
  expect handlers.mixed_plan(kinds, ["Citation"]) == handlers.plan(kinds, "Citation")
  expect handlers.mixed_plan(kinds, []) == Plan { wrappers: [], before: [], main: [], after: [] }
}

test "a mix with no order has no plan, and asking for one declares nothing" {
  handlers = one_in_each_role(["Node"])
  expect handlers.mixed_plan(kinds, ["Quote", "Nobody", "Nothing"]) fails :unknown_kind("Nobody")
  expect handlers.mixed_plan(kinds, ["Quote", "Draft"]).main == steps(:main, ["Node"])
  expect kinds.declarations() == parse(declared)
  expect handlers.mixed_plan(kinds, ["Citation", "Bookmark"]) fails :clash(_, _)
}

fn saving() -> Handlers<Int> {
  var handlers = Handlers<Int>.new()
  handlers.add_named(kinds, "Locked", :main, "refuse", 0)
  handlers.add_named(kinds, "Draft", :main, "save", 0)
  handlers.add_named(kinds, "Locked", :after, "Locked's", 0)
  handlers.add_named(kinds, "Draft", :after, "Draft's", 0)
  handlers
}

test "sealing a locked draft doesn't make it writable" {
  expect names(saving().mixed_plan(kinds, ["Locked", "Draft"]).main) == "refuse save"
  expect order("Locked Draft Sealed") == "Sealed Locked Draft"
  plan = saving().mixed_plan(kinds, ["Locked", "Draft", "Sealed"])
  expect names(plan.main) == "refuse save" and names(plan.after) == "Draft's Locked's"
}

test "a draft that's listed first still overrides a lock" {
  expect order("Draft Locked Sealed") == "Draft Sealed Locked"
  expect names(saving().mixed_plan(kinds, ["Draft", "Locked", "Sealed"]).main) == "save refuse"
}

test "leaving out the repeats changes no order or plan, or whether a mix is refused" (seed: u64) {
  var rng = random.new(seed), handlers = Handlers<Int>.new()
  Drawn { kinds: drawn, accepted, .. } = random_hierarchy(edit rng, 12, more_parents_every: 3)
  for kind, _ in accepted {
    for role in Role.all { handlers.add(drawn, kind, role, 0) }
  }

  for _ in 0..10 {
    // These include the names of any kinds that were refused.
    mix = List.filled_by(rng.below(12), _ => "k{rng.below(12)}")
    once = Set.of(mix).into_list()
    expected = drawn.mixed_order(once) catch refusal {
      expect refusal_of(() => drawn.mixed_order(mix)) == match refusal {
        :unknown_kind(kind) => MixRefusal.unknown_kind(kind)
        :clash(_, demands) => MixRefusal.clash(mix, demands)
      }

      continue
    }

    expect drawn.mixed_order(mix) == expected
    expect handlers.mixed_plan(drawn, mix) == handlers.mixed_plan(drawn, once)
  }
}

test "a new child of a listed kind changes nothing else, anywhere after it" (seed: u64) {
  var rng = random.new(seed)
  Drawn { kinds: drawn, accepted, .. } = random_hierarchy(edit rng, 12, more_parents_every: 3)
  for _ in 0..10 {
    mix = List.filled_by(1 + rng.below(6), _ => copy accepted.key_at(rng.below(accepted.size)))
    before = drawn.mixed_order(mix) catch :clash(_, _) { continue }
    for at, kind in mix {
      // With another descendant in the list, the kind would be a shared ancestor, and have to wait.
      if mix.any(other => drawn.order(other)[1..].has(kind)) { continue }

      var trial = copy drawn, longer = copy mix
      trial.declare("child", [kind])
      longer.insert(at + 1 + rng.below(mix.size - at), "child")
      expect trial.mixed_order(longer).filter(other => other != "child") == before
    }
  }
}

test "mixes match a plain model, and a clash is a ring of their own demands" (seed: u64) {
  var rng = random.new(seed)
  Drawn { kinds: drawn, accepted, .. } = random_hierarchy(edit rng, 12, more_parents_every: 3)
  for _ in 0..10 {
    mix = List.filled_by(rng.below(6), _ => copy accepted.key_at(rng.below(accepted.size)))
    by_precedence = model.by_precedence(accepted, mix)
    orders = by_precedence.map(kind => model.order(accepted, kind) else panic("it was accepted"))

    // Moving kinds in the list refuses no more mixes, and no fewer.
    as_given = model.merge(mix.map(kind => drawn.order(kind)))
    expected = model.merge(orders) else {
      expect as_given is none
      refusal = refusal_of(() => drawn.mixed_order(mix))
      :clash(listed, demands) = refusal else fail refusal
      expect listed == mix
      for demand in demands {
        Declaration { kind, parents } = demand.declaration
        expect accepted[kind] == parents and orders.any(its_order => its_order.has(kind))
      }

      check_demands(demands, accepted)
      continue
    }

    expect drawn.mixed_order(mix) == expected and as_given is not none

    // And it changes nothing unless a kind is listed before its own descendant.
    once = Set.of(mix).into_list()
    if not once.any(kind => drawn.order(kind).any(other => model.is_before(once, other, kind))) {
      expect as_given == expected
    }

    // Taking each kind with its ancestors in turn is the answer, unless it breaks a kind's order.
    in_turn = Set.of(orders.flat_map(its_order => copy its_order)).into_list()
    if orders.all(its_order => in_turn.filter(kind => its_order.has(kind)) == its_order) {
      expect expected == in_turn
    }

    // It's also what a kind with these parents gets, unless one of them is another's ancestor.
    if not mix.any(kind => orders.any(its_order => its_order[1..].has(kind))) {
      var trial = copy drawn
      trial.declare("made up", once)
      expect expected == trial.order("made up")[1..]
    }
  }
}
