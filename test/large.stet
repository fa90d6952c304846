// Runs hierarchies and handlers that are far larger than real ones, in each shape that could be
// slow.

import lineage { Declaration, Handlers, Hierarchy }
import random

fn main() {
  timed("a tree of 200,000", () => tree(200_000))
  timed("a chain of 5,000", () => chain(5_000))
  timed("1,000 stacked diamonds", () => diamonds(1_000))
  timed("5,000 parents", () => wide(5_000))
  timed("5,000 parents, some related", () => wide_and_related(5_000))
  timed("a choice that's inherited 5,000 times", () => inherited_choice(5_000))
  timed("2,000 handlers, each ahead of the last", () => chain_of_wishes(2_000), limit: 10s)
  timed("a plugin on 200,000 kinds", () => plugin_everywhere(200_000))
  timed("10 named handlers among 200,000", () => few_named(200_000))
  timed("a mix of 2,000 kinds", () => wide_mix(2_000), limit: 10s)
  timed("a mix of a whole chain of 2,000, root first", () => mixed_chain(2_000))
  timed("a mix of a root, a stranger and 5,000 children", () => mixed_children(5_000))
  timed("a mix of two kinds that list 5,000 parents both ways", () => clashing_mix(5_000))
  timed("30 drawn mixes, each with 100,000 repeats", () => drawn_repeats(100_000))
  timed("a mix that has one deep kind 100,000 times", () => repeated_kind(100_000), limit: 1s)
}

fn timed<E>(name: Str, run: fn() fails E, limit: Duration? = none) {
  time = time_of(run)
  Console.print("{name}: {time.ms()} ms")
  if limit is some(most) and time >= most { panic("{name} should take less than {most}") }
}

fn time_of<E>(run: fn() fails E) -> Duration {
  start = Clock.monotonic()
  run()
  Clock.monotonic() - start
}

fn check(is_right: Bool) {
  if not is_right { panic("a large hierarchy gave the wrong answer") }
}

// Kind 0 is the root, and `parents_of` gives the others' parents. Children are declared first.
fn numbered(size: Size, parents_of: fn(Int) -> List<Int>) -> Hierarchy {
  batch = List.filled_by(size, i => {
    Declaration { kind: "{i}", parents: if i == 0 { [] } else { parents_of(i).map(p => "{p}") } }
  })

  Hierarchy.of(batch.reversed())
}

fn tree(size: Size) {
  kinds = numbered(size, i => [(i - 1) / 4])
  var handlers = Handlers<Int>.new()
  for i in 0..size { handlers.add(kinds, "{i}", :main, i) }
  for i in 0..size {
    main_chain = handlers.plan(kinds, "{i}").main
    check(main_chain[0].handler == i and main_chain[main_chain.size - 1].handler == 0)
  }
}

fn chain(size: Size) {
  var kinds = numbered(size, i => [i - 1])
  check(kinds.order("{size - 1}") == List.filled_by(size, i => "{size - 1 - i}"))
  kinds.declare("upside down", ["0", "{size - 1}"]) catch :clash(clash) {
    return check(clash.declarations().size == size)
  }

  check(false)
}

// The number of paths to the root doubles with each diamond.
fn diamonds(count: Size) {
  size = 3 * count + 1
  kinds = numbered(size, i => if i % 3 == 0 { [i - 1, i - 2] } else { [i - i % 3] })
  check(kinds.order("{size - 1}") == List.filled_by(size, i => "{size - 1 - i}"))
}

fn wide(count: Size) {
  var kinds = numbered(count + 1, _ => [0])
  parents = List.filled_by(count, i => "{i + 1}")
  kinds.declare("all", parents)
  check(kinds.order("all")[1..] == parents + ["0"])
  kinds.declare("all reversed", parents.reversed())
  kinds.declare("both", ["all", "all reversed"]) catch :clash(clash) {
    return check(clash.declarations().size == 3)
  }

  check(false)
}

// Every fourth parent inherits from one that's listed just after it, which isn't why they clash.
fn wide_and_related(count: Size) {
  var kinds = numbered(count, i => if i % 4 == 1 { [i + 2] } else { [] })
  kinds.declare("all", List.filled_by(count, i => "{i}"))
  kinds.declare("ends reversed", ["{count - 2}", "0"])
  kinds.declare("both", ["all", "ends reversed"]) catch :clash(clash) {
    return check(clash.demands.size == 2)
  }

  check(false)
}

// C3 chooses 0 before 1 for kind 4, which is at the top of a chain.
fn inherited_choice(size: Size) {
  var kinds = numbered(size, i => match i {
    1 => []
    2 | 3 => [i - 2]
    4 => [2, 3]
    else => [i - 1]
  })

  kinds.declare("reversed", ["1", "0"])
  kinds.declare("both", ["{size - 1}", "reversed"]) catch :clash(clash) {
    return check(clash.declarations().map(named => copy named.kind) == ["both", "4", "reversed"])
  }

  check(false)
}

fn chain_of_wishes(size: Size) {
  kinds = numbered(4, i => if i == 3 { [1, 2] } else { [0] })
  var handlers = Handlers<Int>.new()
  handlers.add_named(kinds, "0", :main, "h1", 1)
  for i in 2..=size {
    handlers.add_named(kinds, "0", :main, "h{i}", i, ahead_of: ["h{i - 1}"])
  }

  main_chain = handlers.plan(kinds, "3").main
  check(main_chain.map(step => step.handler) == List.filled_by(size, i => size - i))
  handlers.add_named(kinds, "0", :main, "z", 0, ["h{size}"], ["h1"]) catch refusal {
    return check(refusal is :wishes_clash(_, _, _, ring) and ring.size == size + 1)
  }

  check(false)
}

fn plugin_everywhere(size: Size) {
  kinds = numbered(size, _ => [0])
  var handlers = Handlers<Int>.new()
  for i in 0..size { handlers.add_named(kinds, "{i}", :before, "plugin", i) }
  check(handlers.remove_all("plugin") == size and handlers.plan(kinds, "1").before.is_empty())
}

// Each named handler is ahead of the one before, so they all gather where the first one was added.
fn few_named(size: Size) {
  kinds = numbered(1, _ => [])
  gap = size / 10
  var handlers = Handlers<Int>.new()
  for i in 0..size {
    if i % gap == 0 {
      handlers.add_named(kinds, "0", :main, "{i}", i, ahead_of: ["{i - gap}"])
    } else {
      handlers.add(kinds, "0", :main, i)
    }
  }

  main_chain = handlers.plan(kinds, "0").main.map(step => step.handler)
  check(main_chain[..10] == List.filled_by(10, i => (9 - i) * gap) and main_chain[10..].is_sorted())
}

fn wide_mix(size: Size) {
  var kinds = Hierarchy.new(), handlers = Handlers<Int>.new()
  for i in 1..=size {
    kinds.declare("t{i}")
    handlers.add(kinds, "t{i}", :before, i)
  }

  before = handlers.mixed_plan(kinds, List.filled_by(size, i => "t{size - i}")).before
  check(before.map(step => step.handler) == List.filled_by(size, i => size - i))
}

// Each kind goes ahead of all that are listed before it.
fn mixed_chain(size: Size) {
  kinds = numbered(size, i => [i - 1])
  mix = List.filled_by(size, i => "{i}")
  check(kinds.mixed_order(mix) == mix.reversed())
}

// Each child goes just before the root, which is behind all the earlier children.
fn mixed_children(count: Size) {
  var kinds = numbered(count + 1, _ => [0])
  kinds.declare("stranger")
  children = List.filled_by(count, i => "{i + 1}")
  ends: List<Text> = ["0", "stranger"]
  check(kinds.mixed_order(ends + children) == children + ends)
}

fn clashing_mix(count: Size) {
  var kinds = numbered(count, _ => [])
  parents = List.filled_by(count, i => "{i}")
  kinds.declare("all", parents)
  kinds.declare("all reversed", parents.reversed())
  _ = kinds.mixed_order(["all", "all reversed"]) catch refusal {
    return check(refusal is :clash(_, demands) and demands.size == 2)
  }

  check(false)
}

// Whatever is repeated and wherever, and whether or not the mix is refused, a repeat costs about as
// much as looking up its name.
fn drawn_repeats(count: Size) {
  var kinds = numbered(1_000, i => [i - 1]), rng = random.new(1)
  kinds.declare("other")
  kinds.declare("left", ["999", "other"])
  kinds.declare("right", ["other", "999"])
  handlers = Handlers<Int>.new()
  var names: List<Text> = ["0", "500", "999", "other", "left", "right", "nobody"]
  for _ in 0..30 {
    rng.shuffle(edit names)
    once = names[..1 + rng.below(4)]
    mix = List.filled_by(once.size + count, _ => copy once[rng.below(once.size)])
    fair = time_of(() => {
      ask_about(kinds, handlers, once)
      check(mix.count(kind => kinds.has(kind)) == mix.size - mix.count(kind => kind == "nobody"))
    })

    // The margin is for a busy machine. Merging each repeat's order takes several times as long.
    check(time_of(() => ask_about(kinds, handlers, mix)) < fair * 20 + 250ms)
  }
}

fn ask_about(kinds: Hierarchy, handlers: Handlers<Int>, mix: [Text]) {
  _ = kinds.mixed_order(mix) catch _ {}
  _ = handlers.mixed_plan(kinds, mix) catch _ {}
}

fn repeated_kind(times: Size) {
  kinds = numbered(1_000, i => [i - 1])
  var handlers = Handlers<Int>.new()
  handlers.add(kinds, "0", :main, 1)
  check(
    handlers.mixed_plan(kinds, List.filled_by(times, _ => "999")) == handlers.plan(kinds, "999")
  )
}
