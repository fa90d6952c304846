import lineage { Handlers, Role, Wish }
import ./samples { document_kinds, names, refusal_of }

const kinds = document_kinds()

fn wish(by: Str, first: Str, second: Str) -> Wish { Wish { by, first, second } }

// Adds a handler to Node that has to be refused for its wishes.
fn ring(
  edit handlers: Handlers<Int>,
  role: Role,
  name: Str,
  ahead_of: [Text] = [],
  behind: [Text] = [],
) -> List<Wish> {
  refusal = refusal_of(() => handlers.add_named(kinds, "Node", role, name, 0, ahead_of, behind))
  :wishes_clash(_, _, _, wishes) = refusal else fail refusal
  expect refusal == :wishes_clash("Node", role, name, wishes)
  wishes
}

test "a wish is met whichever handler comes first, but moves none past another kind's" {
  var handlers = Handlers<Int>.new()
  for name in each(["core", "fancy"], ["fancy", "core"]) {
    ahead_of: List<Text> = if name == "fancy" { ["core"] } else { [] }
    handlers.add_named(kinds, "Node", :main, name, 0, ahead_of)
  }

  expect names(handlers.plan(kinds, "Node").main) == "fancy core"
  handlers.add_named(kinds, "Link", :main, "plain", 0, behind: ["core"])
  expect names(handlers.plan(kinds, "Citation").main) == "plain fancy core"
}

test "an after handler that's ahead runs later" {
  var handlers = Handlers<Int>.new()
  for role in [Role.before, Role.after] {
    handlers.add(kinds, "Node", role, 0)
    handlers.add_named(kinds, "Node", role, "a", 0)
    handlers.add_named(kinds, "Node", role, "b", 0)
    handlers.add_named(kinds, "Node", role, "c", 0, ahead_of: ["a"])
    expect names(handlers.added_to("Node", role)) == "- c a b"
  }

  plan = handlers.plan(kinds, "Node")
  expect names(plan.before) == "- c a b" and names(plan.after) == "b a c -"
}

test "the oldest handler stands as far ahead as it can, and then the next" {
  var handlers = Handlers<Int>.new()
  handlers.add_named(kinds, "Node", :main, "a", 0, behind: ["c", "d"])
  handlers.add_named(kinds, "Node", :main, "b", 0, ahead_of: ["d"])
  handlers.add_named(kinds, "Node", :main, "c", 0)
  handlers.add_named(kinds, "Node", :main, "d", 0)
  expect names(handlers.plan(kinds, "Node").main) == "b c d a"
}

test "a wish about a name that isn't there waits for it" {
  var handlers = Handlers<Int>.new()
  handlers.add_named(kinds, "Node", :wrapper, "log", 0, behind: ["auth"])
  handlers.add_named(kinds, "Node", :wrapper, "cache", 0, ahead_of: ["auth"])
  expect names(handlers.plan(kinds, "Node").wrappers) == "log cache"
  handlers.add_named(kinds, "Node", :wrapper, "auth", 0)
  expect names(handlers.plan(kinds, "Node").wrappers) == "cache auth log"

  // The others' wishes outlast it.
  expect handlers.remove("Node", :wrapper, "auth") == 1
  expect names(handlers.plan(kinds, "Node").wrappers) == "log cache"
  expect handlers.remove("Node", :wrapper, "auth") == 0
  handlers.add_named(kinds, "Node", :wrapper, "auth", 0)
  expect names(handlers.plan(kinds, "Node").wrappers) == "cache auth log"
}

test "a ring is refused with just its own wishes, on just that kind and in that role" {
  var handlers = Handlers<Int>.new()
  handlers.add_named(kinds, "Node", :before, "a", 0, ahead_of: ["b"])
  handlers.add_named(kinds, "Node", :before, "b", 0, ahead_of: ["c"])
  handlers.add_named(kinds, "Node", :before, "x", 0, ahead_of: ["a"])
  expect ring(edit handlers, :before, "c", ahead_of: ["a"])
    == [wish("c", "c", "a"), wish("a", "a", "b"), wish("b", "b", "c")]
  expect names(handlers.plan(kinds, "Node").before) == "x a b"
  handlers.add_named(kinds, "Link", :before, "c", 0, ahead_of: ["a"])
  handlers.add_named(kinds, "Node", :after, "c", 0, ahead_of: ["a"])

  handlers.remove("Node", :before, "b")
  handlers.add_named(kinds, "Node", :before, "c", 0, ahead_of: ["a"])
  expect names(handlers.plan(kinds, "Node").before) == "x c a"
}

test "wishes that could never be met are refused at once, after the other checks" {
  var handlers = Handlers<Int>.new()
  expect ring(edit handlers, :main, "p", ahead_of: ["p"]) == [wish("p", "p", "p")]
  expect ring(edit handlers, :main, "p", behind: ["p"]) == [wish("p", "p", "p")]
  expect ring(edit handlers, :main, "p", ["q"], ["q"]) == [wish("p", "p", "q"), wish("p", "q", "p")]
  handlers.add_named(kinds, "Node", :main, "p", 0)
  expect handlers.add_named(kinds, "Node", :main, "p", 0, ahead_of: ["p"]) fails :name_taken(
    "Node",
    :main,
    "p",
  )
  expect handlers.add_named(kinds, "Nobody", :main, "p", 0, ahead_of: ["p"]) fails :unknown_kind(
    "Nobody",
    "p",
  )

  // The others' wishes are enough to refuse a handler that has none.
  handlers.add_named(kinds, "Node", :main, "r", 0, behind: ["q"])
  handlers.add_named(kinds, "Node", :main, "s", 0, ahead_of: ["q"], behind: ["r"])
  expect ring(edit handlers, :main, "q")
    == [wish("r", "q", "r"), wish("s", "r", "s"), wish("s", "s", "q")]
}

test "a repeated wish counts once, and so does one that both handlers make" {
  var handlers = Handlers<Int>.new()
  handlers.add_named(kinds, "Node", :main, "a", 0, ahead_of: ["c", "c"], behind: ["b", "b"])
  handlers.add_named(kinds, "Node", :main, "b", 0, ahead_of: ["a"])
  expect names(handlers.added_to("Node", :main)) == "b a"
  expect ring(edit handlers, :main, "c", ahead_of: ["b", "b"])
    == [wish("c", "c", "b"), wish("a", "b", "a"), wish("a", "a", "c")]
}

test "a wish about the empty name doesn't concern a handler with no name" {
  var handlers = Handlers<Int>.new()
  handlers.add(kinds, "Node", :main, 0)
  handlers.add_named(kinds, "Node", :main, "a", 0, ahead_of: [""])
  expect names(handlers.added_to("Node", :main)) == "- a"
}
