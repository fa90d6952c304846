import lineage { Handlers, UnknownHandler }
import ./samples { document_kinds, names, refusal_of, values }

const kinds = document_kinds()

test "a removed handler's wishes go with it, and it comes back as the newest" {
  var handlers = Handlers<Int>.new()
  handlers.add_named(kinds, "Node", :main, "a", 0, behind: ["c"])
  handlers.add_named(kinds, "Node", :main, "b", 0)
  handlers.add_named(kinds, "Node", :main, "c", 0)
  handlers.add(kinds, "Node", :main, 0)
  expect names(handlers.added_to("Node", :main)) == "c a b -"
  expect handlers.remove("Node", :main, "a") == 1
  expect names(handlers.added_to("Node", :main)) == "b c -"
  handlers.add_named(kinds, "Node", :main, "a", 0)
  expect names(handlers.added_to("Node", :main)) == "b c - a"
}

test "handlers with no names keep their places as named ones are refused, added and removed" {
  var handlers = Handlers<Text>.new()
  handlers.add(kinds, "Node", :main, "1")
  handlers.add(kinds, "Node", :main, "2")
  refusal = refusal_of(() => handlers.add_named(kinds, "Node", :main, "p", "p", ahead_of: ["p"]))
  expect "{refusal}" == "can't add the main handler p to Node: p puts p ahead of p"

  handlers.add(kinds, "Node", :main, "3")
  handlers.add_named(kinds, "Node", :main, "q", "q")
  handlers.add_named(kinds, "Node", :main, "r", "r", ahead_of: ["q"])
  handlers.add(kinds, "Node", :main, "4")
  expect values(handlers.plan(kinds, "Node").main) == ["1", "2", "3", "r", "q", "4"]

  handlers.remove("Node", :main, "r")
  handlers.remove("Node", :main, "q")
  handlers.add(kinds, "Node", :main, "5")
  handlers.add_named(kinds, "Node", :main, "q", "q")
  expect values(handlers.plan(kinds, "Node").main) == ["1", "2", "3", "4", "5", "q"]
}

test "a removal takes just the handler on that kind and in that role" {
  var handlers = Handlers<Int>.new()
  handlers.add_named(kinds, "Node", :before, "spell", 1)
  handlers.add_named(kinds, "Node", :main, "spell", 2)
  handlers.add_named(kinds, "Link", :main, "spell", 3)
  expect handlers.remove("Quote", :main, "spell") == 0
  expect handlers.remove("Nobody", :main, "spell") == 0
  expect handlers.remove("Node", :after, "spell") == 0
  expect handlers.remove("Node", :main, "spell") == 1
  plan = handlers.plan(kinds, "Link")
  expect (plan.before + plan.main).map(step => step.handler) == [1, 3]
}

test "a handler's value can be replaced, and a plugin's can all be taken out by their name" {
  var handlers = Handlers<Int>.new()
  handlers.add_named(kinds, "Node", :main, "core", 1)
  handlers.add_named(kinds, "Node", :main, "other", 2)
  handlers.add_named(kinds, "Quote", :before, "spell", 3)
  handlers.add_named(kinds, "Link", :before, "spell", 3)
  handlers.add_named(kinds, "Node", :main, "spell", 3, ahead_of: ["core"])

  handlers.replace("Node", :main, "core", 9)
  expect handlers.plan(kinds, "Citation").main.map(step => step.handler) == [3, 9, 2]
  expect handlers.replace("Link", :main, "core", 9) fails UnknownHandler {
    kind: "Link",
    role: :main,
    name: "core",
  }

  expect handlers.remove_all("spell") == 3
  plan = handlers.plan(kinds, "Citation")
  expect plan.before.is_empty() and plan.main.map(step => step.handler) == [9, 2]
  expect handlers.remove_all("spell") == 0
}

test "a replaced handler keeps its wishes" {
  var handlers = Handlers<Text>.new()
  handlers.add_named(kinds, "Node", :wrapper, "a", "old a", behind: ["b"])
  handlers.add_named(kinds, "Node", :wrapper, "b", "b")
  handlers.replace("Node", :wrapper, "a", "new a")
  expect values(handlers.plan(kinds, "Node").wrappers) == ["b", "new a"]

  refusal = refusal_of(() => handlers.add_named(kinds, "Node", :wrapper, "c", "c", ["b"], ["a"]))
  expect "{refusal}"
    == "can't add the wrapper handler c to Node: "
      + "c puts c ahead of b; a puts b ahead of a; c puts a ahead of c"
  handlers.add_named(kinds, "Node", :wrapper, "c", "c")
  expect values(handlers.plan(kinds, "Node").wrappers) == ["b", "new a", "c"]
}

test "a kind that isn't declared has no handlers" {
  var handlers = Handlers<Int>.new()
  expect handlers.added_to("Nobody", :main).is_empty()
  refusal = refusal_of(() => handlers.replace("Nobody", :main, "q", 0))
  expect "{refusal}" == "the kind Nobody has no main handler named q"
}

test "a missing handler prints as a message" {
  missing = UnknownHandler { kind: "Link", role: :main, name: "core" }
  expect "{missing}" == "the kind Link has no main handler named core"
}
