import lineage { Handlers, UnknownHandler }
import ./samples { document_kinds, names }

const kinds = document_kinds()

test "a removed handler's wishes go with it, and it comes back as the newest" {
  var handlers = Handlers<Int>.new()
  handlers.add_named(kinds, "Node", :main, "a", 0, behind: ["c"])
  handlers.add_named(kinds, "Node", :main, "b", 0)
  handlers.add_named(kinds, "Node", :main, "c", 0)
  handlers.add(kinds, "Node", :main, 0)
  expect names(handlers.added_to("Node", :main)) == "c a b -"
  expect handlers.remove("Node", :main, "a") == 1
  expect names(handlers.added_to("Node", :main)) == "b c -"
  handlers.add_named(kinds, "Node", :main, "a", 0)
  expect names(handlers.added_to("Node", :main)) == "b c - a"
}

test "a removal takes just the handler on that kind and in that role" {
  var handlers = Handlers<Int>.new()
  handlers.add_named(kinds, "Node", :before, "spell", 1)
  handlers.add_named(kinds, "Node", :main, "spell", 2)
  handlers.add_named(kinds, "Link", :main, "spell", 3)
  expect handlers.remove("Quote", :main, "spell") == 0
  expect handlers.remove("Nobody", :main, "spell") == 0
  expect handlers.remove("Node", :after, "spell") == 0
  expect handlers.remove("Node", :main, "spell") == 1
  plan = handlers.plan(kinds, "Link")
  expect (plan.before + plan.main).map(step => step.handler) == [1, 3]
}

test "a handler's value can be replaced, and a plugin's can all be taken out by their name" {
  var handlers = Handlers<Int>.new()
  handlers.add_named(kinds, "Node", :main, "core", 1)
  handlers.add_named(kinds, "Node", :main, "other", 2)
  handlers.add_named(kinds, "Quote", :before, "spell", 3)
  handlers.add_named(kinds, "Link", :before, "spell", 3)
  handlers.add_named(kinds, "Node", :main, "spell", 3, ahead_of: ["core"])

  handlers.replace("Node", :main, "core", 9)
  expect handlers.plan(kinds, "Citation").main.map(step => step.handler) == [3, 9, 2]
  expect handlers.replace("Link", :main, "core", 9) fails UnknownHandler {
    kind: "Link",
    role: :main,
    name: "core",
  }

  expect handlers.remove_all("spell") == 3
  plan = handlers.plan(kinds, "Citation")
  expect plan.before.is_empty() and plan.main.map(step => step.handler) == [9, 2]
  expect handlers.remove_all("spell") == 0
}

test "a missing handler prints as a message" {
  missing = UnknownHandler { kind: "Link", role: :main, name: "core" }
  expect "{missing}" == "the kind Link has no main handler named core"
}
