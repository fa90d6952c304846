import lineage { Handlers, Role, Step }
import ./samples { document_kinds, names, refusal_of }

test "a step tells its handler's name, if it has one" {
  kinds = document_kinds()
  var handlers = Handlers<Int>.new()
  handlers.add(kinds, "Node", :main, 1)
  handlers.add_named(kinds, "Node", :main, "core", 2)
  handlers.add_named(kinds, "Node", :main, "", 3)
  handlers.add(kinds, "Node", :main, 4)
  expect handlers.plan(kinds, "Link").main == [
    Step { kind: "Node", handler: 1 },
    Step { kind: "Node", handler: 2, name: "core" },
    Step { kind: "Node", handler: 3, name: "" },
    Step { kind: "Node", handler: 4 },
  ]
}

test "a name is unique within one kind and role" {
  kinds = document_kinds()
  var handlers = Handlers<Int>.new()
  for role in Role.all {
    for kind in ["Node", "Link"] {
      handlers.add_named(kinds, kind, role, "spell", 1)
      expect handlers.add_named(kinds, kind, role, "spell", 2) fails :name_taken(_, _, "spell")
    }
  }

  handlers.add_named(kinds, "Node", :main, "Spell", 3)
  expect names(handlers.plan(kinds, "Citation").main) == "spell spell Spell"
}

test "a refusal prints as a message" {
  kinds = document_kinds()
  var handlers = Handlers<Int>.new()
  unknown = refusal_of(() => handlers.add_named(kinds, "Nobody", :before, "p", 0))
  expect "{unknown}" == "can't add the handler p: the kind Nobody isn't declared"

  handlers.add_named(kinds, "Node", :before, "p", 0, behind: ["q"])
  taken = refusal_of(() => handlers.add_named(kinds, "Node", :before, "p", 0))
  expect "{taken}" == "can't add the before handler p to Node: that name is taken"

  clash = refusal_of(() => handlers.add_named(kinds, "Node", :before, "q", 0, behind: ["p"]))
  expect "{clash}"
    == "can't add the before handler q to Node: p puts q ahead of p; q puts p ahead of q"
}
