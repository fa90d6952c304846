import lineage { Handlers, Plan, Role, Step, UnknownKind }
import random
import ./model
import ./samples { Drawn, hierarchy, values }

const diamond = "O; A O; B O; C A B; Other O"

test "a diamond's handlers each appear once, and after handlers go the other way" {
  kinds = hierarchy(diamond)
  var handlers = Handlers<Text>.new()
  for kind in ["B", "O", "Other", "C", "A"] {
    for role in Role.all { handlers.add(kinds, kind, role, "{role.name} {kind}") }
  }

  plan = handlers.plan(kinds, "C")
  expect values(plan.wrappers) == ["wrapper C", "wrapper A", "wrapper B", "wrapper O"]
  expect values(plan.before) == ["before C", "before A", "before B", "before O"]
  expect values(plan.main) == ["main C", "main A", "main B", "main O"]
  expect values(plan.after) == ["after O", "after B", "after A", "after C"]
  expect plan.after.map(step => copy step.kind) == ["O", "B", "A", "C"]
}

test "handlers on one kind are all kept, and the after handlers mirror the before handlers" {
  kinds = hierarchy(diamond)
  var handlers = Handlers<Int>.new()
  for number in [1, 2, 2, 3] {
    handlers.add(kinds, "O", :before, number)
    handlers.add(kinds, "O", :after, number)
  }

  plan = handlers.plan(kinds, "C")
  expect values(plan.before) == [1, 2, 2, 3] and values(plan.after) == [3, 2, 2, 1]
}

test "a kind with no handlers has an empty plan" {
  expect Handlers<Int>.new().plan(hierarchy(diamond), "C")
    == Plan { wrappers: [], before: [], main: [], after: [] }
}

test "an unknown kind is refused" {
  var kinds = hierarchy(diamond), handlers = Handlers<Int>.new()
  expect handlers.plan(kinds, "X") fails UnknownKind { kind: "X" }
  expect handlers.add(kinds, "X", :main, 1) fails UnknownKind { kind: "X" }
  kinds.declare("X")
  expect handlers.plan(kinds, "X").main.is_empty()
}

fn multiply(number: Int, factor: Int) -> Int { number * factor }

test "a handler can be a function" {
  kinds = hierarchy(diamond)
  var handlers = Handlers<fn(Int) -> Int>.new()
  handlers.add(kinds, "O", :main, multiply(_, 2))
  handlers.add(kinds, "B", :main, multiply(_, 3))
  expect handlers.plan(kinds, "C").main.map(step => step.handler(10)) == [30, 20]
}

test "plans match a plain model, as kinds and handlers keep arriving" (seed: u64) {
  var rng = random.new(seed), drawn = Drawn {}
  var handlers = Handlers<Int>.new(), added = List<(Role, Step<Int>)>()
  for _ in 0..10 {
    if not drawn.grow(edit rng) { continue }
    Drawn { kinds, accepted, .. } = drawn
    for _ in 0..rng.below(8) {
      kind = accepted.key_at(rng.below(accepted.size))
      role = Role.all[rng.below(Role.all.size)]
      handlers.add(kinds, kind, role, added.size)
      added.push((role, Step { kind, handler: added.size }))
    }

    for kind, _ in accepted {
      order = model.order(accepted, kind) else panic("an accepted kind has an order")
      expect handlers.plan(kinds, kind) == Plan {
        wrappers: expected_steps(added, order, :wrapper),
        before: expected_steps(added, order, :before),
        main: expected_steps(added, order, :main),
        after: expected_steps(added, order, :after),
      }
    }
  }
}

// Sorts the handlers that apply by their kind's place in the order. Each is its own serial number.
fn expected_steps(added: [(Role, Step<Int>)], order: [Text], role: Role) -> List<Step<Int>> {
  direction = if role == :after { -1 } else { 1 }
  added
    .filter(((its_role, step)) => its_role == role and order.has(step.kind))
    .map(((_, step)) => copy step)
    .sorted_by(step => {
      place = order.find(step.kind) else panic("the others were filtered out")
      (direction * place, direction * step.handler)
    })
}
