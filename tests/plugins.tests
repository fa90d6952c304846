// Checks named handlers against a plain model, which keeps one list and tries every order.

import lineage { HandlerRefusal, Handlers, Plan, Role, Step, UnknownHandler, Wish }
import random
import ./model
import ./samples { document_kinds }

const kinds = document_kinds()

// With so few, the handlers often meet. The model's time grows too fast for more than `most`.
const all_names: List<Text> = ["a", "b", "c", "d", ""]
const most = 6

type Added { role: Role, step: Step<Int>, ahead_of: List<Text> = [], behind: List<Text> = [] }

fn Added.is_on(self, kind: Str, role: Role) -> Bool { @step.kind == kind and @role == role }

fn Added.is_named(self, kind: Str, role: Role, name: Str) -> Bool {
  @is_on(kind, role) and @step.name == name
}

fn Added.wishes(self) -> List<Wish> {
  by = @step.name else return []
  @ahead_of.map(second => Wish { by, first: by, second })
    + @behind.map(first => Wish { by, first, second: by })
}

// Returns these handlers of one kind and role from most specific to least, if they have an order.
fn line_up(own: [Added]) -> List<Step<Int>>? {
  pairs = own.flat_map(added => added.wishes()).filter_map(wish => {
    first = try own.find_where(added => added.step.name == wish.first)
    (first, try own.find_where(added => added.step.name == wish.second))
  })

  order = try model.best_order(own.size, pairs)
  order.map(number => copy own[number].step)
}

fn expected_steps(accepted: [Added], kind: Str, role: Role) -> List<Step<Int>> {
  kinds.order(kind).flat_map(ancestor => {
    line_up(accepted.filter(added => added.is_on(ancestor, role))) else panic("they were accepted")
  })
}

fn check_add(edit handlers: Handlers<Int>, edit accepted: List<Added>, new: Added) {
  Step { kind, handler, name: maybe_name } = new.step
  name = maybe_name else panic("it's named")
  own = accepted.filter(added => added.is_on(kind, new.role)) + [new]
  is_contradictory = new.ahead_of.any(other => new.behind.has(other))
  is_taken = accepted.any(added => added.is_named(kind, new.role, name))

  handlers.add_named(kinds, kind, new.role, name, handler, new.ahead_of, new.behind) catch refusal {
    if is_taken {
      expect refusal == :name_taken(kind, new.role, name)
      return
    }

    :wishes_clash(_, _, _, ring) = refusal else fail refusal
    expect refusal == :wishes_clash(kind, new.role, name, ring)
    expect is_contradictory or line_up(own) is none
    expect ring[0].first == name and Set.of(ring.map(wish => copy wish.first)).size == ring.size
    for i, wish in ring {
      expect own.any(added => added.wishes().has(wish))
      expect is_contradictory or own.any(added => added.step.name == wish.first)
      expect wish.second == ring[(i + 1) % ring.size].first
    }

    return
  }

  expect not is_taken and not is_contradictory and line_up(own) is not none
  accepted.push(new)
}

fn draw_names(edit rng: random.Rng) -> List<Text> {
  List.filled_by([0, 0, 1, 1, 2][rng.below(5)], _ => copy all_names[rng.below(all_names.size)])
}

test "plans match a plain model, as handlers come and go" (seed: u64) {
  var rng = random.new(seed), handlers = Handlers<Int>.new(), accepted = List<Added>()
  roles = [Role.all[rng.below(Role.all.size)], Role.all[rng.below(Role.all.size)]]
  for handler in 0..50 {
    kind = if rng.below(4) == 0 { "Link" } else { "Node" }
    role = roles[rng.below(2)]
    name = all_names[rng.below(all_names.size)]
    size_before = accepted.size
    has_room = accepted.count(added => added.is_on(kind, role)) < most
    match rng.below(14) {
      0 if has_room => {
        handlers.add(kinds, kind, role, handler)
        accepted.push(Added { role, step: Step { kind, handler } })
      }
      1..=9 if has_room => {
        step = Step { kind, handler, name }
        new = Added { role, step, ahead_of: draw_names(edit rng), behind: draw_names(edit rng) }
        check_add(edit handlers, edit accepted, new)
      }
      10 => {
        accepted.retain(added => added.step.name != name)
        expect handlers.remove_all(name) == size_before - accepted.size
      }
      11 => if edit accepted.first_where(added => added.is_named(kind, role, name)) is some(found) {
        found.step.handler = handler
        handlers.replace(kind, role, name, handler)
      } else {
        expect handlers.replace(kind, role, name, handler) fails UnknownHandler { .. }
      }
      else => {
        accepted.retain(added => not added.is_named(kind, role, name))
        expect handlers.remove(kind, role, name) == size_before - accepted.size
      }
    }

    expect handlers.plan(kinds, "Citation") == Plan {
      wrappers: expected_steps(accepted, "Citation", :wrapper),
      before: expected_steps(accepted, "Citation", :before),
      main: expected_steps(accepted, "Citation", :main),
      after: expected_steps(accepted, "Citation", :after).reversed(),
    }
  }
}
