# lineage

Orders the ancestors of kinds that have several parents, by C3 linearization, and puts the wrapping,
before, main and after handlers that apply to a kind in calling order. It's a Stet package, and does
no input or output.

Add this folder to your project with `stet add DIR local/lineage`, and then:

```stet
import local/lineage { Handlers, Hierarchy }

fn main() {
  var kinds = Hierarchy.new()
  kinds.declare("Node")
  kinds.declare("Quote", ["Node"])
  kinds.declare("Link", ["Node"])
  kinds.declare("Citation", ["Quote", "Link"])
  Console.print(kinds.order("Citation").join(" "))  // Citation Quote Link Node

  var on_save = Handlers<Text>.new()
  on_save.add(kinds, "Node", :main, "write the node")
  on_save.add(kinds, "Link", :main, "write the address")
  for step in on_save.plan(kinds, "Citation").main {
    Console.print(step.handler)  // "write the address", and then "write the node"
  }

  kinds.declare("Odd", ["Node", "Link"]) catch refusal {
    // can't declare Odd(Node, Link): Link(Node) puts Link before its parent Node;
    // Odd(Node, Link) lists Node before Link
    Console.print("{refusal}")
  }
}
```

[demo/main.stet](demo/main.stet) runs a whole plan, with wrappers and a main handler that falls back.
To build it as tmp/demo: `stet build demo/main.stet -o tmp/demo`.

## Kinds

| Call | What it does |
|-|-|
| `Hierarchy.new()` | Starts with no kinds. There's no built-in root. |
| `declare(kind, parents)` | Adds a kind whose parents are declared. An earlier parent takes precedence. |
| `declare_all(declarations)` | Adds `Declaration { kind, parents }` values in any order, all or none. |
| `Hierarchy.of(declarations)` | The same, for a new hierarchy. |
| `order(kind)` | Returns the kind and its ancestors, from most specific to least. |
| `has(kind)`, `declarations()` | Say what has been declared. |

A declaration that can't be added fails with a `Refusal`, which prints as a message. Its cases are
`:already_declared`, `:unknown_parent`, `:repeated_parent` and `:clash`. Any other call that needs a
declared kind fails with `UnknownKind` if it isn't one.

A `Clash` means that no order is possible, whether parents disagree or a kind inherits from itself.
Its `declarations()` are the refused one and those that it clashes with, which may be far up the
hierarchy. Its `demands` each say that one `declaration` needs `first` before `second`, and together
they go round in a ring. A demand's `reason()` is `:parent` (a kind precedes its parent), `:listed`
(the order of a list of parents) or `:merged` (C3 chose that order when the kind was declared).

## Handlers

A `Handlers<T>` holds the handlers of one operation, and several can share a hierarchy. A handler is
any value that can be copied, such as a case of your own variant or a named function.

| Call | What it does |
|-|-|
| `add(kinds, kind, role, handler)` | Adds a handler as a `:wrapper`, `:before`, `:main` or `:after`. |
| `plan(kinds, kind)` | Returns the `Plan` for a value of that kind. |
| `added_to(kind, role)` | Returns a kind's own handlers in one role. |

A plan is four lists of `Step { kind, handler }`, and you make the calls:

| List | Order | How to run it |
|-|-|-|
| `wrappers` | most specific first | The first is outermost, and the last wraps the three lists below. |
| `before` | most specific first | Call each. |
| `main` | most specific first | Call the first, which may fall back on the next. It may be empty. |
| `after` | least specific first | Call each. |

If a kind has several handlers in one role, the one that was added first counts as more specific.

## What's proved

- A kind's order starts with the kind, and has each of its ancestors once and nothing else.
- It keeps the order of the kind's list of parents, and every ancestor's own order. So no kind in it
  comes after one of its own parents.
- `declare` only refuses a new kind with declared parents if no order could do that.
- A refused declaration or batch changes nothing, and an accepted one changes no earlier kind's order.
- Each list of a plan has exactly the handlers that were added in its role to the kind and its
  ancestors, each as often as it was added, in the order given above. This is proved for handlers
  that are Ints. The code never looks inside a handler.

The proofs are about calls that return, or fail with one of the errors above.

## What's only tested

- That the order is C3's, where several would meet the rules. It's compared with a textbook version,
  and with Python's on 40,000 random declarations.
- That a refusal gives the right reason, and that a clash names the right declarations.
- That a batch is accepted whenever it's possible, in any order, and that all of its kinds are added.
- That calls end, and don't panic. Indexes that aren't proved to be in range are checked at run time.

## Size

There are no limits. Each kind stores its whole order, so memory grows with the number of kinds times
their ancestors. [test/large.stet](test/large.stet) runs a tree of 200,000 kinds with a plan for each,
a chain 5,000 deep and a kind with 5,000 parents. Each takes under a second, and about 100 MB at most.
Plans aren't cached, so keep one that you use often. It won't include handlers that are added later.
