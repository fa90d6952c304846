# lineage

In a plugin system or a document model, a kind of thing often has several parents. A citation is both
a quote and a link, and each of those is a node. If handlers can be added to any of these kinds, then
something has to decide which of them run when a citation is saved, and in what order.

This Stet package decides that. You declare your kinds and add handlers to them, and it returns a
plan that lists the handlers to call. A more specific kind takes precedence over its ancestors, and a
shared ancestor's handlers appear just once. If no order is possible, it tells you which declarations
clash. It does no input or output, and leaves calling the handlers to you.

## A first plan

Add this folder to your project with `stet add DIR local/lineage`. Then put this in src/main.stet,
and run it with `stet run`.

```stet
import local/lineage { Handlers, Hierarchy }

fn main() {
  var kinds = Hierarchy.new()
  kinds.declare("Node")
  kinds.declare("Quote", ["Node"])
  kinds.declare("Link", ["Node"])
  kinds.declare("Citation", ["Quote", "Link"])
  Console.print(kinds.order("Citation").join(" "))

  // These handlers are just texts. Yours can be functions, or cases of your own type.
  var on_save = Handlers<Text>.new()
  on_save.add(kinds, "Node", :wrapper, "hold the lock")
  on_save.add(kinds, "Node", :before, "check the size")
  on_save.add(kinds, "Node", :main, "write the node")
  on_save.add(kinds, "Node", :after, "update the index")
  on_save.add(kinds, "Quote", :before, "check the author")
  on_save.add(kinds, "Link", :main, "write the address")
  on_save.add(kinds, "Link", :after, "fetch a preview")
  on_save.add(kinds, "Citation", :wrapper, "time the save")

  plan = on_save.plan(kinds, "Citation")
  for step in plan.wrappers { Console.print("wrapper: {step.handler} ({step.kind})") }
  for step in plan.before { Console.print("before: {step.handler} ({step.kind})") }
  for step in plan.main { Console.print("main: {step.handler} ({step.kind})") }
  for step in plan.after { Console.print("after: {step.handler} ({step.kind})") }
}
```

It prints the citation's order, from most specific to least, and then its whole plan:

```text
Citation Quote Link Node
wrapper: time the save (Citation)
wrapper: hold the lock (Node)
before: check the author (Quote)
before: check the size (Node)
main: write the address (Link)
main: write the node (Node)
after: update the index (Node)
after: fetch a preview (Link)
```

A plan is four lists, and this is how to run them:

| List | Order | How to run it |
|-|-|-|
| `wrappers` | most specific first | The first is outermost, and the last wraps the three lists below. |
| `before` | most specific first | Call each. |
| `main` | most specific first | Call the first, which may fall back on the next. It may be empty. |
| `after` | least specific first | Call each. |

[demo/main.stet](demo/main.stet) is a program that makes those calls, to render a document. It also
loads a plugin that overrides the core's handler, and unloads it. Run it in this folder with
`stet run demo/main.stet`.

The sections below cover [kinds](#kinds), [handlers](#handlers) that plugins can place by name, and
[mixes](#mixes) of several kinds. Each of their examples goes at the end of the `main` above. After
them comes [what's proved](#whats-proved) and [what's only tested](#whats-only-tested).

## Kinds

A `Hierarchy` holds the kinds. It merges the orders of a kind's parents into one by C3 linearization,
which is the method that Python uses for its classes. So a kind comes before its ancestors, and never
reverses an order that one of its parents established.

| Call | What it does |
|-|-|
| `Hierarchy.new()` | Starts with no kinds. There's no built-in root. |
| `declare(kind, parents)` | Adds a kind whose parents are declared. An earlier parent takes precedence. |
| `declare_all(declarations)` | Adds `Declaration { kind, parents }` values in any order, all or none. |
| `Hierarchy.of(declarations)` | Does the same for a new hierarchy. |
| `order(kind)` | Returns the kind and its ancestors, from most specific to least. |
| `mixed_order(mix)` | Does the same for a list of kinds. See [Mixes](#mixes). |
| `has(kind)` | Says whether the kind has been declared. |
| `declarations()` | Returns the declarations in the order that they were accepted, so parents come first. |

A declaration that can't be added fails with a `Refusal`, which prints as a message.

```stet
  kinds.declare("Odd", ["Node", "Link"]) catch refusal { Console.print("{refusal}") }
```

```text
can't declare Odd(Node, Link): Link(Node) puts Link before its parent Node; Odd(Node, Link) lists Node before Link
```

A refusal's cases are `:already_declared`, `:repeated_kind`, `:unknown_parent`, `:repeated_parent`
and `:clash`. A kind is only `:already_declared` if it was there before the call. A batch that uses
a new name twice gets `:repeated_kind(earlier, later)`, with both declarations. `order`, `add` and
`plan` fail with `UnknownKind` if their kind isn't declared.

A `Clash` means that no order is possible, whether parents disagree or a kind inherits from itself.
Its `declarations()` are the refused one and those that it clashes with, which may be far up the
hierarchy. Its `demands` each say that one `declaration` needs `first` before `second`, and together
they go round in a ring. A demand's `reason()` is `:parent` (a kind precedes its parent), `:listed`
(the order of a list of parents) or `:merged` (the kind's parents allowed either order, and C3 chose
this one when the kind was declared).

## Handlers

A `Handlers<T>` holds the handlers of one operation, and several can share a hierarchy. A handler is
any value that can be copied, such as a case of your own variant or a named function.

| Call | What it does |
|-|-|
| `add(kinds, kind, role, handler)` | Adds a handler as a `:wrapper`, `:before`, `:main` or `:after`. |
| `add_named(kinds, kind, role, name, handler, ahead_of, behind)` | Adds a handler with a name. The last two are lists of names, and can be left out. |
| `remove(kind, role, name)` | Removes a named handler, and returns how many went: 0 or 1. |
| `remove_all(name)` | Removes that name from every kind and role, and returns how many went. |
| `replace(kind, role, name, handler)` | Swaps a named handler's value, or fails with `UnknownHandler`. |
| `plan(kinds, kind)` | Returns the `Plan` for a value of that kind. |
| `mixed_plan(kinds, mix)` | Returns the `Plan` for a value that has each kind in a list. |
| `added_to(kind, role)` | Returns a kind's own handlers in one role, most specific first. |

Each item in a plan's lists is a `Step { kind, handler, name }`, where `name` is none if the handler
has none. Several handlers can share a kind and a role, and the one that was added first then counts
as more specific, unless a wish says otherwise.

### Names and wishes

A plugin can get ahead of another's handler by its name, whichever of the two is added first. A named
handler can also be replaced or removed.

```stet
  on_save.add_named(kinds, "Citation", :before, "core", "check the source")
  on_save.add_named(kinds, "Citation", :before, "spell", "check the spelling", ahead_of: ["core"])
  Console.print(on_save.plan(kinds, "Citation").before[0].handler)
  on_save.replace("Citation", :before, "spell", "fix the spelling")
  Console.print(on_save.plan(kinds, "Citation").before[0].handler)
  on_save.remove_all("spell")
  Console.print(on_save.plan(kinds, "Citation").before[0].handler)
```

```text
check the spelling
fix the spelling
check the source
```

A name is any text, and is unique within one kind and role, so a plugin can use its own everywhere.

A named handler can wish to be ahead of other names, or behind them. Ahead means more specific: a
wrapper further out, a before or main handler earlier, and an after handler later. A wish concerns
only the handler of that name on the same kind and in the same role. While there's none, the wish is
kept and has no effect. Where wishes leave a choice, the handler that was added first, named or not,
stands as far ahead as it can, then the one added second, and so on.

A removed handler's wishes go with it, and others' wishes about it stay. If it's added again, it's
the newest. A replaced one keeps its wishes and its place in ties.

`add_named` fails with a `HandlerRefusal`, which prints as a message. It's the first that applies of:

| Case | When |
|-|-|
| `:unknown_kind(kind, name)` | The kind isn't declared. |
| `:name_taken(kind, role, name)` | The kind has a handler with that name in that role. |
| `:wishes_clash(kind, role, name, ring)` | No order could meet the wishes. |

The `ring` is a list of `Wish { by, first, second }`. Each says that the handler named `by` puts
`first` ahead of `second`, and they lead from the refused handler round to it again. A handler that
wishes to be ahead of or behind itself, or on both sides of one name, is refused at once, even if
that name is absent.

## Mixes

A mix is the list of kinds of a value that has several at once. `mixed_order` returns its order, and
`mixed_plan` returns the plan that follows that order. Neither declares anything.

```stet
  kinds.declare("Draft")
  on_save.add(kinds, "Draft", :main, "write a draft")
  Console.print(kinds.mixed_order(["Quote", "Draft"]).join(" "))
  Console.print(on_save.mixed_plan(kinds, ["Draft", "Quote"]).main[0].handler)
```

```text
Quote Node Draft
write a draft
```

The list is first put in order of precedence. Its kinds are taken from left to right, leaving out
repeats. One that has any of its own ancestors among those already taken goes just before the first
of them, as they stand by then, and any other goes last. So with `Sealed(Locked)`, the mix Locked,
Draft, Sealed counts as Sealed, Locked, Draft, and the lock still overrides the draft.

In that list, the first kind comes with its ancestors, then the second comes with its ancestors, and
so on. But a kind still comes before all of its ancestors, and each kind's own order is kept, so a
shared ancestor waits for all that inherit from it. With the example's kinds, and `Pull(Quote)`:

| Mix | Order | Why |
|-|-|-|
| Quote, Draft | Quote, Node, Draft | Each comes with its ancestors. |
| Quote, Draft, Quote | Quote, Node, Draft | A kind counts where it's first listed. |
| Quote, Draft, Node | Quote, Node, Draft | Node has already come with Quote. |
| Quote, Draft, Link | Quote, Draft, Link, Node | A shared ancestor waits for all that inherit from it. |
| Link, Draft, Citation | Citation, Quote, Link, Node, Draft | Citation goes just before its ancestor Link. |
| Quote, Node, Draft, Link | Quote, Link, Node, Draft | Link goes just before its ancestor Node. |
| Link, Draft, Citation, Pull | Citation, Draft, Pull, Quote, Link, Node | Quote waits for Pull, and Link for Quote. |

**A later kind can still go ahead of an earlier one that's waiting for a shared ancestor,** even if
the two are unrelated, as Draft goes ahead of Link in the last row. An ancestor that isn't listed is
overtaken in the same way. If Sealed and Frozen both inherit from Locked, then Sealed, Draft, Frozen
has Draft before Locked. List Locked first to keep it ahead.

An empty mix has an empty order, and a plan with no steps. Both calls fail with a `MixRefusal`, which
prints as a message. It's the first that applies of:

| Case | When |
|-|-|
| `:unknown_kind(kind)` | This is the first in the list that isn't declared. |
| `:clash(mix, demands)` | The kinds' orders disagree, as those of `Citation(Quote, Link)` and `Bookmark(Link, Quote)` do. The `demands` go round in a ring, as in a `Clash`, and `mix` is the list as it was given. |

## What's proved

Stet's prover has shown that these hold for every input, within the limits that follow them.

Orders:
- A kind's order starts with the kind, and has each of its ancestors once and nothing else.
- It keeps the order of the kind's list of parents, and every ancestor's own order. So no kind in it
  comes after one of its own parents.
- Where that leaves a choice, it's C3's: of the kinds that could come next, it takes the one from
  the earliest parent's order. Only one order does that, so it depends on the declarations alone,
  and not on when or in which batches they were made.

Declaring:
- An accepted declaration or batch adds all of its kinds, with their parents, and no others. It
  changes no earlier kind's order. A refused one changes nothing.
- `declare` only refuses a new kind with declared parents if no order could keep both the list of
  parents and each parent's own order.
- `declare_all` and `Hierarchy.of` only refuse a batch if one of its names is taken or used twice,
  or if no hierarchy at all has just the earlier kinds and the batch's.
- `declarations()` has each accepted declaration once, with parents before their children.

Refusals:
- A refusal names a declaration that was passed in, and what it says is true: the kind was declared
  before the call, or it wasn't and the batch has it twice, or the parent is missing or listed twice,
  or there's a clash.
- A clash's demands form a ring. Either the refused kind would inherit from itself, or each demand
  comes from the refused declaration or that of one of its ancestors.
- Each demand is really made by its declaration, for the reason that it gives. It's only `:merged`
  if C3 chose that order for that kind: it wasn't inherited, and the kind's declaration, its
  ancestors' declarations and its parents' orders didn't force it between them.
- A clash's `declarations()` are the refused one and then each other that makes a demand, once.

Plans:
- Each list of a plan has every handler in that role of the kind and its ancestors, as often as it
  was added, and no others. Each step has its handler's value and name.
- The lists follow the kind's order, and the after handlers go the opposite way. So no wish moves a
  handler past another kind's.
- Within one kind and role, every wish between two handlers that are there is met. No handler could
  stand further ahead without breaking a wish or moving an older handler.
- `order`, `add` and `plan` fail just when the kind isn't declared.

Mixes:
- A mix's order has each listed kind and each of their ancestors once, and nothing else. It keeps
  the own order of every kind in it, so none comes after one of its own parents.
- The list is put in order of precedence just as [Mixes](#mixes) says. That moves nothing unless a
  kind is listed before its own descendant.
- Of the kinds that don't have to wait, the next is the one from the order of the earliest kind in
  that list. So the first kind isn't always ahead of the others.
- If a kind isn't related to any other in that list, even by a shared ancestor, then it and its
  ancestors come before all the kinds that are there only because of ones that are later in it.
- The first kind, its listed descendants and all their ancestors come before every other kind, so
  long as no other listed kind is one of them or inherits from one. So Locked stays ahead of Draft in
  Locked, Draft, Sealed, however many more of its descendants are listed.
- Leaving out a repeat never changes the order or the plan, or whether the mix is refused.
- A mix's plan follows that order, just as a kind's plan follows the kind's, and fails just when the
  order does.
- A mix of one declared kind gets just that kind's order and plan.
- If some of the kinds aren't declared, the refusal names the first of them. Otherwise a mix is only
  refused if no order could keep each kind's own.
- A clash has the list as it was given, and its demands form a ring. Each is really made, for the
  reason that it gives, by the declaration of a listed kind or of one of its ancestors.
- Asking changes nothing, since both calls can only read the hierarchy and the handlers.

Named handlers:
- `add_named` refuses for the first reason that applies, and for no other. It refuses a handler for
  its wishes just when they contradict themselves, as above, or no order could meet everyone's.
- A ring goes round once, and each of its wishes was really made by the handler in its `by`. Either
  all are the refused handler's own, or all are between handlers that would be there.
- A refusal changes no kind's handlers or wishes. An accepted handler is the newest, and the others
  keep their values, their wishes and their order of age.
- `remove` and `remove_all` take out just the handlers that they're asked to, and say how many.
- A kind's list depends only on the handlers that are there, with their wishes and their order of
  age. So after a removal, it's as if the others had been added without that one.
- `replace` changes just that handler's value, and fails just when there's no such handler.

Every call ends, and none panics.

### Where the proofs stop

- They don't cover running out of memory, or how long a call takes.
- The rules about handlers and plans are proved for handlers that are Ints, and for the demo's in
  the calls that it makes. Other types are only tested, but the code never looks inside a handler.
- Those about `declare_all` and `Hierarchy.of` use Stet's model of Maps. So after a refused batch,
  the hash table that no code can see may differ.
- A clash isn't always the smallest. Its ring is real, but fewer of its declarations may make
  another. A `:merged` demand doesn't name the ancestors that swayed C3's choice.

### Proofs in your own project

The package says `must not panic`, so `stet add` and your first `stet prove` each spend some seconds
proving that again, or about half a minute if you use named handlers. `stet add` still counts three
loops that "may not terminate", since they're in private modules, which can't say `must terminate`
themselves. They're proved to end. You can rely on that by `claim terminates` on a function that
calls the package, but Stet refuses `must terminate` on your whole program, since that doesn't use
the package's proofs. It also refuses `must not panic` in code that calls the package, so write
`must only panic explicitly` there, or `claim never panics` on a function that makes any of the calls.

## What's only tested

Tests check the following, but no proof does.

- The rule of choice above is what others mean by C3. Orders are compared with a textbook version,
  and with Python's on 40,000 random declarations.
- Each message has the right words, and an `UnknownKind` has the right name.
- If a declaration or a batch has several problems, the expected one is reported.
- A clash explains each inherited order of two kinds by as few declarations as it can, where
  declarations alone force that order. So parents that are listed far apart make one demand.
- A mix's order is each kind with its ancestors in turn, by precedence and less repeats, whenever
  that keeps every kind's own order. It's also what a kind with those parents would get, unless one
  of them is another's ancestor.
- A new child of any listed kind, put anywhere after it, changes the order of no others, unless the
  kind has another descendant in the list.
- A repeat in a mix takes about as long as looking up its name.
- A ring of wishes starts at the refused handler.
- `declarations()` is in the order in which they were accepted.
- Handlers of other types, such as texts and functions, work as Ints do.
- The package can be added to another project and released there, where this page's examples print
  what's shown. A caller's `claim never panics` is proved there too.

## Size

There are no limits. Each kind stores its whole order, so memory grows with the number of kinds times
their ancestors. [test/large.stet](test/large.stet) runs a tree of 200,000 kinds with a plan for each,
a chain 5,000 deep and a kind with 5,000 parents. Each takes under a second, and about 150 MB at most.
Declaring a kind takes time in proportion to its parents times its ancestors, so one with 40,000
parents takes a few seconds.

A mix is ordered each time that you ask, in time in proportion to the number of different kinds in
the list times the order's size, and with memory for a copy of each one's order. A plan for 2,000
unrelated kinds takes about 10 ms, and one for 40,000 takes a few seconds. A repeat costs about as
much as looking up its name.

Adding or removing a named handler sorts that kind's handlers in that role again, so it takes time
in proportion to them and their wishes. Adding 2,000 that each wish to be ahead of the last takes a
tenth of a second, and 20,000 take about 15 seconds. `add` and `plan` don't sort. `remove_all` visits
every kind that has had a handler.

Plans aren't cached, so keep one that you use often. It won't show later changes to the handlers, so
ask for it again after you load or unload a plugin.

## Changing the package

[AGENTS.md](AGENTS.md) says where things are, and what to run after a change.
