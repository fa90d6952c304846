# Notes

## Open questions about the spec
- **Can a kind have several handlers in one role?** The spec doesn't say. Two plugins may well hook the same kind, so all of them are kept, and the one that was added first counts as the more specific.
- **Is a plan with no main handler an error?** The spec doesn't say. An event may have only listeners, so the plan comes back with an empty chain, and the caller decides.
- **How far back should a clash trace an order that C3 chose?** The spec says only "the declarations that clash". It goes back to the kind whose parents left the order open, and names that as `:merged`. It doesn't name the ancestors that swayed the choice, such as `P(A)` and `Q(B)` when `X(P, Q)` gets A before B.
- **Should a clash name as few declarations as it can?** The spec doesn't say. It names those of the first ring that the merge finds. So with `B(A)` and `C(B)`, refusing `D(A, C, B)` names both, though `D` clashes with `B(A)` alone. Trimming a clash would take another search for each declaration that it names.

## Rules that must always hold
1. A kind comes before all of its ancestors, in its own order and in every descendant's.
2. A kind never reverses an order that one of its parents established, or the order in which it lists its parents. Where that leaves a choice, it chooses as C3 does.
3. A plan has every handler of the kind and its ancestors exactly once, even those of a shared ancestor, and no others.
4. Wrappers, before handlers and main handlers go from most specific to least, and after handlers go the opposite way.
5. A hierarchy is only called impossible if it is, and it comes back with declarations that really clash. Their demands form a ring, each is made by its declaration, and none is put down to C3 at a kind whose declaration and ancestors left it no choice.
6. A refused declaration changes nothing, and an accepted one changes no earlier kind's order.
7. A batch adds all of its kinds and no others, or none, and its order makes no difference to any kind's.
8. Every call ends, and none panics.

## Other rules
- Any text is a kind's name, even an empty one, and names are compared byte for byte.
- A kind can't be declared twice, even with the same parents, since that may be two plugins that chose the same name. Kinds and handlers can't be removed.
- A handler that's added twice appears twice.
- A refusal reports one problem, even if there are several. A clash's ring isn't always the shortest one.
- `declarations()` lists kinds in the order they were accepted, and a batch's parents are accepted before their children.
