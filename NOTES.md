# Notes

## Open questions about the spec
None.

## Rules that must always hold
1. A kind comes before all of its ancestors, in its own order, in every descendant's and in every mix's.
2. A kind never reverses an order that one of its parents established, or the order in which it lists its parents. Where that leaves a choice, it chooses as C3 does. A mix never reverses the order of any of its kinds.
3. A plan has every handler of the kind, or the mix's kinds, and their ancestors exactly once, even those of a shared ancestor, and no others.
4. Wrappers, before handlers and main handlers go from most specific to least, and after handlers go the opposite way. No wish moves a handler past another kind's.
5. A hierarchy or a mix is only called impossible if it is, and it comes back with declarations that really clash. Their demands form a ring, each is made by its declaration, and none is put down to C3 at a kind whose declaration and ancestors left it no choice.
6. A refused declaration changes nothing, and an accepted one changes no earlier kind's order.
7. A batch adds all of its kinds and no others, or none, and its order makes no difference to any kind's.
8. Every call ends, and none panics. A user can prove that of their own function that makes the call.
9. No two handlers on one kind and in one role have the same name.
10. Every plan meets every wish between two handlers that are there, on one kind and in one role, in whatever order they were added. A wish about a name that isn't there is kept, and has no effect.
11. Where wishes leave a choice, the handler that was added first stands as far ahead as it can, then the one added second, and so on.
12. A ring that's reported is made of real wishes, and has no others. Wishes that can all be met are never refused, and a refused handler changes nothing. A handler's wishes can never be met if they put it ahead of or behind itself, or on both sides of one name, even an absent one.
13. After a removal, every plan is just as if the other accepted handlers had been added without that one.
14. Replacing a handler's value changes nothing else.
15. A mix is a list of kinds, which are taken from left to right, less repeats. One that has any of its own ancestors among those already taken goes just before the first of them, and any other goes last. In the list that results, the first kind comes with its ancestors, then the second, and so on, as far as rules 1 and 2 allow. The next in the mix's order is always from the earliest kind in that list that has one free to come.
16. A mix of one kind gets just the order and the plan that the kind gets.
17. Asking about a mix declares no kind and changes no later answer, whether it succeeds or fails.
18. A kind is only called already declared if it was declared before the call.
19. Leaving the repeats out of a mix never changes its order or its plan, or whether it's refused.

## Other rules
- Any text is a kind's name or a handler's, even an empty one, and names are compared byte for byte. An empty name isn't the same as no name.
- A kind can't be declared twice, even with the same parents, since that may be two plugins that chose the same name. Kinds can't be removed, and nor can a handler that has no name.
- Several handlers may share a kind and a role. One that's added twice, with no name or with two different ones, appears twice.
- A plan may have no main handler. Its chain is then empty, and the caller decides what that means.
- A refusal reports one problem, even if there are several.
- If a mix has kinds that aren't declared, the first of those is reported, even if its other kinds clash.
- A clash needn't be the smallest, whether it's of declarations or of wishes. With `B(A)` and `C(B)`, refusing `D(A, C, B)` names both, though `D` clashes with `B(A)` alone.
- A choice of C3's is traced to the kind whose parents left the order open, as `:merged`. It doesn't name the ancestors that swayed it, such as `P(A)` and `Q(B)` when `X(P, Q)` gets A before B.
- If two handlers each wish for the same order of the two, a ring has just one of those wishes.
- A kind that isn't declared has no handlers, so removing one from it says 0, and replacing one says that the handler is missing.
- `declarations()` lists kinds in the order they were accepted, and a batch's parents are accepted before their children.
