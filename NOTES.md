# Notes

## Rules that must always hold
1. A kind comes before all of its ancestors, in its own order, in every descendant's and in every mix's.
2. A kind never reverses an order that one of its parents established, or the order in which it lists its parents. Where that leaves a choice, it chooses as C3 does. A mix never reverses the order of any of its kinds.
3. A mix's kinds are taken from left to right, less repeats, so a repeat never changes its order or its plan, or whether it's refused. A kind that has any of its own ancestors among those already taken goes just before the first of them, and any other goes last. The next in the mix's order is always from the earliest kind in that list that has one free to come, as far as rules 1 and 2 allow. A mix of one kind gets just that kind's order and plan.
4. A plan has every handler of the kind, or the mix's kinds, and their ancestors exactly once, even those of a shared ancestor, and no others. Wrappers, before handlers and main handlers go from most specific to least, and after handlers go the opposite way. No wish moves a handler past another kind's.
5. No two handlers on one kind and in one role have the same name.
6. Every plan meets every wish between two handlers that are there, on one kind and in one role, in whatever order they were added. A wish about a name that isn't there is kept, and has no effect. Where wishes leave a choice, the handler that was added first stands as far ahead as it can, then the one added second, and so on.
7. A call changes only what it's asked to.
   - A refused declaration, batch or handler changes nothing, and nor does asking about a mix.
   - An accepted declaration or batch adds all of its kinds and no others, and changes no earlier kind's order. A batch's own order makes no difference to any kind's.
   - Replacing a handler's value changes nothing else.
   - After a removal, every plan is just as if the other accepted handlers had been added without that one.
8. A refusal is true.
   - A kind is only called already declared if it was declared before the call.
   - A hierarchy or a mix is only called impossible if it is, and it comes back with declarations that really clash. Their demands form a ring, each is made by its declaration, and none is put down to C3 at a kind whose declaration and ancestors left it no choice.
   - Wishes that can all be met are never refused, and a ring that's reported is made of real wishes, and has no others. A handler's wishes can never be met if they put it ahead of or behind itself, or on both sides of one name, even an absent one.
9. Every call ends, and none panics. A user can prove that of their own function that makes the call.

## Other rules
- Any text is a kind's name or a handler's, even an empty one, and names are compared byte for byte. An empty name isn't the same as no name.
- A kind can't be declared twice, even with the same parents, since that may be two plugins that chose the same name. Kinds can't be removed, and nor can a handler that has no name.
- A handler that's added twice, with no name or with two different ones, appears twice.
- A refusal reports one problem, even if there are several.
- A ring of wishes needn't be the smallest. If two handlers each wish for the same order of the two, it has just one of those wishes.
- A kind that isn't declared has no handlers, so `added_to` gives an empty list, removing one from it says 0, and replacing one says that the handler is missing.
