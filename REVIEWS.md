# Reviews

## 2027-01-07, at fb708b6: no bug found

### What was tried
All of it ran in other projects that added the package, mostly with a record as the handler.
- 1.3 million random calls, against a separate model with a textbook C3 and a search of every order
  for wishes and ties. They mixed declarations, batches, mixes, plans, removals and replacements,
  with names that were empty, long, alike but for an accent's encoding, or held a NUL. No answer
  differed, and each of about 17,000 clashes and 67,000 rings of wishes was real.
- Functions as handlers, a copy that's kept while the original changes, and the release of a caller.
- Large mixes: 40,000 siblings (3 s), a clash among 40,000 (8 s), one kind listed a million times,
  a whole chain of 5,000 each way round, and 200,000 small mixes among 200,000 kinds (each under 1 s).
- A cycle of 200,000 in a batch, 50,000 refused batches, and clashes traced through thousands of
  ancestors (each under 1 s).

### For the owner to decide
The kinds are Node, Quote(Node), Link(Node), Citation(Quote, Link) and Draft.
1. **The first kind in a mix can lose to a later one that's unrelated to it.** Link, Draft and Node
   each have a main handler. `[Link, Draft]` calls Link's first. `[Link, Draft, Citation]` calls
   Draft's first, though Citation has none: the order is Draft, Citation, Quote, Link, Node. Link has
   to wait for Citation, but not for Draft, so Citation, Quote, Link, Node, Draft would keep every
   kind's order and leave Link ahead. The second sentence of rule 15 in NOTES.md asks for today's
   answer, and a test expects it, but neither open question there mentions it. Should a kind that
   waits bring its descendant forward, or should such a mix be refused?
2. **A kind at the end of a mix can swap two earlier kinds' handlers.** `[Quote, Draft]` has Node
   before Draft, and `[Quote, Draft, Link]` has Draft before Node. So a Quote that relies on Node's
   main handler gets Draft's once it's also a Link. This follows from the first open question.
3. **A mix's list can be reversed without warning.** `[Link, Quote, Citation]` gets Citation, Quote,
   Link, Node, though declaring a kind with those parents is refused. This is the second open
   question, but here the two that are swapped aren't parent and child.
4. **A caller can't say `must not panic`.** With that line, a program that only calls `declare` can't
   be released. `must only panic explicitly` works. `claim never panics` is proved for a caller of
   `declare`, but wasn't for a caller of `add_named` (at sorting.stet:158). No panic was seen, and
   the package's own release passes, so this looks like a limit of the toolchain.
5. **Many wishes on one kind and role are slow to add.** If each handler wishes to be behind all the
   earlier ones, adding 500 takes 0.3 s, 1,000 take 2.5 s and 2,000 take 31 s. That's the growth that
   README.md gives, at a size that few users would have.
