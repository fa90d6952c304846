# Reviews

## 2027-01-07, at fb708b6: no bug found

### What was tried
All of it ran in other projects that added the package, mostly with a record as the handler.
- 1.3 million random calls, against a separate model with a textbook C3 and a search of every order
  for wishes and ties. They mixed declarations, batches, mixes, plans, removals and replacements,
  with names that were empty, long, alike but for an accent's encoding, or held a NUL. No answer
  differed, and each of about 17,000 clashes and 67,000 rings of wishes was real.
- Functions as handlers, a copy that's kept while the original changes, and the release of a caller.
- Large mixes: 40,000 siblings (3 s), a clash among 40,000 (8 s), one kind listed a million times,
  a whole chain of 5,000 each way round, and 200,000 small mixes among 200,000 kinds (each under 1 s).
- A cycle of 200,000 in a batch, 50,000 refused batches, and clashes traced through thousands of
  ancestors (each under 1 s).

### For the owner to decide
The kinds are Node, Quote(Node), Link(Node), Citation(Quote, Link) and Draft.
1. **The first kind in a mix can lose to a later one that's unrelated to it.** Link, Draft and Node
   each have a main handler. `[Link, Draft]` calls Link's first. `[Link, Draft, Citation]` calls
   Draft's first, though Citation has none: the order is Draft, Citation, Quote, Link, Node. Link has
   to wait for Citation, but not for Draft, so Citation, Quote, Link, Node, Draft would keep every
   kind's order and leave Link ahead. The second sentence of rule 15 in NOTES.md asks for today's
   answer, and a test expects it, but neither open question there mentions it. Should a kind that
   waits bring its descendant forward, or should such a mix be refused?
2. **A kind at the end of a mix can swap two earlier kinds' handlers.** `[Quote, Draft]` has Node
   before Draft, and `[Quote, Draft, Link]` has Draft before Node. So a Quote that relies on Node's
   main handler gets Draft's once it's also a Link. This follows from the first open question.
3. **A mix's list can be reversed without warning.** `[Link, Quote, Citation]` gets Citation, Quote,
   Link, Node, though declaring a kind with those parents is refused. This is the second open
   question, but here the two that are swapped aren't parent and child.
4. **A caller can't say `must not panic`.** With that line, a program that only calls `declare` can't
   be released. `must only panic explicitly` works. `claim never panics` is proved for a caller of
   `declare`, but wasn't for a caller of `add_named` (at sorting.stet:158). No panic was seen, and
   the package's own release passes, so this looks like a limit of the toolchain.
5. **Many wishes on one kind and role are slow to add.** If each handler wishes to be behind all the
   earlier ones, adding 500 takes 0.3 s, 1,000 take 2.5 s and 2,000 take 31 s. That's the growth that
   README.md gives, at a size that few users would have.

## 2027-01-07, at 502c3de: no bug found

### What was tried
This review looked where the one above didn't, mostly at what README.md lists as only tested.
- 600,000 random calls, on up to 60 kinds and 30 names, against a separate model. The printed message
  of each of 47,000 clashes and 17,000 rings of wishes was read back, and was true. Each ring of
  wishes started at the refused handler, and 10,000 inherited orders were each explained by the fewest
  declarations. `declarations()`, `added_to` and both tested rules for a mix's order agreed too.
- 150,000 of those calls in JavaScript and WebAssembly builds of a caller, with a chain of 3,000, a
  cycle of 50,000 and odd names. Both printed just what the native build did.
- Twelve types of handler, among them NaN, none, arrays, trees, functions with bound arguments and
  another `Handlers`. Also arguments taken from the value that's being edited, a plan that's kept
  through later changes, and copies edited in 64 tasks. valgrind found no bad access and no leak.
- The older calls' speed, before and after mixes were added. test/large.stet shows no difference
  beyond noise, and meets the README's times and memory.
- Clashes with long explanations: a ring of 5,000 kinds, 1,000 choices of C3's over a deep base and
  over a dense one, and an order traced through 1,500 choices. Also a 60 by 60 grid of kinds, a
  million wishes about absent names, and 100,000 plugins loaded and unloaded. Each took about 1 s or
  less.
- `claim terminates` on a caller of batches, named handlers and `mixed_plan`, in another project. It's
  proved, in about a minute.

### For the owner to decide
1. **A batch that uses a name twice is told that the kind is already declared.** With only Node
   declared, `declare_all` of A(Node) and A() says "can't declare A(): A(Node) is already declared".
   But the batch was refused, so `order("A")` then says "the kind A isn't declared". A caller that
   takes `:already_declared` to mean that the kind is there would be wrong, unless it also asks `has`.
   The claims allow this, and README.md only says that the name is taken. Should it have its own case?
2. **A repeat in a mix costs as much as a new kind.** A kind whose order has 1,000 kinds, listed
   100,000 times, takes 7 s and 1.5 GB to plan, though the answer is that of listing it once.
   README.md gives that growth for time, but not for memory. Few users would have such a list.
