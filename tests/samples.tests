// Builds the hierarchies that the tests share, and reads their plans and refusals.

import lineage { Clash, Declaration, Hierarchy, Step }
import random

// Reads declarations such as "A; B A; C B A", where each is a kind and then its parents.
pub fn parse(text: Str) -> List<Declaration> {
  text.split(';').map(part => {
    names: List<Text> = part.words().map(word => copy word)
    Declaration { kind: names[0], parents: names[1..] }
  })
}

pub fn hierarchy(text: Str) -> Hierarchy {
  var kinds = Hierarchy.new()
  for declaration in parse(text) { kinds.declare(declaration.kind, declaration.parents) }
  kinds
}

// Makes up a kind with up to four different parents from `earlier`, in any order.
pub fn random_declaration(edit rng: random.Rng, kind: Str, earlier: [Text]) -> Declaration {
  var parents = copy earlier
  rng.shuffle(edit parents)
  parents.truncate(rng.below(5))
  Declaration { kind, parents }
}

// A made-up hierarchy. `accepted` has each of its kinds' parents, as the model takes them, and
// `refused` has each declaration that was drawn but clashed.
pub data Drawn {
  kinds: Hierarchy = Hierarchy.new(),
  accepted: Map<Text, List<Text>> = Map(),
  refused: List<(Declaration, Clash)> = [],
}

// Draws one more declaration, and returns whether it was accepted. They're named k0, k1 and so on.
pub fn Drawn.grow(edit self, edit rng: random.Rng, most_parents: Size = 4) -> ignorable Bool {
  number = @accepted.size + @refused.size
  var declaration = random_declaration(edit rng, "k{number}", @accepted.keys())
  declaration.parents.truncate(most_parents)
  @kinds.declare(declaration.kind, declaration.parents) catch :clash(clash) {
    @refused.push((declaration, clash))
    return false
  }

  @accepted[declaration.kind] = declaration.parents
  true
}

// Draws `count` declarations. With `more_parents_every`, the first ones have no parents and the
// limit then rises by one each time that so many are drawn, which leaves more orders to C3's
// choice.
pub fn random_hierarchy(
  edit rng: random.Rng,
  count: Size,
  more_parents_every: Size? = none,
) -> Drawn {
  var drawn = Drawn {}
  for number in 0..count {
    drawn.grow(edit rng, if more_parents_every is some(step) { number / step } else { 4 })
  }

  drawn
}

pub const documents = "Node; Quote Node; Link Node; Citation Quote Link; Bookmark Link Quote; "
  + "Pull Quote; Draft; Locked"

pub fn document_kinds() -> Hierarchy { hierarchy(documents) }

pub fn values<T: Owned + Copy>(steps: [Step<T>]) -> List<T> { steps.map(step => copy step.handler) }

// Lists the steps' names, with "-" for a step that has none.
pub fn names(steps: [Step<Int>]) -> Text { steps.map(step => copy step.name else "-").join(" ") }

// Returns what a call fails with, and fails the test if it succeeds.
pub fn refusal_of<T, E>(call: fn() -> T fails E) -> E {
  _ = call() catch refusal { return refusal }
  panic("the call wasn't refused")
}
