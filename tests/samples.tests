// Builds the hierarchies that the tests share, and reads their plans and refusals.

import lineage { Declaration, Hierarchy, Step }
import random

// Reads declarations such as "A; B A; C B A", where each is a kind and then its parents.
pub fn parse(text: Str) -> List<Declaration> {
  text.split(';').map(part => {
    names: List<Text> = part.words().map(word => copy word)
    Declaration { kind: names[0], parents: names[1..] }
  })
}

pub fn hierarchy(text: Str) -> Hierarchy {
  var kinds = Hierarchy.new()
  for declaration in parse(text) { kinds.declare(declaration.kind, declaration.parents) }
  kinds
}

// Makes up a kind with up to four different parents from `earlier`, in any order.
pub fn random_declaration(edit rng: random.Rng, kind: Str, earlier: [Text]) -> Declaration {
  var parents = copy earlier
  rng.shuffle(edit parents)
  parents.truncate(rng.below(5))
  Declaration { kind, parents }
}

pub fn document_kinds() -> Hierarchy {
  hierarchy("Node; Quote Node; Link Node; Citation Quote Link")
}

// Lists the steps' names, with "-" for a step that has none.
pub fn names(steps: [Step<Int>]) -> Text { steps.map(step => copy step.name else "-").join(" ") }

// Returns what a call fails with, and fails the test if it succeeds.
pub fn refusal_of<T, E>(call: fn() -> T fails E) -> E {
  _ = call() catch refusal { return refusal }
  panic("the call wasn't refused")
}
