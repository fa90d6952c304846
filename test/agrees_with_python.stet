// Compares the package with Python's method resolution order, which is someone else's C3.

import exec
import lineage { Hierarchy }

fn main() {
  var kinds = Hierarchy.new(), accepted = 0, refused = 0
  for line in exec.output("python3 test/reference/orders.py").lines() {
    (declared, some(expected)) = line.cut(':') else {
      kinds = Hierarchy.new()
      continue
    }

    names: List<Text> = declared.words().map(word => copy word)
    kinds.declare(names[0], names[1..]) catch :clash(clash) {
      if not expected.is_empty() { panic("Python accepts {line}, but we say: {clash}") }
      refused += 1
      continue
    }

    order = kinds.order(names[0]).join(" ")
    if order != expected { panic("Python says {line}, but we say {order}") }
    accepted += 1
  }

  if accepted < 1000 or refused < 1000 { panic("too few kinds were compared") }
  Console.print("Agreed on {accepted} orders and {refused} refusals.")
}
