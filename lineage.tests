import random
import ./tests/model
import ./tests/samples { random_declaration }

test "an order that declarations ask for is traced to as few of them as it can be" (seed: u64) {
  var rng = random.new(seed), kinds = Hierarchy.new(), accepted = Map<Text, List<Text>>()
  for number in 0..16 {
    Declaration { kind, parents } = random_declaration(edit rng, "k{number}", accepted.keys())
    kinds.declare(kind, parents) catch :clash(_) { continue }
    accepted[kind] = parents

    id = accepted.size - 1
    ids = kinds.kinds[kind].order
    order = kinds.order(kind)
    for j in 0..order.size {
      for i in 0..j {
        fewest = model.fewest_demands(accepted, order, order[i], order[j]) else continue
        expect kinds.origins(id, ids[i], ids[j]).size == fewest
      }
    }
  }
}
