import random
import ./tests/model
import ./tests/samples { Drawn, random_hierarchy }

test "an order that declarations ask for is traced to as few of them as it can be" (seed: u64) {
  var rng = random.new(seed)
  Drawn { kinds, accepted, .. } = random_hierarchy(edit rng, 16)
  for id, kind in accepted.keys() {
    ids = kinds.kinds[kind].order
    order = kinds.order(kind)
    for j in 0..order.size {
      for i in 0..j {
        fewest = model.fewest_demands(accepted, order, order[i], order[j]) else continue
        expect kinds.origins(id, ids[i], ids[j]).size == fewest
      }
    }
  }
}
