// Helpers that check a clash of declarations against the plain model.

import lineage { Clash, Declaration, Demand }
import ./model

// For a kind whose parents have orders, but disagree. `accepted` has all of its ancestors.
pub fn check_ring(clash: Clash, accepted: Map<Text, List<Text>>) {
  ancestors = clash.refused.parents.flat_map(parent => order(accepted, parent))
  var named: List<Declaration> = [clash.refused]
  for demand in clash.demands { named.push_unique(demand.declaration) }
  expect clash.declarations() == named

  for demand in clash.demands {
    Declaration { kind, parents } = demand.declaration
    expect demand.declaration == clash.refused
      or (ancestors.has(kind) and accepted[kind] == parents)
  }

  check_demands(clash.demands, accepted)
}

// The demands go round in a ring, and each is made for the reason that it gives.
pub fn check_demands(demands: [Demand], accepted: Map<Text, List<Text>>) {
  expect demands.size >= 2
  for i, demand in demands {
    Declaration { kind, parents } = demand.declaration
    expect demand.second == demands[(i + 1) % demands.size].first
    match demand.reason() {
      :parent => expect demand.first == kind and parents.has(demand.second)
      :listed => expect model.is_before(parents, demand.first, demand.second)
      :merged => {
        expect model.is_before(order(accepted, kind), demand.first, demand.second)
        expect not parents.any(parent => {
          model.is_before(order(accepted, parent), demand.first, demand.second)
        })

        // If declarations did ask for this order, the clash would have left them out.
        asked_for = model.asked_to_follow(accepted, order(accepted, kind), demand.first)
        expect not asked_for.has(demand.second)

        // It was a choice, so the kind could have had them the other way round.
        var lists = parents.map(parent => order(accepted, parent))
        lists.push([kind] + parents)
        lists.push([demand.second, demand.first])
        expect model.merge(lists) is not none
      }
    }
  }
}

fn order(accepted: Map<Text, List<Text>>, kind: Str) -> List<Text> {
  model.order(accepted, kind) else panic("an accepted kind has an order")
}

// For a kind that inherits from itself, by way of the batch's declarations.
pub fn check_cycle(clash: Clash, batch: [Declaration]) {
  expect clash.demands[0].declaration == clash.refused
  expect clash.declarations() == clash.demands.map(demand => copy demand.declaration)
  for i, demand in clash.demands {
    expect batch.has(demand.declaration) and demand.reason() == :parent
    expect demand.first == demand.declaration.kind and demand.declaration.parents.has(demand.second)
    expect demand.second == clash.demands[(i + 1) % clash.demands.size].first
  }
}
