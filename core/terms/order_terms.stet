// The terms for claims about declared orders.

import ../packs { Order }

pub spec fn declares(orders: [Order], first: Str, second: Str) -> Bool {
  any order in orders { order.first == first and order.second == second }
}

// No rule is at or behind one that it's declared to come before.
pub spec fn keeps_orders(names: [Text], orders: [Order]) -> Bool {
  every i in 0..names.size {
    every j in 0..=i { not declares(orders, names[i], names[j]) }
  }
}

// The steps are declared orders between these rules, and lead back to where they start.
pub spec fn is_loop(steps: [Order], names: [Text], orders: [Order]) -> Bool {
  steps.size > 0
    and (every step in steps { orders.has(step) and names.has(step.first) })
    and (every i in 1..steps.size { steps[i - 1].second == steps[i].first })
    and steps[steps.size - 1].second == steps[0].first
}

// A chain of declared orders leads down the list from one position to the other.
pub spec fn leads_to(names: [Text], orders: [Order], from: Int, to: Int) -> Bool {
  decreases to

  0 <= from <= to < names.size
    and (from == to or any via in from..to {
      declares(orders, names[via], names[to]) and leads_to(names, orders, from, via)
    })
}
