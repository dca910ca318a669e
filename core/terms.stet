// The terms that the claims are written in. They're never compiled, so the code can't share them.

import ./packs { Addition, Order, Pack }

pub spec fn added_by<Outcome: Owned>(packs: [Pack<Outcome>]) -> [Addition<Outcome>] {
  packs.flat_map(pack => pack.additions)
}

pub spec fn ordered_by<Outcome: Owned>(packs: [Pack<Outcome>]) -> [Order] {
  packs.flat_map(pack => pack.orders)
}

pub spec fn names_in<Outcome: Owned>(additions: [Addition<Outcome>]) -> [Text] {
  additions.map(addition => addition.rule.name)
}

pub spec fn same_members<T: Exact>(a: [T], b: [T]) -> Bool {
  (every x in a {
    any y in b { identical(x, y) }
  })
    and every y in b {
      any x in a { identical(x, y) }
    }
}

pub spec fn declares(orders: [Order], first: Str, second: Str) -> Bool {
  any order in orders { order.first == first and order.second == second }
}

// No rule is at or behind one that it's declared to come before.
pub spec fn keeps_orders(names: [Text], orders: [Order]) -> Bool {
  every i in 0..names.size {
    every j in 0..=i { not declares(orders, names[i], names[j]) }
  }
}

// The steps are declared orders between these rules, and lead back to where they start.
pub spec fn is_loop(steps: [Order], names: [Text], orders: [Order]) -> Bool {
  steps.size > 0
    and (every step in steps { orders.has(step) and names.has(step.first) })
    and (every i in 1..steps.size { steps[i - 1].second == steps[i].first })
    and steps[steps.size - 1].second == steps[0].first
}

pub spec fn are_distinct<T: Exact>(items: [T]) -> Bool {
  every i in 0..items.size {
    every j in 0..i { not identical(items[i], items[j]) }
  }
}

// Each number below `count` is there exactly once, and nothing else is.
pub spec fn lists_each_once(positions: [Size], count: Int) -> Bool {
  (every at in positions { at < count })
    and (every at in 0..count { positions.has(at) })
    and are_distinct(positions)
}
