// What the proofs about placing rules need, besides those about loops.

import ../packs { Order }
import ../terms/list_terms { are_distinct, same_members }
import ../terms/order_terms { leads_to }

// Each number below `count` is there exactly once, and nothing else is.
pub spec fn lists_each_once(positions: [Size], count: Int) -> Bool {
  (every at in positions { at < count })
    and (every at in 0..count { positions.has(at) })
    and are_distinct(positions)
}

pub proof fn same_orders_same_chains(names: [Text], a: [Order], b: [Order], from: Int, to: Int) {
  require same_members(a, b)
  decreases to
  claim leads_to(names, a, from, to) == leads_to(names, b, from, to)

  if 0 <= from <= to {
    prove every via in from..to {
      leads_to(names, a, from, via) == leads_to(names, b, from, via)
    } by {
      same_orders_same_chains(names, a, b, from, via)
    }
  }
}
