// The terms for claims about what packs declare.

import ../packs { Action, Addition, Amendment, Order, Pack, Rule }

pub spec fn pack_names<Outcome: Owned>(packs: [Pack<Outcome>]) -> [Text] {
  packs.map(pack => pack.name)
}

pub spec fn added_by<Outcome: Owned>(packs: [Pack<Outcome>]) -> [Addition<Outcome>] {
  packs.flat_map(pack => pack.additions)
}

pub spec fn ordered_by<Outcome: Owned>(packs: [Pack<Outcome>]) -> [Order] {
  packs.flat_map(pack => pack.orders)
}

pub spec fn amended_by<Outcome: Owned>(packs: [Pack<Outcome>]) -> [Amendment<Outcome>] {
  packs.flat_map(pack => pack.amendments)
}

pub spec fn names_in<Outcome: Owned>(additions: [Addition<Outcome>]) -> [Text] {
  additions.map(addition => addition.rule.name)
}

// The pack is as it was earlier, but for one more amendment.
pub spec fn has_gained_amendment<Outcome: Owned>(
  pack: Pack<Outcome>,
  earlier: Pack<Outcome>,
  rule: Str,
  action: Action<Outcome>,
) -> Bool {
  pack.name == earlier.name
    and identical(pack.additions, earlier.additions)
    and pack.orders == earlier.orders
    and identical(
      pack.amendments,
      earlier.amendments + [Amendment { pack: pack.name, rule, action }],
    )
}

// The pack is as it was earlier, but for these rules, and orders that were asked for with them.
pub spec fn has_gained_rules<Outcome: Owned>(
  pack: Pack<Outcome>,
  earlier: Pack<Outcome>,
  rules: [Rule<Outcome>],
  before: [Text],
  after: [Text],
) -> Bool {
  pack.name == earlier.name
    and identical(pack.amendments, earlier.amendments)
    and pack.additions.size == earlier.additions.size + rules.size
    and identical(pack.additions[..earlier.additions.size], earlier.additions[..])
    and (every i, rule in rules {
      addition = pack.additions[earlier.additions.size + i]
      addition.pack == pack.name and identical(addition.rule, rule) and match addition.anchors {
        :named(later, sooner) => i == 0 and later == before and sooner == after
        :same_as_previous => i > 0
      }
    })
    and every order in pack.orders {
      earlier.orders.has(order)
        or (order.pack == pack.name and is_asked_for(order, rules, before, after))
    }
}

spec fn is_asked_for<Outcome: Owned>(
  order: Order,
  rules: [Rule<Outcome>],
  before: [Text],
  after: [Text],
) -> Bool {
  if rules.size == 0 { return false }
  (after.has(order.first) and order.second == rules[0].name)
    or (order.first == rules[rules.size - 1].name and before.has(order.second))
    or any i in 1..rules.size {
      order.first == rules[i - 1].name and order.second == rules[i].name
    }
}
