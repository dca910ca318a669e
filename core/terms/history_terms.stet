// The terms for claims about a row's history. `own` is the amendments to the row's rule, in any
// order.

import ../packs { Addition, Amendment, Order }
import ../rows { Event, Row }
import ./version_terms { amendments_to, decider_in, stands }

pub spec fn tells_of_addition<Outcome: Owned>(
  event: Event<Outcome>,
  addition: Addition<Outcome>,
) -> Bool {
  event.pack == addition.pack
    and identical(event.change, :added(addition.rule.condition, addition.rule.outcome))
}

pub spec fn tells_of_amendment<Outcome: Owned + Equal>(
  event: Event<Outcome>,
  amendment: Amendment<Outcome>,
  own: [Amendment<Outcome>],
  ranking: [Text],
) -> Bool {
  event.pack == amendment.pack and match amendment.action {
    :replace(condition, outcome) => if stands(amendment, own, ranking) {
      identical(event.change, :replaced(condition, outcome))
    } else {
      identical(event.change, :replacement_set_aside(condition, outcome))
    }
    :prefer(pack) => identical(event.change, :preferred(pack))
    :narrow(limit) => identical(event.change, :narrowed(limit))
    :disable => event.change is :disabled
  }
}

// Each amendment has an event, each event has an amendment, and there are as many of each.
pub spec fn tell_of_amendments<Outcome: Owned + Equal>(
  events: [Event<Outcome>],
  own: [Amendment<Outcome>],
  ranking: [Text],
) -> Bool {
  events.size == own.size
    and (every amendment in own {
      any event in events { tells_of_amendment(event, amendment, own, ranking) }
    })
    and every event in events {
      any amendment in own { tells_of_amendment(event, amendment, own, ranking) }
    }
}

// Each order that names the rule has an event, and each event of a pack has such an order.
pub spec fn tell_of_orders<Outcome: Owned>(
  events: [Event<Outcome>],
  name: Str,
  orders: [Order],
) -> Bool {
  (every order in orders {
    (order.first != name or any event in events { says_before(event, order) })
      and (order.second != name or any event in events { says_after(event, order) })
  })
    and every event in events {
      is_from_ranking(event) or any order in orders {
        (order.first == name and says_before(event, order))
          or (order.second == name and says_after(event, order))
      }
    }
}

spec fn says_before<Outcome: Owned>(event: Event<Outcome>, order: Order) -> Bool {
  event.pack == order.pack and event.change is :ordered_before(other) and other == order.second
}

spec fn says_after<Outcome: Owned>(event: Event<Outcome>, order: Order) -> Bool {
  event.pack == order.pack and event.change is :ordered_after(other) and other == order.first
}

pub spec fn is_from_ranking<Outcome: Owned>(event: Event<Outcome>) -> Bool {
  event.change is :decided_by(_) | :ranked_before(_) | :ranked_after(_)
}

// The events say that the ranking let this pack decide, and no other.
pub spec fn tell_of_decider<Outcome: Owned>(events: [Event<Outcome>], decider: Text?) -> Bool {
  (decider is none or any event in events { event.change is :decided_by(_) })
    and every event in events {
      if event.change is :decided_by(pack) { decider == pack }
    }
}

// A history tells of the rule's addition, then its amendments, and then its orders and what the
// ranking did. The ranking's pairs have their own terms, in rank_terms.stet.
pub spec fn is_history_of<Outcome: Owned + Equal>(
  history: [Event<Outcome>],
  addition: Addition<Outcome>,
  own: [Amendment<Outcome>],
  orders: [Order],
  ranking: [Text],
) -> Bool {
  history.size > own.size
    and tells_of_addition(history[0], addition)
    and tell_of_amendments(history[1..1 + own.size], own, ranking)
    and tell_of_orders(history[1 + own.size..], addition.rule.name, orders)
    and tell_of_decider(history[1 + own.size..], decider_in(own, ranking))
}

pub spec fn have_true_histories<Outcome: Owned + Equal>(
  rows: [Row<Outcome>],
  additions: [Addition<Outcome>],
  orders: [Order],
  amendments: [Amendment<Outcome>],
  ranking: [Text],
) -> Bool {
  every row in rows {
    any addition in additions {
      addition.rule.name == row.name
        and is_history_of(
          row.history,
          addition,
          amendments_to(row.name, amendments),
          orders,
          ranking,
        )
    }
  }
}
