// The terms for claims about a row's history. `own` is the amendments to the row's rule, in any
// order. Like those in terms.stet, they're never compiled.

import ./packs { Addition, Amendment, Order }
import ./row_terms { amendments_to, same_amendments_same_ruling, stands }
import ./rows { Event, Row }

pub spec fn tells_of_addition<Outcome: Owned>(
  event: Event<Outcome>,
  addition: Addition<Outcome>,
) -> Bool {
  event.pack == addition.pack
    and identical(event.change, :added(addition.rule.condition, addition.rule.outcome))
}

pub spec fn tells_of_amendment<Outcome: Owned + Equal>(
  event: Event<Outcome>,
  amendment: Amendment<Outcome>,
  own: [Amendment<Outcome>],
) -> Bool {
  event.pack == amendment.pack and match amendment.action {
    :replace(condition, outcome) => if stands(amendment, own) {
      identical(event.change, :replaced(condition, outcome))
    } else {
      identical(event.change, :replacement_set_aside(condition, outcome))
    }
    :prefer(pack) => identical(event.change, :preferred(pack))
    :narrow(limit) => identical(event.change, :narrowed(limit))
    :disable => event.change is :disabled
  }
}

// Each amendment has an event, each event has an amendment, and there are as many of each.
pub spec fn tell_of_amendments<Outcome: Owned + Equal>(
  events: [Event<Outcome>],
  own: [Amendment<Outcome>],
) -> Bool {
  events.size == own.size
    and (every amendment in own {
      any event in events { tells_of_amendment(event, amendment, own) }
    })
    and every event in events {
      any amendment in own { tells_of_amendment(event, amendment, own) }
    }
}

// Each order that names the rule has an event, and each event has such an order.
pub spec fn tell_of_orders<Outcome: Owned>(
  events: [Event<Outcome>],
  name: Str,
  orders: [Order],
) -> Bool {
  (every order in orders {
    (order.first != name or any event in events { says_before(event, order) })
      and (order.second != name or any event in events { says_after(event, order) })
  })
    and every event in events {
      any order in orders {
        (order.first == name and says_before(event, order))
          or (order.second == name and says_after(event, order))
      }
    }
}

pub spec fn says_before<Outcome: Owned>(event: Event<Outcome>, order: Order) -> Bool {
  event.pack == order.pack and event.change is :ordered_before(other) and other == order.second
}

pub spec fn says_after<Outcome: Owned>(event: Event<Outcome>, order: Order) -> Bool {
  event.pack == order.pack and event.change is :ordered_after(other) and other == order.first
}

// A history tells of the rule's addition, then its amendments, then its orders, and nothing else.
pub spec fn is_history_of<Outcome: Owned + Equal>(
  history: [Event<Outcome>],
  addition: Addition<Outcome>,
  own: [Amendment<Outcome>],
  orders: [Order],
) -> Bool {
  history.size > own.size
    and tells_of_addition(history[0], addition)
    and tell_of_amendments(history[1..1 + own.size], own)
    and tell_of_orders(history[1 + own.size..], addition.rule.name, orders)
}

pub spec fn have_true_histories<Outcome: Owned + Equal>(
  rows: [Row<Outcome>],
  additions: [Addition<Outcome>],
  orders: [Order],
  amendments: [Amendment<Outcome>],
) -> Bool {
  every row in rows {
    any addition in additions {
      addition.rule.name == row.name
        and is_history_of(row.history, addition, amendments_to(row.name, amendments), orders)
    }
  }
}

proof fn same_amendments_same_events<Outcome: Owned + Equal>(
  events: [Event<Outcome>],
  a: [Amendment<Outcome>],
  b: [Amendment<Outcome>],
) {
  require is_permutation(a, b), tell_of_amendments(events, a)
  claim tell_of_amendments(events, b)

  same_amendments_same_ruling(a, b)
}

pub proof fn same_amendments_same_histories<Outcome: Owned + Equal>(
  rows: [Row<Outcome>],
  additions: [Addition<Outcome>],
  orders: [Order],
  a: [Amendment<Outcome>],
  b: [Amendment<Outcome>],
) {
  require is_permutation(a, b), have_true_histories(rows, additions, orders, a)

  about have_true_histories(rows, additions, orders, a), is_permutation(a, b)
  claim have_true_histories(rows, additions, orders, b)

  prove every row in rows {
    every addition in additions {
      if is_history_of(row.history, addition, amendments_to(row.name, a), orders) {
        is_history_of(row.history, addition, amendments_to(row.name, b), orders)
      }
    }
  } by {
    spec own = amendments_to(row.name, a)
    same_amendments_same_events(row.history[1..1 + own.size], own, amendments_to(row.name, b))
  }
}
