// Applies the amendments to each rule, which makes its row.

import ../conditions { Condition, Input }
import ../packs { Addition, Amendment, Order }
import ../proofs/row_proofs { are_packs_orders, events_for, show_pairs, tell_of_pairs }
import ../ranks { Ranking }
import ../rows { Event, Row }
import ../terms/history_terms {
  have_true_histories, is_history_of, tell_of_amendments, tell_of_decider, tell_of_orders,
  tells_of_addition,
}
import ../terms/list_terms { are_distinct }
import ../terms/pack_terms { names_in }
import ../terms/row_terms { are_as_amended, is_as_amended }
import ../terms/version_terms { amendments_to, decider_in }
import ./histories
import ./versions { Verdict }

// Makes a row for each addition, in the same order.
pub fn build<Outcome: Owned + Copy + Equal>(
  additions: [Addition<Outcome>],
  amendments: [Amendment<Outcome>],
  orders: [Order],
  ranking: Ranking,
) -> List<Row<Outcome>> {
  spec has_unique_names = are_distinct(names_in(additions))
  claim result.size == additions.size
  claim every i, row in result { row.name == additions[i].rule.name }
  claim are_as_amended(result, additions, amendments, ranking.packs)
  claim if has_unique_names {
    have_true_histories(result, additions, orders, amendments, ranking.packs)
  }

  claim show_pairs(result, [])

  amendments_of = amendments.group_by(amendment => amendment.rule)
  var order_events = histories.events_by_rule<Outcome>(orders, :pack)
  var built = List<Row<Outcome>>()
  for at, addition in additions {
    invariant built.size == at
    invariant every i, row in built { row.name == additions[i].rule.name }
    invariant show_pairs(built, [])
    invariant every name: Text { are_packs_orders(events_for(name, order_events)) }
    invariant are_as_amended(built, additions, amendments, ranking.packs)
    invariant if has_unique_names {
      have_true_histories(built, additions, orders, amendments, ranking.packs)
    }

    invariant if has_unique_names {
      every later in additions[at..] {
        tell_of_orders(events_for(later.rule.name, order_events), later.rule.name, orders)
      }
    }

    own = amendments_of.get(addition.rule.name) else []
    prove identical(own[..], amendments_to(addition.rule.name, amendments))
    spec rest = events_for(addition.rule.name, order_events)
    events = order_events.swap_remove(addition.rule.name) else []
    prove identical(events[..], rest)
    row = row_for(addition, own, events, ranking)
    prove if has_unique_names {
      is_history_of(row.history, addition, own, orders, ranking.packs)
    }

    prove is_as_amended(row, addition.rule, own, ranking.packs)
    built.push(row)
  }

  built
}

fn row_for<Outcome: Owned + Copy + Equal>(
  addition: Addition<Outcome>,
  amendments: [Amendment<Outcome>],
  take order_events: List<Event<Outcome>>,
  ranking: Ranking,
) -> Row<Outcome> {
  spec are_its_own = every amendment in amendments { amendment.rule == addition.rule.name }
  claim result.name == addition.rule.name
  claim if are_its_own {
    is_as_amended(result, addition.rule, amendments, ranking.packs)
  }

  claim result.history.size > amendments.size and tells_of_addition(result.history[0], addition)
  claim if are_its_own {
    tell_of_amendments(result.history[1..1 + amendments.size], amendments, ranking.packs)
  }

  claim if are_its_own and are_packs_orders(old order_events) {
    tell_of_decider(result.history[1 + amendments.size..], decider_in(amendments, ranking.packs))
      and tell_of_pairs(result.history, result.name, [])
  }

  claim every orders: List<Order> {
    if tell_of_orders(old order_events, result.name, orders) {
      tell_of_orders(result.history[1 + amendments.size..], result.name, orders)
    }
  }

  Verdict { ruling, decider } = versions.verdict_on(amendments, ranking)
  var history = histories.history_of(addition, amendments, ruling)
  history.append(order_events)
  if decider is some(pack) { history.push(histories.ranking_event(:decided_by(pack))) }

  rule = if ruling is :replaced(replacement, _) { replacement } else { addition.rule }
  Row {
    name: addition.rule.name,
    condition: narrowed(rule.condition, amendments),
    outcome: rule.outcome,
    is_enabled: not amendments.any(amendment => amendment.action is :disable),
    history,
  }
}

fn narrowed<Outcome: Owned>(original: Condition, amendments: [Amendment<Outcome>]) -> Condition {
  claim every input: Input {
    result.matches(input)
      == (original.matches(input) and every amendment in amendments {
        if amendment.action is :narrow(limit) { limit.matches(input) }
      })
  }

  narrowings = amendments.filter_map(amendment => {
    if amendment.action is :narrow(limit) { some(copy limit) } else { none }
  })

  original.intersection_with_all(narrowings)
}
