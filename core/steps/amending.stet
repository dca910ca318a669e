// Applies the amendments to each rule, which makes its row.

import ../conditions { Condition, Input }
import ../packs { Addition, Amendment, Order }
import ../proofs/row_proofs { are_packs_orders, events_for, show_pairs, tell_of_pairs }
import ../ranks { Ranking }
import ../rows { Change, Event, Row }
import ../terms/history_terms {
  have_true_histories, is_from_ranking, is_history_of, tell_of_amendments, tell_of_decider,
  tell_of_orders, tells_of_addition,
}
import ../terms/list_terms { are_distinct }
import ../terms/pack_terms { names_in }
import ../terms/row_terms { are_as_amended, is_as_amended }
import ../terms/version_terms { amendments_to, decider_in, stands }
import ./versions { Ruling, Verdict }

// Makes a row for each addition, in the same order.
pub fn build<Outcome: Owned + Copy + Equal>(
  additions: [Addition<Outcome>],
  amendments: [Amendment<Outcome>],
  orders: [Order],
  ranking: Ranking,
) -> List<Row<Outcome>> {
  spec has_unique_names = are_distinct(names_in(additions))
  claim result.size == additions.size
  claim every i, row in result { row.name == additions[i].rule.name }
  claim are_as_amended(result, additions, amendments, ranking.packs)
  claim if has_unique_names {
    have_true_histories(result, additions, orders, amendments, ranking.packs)
  }

  claim show_pairs(result, [])

  amendments_of = amendments.group_by(amendment => amendment.rule)
  var order_events = events_by_rule<Outcome>(orders)
  var built = List<Row<Outcome>>()
  for at, addition in additions {
    invariant built.size == at
    invariant every i, row in built { row.name == additions[i].rule.name }
    invariant show_pairs(built, [])
    invariant every name: Text { are_packs_orders(events_for(name, order_events)) }
    invariant are_as_amended(built, additions, amendments, ranking.packs)
    invariant if has_unique_names {
      have_true_histories(built, additions, orders, amendments, ranking.packs)
    }

    invariant if has_unique_names {
      every later in additions[at..] {
        tell_of_orders(events_for(later.rule.name, order_events), later.rule.name, orders)
      }
    }

    own = amendments_of.get(addition.rule.name) else []
    prove identical(own[..], amendments_to(addition.rule.name, amendments))
    spec rest = events_for(addition.rule.name, order_events)
    events = order_events.swap_remove(addition.rule.name) else []
    prove identical(events[..], rest)
    row = row_for(addition, own, events, ranking)
    prove if has_unique_names {
      is_history_of(row.history, addition, own, orders, ranking.packs)
    }

    prove is_as_amended(row, addition.rule, own, ranking.packs)
    built.push(row)
  }

  built
}

// An order is in the history of both of its rules.
fn events_by_rule<Outcome: Owned>(orders: [Order]) -> Map<Text, List<Event<Outcome>>> {
  claim every name: Text { tell_of_orders(events_for(name, result), name, orders) }
  claim every name: Text { are_packs_orders(events_for(name, result)) }

  var events = Map<Text, List<Event<Outcome>>>()
  for at, Order { pack, first, second } in orders {
    invariant every name: Text { tell_of_orders(events_for(name, events), name, orders[..at]) }
    invariant every name: Text { are_packs_orders(events_for(name, events)) }

    events.get_or_insert(first, []).push(Event { pack, change: :ordered_before(second) })
    events.get_or_insert(second, []).push(Event { pack, change: :ordered_after(first) })
  }

  events
}

fn row_for<Outcome: Owned + Copy + Equal>(
  addition: Addition<Outcome>,
  amendments: [Amendment<Outcome>],
  take order_events: List<Event<Outcome>>,
  ranking: Ranking,
) -> Row<Outcome> {
  spec are_its_own = every amendment in amendments { amendment.rule == addition.rule.name }
  claim result.name == addition.rule.name
  claim if are_its_own {
    is_as_amended(result, addition.rule, amendments, ranking.packs)
  }

  claim result.history.size > amendments.size and tells_of_addition(result.history[0], addition)
  claim if are_its_own {
    tell_of_amendments(result.history[1..1 + amendments.size], amendments, ranking.packs)
  }

  claim if are_its_own and are_packs_orders(old order_events) {
    tell_of_decider(result.history[1 + amendments.size..], decider_in(amendments, ranking.packs))
      and tell_of_pairs(result.history, result.name, [])
  }

  claim every orders: List<Order> {
    if tell_of_orders(old order_events, result.name, orders) {
      tell_of_orders(result.history[1 + amendments.size..], result.name, orders)
    }
  }

  Verdict { ruling, decider } = versions.verdict_on(amendments, ranking)
  var history = history_of(addition, amendments, ruling)
  history.append(order_events)
  if decider is some(pack) { history.push(Event { pack: "", change: :decided_by(pack) }) }

  rule = if ruling is :replaced(replacement, _) { replacement } else { addition.rule }
  Row {
    name: addition.rule.name,
    condition: narrowed(rule.condition, amendments),
    outcome: rule.outcome,
    is_enabled: not amendments.any(amendment => amendment.action is :disable),
    history,
  }
}

fn narrowed<Outcome: Owned>(original: Condition, amendments: [Amendment<Outcome>]) -> Condition {
  claim every input: Input {
    result.matches(input)
      == (original.matches(input) and every amendment in amendments {
        if amendment.action is :narrow(limit) { limit.matches(input) }
      })
  }

  narrowings = amendments.filter_map(amendment => {
    if amendment.action is :narrow(limit) { some(copy limit) } else { none }
  })

  original.intersection_with_all(narrowings)
}

// Narrowings are listed after the replacements, since they apply to whichever version stands.
fn history_of<Outcome: Owned + Copy + Equal>(
  addition: Addition<Outcome>,
  amendments: [Amendment<Outcome>],
  ruling: Ruling<Outcome>,
) -> List<Event<Outcome>> {
  claim result.size == 1 + amendments.size and tells_of_addition(result[0], addition)
  claim every event in result { not is_from_ranking(event) }
  claim every ranking: List<Text> {
    if is_their_ruling(ruling, amendments, ranking) {
      tell_of_amendments(result[1..], amendments, ranking)
    }
  }

  added = Event {
    pack: addition.pack,
    change: :added(addition.rule.condition, addition.rule.outcome),
  }

  in_order = amendments.sorted_by(amendment => amendment.action is :narrow(_) | :disable)
  [added] + in_order.map(amendment => Event {
    pack: amendment.pack,
    change: change_for(amendment, ruling),
  })
}

spec fn is_their_ruling<Outcome: Owned + Equal>(
  ruling: Ruling<Outcome>,
  amendments: [Amendment<Outcome>],
  ranking: [Text],
) -> Bool {
  every amendment in amendments {
    if amendment.action is :replace(_, _) {
      stands(amendment, amendments, ranking)
        == (ruling is :replaced(_, packs) and packs.has(amendment.pack))
    }
  }
}

fn change_for<Outcome: Owned + Copy>(
  amendment: Amendment<Outcome>,
  ruling: Ruling<Outcome>,
) -> Change<Outcome> {
  match amendment.action {
    :replace(condition, outcome) => if ruling is :replaced(_, packs) and packs.has(amendment.pack) {
      :replaced(condition, outcome)
    } else {
      :replacement_set_aside(condition, outcome)
    }
    :prefer(pack) => :preferred(pack)
    :narrow(condition) => :narrowed(condition)
    :disable => :disabled
  }
}
