// Applies the amendments to each rule, which makes its row, and notes what they left unsettled.

import ../conditions { Condition, Input }
import ../packs { Addition, Amendment, Order }
import ../proofs/report_proofs {
  are_findings_of, are_narrowers_in, are_narrowers_of, are_rivals_in, history_shows_version,
}
import ../proofs/row_proofs { are_packs_orders, events_for, show_pairs, tell_of_pairs }
import ../ranks { Ranking }
import ../rows { Event, Row }
import ../terms/history_terms {
  have_true_histories, is_history_of, tell_of_amendments, tell_of_decider, tell_of_orders,
  tells_of_addition,
}
import ../terms/list_terms { are_distinct }
import ../terms/narrowing_terms { is_satisfiable, would_match }
import ../terms/pack_terms { names_in }
import ../terms/row_terms { are_as_amended, is_as_amended }
import ../terms/version_terms { amendments_to, decider_in }
import ./histories
import ./versions { Verdict }

pub data Amended<Outcome: Owned> { rows: List<Row<Outcome>>, findings: Findings }

// The reports go in the order of the rows, which the ranking may still change. Till then they're
// kept here, by the rule's name.
pub data Findings {
  // For each rule whose rivalry is open, the packs that are in the running.
  rivals: Map<Text, List<Text>> = Map(),
  // For each rule that's narrowed to nothing, the packs that narrow it.
  narrowers: Map<Text, List<Text>> = Map(),
}

// One rule's row, and its entries in the Findings.
data AmendedRule<Outcome: Owned> { row: Row<Outcome>, rivals: List<Text>?, narrowers: List<Text>? }

// Makes a row for each addition, in the same order.
pub fn build<Outcome: Owned + Copy + Equal>(
  additions: [Addition<Outcome>],
  amendments: [Amendment<Outcome>],
  orders: [Order],
  ranking: Ranking,
) -> Amended<Outcome> {
  spec has_unique_names = are_distinct(names_in(additions))
  claim result.rows.size == additions.size
  claim every i, row in result.rows { row.name == additions[i].rule.name }
  claim are_as_amended(result.rows, additions, amendments, ranking.packs)
  claim if has_unique_names {
    have_true_histories(result.rows, additions, orders, amendments, ranking.packs)
  }

  claim if has_unique_names {
    are_findings_of(result.findings, result.rows, amendments, ranking.packs)
  }

  claim show_pairs(result.rows, [])

  amendments_of = amendments.group_by(amendment => amendment.rule)
  var order_events = histories.events_by_rule<Outcome>(orders, :pack)
  var built = List<Row<Outcome>>(), findings = Findings {}
  for at, addition in additions {
    invariant built.size == at
    invariant every i, row in built { row.name == additions[i].rule.name }
    invariant show_pairs(built, [])
    invariant every name: Text { are_packs_orders(events_for(name, order_events)) }
    invariant are_as_amended(built, additions, amendments, ranking.packs)
    invariant if has_unique_names {
      have_true_histories(built, additions, orders, amendments, ranking.packs)
    }

    invariant if has_unique_names {
      every later in additions[at..] {
        tell_of_orders(events_for(later.rule.name, order_events), later.rule.name, orders)
      }
    }

    invariant if has_unique_names {
      are_findings_of(findings, built, amendments, ranking.packs)
        and every later in additions[at..] {
          not findings.rivals.has(later.rule.name) and not findings.narrowers.has(later.rule.name)
        }
    }

    own = amendments_of.get(addition.rule.name) else []
    prove identical(own[..], amendments_to(addition.rule.name, amendments))
    spec rest = events_for(addition.rule.name, order_events)
    events = order_events.swap_remove(addition.rule.name) else []
    prove identical(events[..], rest)
    AmendedRule { row, rivals, narrowers } = amend(addition, own, events, ranking)
    prove if has_unique_names {
      is_history_of(row.history, addition, own, orders, ranking.packs)
    }

    prove is_as_amended(row, addition.rule, own, ranking.packs)
    prove if has_unique_names { are_narrowers_of(narrowers, row) } by {
      history_shows_version(row.history, addition, own, orders, ranking.packs)
    }

    if rivals is some(packs) { findings.rivals[row.name] = packs }
    if narrowers is some(packs) { findings.narrowers[row.name] = packs }
    built.push(row)
  }

  Amended { rows: built, findings }
}

// Takes the amendments and the order events of this rule alone.
fn amend<Outcome: Owned + Copy + Equal>(
  addition: Addition<Outcome>,
  amendments: [Amendment<Outcome>],
  take order_events: List<Event<Outcome>>,
  ranking: Ranking,
) -> AmendedRule<Outcome> {
  claim result.row.name == addition.rule.name
  claim is_as_amended(result.row, addition.rule, amendments, ranking.packs)
  claim result.row.history.size > amendments.size
    and tells_of_addition(result.row.history[0], addition)
  claim tell_of_amendments(result.row.history[1..1 + amendments.size], amendments, ranking.packs)
  claim if are_packs_orders(old order_events) {
    tell_of_decider(
      result.row.history[1 + amendments.size..],
      decider_in(amendments, ranking.packs),
    ) and tell_of_pairs(result.row.history, result.row.name, [])
  }

  claim every orders: List<Order> {
    if tell_of_orders(old order_events, result.row.name, orders) {
      tell_of_orders(result.row.history[1 + amendments.size..], result.row.name, orders)
    }
  }

  claim are_rivals_in(result.rivals, amendments, ranking.packs)
  claim (result.narrowers is not none)
    == (result.row.is_enabled
      and not is_satisfiable(result.row.condition)
      and would_match(addition.rule, amendments, ranking.packs))
  claim if result.narrowers is some(packs) { are_narrowers_in(packs, amendments) }

  Verdict { ruling, decider } = versions.verdict_on(amendments, ranking)
  var history = histories.history_of(addition, amendments, ruling)
  history.append(order_events)
  if decider is some(pack) { history.push(histories.ranking_event(:decided_by(pack))) }

  version = if ruling is :replaced(replacement, _) { replacement } else { addition.rule }
  condition = narrowed(version.condition, amendments)
  is_enabled = not amendments.any(amendment => amendment.action is :disable)
  is_narrowed_to_nothing =
    is_enabled and condition.matches_nothing() and not version.condition.matches_nothing()

  AmendedRule {
    row: Row { name: addition.rule.name, condition, outcome: version.outcome, is_enabled, history },
    rivals: if ruling is :rivals(packs) { packs } else { none },
    narrowers: if is_narrowed_to_nothing { narrowing_packs(amendments) } else { none },
  }
}

fn narrowed<Outcome: Owned>(original: Condition, amendments: [Amendment<Outcome>]) -> Condition {
  claim every input: Input {
    result.matches(input)
      == (original.matches(input) and every amendment in amendments {
        if amendment.action is :narrow(limit) { limit.matches(input) }
      })
  }

  narrowings = amendments.filter_map(amendment => {
    if amendment.action is :narrow(limit) { some(copy limit) } else { none }
  })

  original.intersection_with_all(narrowings)
}

fn narrowing_packs<Outcome: Owned>(amendments: [Amendment<Outcome>]) -> List<Text> {
  claim are_narrowers_in(result, amendments)

  var packs = Set<Text>()
  for at, amendment in amendments {
    invariant every pack: Text {
      packs.has(pack)
        == any done in amendments[..at] { done.pack == pack and done.action is :narrow(_) }
    }

    if amendment.action is :narrow(_) { packs.add(amendment.pack) }
  }

  packs.into_list().sorted()
}
