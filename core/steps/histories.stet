// Makes the events that go in a row's history.

import ../packs { Addition, Amendment, Order }
import ../proofs/row_proofs { events_for, show_orders }
import ../proofs/version_proofs { is_their_ruling }
import ../rows { Change, Event }
import ../terms/history_terms { is_from_ranking, tell_of_amendments, tells_of_addition }
import ./versions { Ruling }

// Who declared an order.
pub type Orderer = pack | ranking

// Narrowings are listed after the replacements, since they apply to whichever version stands.
pub fn history_of<Outcome: Owned + Copy + Equal>(
  addition: Addition<Outcome>,
  amendments: [Amendment<Outcome>],
  ruling: Ruling<Outcome>,
) -> List<Event<Outcome>> {
  claim result.size == 1 + amendments.size and tells_of_addition(result[0], addition)
  claim every event in result { not is_from_ranking(event) }
  claim every ranking: List<Text> {
    if is_their_ruling(ruling, amendments, ranking) {
      tell_of_amendments(result[1..], amendments, ranking)
    }
  }

  added = Event {
    pack: addition.pack,
    change: :added(addition.rule.condition, addition.rule.outcome),
  }

  in_order = amendments.sorted_by(amendment => amendment.action is :narrow(_) | :disable)
  [added] + in_order.map(amendment => Event {
    pack: amendment.pack,
    change: change_for(amendment, ruling),
  })
}

fn change_for<Outcome: Owned + Copy>(
  amendment: Amendment<Outcome>,
  ruling: Ruling<Outcome>,
) -> Change<Outcome> {
  match amendment.action {
    :replace(condition, outcome) => if ruling is :replaced(_, packs) and packs.has(amendment.pack) {
      :replaced(condition, outcome)
    } else {
      :replacement_set_aside(condition, outcome)
    }
    :prefer(pack) => :preferred(pack)
    :narrow(condition) => :narrowed(condition)
    :disable => :disabled
  }
}

// An order is in the history of both of its rules.
pub fn events_by_rule<Outcome: Owned>(
  orders: [Order],
  orderer: Orderer,
) -> Map<Text, List<Event<Outcome>>> {
  claim every name: Text { show_orders(events_for(name, result), name, orders, orderer) }

  var events = Map<Text, List<Event<Outcome>>>()
  for at, Order { pack, first, second } in orders {
    invariant every name: Text {
      show_orders(events_for(name, events), name, orders[..at], orderer)
    }

    (for_first, for_second): (Event<Outcome>, Event<Outcome>) = match orderer {
      :pack => (
        Event { pack, change: :ordered_before(second) },
        Event { pack, change: :ordered_after(first) },
      )
      :ranking => (ranking_event(:ranked_before(second)), ranking_event(:ranked_after(first)))
    }

    events.get_or_insert(first, []).push(for_first)
    events.get_or_insert(second, []).push(for_second)
  }

  events
}

// The ranking isn't a pack, so its events have no pack's name.
pub fn ranking_event<Outcome: Owned>(take change: Change<Outcome>) -> Event<Outcome> {
  Event { pack: "", change }
}
