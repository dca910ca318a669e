// What a row's history holds partway through, and why the ranking's events spoil nothing in it.

import ../packs { Addition, Amendment, Order }
import ../rows { Event, Row }
import ../steps/histories { Orderer }
import ../terms/history_terms { have_true_histories, is_history_of, tell_of_orders }
import ../terms/order_terms { declares }
import ../terms/rank_terms { say_ranked_after, say_ranked_before }
import ../terms/row_terms { are_as_amended, is_as_amended, respect_all }
import ../terms/version_terms { amendments_to }

pub spec fn events_for<Outcome: Owned>(
  name: Str,
  events: Map<Text, List<Event<Outcome>>>,
) -> [Event<Outcome>] {
  events.get(name) else []
}

pub spec fn are_packs_orders<Outcome: Owned>(events: [Event<Outcome>]) -> Bool {
  every event in events { event.change is :ordered_before(_) | :ordered_after(_) }
}

pub spec fn are_pairs<Outcome: Owned>(events: [Event<Outcome>]) -> Bool {
  every event in events { event.change is :ranked_before(_) | :ranked_after(_) }
}

// The events show just those of the ranked pairs that have this rule.
pub spec fn tell_of_pairs<Outcome: Owned>(
  events: [Event<Outcome>],
  name: Str,
  ranked: [Order],
) -> Bool {
  every other: Text {
    say_ranked_before(events, other) == declares(ranked, name, other)
      and say_ranked_after(events, other) == declares(ranked, other, name)
  }
}

// The events are those of the orders that name this rule, and no others.
pub spec fn show_orders<Outcome: Owned>(
  events: [Event<Outcome>],
  name: Str,
  orders: [Order],
  orderer: Orderer,
) -> Bool {
  match orderer {
    :pack => are_packs_orders(events) and tell_of_orders(events, name, orders)
    :ranking => are_pairs(events) and tell_of_pairs(events, name, orders)
  }
}

pub spec fn show_pairs<Outcome: Owned>(rows: [Row<Outcome>], ranked: [Order]) -> Bool {
  every row in rows {
    row.history.size > 0 and tell_of_pairs(row.history, row.name, ranked)
  }
}

// The row is as it was, but for some of the ranking's pairs at the end of its history.
pub spec fn extends<Outcome: Owned>(row: Row<Outcome>, was: Row<Outcome>) -> Bool {
  row.name == was.name
    and identical(row.condition, was.condition)
    and identical(row.outcome, was.outcome)
    and row.is_enabled == was.is_enabled
    and row.history.size >= was.history.size
    and (every i, event in was.history { identical(row.history[i], event) })
    and every i in was.history.size..row.history.size {
      row.history[i].change is :ranked_before(_) | :ranked_after(_)
    }
}

pub spec fn extend_all<Outcome: Owned>(rows: [Row<Outcome>], earlier: [Row<Outcome>]) -> Bool {
  every row in rows {
    any was in earlier { extends(row, was) }
  }
}

// The ranking's pairs only add to the ends of the histories.
pub proof fn rows_stay<Outcome: Owned + Equal>(
  rows: [Row<Outcome>],
  moved: [Row<Outcome>],
  additions: [Addition<Outcome>],
  orders: [Order],
  amendments: [Amendment<Outcome>],
  ranking: [Text],
) {
  require extend_all(moved, rows), are_as_amended(rows, additions, amendments, ranking)
  require have_true_histories(rows, additions, orders, amendments, ranking)
  claim are_as_amended(moved, additions, amendments, ranking)
  claim have_true_histories(moved, additions, orders, amendments, ranking)

  prove every row in moved {
    every was in rows {
      every addition in additions {
        if extends(row, was) {
          own = amendments_to(was.name, amendments)
          (not is_as_amended(was, addition.rule, own, ranking)
              or is_as_amended(row, addition.rule, own, ranking))
            and (not is_history_of(was.history, addition, own, orders, ranking)
              or is_history_of(row.history, addition, own, orders, ranking))
        }
      }
    }
  } by {
    row_stays(row, was, addition, amendments_to(was.name, amendments), orders, ranking)
  }
}

proof fn row_stays<Outcome: Owned + Equal>(
  row: Row<Outcome>,
  was: Row<Outcome>,
  addition: Addition<Outcome>,
  own: [Amendment<Outcome>],
  orders: [Order],
  ranking: [Text],
) {
  require extends(row, was)
  claim if is_as_amended(was, addition.rule, own, ranking) {
    is_as_amended(row, addition.rule, own, ranking)
  }

  claim if is_history_of(was.history, addition, own, orders, ranking) {
    is_history_of(row.history, addition, own, orders, ranking)
  }
}

// A row that matches just what its amendments leave matches nothing that they took away.
pub proof fn amended_rows_respect_all<Outcome: Owned + Equal>(
  rows: [Row<Outcome>],
  additions: [Addition<Outcome>],
  amendments: [Amendment<Outcome>],
  ranking: [Text],
) {
  require are_as_amended(rows, additions, amendments, ranking)
  claim respect_all(rows, amendments)
}
