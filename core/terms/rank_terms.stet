// The terms for claims about ranks, and the overlapping pairs that the ranking orders.

import ../packs { Order }
import ../problems { Problem }
import ../rows { Event, Row }
import ./order_terms { declares, leads_to }
import ./overlap_terms { disagree, reports_overlap }
import ./row_terms { names_of }

// The smaller the number, the higher the rank.
pub spec fn rank_in(ranking: [Text], pack: Str) -> Int {
  ranking.find_where(name => name == pack) else ranking.size
}

// A history starts with the pack that added its rule.
pub spec fn outranks<Outcome: Owned>(a: Row<Outcome>, b: Row<Outcome>, ranking: [Text]) -> Bool {
  a.history.size > 0
    and b.history.size > 0
    and rank_in(ranking, a.history[0].pack) < rank_in(ranking, b.history[0].pack)
}

// The first row is the higher ranked, and lists the allowed values of some field.
pub spec fn may_lead<Outcome: Owned>(a: Row<Outcome>, b: Row<Outcome>, ranking: [Text]) -> Bool {
  outranks(a, b, ranking) and any _, limit in a.condition.fields() { limit is :one_of(_) }
}

pub spec fn say_ranked_before<Outcome: Owned>(events: [Event<Outcome>], other: Str) -> Bool {
  any event in events { event.change is :ranked_before(name) and name == other }
}

pub spec fn say_ranked_after<Outcome: Owned>(events: [Event<Outcome>], other: Str) -> Bool {
  any event in events { event.change is :ranked_after(name) and name == other }
}

// Both histories say that the ranking put the first row before the second.
pub spec fn is_ranked_pair<Outcome: Owned>(a: Row<Outcome>, b: Row<Outcome>) -> Bool {
  say_ranked_before(a.history, b.name) and say_ranked_after(b.history, a.name)
}

// Each pair that a history shows is one that the ranking had to settle, and did.
pub spec fn ranks_fairly<Outcome: Owned + Equal>(
  problems: [Problem],
  rows: [Row<Outcome>],
  orders: [Order],
  ranking: [Text],
) -> Bool {
  (every row in rows {
    every other: Text {
      if say_ranked_before(row.history, other) or say_ranked_after(row.history, other) {
        names_of(rows).has(other)
      }
    }
  })
    and every i in 0..rows.size {
      every j in 0..rows.size {
        if say_ranked_before(rows[i].history, rows[j].name)
            or say_ranked_after(rows[j].history, rows[i].name) {
          i < j
            and is_ranked_pair(rows[i], rows[j])
            and may_lead(rows[i], rows[j], ranking)
            and disagree(rows[i], rows[j])
            and not leads_to(names_of(rows), orders, i, j)
            and not reports_overlap(problems, rows[i].name, rows[j].name)
        }
      }
    }
}

// An overlap that the ranking could settle is only reported if settling it would make a loop.
pub spec fn settles_all_it_can<Outcome: Owned>(
  problems: [Problem],
  rows: [Row<Outcome>],
  orders: [Order],
  ranking: [Text],
) -> Bool {
  every i in 0..rows.size {
    every j in i + 1..rows.size {
      if reports_overlap(problems, rows[i].name, rows[j].name) {
        not may_lead(rows[i], rows[j], ranking)
          and (not may_lead(rows[j], rows[i], ranking) or is_held_ahead(rows, orders, i, j))
      }
    }
  }
}

// A chain of the packs' orders and the ranking's leads down the list from one position to the
// other.
pub spec fn is_held_ahead<Outcome: Owned>(
  rows: [Row<Outcome>],
  orders: [Order],
  from: Int,
  to: Int,
) -> Bool {
  decreases rows.size - from

  0 <= from <= to < rows.size
    and (from == to or any via in from + 1..to + 1 {
      (declares(orders, rows[from].name, rows[via].name) or is_ranked_pair(rows[from], rows[via]))
        and is_held_ahead(rows, orders, via, to)
    })
}
