// Why the claims about overlaps still hold once the ranking has moved the rows.

import ../packs { Order }
import ../problems { Problem }
import ../rows { Row }
import ../steps/merging { Declarations }
import ../terms/list_terms { are_distinct, same_members }
import ../terms/order_terms { declares, keeps_orders, leads_to }
import ../terms/overlap_terms { disagree, hides_no_overlap, is_no_false_alarm, reports_overlap }
import ../terms/pack_terms { names_in }
import ../terms/rank_terms { is_held_ahead, may_lead, ranks_fairly, settles_all_it_can }
import ../terms/row_terms { names_of }
import ./loop_proofs { are_kept_or_loop, is_chained }
import ./order_proofs { same_orders_same_chains }
import ./overlap_proofs {
  are_between, are_left_over, are_the_overlaps, is_example_of, lists_overlaps, mentions,
}
import ./row_proofs { extend_all, extends, show_pairs }

// All that `assemble` claims about overlaps.
pub spec fn accounts_for_overlaps<Outcome: Owned + Equal>(
  problems: [Problem],
  rows: [Row<Outcome>],
  orders: [Order],
  ranking: [Text],
) -> Bool {
  opaque

  hides_no_overlap(problems, rows, orders, ranking)
    and ranks_fairly(problems, rows, orders, ranking)
    and settles_all_it_can(problems, rows, orders, ranking)
    and every problem in problems { is_no_false_alarm(problem, rows, orders) }
}

// Each rule has one row, and the rows keep the packs' orders.
pub spec fn is_placed<Outcome: Owned>(
  rows: [Row<Outcome>],
  declared: Declarations<Outcome>,
) -> Bool {
  same_members(names_of(rows), names_in(declared.additions))
    and are_distinct(names_of(rows))
    and keeps_orders(names_of(rows), declared.orders)
}

// The rows are placed, and the ranking hasn't yet ordered any of them.
pub spec fn are_unranked<Outcome: Owned>(
  rows: [Row<Outcome>],
  declared: Declarations<Outcome>,
) -> Bool {
  is_placed(rows, declared) and show_pairs(rows, [])
}

// They're the same rows, but now keep the ranking's orders too, and show them in their histories.
pub spec fn are_moved<Outcome: Owned>(
  moved: [Row<Outcome>],
  rows: [Row<Outcome>],
  declared: Declarations<Outcome>,
  ranked: [Order],
) -> Bool {
  is_placed(moved, declared)
    and same_members(names_of(moved), names_of(rows))
    and keeps_orders(names_of(moved), declared.orders + ranked)
    and keeps_orders(names_of(moved), ranked)
    and extend_all(moved, rows)
    and show_pairs(moved, ranked)
}

// The orders are just those that put the higher of two overlapping rules first, if it lists
// allowed values.
pub spec fn are_wanted<Outcome: Owned>(
  orders: [Order],
  found: [Problem],
  rows: [Row<Outcome>],
  ranking: [Text],
) -> Bool {
  (every order in orders {
    names_of(rows).has(order.first) and names_of(rows).has(order.second)
  })
    and every a in rows {
      every b in rows {
        declares(orders, a.name, b.name)
          == (mentions(found, a.name, b.name) and may_lead(a, b, ranking))
      }
    }
}

// If the ranking wants no order, the overlaps that were found are all that there is to report.
pub proof fn unmoved_rows_account<Outcome: Owned + Equal>(
  found: [Problem],
  rows: [Row<Outcome>],
  declared: Declarations<Outcome>,
  ranking: [Text],
) {
  require are_unranked(rows, declared), are_the_overlaps(found, rows, declared.orders)
  require are_wanted([], found, rows, ranking)
  claim accounts_for_overlaps(found, rows, declared.orders, ranking)

  // It's the general case, with nothing wanted and nothing ranked.
  overlaps_are_accounted_for(found, found, rows, declared.orders, [], [], ranking)
}

// After the first, each requirement is what one step of `by_rank` claims.
pub proof fn moved_rows_account<Outcome: Owned + Equal>(
  open: [Problem],
  found: [Problem],
  rows: [Row<Outcome>],
  moved: [Row<Outcome>],
  declared: Declarations<Outcome>,
  wanted: [Order],
  ranked: [Order],
  ranking: [Text],
) {
  require are_unranked(rows, declared), are_the_overlaps(found, rows, declared.orders)
  require are_wanted(wanted, found, rows, ranking)
  require (every order in ranked { wanted.has(order) }),
    are_kept_or_loop(wanted, ranked, names_of(rows), declared.orders)
  require are_moved(moved, rows, declared, ranked)
  require are_left_over(open, found, moved, ranked)
  require every problem in open { is_example_of(problem, found, moved) }
  claim accounts_for_overlaps(open, moved, declared.orders, ranking)

  overlaps_stay(found, rows, moved, declared.orders)
  wishes_stay(wanted, found, rows, moved, ranking)
  passed_over_stay(wanted, ranked, names_of(rows), moved, declared.orders)
  overlaps_are_accounted_for(open, found, moved, declared.orders, wanted, ranked, ranking)
}

// So each rule that an overlap or an order names can be looked up among the moved rows.
pub proof fn names_stay(found: [Problem], ranked: [Order], names: [Text], moved: [Text]) {
  require same_members(moved, names), are_between(found, names)
  require every order in ranked { names.has(order.first) and names.has(order.second) }
  claim are_between(found, moved)
  claim every order in ranked { moved.has(order.first) and moved.has(order.second) }
}

// Moving the rows changes neither which of them disagree, nor which the packs' orders join.
proof fn overlaps_stay<Outcome: Owned + Equal>(
  found: [Problem],
  rows: [Row<Outcome>],
  moved: [Row<Outcome>],
  orders: [Order],
) {
  require lists_overlaps(found, rows, orders), extend_all(moved, rows)
  require are_orderings(names_of(rows), names_of(moved), orders)
  claim lists_overlaps(found, moved, orders)

  prove every i in 0..moved.size {
    every j in i + 1..moved.size {
      mentions(found, moved[i].name, moved[j].name)
        == (disagree(moved[i], moved[j]) and not leads_to(names_of(moved), orders, i, j))
    }
  } by {
    spec a = rows.find_where(was => extends(moved[i], was)) else 0
    spec b = rows.find_where(was => extends(moved[j], was)) else 0
    disputes_stay(moved[i], moved[j], rows[a], rows[b])
    chain_stays(names_of(moved), names_of(rows), orders, i, j, a, b)
    chain_stays(names_of(rows), names_of(moved), orders, a, b, i, j)
    chain_stays(names_of(rows), names_of(moved), orders, b, a, j, i)
  }
}

proof fn disputes_stay<Outcome: Owned + Equal>(
  a: Row<Outcome>,
  b: Row<Outcome>,
  old_a: Row<Outcome>,
  old_b: Row<Outcome>,
) {
  require extends(a, old_a), extends(b, old_b)
  claim disagree(a, b) == disagree(old_a, old_b)
  claim disagree(a, b) == disagree(old_b, old_a)
}

// Both lists have the same rules, once each, and keep the orders.
spec fn are_orderings(a: [Text], b: [Text], orders: [Order]) -> Bool {
  same_members(a, b)
    and are_distinct(a)
    and are_distinct(b)
    and keeps_orders(a, orders)
    and keeps_orders(b, orders)
}

proof fn chain_stays(
  a: [Text],
  b: [Text],
  orders: [Order],
  from: Int,
  to: Int,
  start: Int,
  end: Int,
) {
  require are_orderings(a, b, orders)
  require 0 <= from < a.size, 0 <= to < a.size, 0 <= start < b.size, 0 <= end < b.size
  require a[from] == b[start], a[to] == b[end]
  decreases to
  claim if leads_to(a, orders, from, to) { leads_to(b, orders, start, end) }

  prove every via in from..to {
    if declares(orders, a[via], a[to]) and leads_to(a, orders, from, via) {
      leads_to(b, orders, start, end)
    }
  } by {
    spec middle = b.find(a[via]) else 0
    chain_stays(a, b, orders, from, via, start, middle)
  }
}

proof fn wishes_stay<Outcome: Owned>(
  wanted: [Order],
  found: [Problem],
  rows: [Row<Outcome>],
  moved: [Row<Outcome>],
  ranking: [Text],
) {
  require are_wanted(wanted, found, rows, ranking), extend_all(moved, rows)
  require same_members(names_of(moved), names_of(rows)), every row in rows { row.history.size > 0 }
  claim are_wanted(wanted, found, moved, ranking)
}

// Each wanted order was kept, or else its second rule is held ahead of its first.
spec fn is_each_tried<Outcome: Owned>(
  wanted: [Order],
  ranked: [Order],
  rows: [Row<Outcome>],
  orders: [Order],
) -> Bool {
  every i in 0..rows.size {
    every j in 0..rows.size {
      if declares(wanted, rows[i].name, rows[j].name) {
        declares(ranked, rows[i].name, rows[j].name) or is_held_ahead(rows, orders, j, i)
      }
    }
  }
}

// The chain that had an order passed over runs down the final list.
proof fn passed_over_stay<Outcome: Owned>(
  wanted: [Order],
  ranked: [Order],
  names: [Text],
  rows: [Row<Outcome>],
  orders: [Order],
) {
  require same_members(names_of(rows), names), are_distinct(names_of(rows))
  require keeps_orders(names_of(rows), orders + ranked), show_pairs(rows, ranked)
  require are_kept_or_loop(wanted, ranked, names, orders)
  claim is_each_tried(wanted, ranked, rows, orders)

  prove every i in 0..rows.size {
    every j in 0..rows.size {
      if is_chained(names, orders + ranked, rows[j].name, rows[i].name, names.size) {
        is_held_ahead(rows, orders, j, i)
      }
    }
  } by {
    chain_holds_ahead(ranked, names, rows, orders, j, i, names.size)
  }
}

proof fn chain_holds_ahead<Outcome: Owned>(
  ranked: [Order],
  names: [Text],
  rows: [Row<Outcome>],
  orders: [Order],
  from: Int,
  to: Int,
  steps: Int,
) {
  require same_members(names_of(rows), names), are_distinct(names_of(rows))
  require keeps_orders(names_of(rows), orders + ranked), show_pairs(rows, ranked)
  require 0 <= from < rows.size, 0 <= to < rows.size
  decreases steps
  claim if is_chained(names, orders + ranked, rows[from].name, rows[to].name, steps) {
    is_held_ahead(rows, orders, from, to)
  }

  prove every name in names {
    if steps > 0
        and declares(orders + ranked, rows[from].name, name)
        and is_chained(names, orders + ranked, name, rows[to].name, steps - 1) {
      is_held_ahead(rows, orders, from, to)
    }
  } by {
    spec via = names_of(rows).find(name) else 0
    chain_holds_ahead(ranked, names, rows, orders, via, to, steps - 1)
  }
}

// Each overlap was either wanted and kept, and is in two histories, or is left over and reported.
proof fn overlaps_are_accounted_for<Outcome: Owned + Equal>(
  open: [Problem],
  found: [Problem],
  rows: [Row<Outcome>],
  orders: [Order],
  wanted: [Order],
  ranked: [Order],
  ranking: [Text],
) {
  require lists_overlaps(found, rows, orders), are_wanted(wanted, found, rows, ranking)
  require every order in ranked { wanted.has(order) }
  require is_each_tried(wanted, ranked, rows, orders), keeps_orders(names_of(rows), ranked)
  require show_pairs(rows, ranked), are_left_over(open, found, rows, ranked)
  require every problem in open { is_no_false_alarm(problem, rows, orders) }
  claim accounts_for_overlaps(open, rows, orders, ranking)

  prove every i in 0..rows.size {
    every j in 0..rows.size {
      if declares(ranked, rows[i].name, rows[j].name) {
        i < j
          and mentions(found, rows[i].name, rows[j].name)
          and may_lead(rows[i], rows[j], ranking)
      }
    }
  }
}

// Only the overlaps among the problems matter, and the orders may come in any order.
pub proof fn same_overlaps_same_account<Outcome: Owned + Equal>(
  overlaps: [Problem],
  problems: [Problem],
  rows: [Row<Outcome>],
  a: [Order],
  b: [Order],
  ranking: [Text],
) {
  require accounts_for_overlaps(overlaps, rows, a, ranking), same_members(a, b)
  require every problem in overlaps {
    any other in problems { identical(other, problem) }
  }

  require every problem in problems {
    problem is not :unordered_overlap(_, _, _)
      or any other in overlaps { identical(other, problem) }
  }

  claim accounts_for_overlaps(problems, rows, b, ranking)

  prove every i in 0..rows.size {
    every j in 0..rows.size {
      reports_overlap(problems, rows[i].name, rows[j].name)
          == reports_overlap(overlaps, rows[i].name, rows[j].name)
        and is_held_ahead(rows, a, i, j) == is_held_ahead(rows, b, i, j)
        and leads_to(names_of(rows), a, i, j) == leads_to(names_of(rows), b, i, j)
    }
  } by {
    // Each kind of chain takes its own induction.
    same_orders_same_chains(names_of(rows), a, b, i, j)
    same_orders_hold_ahead(rows, a, b, i, j)
  }
}

proof fn same_orders_hold_ahead<Outcome: Owned>(
  rows: [Row<Outcome>],
  a: [Order],
  b: [Order],
  from: Int,
  to: Int,
) {
  require same_members(a, b)
  decreases rows.size - from
  claim is_held_ahead(rows, a, from, to) == is_held_ahead(rows, b, from, to)

  if 0 <= from <= to < rows.size {
    prove every via in from + 1..to + 1 {
      is_held_ahead(rows, a, via, to) == is_held_ahead(rows, b, via, to)
    } by {
      same_orders_hold_ahead(rows, a, b, via, to)
    }
  }
}
