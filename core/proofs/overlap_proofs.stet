// What the overlap search finds, in the terms that the ranking's proofs need.

import ../packs { Order }
import ../problems { Problem }
import ../rows { Row }
import ../terms/list_terms { are_distinct }
import ../terms/order_terms { declares, leads_to }
import ../terms/overlap_terms {
  disagree, disagree_on, is_covered, is_no_false_alarm, reports_overlap,
}
import ../terms/row_terms { names_of }

// Two rows that disagree on any input are either ordered or reported.
spec fn misses_no_overlap<Outcome: Owned + Equal>(
  problems: [Problem],
  rows: [Row<Outcome>],
  orders: [Order],
) -> Bool {
  every i in 0..rows.size {
    every j in i + 1..rows.size { is_covered(problems, rows, orders, i, j) }
  }
}

// The problems have the overlap of these two rules, either way round.
pub spec fn mentions(problems: [Problem], a: Str, b: Str) -> Bool {
  reports_overlap(problems, a, b) or reports_overlap(problems, b, a)
}

// The problems are overlaps, each between two of these rules.
pub spec fn are_between(problems: [Problem], names: [Text]) -> Bool {
  every problem in problems {
    problem is :unordered_overlap(a, b, _) and a != b and names.has(a) and names.has(b)
  }
}

// The problems mention just the pairs that disagree, and that no chain of these orders joins.
pub spec fn lists_overlaps<Outcome: Owned + Equal>(
  problems: [Problem],
  rows: [Row<Outcome>],
  orders: [Order],
) -> Bool {
  every i in 0..rows.size {
    every j in i + 1..rows.size {
      mentions(problems, rows[i].name, rows[j].name)
        == (disagree(rows[i], rows[j]) and not leads_to(names_of(rows), orders, i, j))
    }
  }
}

// `open` reports just those of the overlaps that the ranking didn't order, as their rows go.
pub spec fn are_left_over<Outcome: Owned + Equal>(
  open: [Problem],
  found: [Problem],
  rows: [Row<Outcome>],
  ranked: [Order],
) -> Bool {
  every i in 0..rows.size {
    every j in i + 1..rows.size {
      reports_overlap(open, rows[i].name, rows[j].name)
        == (mentions(found, rows[i].name, rows[j].name)
          and disagree(rows[i], rows[j])
          and not declares(ranked, rows[i].name, rows[j].name))
    }
  }
}

// These are just the overlaps that the packs left unordered, each with a true example.
pub spec fn are_the_overlaps<Outcome: Owned + Equal>(
  found: [Problem],
  rows: [Row<Outcome>],
  orders: [Order],
) -> Bool {
  are_between(found, names_of(rows))
    and lists_overlaps(found, rows, orders)
    and are_left_over(found, found, rows, [])
    and every problem in found { is_no_false_alarm(problem, rows, orders) }
}

// The problem is one of those that were found, with its rows in order and an input that they
// dispute.
pub spec fn is_example_of<Outcome: Owned + Equal>(
  problem: Problem,
  found: [Problem],
  rows: [Row<Outcome>],
) -> Bool {
  problem is :unordered_overlap(first, second, example)
    and mentions(found, first, second)
    and any i in 0..rows.size {
      any j in i + 1..rows.size {
        rows[i].name == first and rows[j].name == second and disagree_on(rows[i], rows[j], example)
      }
    }
}

// A row after `start` is marked exactly if it's declared to come after a marked one.
pub spec fn marks_followers(marks: [Bool], earlier: [List<Size>], start: Int) -> Bool {
  marks.size == earlier.size
    and 0 <= start < marks.size
    and marks[start]
    and (every row in 0..start { not marks[row] })
    and every row in start + 1..marks.size {
      marks[row] == any via in start..row { earlier[row].has(via) and marks[via] }
    }
}

pub proof fn marks_are_chains(
  names: [Text],
  orders: [Order],
  earlier: [List<Size>],
  marks: [Bool],
  start: Int,
  row: Int,
) {
  require earlier.size == names.size,
    start <= row < names.size,
    marks_followers(marks, earlier, start)
  require every i in 0..names.size {
    every j in 0..names.size { earlier[j].has(i) == declares(orders, names[i], names[j]) }
  }

  decreases row
  claim marks[row] == leads_to(names, orders, start, row)

  prove every via in start..row { marks[via] == leads_to(names, orders, start, via) } by {
    marks_are_chains(names, orders, earlier, marks, start, via)
  }
}

// Restates what the search's loops show, in terms that don't depend on where the rows are.
pub proof fn reports_are_exact<Outcome: Owned + Equal>(
  found: [Problem],
  rows: [Row<Outcome>],
  orders: [Order],
) {
  require are_distinct(names_of(rows)), misses_no_overlap(found, rows, orders)
  require every problem in found {
    problem is :unordered_overlap(_, _, _) and is_no_false_alarm(problem, rows, orders)
  }

  claim are_the_overlaps(found, rows, orders)
}
