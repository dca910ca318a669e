// The terms for claims about the overlaps that are reported.

import ../conditions { Input }
import ../packs { Order }
import ../problems { Problem }
import ../rows { Row }
import ./order_terms { leads_to }
import ./rank_terms { is_ranked_pair, outranks }
import ./row_terms { names_of }

pub spec fn disagree_on<Outcome: Owned + Equal>(
  a: Row<Outcome>,
  b: Row<Outcome>,
  input: Input,
) -> Bool {
  a.matches(input) and b.matches(input) and a.outcome != b.outcome
}

pub spec fn disagree<Outcome: Owned + Equal>(a: Row<Outcome>, b: Row<Outcome>) -> Bool {
  any input: Input { disagree_on(a, b, input) }
}

pub spec fn reports_overlap(problems: [Problem], first: Str, second: Str) -> Bool {
  any problem in problems {
    problem is :unordered_overlap(a, b, _) and a == first and b == second
  }
}

pub spec fn is_covered<Outcome: Owned + Equal>(
  problems: [Problem],
  rows: [Row<Outcome>],
  orders: [Order],
  i: Int,
  j: Int,
) -> Bool {
  require 0 <= i < j < rows.size

  leads_to(names_of(rows), orders, i, j)
    or reports_overlap(problems, rows[i].name, rows[j].name)
    or every input: Input { not disagree_on(rows[i], rows[j], input) }
}

// Two rows that disagree on any input are ordered by the packs, or reported, or else the higher
// ranked is ahead and both histories say so.
pub spec fn hides_no_overlap<Outcome: Owned + Equal>(
  problems: [Problem],
  rows: [Row<Outcome>],
  orders: [Order],
  ranking: [Text],
) -> Bool {
  every i in 0..rows.size {
    every j in i + 1..rows.size {
      is_covered(problems, rows, orders, i, j)
        or (outranks(rows[i], rows[j], ranking) and is_ranked_pair(rows[i], rows[j]))
    }
  }
}

// If the problem is an overlap, its two rows are unordered, and disagree on its example.
pub spec fn is_no_false_alarm<Outcome: Owned + Equal>(
  problem: Problem,
  rows: [Row<Outcome>],
  orders: [Order],
) -> Bool {
  :unordered_overlap(first, second, example) = problem else return true
  any i in 0..rows.size {
    any j in i + 1..rows.size {
      rows[i].name == first
        and rows[j].name == second
        and disagree_on(rows[i], rows[j], example)
        and not leads_to(names_of(rows), orders, i, j)
    }
  }
}
