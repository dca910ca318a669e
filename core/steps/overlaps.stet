// Finds the pairs of rules whose order matters, and wasn't declared. `disputed_input` decides
// whether a pair's order matters. Comparing two large rules is slow, so it's only asked about the
// pairs that no chain of orders joins, and that the index can't show to be apart.

import ../conditions { Input }
import ../packs { Order }
import ../problems { Problem }
import ../proofs/overlap_proofs {
  are_between, are_left_over, are_the_overlaps, is_example_of, marks_are_chains, marks_followers,
  mentions, reports_are_exact,
}
import ../rows { Row }
import ../search/agreeing { Agreements }
import ../search/apart { Index }
import ../terms/list_terms { are_distinct }
import ../terms/order_terms { declares, leads_to }
import ../terms/overlap_terms { disagree, disagree_on, is_covered, reports_overlap }
import ../terms/row_terms { names_of }
import ./ordering

// The rows have to keep the orders already. A pair is reported even if an earlier row takes every
// input that the two share, since switching that row off would expose them.
pub fn unordered_overlaps<Outcome: Owned + Equal>(
  rows: [Row<Outcome>],
  orders: [Order],
) -> List<Problem> {
  claim never panics except ["deep values"]

  spec has_unique_names = are_distinct(names_of(rows))
  claim every problem in result { problem is :unordered_overlap(_, _, _) }
  claim if has_unique_names { are_the_overlaps(result, rows, orders) }

  earlier = ordering.predecessors(rows.map(row => row.name), orders)
  index = Index(rows)
  var found = List<Problem>(), agreements = Agreements(rows.size)
  for first in 0..rows.size {
    invariant agreements.are_true_of(rows)

    // Every pair that begins at an earlier row has been dealt with.
    invariant not has_unique_names or every i in 0..first {
      every j in i + 1..rows.size { is_covered(found, rows, orders, i, j) }
    }

    follows_first = followers(earlier, first)
    prove every row in first..rows.size {
      if has_unique_names {
        follows_first[row] == leads_to(names_of(rows), orders, first, row)
      }
    } by {
      // By induction down the list.
      marks_are_chains(names_of(rows), orders, earlier, follows_first, first, row)
    }

    // The index isn't worth asking about a row that's off, or that's ordered before all the rest.
    if not rows[first].is_enabled or not follows_first[first..].has(false) { continue }

    apart = index.apart_from(rows, first)
    for second in first + 1..rows.size {
      invariant not has_unique_names or every i in 0..first {
        every j in i + 1..rows.size { is_covered(found, rows, orders, i, j) }
      }

      invariant not has_unique_names
        or every j in first + 1..second { is_covered(found, rows, orders, first, j) }

      if follows_first[second] or apart.has(second) { continue }
      if disputed_input(rows, first, second, edit agreements) is some(input) {
        found.push(:unordered_overlap(rows[first].name, rows[second].name, input))
      }
    }
  }

  proof if has_unique_names { reports_are_exact(found, rows, orders) }
  found
}

// Reports again each overlap that the ranking didn't order, once the rows have moved. That's much
// quicker than comparing every pair a second time.
pub fn remaining<Outcome: Owned + Equal>(
  rows: [Row<Outcome>],
  found: [Problem],
  ranked: [Order],
) -> List<Problem> {
  spec are_of_these_rows = are_distinct(names_of(rows)) and are_between(found, names_of(rows))
  claim every problem in result { problem is :unordered_overlap(_, _, _) }
  claim if are_of_these_rows {
    are_left_over(result, found, rows, ranked)
      and every problem in result { is_example_of(problem, found, rows) }
  }

  position_of = ordering.positions(rows.map(row => row.name))
  var pairs = found.filter_map(problem => positions_in(problem, position_of))
  pairs.sort()
  prove every pair in pairs { pair.0 <= pair.1 < rows.size }
  prove if are_of_these_rows {
    every pair in pairs {
      pair.0 < pair.1 and mentions(found, rows[pair.0].name, rows[pair.1].name)
    }
  }

  prove if are_of_these_rows {
    every i: Size {
      every j: Size {
        if i < j < rows.size and mentions(found, rows[i].name, rows[j].name) { pairs.has((i, j)) }
      }
    }
  }

  ranked_pairs = Set.of(ranked.map(order => (position_of[order.first], position_of[order.second])))
  prove if are_of_these_rows {
    every i: Size {
      every j: Size {
        if i < j < rows.size {
          ranked_pairs.has((i, j)) == declares(ranked, rows[i].name, rows[j].name)
        }
      }
    }
  }

  var open = List<Problem>(), agreements = Agreements(rows.size)
  for at, (first, second) in pairs {
    invariant agreements.are_true_of(rows)
    invariant not are_of_these_rows or every problem in open {
      any pair in pairs {
        problem is :unordered_overlap(a, b, example)
          and a == rows[pair.0].name
          and b == rows[pair.1].name
          and disagree_on(rows[pair.0], rows[pair.1], example)
          and not ranked_pairs.has(pair)
      }
    }

    invariant not are_of_these_rows or every pair in pairs[..at] {
      ranked_pairs.has(pair)
        or not disagree(rows[pair.0], rows[pair.1])
        or reports_overlap(open, rows[pair.0].name, rows[pair.1].name)
    }

    if ranked_pairs.has((first, second)) { continue }
    if disputed_input(rows, first, second, edit agreements) is some(input) {
      open.push(:unordered_overlap(rows[first].name, rows[second].name, input))
    }
  }

  open
}

// If the problem is an overlap, returns where its two rules are, with the earlier one first.
pub fn positions_in(problem: Problem, position_of: Map<Text, Size>) -> (Size, Size)? {
  :unordered_overlap(a, b, _) = problem else return none
  (min(position_of[a], position_of[b]), max(position_of[a], position_of[b]))
}

// Marks `start`, and each row that a chain of declared orders puts after it. One pass is enough,
// since every order points forward.
fn followers(earlier: [List<Size>], start: Size) -> List<Bool> {
  claim marks_followers(result, earlier, start)

  var follows = List.filled(earlier.size, false)
  follows[start] = true
  for row in start + 1..earlier.size { follows[row] = earlier[row].any(other => follows[other]) }

  follows
}

// Returns an input that a row and a later one both match, if they'd give it different outcomes.
// It's inline since the search may call it for every pair, and a call costs as much as its work.
inline fn disputed_input<Outcome: Owned + Equal>(
  rows: [Row<Outcome>],
  a: Size,
  b: Size,
  edit agreements: Agreements,
) -> Input? {
  claim if (old agreements).are_true_of(rows) { agreements.are_true_of(rows) }
  claim if (old agreements).are_true_of(rows) and a < b < rows.size {
    if result is some(input) {
      disagree_on(rows[a], rows[b], input)
    } else {
      not disagree(rows[a], rows[b])
    }
  }

  if not rows[a].is_enabled or not rows[b].is_enabled { return none }
  if agreements.agree(rows, a, b) { return none }
  rows[a].condition.shared_input(rows[b].condition)
}
