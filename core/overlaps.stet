// Finds the pairs of rules whose order matters, and wasn't declared.

import ./conditions { Input }
import ./ordering
import ./packs { Order }
import ./problems { Problem }
import ./rows { Row }

// The rows have to keep the orders already. A pair is reported even if an earlier row takes every
// input that the two share, since switching that row off would expose them.
pub fn unordered_overlaps<Outcome: Owned + Equal>(
  rows: [Row<Outcome>],
  orders: [Order],
) -> List<Problem> {
  earlier = ordering.predecessors(rows.map(row => row.name), orders)
  var found = List<Problem>()
  for first in 0..rows.size {
    follows_first = followers(earlier, first)
    for second in first + 1..rows.size {
      if not follows_first[second] and disputed_input(rows[first], rows[second]) is some(input) {
        found.push(:unordered_overlap(rows[first].name, rows[second].name, input))
      }
    }
  }

  found
}

// Marks `start`, and each row that a chain of declared orders puts after it. One pass is enough,
// since every order points forward.
fn followers(earlier: [List<Size>], start: Size) -> List<Bool> {
  var follows = List.filled(earlier.size, false)
  follows[start] = true
  for row in start + 1..earlier.size { follows[row] = earlier[row].any(other => follows[other]) }
  follows
}

// Returns an input that both rows match, if they'd give it different outcomes.
fn disputed_input<Outcome: Owned + Equal>(a: Row<Outcome>, b: Row<Outcome>) -> Input? {
  if not a.is_enabled or not b.is_enabled or a.outcome == b.outcome { return none }
  a.condition.shared_input(b.condition)
}
