// Saves comparing the same large outcomes over and over. When two rows turn out to have the same
// outcome, their groups are joined, and two rows of one group are never compared. So 10,000 rows
// with one outcome take 9,999 comparisons, and not one for each pair.

import ../proofs/equality_proofs { equality_chains }
import ../rows { Row }

// Rows are known by their positions in the list. Those in one group have the same outcome.
pub type Agreements { group_of: List<Size> }

pub fn Agreements.new(row_count: Size) -> Agreements {
  claim result.group_of == range_list(0, row_count)

  Agreements { group_of: List<Size>.filled_by(row_count, row => row) }
}

// Whether two different rows have the same outcome.
pub fn Agreements.agree<Outcome: Owned + Equal>(
  edit self,
  rows: [Row<Outcome>],
  a: Size,
  b: Size,
) -> Bool {
  claim if (old self).are_true_of(rows) { @are_true_of(rows) }
  claim if (old self).are_true_of(rows) and a != b {
    result == (rows[a].outcome == rows[b].outcome)
  }

  kept = @group_of[a]
  merged = @group_of[b]
  if kept == merged { return true }
  if rows[a].outcome != rows[b].outcome { return false }
  prove every i in 0..rows.size {
    every j in 0..rows.size {
      if @are_true_of(rows) and @group_of[i] == kept and @group_of[j] == merged {
        rows[i].outcome == rows[j].outcome and rows[j].outcome == rows[i].outcome
      }
    }
  } by {
    equality_chains(rows[i].outcome, rows[a].outcome, rows[b].outcome)
    equality_chains(rows[i].outcome, rows[b].outcome, rows[j].outcome)
  }

  @group_of = @group_of.map(group => if group == merged { kept } else { group })
  true
}

pub spec fn Agreements.are_true_of<Outcome: Owned + Equal>(self, rows: [Row<Outcome>]) -> Bool {
  @group_of.size == rows.size and every i in 0..rows.size {
    every j in 0..rows.size {
      if i != j and @group_of[i] == @group_of[j] { rows[i].outcome == rows[j].outcome }
    }
  }
}
