// The terms for claims about what a row matches, and its outcome. `own` is the amendments to the
// row's rule, in any order.

import ../conditions { Condition, Input }
import ../packs { Action, Addition, Amendment, Rule }
import ../rows { Row }
import ./version_terms { amendments_to, stands }

pub spec fn names_of<Outcome: Owned>(rows: [Row<Outcome>]) -> [Text] { rows.map(row => row.name) }

// The row has this outcome, and matches just what this condition and every narrowing allow, unless
// it's switched off.
spec fn has_version<Outcome: Owned>(
  row: Row<Outcome>,
  condition: Condition,
  outcome: Outcome,
  own: [Amendment<Outcome>],
) -> Bool {
  identical(row.outcome, outcome)
    and row.is_enabled == (every amendment in own { amendment.action is not :disable })
    and every input: Input {
      row.matches(input)
        == (row.is_enabled and condition.matches(input) and every amendment in own {
          if amendment.action is :narrow(limit) { limit.matches(input) }
        })
    }
}

// The row is a replacement that stands, or the rule as it was added if none does.
pub spec fn is_as_amended<Outcome: Owned + Equal>(
  row: Row<Outcome>,
  added: Rule<Outcome>,
  own: [Amendment<Outcome>],
  ranking: [Text],
) -> Bool {
  if every amendment in own { not stands(amendment, own, ranking) } {
    return has_version(row, added.condition, added.outcome, own)
  }

  any amendment in own {
    stands(amendment, own, ranking)
      and amendment.action is :replace(condition, outcome)
      and has_version(row, condition, outcome, own)
  }
}

pub spec fn are_as_amended<Outcome: Owned + Equal>(
  rows: [Row<Outcome>],
  additions: [Addition<Outcome>],
  amendments: [Amendment<Outcome>],
  ranking: [Text],
) -> Bool {
  every row in rows {
    any addition in additions {
      addition.rule.name == row.name
        and is_as_amended(row, addition.rule, amendments_to(row.name, amendments), ranking)
    }
  }
}

// The row matches nothing that the action took away from it.
spec fn respects<Outcome: Owned>(row: Row<Outcome>, action: Action<Outcome>) -> Bool {
  match action {
    :disable => every input: Input { not row.matches(input) }
    :narrow(limit) => every input: Input {
      if row.matches(input) { limit.matches(input) }
    }
    :replace(_, _) | :prefer(_) => true
  }
}

pub spec fn respect_all<Outcome: Owned>(
  rows: [Row<Outcome>],
  amendments: [Amendment<Outcome>],
) -> Bool {
  every row in rows {
    every amendment in amendments {
      if amendment.rule == row.name { respects(row, amendment.action) }
    }
  }
}
