// The terms for claims about rules that their narrowings leave matching nothing. They go by a row
// and its history, and proved.stet ties them to what the packs declared.

import ../conditions { Condition, Input }
import ../packs { Amendment, Rule }
import ../problems { Problem }
import ../rows { Event, Row }
import ./version_terms { stands }

pub spec fn is_satisfiable(condition: Condition) -> Bool {
  any input: Input { condition.matches(input) }
}

// Some input matches the replacement that stands, or the rule as it was added if none does.
pub spec fn would_match<Outcome: Owned + Equal>(
  added: Rule<Outcome>,
  own: [Amendment<Outcome>],
  ranking: [Text],
) -> Bool {
  if every amendment in own { not stands(amendment, own, ranking) } {
    return is_satisfiable(added.condition)
  }

  any amendment in own {
    stands(amendment, own, ranking)
      and amendment.action is :replace(condition, _)
      and is_satisfiable(condition)
  }
}

// The same, going by a history.
pub spec fn matches_unnarrowed<Outcome: Owned>(history: [Event<Outcome>]) -> Bool {
  if any event in history { event.change is :replaced(_, _) } {
    any event in history {
      event.change is :replaced(condition, _) and is_satisfiable(condition)
    }
  } else {
    any event in history {
      event.change is :added(condition, _) and is_satisfiable(condition)
    }
  }
}

pub spec fn is_narrowed_to_nothing<Outcome: Owned>(row: Row<Outcome>) -> Bool {
  row.is_enabled and not is_satisfiable(row.condition) and matches_unnarrowed(row.history)
}

// These are the packs that narrowed the rule, each once, in the order of their names.
pub spec fn are_narrowing_packs<Outcome: Owned>(packs: [Text], history: [Event<Outcome>]) -> Bool {
  packs.strictly_sorted((a, b) => a < b) and every pack: Text {
    packs.has(pack) == any event in history { event.pack == pack and event.change is :narrowed(_) }
  }
}

pub spec fn says_narrowed_to_nothing(problem: Problem, name: Str) -> Bool {
  problem is :narrowed_to_nothing(rule, _) and rule == name
}

// Each row that's narrowed to nothing is reported, with its packs, and no other rule is.
pub spec fn reports_narrowed_to_nothing<Outcome: Owned>(
  problems: [Problem],
  rows: [Row<Outcome>],
) -> Bool {
  (every row in rows {
    if is_narrowed_to_nothing(row) {
      any problem in problems { says_narrowed_to_nothing(problem, row.name) }
    }
  })
    and every problem in problems {
      if problem is :narrowed_to_nothing(rule, packs) {
        any row in rows {
          row.name == rule
            and is_narrowed_to_nothing(row)
            and are_narrowing_packs(packs, row.history)
        }
      }
    }
}

pub spec fn repeats_no_narrowed_to_nothing(problems: [Problem]) -> Bool {
  every i, problem in problems {
    if problem is :narrowed_to_nothing(rule, _) {
      every j in 0..i { not says_narrowed_to_nothing(problems[j], rule) }
    }
  }
}
