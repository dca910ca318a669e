// Why the reports are true. `own` is the amendments to one rule.

import ../packs { Addition, Amendment, Order }
import ../problems { Problem }
import ../rows { Event, Row }
import ../steps/amending { Findings }
import ../steps/merging { Declarations }
import ../terms/history_terms { is_history_of }
import ../terms/missing_terms {
  is_really_missing, repeats_no_missing_replacement, reports_missing_names, reports_missing_packs,
  reports_missing_replacements,
}
import ../terms/narrowing_terms {
  are_narrowing_packs, is_narrowed_to_nothing, matches_unnarrowed, would_match,
}
import ../terms/pack_terms { names_in }
import ../terms/version_terms {
  amendments_to, are_contending_packs, has_open_rivals, is_real_rivalry, reports_rivals,
}
import ./row_proofs { extend_all, extends }

pub spec fn reports_all_missing<Outcome: Owned>(
  problems: [Problem],
  declared: Declarations<Outcome>,
  ranking: [Text],
) -> Bool {
  names = names_in(declared.additions)
  reports_missing_packs(problems, ranking, declared.packs)
    and reports_missing_names(problems, names, declared.orders, declared.amendments)
    and reports_missing_replacements(problems, names, declared.amendments)
    and repeats_no_missing_replacement(problems)
    and every problem in problems {
      is_really_missing(problem, names, declared.orders, declared.amendments)
    }
}

pub spec fn reports_just_the_rivals<Outcome: Owned + Equal>(
  problems: [Problem],
  declared: Declarations<Outcome>,
  ranking: [Text],
) -> Bool {
  names = names_in(declared.additions)
  reports_rivals(problems, names, declared.amendments, ranking) and every problem in problems {
    is_real_rivalry(problem, names, declared.amendments, ranking)
  }
}

// There are packs exactly if the rule's rivalry is open, and they're those in the running.
pub spec fn are_rivals_in<Outcome: Owned + Equal>(
  rivals: List<Text>?,
  own: [Amendment<Outcome>],
  ranking: [Text],
) -> Bool {
  packs = rivals else return not has_open_rivals(own, ranking)
  has_open_rivals(own, ranking) and are_contending_packs(packs, own)
}

// There are packs exactly if the row is narrowed to nothing, and they're those that narrowed it.
pub spec fn are_narrowers_of<Outcome: Owned>(narrowers: List<Text>?, row: Row<Outcome>) -> Bool {
  packs = narrowers else return not is_narrowed_to_nothing(row)
  is_narrowed_to_nothing(row) and are_narrowing_packs(packs, row.history)
}

// These are the packs that narrow the rule, each once, in the order of their names.
pub spec fn are_narrowers_in<Outcome: Owned>(packs: [Text], own: [Amendment<Outcome>]) -> Bool {
  packs.strictly_sorted((a, b) => a < b) and every pack: Text {
    packs.has(pack)
      == any amendment in own { amendment.pack == pack and amendment.action is :narrow(_) }
  }
}

pub spec fn are_findings_of<Outcome: Owned + Equal>(
  findings: Findings,
  rows: [Row<Outcome>],
  amendments: [Amendment<Outcome>],
  ranking: [Text],
) -> Bool {
  every row in rows {
    are_rivals_in(findings.rivals.get(row.name), amendments_to(row.name, amendments), ranking)
      and are_narrowers_of(findings.narrowers.get(row.name), row)
  }
}

// `assemble`'s claims go by a row's history, and the code by the amendments. The two agree.
pub proof fn history_shows_version<Outcome: Owned + Equal>(
  history: [Event<Outcome>],
  addition: Addition<Outcome>,
  own: [Amendment<Outcome>],
  orders: [Order],
  ranking: [Text],
) {
  require is_history_of(history, addition, own, orders, ranking)
  claim matches_unnarrowed(history) == would_match(addition.rule, own, ranking)
  claim every packs: List<Text> {
    if are_narrowers_in(packs, own) { are_narrowing_packs(packs, history) }
  }
}

// The ranking's pairs change nothing that was found.
pub proof fn findings_stay<Outcome: Owned + Equal>(
  findings: Findings,
  rows: [Row<Outcome>],
  moved: [Row<Outcome>],
  amendments: [Amendment<Outcome>],
  ranking: [Text],
) {
  require extend_all(moved, rows), are_findings_of(findings, rows, amendments, ranking)
  claim are_findings_of(findings, moved, amendments, ranking)

  prove every row in moved {
    every was in rows {
      if extends(row, was) and are_narrowers_of(findings.narrowers.get(was.name), was) {
        are_narrowers_of(findings.narrowers.get(was.name), row)
      }
    }
  } by {
    narrowings_stay(row, was)
  }
}

proof fn narrowings_stay<Outcome: Owned>(row: Row<Outcome>, was: Row<Outcome>) {
  require extends(row, was)
  claim is_narrowed_to_nothing(row) == is_narrowed_to_nothing(was)
  claim every packs: List<Text> {
    if are_narrowing_packs(packs, was.history) { are_narrowing_packs(packs, row.history) }
  }
}
