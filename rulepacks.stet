// Assembles one first-match list of rules from independent packs that amend each other, and reports
// what the packs leave unsettled.

pub module

import ./core/conditions
import ./core/failures
import ./core/packs
import ./core/problems
import ./core/proofs/amendment_proofs { same_amendments_same_promises }
import ./core/proofs/report_proofs { findings_stay, reports_all_missing, reports_just_the_rivals }
import ./core/proofs/row_proofs { amended_rows_respect_all, rows_stay }
import ./core/proofs/settling_proofs {
  accounts_for_overlaps, are_unranked, same_overlaps_same_account,
}
import ./core/ranks { Ranking }
import ./core/rows
import ./core/steps/amending { Amended }
import ./core/steps/drafting
import ./core/steps/merging { Declarations }
import ./core/steps/overlaps
import ./core/steps/reporting
import ./core/steps/settling { Listing }
import ./core/terms/duplicate_terms {
  has_unique_names, is_added_twice, is_first_repeat, is_shared_name,
}
import ./core/terms/history_terms { have_true_histories }
import ./core/terms/list_terms { are_distinct, same_members }
import ./core/terms/missing_terms {
  is_really_missing, repeats_no_missing_replacement, reports_missing_names, reports_missing_packs,
  reports_missing_replacements,
}
import ./core/terms/narrowing_terms { repeats_no_narrowed_to_nothing, reports_narrowed_to_nothing }
import ./core/terms/order_terms { is_loop, keeps_orders }
import ./core/terms/overlap_terms { hides_no_overlap, is_no_false_alarm }
import ./core/terms/pack_terms { added_by, amended_by, names_in, ordered_by, pack_names }
import ./core/terms/rank_terms { ranks_fairly, settles_all_it_can }
import ./core/terms/row_terms { are_as_amended, names_of, respect_all }
import ./core/terms/version_terms { is_real_rivalry, reports_rivals }

pub type Input = conditions.Input
pub type Condition = conditions.Condition
pub type Limit = conditions.Limit
pub type Rule<Outcome: Owned> = packs.Rule<Outcome>
pub type Pack<Outcome: Owned> = packs.Pack<Outcome>
pub type Order = packs.Order
pub type Row<Outcome: Owned> = rows.Row<Outcome>
pub type Event<Outcome: Owned> = rows.Event<Outcome>
pub type Change<Outcome: Owned> = rows.Change<Outcome>
pub type Problem = problems.Problem
pub type Unsettled = problems.Unsettled
pub type AssemblyError = failures.AssemblyError

// The condition that a field has one of these values. `and_when` adds more fields.
pub fn when(field: Str, values: [Text]) -> Condition {
  claim never panics
  claim every input: Input {
    result.matches(input) == (input.get(field) is some(value) and values.has(value))
  }

  Condition.always().and_when(field, values)
}

// The condition that a field has none of these values. An input without the field meets it.
pub fn when_not(field: Str, values: [Text]) -> Condition {
  claim never panics
  claim every input: Input {
    result.matches(input) == not (input.get(field) is some(value) and values.has(value))
  }

  Condition.always().and_when_not(field, values)
}

// `rows` has a row for every rule, even one that's switched off, in the order that they're tried.
pub type Assembly<Outcome: Owned> {
  pub readonly rows: List<Row<Outcome>>,
  pub readonly problems: List<Problem>,
}

// Builds the list, and reports in `problems` what the packs left unsettled. `ranking` names
// packs, highest first, and settles rivalries and overlaps that would otherwise be reported.
pub fn assemble<Outcome: Owned + Copy + Equal>(
  loaded: [Pack<Outcome>],
  ranking: [Text] = [],
) -> Assembly<Outcome> fails AssemblyError {
  // Comparing two outcomes of a recursive type can run out of stack.
  claim never panics except ["deep values"]
  claim terminates

  // It only fails for a loop, or for a name that's used twice.
  claim (succeeds or fails :order_loop(_)) == (are_distinct(ranking) and has_unique_names(loaded))
  claim (fails :duplicate_rank(_)) == not are_distinct(ranking)
  claim if fails :duplicate_rank(name) { is_first_repeat(name, ranking) }
  claim if fails :duplicate_pack(name) { is_shared_name(name, loaded) }
  claim if fails :duplicate_rule(rule, first, second) {
    is_added_twice(rule, first, second, added_by(loaded))
  }

  // Each rule that a pack adds has exactly one row.
  claim if succeeds {
    same_members(names_of(result.rows), names_in(added_by(loaded)))
      and are_distinct(names_of(result.rows))
  }

  // Every declared order holds, and a loop that's shown is one that the packs declared.
  claim if succeeds { keeps_orders(names_of(result.rows), ordered_by(loaded)) }
  claim if fails :order_loop(steps) {
    is_loop(steps, names_in(added_by(loaded)), ordered_by(loaded))
  }

  // An overlap is reported exactly if two unordered rows give some input different outcomes, unless
  // the higher ranked is ahead and both histories say so.
  claim if succeeds {
    hides_no_overlap(result.problems, result.rows, ordered_by(loaded), ranking)
  }

  claim if succeeds {
    every problem in result.problems { is_no_false_alarm(problem, result.rows, ordered_by(loaded)) }
  }

  // The ranking settles just the overlaps that it may, and all of those that make no loop.
  claim if succeeds {
    ranks_fairly(result.problems, result.rows, ordered_by(loaded), ranking)
  }

  claim if succeeds {
    settles_all_it_can(result.problems, result.rows, ordered_by(loaded), ranking)
  }

  // No row matches an input that a pack took away from it.
  claim if succeeds { respect_all(result.rows, amended_by(loaded)) }

  // A row matches all else that its rule or standing replacement allows, and has that outcome.
  claim if succeeds {
    are_as_amended(result.rows, added_by(loaded), amended_by(loaded), ranking)
  }

  // A pack is reported as missing exactly if it's ranked and isn't loaded.
  claim if succeeds {
    reports_missing_packs(result.problems, ranking, pack_names(loaded))
  }

  // A name is reported as missing if a pack uses it and no pack adds it.
  claim if succeeds {
    reports_missing_names(
      result.problems,
      names_in(added_by(loaded)),
      ordered_by(loaded),
      amended_by(loaded),
    )
  }

  // A preference for a rule that exists is reported, once, if it names no replacement of that rule.
  claim if succeeds {
    reports_missing_replacements(result.problems, names_in(added_by(loaded)), amended_by(loaded))
      and repeats_no_missing_replacement(result.problems)
  }

  // No other rule or replacement is reported as missing.
  claim if succeeds {
    every problem in result.problems {
      is_really_missing(problem, names_in(added_by(loaded)), ordered_by(loaded), amended_by(loaded))
    }
  }

  // A rule is reported exactly if it has rival replacements that the ranking doesn't settle.
  claim if succeeds {
    reports_rivals(result.problems, names_in(added_by(loaded)), amended_by(loaded), ranking)
  }

  claim if succeeds {
    every problem in result.problems {
      is_real_rivalry(problem, names_in(added_by(loaded)), amended_by(loaded), ranking)
    }
  }

  // A rule is reported, once, exactly if it's on and its narrowings leave it matching nothing.
  claim if succeeds {
    reports_narrowed_to_nothing(result.problems, result.rows)
      and repeats_no_narrowed_to_nothing(result.problems)
  }

  // A row's history says just what the packs did to its rule, and who decided its rivalry.
  claim if succeeds {
    have_true_histories(
      result.rows,
      added_by(loaded),
      ordered_by(loaded),
      amended_by(loaded),
      ranking,
    )
  }

  // A name that's ranked twice fails ahead of anything in the packs.
  checked = Ranking(ranking)
  declared = merging.merge(loaded)
  assembly = assembly_of(declared, checked)
  proof {
    // The claims above speak of the declarations as they were loaded, and not as they were merged.
    same_amendments_same_promises(
      assembly.problems,
      assembly.rows,
      declared.additions,
      declared.orders,
      declared.amendments,
      amended_by(loaded),
      ranking,
    )
    same_overlaps_same_account(
      assembly.problems,
      assembly.problems,
      assembly.rows,
      declared.orders,
      ordered_by(loaded),
      ranking,
    )

    // That no row matches what was taken away follows from the claim on just what it matches.
    amended_rows_respect_all(assembly.rows, declared.additions, amended_by(loaded), ranking)
  }

  assembly
}

// Runs the steps that follow the merge. It only fails if the packs' own orders loop.
fn assembly_of<Outcome: Owned + Copy + Equal>(
  declared: Declarations<Outcome>,
  ranking: Ranking,
) -> Assembly<Outcome> {
  claim never panics except ["deep values"]
  claim if succeeds {
    same_members(names_of(result.rows), names_in(declared.additions))
      and are_distinct(names_of(result.rows))
  }

  claim if succeeds { keeps_orders(names_of(result.rows), declared.orders) }
  claim succeeds
    or (fails :order_loop(steps) and is_loop(steps, names_in(declared.additions), declared.orders))

  claim if succeeds {
    accounts_for_overlaps(result.problems, result.rows, declared.orders, ranking.packs)
  }

  claim if succeeds {
    reports_all_missing(result.problems, declared, ranking.packs)
  }

  claim if succeeds {
    are_as_amended(result.rows, declared.additions, declared.amendments, ranking.packs)
  }

  claim if succeeds {
    reports_just_the_rivals(result.problems, declared, ranking.packs)
  }

  claim if succeeds {
    reports_narrowed_to_nothing(result.problems, result.rows)
      and repeats_no_narrowed_to_nothing(result.problems)
  }

  claim if succeeds {
    have_true_histories(
      result.rows, declared.additions, declared.orders, declared.amendments, ranking.packs,
    )
  }

  additions = drafting.in_final_order(declared.additions, declared.orders)
  Amended { rows: built, findings } =
    amending.build(additions, declared.amendments, declared.orders, ranking)
  found = overlaps.unordered_overlaps(built, declared.orders)
  prove names_of(built) == names_in(additions)
  prove are_unranked(built, declared)
  spec unmoved = built

  Listing { rows: listed, overlaps: open } = settling.by_rank(built, found, declared, ranking)
  proof {
    rows_stay(unmoved, listed, additions, declared.orders, declared.amendments, ranking.packs)
    findings_stay(findings, unmoved, listed, declared.amendments, ranking.packs)
  }

  reports = reporting.all_problems(listed, findings, open, declared, ranking)
  Assembly { rows: listed, problems: reports }
}

// Returns the assembly if it has no problems, and otherwise fails with all of them.
pub fn Assembly.settled(take self) -> Assembly<Outcome> fails Unsettled {
  claim never panics
  claim succeeds == (old @problems).is_empty()
  claim if succeeds { identical(result, old self) }
  claim if fails unsettled { identical(unsettled.problems, old @problems) }

  if not @problems.is_empty() { fail Unsettled { problems: @problems } }
  self
}

// Returns the row that decides this input, or none if no row matches it.
pub fn Assembly.first_match(self, input: Input) -> read Row<Outcome>? {
  claim never panics
  claim (result is none) == every row in @rows { not row.matches(input) }
  claim if result is some(found) {
    any at, row in @rows {
      identical(row, found)
        and row.matches(input)
        and every ahead in @rows[..at] { not ahead.matches(input) }
    }
  }

  @rows.first_where(row => row.matches(input))
}

// Returns the plain first-match list, without the histories and the rules that are switched off.
pub fn Assembly.rules<Outcome: Owned + Copy>(self) -> List<Rule<Outcome>> {
  claim never panics

  spec enabled = @rows.filter(row => row.is_enabled)
  claim result.size == enabled.size
  claim every i, row in enabled {
    identical(result[i], Rule { name: row.name, condition: row.condition, outcome: row.outcome })
  }

  @rows.filter_map(row => if row.is_enabled {
    Rule(row.name, row.condition, row.outcome)
  } else {
    none
  })
}

// Returns the row of the rule that has this name.
pub fn Assembly.row(self, name: Str) -> read Row<Outcome>? {
  claim never panics
  claim (result is none) == every row in @rows { row.name != name }
  claim if result is some(found) {
    found.name == name and any row in @rows { identical(row, found) }
  }

  @rows.first_where(row => row.name == name)
}
