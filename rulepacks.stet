// Assembles one first-match list of rules from independent packs that amend each other, and reports
// what the packs leave unsettled.

pub module

import ./core/conditions
import ./core/drafting
import ./core/failures
import ./core/merging
import ./core/ordering
import ./core/overlaps
import ./core/packs
import ./core/problems
import ./core/rows

pub type Input = conditions.Input
pub type Condition = conditions.Condition
pub type Rule<Outcome: Owned> = packs.Rule<Outcome>
pub type Pack<Outcome: Owned> = packs.Pack<Outcome>
pub type Order = packs.Order
pub type Row<Outcome: Owned> = rows.Row<Outcome>
pub type Event<Outcome: Owned> = rows.Event<Outcome>
pub type Change<Outcome: Owned> = rows.Change<Outcome>
pub type Problem = problems.Problem
pub type Unsettled = problems.Unsettled
pub type AssemblyError = failures.AssemblyError

// The condition that a field has one of these values. `and_when` adds more fields.
pub fn when(field: Str, values: [Text]) -> Condition { Condition.always().and_when(field, values) }

// `rows` has a row for every rule, even one that's switched off, in the order that they're tried.
pub type Assembly<Outcome: Owned> {
  pub readonly rows: List<Row<Outcome>>,
  pub readonly problems: List<Problem>,
}

// Builds the list, and reports in `problems` what the packs left unsettled.
pub fn assemble<Outcome: Owned + Copy + Equal>(loaded: [Pack<Outcome>]) -> Assembly<Outcome>
    fails AssemblyError {
  declared = merging.merge(loaded)
  drafted = drafting.draft(declared.additions).map(at => declared.additions[at])
  names = drafted.map(addition => addition.rule.name)
  additions = ordering.arrange(names, declared.orders).map(at => drafted[at])
  built = rows.build(additions, declared.amendments, declared.orders)
  found = problems.missing_names(names, declared.orders, declared.amendments)
    + problems.rivalries(names, declared.amendments)
    + overlaps.unordered_overlaps(built, declared.orders)

  Assembly { rows: built, problems: found }
}

// Returns the assembly if it has no problems, and otherwise fails with all of them.
pub fn Assembly.settled(take self) -> Assembly<Outcome> fails Unsettled {
  if not @problems.is_empty() { fail Unsettled { problems: @problems } }
  self
}

// Returns the row that decides this input, or none if no row matches it.
pub fn Assembly.first_match(self, input: Input) -> read Row<Outcome>? {
  @rows.first_where(row => row.matches(input))
}

// Returns the plain first-match list, without the histories and the rules that are switched off.
pub fn Assembly.rules<Outcome: Owned + Copy>(self) -> List<Rule<Outcome>> {
  @rows.filter_map(row => if row.is_enabled {
    Rule(row.name, row.condition, row.outcome)
  } else {
    none
  })
}

// Returns the row of the rule that has this name.
pub fn Assembly.row(self, name: Str) -> read Row<Outcome>? {
  @rows.first_where(row => row.name == name)
}
