import rulepacks { Assembly, Condition, Input, Pack, Rule, when }

// A rule for parcels that are bound for these zones.
pub fn zone_rule(name: Str, zones: [Text], outcome: Str) -> Rule<Text> {
  Rule<Text>(name, when("zone", zones), outcome)
}

// A rule that matches everything. They all have one outcome, so they never conflict.
pub fn plain_rule(name: Str) -> Rule<Text> { Rule<Text>(name, Condition.always(), "same") }

pub fn pack_with(
  name: Str,
  take rule: Rule<Text>,
  before: [Text] = [],
  after: [Text] = [],
) -> Pack<Text> {
  var pack = Pack<Text>(name)
  pack.add(rule, before, after)
  pack
}

// The pack "base", with a list of plain rules.
pub fn base_with(rule_names: [Text]) -> Pack<Text> {
  var pack = Pack<Text>("base")
  pack.add_list(rule_names.map(name => plain_rule(name)))
  pack
}

pub fn parcel_to(zone: Str) -> Input { Map<Text, Text>.of_pairs([("zone", zone)]) }

pub fn outcome_for(assembly: Assembly<Text>, zone: Str) -> Text? {
  assembly.first_match(parcel_to(zone))?.outcome
}

pub fn names(assembly: Assembly<Text>) -> Text { assembly.rows.map(row => row.name).join(" ") }

pub fn history(assembly: Assembly<Text>, name: Str) -> List<Text> {
  row = assembly.row(name) else panic("the test added this rule")
  row.history.map(event => "{event}")
}

// All that the histories say of the ranking.
pub fn rankings(assembly: Assembly<Text>) -> List<Text> {
  assembly.rows.flat_map(row => {
    row.history.filter(event => event.is_from_ranking()).map(event => "{row.name}: {event}")
  })
}

pub fn reports(assembly: Assembly<Text>) -> List<Text> {
  assembly.problems.map(problem => "{problem}")
}
