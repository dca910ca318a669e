import rulepacks { Assembly, Condition, Input, Pack, Rule, assemble, when }

// A rule for parcels that are bound for these zones.
pub fn zone_rule(name: Str, zones: [Text], outcome: Str) -> Rule<Text> {
  Rule<Text>(name, when("zone", zones), outcome)
}

// A rule that matches everything. They all have one outcome, so they never conflict.
pub fn plain_rule(name: Str) -> Rule<Text> { Rule<Text>(name, Condition.always(), "same") }

pub fn pack_with(
  name: Str,
  take rule: Rule<Text>,
  before: [Text] = [],
  after: [Text] = [],
) -> Pack<Text> {
  var pack = Pack<Text>(name)
  pack.add(rule, before, after)
  pack
}

pub fn narrowing(name: Str, rule: Str, take condition: Condition) -> Pack<Text> {
  var pack = Pack<Text>(name)
  pack.narrow(rule, condition)
  pack
}

pub fn preferring(name: Str, rule: Str, preferred: [Text]) -> Pack<Text> {
  var pack = Pack<Text>(name)
  for other in preferred { pack.prefer(rule, other) }
  pack
}

// The pack first declares the packs that it prefers for this rule, if there are any.
pub fn replacing(name: Str, take rule: Rule<Text>, prefers: [Text] = []) -> Pack<Text> {
  var pack = preferring(name, rule.name, prefers)
  pack.replace(rule)
  pack
}

pub fn disabling(name: Str, rule: Str) -> Pack<Text> {
  var pack = Pack<Text>(name)
  pack.disable(rule)
  pack
}

pub fn ordering(name: Str, first: Str, second: Str) -> Pack<Text> {
  var pack = Pack<Text>(name)
  pack.order(first, second)
  pack
}

// The pack "base", with a list of plain rules.
pub fn base_with(rule_names: [Text]) -> Pack<Text> {
  var pack = Pack<Text>("base")
  pack.add_list(rule_names.map(name => plain_rule(name)))
  pack
}

// A version of the rule "login", for these paths.
pub fn login(paths: [Text], outcome: Str) -> Rule<Text> {
  Rule<Text>("login", when("path", paths), outcome)
}

// The pack "base" of a site that challenges logins, and allows all else.
pub fn login_base() -> Pack<Text> {
  var pack = Pack<Text>("base")
  pack.add_list([login(["account"], "challenge"), Rule("default", Condition.always(), "allow")])
  pack
}

// Its rule has no anchor, and overlaps both of `login_base`.
pub fn firewall() -> Pack<Text> { pack_with("fw", Rule("block", when("ip", ["tor"]), "deny")) }

// Two packs that replace "login" in different ways.
pub fn login_rivals() -> List<Pack<Text>> {
  [replacing("lax", login(["account"], "allow")), replacing("strict", login(["account"], "deny"))]
}

// It leaves "login" matching nothing.
pub fn shut() -> Pack<Text> { narrowing("shut", "login", when("path", ["shop"])) }

pub fn parcel_to(zone: Str) -> Input { Map<Text, Text>.of_pairs([("zone", zone)]) }

pub fn answer(assembly: Assembly<Text>, take fields: List<(Text, Text)>) -> Text? {
  assembly.first_match(Input.of_pairs(fields))?.outcome
}

pub fn outcome_for(assembly: Assembly<Text>, zone: Str) -> Text? {
  assembly.first_match(parcel_to(zone))?.outcome
}

pub fn names(assembly: Assembly<Text>) -> Text { assembly.rows.map(row => row.name).join(" ") }

pub fn history(assembly: Assembly<Text>, name: Str) -> List<Text> {
  row = assembly.row(name) else panic("the test added this rule")
  row.history.map(event => "{event}")
}

// All that the histories say of the ranking.
pub fn rankings(assembly: Assembly<Text>) -> List<Text> {
  assembly.rows.flat_map(row => {
    row.history.filter(event => event.is_from_ranking()).map(event => "{row.name}: {event}")
  })
}

pub fn reports(assembly: Assembly<Text>) -> List<Text> {
  assembly.problems.map(problem => "{problem}")
}

pub fn failure_of(packs: [Pack<Text>], ranking: [Text] = []) -> Text {
  _ = assemble(packs, ranking) catch failure { return "{failure}" }
  "no failure"
}
