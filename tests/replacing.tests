import rulepacks { Condition, Pack, Rule, assemble, when, when_not }
import ./helpers {
  base_with, history, login_base, names, narrowing, outcome_for, pack_with, replacing, reports,
  zone_rule,
}

fn base() -> Pack<Text> { pack_with("base", zone_rule("near", ["eu"], "van")) }

// A version of the rule "near" that also takes the uk.
fn near_by(outcome: Str) -> Rule<Text> { zone_rule("near", ["eu", "uk"], outcome) }

fn ann_by_rail() -> Pack<Text> { replacing("ann", near_by("rail")) }
fn bob_by_rail() -> Pack<Text> { replacing("bob", near_by("rail")) }
fn bob_by_bike() -> Pack<Text> { replacing("bob", near_by("bike")) }

test "a replacement takes the rule's place" {
  assembly = assemble([base_with(["a", "near", "c"]), ann_by_rail()])
  expect names(assembly) == "a near c" and assembly.problems.is_empty()
  expect "{assembly.rows[1]}" == "near: zone in [eu, uk] -> rail"
}

test "a replacement doesn't undo a narrowing, or switch a rule back on" {
  var ann = narrowing("ann", "near", when("zone", ["uk"]))
  assembly = assemble([base(), ann, bob_by_rail()])
  expect outcome_for(assembly, "uk") == "rail" and outcome_for(assembly, "eu") is none
  expect history(assembly, "near")[1..]
    == ["bob replaced it: zone in [eu, uk] -> rail", "ann narrowed it: zone in [uk]"]

  ann.disable("near")
  expect assemble([base(), ann, bob_by_rail()]).rules().is_empty()
}

test "rival replacements are reported, and neither applies" {
  assembly = assemble([bob_by_bike(), base(), ann_by_rail()])
  expect reports(assembly) == ["near has rival replacements from ann, bob"]
  expect outcome_for(assembly, "eu") == "van"
  expect history(assembly, "near")[1..] == [
    "ann's replacement was set aside: zone in [eu, uk] -> rail",
    "bob's replacement was set aside: zone in [eu, uk] -> bike",
  ]
}

test "replacements that agree aren't rivals" {
  bob = replacing("bob", zone_rule("near", ["uk", "eu"], "rail"))
  assembly = assemble([base(), ann_by_rail(), bob])
  expect assembly.problems.is_empty() and outcome_for(assembly, "eu") == "rail"
  expect history(assembly, "near") == [
    "base added it: zone in [eu] -> van",
    "ann replaced it: zone in [eu, uk] -> rail",
    "bob replaced it: zone in [uk, eu] -> rail",
  ]
}

test "replacements that leave out the same values agree, and one that allows them is a rival" {
  piecemeal = when_not("ip", ["vpn"]).and_when_not("ip", ["office"]).and_when_not("x", [])
  ann = replacing("ann", Rule("login", when_not("ip", ["office", "vpn"]), "deny"))
  bob = replacing("bob", Rule("login", piecemeal, "deny"))
  cy = replacing("cy", Rule("login", when("ip", ["office", "vpn"]), "deny"))
  expect assemble([login_base(), ann, bob]).problems.is_empty()
  expect reports(assemble([login_base(), ann, cy])) == ["login has rival replacements from ann, cy"]
}

test "a pack can be its own rival" {
  var ann = ann_by_rail()
  ann.replace(zone_rule("near", ["eu"], "rail"))
  expect assemble([base(), ann]).problems == [:rival_replacements("near", ["ann"])]
}

test "replacing a missing rule doesn't add it" {
  assembly = assemble([ann_by_rail(), bob_by_bike()])
  expect assembly.rows.is_empty()
  expect assembly.problems == [:missing_target("ann", "near"), :missing_target("bob", "near")]
}

test "a lone replacement applies even if its outcome doesn't equal itself" {
  var pack = Pack<F64>("base")
  pack.add(Rule("rate", Condition.always(), 1.0))
  pack.replace(Rule("rate", Condition.always(), 0.0 / 0.0))
  assembly = assemble([pack])
  expect assembly.problems.is_empty() and assembly.rows[0].outcome.is_nan()
}
