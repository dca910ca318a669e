import rulepacks { Condition, Pack, Rule, assemble, when }
import ./helpers {
  base_with, history, names, narrowing, outcome_for, pack_with, preferring, replacing, reports,
  zone_rule,
}

fn base() -> Pack<Text> { pack_with("base", zone_rule("near", ["eu"], "van")) }

// A version of the rule "near" that also takes the uk.
fn near_by(outcome: Str) -> Rule<Text> { zone_rule("near", ["eu", "uk"], outcome) }

fn ann_by_rail() -> Pack<Text> { replacing("ann", near_by("rail")) }
fn bob_by_rail() -> Pack<Text> { replacing("bob", near_by("rail")) }
fn bob_by_bike() -> Pack<Text> { replacing("bob", near_by("bike")) }

test "a replacement takes the rule's place" {
  assembly = assemble([base_with(["a", "near", "c"]), ann_by_rail()])
  expect names(assembly) == "a near c" and assembly.problems.is_empty()
  expect "{assembly.rows[1]}" == "near: zone in [eu, uk] -> rail"
}

test "a replacement doesn't undo a narrowing, or switch a rule back on" {
  var ann = narrowing("ann", "near", when("zone", ["uk"]))
  assembly = assemble([base(), ann, bob_by_rail()])
  expect outcome_for(assembly, "uk") == "rail" and outcome_for(assembly, "eu") is none
  expect history(assembly, "near")[1..]
    == ["bob replaced it: zone in [eu, uk] -> rail", "ann narrowed it: zone in [uk]"]

  ann.disable("near")
  expect assemble([base(), ann, bob_by_rail()]).rules().is_empty()
}

test "rival replacements are reported, and neither applies" {
  assembly = assemble([bob_by_bike(), base(), ann_by_rail()])
  expect reports(assembly) == ["near has rival replacements from ann, bob"]
  expect outcome_for(assembly, "eu") == "van"
  expect history(assembly, "near")[1..] == [
    "ann's replacement was set aside: zone in [eu, uk] -> rail",
    "bob's replacement was set aside: zone in [eu, uk] -> bike",
  ]
}

test "replacements that agree aren't rivals" {
  bob = replacing("bob", zone_rule("near", ["uk", "eu"], "rail"))
  assembly = assemble([base(), ann_by_rail(), bob])
  expect assembly.problems.is_empty() and outcome_for(assembly, "eu") == "rail"
  expect history(assembly, "near") == [
    "base added it: zone in [eu] -> van",
    "ann replaced it: zone in [eu, uk] -> rail",
    "bob replaced it: zone in [uk, eu] -> rail",
  ]
}

test "a pack can be its own rival" {
  var ann = ann_by_rail()
  ann.replace(zone_rule("near", ["eu"], "rail"))
  expect assemble([base(), ann]).problems == [:rival_replacements("near", ["ann"])]
}

test "a preference settles the rivalry" {
  assembly = assemble([base(), ann_by_rail(), bob_by_bike(), preferring("site", "near", ["bob"])])
  expect assembly.problems.is_empty() and outcome_for(assembly, "eu") == "bike"
  expect history(assembly, "near")[1..] == [
    "ann's replacement was set aside: zone in [eu, uk] -> rail",
    "bob replaced it: zone in [eu, uk] -> bike",
    "site preferred bob's replacement",
  ]
}

test "a preference sets aside every other pack's replacement, even one that agrees" {
  packs = [base(), ann_by_rail(), bob_by_rail(), preferring("site", "near", ["bob"])]
  expect history(assemble(packs), "near")[1..3] == [
    "ann's replacement was set aside: zone in [eu, uk] -> rail",
    "bob replaced it: zone in [eu, uk] -> rail",
  ]
}

test "preferences that disagree, or that name no rival, settle nothing" {
  rivals: List<Pack<Text>> = [base(), ann_by_rail(), bob_by_bike()]
  expect assemble(
    rivals + [preferring("x", "near", ["ann"]), preferring("y", "near", ["bob"])]
  ).problems == [:rival_replacements("near", ["ann", "bob"])]
  expect reports(assemble(rivals + [preferring("x", "near", ["absent"])])) == [
    "x prefers absent for near, but absent doesn't replace it",
    "near has rival replacements from ann, bob",
  ]
}

test "a preference for a pack that doesn't replace the rule doesn't stop a replacement" {
  other = each("base", "absent")
  assembly = assemble([base(), ann_by_rail(), preferring("site", "near", [other])])
  expect outcome_for(assembly, "eu") == "rail"
  expect reports(assembly) == ["site prefers {other} for near, but {other} doesn't replace it"]
}

test "replacing a missing rule doesn't add it" {
  assembly = assemble([ann_by_rail(), bob_by_bike()])
  expect assembly.rows.is_empty()
  expect assembly.problems == [:missing_target("ann", "near"), :missing_target("bob", "near")]
}

test "a lone replacement applies even if its outcome doesn't equal itself" {
  var pack = Pack<F64>("base")
  pack.add(Rule("rate", Condition.always(), 1.0))
  pack.replace(Rule("rate", Condition.always(), 0.0 / 0.0))
  assembly = assemble([pack])
  expect assembly.problems.is_empty() and assembly.rows[0].outcome.is_nan()
}
