import rulepacks { Assembly, Condition, Pack, Rule, Unsettled, assemble, when }
import ./helpers { answer, history, preferring, replacing, reports }

fn base() -> Pack<Text> {
  var pack = Pack<Text>("base")
  pack.add_list([
    Rule("geo", when("country", ["kp"]), "deny"),
    Rule("default", Condition.always(), "allow"),
  ])

  pack
}

fn lax(prefers: [Text] = []) -> Pack<Text> {
  replacing("lax", Rule("geo", when("country", ["kp"]), "allow"), prefers)
}

fn strict(prefers: [Text] = []) -> Pack<Text> {
  replacing("strict", Rule("geo", when("country", ["kp", "ir"]), "deny"), prefers)
}

fn site(prefers: [Text]) -> Pack<Text> { preferring("site", "geo", prefers) }

fn geo(assembly: Assembly<Text>) -> Text { "{assembly.rows[0]}" }

test "a preference settles the rivalry" {
  assembly = assemble([base(), lax(), strict(), site(prefers: ["strict"])])
  expect assembly.problems.is_empty() and answer(assembly, [("country", "ir")]) == "deny"
  expect history(assembly, "geo")[1..] == [
    "lax's replacement was set aside: country in [kp] -> allow",
    "site preferred strict's replacement",
    "strict replaced it: country in [kp, ir] -> deny",
    "base ordered it before default",
  ]
}

test "a preference sets aside every other pack's replacement, even one that agrees" {
  twin = replacing("mild", Rule("geo", when("country", ["kp"]), "allow"))
  expect history(assemble([base(), lax(), twin, site(prefers: ["mild"])]), "geo")[1..3] == [
    "lax's replacement was set aside: country in [kp] -> allow",
    "mild replaced it: country in [kp] -> allow",
  ]
}

test "preferences that disagree, or that name no rival, settle nothing" {
  rivals: List<Pack<Text>> = [base(), lax(), strict()]
  backers = [preferring("x", "geo", ["lax"]), preferring("y", "geo", ["strict"])]
  expect assemble(rivals + backers).problems == [:rival_replacements("geo", ["lax", "strict"])]
  expect reports(assemble(rivals + [preferring("x", "geo", ["absent"])])) == [
    "x prefers absent for geo, but absent doesn't replace it",
    "geo has rival replacements from lax, strict",
  ]
}

test "a preference for a pack that doesn't replace the rule doesn't stop a replacement" {
  other = each("base", "absent")
  assembly = assemble([base(), lax(), site(prefers: [other])])
  expect answer(assembly, [("country", "kp")]) == "allow"
  expect reports(assembly) == ["site prefers {other} for geo, but {other} doesn't replace it"]
}

test "a pack that prefers itself still has its rival" {
  assembly = assemble([base(), lax(prefers: ["lax"]), strict()])
  expect reports(assembly) == ["geo has rival replacements from lax, strict"]
  expect geo(assembly) == "geo: country in [kp] -> deny"
  expect answer(assembly, [("country", "kp")]) == "deny"
  expect answer(assembly, [("country", "ir")]) == "allow"
  expect history(assembly, "geo") == [
    "base added it: country in [kp] -> deny",
    "lax preferred lax's replacement",
    "lax's replacement was set aside: country in [kp] -> allow",
    "strict's replacement was set aside: country in [kp, ir] -> deny",
    "base ordered it before default",
  ]
}

test "a pack that prefers itself doesn't keep a rivalry open" {
  assembly = assemble([base(), lax(prefers: ["lax"]), strict(), site(prefers: ["strict"])])
  expect assembly.problems.is_empty()
  expect geo(assembly) == "geo: country in [kp, ir] -> deny"
  expect history(assembly, "geo").has("lax's replacement was set aside: country in [kp] -> allow")
}

test "a lone replacement applies though its pack prefers itself" {
  expect geo(assemble([base(), lax(prefers: ["lax"])]).settled()) == "geo: country in [kp] -> allow"
}

test "a pack that prefers itself can still be preferred by another" {
  assembly = assemble([base(), lax(prefers: ["lax"]), strict(), site(prefers: ["lax"])])
  expect geo(assembly.settled()) == "geo: country in [kp] -> allow"
}

test "a rival can give way by preferring the other" {
  assembly = assemble([base(), lax(prefers: ["strict"]), strict()])
  expect geo(assembly.settled()) == "geo: country in [kp, ir] -> deny"
}

test "rivals that prefer each other stay rivals" {
  assembly = assemble([base(), lax(prefers: ["strict"]), strict(prefers: ["lax"])])
  expect assembly.problems == [:rival_replacements("geo", ["lax", "strict"])]
}

test "a preference for the pack that only added the rule is reported" {
  assembly = assemble([base(), lax(), site(prefers: ["base"])])
  expect geo(assembly) == "geo: country in [kp] -> allow"
  expect history(assembly, "geo").has("site preferred base's replacement")
  expect reports(assembly) == ["site prefers base for geo, but base doesn't replace it"]
  expect assembly.settled() fails Unsettled { problems: assembly.problems }
}

test "a preference for a pack that isn't loaded is reported once" {
  assembly = assemble([base(), lax(), site(prefers: ["strict", "strict"])])
  expect geo(assembly) == "geo: country in [kp] -> allow"
  expect assembly.problems == [:missing_replacement("site", "geo", "strict")]
  expect reports(assembly) == ["site prefers strict for geo, but strict doesn't replace it"]
}

test "a pack that prefers itself and has no replacement is reported, even if the rule is off" {
  var own = site(prefers: ["site"])
  own.disable("geo")
  assembly = assemble([base(), own])
  expect geo(assembly) == "geo: off"
  expect assembly.problems == [:missing_replacement("site", "geo", "site")]
  expect reports(assembly) == ["site prefers site for geo, but site doesn't replace it"]
}

test "each pack's misspelled preference is reported, even if another settles the rivals" {
  assembly = assemble([site(prefers: ["Lax", "strict"]), base(), lax(prefers: ["Lax"]), strict()])
  expect geo(assembly) == "geo: country in [kp, ir] -> deny"
  expect reports(assembly) == [
    "lax prefers Lax for geo, but Lax doesn't replace it",
    "site prefers Lax for geo, but Lax doesn't replace it",
  ]
}

test "a preference for a pack that replaces some other rule is reported" {
  own = preferring("site", "default", ["lax"])
  expect reports(assemble([base(), lax(), own]))
    == ["site prefers lax for default, but lax doesn't replace it"]
}

test "a preference for a rule that no pack adds is only a missing target" {
  own = preferring("site", "gone", ["strict"])
  expect assemble([base(), own]).problems == [:missing_target("site", "gone")]
}
