import rulepacks { Assembly, Condition, Pack, Rule, Unsettled, assemble, when }
import ./helpers { names, pack_with, plain_rule, reports }

fn base() -> Pack<Text> {
  var pack = Pack<Text>("base")
  pack.add_list([
    Rule("blocked", when("ip", ["bad"]), "deny"),
    Rule("default", Condition.always(), "allow"),
  ])

  pack
}

fn failure_of(packs: [Pack<Text>], ranking: [Text]) -> Text {
  _ = assemble(packs, ranking) catch failure { return "{failure}" }
  "no failure"
}

test "each ranked pack that isn't loaded is reported, ahead of other problems" {
  var site = Pack<Text>("site")
  site.disable("gone")
  assembly = assemble([base(), site, Pack<Text>("idle")], ranking: ["ghost", "idle", "Base"])
  expect reports(assembly) == [
    "the ranking names ghost, which isn't loaded",
    "the ranking names Base, which isn't loaded",
    "site amends gone, which no pack adds",
  ]

  expect assembly.settled() fails Unsettled { problems: assembly.problems }
}

test "the first name that's ranked again fails the assembly" {
  expect assemble([base()], ranking: ["base", "ghost", "ghost", "base"]) fails :duplicate_rank(
    "ghost"
  )
}

test "a name that's ranked twice comes ahead of any other failure" {
  other = each(
    base(),
    pack_with("copy", plain_rule("blocked")),
    pack_with("loop", plain_rule("x"), before: ["x"]),
  )
  expect failure_of([base(), other], ["base"]) == failure_of([base(), other], [])
  expect failure_of([base(), other], ["base", "base"]) == "the ranking names base twice"
}
