import rulepacks { Assembly, Condition, Pack, Rule, Unsettled, assemble, when }
import ./helpers { history, names, pack_with, plain_rule, reports }

fn base() -> Pack<Text> {
  var pack = Pack<Text>("base")
  pack.add_list([
    Rule("blocked", when("ip", ["bad"]), "deny"),
    Rule("default", Condition.always(), "allow"),
  ])

  pack
}

fn preferring(name: Str, preferred: [Text]) -> Pack<Text> {
  var pack = Pack<Text>(name)
  for other in preferred { pack.prefer("blocked", other) }
  pack
}

fn replacing(name: Str, ips: [Text], outcome: Str, prefers: [Text] = []) -> Pack<Text> {
  var pack = preferring(name, prefers)
  pack.replace(Rule<Text>("blocked", when("ip", ips), outcome))
  pack
}

fn lax(prefers: [Text] = []) -> Pack<Text> { replacing("lax", ["bad"], "allow", prefers) }
fn strict() -> Pack<Text> { replacing("strict", ["bad", "tor"], "deny") }

fn blocked(assembly: Assembly<Text>) -> Text {
  "{assembly.row("blocked") else panic("base adds this rule")}"
}

// All that the histories say of the ranking.
fn rankings(assembly: Assembly<Text>) -> List<Text> {
  assembly.rows.flat_map(row => {
    row.history.filter(event => event.is_from_ranking()).map(event => "{row.name}: {event}")
  })
}

fn failure_of(packs: [Pack<Text>], ranking: [Text]) -> Text {
  _ = assemble(packs, ranking) catch failure { return "{failure}" }
  "no failure"
}

test "each ranked pack that isn't loaded is reported, ahead of other problems" {
  var site = Pack<Text>("site")
  site.disable("gone")
  assembly = assemble([base(), site, Pack<Text>("idle")], ranking: ["ghost", "idle", "Base"])
  expect reports(assembly) == [
    "the ranking names ghost, which isn't loaded",
    "the ranking names Base, which isn't loaded",
    "site amends gone, which no pack adds",
  ]

  expect assembly.settled() fails Unsettled { problems: assembly.problems }
}

test "the first name that's ranked again fails the assembly" {
  expect assemble([base()], ranking: ["base", "ghost", "ghost", "base"]) fails :duplicate_rank(
    "ghost"
  )
}

test "a name that's ranked twice comes ahead of any other failure" {
  other = each(
    base(),
    pack_with("copy", plain_rule("blocked")),
    pack_with("loop", plain_rule("x"), before: ["x"]),
  )
  expect failure_of([base(), other], ["base"]) == failure_of([base(), other], [])
  expect failure_of([base(), other], ["base", "base"]) == "the ranking names base twice"
}

test "the highest ranked rival decides if no preference counts" {
  assembly = assemble([base(), lax(prefers: ["lax"]), strict()], ranking: ["strict", "lax"])
  expect blocked(assembly.settled()) == "blocked: ip in [bad, tor] -> deny"
  expect history(assembly, "blocked") == [
    "base added it: ip in [bad] -> deny",
    "lax preferred lax's replacement",
    "lax's replacement was set aside: ip in [bad] -> allow",
    "strict replaced it: ip in [bad, tor] -> deny",
    "base ordered it before default",
    "the ranking let strict decide",
  ]
}

test "rivals stay rivals if none is ranked" {
  assembly = assemble([base(), lax(prefers: ["lax"]), strict()], ranking: ["base"])
  expect blocked(assembly) == "blocked: ip in [bad] -> deny"
  expect assembly.problems == [:rival_replacements("blocked", ["lax", "strict"])]
  expect rankings(assembly) == []
}

test "all the rivals stay if the pack that decides differs with itself" {
  var torn = strict()
  torn.replace(Rule("blocked", when("ip", ["tor"]), "deny"))
  assembly = assemble([base(), lax(prefers: ["lax"]), torn], ranking: ["strict", "lax"])
  expect blocked(assembly) == "blocked: ip in [bad] -> deny"
  expect assembly.problems == [:rival_replacements("blocked", ["lax", "strict"])]
  expect rankings(assembly) == []
}

test "a preference that settles the rivals leaves the ranking nothing to do" {
  packs = [base(), lax(), strict(), preferring("site", ["lax"])]
  assembly = assemble(packs, ranking: ["strict", "site"]).settled()
  expect blocked(assembly) == "blocked: ip in [bad] -> allow"
  expect rankings(assembly) == []
}

test "the highest ranked pack whose preference counts decides, even over a higher rival" {
  packs = [base(), lax(prefers: ["strict"]), strict(), preferring("site", ["lax"])]
  assembly = assemble(packs, ranking: ["strict", "site"]).settled()
  expect blocked(assembly) == "blocked: ip in [bad] -> allow"
  expect history(assembly, "blocked").last() == "the ranking let site decide"
  expect reports(assemble(packs, ranking: ["strict"]))
    == ["blocked has rival replacements from lax, strict"]
}

test "a preference that names no replacement gives its pack no say" {
  packs = [base(), lax(), strict(), preferring("site", ["base"])]
  assembly = assemble(packs, ranking: ["site", "strict"])
  expect rankings(assembly) == ["blocked: the ranking let strict decide"]
  expect assembly.problems == [:missing_replacement("site", "blocked", "base")]
}

test "a replacement that the deciding pack didn't choose is set aside, even if it agrees" {
  twin = replacing("twin", ["bad"], "allow")
  assembly = assemble([base(), lax(), strict(), twin], ranking: ["twin"]).settled()
  expect history(assembly, "blocked")[1..4] == [
    "lax's replacement was set aside: ip in [bad] -> allow",
    "strict's replacement was set aside: ip in [bad, tor] -> deny",
    "twin replaced it: ip in [bad] -> allow",
  ]
}

test "the deciding pack may prefer several packs, if they agree" {
  rivals: List<Pack<Text>> = [
    base(),
    lax(prefers: ["strict"]),
    strict(),
    replacing("twin", ["bad"], "allow"),
  ]
  agreed = assemble(rivals + [preferring("site", ["lax", "twin"])], ranking: ["site"]).settled()
  expect agreed.rows[0].history.count(event => event.change is :replaced(_, _)) == 2
  expect assemble(rivals + [preferring("site", ["strict", "twin"])], ranking: ["site"]).problems
    == [:rival_replacements("blocked", ["strict", "twin"])]
}

test "an outcome that doesn't equal itself can win by rank" {
  packs = ["base", "ann", "bob"].map(name => {
    var pack = Pack<F64>(name)
    rule = Rule("rate", Condition.always(), if name == "bob" { 0.0 / 0.0 } else { 1.0 })
    if name == "base" { pack.add(rule) } else { pack.replace(rule) }
    pack
  })

  expect assemble(packs, ranking: ["bob"]).settled().rows[0].outcome.is_nan()
}

test "a narrowing or a switching off applies whatever its pack's rank" {
  var low = Pack<Text>("low")
  low.narrow("blocked", when("ip", ["tor"]))
  ranking: List<Text> = ["strict", "base", "low"]
  expect blocked(assemble([base(), lax(), strict(), low], ranking).settled())
    == "blocked: ip in [tor] -> deny"

  low.disable("blocked")
  expect blocked(assemble([base(), lax(), strict(), low], ranking).settled()) == "blocked: off"
}

test "no pack can pass for the ranking by its name" {
  name = each("the ranking", "")
  assembly = assemble([base(), lax(), replacing(name, ["tor"], "deny")], ranking: [name])
  expect assembly.rows[0].history.map(event => event.is_from_ranking())
    == [false, false, false, false, true]
}
