import rulepacks { Assembly, Condition, Input, Pack, Rule, Unsettled, assemble, when, when_not }
import ./helpers {
  answer, disabling, failure_of, firewall, history, login_base, login_rivals, names, narrowing,
  ordering, pack_with, plain_rule, preferring, rankings, replacing, reports, zone_rule,
}

fn base() -> Pack<Text> {
  var pack = Pack<Text>("base")
  pack.add_list([
    Rule("blocked", when("ip", ["bad"]), "deny"),
    Rule("default", Condition.always(), "allow"),
  ])

  pack
}

fn health(before: Str = "default") -> Pack<Text> {
  pack_with("health", Rule("health", when("path", ["health"]), "ok"), before: [before])
}

fn promo() -> Pack<Text> {
  pack_with("promo", Rule("promo", when("path", ["health", "sale"]), "cache"), before: ["default"])
}

fn office() -> Pack<Text> {
  pack_with("office", Rule("office", when("ip", ["office"]), "fast"))
}

// A version of the rule "blocked", for these addresses.
fn blocking(ips: [Text], outcome: Str) -> Rule<Text> {
  Rule<Text>("blocked", when("ip", ips), outcome)
}

fn lax(prefers: [Text] = []) -> Pack<Text> { replacing("lax", blocking(["bad"], "allow"), prefers) }
fn strict() -> Pack<Text> { replacing("strict", blocking(["bad", "tor"], "deny")) }

fn blocked(assembly: Assembly<Text>) -> Text {
  "{assembly.row("blocked") else panic("base adds this rule")}"
}

// The names in a ranking.

test "each ranked pack that isn't loaded is reported, ahead of other problems" {
  site = disabling("site", "gone")
  assembly = assemble([base(), site, Pack<Text>("idle")], ranking: ["ghost", "idle", "Base"])
  expect reports(assembly) == [
    "the ranking names ghost, which isn't loaded",
    "the ranking names Base, which isn't loaded",
    "site amends gone, which no pack adds",
  ]

  expect assembly.settled() fails Unsettled { problems: assembly.problems }
}

test "the first name that's ranked again fails the assembly" {
  expect assemble([base()], ranking: ["base", "ghost", "ghost", "base"]) fails :duplicate_rank(
    "ghost"
  )
}

test "a name that's ranked twice comes ahead of any other failure" {
  other = each(
    base(),
    pack_with("copy", plain_rule("blocked")),
    pack_with("loop", plain_rule("x"), before: ["x"]),
  )
  expect failure_of([base(), other], ["base"]) == failure_of([base(), other], [])
  expect failure_of([base(), other], ["base", "base"]) == "the ranking names base twice"
}

// The rivalries that it settles.

test "the highest ranked rival decides if no preference counts" {
  assembly = assemble([base(), lax(prefers: ["lax"]), strict()], ranking: ["strict", "lax"])
  expect blocked(assembly.settled()) == "blocked: ip in [bad, tor] -> deny"
  expect history(assembly, "blocked") == [
    "base added it: ip in [bad] -> deny",
    "lax preferred lax's replacement",
    "lax's replacement was set aside: ip in [bad] -> allow",
    "strict replaced it: ip in [bad, tor] -> deny",
    "base ordered it before default",
    "the ranking let strict decide",
  ]
}

test "rivals stay rivals if none is ranked" {
  assembly = assemble([base(), lax(prefers: ["lax"]), strict()], ranking: ["base"])
  expect blocked(assembly) == "blocked: ip in [bad] -> deny"
  expect assembly.problems == [:rival_replacements("blocked", ["lax", "strict"])]
  expect rankings(assembly) == []
}

test "all the rivals stay if the pack that decides differs with itself" {
  var torn = strict()
  torn.replace(Rule("blocked", when("ip", ["tor"]), "deny"))
  assembly = assemble([base(), lax(prefers: ["lax"]), torn], ranking: ["strict", "lax"])
  expect blocked(assembly) == "blocked: ip in [bad] -> deny"
  expect assembly.problems == [:rival_replacements("blocked", ["lax", "strict"])]
  expect rankings(assembly) == []
}

test "a preference that settles the rivals leaves the ranking nothing to do" {
  packs = [base(), lax(), strict(), preferring("site", "blocked", ["lax"])]
  assembly = assemble(packs, ranking: ["strict", "site"]).settled()
  expect blocked(assembly) == "blocked: ip in [bad] -> allow"
  expect rankings(assembly) == []
}

test "the highest ranked pack whose preference counts decides, even over a higher rival" {
  packs = [base(), lax(prefers: ["strict"]), strict(), preferring("site", "blocked", ["lax"])]
  assembly = assemble(packs, ranking: ["strict", "site"]).settled()
  expect blocked(assembly) == "blocked: ip in [bad] -> allow"
  expect history(assembly, "blocked").last() == "the ranking let site decide"
  expect reports(assemble(packs, ranking: ["strict"]))
    == ["blocked has rival replacements from lax, strict"]
}

test "a preference that names no replacement gives its pack no say" {
  packs = [base(), lax(), strict(), preferring("site", "blocked", ["base"])]
  assembly = assemble(packs, ranking: ["site", "strict"])
  expect rankings(assembly) == ["blocked: the ranking let strict decide"]
  expect assembly.problems == [:missing_replacement("site", "blocked", "base")]
}

test "a replacement that the deciding pack didn't choose is set aside, even if it agrees" {
  twin = replacing("twin", blocking(["bad"], "allow"))
  assembly = assemble([base(), lax(), strict(), twin], ranking: ["twin"]).settled()
  expect history(assembly, "blocked")[1..4] == [
    "lax's replacement was set aside: ip in [bad] -> allow",
    "strict's replacement was set aside: ip in [bad, tor] -> deny",
    "twin replaced it: ip in [bad] -> allow",
  ]
}

test "the deciding pack may prefer several packs, if they agree" {
  rivals: List<Pack<Text>> = [
    base(),
    lax(prefers: ["strict"]),
    strict(),
    replacing("twin", blocking(["bad"], "allow")),
  ]
  agreeing = preferring("site", "blocked", ["lax", "twin"])
  agreed = assemble(rivals + [agreeing], ranking: ["site"]).settled()
  expect agreed.rows[0].history.count(event => event.change is :replaced(_, _)) == 2

  torn = preferring("site", "blocked", ["strict", "twin"])
  expect assemble(rivals + [torn], ranking: ["site"]).problems
    == [:rival_replacements("blocked", ["strict", "twin"])]
}

test "an outcome that doesn't equal itself can win by rank" {
  packs = ["base", "ann", "bob"].map(name => {
    var pack = Pack<F64>(name)
    rule = Rule("rate", Condition.always(), if name == "bob" { 0.0 / 0.0 } else { 1.0 })
    if name == "base" { pack.add(rule) } else { pack.replace(rule) }
    pack
  })

  expect assemble(packs, ranking: ["bob"]).settled().rows[0].outcome.is_nan()
}

test "a narrowing or a switching off applies whatever its pack's rank" {
  var low = narrowing("low", "blocked", when("ip", ["tor"]))
  ranking: List<Text> = ["strict", "base", "low"]
  expect blocked(assemble([base(), lax(), strict(), low], ranking).settled())
    == "blocked: ip in [tor] -> deny"

  low.disable("blocked")
  expect blocked(assemble([base(), lax(), strict(), low], ranking).settled()) == "blocked: off"
}

test "a rule that's switched off still has rivals, until the ranking settles them" {
  packs = [login_base(), disabling("site", "login")] + login_rivals()
  unranked = assemble(packs)
  expect "{unranked.rows[0]}" == "login: off"
  expect reports(unranked) == ["login has rival replacements from lax, strict"]

  ranked = assemble(packs, ranking: ["strict"])
  expect "{ranked.rows[0]}" == "login: off" and ranked.problems.is_empty()
  expect ranked.first_match(Input.of_pairs([("path", "account")]))?.name == "default"
  expect answer(ranked, [("path", "account")]) == "allow"
  expect history(ranked, "login") == [
    "base added it: path in [account] -> challenge",
    "lax's replacement was set aside: path in [account] -> allow",
    "strict replaced it: path in [account] -> deny",
    "site switched it off",
    "base ordered it before default",
    "the ranking let strict decide",
  ]
}

test "no pack can pass for the ranking by its name" {
  name = each("the ranking", "")
  assembly = assemble([base(), lax(), replacing(name, blocking(["tor"], "deny"))], ranking: [name])
  expect assembly.rows[0].history.map(event => event.is_from_ranking())
    == [false, false, false, false, true]
}

// The overlaps that it settles.

test "the ranking puts the higher of two overlapping rules first" {
  assembly = assemble([base(), health(), promo()], ranking: ["base", "promo", "health"]).settled()
  expect names(assembly) == "blocked promo health default"
  expect history(assembly, "health")[1..] == [
    "health ordered it before default",
    "the ranking put it after blocked",
    "the ranking put it after promo",
  ]

  expect history(assembly, "blocked")[2..]
    == ["the ranking put it before health", "the ranking put it before promo"]
}

test "the packs that the ranking leaves out are level" {
  assembly = assemble([base(), health(), promo()], ranking: ["base"])
  expect names(assembly) == "blocked health promo default"
  expect reports(assembly)
    == ["health and promo disagree on [path=health], and no pack orders them"]
}

test "a pair that would make a loop is passed over, and reported" {
  var packs: List<Pack<Text>> = [base(), health(before: "blocked"), promo()]
  ranking: List<Text> = ["base", "promo", "health"]
  assembly = assemble(packs, ranking)
  expect names(assembly) == "health blocked promo default"
  expect rankings(assembly)
    == ["blocked: the ranking put it before promo", "promo: the ranking put it after blocked"]
  expect reports(assembly)
    == ["health and promo disagree on [path=health], and no pack orders them"]

  packs.push(ordering("site", "health", "promo"))
  expect names(assemble(packs, ranking).settled()) == "health blocked promo default"
}

test "a rule with no condition is never put first" {
  assembly = assemble([base(), office()], ranking: ["base"])
  expect names(assembly) == "blocked default office"
  expect reports(assembly)
    == ["default and office disagree on [ip=office], and no pack orders them"]
  expect names(assemble([base(), office()], ranking: ["office"]).settled())
    == "blocked office default"
}

test "it's the row as amended that has a condition or none" {
  home_only = narrowing("site", "default", when("path", ["home"]))
  expect rankings(assemble([base(), office(), home_only], ranking: ["base"]).settled())
    == ["default: the ranking put it before office", "office: the ranking put it after default"]

  widening = replacing("site", Rule("office", Condition.always(), "fast"))
  assembly = assemble([base(), office(), widening], ranking: ["office"])
  expect rankings(assembly) == [] and assembly.problems.size == 2
}

test "rules that only leave values out overlap, and neither can be ranked first" {
  packs = [
    pack_with("ann", Rule("outside", when_not("ip", ["office"]), "challenge")),
    pack_with("bob", Rule("harmless", when_not("ip", ["tor"]), "allow")),
  ]
  ranking = each(List<Text>(), ["ann"], ["bob"])
  expect reports(assemble(packs, ranking))
    == ["outside and harmless disagree on [], and no pack orders them"]
}

test "a rule that leaves out no values can't be ranked first, since it would bury the other" {
  packs = [
    pack_with("ann", Rule("blocked", when("ip", ["tor"]), "deny")),
    pack_with("bob", Rule("anyone", when_not("ip", []), "allow")),
  ]
  expect reports(assemble(packs, ranking: ["bob"]))
    == ["blocked and anyone disagree on [ip=tor], and no pack orders them"]
}

fn spare() -> Pack<Text> { narrowing("spare", "default", when_not("path", ["admin"])) }

test "an exception to a catch-all doesn't let the ranking put it first" {
  assembly = assemble([login_base(), firewall(), spare()], ranking: ["base", "fw"])
  expect names(assembly) == "login default block"
  expect rankings(assembly)
    == ["login: the ranking put it before block", "block: the ranking put it after login"]
  expect reports(assembly) == ["default and block disagree on [ip=tor], and no pack orders them"]
}

test "an order settles the overlap of a catch-all that has an exception" {
  site = ordering("site", "block", "default")
  assembly = assemble([login_base(), firewall(), spare(), site], ranking: ["base", "fw"]).settled()
  expect names(assembly) == "login block default"
  expect answer(assembly, [("ip", "tor"), ("path", "shop")]) == "deny"
}

test "a row that lists allowed values can be ranked first, whatever it also leaves out" {
  shop = narrowing("shop", "default", when(each("path", "method"), ["shop"]))
  assembly = assemble([login_base(), firewall(), spare(), shop], ranking: ["base", "fw"]).settled()
  expect rankings(assembly).has("default: the ranking put it before block")
}

test "a rule that's replaced by one that only leaves values out can't be ranked first" {
  lax = replacing("lax", Rule("login", when_not("path", ["admin"]), "challenge"))
  assembly = assemble([login_base(), firewall(), lax], ranking: ["base", "fw"])
  expect rankings(assembly) == [] and assembly.problems.size == 2
}

test "a rule that's added with only values left out can be ranked second, but not first" {
  abroad = Rule<Text>("abroad", when_not("country", ["de"]), "deny")
  packs = [login_base(), pack_with("geo", abroad, before: ["default"])]
  geo_first = assemble(packs, ranking: ["geo", "base"])
  expect names(geo_first) == "login abroad default" and rankings(geo_first) == []
  expect reports(geo_first)
    == ["login and abroad disagree on [path=account], and no pack orders them"]

  base_first = assemble(packs, ranking: ["base", "geo"]).settled()
  expect names(base_first) == "login abroad default"
  expect rankings(base_first)
    == ["login: the ranking put it before abroad", "abroad: the ranking put it after login"]
}

test "a rule has the rank of the pack that added it, whoever replaced it" {
  assembly = assemble([base(), health(), strict()], ranking: ["strict", "health", "base"]).settled()
  expect names(assembly) == "health blocked default"
  expect blocked(assembly) == "blocked: ip in [bad, tor] -> deny"
  expect assembly.first_match(Input.of_pairs([("ip", "tor"), ("path", "health")]))?.outcome == "ok"
}

test "the ranking leaves alone a pair that the packs' own orders join" {
  var site = Pack<Text>("site")
  site.order("promo", "blocked")
  site.order("blocked", "health")
  assembly = assemble([base(), health(), promo(), site], ranking: ["health", "base", "promo"])
  expect names(assembly.settled()) == "promo blocked health default"
  expect rankings(assembly) == []
}

test "the rest of a ranking applies though one of its packs isn't loaded" {
  assembly = assemble([base(), health()], ranking: ["ghost", "health"])
  expect names(assembly) == "health blocked default"
  expect assembly.problems == [:missing_pack("ghost")]
}

test "overlaps are found once the rivalries are settled, and come after them in a history" {
  wide = replacing("wide", blocking(["bad", "office"], "deny"))
  assembly = assemble([base(), lax(), wide, office()], ranking: ["office", "wide"]).settled()
  expect names(assembly) == "office blocked default"
  expect history(assembly, "blocked").last_items(2)
    == ["the ranking let wide decide", "the ranking put it after office"]
}

test "an overlap is still reported if only the ranking's other orders join its rules" {
  var ann = pack_with("ann", zone_rule("a", ["eu"], "van"))
  ann.add(zone_rule("c", ["eu"], "air"), after: ["b"])
  assembly = assemble([ann, pack_with("bob", zone_rule("b", ["eu"], "rail"))], ranking: ["ann"])
  expect names(assembly) == "a b c"
  expect reports(assembly) == ["a and c disagree on [zone=eu], and no pack orders them"]
}

test "an overlap that's still open is reported in the order that its rules end up in" {
  packs = [
    pack_with("ann", Rule("a", when("zone", ["eu", "uk"]), "van")),
    pack_with("bob", Rule("b", when("size", ["flat"]).and_when("zone", ["eu"]), "air")),
    pack_with("cat", Rule("c", when("zone", ["uk"]), "rail")),
  ]

  assembly = assemble(packs, ranking: ["cat"])
  expect names(assembly) == "b c a"
  expect reports(assembly) == ["b and a disagree on [size=flat, zone=eu], and no pack orders them"]
}

test "of two pairs that would make a loop together, the first by name is kept" {
  var high = Pack<Text>("high"), low = Pack<Text>("low")
  high.add(zone_rule("y", ["us"], "van"))
  high.add(zone_rule("x", ["eu"], "van"))
  low.add(zone_rule("a", ["us"], "air"), before: ["x"])
  low.add(zone_rule("b", ["eu"], "air"), before: ["y"])
  assembly = assemble([high, low], ranking: ["high"])
  expect names(assembly) == "a x b y"
  expect reports(assembly) == ["a and y disagree on [zone=us], and no pack orders them"]
}
