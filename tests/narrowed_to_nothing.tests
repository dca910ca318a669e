import rulepacks { Condition, Pack, Rule, assemble, when, when_not }
import ./helpers { history, pack_with, reports }

fn base() -> Pack<Text> {
  var pack = Pack<Text>("base")
  pack.add_list([
    Rule("login", when("path", ["account"]), "challenge"),
    Rule("default", Condition.always(), "allow"),
  ])

  pack
}

fn narrowing(name: Str, conditions: [Condition]) -> Pack<Text> {
  var pack = Pack<Text>(name)
  for condition in conditions { pack.narrow("login", condition) }
  pack
}

fn replacing(name: Str, paths: [Text], outcome: Str = "challenge") -> Pack<Text> {
  var pack = Pack<Text>(name)
  pack.replace(Rule<Text>("login", when("path", paths), outcome))
  pack
}

fn rename() -> Pack<Text> { replacing("rename", ["signin"]) }

fn posts() -> Pack<Text> {
  narrowing("posts", [when("path", ["account"]).and_when("method", ["post"])])
}

test "a replacement and a narrowing that each work alone are reported together" {
  expect assemble([base(), each(rename(), posts())]).problems.is_empty()

  assembly = assemble([base(), rename(), posts()])
  expect assembly.problems == [:narrowed_to_nothing("login", ["posts"])]
  expect "{assembly.rows[0]}" == "login: path in [] and method in [post] -> challenge"
  expect history(assembly, "login") == [
    "base added it: path in [account] -> challenge",
    "rename replaced it: path in [signin] -> challenge",
    "posts narrowed it: path in [account] and method in [post]",
    "base ordered it before default",
  ]
}

test "a rule that's switched off isn't reported" {
  var site = Pack<Text>("site")
  site.disable("login")
  expect assemble([base(), rename(), posts(), site]).problems.is_empty()
}

test "a rule that would match nothing anyway isn't reported" {
  expect assemble([base(), replacing("rename", []), posts()]).problems.is_empty()

  idle = pack_with("base", Rule<Text>("login", when("path", []), "challenge"))
  expect assemble([idle, posts()]).problems.is_empty()
  expect reports(assemble([idle, rename(), posts()])) == ["login is narrowed to nothing by posts"]
}

test "every pack that narrows the rule is named once, in the order of their names" {
  us = narrowing("us", [when("region", ["us"])])
  eu = narrowing("eu", [when("region", ["eu"]), when("region", ["eu"])])
  expect reports(assemble([base(), posts(), us, eu]))
    == ["login is narrowed to nothing by eu, posts, us"]
}

test "it's reported even if one pack did it all, whatever the ranking" {
  var alone = base()
  alone.narrow("login", each(when("path", ["shop"]), when("ip", []), when_not("path", ["account"])))
  expect reports(assemble([alone], ranking: each(List<Text>(), ["base"])))
    == ["login is narrowed to nothing by base"]
}

test "it's judged on the replacement that applies, or else on the rule as added" {
  packs = [base(), rename(), posts(), replacing("strict", ["account"], "deny")]
  expect reports(assemble(packs)) == ["login has rival replacements from rename, strict"]
  expect reports(assemble(packs, ranking: ["rename"])) == ["login is narrowed to nothing by posts"]
  expect assemble(packs, ranking: ["strict"]).problems.is_empty()
}

test "it comes after the rivalries, and before the overlaps" {
  rivals = [rename(), replacing("off", [])]
  firewall = pack_with("fw", Rule<Text>("block", when("ip", ["tor"]), "deny"))
  expect reports(assemble([base(), firewall, narrowing("shop", [when("path", ["shop"])])] + rivals))
    == [
      "login has rival replacements from off, rename",
      "login is narrowed to nothing by shop",
      "default and block disagree on [ip=tor], and no pack orders them",
    ]
}
