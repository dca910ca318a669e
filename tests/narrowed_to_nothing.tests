import rulepacks { Condition, Pack, assemble, when, when_not }
import ./helpers {
  answer, disabling, firewall, history, login, login_base, names, narrowing, pack_with, replacing,
  reports, shut,
}

fn rename() -> Pack<Text> { replacing("rename", login(["signin"], "challenge")) }

fn posts() -> Pack<Text> {
  narrowing("posts", "login", when("path", ["account"]).and_when("method", ["post"]))
}

test "a replacement and a narrowing that each work alone are reported together" {
  expect assemble([login_base(), each(rename(), posts())]).problems.is_empty()

  assembly = assemble([login_base(), rename(), posts()])
  expect assembly.problems == [:narrowed_to_nothing("login", ["posts"])]
  expect "{assembly.rows[0]}" == "login: path in [] and method in [post] -> challenge"
  expect history(assembly, "login") == [
    "base added it: path in [account] -> challenge",
    "rename replaced it: path in [signin] -> challenge",
    "posts narrowed it: path in [account] and method in [post]",
    "base ordered it before default",
  ]
}

test "a rule that's switched off isn't reported" {
  expect assemble([login_base(), rename(), posts(), disabling("site", "login")]).problems.is_empty()
}

test "a rule that would match nothing anyway isn't reported" {
  nowhere = replacing("rename", login([], "challenge"))
  expect assemble([login_base(), nowhere, posts()]).problems.is_empty()

  idle = pack_with("base", login([], "challenge"))
  expect assemble([idle, posts()]).problems.is_empty()
  expect reports(assemble([idle, rename(), posts()])) == ["login is narrowed to nothing by posts"]
}

test "every pack that narrows the rule is named once, in the order of their names" {
  us = narrowing("us", "login", when("region", ["us"]))
  var eu = narrowing("eu", "login", when("region", ["eu"]))
  eu.narrow("login", when("region", ["eu"]))
  expect reports(assemble([login_base(), posts(), us, eu]))
    == ["login is narrowed to nothing by eu, posts, us"]
}

test "it's reported even if one pack did it all, whatever the ranking" {
  var alone = login_base()
  alone.narrow("login", each(when("path", ["shop"]), when("ip", []), when_not("path", ["account"])))
  expect reports(assemble([alone], ranking: each(List<Text>(), ["base"])))
    == ["login is narrowed to nothing by base"]
}

test "it's judged on the replacement that applies, or else on the rule as added" {
  packs = [login_base(), rename(), posts(), replacing("strict", login(["account"], "deny"))]
  expect reports(assemble(packs)) == ["login has rival replacements from rename, strict"]
  expect reports(assemble(packs, ranking: ["rename"])) == ["login is narrowed to nothing by posts"]
  expect assemble(packs, ranking: ["strict"]).problems.is_empty()
}

test "it comes after the rivalries, and before the overlaps" {
  rivals = [rename(), replacing("off", login([], "challenge"))]
  shop = narrowing("shop", "login", when("path", ["shop"]))
  expect reports(assemble([login_base(), firewall(), shop] + rivals)) == [
    "login has rival replacements from off, rename",
    "login is narrowed to nothing by shop",
    "default and block disagree on [ip=tor], and no pack orders them",
  ]
}

test "a rule matches nothing once all its values are left out" {
  assembly = assemble([login_base(), narrowing("open", "login", when_not("path", ["account"]))])
  expect reports(assembly) == ["login is narrowed to nothing by open"]
  expect "{assembly.rows[0]}" == "login: path in [] -> challenge"
  expect answer(assembly, [("path", each("account", "shop"))]) == "allow"
}

test "a rule that's narrowed to nothing keeps its row" {
  assembly = assemble([login_base(), narrowing("ann", "login", when("path", ["shop"]))])
  expect "{assembly.rows[0]}" == "login: path in [] -> challenge"
  expect answer(assembly, [("path", each("account", "shop"))]) == "allow"
}

test "they're reported in the order of their rows, and stay in the plain list" {
  var site = narrowing("site", "block", when("ip", ["vpn"]))
  unordered = assemble([login_base(), firewall(), shut(), site])
  expect names(unordered) == "login default block"
  expect unordered.rules().map(rule => rule.name) == ["login", "default", "block"]
  expect reports(unordered)
    == ["login is narrowed to nothing by shut", "block is narrowed to nothing by site"]

  site.order("block", "login")
  ordered = assemble([login_base(), firewall(), shut(), site])
  expect names(ordered) == "block login default"
  expect ordered.rules().map(rule => rule.name) == ["block", "login", "default"]
  expect reports(ordered)
    == ["block is narrowed to nothing by site", "login is narrowed to nothing by shut"]
}

test "a narrowing that takes nothing away is in the history, and its pack is named too" {
  idle = narrowing("idle", "login", Condition.always())
  assembly = assemble([login_base(), idle])
  expect "{assembly.rows[0]}" == "login: path in [account] -> challenge"
  expect history(assembly, "login").has("idle narrowed it: always")
  expect assembly.problems.is_empty()
  expect reports(assemble([login_base(), idle, shut()]))
    == ["login is narrowed to nothing by idle, shut"]
}
