// The list of problems as a whole. Each kind is tested with the calls that cause it.

import rulepacks { Pack, Unsettled, assemble, when }
import ./helpers {
  base_with, firewall, login_base, login_rivals, names, pack_with, plain_rule, preferring, reports,
  shut, zone_rule,
}

test "settled fails with every problem, and passes a list that has none" {
  expect names(assemble([base_with(["a"])]).settled()) == "a"

  assembly = assemble([pack_with("ann", plain_rule("x"), after: ["y", "z"])])
  expect assembly.settled() fails Unsettled { problems: assembly.problems }
  expect "{Unsettled { problems: assembly.problems }}"
    == "ann orders x against y, which no pack adds; ann orders x against z, which no pack adds"
}

test "the kinds of problem come in one order, whatever order they were declared in" {
  var site = preferring("site", "default", ["ghost"])
  site.disable("old")
  site.order("block", "gone")
  assembly = assemble([login_base(), firewall(), shut(), site] + login_rivals(), ranking: ["ghost"])
  expect names(assembly) == "login default block"
  expect reports(assembly) == [
    "the ranking names ghost, which isn't loaded",
    "site orders block against gone, which no pack adds",
    "site amends old, which no pack adds",
    "site prefers ghost for default, but ghost doesn't replace it",
    "login has rival replacements from lax, strict",
    "login is narrowed to nothing by shut",
    "default and block disagree on [ip=tor], and no pack orders them",
  ]
}

test "rivalries, and rules that are narrowed to nothing, follow the rows that the ranking moved" {
  var site = Pack<Text>("site")
  for name in ["a", "b"] {
    site.replace(zone_rule(name, ["eu"], "rail"))
    site.replace(zone_rule(name, ["eu"], "ship"))
  }

  for name in ["c", "d"] { site.narrow(name, when("zone", [])) }
  var ann = Pack<Text>("ann"), bob = Pack<Text>("bob")
  ann.add_list([zone_rule("a", ["eu"], "van"), plain_rule("c")])
  bob.add_list([zone_rule("b", ["eu"], "air"), plain_rule("d")])
  ann.order("d", "c")
  assembly = assemble([ann, bob, site], ranking: ["bob"])
  expect names(assembly) == "b a d c"
  expect reports(assembly) == [
    "b has rival replacements from site",
    "a has rival replacements from site",
    "d is narrowed to nothing by site",
    "c is narrowed to nothing by site",
  ]
}
