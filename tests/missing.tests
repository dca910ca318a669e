import rulepacks { Condition, Pack, assemble }
import ./helpers { base_with, names, ordering, pack_with, plain_rule, reports }

test "a missing anchor is reported, and the rule still goes in by its other anchors" {
  plugin = pack_with("ann", plain_rule("x"), before: ["gone"], after: ["a"])
  assembly = assemble([base_with(["a", "b"]), plugin])
  expect names(assembly) == "a x b"
  expect assembly.problems == [:missing_anchor("ann", "x", "gone")]
  expect reports(assembly) == ["ann orders x against gone, which no pack adds"]
}

test "an order between two missing rules reports both" {
  site = ordering("site", "x", "y")
  expect assemble([site]).problems
    == [:missing_anchor("site", "y", "x"), :missing_anchor("site", "x", "y")]
}

test "a missing rule can't be part of a loop" {
  assembly = assemble([pack_with("ann", plain_rule("x"), before: ["gone"], after: ["gone"])])
  expect assembly.problems == [:missing_anchor("ann", "x", "gone")]
}

test "an empty list declares nothing, so its anchors aren't missed" {
  var ann = Pack<Text>("ann")
  ann.add_list([], before: ["gone"], after: ["lost"])
  expect assemble([ann]).problems.is_empty()
}

test "amendments to a missing rule are reported once for each pack" {
  var ann = Pack<Text>("ann"), bob = Pack<Text>("bob")
  ann.narrow("gone", Condition.always())
  ann.disable("gone")
  bob.disable("gone")
  expect reports(assemble([bob, ann]))
    == ["ann amends gone, which no pack adds", "bob amends gone, which no pack adds"]
}
