import rulepacks { Pack, assemble, when }
import ./helpers {
  base_with, disabling, history, names, narrowing, outcome_for, pack_with, plain_rule, zone_rule,
}

fn base() -> Pack<Text> {
  var pack = Pack<Text>("base")
  pack.add_list([
    zone_rule("near", ["eu", "uk", "ch"], "van"),
    zone_rule("rest", ["eu", "uk", "ch", "us"], "air"),
  ])

  pack
}

test "every pack's narrowing applies, and none widens the rule" {
  bob = narrowing("bob", "near", when("zone", ["eu", "uk", "us"]))
  ann = narrowing("ann", "near", when("zone", ["eu", "ch", "us"]))
  assembly = assemble([base(), bob, ann])
  expect outcome_for(assembly, "eu") == "van"
  expect outcome_for(assembly, each("uk", "ch", "us")) == "air"
  expect history(assembly, "near") == [
    "base added it: zone in [eu, uk, ch] -> van",
    "ann narrowed it: zone in [eu, ch, us]",
    "bob narrowed it: zone in [eu, uk, us]",
    "base ordered it before rest",
  ]
}

test "a rule that's switched off keeps its row, and decides nothing" {
  assembly = assemble([base(), disabling("ann", "near"), disabling("bob", "near")])
  expect outcome_for(assembly, "eu") == "air"
  expect "{assembly.rows[0]}" == "near: off"
  expect history(assembly, "near")[1..3] == ["ann switched it off", "bob switched it off"]
  expect assembly.rules() == [zone_rule("rest", ["eu", "uk", "ch", "us"], "air")]
}

test "a rule that's switched off is still an anchor" {
  plugin = pack_with("ann", plain_rule("x"), before: ["b"])
  expect names(assemble([base_with(["a", "b", "c"]), plugin, disabling("bob", "b")])) == "a x b c"
}
