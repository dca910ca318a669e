import random
import rulepacks { Condition, Pack, Rule, assemble }
import ./helpers {
  base_with, failure_of, history, login_base, names, ordering, outcome_for, pack_with, parcel_to,
  plain_rule, zone_rule,
}

test "no packs make an empty list, which decides nothing" {
  assembly = assemble(List<Pack<Text>>())
  expect assembly.rows.is_empty() and outcome_for(assembly, "eu") is none
}

test "the first row that matches decides" {
  var base = Pack<Text>("base")
  base.add(zone_rule("near", ["eu"], "van"))
  base.add(zone_rule("far", ["eu", "us"], "air"))
  assembly = assemble([base])
  expect outcome_for(assembly, "eu") == "van" and outcome_for(assembly, "us") == "air"
  expect outcome_for(assembly, "moon") is none
  expect "{assembly.rows[1]}" == "far: zone in [eu, us] -> air"
  expect history(assembly, "near") == ["base added it: zone in [eu] -> van"]
  expect assembly.row("other") is none
}

test "a row is only found by its exact name" {
  assembly = assemble([base_with(["nearby", "Near", "linear", "ne", "near"])])
  expect assembly.row("near")?.name == "near"
  expect assembly.row(each("nea", "ear", "NEAR", "near ", "")) is none
}

test "packs are taken in order of name, however they were loaded" {
  ann = pack_with("ann", plain_rule("z"))
  bob = pack_with("bob", plain_rule("a"))
  expect names(assemble([ann, bob])) == "z a" and names(assemble([bob, ann])) == "z a"
}

test "two packs can't share a name" {
  expect assemble([Pack<Text>("x"), Pack<Text>("y"), Pack<Text>("x")]) fails :duplicate_pack("x")
}

test "two rules can't share a name, in two packs or in one" {
  var bob = pack_with("bob", plain_rule("r"))
  expect assemble([bob, pack_with("ann", plain_rule("r"))]) fails :duplicate_rule("r", "ann", "bob")
  bob.add(plain_rule("r"))
  expect assemble([bob]) fails :duplicate_rule("r", "bob", "bob")
}

test "of several names that are used twice, the same one is given however the packs are loaded" (
  seed: u32,
) {
  var rng = random.new(seed)
  var packs: List<Pack<Text>> = [
    pack_with("ann", plain_rule("s")),
    pack_with("bob", plain_rule("s")),
    pack_with("cat", plain_rule("r")),
    pack_with("dan", plain_rule("r")),
  ]

  rng.shuffle(edit packs)
  expect assemble(packs) fails :duplicate_rule("s", "ann", "bob")

  packs.append([Pack("dan"), Pack("cat")])
  rng.shuffle(edit packs)
  expect assemble(packs) fails :duplicate_pack("cat")
}

test "a shared pack name fails ahead of a shared rule name, and that ahead of a loop" {
  var packs: List<Pack<Text>> = [login_base(), ordering("site", "default", "login")]
  expect failure_of(packs)
    == "the order loops: base puts login before default, site puts default before login"

  packs.push(pack_with("copy", plain_rule("login")))
  expect failure_of(packs) == "login is added by base, and again by copy"

  packs.push(Pack("site"))
  expect failure_of(packs) == "two packs are named site"
}

type Verdict = allow | charge(Int)

test "an outcome can be of the caller's own type" {
  var pack = Pack<Verdict>("base")
  pack.add(Rule("toll", Condition.always(), :charge(5)))
  expect assemble([pack]).first_match(parcel_to("eu"))?.outcome == :charge(5)
}
