import rulepacks { Condition, Pack, Rule, assemble, when }
import ./helpers {
  base_with, firewall, login_base, names, ordering, pack_with, parcel_to, reports, shut, zone_rule,
}

fn van() -> Rule<Text> { zone_rule("van", ["eu", "uk"], "by van") }
fn air() -> Rule<Text> { zone_rule("air", ["uk", "us"], "by air") }

test "unordered rules that disagree on an input are reported, with that input" {
  assembly = assemble([pack_with("ann", van()), pack_with("bob", air())])
  expect assembly.problems == [:unordered_overlap("van", "air", parcel_to("uk"))]
  expect reports(assembly) == ["van and air disagree on [zone=uk], and no pack orders them"]
}

test "conditions on different fields overlap" {
  small = Rule<Text>("small", when("size", ["small"]), "by post")
  expect reports(assemble([pack_with("ann", van()), pack_with("bob", small)]))
    == ["van and small disagree on [zone=eu, size=small], and no pack orders them"]
}

test "rules that agree, or share no input, aren't reported" {
  other = each(
    zone_rule("x", ["eu"], "by van"),
    zone_rule("x", ["us"], "by air"),
    zone_rule("x", [], "by air"),
  )
  expect assemble([pack_with("ann", van()), pack_with("bob", other)]).problems.is_empty()
}

test "one pack's rules are ordered by add_list, and not by separate adds" {
  var listed = Pack<Text>("ann"), separate = pack_with("ann", van())
  listed.add_list([van(), air()])
  separate.add(air())
  expect assemble([listed]).problems.is_empty() and assemble([separate]).problems.size == 1
}

test "a shared anchor doesn't order two rules" {
  packs = [
    base_with(["a"]),
    pack_with("ann", van(), before: ["a"]),
    pack_with("bob", air(), before: ["a"]),
  ]
  expect assemble(packs).problems == [:unordered_overlap("van", "air", parcel_to("uk"))]
}

test "a chain of orders settles an overlap, even through a rule that's switched off" {
  var base = base_with(["a", "b"])
  base.disable("a")
  base.disable("b")
  packs = [base, pack_with("ann", van(), after: ["b"]), pack_with("bob", air(), before: ["a"])]
  expect assemble(packs).problems.is_empty()
}

test "a chain of orders settles an overlap, even through a rule that's narrowed to nothing" {
  assembly = assemble([login_base(), firewall(), shut(), ordering("site", "block", "login")])
  expect names(assembly) == "block login default"
  expect reports(assembly) == ["login is narrowed to nothing by shut"]
}

test "a chain through a missing rule settles nothing" {
  packs = [pack_with("ann", van(), before: ["gone"]), pack_with("bob", air(), after: ["gone"])]
  expect assemble(packs).problems.has(:unordered_overlap("van", "air", parcel_to("uk")))
}

test "an overlap is reported even if an earlier rule hides it" {
  packs = [
    base_with(["a"]),
    pack_with("ann", van(), after: ["a"]),
    pack_with("bob", air(), after: ["a"]),
  ]
  expect assemble(packs).problems.size == 1
}

test "overlaps are between the rules as amended" {
  var site = Pack<Text>("site")
  match each(0..4) {
    0 => site.order("air", "van")
    1 => site.disable("air")
    2 => site.narrow("van", when("zone", ["eu"]))
    else => site.replace(zone_rule("air", ["uk"], "by van"))
  }

  expect assemble([pack_with("ann", van()), pack_with("bob", air()), site]).problems.is_empty()
}

test "a replacement can make an overlap" {
  var bob = pack_with("bob", zone_rule("air", ["us"], "by air"))
  bob.replace(air())
  expect assemble([pack_with("ann", van()), bob]).problems.size == 1
}

test "rules agree just if their outcomes are equal, so NaN doesn't even agree with itself" {
  var pack = Pack<F64>("base")
  for n, rate in [0.0, 0.0 / 0.0, -0.0, 0.0 / 0.0, 0.0] {
    pack.add(Rule("{n}", Condition.always(), rate))
  }

  pairs = assemble([pack]).problems.filter_map(problem => {
    if problem is :unordered_overlap(first, second, _) { some("{first}{second}") } else { none }
  })

  expect pairs == ["01", "03", "12", "13", "14", "23", "34"]
}
