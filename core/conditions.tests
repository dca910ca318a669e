fn when(field: Str, values: [Text]) -> Condition { Condition.always().and_when(field, values) }

fn when_not(field: Str, values: [Text]) -> Condition {
  Condition.always().and_when_not(field, values)
}

test "each named field needs one of its values, and other fields are free" {
  condition = when("zone", ["eu", "uk"]).and_when("size", ["small"])
  expect condition.matches(Map.of_pairs([("zone", "uk"), ("size", "small"), ("gift", "yes")]))
  expect not condition.matches(Map.of_pairs([("zone", "us"), ("size", "small")]))
  expect not condition.matches(Map.of_pairs([("zone", "UK"), ("size", "small")]))
  expect not condition.matches(Map.of_pairs([("zone", "uk")]))
}

test "naming a field twice keeps the values that both lists allow" {
  expect when("zone", ["eu", "uk"]).and_when("zone", ["uk", "us"]) == when("zone", ["uk"])
}

test "an empty set allows nothing" {
  expect not when("zone", []).matches(Map.of_pairs([("zone", "")]))
  expect not when("zone", []).matches(Map())
}

test "the order of fields and values doesn't make conditions differ" {
  expect when("zone", ["eu", "uk"]).and_when("size", ["small"])
    == when("size", ["small"]).intersection(when("zone", ["uk", "eu", "uk"]))
}

test "a condition can be printed, or read field by field" {
  condition = when("zone", ["eu", "uk"]).and_when("size", ["small"])
  expect "{condition}" == "zone in [eu, uk] and size in [small]"
  expect "{Condition.always()}" == "always"
  expect condition.fields().get("zone") == Limit.one_of(Set<Text>.of(["eu", "uk"]))
}

test "values print without quotes, and still match as they were given" {
  city = when("city", ["a, b"])
  expect "{city}" == "city in [a, b]"
  expect city.matches(Map.of_pairs([("city", "a, b")]))
  expect not city.matches(Map.of_pairs([("city", "a")]))

  ip = when_not("ip", [""])
  expect "{ip}" == "ip not in []"
  expect ip.matches(Map()) and not ip.matches(Map.of_pairs([("ip", "")]))
}

test "two conditions share an input unless some field has no value that suits both" {
  eu = when("zone", ["uk", "eu"])
  expect eu.shared_input(when("size", ["small"]).and_when("zone", ["eu", "us"]))
    == Map<Text, Text>.of_pairs([("zone", "eu"), ("size", "small")])

  expect eu.shared_input(when("zone", ["us"])) is none
  expect eu.shared_input(when("size", [])) is none and when("size", []).shared_input(eu) is none
  expect Condition.always().shared_input(Condition.always()) == Input()
}

test "a field that leaves values out may have any other value, or none" {
  condition = when_not("zone", ["eu", ""])
  expect not condition.matches(Map.of_pairs([("zone", each("eu", ""))]))
  expect condition.matches(Map.of_pairs([("zone", each("us", "EU"))]))
  expect condition.matches(Map.of_pairs([("size", "eu")])) and condition.matches(Map())
}

test "two lists that are left out become one, where the field was first named" {
  condition = when_not("zone", ["uk", "eu", "uk"])
    .and_when("size", ["flat"])
    .and_when_not("zone", ["ch", "eu"])
  expect "{condition}" == "zone not in [uk, eu, ch] and size in [flat]"
}

test "values that are left out are taken from those that are allowed, in either order" {
  allowed: List<Text> = ["eu", "us", "ch", "uk"]
  condition = each(
    when("zone", allowed).and_when_not("size", ["flat"]).and_when_not("zone", ["no", "eu"]),
    when_not("zone", ["no", "eu"]).and_when_not("size", ["flat"]).and_when("zone", allowed),
  )
  expect "{condition}" == "zone in [us, ch, uk] and size not in [flat]"
  expect not condition.matches(Map())
}

test "leaving out no values changes nothing, not even the order of the fields" {
  expect when_not("zone", []) == Condition.always()
  expect "{when_not("zone", []).and_when("size", ["flat"]).and_when_not("zone", ["eu"])}"
    == "size in [flat] and zone not in [eu]"
}

test "a reader can tell the values that are left out from those that are allowed" {
  expect when_not("zone", ["eu"]).fields().get("zone") == Limit.none_of(Set<Text>.of(["eu"]))
  expect when_not("zone", ["eu"]) != when("zone", ["eu"])
}

test "a shared input has no value that either condition leaves out" {
  near = when("zone", ["uk", "eu"])
  not_uk = when_not("zone", ["uk"])
  eu = Map<Text, Text>.of_pairs([("zone", "eu")])
  expect near.shared_input(not_uk) == eu and not_uk.shared_input(near) == eu

  far = when_not("zone", ["eu", "ch", "uk"])
  expect near.shared_input(far) is none and far.shared_input(near) is none
  expect far.shared_input(each(not_uk, when_not("size", ["flat"]))) == Input()
}

// Few enough fields and values that they often meet.
type Digit = Int where 0 <= it <= 3
data Clause { field: Digit, values: List<Digit>, leaves_out: Bool }

test "narrowing by all at once prints the same as by each in turn" (clauses: List<Clause>) {
  conditions = clauses.map(clause => {
    values = clause.values.map(value => "{value}")
    if clause.leaves_out {
      when_not("{clause.field}", values)
    } else {
      when("{clause.field}", values)
    }
  })

  var in_turn = Condition.always()
  for condition in conditions { in_turn = in_turn.intersection(condition) }
  expect "{Condition.always().intersection_with_all(conditions)}" == "{in_turn}"
}
