fn when(field: Str, values: [Text]) -> Condition { Condition.always().and_when(field, values) }

test "each named field needs one of its values, and other fields are free" {
  condition = when("zone", ["eu", "uk"]).and_when("size", ["small"])
  expect condition.matches(Map.of_pairs([("zone", "uk"), ("size", "small"), ("gift", "yes")]))
  expect not condition.matches(Map.of_pairs([("zone", "us"), ("size", "small")]))
  expect not condition.matches(Map.of_pairs([("zone", "UK"), ("size", "small")]))
  expect not condition.matches(Map.of_pairs([("zone", "uk")]))
}

test "naming a field twice keeps the values that both lists allow" {
  expect when("zone", ["eu", "uk"]).and_when("zone", ["uk", "us"]) == when("zone", ["uk"])
}

test "an empty set allows nothing" {
  expect not when("zone", []).matches(Map.of_pairs([("zone", "")]))
  expect not when("zone", []).matches(Map())
}

test "the order of fields and values doesn't make conditions differ" {
  expect when("zone", ["eu", "uk"]).and_when("size", ["small"])
    == when("size", ["small"]).intersection(when("zone", ["uk", "eu", "uk"]))
}

test "a condition can be printed, or read field by field" {
  condition = when("zone", ["eu", "uk"]).and_when("size", ["small"])
  expect "{condition}" == "zone in [eu, uk] and size in [small]"
  expect "{Condition.always()}" == "always"
  expect condition.fields().get("zone") == Set<Text>.of(["eu", "uk"])
}

test "two conditions share an input unless some field has no value that suits both" {
  eu = when("zone", ["uk", "eu"])
  expect eu.shared_input(when("size", ["small"]).and_when("zone", ["eu", "us"]))
    == Map<Text, Text>.of_pairs([("zone", "eu"), ("size", "small")])

  expect eu.shared_input(when("zone", ["us"])) is none
  expect eu.shared_input(when("size", [])) is none and when("size", []).shared_input(eu) is none
  expect Condition.always().shared_input(Condition.always()) == Input()
}
