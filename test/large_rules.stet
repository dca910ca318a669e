// Assembles 10,000 unordered rules that are each large, and checks each answer.

import rulepacks { Condition, Pack, Rule, assemble, when, when_not }
import tasks
import ./timing { Runner }

const rule_count = 10_000

// Each set has to take under 10 s. The costliest takes under 3 s.
const limits = tasks.Limits { cpu: :total(10s), memory: 2 << 30 }

fn base_with<Outcome: Owned>(rule: fn(Int) -> Rule<Outcome>) -> Pack<Outcome> {
  var pack = Pack<Outcome>("base")
  for i in 0..rule_count { pack.add(rule(i)) }
  pack
}

fn is_settled<Outcome: Owned + Copy + Equal>(rule: fn(Int) -> Rule<Outcome>) -> Bool {
  assembly = assemble([base_with(rule)])
  assembly.rows.size == rule_count and assembly.problems.is_empty()
}

fn permissions() -> Set<Text> { Set.of(List.filled_by(100, j => "permission {j}")) }

fn settings(plan: Int) -> Map<Text, Text> {
  var settings = Map<Text, Text>()
  for j in 0..50 { settings["setting {j}"] = "on" }
  settings["plan"] = "plan {plan}"
  settings
}

fn with_own_addresses(i: Int) -> Rule<Int> {
  Rule("r{i}", when("ip", List.filled_by(100, j => "{i}.{j}")), i)
}

fn office() -> List<Text> { List.filled_by(250, j => "o{j}") }

fn main() -> u8 {
  var runner = Runner(limits)
  runner.check("tenants with the same permissions", () => {
    is_settled(i => Rule("t{i}", when("tenant", ["{i}"]), permissions()))
  })

  runner.check("tenants with nearly the same settings", () => {
    is_settled(i => Rule("t{i}", when("tenant", ["{i}"]), settings(i % 3)))
  })

  runner.check("users and groups that overlap, with the same permissions", () => {
    is_settled(
      i => Rule("r{i}", when(if i < 5000 { "user" } else { "group" }, ["{i}"]), permissions())
    )
  })

  runner.check("100 addresses each", () => is_settled(i => with_own_addresses(i)))

  runner.check("100 addresses each, and a rule that overlaps two", () => {
    var other = Pack<Int>("other")
    other.add(Rule("extra", when("ip", ["7.99", "9000.0"]), -1))
    assembly = assemble([base_with(i => with_own_addresses(i)), other])
    assembly.rows.size == rule_count + 1
      and assembly.problems.map(problem => "{problem}") == [
        "r7 and extra disagree on [ip=7.99], and no pack orders them",
        "r9000 and extra disagree on [ip=9000.0], and no pack orders them",
      ]
  })

  runner.check("in the office or out of it, and then a path", () => is_settled(n => {
    i = n / 2
    if n % 2 == 0 {
      Rule("in{i}", when("ip", office()).and_when("path", ["/{i}"]), 0)
    } else {
      Rule("out{i}", when_not("ip", office()).and_when("path", ["/{i}"]), 1)
    }
  }))

  runner.check("20 shared fields, and then a path", () => is_settled(i => {
    var condition = Condition.always()
    for k in 0..20 { condition = condition.and_when("f{k}", ["v"]) }
    Rule("r{i}", condition.and_when("path", ["/{i}"]), i)
  }))

  runner.check("in the office, overlapping and agreeing", () => {
    is_settled(i => Rule("r{i}", when("ip", office()).and_when("f{i % 100}", ["{i}"]), 0))
  })

  runner.exit_code()
}
