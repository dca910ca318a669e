// Assembles 10,000 unordered rules with large outcomes, for each way that rules can avoid a clash
// and each way that a condition can be large. So it runs into the limits if two rules are compared
// in full when there's nothing to report. One more rule clashes with some of them, and each of
// those has to be reported. It takes about a minute, so run it by hand, with
// `stet run slow/large_rule_mixes.stet`.

import rulepacks { Condition, Pack, Problem, Rule, assemble, when, when_not }
import tasks
import ../test/timing { Runner }

const rule_count = 10_000

// The costliest case takes about 4 s.
const limits = tasks.Limits { cpu: :total(15s), memory: 4 << 30 }

// Why two of the rules don't clash. Where only the odd and the even ones are kept apart, each of
// those halves has one outcome.
type Peace =
  | own_value
  | own_list
  | two_lists
  | allowed_or_left_out
  | no_field_alone
  | half_match_nothing
  | same_outcome

// What every condition starts with. It keeps no two rules apart.
type Bulk = nothing | allowed_values | left_out_values | fields

type Settings = Map<Text, Int>

fn values(prefix: Str) -> List<Text> { List.filled_by(100, n => "{prefix} {n}") }

// The value of its own makes each rule's list different.
fn bulk_of(bulk: Bulk, n: Int) -> Condition {
  match bulk {
    :nothing => Condition.always()
    :allowed_values => when("agent", ["own {n}"] + values("agent"))
    :left_out_values => when_not("agent", values("agent") + ["own {n}"])
    :fields => {
      var condition = Condition.always()
      for field in values("field")[..30] { condition = condition.and_when(field, ["on"]) }
      condition
    }
  }
}

fn limits_of(peace: Peace, n: Int) -> Condition {
  is_even = n % 2 == 0
  match peace {
    :own_value => when("ip", ["{n}"])
    :own_list => when("ip", values("{n}"))
    :two_lists => when("ip", values(if is_even { "even" } else { "odd" }) + ["{n}"])
    :allowed_or_left_out => if is_even {
      when("ip", values("office"))
    } else {
      when_not("ip", values("office") + ["{n}"])
    }
    :no_field_alone => {
      var condition = Condition.always()
      for bit in 0..14 {
        condition = condition.and_when("bit {bit}", ["{(n >> bit) % 2}"])
      }

      condition
    }
    :half_match_nothing => if is_even { Condition.always() } else { when("ip", []) }
    :same_outcome => when("field {n}", ["on"])
  }
}

// Outcomes only differ in their last entry.
fn settings(plan: Int) -> Settings {
  Map.of_pairs(values("setting").map(name => (name, 1)) + [("plan", plan)])
}

fn rule(peace: Peace, bulk: Bulk, n: Int) -> Rule<Settings> {
  plan = match peace {
    :own_value | :own_list | :no_field_alone => n
    :two_lists | :allowed_or_left_out | :half_match_nothing => n % 2
    :same_outcome => 0
  }

  Rule("r{n}", bulk_of(bulk, n).intersection(limits_of(peace, n)), settings(plan))
}

fn is_assembled(peace: Peace, bulk: Bulk) -> Bool {
  extra = Rule<Settings>("extra", limits_of(peace, 5000), settings(-1))
  var base = Pack<Settings>("base"), expected = List<Problem>()
  for n in 0..rule_count {
    added = rule(peace, bulk, n)
    if added.condition.shared_input(extra.condition) is some(input) {
      expected.push(:unordered_overlap(added.name, extra.name, input))
    }

    base.add(added)
  }

  base.add(extra)
  not expected.is_empty() and assemble([base]).problems == expected
}

fn main() -> u8 {
  var runner = Runner(limits)
  for peace in Peace.all {
    for bulk in Bulk.all {
      runner.check("{peace.name}, {bulk.name}", () => is_assembled(peace, bulk))
    }
  }

  runner.exit_code()
}
