// Assembles packs in which two parts are very large, for each pair of parts, with a ranking and
// without. What's declared and what's reported both grow with the sum of the parts, so work that
// multiplies two of them, or one by itself, runs into the limits. It takes over a minute, so run it
// by hand, with `stet run slow/growth.stet`.

import rulepacks { Condition, Pack, Rule, assemble, when, when_not }
import tasks
import ../test/timing { Runner }

// What the packs can have many of.
table Part        | many: Size {
  listed_rules    | 3_000
  anchors         | 3_000
  missing_anchors | 100_000
  missing_targets | 100_000
  rival_packs     | 100_000
  replacements    | 100_000
  preferences     | 100_000
  narrowings      | 100_000
  exceptions      | 100_000
  values          | 300_000
  left_out_values | 300_000
  fields          | 100
}

// The costliest case takes under a second.
const limits = tasks.Limits { cpu: :total(10s), memory: 1 << 30 }

fn count(part: Part, large: [Part]) -> Size {
  if large.has(part) { part.many } else { 2 }
}

fn names(part: Part, large: [Part]) -> List<Text> {
  List.filled_by(count(part, large), n => "{part.name} {n}")
}

fn rule(name: Str, outcome: Int = 0) -> Rule<Int> { Rule(name, when("path", [name]), outcome) }

fn wide_condition(large: [Part]) -> Condition {
  var condition =
    when("address", names(:values, large)).and_when_not("path", names(:left_out_values, large))
  for field in names(:fields, large) { condition = condition.and_when(field, ["on"]) }
  condition
}

// The rule "wide" overlaps every other rule, and no pack orders it.
fn packs_with(large: [Part]) -> List<Pack<Int>> {
  anchors = names(:anchors, large)
  var base = Pack<Int>("base")
  base.add(Rule("wide", wide_condition(large), -1))
  base.add_list(anchors.map(name => rule(name)))

  var plugin = Pack<Int>("plugin")
  listed = names(:listed_rules, large).map(name => rule(name))
  plugin.add_list(listed, before: names(:missing_anchors, large) + anchors)
  for name in names(:missing_targets, large) { plugin.disable(name) }
  for _ in 0..count(:replacements, large) { plugin.replace(rule(anchors[0], 1)) }
  for name in names(:preferences, large) { plugin.prefer(anchors[0], name) }
  for _ in 0..count(:narrowings, large) { plugin.narrow("wide", when("method", ["get"])) }

  // By turns, these take one of wide's allowed values away, and add one to those it leaves out.
  for n in 0..count(:exceptions, large) {
    plugin.narrow("wide", when_not(if n % 2 == 1 { "address" } else { "path" }, ["values {n}"]))
  }

  var packs: List<Pack<Int>> = [base, plugin]
  for n, name in names(:rival_packs, large) {
    var rival = Pack<Int>(name)
    rival.replace(rule(anchors[0], n))
    packs.push(rival)
  }

  packs
}

fn is_assembled(large: [Part], is_ranked: Bool) -> Bool {
  packs = packs_with(large)
  ranking = if is_ranked { packs.map(pack => pack.name).reversed() } else { [] }
  assembly = assemble(packs, ranking)
  overlapped = count(:listed_rules, large) + count(:anchors, large)
  missing =
    count(:missing_anchors, large) + count(:missing_targets, large) + count(:preferences, large)

  // The ranking settles the rivalry, and puts the plug-in's rules before "wide".
  settled = if is_ranked { 1 + count(:listed_rules, large) } else { 0 }

  // The other row is "wide", and the other problem is the rivalry.
  assembly.rows.size == overlapped + 1
    and assembly.problems.size == overlapped + missing + 1 - settled
}

fn main() -> u8 {
  var runner = Runner(limits)
  for at, part in Part.all {
    for is_ranked in [false, true] {
      for other in Part.all[at + 1..] {
        large = [part, other]
        label = if is_ranked { "{large}, ranked" } else { "{large}" }
        runner.check(label, () => is_assembled(large, is_ranked))
      }
    }
  }

  runner.exit_code()
}
