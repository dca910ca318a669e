// Assembles large sets of packs in the shapes that cost the most, and checks each answer.

import rulepacks { Assembly, Pack, Rule, assemble, when, when_not }
import tasks
import ./timing { Runner }

const rule_count = 10_000

// The costliest shape takes about 4 s.
const limits = tasks.Limits { cpu: :total(40s), memory: 1 << 30 }

fn rule(n: Int) -> Rule<Int> {
  Rule("r{n}", when("method", ["get", "put"]).and_when("path", ["/{n}"]), n)
}

fn one_list() -> Pack<Int> {
  var pack = Pack<Int>("base")
  pack.add_list(List.filled_by(rule_count, n => rule(n)))
  pack
}

// Makes a pack for each number.
fn packs_by(declare: fn(edit Pack<Int>, Int)) -> List<Pack<Int>> {
  List.filled_by(rule_count, n => {
    var pack = Pack<Int>("p{n.zero_pad(6)}")
    declare(edit pack, n)
    pack
  })
}

fn is_descending(assembly: Assembly<Int>) -> Bool {
  assembly.rows.map(row => row.outcome) == List.filled_by(rule_count, n => rule_count - 1 - n)
}

// 200 plug-ins of 25 rules, of which 10 each overlap one rule of `one_list`.
fn plugins() -> List<Pack<Int>> {
  List.filled_by(200, p => {
    var pack = Pack<Int>("p{p.zero_pad(6)}")
    for i in 0..25 {
      n = p * 25 + i
      overlapped = if i < 10 { 2 * n } else { rule_count + n }
      pack.add(Rule("x{n}", rule(overlapped).condition, -1), before: ["r{rule_count - 1}"])
    }

    pack
  })
}

// The last pack is ranked highest.
fn in_reverse(packs: [Pack<Int>]) -> List<Text> { packs.map(pack => pack.name).reversed() }

fn main() -> u8 {
  var runner = Runner(limits)
  runner.check("one list", () => assemble([one_list()]).settled().rows.size == rule_count)

  runner.check("no orders", () => {
    assemble(packs_by((edit pack, n) => pack.add(rule(n)))).settled().rows.size == rule_count
  })

  runner.check("each anchored to the last", () => {
    is_descending(assemble(packs_by((edit pack, n) => pack.add(rule(n), before: ["r{n - 1}"]))))
  })

  runner.check("ordered against the draft", () => {
    is_descending(assemble(packs_by((edit pack, n) => {
      pack.add(rule(n))
      pack.order("r{n}", "r{n - 1}")
    })))
  })

  runner.check("one list before every rule of another", () => {
    var pack = Pack<Int>("plugin")
    rules = List.filled_by(rule_count, n => rule(rule_count + n))
    pack.add_list(rules, before: List.filled_by(rule_count, n => "r{n}"))
    assemble([one_list(), pack]).settled().rows[rule_count].name == "r0"
  })

  runner.check("every anchor missing", () => {
    var pack = Pack<Int>("base")
    pack.add(rule(0), before: List.filled_by(rule_count, n => "gone{n}"))
    assemble([pack]).problems.size == rule_count
  })

  runner.check("every rule anchored to a pack that isn't loaded", () => {
    gone = List.filled_by(20, n => "gone{n}")
    assemble(packs_by((edit pack, n) => pack.add(rule(n), before: gone))).problems.size
      == 20 * rule_count
  })

  runner.check("one rule replaced by all", () => {
    packs = packs_by((edit pack, _) => pack.replace(rule(0))) + [one_list()]
    assemble(packs).settled().rows[0].history.size == rule_count + 2
  })

  runner.check("one loop", () => {
    var pack = one_list()
    pack.order("r{rule_count - 1}", "r0")
    _ = assemble([pack]) catch :order_loop(steps) { return steps.size == rule_count }
    false
  })

  runner.check("a long blocklist that overlaps every rule", () => {
    var pack = Pack<Int>("firewall")
    pack.add(Rule("blocked", when("address", List.filled_by(500_000, n => "a{n}")), -1))
    assemble([one_list(), pack]).problems.size == rule_count
  })

  runner.check("a long list of exceptions that spares every other rule", () => {
    var pack = Pack<Int>("firewall")
    pack.add(Rule("blocked", when_not("path", List.filled_by(500_000, n => "/{2 * n}")), -1))
    assemble([one_list(), pack]).problems.size == rule_count / 2
  })

  runner.check("100,000 exceptions to a long blocklist", () => {
    var pack = Pack<Int>("firewall")
    addresses = List.filled_by(300_000, n => "a{n}")
    pack.add(Rule("blocked", when("address", addresses), -1))
    for address in addresses[..100_000] { pack.narrow("blocked", when_not("address", [address])) }
    assemble([pack]).settled().rows[0].condition == when("address", addresses[100_000..])
  })

  runner.check("1,000 rules that all overlap", () => {
    var pack = Pack<Int>("base")
    for n in 0..1000 { pack.add(Rule("r{n}", when("method", ["get"]), n)) }
    assemble([pack]).problems.size == 1000 * 999 / 2
  })

  runner.check("200 ranked plug-ins with 2,000 overlaps", () => {
    packs = [one_list()] + plugins()
    rows = assemble(packs, ranking: in_reverse(packs)).settled().rows
    rows.sum(row => row.history.count(event => event.is_from_ranking())) == 2 * 2000
  })

  runner.check("1,000 ranked rules that all overlap", () => {
    packs = packs_by((edit pack, n) => pack.add(Rule("r{n}", when("method", ["get"]), n)))[..1000]
    assemble(packs, ranking: in_reverse(packs)).settled().rows.map(row => row.outcome)
      == List.filled_by(1000, n => 999 - n)
  })

  runner.check("each rule's rivalry settled by a long ranking", () => {
    packs = [one_list()] + packs_by((edit pack, n) => {
      for other in [n, (n + 1) % rule_count] {
        pack.replace(Rule("r{other}", rule(other).condition, -n))
      }
    })

    assemble(packs, ranking: in_reverse(packs)).settled().rows[7].outcome == -7
  })

  runner.exit_code()
}
