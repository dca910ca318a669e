// Compares the package with the model, on small random sets of packs.

import random { Rng }
import rulepacks { Assembly, Change, Condition, Event, Order, Pack, Problem, Rule, assemble }
import ./model { Clause, Deed, Entry, Limits, Version, World, all_inputs }

// The names look alike, so that only an exact comparison tells them apart.
const pack_names: List<Text> = ["p", "pq", "P", "q"]
const rule_names: List<Text> = ["k", "kl", "l", "lk", "K", "k ", "", "é"]

test "random packs assemble as the model says" (seed: u32) { _ = check_unranked(seed) }

test "random packs with a ranking assemble as the model says" (seed: u32) { _ = check_ranked(seed) }

test "the random packs reach every kind of result" {
  set_time_limit(120s)
  var seen = Map<Text, Int>()
  for seed in 0..400 {
    for kind in check_unranked(u32(seed)) { seen.increment(kind) }
  }

  kinds = [
    "loop",
    "list",
    "anchor",
    "target",
    "replacement",
    "rivals",
    "overlap",
    "agreement",
    "preference",
    "narrowed to nothing",
  ]

  for kind in kinds { expect (seen.get(kind) else 0) >= 20 }
}

test "the random rankings reach every kind of result" {
  set_time_limit(120s)
  var seen = Map<Text, Int>()
  for seed in 0..600 {
    for kind in check_ranked(u32(seed)) { seen.increment(kind) }
  }

  for kind in ["loop", "pack", "rivals", "overlap", "decision", "ranked", "passed over"] {
    expect (seen.get(kind) else 0) >= 20
  }
}

test "a pack's preference for itself changes no row and no rivalry" (seed: u32) {
  var rng = random.new(seed)
  modest = random_world(edit rng).deeds
    .filter(((pack, deed)) => { not (deed is :prefer(_, other) and other == pack) })

  var vain = copy modest
  for pack in pack_names {
    for name in rule_names {
      if rng.below(2) == 0 {
        vain.insert(rng.below(vain.size + 1), (pack, :prefer(name, pack)))
      }
    }
  }

  for ranking in [List<Text>(), random_ranking(edit rng)] {
    expect rulings(World { deeds: vain, ranking }) == rulings(World { deeds: modest, ranking })
  }
}

// The rows, the replacements that apply and the rivals that are reported.
fn rulings(world: World) -> Text {
  assembly = assemble(packs_of(world), world.ranking) catch failure { return "{failure}" }
  applied = assembly.rows.map(row => row.history.filter(event => event.change is :replaced(_, _)))
  rivals = assembly.problems.filter(problem => problem is :rival_replacements(_, _))
  "{assembly.rows} {applied} {rivals}"
}

fn check_unranked(seed: u32) -> Set<Text> {
  var rng = random.new(seed)
  world = random_world(edit rng)
  check_world(world, edit rng)
}

fn check_ranked(seed: u32) -> Set<Text> {
  var rng = random.new(seed)
  var world = if rng.below(2) == 0 { random_world(edit rng) } else { crowded_world(edit rng) }
  world.ranking = random_ranking(edit rng)
  check_world(world, edit rng)
}

// Returns the kinds of result that it met.
fn check_world(world: World, edit rng: Rng) -> Set<Text> {
  packs = packs_of(world)
  var shuffled = copy packs
  rng.shuffle(edit shuffled)
  expect printed(shuffled, world.ranking) == printed(packs, world.ranking)

  assembly = assemble(shuffled, world.ranking) catch :order_loop(steps) {
    check_loop(world, steps)
    return Set<Text>.of(["loop"])
  }

  check_rows(world, assembly)
  check_histories(world, assembly)
  check_problems(world, assembly)
  kinds_in(world, assembly)
}

fn kinds_in(world: World, assembly: Assembly<Int>) -> Set<Text> {
  var kinds = Set.of(assembly.problems.map(problem => kind_of(problem)) + ["list"])
  for row in assembly.rows {
    applied = row.history.filter(event => event.change is :replaced(_, _))
    has_set_aside = row.history.any(event => event.change is :replacement_set_aside(_, _))
    if applied.any(event => event.pack != applied[0].pack) { kinds.add("agreement") }
    if has_set_aside and not applied.is_empty() { kinds.add("preference") }
    if row.history.any(event => event.change is :decided_by(_)) { kinds.add("decision") }
  }

  ranked = world.ranked_pairs()
  if not ranked.is_empty() { kinds.add("ranked") }
  if ranked != world.wanted_pairs() { kinds.add("passed over") }
  kinds
}

fn kind_of(problem: Problem) -> Text {
  match problem {
    :missing_pack(_) => "pack"
    :missing_anchor(_, _, _) => "anchor"
    :missing_target(_, _) => "target"
    :missing_replacement(_, _, _) => "replacement"
    :rival_replacements(_, _) => "rivals"
    :narrowed_to_nothing(_, _) => "narrowed to nothing"
    :unordered_overlap(_, _, _) => "overlap"
  }
}

// Everything that a caller can see, including the order of fields and values.
fn printed(packs: [Pack<Int>], ranking: [Text]) -> Text {
  assembly = assemble(packs, ranking) catch failure { return "{failure}" }
  "{assembly.rows.map(row => "{row} {row.history}")} {assembly.problems}"
}

fn check_loop(world: World, steps: [Order]) {
  expect not steps.is_empty()
  for i, step in steps {
    expect world.orders().has((step.pack, step.first, step.second))
    expect world.added().has(step.first) and step.second == steps[(i + 1) % steps.size].first
  }
}

fn check_rows(world: World, assembly: Assembly<Int>) {
  names = assembly.rows.map(row => row.name)
  expect names.sorted() == world.added().keys().sorted()
  for (a, b) in world.chains() { expect (names.find(a) else 99) < (names.find(b) else -1) }
  expect names == world.list()
  for name in rule_names {
    expect assembly.row(name)?.name == if world.added().has(name) { some(name) } else { none }
  }

  for input in all_inputs() {
    outcomes = names.map(name => world.outcome(name, input))
    expect assembly.rows.map(row => if row.matches(input) { some(row.outcome) } else { none })
      == outcomes

    expected = outcomes.filter_map(outcome => outcome).first()
    expect assembly.first_match(input)?.outcome == expected
    expect assembly.rules().first_where(rule => rule.condition.matches(input))?.outcome == expected
  }
}

fn check_histories(world: World, assembly: Assembly<Int>) {
  ranked = world.ranked_pairs()
  for row in assembly.rows {
    expect row.history == world.history(row.name, ranked)
      .map(((pack, entry)) => Event { pack, change: change_of(entry) })
  }
}

fn change_of(entry: Entry) -> Change<Int> {
  match entry {
    :added(version) => :added(condition_of(version.limits), version.outcome)
    :replaced(version) => :replaced(condition_of(version.limits), version.outcome)
    :set_aside(version) => :replacement_set_aside(condition_of(version.limits), version.outcome)
    :preferred(pack) => :preferred(pack)
    :narrowed(limits) => :narrowed(condition_of(limits))
    :disabled => :disabled
    :ordered_before(other) => :ordered_before(other)
    :ordered_after(other) => :ordered_after(other)
    :decided_by(pack) => :decided_by(pack)
    :ranked_before(other) => :ranked_before(other)
    :ranked_after(other) => :ranked_after(other)
  }
}

fn check_problems(world: World, assembly: Assembly<Int>) {
  added = world.added()
  var expected = List<Problem>()
  for name in world.ranking {
    if not pack_names.has(name) { expected.push(:missing_pack(name)) }
  }

  for (pack, a, b) in world.orders() {
    if not added.has(a) { expected.push_unique(:missing_anchor(pack, b, a)) }
    if not added.has(b) { expected.push_unique(:missing_anchor(pack, a, b)) }
  }

  for (pack, name) in world.amendments() {
    if not added.has(name) { expected.push_unique(:missing_target(pack, name)) }
  }

  for (pack, deed) in world.deeds {
    if deed is :prefer(name, other) and added.has(name) and not world.is_replaced_by(name, other) {
      expected.push_unique(:missing_replacement(pack, name, other))
    }
  }

  for name in added.keys().filter(name => world.has_rivals(name)) {
    packs = Set.of(world.replacements(name).map(((pack, _)) => pack)).keys().sorted()
    expected.push(:rival_replacements(name, packs))
  }

  for name in added.keys() {
    if world.narrowed_to_nothing_by(name) is some(packs) {
      expected.push(:narrowed_to_nothing(name, packs))
    }
  }

  expect expected.all(problem => assembly.problems.has(problem))

  var reported = List<(Text, Text)>()
  for problem in assembly.problems {
    if problem is :unordered_overlap(a, b, example) {
      expect world.disagree_on(a, b, example)
      reported.push((a, b))
    }
  }

  expect assembly.problems.size == expected.size + reported.size
  expect reported == overlaps_in(world, assembly.rows.map(row => row.name))
}

fn overlaps_in(world: World, names: [Text]) -> List<(Text, Text)> {
  ordered = world.chains().union(Set.of(world.ranked_pairs()))
  inputs = all_inputs()
  var pairs = List<(Text, Text)>()
  for i, a in names {
    for b in names[i + 1..] {
      if not ordered.has((a, b)) and inputs.any(input => world.disagree_on(a, b, input)) {
        pairs.push((a, b))
      }
    }
  }

  pairs
}

fn packs_of(world: World) -> List<Pack<Int>> {
  pack_names.map(name => {
    var pack = Pack<Int>(name)
    for (author, deed) in world.deeds {
      if author == name { declare(edit pack, deed) }
    }

    pack
  })
}

fn declare(edit pack: Pack<Int>, deed: Deed) {
  match deed {
    :add([(name, version)], before, after) => pack.add(rule_of(name, version), before, after)
    :add(versions, before, after) =>
      pack.add_list(versions.map(((name, version)) => rule_of(name, version)), before, after)
    :order(first, second) => pack.order(first, second)
    :replace(name, version) => pack.replace(rule_of(name, version))
    :prefer(name, other) => pack.prefer(name, other)
    :narrow(name, limits) => pack.narrow(name, condition_of(limits))
    :disable(name) => pack.disable(name)
  }
}

fn rule_of(name: Str, version: Version) -> Rule<Int> {
  Rule(name, condition_of(version.limits), version.outcome)
}

fn condition_of(limits: Limits) -> Condition {
  var condition = Condition.always()
  for Clause { field, values, leaves_out } in limits {
    condition = if leaves_out {
      condition.and_when_not(field, values)
    } else {
      condition.and_when(field, values)
    }
  }

  condition
}

// No name is added twice, since that fails at once. tests/adding.tests has those cases.
fn random_world(edit rng: Rng) -> World {
  var unused = copy rule_names, deeds = List<(Text, Deed)>()
  rng.shuffle(edit unused)

  // Left to chance, nearly every large world would loop, and have no list to check.
  may_loop = rng.below(4) == 0
  for _ in 0..rng.below(24) {
    // Half of the amendments go to one rule, so that they often meet.
    target = if rng.below(2) == 0 { rule_names[0] } else { pick(edit rng, rule_names) }
    deed: Deed = match rng.below(10) {
      0..=3 if not unused.is_empty() => {
        names = unused.split_off(max(unused.size - 1 - rng.below(3), 0))
        versions = names.map(name => (name, random_version(edit rng)))
        :add(versions, random_anchors(edit rng), random_anchors(edit rng))
      }
      4 => :order(pick(edit rng, rule_names), pick(edit rng, rule_names))
      5 => :prefer(target, pick(edit rng, pack_names + ["not loaded"]))
      6 => :narrow(target, random_limits(edit rng))
      7 => :disable(target)
      else => :replace(target, random_version(edit rng))
    }

    deeds.push((pick(edit rng, pack_names), deed))
    if not may_loop and (World { deeds }).has_loop() { _ = deeds.pop() }
  }

  for name in rule_names {
    if rng.below(3) == 0 { deeds.append(random_contest(edit rng, name)) }

    // It often takes several narrowings to leave a rule matching nothing.
    while rng.below(4) == 0 {
      deeds.push((pick(edit rng, pack_names), :narrow(name, random_limits(edit rng))))
    }
  }

  World { deeds }
}

// Rules that mostly overlap, with enough orders among them that a ranking often meets a loop.
fn crowded_world(edit rng: Rng) -> World {
  var deeds = List<(Text, Deed)>()
  for name in rule_names {
    var version = random_version(edit rng)
    if rng.below(4) > 0 {
      // Both kinds of clause pass the value a.
      clause = random_clause(edit rng)
      version.limits = [
        Clause { ..clause, values: if clause.leaves_out { ["b"] } else { ["a", "b"] } },
      ]

      // Only a rule that lists allowed values can be ranked first, and so meet a loop.
      if rng.below(2) == 0 {
        version.limits.push(Clause { ..random_clause(edit rng), values: ["a"], leaves_out: false })
      }
    }

    deeds.push((pick(edit rng, pack_names), :add([(name, version)], [], [])))
  }

  for _ in 0..rng.below(8) {
    order = Deed.order(pick(edit rng, rule_names), pick(edit rng, rule_names))
    deeds.push((pick(edit rng, pack_names), order))
    if (World { deeds }).has_loop() { _ = deeds.pop() }
  }

  World { deeds }
}

// No name is ranked twice, since that fails at once. tests/ranking.tests has those cases.
fn random_ranking(edit rng: Rng) -> List<Text> {
  var names = pack_names + ["not loaded"]
  rng.shuffle(edit names)
  names.truncate(1 + rng.below(names.size))
  names
}

// Packs choose between two versions of one rule, since versions that are drawn apart seldom agree.
fn random_contest(edit rng: Rng, target: Str) -> List<(Text, Deed)> {
  versions = [random_version(edit rng), random_version(edit rng)]
  List.filled_by(2 + rng.below(4), _ => {
    deed: Deed = if rng.below(3) == 0 {
      :prefer(target, pick(edit rng, pack_names))
    } else {
      :replace(target, versions[rng.below(2)])
    }

    (pick(edit rng, pack_names), deed)
  })
}

fn random_anchors(edit rng: Rng) -> List<Text> {
  one_in = if rng.below(4) == 0 { 3 } else { 20 }
  var anchors = rule_names.filter(_ => rng.below(one_in) == 0)
  rng.shuffle(edit anchors)
  anchors
}

fn random_version(edit rng: Rng) -> Version {
  Version { limits: random_limits(edit rng), outcome: rng.below(3) }
}

fn random_limits(edit rng: Rng) -> Limits {
  List.filled_by(rng.below(3), _ => random_clause(edit rng))
}

fn random_clause(edit rng: Rng) -> Clause {
  var values: List<Text> = ["a", "b", "c"]
  rng.shuffle(edit values)
  values.retain(_ => rng.below(3) > 0)
  Clause { field: pick(edit rng, ["x", "y"]), values, leaves_out: rng.below(3) == 0 }
}

fn pick(edit rng: Rng, choices: [Text]) -> Text { choices[rng.below(choices.size)] }
