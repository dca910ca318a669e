// A slow, plain model of a set of packs. It calls nothing in the package: it finds chains by
// closing the orders under transitivity, and overlaps by trying every input.

// The values that a field allows or leaves out. A field may be in several clauses.
pub data Clause { field: Text, values: List<Text>, leaves_out: Bool }
pub type Limits = List<Clause>
pub data Version { limits: Limits, outcome: Int }

pub type Deed =
  | add(versions: List<(Text, Version)>, before: List<Text>, after: List<Text>)
  | order(Text, Text)
  | replace(Text, Version)
  | prefer(Text, Text)
  | narrow(Text, Limits)
  | disable(Text)

// What a history says that a pack or the ranking did to a rule.
pub type Entry =
  | added(Version)
  | replaced(Version)
  | set_aside(Version)
  | preferred(Text)
  | narrowed(Limits)
  | disabled
  | ordered_before(Text)
  | ordered_after(Text)
  | decided_by(Text)
  | ranked_before(Text)
  | ranked_after(Text)

pub data World { deeds: List<(Text, Deed)>, ranking: List<Text> = [] }

// Conditions only name the values a, b and c, so these stand for all inputs.
pub fn all_inputs() -> List<Map<Text, Text>> {
  var inputs = List<Map<Text, Text>>()
  for x in ["a", "b", "c", "other", "absent"] {
    for y in ["a", "b", "c", "other", "absent"] {
      inputs.push(Map<Text, Text>.of_pairs([("x", x), ("y", y)]).filter((_, v) => v != "absent"))
    }
  }

  inputs
}

pub fn World.added(self) -> Map<Text, Version> {
  var added = Map<Text, Version>()
  for (_, deed) in @deeds {
    if deed is :add(versions, _, _) {
      for (name, version) in versions { added[name] = version }
    }
  }

  added
}

// Each declared order, as its pack, its first rule and its second.
pub fn World.orders(self) -> List<(Text, Text, Text)> {
  var orders = List<(Text, Text, Text)>()
  for (pack, deed) in @deeds {
    if deed is :order(first, second) { orders.push((pack, first, second)) }
    if deed is :add(versions, before, after) {
      for name in after { orders.push((pack, name, versions[0].0)) }
      for i in 1..versions.size { orders.push((pack, versions[i - 1].0, versions[i].0)) }
      for name in before { orders.push((pack, versions[versions.size - 1].0, name)) }
    }
  }

  orders
}

// Each pair of rules that a chain of orders leads between.
pub fn World.chains(self) -> Set<(Text, Text)> {
  names = @added().keys()
  var chains = Set<(Text, Text)>()
  for (_, a, b) in @orders() {
    if names.has(a) and names.has(b) { chains.add((a, b)) }
  }

  for via in names {
    for a in names {
      for b in names {
        if chains.has((a, via)) and chains.has((via, b)) { chains.add((a, b)) }
      }
    }
  }

  chains
}

pub fn World.has_loop(self) -> Bool { @chains().any(((a, b)) => a == b) }

fn World.with_orders(self, pairs: [(Text, Text)]) -> World {
  World { ..self, deeds: @deeds + pairs.map(((a, b)) => ("", Deed.order(a, b))) }
}

// The higher the rank, the smaller the number.
fn World.rank(self, rule: Str) -> Int {
  (adder, _) = @deeds.first_where(((_, deed)) => {
    deed is :add(versions, _, _) and versions.any(((name, _)) => name == rule)
  }) else panic("some pack adds this rule")

  @ranking.find(adder) else 99
}

// The pairs that the ranking would order but for loops, in the order that it takes them.
pub fn World.wanted_pairs(self) -> List<(Text, Text)> {
  names = @added().keys().sorted()
  chains = @chains()
  var pairs = List<(Text, Text)>()
  for rank in 0..@ranking.size {
    for higher in names.filter(name => @rank(name) == rank and @needs_a_field(name)) {
      for lower in names.filter(name => @rank(name) > rank) {
        if chains.has((higher, lower)) or chains.has((lower, higher)) { continue }
        if all_inputs().any(input => @disagree_on(higher, lower, input)) {
          pairs.push((higher, lower))
        }
      }
    }
  }

  pairs
}

pub fn World.ranked_pairs(self) -> List<(Text, Text)> {
  var pairs = List<(Text, Text)>()
  for (higher, lower) in @wanted_pairs() {
    if not @with_orders(pairs).chains().has((lower, higher)) { pairs.push((higher, lower)) }
  }

  pairs
}

// A rule that has no condition, or only leaves values out, matches the input with no fields.
fn World.needs_a_field(self, name: Str) -> Bool { @outcome(name, Map()) is none }

// The rules, in the order that NOTES.md gives. The world mustn't have a loop.
pub fn World.list(self) -> List<Text> {
  spots = @spots()
  var seen = Set<Text>(), wished = List<Text>()
  for name in rules_at(spots, :anywhere) + spots.keys() {
    wished.append(with_neighbors(name, spots, edit seen))
  }

  chains = @with_orders(@ranked_pairs()).chains()
  var list = List<Text>()
  while wished.find_where(name => not wished.any(other => chains.has((other, name)))) is some(at) {
    list.push(wished.remove(at))
  }

  list
}

type Spot = before(Text) | after(Text) | anywhere

// Where each rule's author would have it, by the packs' names and then as they were added.
fn World.spots(self) -> Map<Text, Spot> {
  added = @added()
  var spots = Map<Text, Spot>()
  for (_, deed) in @deeds.sorted_by(((pack, _)) => pack) {
    :add(versions, before, after) = deed else continue
    choices = before.filter(name => added.has(name)).map(name => Spot.before(name))
      + after.filter(name => added.has(name)).map(name => Spot.after(name))

    for (name, _) in versions { spots[name] = choices.first() else :anywhere }
  }

  spots
}

fn rules_at(spots: Map<Text, Spot>, spot: Spot) -> List<Text> {
  spots.keys().filter(name => spots[name] == spot)
}

// A rule, between those that go right before it and right after it.
fn with_neighbors(name: Text, spots: Map<Text, Spot>, edit seen: Set<Text>) -> List<Text> {
  if seen.has(name) { return [] }
  seen.add(name)
  rules_at(spots, :before(name)).flat_map(other => with_neighbors(other, spots, edit seen))
    + [name]
    + rules_at(spots, :after(name)).flat_map(other => with_neighbors(other, spots, edit seen))
}

// The replacements of a rule that are still in the running, with their packs.
pub fn World.replacements(self, name: Str) -> List<(Text, Version)> {
  if @decider(name) is some(pack) { @choices(name, pack) } else { @unranked_replacements(name) }
}

// The pack that the ranking lets decide, if that settles a rivalry.
fn World.decider(self, name: Str) -> Text? {
  if not differ(@unranked_replacements(name)) { return none }
  pack = try @ranking.first_where(ranked => not @choices(name, ranked).is_empty())
  if differ(@choices(name, pack)) { none } else { pack }
}

// The replacements that would stand if this pack decided.
fn World.choices(self, name: Str, pack: Str) -> List<(Text, Version)> {
  preferences = @deeds.filter(((author, deed)) => {
    deed is :prefer(target, other)
      and target == name
      and other != author
      and @is_replaced_by(name, other)
  })

  @all_replacements(name).filter(((author, _)) => {
    if preferences.is_empty() {
      author == pack
    } else {
      preferences.has((pack, :prefer(name, author)))
    }
  })
}

fn World.all_replacements(self, name: Str) -> List<(Text, Version)> {
  var all = List<(Text, Version)>()
  for (pack, deed) in @deeds {
    if deed is :replace(target, version) and target == name { all.push((pack, version)) }
  }

  all
}

fn World.unranked_replacements(self, name: Str) -> List<(Text, Version)> {
  all = @all_replacements(name)
  preferred = all.filter(((pack, _)) => {
    @deeds.any(((author, deed)) => author != pack and deed == :prefer(name, pack))
  })

  if preferred.is_empty() { all } else { preferred }
}

pub fn World.is_replaced_by(self, name: Str, pack: Str) -> Bool {
  @deeds.any(((author, deed)) => author == pack and deed is :replace(target, _) and target == name)
}

pub fn World.has_rivals(self, name: Str) -> Bool { differ(@replacements(name)) }

fn differ(all: [(Text, Version)]) -> Bool {
  all.any(((_, a)) => all.any(((_, b)) => a.outcome != b.outcome or allowed(a) != allowed(b)))
}

// For each field, whether its clauses pass an input without it, and one with each value.
fn allowed(version: Version) -> List<List<Bool>> {
  ["x", "y"].map(field => {
    clauses = version.limits.filter(clause => clause.field == field)
    values: List<Text> = ["a", "b", "c", "other"]
    [passes(clauses, Map())] + values.map(value => passes(clauses, Map.of_pairs([(field, value)])))
  })
}

// The outcome that a rule gives an input, or none if it doesn't match.
pub fn World.outcome(self, name: Str, input: Map<Text, Text>) -> Int? {
  replacements = @replacements(name)
  version = if replacements.is_empty() or @has_rivals(name) {
    @added()[name]
  } else {
    replacements[0].1
  }

  for (_, deed) in @deeds {
    if deed == :disable(name) { return none }
    if deed is :narrow(target, limits) and target == name and not passes(limits, input) {
      return none
    }
  }

  if passes(version.limits, input) { version.outcome } else { none }
}

// The packs that narrow a rule, if it would match some input without them and matches none.
pub fn World.narrowed_to_nothing_by(self, name: Str) -> List<Text>? {
  unnarrowed = World { ..self, deeds: @deeds.filter(((_, deed)) => deed is not :narrow(_, _)) }
  if @can_match(name) or not unnarrowed.can_match(name) { return none }
  narrowings = @deeds.filter(((_, deed)) => deed is :narrow(target, _) and target == name)
  Set.of(narrowings.map(((pack, _)) => pack)).keys().sorted()
}

fn World.can_match(self, name: Str) -> Bool {
  all_inputs().any(input => @outcome(name, input) is not none)
}

fn passes(limits: Limits, input: Map<Text, Text>) -> Bool {
  limits.all(clause => {
    is_listed = clause.values.any(value => input.get(clause.field) == value)
    if clause.leaves_out { not is_listed } else { is_listed }
  })
}

pub fn World.disagree_on(self, a: Str, b: Str, input: Map<Text, Text>) -> Bool {
  @outcome(a, input) is some(first) and @outcome(b, input) is some(second) and first != second
}

// Each amendment, as its pack and its rule.
pub fn World.amendments(self) -> List<(Text, Text)> {
  @deeds.filter_map(((pack, deed)) => match deed {
    :replace(name, _) | :prefer(name, _) | :narrow(name, _) | :disable(name) => some((pack, name))
    :add(_, _, _) | :order(_, _) => none
  })
}

// All that was done to a rule, and by which pack. Each of the packs' four parts goes by their
// names. `ranked` is the world's ranked pairs, which are slow to find.
pub fn World.history(self, name: Str, ranked: [(Text, Text)]) -> List<(Text, Entry)> {
  by_pack = World { deeds: @deeds.sorted_by(((pack, _)) => pack) }
  var adding = List<(Text, Entry)>(), replacing = List<(Text, Entry)>()
  var limiting = List<(Text, Entry)>(), ordering = List<(Text, Entry)>()
  for (pack, deed) in by_pack.deeds {
    match deed {
      :add(versions, _, _) if versions.any(((added, _)) => added == name) =>
        adding.push((pack, :added(@added()[name])))
      :replace(target, version) if target == name => {
        applies = @replacements(name).has((pack, version)) and not @has_rivals(name)
        replacing.push((pack, if applies { :replaced(version) } else { :set_aside(version) }))
      }
      :prefer(target, other) if target == name => replacing.push((pack, :preferred(other)))
      :narrow(target, limits) if target == name => limiting.push((pack, :narrowed(limits)))
      :disable(target) if target == name => limiting.push((pack, :disabled))
      else => {}
    }
  }

  for (pack, first, second) in by_pack.orders() {
    if first == name { ordering.push((pack, :ordered_before(second))) }
    if second == name { ordering.push((pack, :ordered_after(first))) }
  }

  var ranking = List<(Text, Entry)>()
  if @decider(name) is some(pack) { ranking.push(("", :decided_by(pack))) }
  for (higher, lower) in ranked {
    if higher == name { ranking.push(("", :ranked_before(lower))) }
    if lower == name { ranking.push(("", :ranked_after(higher))) }
  }

  adding + replacing + limiting + ordering + ranking
}
