// A pack only records what its author declared. Nothing is looked up until assembly, so a pack can
// name the rules of packs that it has never seen.

import ./conditions { Condition }
import ./terms/order_terms { declares }
import ./terms/pack_terms { has_gained_amendment, has_gained_rules }

pub data Rule<Outcome: Owned> { name: Text, condition: Condition, outcome: Outcome }

// Makes a rule that gives this outcome to the inputs that match the condition. Its name has to be
// unique among all the packs.
pub fn Rule.new(name: Str, take condition: Condition, take outcome: Outcome) -> Rule<Outcome> {
  claim never panics
  claim result.name == name
    and identical(result.condition, old condition)
    and identical(result.outcome, old outcome)

  Rule { name, condition, outcome }
}

pub data Addition<Outcome: Owned> { pack: Text, rule: Rule<Outcome>, anchors: Anchors }

// These only say where a rule would best go. What has to hold is in the Orders.
pub type Anchors =
  | named(before: List<Text>, after: List<Text>)
  // A list's anchors are kept once, with its first rule.
  | same_as_previous

// A pack's declaration that the rule named `first` comes before the one named `second`.
pub data Order { pack: Text, first: Text, second: Text }

Order is Shown {
  fn text(self) -> Text { "{@pack} puts {@first} before {@second}" }
}

// Something that a pack does to the rule of this name.
pub data Amendment<Outcome: Owned> { pack: Text, rule: Text, action: Action<Outcome> }

pub type Action<Outcome: Owned> =
  | replace(Condition, Outcome)
  | prefer(pack: Text)
  | narrow(Condition)
  | disable

pub type Pack<Outcome: Owned> {
  pub readonly name: Text,
  internal additions: List<Addition<Outcome>> = [],
  pub readonly orders: List<Order> = [],
  internal amendments: List<Amendment<Outcome>> = [],
}
  // No later call takes back an order.
  claim every method {
    every order in old @orders { @orders.has(order) }
  }

pub fn Pack.new(name: Str) -> Pack<Outcome> {
  claim never panics
  claim result.name == name
  claim result.additions.is_empty() and result.orders.is_empty() and result.amendments.is_empty()

  Pack { name }
}

// Adds a rule, which has to come before and after the rules that are named.
pub fn Pack.add(edit self, take rule: Rule<Outcome>, before: [Text] = [], after: [Text] = []) {
  claim never panics
  claim every earlier in after { declares(@orders, earlier, old rule.name) }
  claim every later in before { declares(@orders, old rule.name, later) }
  claim has_gained_rules(self, old self, [old rule], before, after)

  @add_list([rule], before, after)
}

// Adds several rules, and declares that they keep the order in which they're listed.
pub fn Pack.add_list(
  edit self,
  take rules: List<Rule<Outcome>>,
  before: [Text] = [],
  after: [Text] = [],
) {
  claim never panics

  spec listed = (old rules).map(rule => rule.name)
  claim every i in 1..listed.size { declares(@orders, listed[i - 1], listed[i]) }
  claim if listed.size > 0 {
    (every earlier in after { declares(@orders, earlier, listed[0]) })
      and every later in before { declares(@orders, listed[listed.size - 1], later) }
  }

  claim has_gained_rules(self, old self, old rules, before, after)

  if rules.is_empty() { return }
  for earlier in after { @order(earlier, rules[0].name) }
  for i in 1..rules.size { @order(rules[i - 1].name, rules[i].name) }
  for later in before { @order(rules[rules.size - 1].name, later) }
  for i, rule in take rules {
    anchors: Anchors = if i == 0 { :named(before, after) } else { :same_as_previous }
    @additions.push(Addition { pack: @name, rule, anchors })
  }
}

// Declares that one rule comes before another. Both may belong to other packs.
pub fn Pack.order(edit self, first: Str, second: Str) {
  claim never panics
  claim @orders == old @orders + [Order { pack: @name, first, second }]
  claim identical(self, Pack { ..old self, orders: @orders })

  @orders.push(Order { pack: @name, first, second })
}

// Gives the rule of the same name this condition and outcome. It keeps its place, and every pack's
// narrowings still apply to it.
pub fn Pack.replace(edit self, take rule: Rule<Outcome>) {
  claim never panics
  claim has_gained_amendment(
    self,
    old self,
    old rule.name,
    :replace(old rule.condition, old rule.outcome),
  )

  Rule { name, condition, outcome } = take rule
  @amendments.push(Amendment { pack: @name, rule: name, action: :replace(condition, outcome) })
}

// Settles rival replacements of a rule in favor of another pack. A pack's preference for itself
// counts for nothing. One for a pack that isn't loaded, or doesn't replace the rule, is reported.
pub fn Pack.prefer(edit self, rule: Str, pack: Str) {
  claim never panics
  claim has_gained_amendment(self, old self, rule, :prefer(pack))

  @amendments.push(Amendment { pack: @name, rule, action: :prefer(pack) })
}

// Limits a rule to the inputs that also match this condition.
pub fn Pack.narrow(edit self, rule: Str, take condition: Condition) {
  claim never panics
  claim has_gained_amendment(self, old self, rule, :narrow(old condition))

  @amendments.push(Amendment { pack: @name, rule, action: :narrow(condition) })
}

// Switches a rule off. It keeps its place, so it can still be an anchor.
pub fn Pack.disable(edit self, rule: Str) {
  claim never panics
  claim has_gained_amendment(self, old self, rule, :disable)

  @amendments.push(Amendment { pack: @name, rule, action: :disable })
}
