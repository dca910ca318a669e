// A row is what a rule has become, together with its history.

import ./conditions { Condition, Input }
import ./terms/history_terms

pub data Row<Outcome: Owned> {
  name: Text,
  condition: Condition,
  outcome: Outcome,
  is_enabled: Bool,
  history: List<Event<Outcome>>,
}

// One thing that a pack or the ranking did to a rule. In the ranking's events `pack` is empty, but
// a pack can have that name too, so ask `is_from_ranking`.
pub data Event<Outcome: Owned> { pack: Text, change: Change<Outcome> }

pub type Change<Outcome: Owned> =
  | added(Condition, Outcome)
  | replaced(Condition, Outcome)
  // The replacement wasn't applied, since it had a rival or another pack's was chosen.
  | replacement_set_aside(Condition, Outcome)
  | preferred(pack: Text)
  | narrowed(Condition)
  | disabled
  | ordered_before(Text)
  | ordered_after(Text)
  // Only the ranking makes the changes from here on. It let this pack settle the rule's rivalry.
  | decided_by(pack: Text)
  | ranked_before(Text)
  | ranked_after(Text)

pub fn Event.is_from_ranking(self) -> Bool {
  claim never panics
  claim result == history_terms.is_from_ranking(self)

  @change is :decided_by(_) | :ranked_before(_) | :ranked_after(_)
}

pub fn Row.matches(self, input: Input) -> Bool {
  claim never panics

  // `Assembly.rules` hands out the condition alone, so nothing else may limit a row that's on.
  claim if @is_enabled { result == @condition.matches(input) }

  @is_enabled and @condition.matches(input)
}

Row<Outcome: Owned + Shown> is Shown {
  fn text(self) -> Text {
    if @is_enabled { "{@name}: {@condition} -> {@outcome}" } else { "{@name}: off" }
  }
}

Event<Outcome: Owned + Shown> is Shown {
  fn text(self) -> Text {
    match @change {
      :added(condition, outcome) => "{@pack} added it: {condition} -> {outcome}"
      :replaced(condition, outcome) => "{@pack} replaced it: {condition} -> {outcome}"
      :replacement_set_aside(condition, outcome) =>
        "{@pack}'s replacement was set aside: {condition} -> {outcome}"
      :preferred(other) => "{@pack} preferred {other}'s replacement"
      :narrowed(condition) => "{@pack} narrowed it: {condition}"
      :disabled => "{@pack} switched it off"
      :ordered_before(other) => "{@pack} ordered it before {other}"
      :ordered_after(other) => "{@pack} ordered it after {other}"
      :decided_by(pack) => "the ranking let {pack} decide"
      :ranked_before(other) => "the ranking put it before {other}"
      :ranked_after(other) => "the ranking put it after {other}"
    }
  }
}
