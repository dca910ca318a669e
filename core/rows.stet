// A row is what a rule has become, together with its history.

import ./conditions { Condition, Input }
import ./packs { Addition }

pub data Row<Outcome: Owned> {
  name: Text,
  condition: Condition,
  outcome: Outcome,
  history: List<Event<Outcome>>,
}

// One thing that a pack did to a rule.
pub data Event<Outcome: Owned> { pack: Text, change: Change<Outcome> }

pub type Change<Outcome: Owned> = added(Condition, Outcome)

pub fn Row.matches(self, input: Input) -> Bool { @condition.matches(input) }

pub fn row_for<Outcome: Owned + Copy>(addition: Addition<Outcome>) -> Row<Outcome> {
  rule = addition.rule
  Row {
    name: rule.name,
    condition: rule.condition,
    outcome: rule.outcome,
    history: [Event { pack: addition.pack, change: :added(rule.condition, rule.outcome) }],
  }
}

Row<Outcome: Owned + Shown> is Shown {
  fn text(self) -> Text { "{@name}: {@condition} -> {@outcome}" }
}

Event<Outcome: Owned + Shown> is Shown {
  fn text(self) -> Text {
    match @change {
      :added(condition, outcome) => "{@pack} added it: {condition} -> {outcome}"
    }
  }
}
