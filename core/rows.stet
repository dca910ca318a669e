// A row is what a rule has become, together with its history.

import ./conditions { Condition, Input }
import ./packs { Addition, Amendment, Order }

pub data Row<Outcome: Owned> {
  name: Text,
  condition: Condition,
  outcome: Outcome,
  is_enabled: Bool,
  history: List<Event<Outcome>>,
}

// One thing that a pack did to a rule.
pub data Event<Outcome: Owned> { pack: Text, change: Change<Outcome> }

pub type Change<Outcome: Owned> =
  | added(Condition, Outcome)
  | narrowed(Condition)
  | disabled
  | ordered_before(Text)
  | ordered_after(Text)

pub fn Row.matches(self, input: Input) -> Bool { @is_enabled and @condition.matches(input) }

// Makes a row for each addition, in the same order.
pub fn build<Outcome: Owned + Copy>(
  additions: [Addition<Outcome>],
  amendments: [Amendment<Outcome>],
  orders: [Order],
) -> List<Row<Outcome>> {
  amendments_of = amendments.group_by(amendment => amendment.rule)
  var order_events = events_by_rule<Outcome>(orders)
  additions.map(addition => {
    var row = row_for(addition, amendments_of.get(addition.rule.name) else [])
    if order_events.swap_remove(row.name) is some(events) { row.history.append(events) }
    row
  })
}

// An order is in the history of both of its rules.
fn events_by_rule<Outcome: Owned>(orders: [Order]) -> Map<Text, List<Event<Outcome>>> {
  var events = Map<Text, List<Event<Outcome>>>()
  for Order { pack, first, second } in orders {
    events.get_or_insert(first, []).push(Event { pack, change: :ordered_before(second) })
    events.get_or_insert(second, []).push(Event { pack, change: :ordered_after(first) })
  }

  events
}

fn row_for<Outcome: Owned + Copy>(
  addition: Addition<Outcome>,
  amendments: [Amendment<Outcome>],
) -> Row<Outcome> {
  rule = addition.rule
  var row = Row {
    name: rule.name,
    condition: rule.condition,
    outcome: rule.outcome,
    is_enabled: true,
    history: [Event { pack: addition.pack, change: :added(rule.condition, rule.outcome) }],
  }

  for Amendment { pack, action, .. } in amendments {
    match action {
      :narrow(condition) => {
        row.condition = row.condition.intersection(condition)
        row.history.push(Event { pack, change: :narrowed(condition) })
      }
      :disable => {
        row.is_enabled = false
        row.history.push(Event { pack, change: :disabled })
      }
    }
  }

  row
}

Row<Outcome: Owned + Shown> is Shown {
  fn text(self) -> Text {
    if @is_enabled { "{@name}: {@condition} -> {@outcome}" } else { "{@name}: off" }
  }
}

Event<Outcome: Owned + Shown> is Shown {
  fn text(self) -> Text {
    match @change {
      :added(condition, outcome) => "{@pack} added it: {condition} -> {outcome}"
      :narrowed(condition) => "{@pack} narrowed it: {condition}"
      :disabled => "{@pack} switched it off"
      :ordered_before(other) => "{@pack} ordered it before {other}"
      :ordered_after(other) => "{@pack} ordered it after {other}"
    }
  }
}
