// What the packs left unsettled. None of these stops a list from being assembled.

import ./packs { Amendment, Order }

pub type Problem =
  // A pack ordered `rule` before or after `anchor`, which no pack adds.
  | missing_anchor(pack: Text, rule: Text, anchor: Text)
  // A pack amended a rule that no pack adds.
  | missing_target(pack: Text, rule: Text)

Problem is Shown {
  fn text(self) -> Text {
    match self {
      :missing_anchor(pack, rule, anchor) =>
        "{pack} orders {rule} against {anchor}, which no pack adds"
      :missing_target(pack, rule) => "{pack} amends {rule}, which no pack adds"
    }
  }
}

// Reports each name that a pack uses and no pack adds.
pub fn missing_names<Outcome: Owned>(
  names: [Text],
  orders: [Order],
  amendments: [Amendment<Outcome>],
) -> List<Problem> {
  known = Set.of(names)
  var found = Set<Problem>()
  for Order { pack, first, second } in orders {
    if not known.has(first) { found.add(:missing_anchor(pack, second, first)) }
    if not known.has(second) { found.add(:missing_anchor(pack, first, second)) }
  }

  for Amendment { pack, rule, .. } in amendments {
    if not known.has(rule) { found.add(:missing_target(pack, rule)) }
  }

  found.into_list()
}
