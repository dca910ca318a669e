import random { Rng }

// A few values are in most lists and the rest are rare, so the columns keep both kinds.
fn random_condition(edit rng: Rng) -> Condition {
  var condition = Condition.always()
  for _ in 0..rng.below(4) {
    field = "{rng.below(3)}"
    values =
      List.filled_by(rng.below(5), _ => "{rng.below(if rng.below(4) == 0 { 50 } else { 3 })}")
    condition = if rng.below(3) == 0 {
      condition.and_when_not(field, values)
    } else {
      condition.and_when(field, values)
    }
  }

  condition
}

// The proofs only show that no other row is found. Missing one of these would cost time.
test "it finds just the rows that share no input with each row" (seed: u32) {
  var rng = random.new(seed)
  rows = List.filled_by(rng.below(if rng.below(16) == 0 { 300 } else { 20 }), n => Row {
    name: "{n}",
    condition: random_condition(edit rng),
    outcome: 0,
    is_enabled: true,
    history: [],
  })

  index = Index(rows)
  for at, row in rows {
    var apart = BitSet.new()
    for other in 0..rows.size {
      if row.condition.shared_input(rows[other].condition) is none { apart.add(other) }
    }

    expect index.apart_from(rows, at).list() == apart.list()
  }
}
