// Decides which of a rule's replacements applies.

import ./packs { Amendment, Rule }

data Replacement<Outcome: Owned> { pack: Text, rule: Rule<Outcome> }

pub type Ruling<Outcome: Owned> =
  | unreplaced
  // These packs all asked for this version.
  | replaced(rule: Rule<Outcome>, packs: List<Text>)
  // These packs asked for different versions, so none applies.
  | rivals(List<Text>)

// Takes the amendments to one rule.
pub fn ruling_on<Outcome: Owned + Copy + Equal>(
  amendments: [Amendment<Outcome>],
) -> Ruling<Outcome> {
  standing = contenders(amendments)
  first = standing.first() else return :unreplaced
  packs = Set.of(standing.map(replacement => replacement.pack)).into_list()
  if standing[1..].all(other => other.rule == first.rule) {
    :replaced(first.rule, packs)
  } else {
    :rivals(packs)
  }
}

// The replacements that some pack prefers, or all of them if none is preferred.
fn contenders<Outcome: Owned + Copy>(
  amendments: [Amendment<Outcome>],
) -> List<Replacement<Outcome>> {
  var offered = List<Replacement<Outcome>>(), preferred_packs = Set<Text>()
  for Amendment { pack, rule, action } in amendments {
    match action {
      :replace(condition, outcome) =>
        offered.push(Replacement { pack, rule: Rule(rule, condition, outcome) })
      :prefer(other) => preferred_packs.add(other)
      :narrow(_) | :disable => {}
    }
  }

  preferred = offered.filter(replacement => preferred_packs.has(replacement.pack))
  if preferred.is_empty() { offered } else { preferred }
}
