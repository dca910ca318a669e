// Decides which of a rule's replacements applies.

import ../packs { Amendment, Rule }
import ../proofs/equality_proofs { equality_chains }
import ../terms/version_terms { are_contending_packs, contends, has_rivals, is_preferred }

data Replacement<Outcome: Owned> { pack: Text, rule: Rule<Outcome> }

pub type Ruling<Outcome: Owned> =
  | unreplaced
  // These packs all asked for this version.
  | replaced(rule: Rule<Outcome>, packs: List<Text>)
  // These packs asked for different versions, so none applies.
  | rivals(List<Text>)

// Takes the amendments to one rule.
pub fn ruling_on<Outcome: Owned + Copy + Equal>(
  amendments: [Amendment<Outcome>],
) -> Ruling<Outcome> {
  claim (result is :unreplaced)
    == every amendment in amendments { not contends(amendment, amendments) }
  claim if every amendment in amendments { amendment.rule == amendments[0].rule } {
    (result is :rivals(_)) == has_rivals(amendments)
  }

  claim if result is :replaced(rule, _) {
    any amendment in amendments {
      contends(amendment, amendments) and asks_for(amendment, rule)
    }
  }

  claim if result is :replaced(_, packs) | :rivals(packs) {
    are_contending_packs(packs, amendments)
  }

  standing = contenders(amendments)
  first = standing.first() else return :unreplaced
  packs = Set.of(standing.map(replacement => replacement.pack)).into_list()
  prove every replacement in standing { packs.has(replacement.pack) }
  prove every pack in packs {
    any replacement in standing { replacement.pack == pack }
  }

  prove are_contending_packs(packs, amendments)

  // A lone replacement applies even if it doesn't equal itself, as with NaN.
  if standing.size == 1 or standing.all(other => other.rule == first.rule) {
    prove every a in standing {
      every b in standing {
        if standing.size > 1 { a.rule == b.rule }
      }
    } by {
      equality_chains(a.rule.condition, first.rule.condition, b.rule.condition)
      equality_chains(a.rule.outcome, first.rule.outcome, b.rule.outcome)
    }

    :replaced(first.rule, packs)
  } else {
    :rivals(packs)
  }
}

// The replacements that some other pack prefers, or all of them if none is preferred.
fn contenders<Outcome: Owned + Copy>(
  amendments: [Amendment<Outcome>],
) -> List<Replacement<Outcome>> {
  claim result.size == amendments.count(amendment => contends(amendment, amendments))
  claim every replacement in result {
    any amendment in amendments {
      contends(amendment, amendments) and offers(amendment, replacement)
    }
  }

  claim every amendment in amendments {
    if contends(amendment, amendments) {
      any replacement in result { offers(amendment, replacement) }
    }
  }

  var offered = List<Replacement<Outcome>>(), preferred_packs = Set<Text>()
  for at, Amendment { pack, rule, action } in amendments {
    invariant every name: Text {
      preferred_packs.has(name) == is_preferred(name, amendments[..at])
    }

    invariant every replacement in offered {
      any amendment in amendments { offers(amendment, replacement) }
    }

    invariant every amendment in amendments[..at] {
      if amendment.action is :replace(_, _) {
        any replacement in offered { offers(amendment, replacement) }
      }
    }

    invariant offered.size
      == amendments[..at].count(amendment => amendment.action is :replace(_, _))
    invariant offered.count(replacement => is_preferred(replacement.pack, amendments))
      == amendments[..at].count(
        amendment => amendment.action is :replace(_, _) and is_preferred(amendment.pack, amendments)
      )

    match action {
      :replace(condition, outcome) =>
        offered.push(Replacement { pack, rule: Rule(rule, condition, outcome) })
      :prefer(other) if other != pack => preferred_packs.add(other)
      :prefer(_) | :narrow(_) | :disable => {}
    }
  }

  preferred = offered.filter(replacement => preferred_packs.has(replacement.pack))
  if preferred.is_empty() { offered } else { preferred }
}

spec fn offers<Outcome: Owned>(
  amendment: Amendment<Outcome>,
  replacement: Replacement<Outcome>,
) -> Bool {
  amendment.pack == replacement.pack and asks_for(amendment, replacement.rule)
}

pub spec fn asks_for<Outcome: Owned>(amendment: Amendment<Outcome>, rule: Rule<Outcome>) -> Bool {
  amendment.action is :replace(condition, outcome)
    and amendment.rule == rule.name
    and identical(condition, rule.condition)
    and identical(outcome, rule.outcome)
}
