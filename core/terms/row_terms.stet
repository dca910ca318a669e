// The terms for claims about what became of one rule. In each, `own` is the amendments to that
// rule, in any order. Like those in terms.stet, they're never compiled.

import ../conditions { Condition, Input }
import ../packs { Addition, Amendment, Rule }
import ../problems { Problem }
import ../rows { Row }
import ./rank_terms { decider_in, would_choose }

pub spec fn amendments_to<Outcome: Owned>(
  name: Str,
  amendments: [Amendment<Outcome>],
) -> [Amendment<Outcome>] {
  amendments.filter(amendment => amendment.rule == name)
}

// Some other pack prefers this one.
pub spec fn is_preferred<Outcome: Owned>(pack: Str, own: [Amendment<Outcome>]) -> Bool {
  any amendment in own {
    amendment.pack != pack and amendment.action is :prefer(chosen) and chosen == pack
  }
}

// A replacement is in the running if it's preferred, or if none is.
pub spec fn contends<Outcome: Owned>(
  amendment: Amendment<Outcome>,
  own: [Amendment<Outcome>],
) -> Bool {
  amendment.action is :replace(_, _)
    and (is_preferred(amendment.pack, own) or every other in own {
      if other.action is :replace(_, _) { not is_preferred(other.pack, own) }
    })
}

// The count keeps a lone outcome that doesn't equal itself, such as NaN, from being its own rival.
pub spec fn has_rivals<Outcome: Owned + Equal>(own: [Amendment<Outcome>]) -> Bool {
  own.count(amendment => contends(amendment, own)) > 1 and any a in own {
    any b in own {
      contends(a, own) and contends(b, own) and a.action != b.action
    }
  }
}

// These are the packs whose replacements are in the running, each once.
pub spec fn are_contending_packs<Outcome: Owned>(packs: [Text], own: [Amendment<Outcome>]) -> Bool {
  packs.all_distinct(pack => pack)
    and (every amendment in own {
      if contends(amendment, own) { packs.has(amendment.pack) }
    })
    and every pack in packs {
      any amendment in own { contends(amendment, own) and amendment.pack == pack }
    }
}

// The rule has rivals that the ranking doesn't settle.
pub spec fn has_open_rivals<Outcome: Owned + Equal>(
  own: [Amendment<Outcome>],
  ranking: [Text],
) -> Bool {
  has_rivals(own) and decider_in(own, ranking) is none
}

// The amendment is a replacement that applies.
pub spec fn stands<Outcome: Owned + Equal>(
  amendment: Amendment<Outcome>,
  own: [Amendment<Outcome>],
  ranking: [Text],
) -> Bool {
  if decider_in(own, ranking) is some(pack) {
    return amendment.action is :replace(_, _) and would_choose(pack, amendment.pack, own)
  }

  contends(amendment, own) and not has_rivals(own)
}

// The row has this outcome, and matches just what this condition and every narrowing allow, unless
// it's switched off.
pub spec fn has_version<Outcome: Owned>(
  row: Row<Outcome>,
  condition: Condition,
  outcome: Outcome,
  own: [Amendment<Outcome>],
) -> Bool {
  identical(row.outcome, outcome)
    and row.is_enabled == (every amendment in own { amendment.action is not :disable })
    and every input: Input {
      row.matches(input)
        == (row.is_enabled and condition.matches(input) and every amendment in own {
          if amendment.action is :narrow(limit) { limit.matches(input) }
        })
    }
}

// The row is a replacement that stands, or the rule as it was added if none does.
pub spec fn is_as_amended<Outcome: Owned + Equal>(
  row: Row<Outcome>,
  added: Rule<Outcome>,
  own: [Amendment<Outcome>],
  ranking: [Text],
) -> Bool {
  if every amendment in own { not stands(amendment, own, ranking) } {
    return has_version(row, added.condition, added.outcome, own)
  }

  any amendment in own {
    stands(amendment, own, ranking)
      and amendment.action is :replace(condition, outcome)
      and has_version(row, condition, outcome, own)
  }
}

pub spec fn are_as_amended<Outcome: Owned + Equal>(
  rows: [Row<Outcome>],
  additions: [Addition<Outcome>],
  amendments: [Amendment<Outcome>],
  ranking: [Text],
) -> Bool {
  every row in rows {
    any addition in additions {
      addition.rule.name == row.name
        and is_as_amended(row, addition.rule, amendments_to(row.name, amendments), ranking)
    }
  }
}

// Each of these rules whose rivals aren't settled is reported.
pub spec fn reports_rivals<Outcome: Owned + Equal>(
  problems: [Problem],
  names: [Text],
  amendments: [Amendment<Outcome>],
  ranking: [Text],
) -> Bool {
  every name in names {
    if has_open_rivals(amendments_to(name, amendments), ranking) {
      any problem in problems { problem is :rival_replacements(rule, _) and rule == name }
    }
  }
}

// If the problem is a rivalry, its rule exists and has open rivals, from just the packs that it
// lists.
pub spec fn is_real_rivalry<Outcome: Owned + Equal>(
  problem: Problem,
  names: [Text],
  amendments: [Amendment<Outcome>],
  ranking: [Text],
) -> Bool {
  :rival_replacements(rule, packs) = problem else return true
  own = amendments_to(rule, amendments)
  names.has(rule) and has_open_rivals(own, ranking) and are_contending_packs(packs, own)
}
