// The terms for claims about what became of one rule. In each, `own` is the amendments to that
// rule, in any order. Like those in terms.stet, they're never compiled.

import ./conditions { Condition, Input }
import ./packs { Addition, Amendment, Rule }
import ./problems { Problem }
import ./rows { Row }
import ./terms { same_members }

pub spec fn amendments_to<Outcome: Owned>(
  name: Str,
  amendments: [Amendment<Outcome>],
) -> [Amendment<Outcome>] {
  amendments.filter(amendment => amendment.rule == name)
}

// Some other pack prefers this one.
pub spec fn is_preferred<Outcome: Owned>(pack: Str, own: [Amendment<Outcome>]) -> Bool {
  any amendment in own {
    amendment.pack != pack and amendment.action is :prefer(chosen) and chosen == pack
  }
}

// A replacement is in the running if it's preferred, or if none is.
pub spec fn contends<Outcome: Owned>(
  amendment: Amendment<Outcome>,
  own: [Amendment<Outcome>],
) -> Bool {
  amendment.action is :replace(_, _)
    and (is_preferred(amendment.pack, own) or every other in own {
      if other.action is :replace(_, _) { not is_preferred(other.pack, own) }
    })
}

// The count keeps a lone outcome that doesn't equal itself, such as NaN, from being its own rival.
pub spec fn has_rivals<Outcome: Owned + Equal>(own: [Amendment<Outcome>]) -> Bool {
  own.count(amendment => contends(amendment, own)) > 1 and any a in own {
    any b in own {
      contends(a, own) and contends(b, own) and a.action != b.action
    }
  }
}

// These are the packs whose replacements are in the running, each once.
pub spec fn are_contending_packs<Outcome: Owned>(packs: [Text], own: [Amendment<Outcome>]) -> Bool {
  packs.all_distinct(pack => pack)
    and (every amendment in own {
      if contends(amendment, own) { packs.has(amendment.pack) }
    })
    and every pack in packs {
      any amendment in own { contends(amendment, own) and amendment.pack == pack }
    }
}

// The amendment is a replacement that applies.
pub spec fn stands<Outcome: Owned + Equal>(
  amendment: Amendment<Outcome>,
  own: [Amendment<Outcome>],
) -> Bool {
  contends(amendment, own) and not has_rivals(own)
}

// The row has this outcome, and matches just what this condition and every narrowing allow, unless
// it's switched off.
pub spec fn has_version<Outcome: Owned>(
  row: Row<Outcome>,
  condition: Condition,
  outcome: Outcome,
  own: [Amendment<Outcome>],
) -> Bool {
  identical(row.outcome, outcome)
    and row.is_enabled == (every amendment in own { amendment.action is not :disable })
    and every input: Input {
      row.matches(input)
        == (row.is_enabled and condition.matches(input) and every amendment in own {
          if amendment.action is :narrow(limit) { limit.matches(input) }
        })
    }
}

// The row is a replacement that stands, or the rule as it was added if none does.
pub spec fn is_as_amended<Outcome: Owned + Equal>(
  row: Row<Outcome>,
  added: Rule<Outcome>,
  own: [Amendment<Outcome>],
) -> Bool {
  if every amendment in own { not stands(amendment, own) } {
    return has_version(row, added.condition, added.outcome, own)
  }

  any amendment in own {
    stands(amendment, own)
      and amendment.action is :replace(condition, outcome)
      and has_version(row, condition, outcome, own)
  }
}

pub spec fn are_as_amended<Outcome: Owned + Equal>(
  rows: [Row<Outcome>],
  additions: [Addition<Outcome>],
  amendments: [Amendment<Outcome>],
) -> Bool {
  every row in rows {
    any addition in additions {
      addition.rule.name == row.name
        and is_as_amended(row, addition.rule, amendments_to(row.name, amendments))
    }
  }
}

// Each of these rules that has rival replacements is reported.
pub spec fn reports_rivals<Outcome: Owned + Equal>(
  problems: [Problem],
  names: [Text],
  amendments: [Amendment<Outcome>],
) -> Bool {
  every name in names {
    if has_rivals(amendments_to(name, amendments)) {
      any problem in problems { problem is :rival_replacements(rule, _) and rule == name }
    }
  }
}

// If the problem is a rivalry, its rule exists and has rivals, from just the packs that it lists.
pub spec fn is_real_rivalry<Outcome: Owned + Equal>(
  problem: Problem,
  names: [Text],
  amendments: [Amendment<Outcome>],
) -> Bool {
  :rival_replacements(rule, packs) = problem else return true
  own = amendments_to(rule, amendments)
  names.has(rule) and has_rivals(own) and are_contending_packs(packs, own)
}

// Which replacements stand doesn't depend on the order of the amendments.
pub proof fn same_amendments_same_ruling<Outcome: Owned + Equal>(
  a: [Amendment<Outcome>],
  b: [Amendment<Outcome>],
) {
  require is_permutation(a, b)
  claim same_members(a, b)
  claim every amendment in a + b { contends(amendment, a) == contends(amendment, b) }
  claim has_rivals(a) == has_rivals(b)

  prove every amendment in a + b {
    is_preferred(amendment.pack, a) == is_preferred(amendment.pack, b)
  }

  prove a.count(amendment => contends(amendment, a)) == a.count(amendment => contends(amendment, b))
}

proof fn same_amendments_same_row<Outcome: Owned + Equal>(
  row: Row<Outcome>,
  added: Rule<Outcome>,
  a: [Amendment<Outcome>],
  b: [Amendment<Outcome>],
) {
  require is_permutation(a, b)
  claim if is_as_amended(row, added, a) { is_as_amended(row, added, b) }

  same_amendments_same_ruling(a, b)
}

pub proof fn same_amendments_same_rows<Outcome: Owned + Equal>(
  rows: [Row<Outcome>],
  additions: [Addition<Outcome>],
  a: [Amendment<Outcome>],
  b: [Amendment<Outcome>],
) {
  require is_permutation(a, b), are_as_amended(rows, additions, a)

  about are_as_amended(rows, additions, a), is_permutation(a, b)
  claim are_as_amended(rows, additions, b)

  prove every row in rows {
    every addition in additions {
      if is_as_amended(row, addition.rule, amendments_to(row.name, a)) {
        is_as_amended(row, addition.rule, amendments_to(row.name, b))
      }
    }
  } by {
    same_amendments_same_row(
      row,
      addition.rule,
      amendments_to(row.name, a),
      amendments_to(row.name, b),
    )
  }
}

pub proof fn same_amendments_same_rivals<Outcome: Owned + Equal>(
  problems: [Problem],
  names: [Text],
  a: [Amendment<Outcome>],
  b: [Amendment<Outcome>],
) {
  require is_permutation(a, b), reports_rivals(problems, names, a)

  about reports_rivals(problems, names, a), is_permutation(a, b)
  claim reports_rivals(problems, names, b)

  prove every name in names {
    has_rivals(amendments_to(name, a)) == has_rivals(amendments_to(name, b))
  } by {
    same_amendments_same_ruling(amendments_to(name, a), amendments_to(name, b))
  }
}

pub proof fn same_amendments_same_rivalry<Outcome: Owned + Equal>(
  problem: Problem,
  names: [Text],
  a: [Amendment<Outcome>],
  b: [Amendment<Outcome>],
) {
  require is_permutation(a, b), is_real_rivalry(problem, names, a)

  about is_real_rivalry(problem, names, a), is_permutation(a, b)
  claim is_real_rivalry(problem, names, b)

  if problem is :rival_replacements(name, _) {
    same_amendments_same_ruling(amendments_to(name, a), amendments_to(name, b))
  }
}
