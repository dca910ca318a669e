// Laws about more than one call, and the harms that must never come to a pack's author. This file
// is only here for its proofs.

import ./core/history_terms { tells_of_amendment }
import ./core/merging { in_name_order, merge }
import ./core/packs { Addition, Amendment }
import ./core/row_terms { amendments_to, contends, is_as_amended, stands }
import ./core/terms { added_by, amended_by, names_in }
import ./rulepacks { Assembly, Input, Pack, assemble }

// An outcome of each kind whose `==` is hard to reason about.
pub type Awkward = rates(List<Map<Text, F64>>) | grants(Map<Text, Set<Text>>) | tree(Tree)
pub type Tree = leaf | node(List<Tree>)

// Generic code is only proved for the types that it's called with.
pub fn assemble_awkward(loaded: [Pack<Awkward>]) -> Assembly<Awkward> { assemble(loaded) }

pub proof fn load_order_is_ignored<Outcome: Owned + Copy + Equal>(
  a: [Pack<Outcome>],
  b: [Pack<Outcome>],
) {
  require is_permutation(a, b)

  claim if assemble(a) returns first and assemble(b) returns second { identical(first, second) }
  claim if assemble(a) succeeds and assemble(b) fails { false }
  claim if assemble(a) fails first and assemble(b) fails second { first == second }

  merged_alike(a, b)
}

// These two have all three of its claims proved for their types.
pub proof fn load_order_is_ignored_for_ints(a: [Pack<Int>], b: [Pack<Int>]) {
  require is_permutation(a, b)

  claim if assemble(a) returns first and assemble(b) returns second { identical(first, second) }

  load_order_is_ignored(a, b)
}

pub proof fn load_order_is_ignored_for_awkward(a: [Pack<Awkward>], b: [Pack<Awkward>]) {
  require is_permutation(a, b)

  claim if assemble(a) returns first and assemble(b) returns second { identical(first, second) }

  load_order_is_ignored(a, b)
}

pub proof fn unamended_rule_is_as_added(
  loaded: [Pack<Int>],
  addition: Addition<Int>,
  input: Input,
) {
  require any other in added_by(loaded) { identical(other, addition) }
  require every amendment in amended_by(loaded) { amendment.rule != addition.rule.name }

  claim if assemble(loaded) returns assembly {
    any row in assembly.rows {
      row.name == addition.rule.name
        and row.outcome == addition.rule.outcome
        and row.matches(input) == addition.rule.condition.matches(input)
    }
  }
}

pub proof fn no_amendment_is_dropped_in_silence(loaded: [Pack<Int>], amendment: Amendment<Int>) {
  require any other in amended_by(loaded) { identical(other, amendment) }

  claim if assemble(loaded) returns assembly {
    assembly.problems.has(:missing_target(amendment.pack, amendment.rule))
      or any row in assembly.rows {
        row.name == amendment.rule and any event in row.history {
          tells_of_amendment(event, amendment, amendments_to(row.name, amended_by(loaded)), [])
        }
      }
  }

  if assemble(loaded) returns assembly {
    prove assembly.problems.has(:missing_target(amendment.pack, amendment.rule))
      or names_in(added_by(loaded)).has(amendment.rule)
    prove assembly.problems.has(:missing_target(amendment.pack, amendment.rule))
      or any row in assembly.rows { row.name == amendment.rule }
  }
}

// A replacement's outcome only gives way if that's reported, or if another pack's replacement has a
// backer and its own has none.
pub proof fn no_replacement_loses_in_silence(loaded: [Pack<Int>], amendment: Amendment<Int>) {
  require any other in amended_by(loaded) { identical(other, amendment) }

  claim if assemble(loaded) returns assembly and amendment.action is :replace(_, outcome) {
    every row in assembly.rows {
      if row.name == amendment.rule and row.outcome != outcome {
        (any problem in assembly.problems {
          problem is :rival_replacements(rule, packs)
            and rule == row.name
            and packs.has(amendment.pack)
        }) or is_passed_over(amendment, amendments_to(row.name, amended_by(loaded)))
      }
    }
  }

  if assemble(loaded) returns assembly and amendment.action is :replace(_, outcome) {
    spec own = amendments_to(amendment.rule, amended_by(loaded))
    if assembly.rows.first_where(row => row.name == amendment.rule and row.outcome != outcome)
        is some(row) {
      prove any addition in added_by(loaded) { is_as_amended(row, addition.rule, own, []) }
      prove not stands(amendment, own, []) by { standing_replacements_agree(own) }
      prove names_in(added_by(loaded)).has(row.name)
    }
  }
}

// If nothing is reported, each pack that another prefers has its outcome in the rule's row.
pub proof fn no_preference_fails_in_silence(loaded: [Pack<Int>], preference: Amendment<Int>) {
  require any other in amended_by(loaded) { identical(other, preference) }

  claim if assemble(loaded) returns assembly
      and assembly.problems.is_empty()
      and preference.action is :prefer(chosen)
      and chosen != preference.pack {
    any row in assembly.rows {
      row.name == preference.rule and any amendment in amendments_to(row.name, amended_by(loaded)) {
        amendment.pack == chosen
          and amendment.action is :replace(_, outcome)
          and row.outcome == outcome
      }
    }
  }

  if assemble(loaded) returns assembly
      and assembly.problems.is_empty()
      and preference.action is :prefer(chosen)
      and chosen != preference.pack {
    spec own = amendments_to(preference.rule, amended_by(loaded))
    prove names_in(added_by(loaded)).has(preference.rule)
    prove any row in assembly.rows { row.name == preference.rule }
    prove any amendment in own {
      amendment.pack == chosen and amendment.action is :replace(_, _)
    }

    prove any amendment in own { amendment.pack == chosen and stands(amendment, own, []) }
    standing_replacements_agree(own)
    if assembly.rows.first_where(row => row.name == preference.rule) is some(row) {
      prove any addition in added_by(loaded) { is_as_amended(row, addition.rule, own, []) }
    }
  }
}

// No pack stays in a rivalry once only others have backers.
pub proof fn no_loser_keeps_a_rivalry_open(loaded: [Pack<Int>], amendment: Amendment<Int>) {
  require is_passed_over(amendment, amendments_to(amendment.rule, amended_by(loaded)))

  claim if assemble(loaded) returns assembly {
    every problem in assembly.problems {
      if problem is :rival_replacements(rule, packs) and rule == amendment.rule {
        not packs.has(amendment.pack)
      }
    }
  }
}

spec fn is_passed_over(replacement: Amendment<Int>, own: [Amendment<Int>]) -> Bool {
  not has_backer(replacement.pack, own) and any winner in own {
    winner.action is :replace(_, _) and has_backer(winner.pack, own)
  }
}

// A pack can't be its own backer.
spec fn has_backer(pack: Text, own: [Amendment<Int>]) -> Bool {
  any backer in own { backer.pack != pack and backer.action == :prefer(pack) }
}

proof fn standing_replacements_agree(own: [Amendment<Int>]) {
  claim every a in own {
    every b in own {
      if stands(a, own, []) and stands(b, own, []) { a.action == b.action }
    }
  }
}

proof fn merged_alike<Outcome: Owned + Copy>(a: [Pack<Outcome>], b: [Pack<Outcome>]) {
  require is_permutation(a, b)

  claim (merge(a) succeeds) == (merge(b) succeeds)
  claim if merge(a) succeeds { identical(merge(a), merge(b)) }
  claim if merge(a) fails first and merge(b) fails second { first == second }

  sorted_alike(a, b)
}

proof fn sorted_alike<Outcome: Owned + Copy>(a: [Pack<Outcome>], b: [Pack<Outcome>]) {
  require is_permutation(a, b)

  claim (in_name_order(a) succeeds) == (in_name_order(b) succeeds)
  claim if in_name_order(a) succeeds { identical(in_name_order(a), in_name_order(b)) }
  claim if in_name_order(a) fails first and in_name_order(b) fails second { first == second }

  if in_name_order(a) returns x and in_name_order(b) returns y {
    permutation_sorted(x, y, (p, q) => p.name < q.name)
  }
}
