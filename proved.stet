// Laws about more than one call, and the harms that must never come to a pack's author. This file
// is only here for its proofs.

import ./core/conditions { equal_conditions_match_alike }
import ./core/packs { Addition, Amendment }
import ./core/proofs/loop_proofs { kept_orders_have_no_loop }
import ./core/proofs/report_proofs { history_shows_version }
import ./core/steps/merging { in_name_order, merge }
import ./core/terms/history_terms { is_history_of, tell_of_amendments, tells_of_amendment }
import ./core/terms/list_terms { are_distinct }
import ./core/terms/narrowing_terms {
  is_narrowed_to_nothing, says_narrowed_to_nothing, would_match,
}
import ./core/terms/pack_terms { added_by, amended_by, names_in, ordered_by }
import ./core/terms/rank_terms { rank_in, say_ranked_before }
import ./core/terms/row_terms { is_as_amended, names_of }
import ./core/terms/version_terms {
  amendments_to, choices, contends, decider_in, has_rivals, has_say, stands, would_choose,
}
import ./rulepacks { Assembly, Condition, Event, Input, Order, Pack, Row, Rule, assemble, when_not }

// An outcome of each kind whose `==` is hard to reason about.
pub type Awkward = rates(List<Map<Text, F64>>) | grants(Map<Text, Set<Text>>) | tree(Tree)
pub type Tree = leaf | node(List<Tree>)

// Generic code is only proved for the types that it's called with.
pub fn assemble_awkward(loaded: [Pack<Awkward>], ranking: [Text]) -> Assembly<Awkward> {
  assemble(loaded, ranking)
}

pub proof fn load_order_is_ignored<Outcome: Owned + Copy + Equal>(
  a: [Pack<Outcome>],
  b: [Pack<Outcome>],
  ranking: [Text],
) {
  require is_permutation(a, b)

  claim if assemble(a, ranking) returns first and assemble(b, ranking) returns second {
    identical(first, second)
  }

  claim if assemble(a, ranking) succeeds and assemble(b, ranking) fails { false }
  claim if assemble(a, ranking) fails first and assemble(b, ranking) fails second {
    first == second
  }

  merged_alike(a, b)
}

// These two have all three of its claims proved for their types.
pub proof fn load_order_is_ignored_for_ints(a: [Pack<Int>], b: [Pack<Int>], ranking: [Text]) {
  require is_permutation(a, b)

  claim if assemble(a, ranking) returns first and assemble(b, ranking) returns second {
    identical(first, second)
  }

  load_order_is_ignored(a, b, ranking)
}

pub proof fn load_order_is_ignored_for_awkward(
  a: [Pack<Awkward>],
  b: [Pack<Awkward>],
  ranking: [Text],
) {
  require is_permutation(a, b)

  claim if assemble(a, ranking) returns first and assemble(b, ranking) returns second {
    identical(first, second)
  }

  load_order_is_ignored(a, b, ranking)
}

pub proof fn unamended_rule_is_as_added(
  loaded: [Pack<Int>],
  ranking: [Text],
  addition: Addition<Int>,
  input: Input,
) {
  require any other in added_by(loaded) { identical(other, addition) }
  require every amendment in amended_by(loaded) { amendment.rule != addition.rule.name }

  claim if assemble(loaded, ranking) returns assembly {
    any row in assembly.rows {
      row.name == addition.rule.name
        and row.outcome == addition.rule.outcome
        and row.matches(input) == addition.rule.condition.matches(input)
    }
  }

  if assemble(loaded, ranking) returns assembly {
    spec own = amendments_to(addition.rule.name, amended_by(loaded))
    prove own.size == 0
    prove are_distinct(names_in(added_by(loaded)))
    prove names_in(added_by(loaded)).has(addition.rule.name)
    if assembly.rows.first_where(row => row.name == addition.rule.name) is some(row) {
      prove is_as_amended(row, addition.rule, own, ranking)
    }
  }
}

// An exception spares nobody but those that it names: if a rule's only amendment leaves values out,
// it still takes an input with a value that isn't listed, or with none.
pub proof fn exception_spares_just_its_values(
  loaded: [Pack<Int>],
  ranking: [Text],
  addition: Addition<Int>,
  field: Text,
  values: [Text],
  input: Input,
) {
  spec own = amendments_to(addition.rule.name, amended_by(loaded))

  require any other in added_by(loaded) { identical(other, addition) }
  require own.size == 1
    and own[0].action is :narrow(limit)
    and identical(limit, when_not(field, values))

  claim if assemble(loaded, ranking) returns assembly {
    any row in assembly.rows {
      row.name == addition.rule.name
        and row.outcome == addition.rule.outcome
        and row.matches(input)
          == (addition.rule.condition.matches(input)
            and every value in values { input.get(field) != value })
    }
  }

  if assemble(loaded, ranking) returns assembly {
    prove are_distinct(names_in(added_by(loaded)))
    prove names_in(added_by(loaded)).has(addition.rule.name)
    if assembly.rows.first_where(row => row.name == addition.rule.name) is some(row) {
      prove is_as_amended(row, addition.rule, own, ranking)
    }
  }
}

pub proof fn no_amendment_is_dropped_in_silence(
  loaded: [Pack<Int>],
  ranking: [Text],
  amendment: Amendment<Int>,
) {
  require any other in amended_by(loaded) { identical(other, amendment) }

  claim if assemble(loaded, ranking) returns assembly {
    assembly.problems.has(:missing_target(amendment.pack, amendment.rule))
      or any row in assembly.rows {
        row.name == amendment.rule and any event in row.history {
          tells_of_amendment(event, amendment, amendments_to(row.name, amended_by(loaded)), ranking)
        }
      }
  }

  if assemble(loaded, ranking) returns assembly {
    prove assembly.problems.has(:missing_target(amendment.pack, amendment.rule))
      or names_in(added_by(loaded)).has(amendment.rule)
    prove assembly.problems.has(:missing_target(amendment.pack, amendment.rule))
      or any row in assembly.rows { row.name == amendment.rule }
    if assembly.rows.first_where(row => row.name == amendment.rule) is some(row) {
      spec own = amendments_to(row.name, amended_by(loaded))
      prove row.history.size > own.size
        and tell_of_amendments(row.history[1..1 + own.size], own, ranking)
    }
  }
}

// A replacement's outcome only gives way if that's reported, if another pack's replacement has a
// backer and its own has none, or if the history says that a ranked pack decided.
pub proof fn no_replacement_loses_in_silence(
  loaded: [Pack<Int>],
  ranking: [Text],
  amendment: Amendment<Int>,
) {
  require any other in amended_by(loaded) { identical(other, amendment) }

  claim if assemble(loaded, ranking) returns assembly and amendment.action is :replace(_, outcome) {
    every row in assembly.rows {
      if row.name == amendment.rule and row.outcome != outcome {
        (any problem in assembly.problems {
          problem is :rival_replacements(rule, packs)
            and rule == row.name
            and packs.has(amendment.pack)
        })
          or is_passed_over(amendment, amendments_to(row.name, amended_by(loaded)))
          or any pack in ranking { says_decided_by(row, pack) }
      }
    }
  }

  if assemble(loaded, ranking) returns assembly and amendment.action is :replace(_, outcome) {
    spec own = amendments_to(amendment.rule, amended_by(loaded))
    if assembly.rows.first_where(row => row.name == amendment.rule and row.outcome != outcome)
        is some(row) {
      prove any addition in added_by(loaded) { is_as_amended(row, addition.rule, own, ranking) }
      prove not stands(amendment, own, ranking) by { standing_replacements_agree(own, ranking) }
      prove names_in(added_by(loaded)).has(row.name)
      if decider_in(own, ranking) is some(pack) {
        prove ranking.has(pack)
        prove every other in assembly.rows {
          if other.name == row.name { says_decided_by(other, pack) }
        }
      }
    }
  }
}

// If nothing is reported, each pack that another prefers has its outcome in the rule's row, unless
// the history says that a pack of higher rank decided.
pub proof fn no_preference_fails_in_silence(
  loaded: [Pack<Int>],
  ranking: [Text],
  preference: Amendment<Int>,
) {
  require any other in amended_by(loaded) { identical(other, preference) }

  claim if assemble(loaded, ranking) returns assembly
      and assembly.problems.is_empty()
      and preference.action is :prefer(chosen)
      and chosen != preference.pack {
    any row in assembly.rows {
      row.name == preference.rule
        and ((any amendment in amendments_to(row.name, amended_by(loaded)) {
          amendment.pack == chosen
            and amendment.action is :replace(_, outcome)
            and row.outcome == outcome
        })
          or any pack in ranking {
            says_decided_by(row, pack)
              and rank_in(ranking, pack) < rank_in(ranking, preference.pack)
          })
    }
  }

  if assemble(loaded, ranking) returns assembly
      and assembly.problems.is_empty()
      and preference.action is :prefer(chosen)
      and chosen != preference.pack {
    spec own = amendments_to(preference.rule, amended_by(loaded))
    prove names_in(added_by(loaded)).has(preference.rule)
    prove any row in assembly.rows { row.name == preference.rule }
    prove any amendment in own {
      amendment.pack == chosen and amendment.action is :replace(_, _)
    }

    prove would_choose(preference.pack, chosen, own)
    standing_replacements_agree(own, ranking)
    if assembly.rows.first_where(row => row.name == preference.rule) is some(row) {
      if decider_in(own, ranking) is some(pack) and pack != preference.pack {
        prove has_say(preference.pack, own)
        prove ranking.has(pack) and rank_in(ranking, pack) < rank_in(ranking, preference.pack)
        prove says_decided_by(row, pack)
      } else {
        prove any amendment in own { amendment.pack == chosen and stands(amendment, own, ranking) }
      }
    }
  }
}

// A rule is reported exactly if it's on, would match some input without its narrowings, and matches
// none with them.
pub proof fn no_rule_is_narrowed_away_in_silence(
  loaded: [Pack<Int>],
  ranking: [Text],
  addition: Addition<Int>,
) {
  spec own = amendments_to(addition.rule.name, amended_by(loaded))

  require any other in added_by(loaded) { identical(other, addition) }

  claim if assemble(loaded, ranking) returns assembly {
    (any problem in assembly.problems { says_narrowed_to_nothing(problem, addition.rule.name) })
      == ((every amendment in own { amendment.action is not :disable })
        and would_match(addition.rule, own, ranking)
        and every row in assembly.rows {
          every input: Input { row.name != addition.rule.name or not row.matches(input) }
        })
  }

  if assemble(loaded, ranking) returns assembly {
    prove any row in assembly.rows { row.name == addition.rule.name }
    if assembly.rows.first_where(row => row.name == addition.rule.name) is some(row) {
      history_shows_version(row.history, addition, own, ordered_by(loaded), ranking)
      prove every other in assembly.rows { other.name != row.name or identical(other, row) }
      prove (any problem in assembly.problems { says_narrowed_to_nothing(problem, row.name) })
        == is_narrowed_to_nothing(row)
    }
  }
}

// The report of such a rule names just the packs that narrow it.
pub proof fn only_narrowing_packs_are_blamed(loaded: [Pack<Int>], ranking: [Text], pack: Text) {
  claim if assemble(loaded, ranking) returns assembly {
    every problem in assembly.problems {
      if problem is :narrowed_to_nothing(rule, packs) {
        packs.has(pack) == any amendment in amendments_to(rule, amended_by(loaded)) {
          amendment.pack == pack and amendment.action is :narrow(_)
        }
      }
    }
  }
}

// No pack stays in a rivalry once only others have backers.
pub proof fn no_loser_keeps_a_rivalry_open(
  loaded: [Pack<Int>],
  ranking: [Text],
  amendment: Amendment<Int>,
) {
  require is_passed_over(amendment, amendments_to(amendment.rule, amended_by(loaded)))

  claim if assemble(loaded, ranking) returns assembly {
    every problem in assembly.problems {
      if problem is :rival_replacements(rule, packs) and rule == amendment.rule {
        not packs.has(amendment.pack)
      }
    }
  }
}

// A ranking that names no pack twice never fails packs that assemble without it.
pub proof fn no_ranking_fails_an_assembly(loaded: [Pack<Int>], ranking: [Text]) {
  require are_distinct(ranking)

  claim if assemble(loaded) succeeds and assemble(loaded, ranking) fails { false }

  if assemble(loaded) returns plain {
    kept_orders_have_no_loop(names_of(plain.rows), ordered_by(loaded))
  }
}

// A rule that matches the input with no fields takes nearly every input, so the ranking never puts
// one first.
pub proof fn no_catch_all_is_ranked_first(loaded: [Pack<Int>], ranking: [Text], input: Input) {
  require input.is_empty()

  claim if assemble(loaded, ranking) returns assembly {
    every row in assembly.rows {
      if any event in row.history { event.change is :ranked_before(_) } { not row.matches(input) }
    }
  }

  if assemble(loaded, ranking) returns assembly {
    prove every row in assembly.rows {
      every event in row.history {
        if event.change is :ranked_before(_) { not row.matches(input) }
      }
    } by {
      if event.change is :ranked_before(other) {
        prove say_ranked_before(row.history, other)
        prove names_of(assembly.rows).has(other)
        prove any _, limit in row.condition.fields() { limit is :one_of(_) }
      }
    }
  }
}

// If a replacement applies without the ranking, or no rivalry is reported, the ranking changes
// neither the rule's outcome nor the inputs that it matches.
pub proof fn ranking_changes_only_rivalries(
  loaded: [Pack<Int>],
  ranking: [Text],
  before: Row<Int>,
  after: Row<Int>,
  input: Input,
) {
  require before.name == after.name

  claim if assemble(loaded) returns plain
      and assemble(loaded, ranking) returns ranked
      and (any row in plain.rows { identical(row, before) })
      and (any row in ranked.rows { identical(row, after) })
      and is_undisputed(before, plain) {
    after.outcome == before.outcome and after.matches(input) == before.matches(input)
  }

  if assemble(loaded) returns plain
      and assemble(loaded, ranking) returns ranked
      and (any row in plain.rows { identical(row, before) })
      and (any row in ranked.rows { identical(row, after) })
      and is_undisputed(before, plain) {
    spec own = amendments_to(before.name, amended_by(loaded))
    spec additions = added_by(loaded)
    prove decider_in(own, []) is none
    prove names_in(additions).has(before.name)
    prove not has_rivals(own) by {
      if additions.first_where(
        addition => is_history_of(before.history, addition, own, ordered_by(loaded), [])
      ) is some(addition) {
        replaced_has_no_rivals(before.history, addition, own, ordered_by(loaded))
      }
    }

    prove are_distinct(names_in(additions))
    if additions.first_where(addition => addition.rule.name == before.name) is some(addition) {
      prove is_as_amended(before, addition.rule, own, [])
      undisputed_rows_are_alike(before, after, addition.rule, own, ranking, input)
    }
  }
}

spec fn is_undisputed(row: Row<Int>, assembly: Assembly<Int>) -> Bool {
  (any event in row.history { event.change is :replaced(_, _) })
    or every problem in assembly.problems {
      if problem is :rival_replacements(rule, _) { rule != row.name }
    }
}

proof fn replaced_has_no_rivals(
  history: [Event<Int>],
  addition: Addition<Int>,
  own: [Amendment<Int>],
  orders: [Order],
) {
  require is_history_of(history, addition, own, orders, [])
  claim if any event in history { event.change is :replaced(_, _) } { not has_rivals(own) }
}

proof fn undisputed_rows_are_alike(
  before: Row<Int>,
  after: Row<Int>,
  added: Rule<Int>,
  own: [Amendment<Int>],
  ranking: [Text],
  input: Input,
) {
  require not has_rivals(own),
    is_as_amended(before, added, own, []),
    is_as_amended(after, added, own, ranking)
  claim after.outcome == before.outcome and after.matches(input) == before.matches(input)

  prove every a in own {
    every b in own {
      if a.action is :replace(x, _) and b.action is :replace(y, _) and x == y {
        x.matches(input) == y.matches(input)
      }
    }
  } by {
    if a.action is :replace(x, _) and b.action is :replace(y, _) {
      equal_conditions_match_alike(x, y)
    }
  }
}

spec fn says_decided_by(row: Row<Int>, pack: Text) -> Bool {
  any event in row.history { event.change is :decided_by(decider) and decider == pack }
}

spec fn is_passed_over(replacement: Amendment<Int>, own: [Amendment<Int>]) -> Bool {
  not has_backer(replacement.pack, own) and any winner in own {
    winner.action is :replace(_, _) and has_backer(winner.pack, own)
  }
}

// A pack can't be its own backer.
spec fn has_backer(pack: Text, own: [Amendment<Int>]) -> Bool {
  any backer in own { backer.pack != pack and backer.action == :prefer(pack) }
}

proof fn standing_replacements_agree(own: [Amendment<Int>], ranking: [Text]) {
  claim every a in own {
    every b in own {
      if stands(a, own, ranking) and stands(b, own, ranking) { a.action == b.action }
    }
  }

  if decider_in(own, ranking) is some(pack) {
    spec chosen = choices(pack, own)
    prove every amendment in chosen { contends(amendment, chosen) }
  }
}

proof fn merged_alike<Outcome: Owned + Copy>(a: [Pack<Outcome>], b: [Pack<Outcome>]) {
  require is_permutation(a, b)

  claim (merge(a) succeeds) == (merge(b) succeeds)
  claim if merge(a) succeeds { identical(merge(a), merge(b)) }
  claim if merge(a) fails first and merge(b) fails second { first == second }

  sorted_alike(a, b)
}

proof fn sorted_alike<Outcome: Owned + Copy>(a: [Pack<Outcome>], b: [Pack<Outcome>]) {
  require is_permutation(a, b)

  claim (in_name_order(a) succeeds) == (in_name_order(b) succeeds)
  claim if in_name_order(a) succeeds { identical(in_name_order(a), in_name_order(b)) }
  claim if in_name_order(a) fails first and in_name_order(b) fails second { first == second }

  if in_name_order(a) returns x and in_name_order(b) returns y {
    permutation_sorted(x, y, (p, q) => p.name < q.name)
  }
}
