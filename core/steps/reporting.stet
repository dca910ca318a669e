// Makes the list of problems, once the rows are in their final order.

import ../packs { Amendment, Order }
import ../problems { Problem }
import ../proofs/report_proofs {
  are_findings_of, are_narrowers_of, reports_all_missing, reports_just_the_rivals,
}
import ../proofs/settling_proofs { accounts_for_overlaps, is_placed, same_overlaps_same_account }
import ../ranks { Ranking }
import ../rows { Row }
import ../terms/list_terms { are_distinct, same_members }
import ../terms/missing_terms {
  is_really_missing, replaces, reports_missing_names, reports_missing_packs,
  reports_missing_replacements,
}
import ../terms/narrowing_terms {
  repeats_no_narrowed_to_nothing, reports_narrowed_to_nothing, says_narrowed_to_nothing,
}
import ../terms/pack_terms { names_in }
import ../terms/row_terms { names_of }
import ./amending { Findings }
import ./merging { Declarations }

// The kinds come in the order that NOTES.md gives. `overlaps` is those that are still open.
pub fn all_problems<Outcome: Owned + Equal>(
  rows: [Row<Outcome>],
  findings: Findings,
  take overlaps: List<Problem>,
  declared: Declarations<Outcome>,
  ranking: Ranking,
) -> List<Problem> {
  spec are_final = is_placed(rows, declared)
    and are_findings_of(findings, rows, declared.amendments, ranking.packs)
    and accounts_for_overlaps(old overlaps, rows, declared.orders, ranking.packs)
    and every problem in old overlaps { problem is :unordered_overlap(_, _, _) }

  claim if are_final { reports_all_missing(result, declared, ranking.packs) }
  claim if are_final { reports_just_the_rivals(result, declared, ranking.packs) }
  claim if are_final {
    reports_narrowed_to_nothing(result, rows) and repeats_no_narrowed_to_nothing(result)
  }

  claim if are_final {
    accounts_for_overlaps(result, rows, declared.orders, ranking.packs)
  }

  spec open = overlaps
  names = rows.map(row => row.name)
  found = missing_packs(ranking.packs, declared.packs)
    + missing_names(names, declared.orders, declared.amendments)
    + missing_replacements(names, declared.amendments)
    + rivalries(names, findings.rivals)
    + narrowed_to_nothing(rows, findings.narrowers)
    + overlaps

  proof if are_final {
    prove same_members(names, names_in(declared.additions))
    prove reports_missing_names(found, names, declared.orders, declared.amendments)
    same_overlaps_same_account(open, found, rows, declared.orders, declared.orders, ranking.packs)
  }

  found
}

// Reports each ranked name that isn't a loaded pack's.
fn missing_packs(ranking: [Text], loaded: [Text]) -> List<Problem> {
  claim every problem in result { problem is :missing_pack(_) }
  claim reports_missing_packs(result, ranking, loaded)

  known = Set.of(loaded)
  ranking.filter(name => not known.has(name)).map(name => Problem.missing_pack(name))
}

// Reports each name that a pack uses and no pack adds.
fn missing_names<Outcome: Owned>(
  names: [Text],
  orders: [Order],
  amendments: [Amendment<Outcome>],
) -> List<Problem> {
  claim every problem in result { problem is :missing_anchor(_, _, _) | :missing_target(_, _) }
  claim reports_missing_names(result, names, orders, amendments)
  claim every problem in result { is_really_missing(problem, names, orders, amendments) }
  claim are_distinct(result)

  known = Set.of(names)
  var missing = Set<Missing>()
  for Order { pack, first, second } in orders {
    if not known.has(first) { missing.put(:anchor(pack, second, first)) }
    if not known.has(second) { missing.put(:anchor(pack, first, second)) }
  }

  for Amendment { pack, rule, .. } in amendments {
    if not known.has(rule) { missing.put(:target(pack, rule)) }
  }

  prove every order in orders {
    (names.has(order.first) or missing.has(:anchor(order.pack, order.second, order.first)))
      and (names.has(order.second) or missing.has(:anchor(order.pack, order.first, order.second)))
  }

  prove every amendment in amendments {
    names.has(amendment.rule) or missing.has(:target(amendment.pack, amendment.rule))
  }

  prove every name in missing { is_really_missing(name.problem(), names, orders, amendments) }
  found = missing.map(name => name.problem())
  prove every name in missing { found.has(name.problem()) }
  found
}

// Reports each preference for one of these rules that names a pack that doesn't replace it.
fn missing_replacements<Outcome: Owned>(
  names: [Text],
  amendments: [Amendment<Outcome>],
) -> List<Problem> {
  claim every problem in result { problem is :missing_replacement(_, _, _) }
  claim reports_missing_replacements(result, names, amendments)
  claim every problem in result { is_really_missing(problem, names, [], amendments) }
  claim are_distinct(result)

  known = Set.of(names)
  offered = offered_in(amendments)
  var missing = Set<Missing>()
  for at, Amendment { pack, rule, action } in amendments {
    invariant every name in missing {
      name is :replacement(_, _, _) and is_really_missing(name.problem(), names, [], amendments)
    }

    invariant every done in amendments[..at] {
      if done.action is :prefer(other) and known.has(done.rule) {
        offered.has((other, done.rule)) or missing.has(:replacement(done.pack, done.rule, other))
      }
    }

    if action is :prefer(preferred) and known.has(rule) and not offered.has((preferred, rule)) {
      missing.put(:replacement(pack, rule, preferred))
    }
  }

  found = missing.map(name => name.problem())
  prove every name in missing { found.has(name.problem()) }
  found
}

// The pack and the rule of each replacement.
fn offered_in<Outcome: Owned>(amendments: [Amendment<Outcome>]) -> Set<(Text, Text)> {
  claim every pack: Text {
    every rule: Text { result.has((pack, rule)) == replaces(pack, rule, amendments) }
  }

  var offered = Set<(Text, Text)>()
  for Amendment { pack, rule, action } in amendments {
    if action is :replace(_, _) { offered.put((pack, rule)) }
  }

  offered
}

// A Problem can hold a Map, so it can't go in a Set. This can.
type Missing =
  | anchor(pack: Text, rule: Text, anchor: Text)
  | target(pack: Text, rule: Text)
  | replacement(pack: Text, rule: Text, preferred: Text)

fn Missing.problem(self) -> Problem {
  match self {
    :anchor(pack, rule, anchor) => :missing_anchor(pack, rule, anchor)
    :target(pack, rule) => :missing_target(pack, rule)
    :replacement(pack, rule, preferred) => :missing_replacement(pack, rule, preferred)
  }
}

// Reports the open rivalries, in the order of these rules.
fn rivalries(names: [Text], rivals: Map<Text, List<Text>>) -> List<Problem> {
  claim every problem in result {
    problem is :rival_replacements(name, packs) and names.has(name) and rivals.get(name) == packs
  }

  claim every name in names {
    if rivals.has(name) {
      any problem in result { problem is :rival_replacements(rule, _) and rule == name }
    }
  }

  var found = List<Problem>()
  for name in names {
    if rivals.get(name) is some(packs) { found.push(:rival_replacements(name, packs)) }
  }

  found
}

// Reports the rules that are narrowed to nothing, in the order of these rows.
fn narrowed_to_nothing<Outcome: Owned>(
  rows: [Row<Outcome>],
  narrowers: Map<Text, List<Text>>,
) -> List<Problem> {
  spec are_theirs = every row in rows { are_narrowers_of(narrowers.get(row.name), row) }
  claim every problem in result { problem is :narrowed_to_nothing(_, _) }
  claim if are_theirs { reports_narrowed_to_nothing(result, rows) }
  claim if are_distinct(names_of(rows)) { repeats_no_narrowed_to_nothing(result) }

  var found = List<Problem>()
  for at, row in rows {
    invariant if are_theirs { reports_narrowed_to_nothing(found, rows[..at]) }
    invariant every problem in found {
      any done in rows[..at] { says_narrowed_to_nothing(problem, done.name) }
    }

    invariant if are_distinct(names_of(rows)) { repeats_no_narrowed_to_nothing(found) }

    if narrowers.get(row.name) is some(packs) { found.push(:narrowed_to_nothing(row.name, packs)) }
  }

  found
}
