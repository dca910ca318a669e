// The terms for claims about a name that's used twice.

import ../packs { Addition, Pack }
import ./list_terms { are_distinct }
import ./pack_terms { added_by, names_in }

// No two packs share a name, and no two rules do.
pub spec fn has_unique_names<Outcome: Owned>(packs: [Pack<Outcome>]) -> Bool {
  packs.all_distinct(pack => pack.name) and are_distinct(names_in(added_by(packs)))
}

pub spec fn is_shared_name<Outcome: Owned>(name: Str, packs: [Pack<Outcome>]) -> Bool {
  packs.count(pack => pack.name == name) > 1
}

// Each of these packs adds the rule. If they're the same pack, it adds the rule twice.
pub spec fn is_added_twice<Outcome: Owned>(
  rule: Str,
  first_pack: Str,
  second_pack: Str,
  additions: [Addition<Outcome>],
) -> Bool {
  names_in(additions).count_of(rule) > 1
    and (any addition in additions { addition.rule.name == rule and addition.pack == first_pack })
    and any addition in additions { addition.rule.name == rule and addition.pack == second_pack }
    and (first_pack != second_pack
      or additions.count(addition => addition.rule.name == rule and addition.pack == first_pack)
        > 1)
}

pub spec fn is_first_repeat(name: Str, ranking: [Text]) -> Bool {
  any at in 0..ranking.size {
    ranking[at] == name and ranking[..at].has(name) and are_distinct(ranking[..at])
  }
}
