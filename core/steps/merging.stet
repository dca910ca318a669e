// Pools the packs' declarations. This is the only step that sees the order in which packs were
// loaded, and it puts them in order of name, so nothing after it can depend on that order.

import ../failures { AssemblyError }
import ../packs { Addition, Amendment, Order, Pack }
import ../proofs/merging_proofs {
  first_repeat_is_first_shared, is_first_shared_name, sorting_keeps_items, sorting_keeps_names,
  sorting_keeps_shared_names,
}
import ../terms/duplicate_terms { has_unique_names, is_added_twice, is_shared_name }
import ../terms/list_terms { are_distinct, same_members }
import ../terms/pack_terms { added_by, amended_by, names_in, ordered_by, pack_names }

pub type Declarations<Outcome: Owned> {
  pub readonly packs: List<Text>,
  pub readonly additions: List<Addition<Outcome>>,
  pub readonly orders: List<Order>,
  pub readonly amendments: List<Amendment<Outcome>>,
}
  claim are_distinct(names_in(@additions))

pub fn merge<Outcome: Owned + Copy>(loaded: [Pack<Outcome>]) -> Declarations<Outcome> {
  claim if succeeds { same_members(result.additions, added_by(loaded)) }
  claim if succeeds { same_members(result.orders, ordered_by(loaded)) }
  claim if succeeds { same_members(result.amendments, amended_by(loaded)) }
  claim if succeeds { is_permutation(result.amendments, amended_by(loaded)) }
  claim if succeeds { same_members(result.packs, pack_names(loaded)) }
  claim never fails :order_loop(_) | :duplicate_rank(_)
  claim succeeds == has_unique_names(loaded)
  claim if fails :duplicate_pack(name) { is_shared_name(name, loaded) }
  claim if fails :duplicate_rule(rule, first, second) {
    is_added_twice(rule, first, second, added_by(loaded))
  }

  by_name = in_name_order(loaded)
  additions = by_name.flat_map(pack => pack.additions)
  proof {
    sorting_keeps_names(by_name, loaded)
    sorting_keeps_items(by_name, loaded, pack => pack.amendments)
    sorting_keeps_items(by_name, loaded, pack => pack.orders)
    sorting_keeps_items(by_name, loaded, pack => pack.additions)
  }

  check_rule_names(additions)
  Declarations {
    packs: by_name.map(pack => pack.name),
    additions,
    orders: by_name.flat_map(pack => pack.orders),
    amendments: by_name.flat_map(pack => pack.amendments),
  }
}

pub fn in_name_order<Outcome: Owned + Copy>(loaded: [Pack<Outcome>]) -> List<Pack<Outcome>> {
  claim succeeds == loaded.all_distinct(pack => pack.name)
  claim succeeds or (fails :duplicate_pack(name) and is_first_shared_name(name, loaded))
  claim if succeeds {
    is_permutation(result, loaded) and result.strictly_sorted((a, b) => a.name < b.name)
  }

  by_name = loaded.sorted_by(pack => pack.name)
  for i in 1..by_name.size {
    // No name has come twice so far.
    invariant by_name.first_items(i).strictly_sorted((a, b) => a.name < b.name)

    if by_name[i - 1].name == by_name[i].name {
      proof {
        first_repeat_is_first_shared(by_name, i)
        sorting_keeps_shared_names(by_name, loaded)
      }

      fail AssemblyError.duplicate_pack(by_name[i].name)
    }
  }

  by_name
}

fn check_rule_names<Outcome: Owned>(additions: [Addition<Outcome>]) {
  claim succeeds == are_distinct(names_in(additions))
  claim succeeds
    or (fails :duplicate_rule(rule, first, second)
      and is_added_twice(rule, first, second, additions))

  var pack_of = Map<Text, Text>()
  for at, addition in additions {
    invariant every name, pack in pack_of {
      any earlier in additions[..at] { earlier.rule.name == name and earlier.pack == pack }
    }

    if pack_of.put(addition.rule.name, addition.pack) is some(first_pack) {
      fail AssemblyError.duplicate_rule(addition.rule.name, first_pack, addition.pack)
    }
  }
}
