// Pools the packs' declarations. This is the only step that sees the order in which packs were
// loaded, and it puts them in order of name, so nothing after it can depend on that order.

import ../failures { AssemblyError }
import ../packs { Addition, Amendment, Order, Pack }
import ../terms/terms {
  added_by, amended_by, are_distinct, has_unique_names, is_added_twice, is_first_shared_name,
  is_shared_name, names_in, ordered_by, pack_names, same_members,
}

pub type Declarations<Outcome: Owned> {
  pub readonly packs: List<Text>,
  pub readonly additions: List<Addition<Outcome>>,
  pub readonly orders: List<Order>,
  pub readonly amendments: List<Amendment<Outcome>>,
}
  claim are_distinct(names_in(@additions))

pub fn merge<Outcome: Owned + Copy>(loaded: [Pack<Outcome>]) -> Declarations<Outcome> {
  claim if succeeds { same_members(result.additions, added_by(loaded)) }
  claim if succeeds { same_members(result.orders, ordered_by(loaded)) }
  claim if succeeds { same_members(result.amendments, amended_by(loaded)) }
  claim if succeeds { is_permutation(result.amendments, amended_by(loaded)) }
  claim if succeeds { same_members(result.packs, pack_names(loaded)) }
  claim never fails :order_loop(_) | :duplicate_rank(_)
  claim succeeds == has_unique_names(loaded)
  claim if fails :duplicate_pack(name) { is_shared_name(name, loaded) }
  claim if fails :duplicate_rule(rule, first, second) {
    is_added_twice(rule, first, second, added_by(loaded))
  }

  by_name = in_name_order(loaded)
  additions = by_name.flat_map(pack => pack.additions)
  proof {
    sorting_keeps_names(by_name, loaded)
    sorting_keeps_items(by_name, loaded, pack => pack.amendments)
    sorting_keeps_items(by_name, loaded, pack => pack.orders)
    sorting_keeps_items(by_name, loaded, pack => pack.additions)
  }

  check_rule_names(additions)
  Declarations {
    packs: by_name.map(pack => pack.name),
    additions,
    orders: by_name.flat_map(pack => pack.orders),
    amendments: by_name.flat_map(pack => pack.amendments),
  }
}

pub fn in_name_order<Outcome: Owned + Copy>(loaded: [Pack<Outcome>]) -> List<Pack<Outcome>> {
  claim succeeds == loaded.all_distinct(pack => pack.name)
  claim succeeds or (fails :duplicate_pack(name) and is_first_shared_name(name, loaded))
  claim if succeeds {
    is_permutation(result, loaded) and result.strictly_sorted((a, b) => a.name < b.name)
  }

  by_name = loaded.sorted_by(pack => pack.name)
  for i in 1..by_name.size {
    // No name has come twice so far.
    invariant by_name.first_items(i).strictly_sorted((a, b) => a.name < b.name)

    if by_name[i - 1].name == by_name[i].name {
      proof {
        first_repeat_is_first_shared(by_name, i)
        sorting_keeps_shared_names(by_name, loaded)
      }

      fail AssemblyError.duplicate_pack(by_name[i].name)
    }
  }

  by_name
}

fn check_rule_names<Outcome: Owned>(additions: [Addition<Outcome>]) {
  claim succeeds == are_distinct(names_in(additions))
  claim succeeds
    or (fails :duplicate_rule(rule, first, second)
      and is_added_twice(rule, first, second, additions))

  var pack_of = Map<Text, Text>()
  for at, addition in additions {
    invariant every name, pack in pack_of {
      any earlier in additions[..at] { earlier.rule.name == name and earlier.pack == pack }
    }

    if pack_of.put(addition.rule.name, addition.pack) is some(first_pack) {
      fail AssemblyError.duplicate_rule(addition.rule.name, first_pack, addition.pack)
    }
  }
}

proof fn first_repeat_is_first_shared<Outcome: Owned>(packs: [Pack<Outcome>], at: Int) {
  require 1 <= at < packs.size, packs[at - 1].name == packs[at].name
  require packs.sorted((a, b) => a.name < b.name)
  require packs[..at].strictly_sorted((a, b) => a.name < b.name)
  claim is_first_shared_name(packs[at].name, packs)

  prove every i in 0..at - 1 { not is_shared_name(packs[i].name, packs) }
}

proof fn sorting_keeps_shared_names<Outcome: Owned>(a: [Pack<Outcome>], b: [Pack<Outcome>]) {
  require is_permutation(a, b)
  claim every name: Text { is_shared_name(name, a) == is_shared_name(name, b) }
}

proof fn sorting_keeps_names<Outcome: Owned>(a: [Pack<Outcome>], b: [Pack<Outcome>]) {
  require is_permutation(a, b)
  claim is_permutation(names_in(added_by(a)), names_in(added_by(b)))

  sorting_keeps_items(a, b, pack => pack.additions)
}

proof fn sorting_keeps_items<T: Exact, Item: Exact>(a: [T], b: [T], items_of: fn(T) -> [Item]) {
  require is_permutation(a, b)
  claim is_permutation(a.flat_map(items_of), b.flat_map(items_of))
  claim same_members(a.flat_map(items_of), b.flat_map(items_of))

  prove every item in a.flat_map(items_of) + b.flat_map(items_of) {
    a.flat_map(items_of).count_of(item) == b.flat_map(items_of).count_of(item)
  } by {
    // Each count is a sum over the packs.
    counted_by_pack(a, items_of, item)
    counted_by_pack(b, items_of, item)

    // Reordering doesn't change a sum.
    permutation_sum(a, b, pack => items_of(pack).count_of(item))
  }
}

proof fn counted_by_pack<T: Exact, Item: Exact>(packs: [T], items_of: fn(T) -> [Item], item: Item) {
  claim packs.flat_map(items_of).count_of(item) == packs.sum(pack => items_of(pack).count_of(item))
}
