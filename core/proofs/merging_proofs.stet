// Why sorting the packs by name loses nothing, and finds the first name that two share.

import ../packs { Pack }
import ../terms/duplicate_terms { is_shared_name }
import ../terms/list_terms { same_members }
import ../terms/pack_terms { added_by, names_in }

// Two packs have this name, and no two have one that sorts before it.
pub spec fn is_first_shared_name<Outcome: Owned>(name: Str, packs: [Pack<Outcome>]) -> Bool {
  is_shared_name(name, packs) and every pack in packs {
    if pack.name < name { not is_shared_name(pack.name, packs) }
  }
}

pub proof fn first_repeat_is_first_shared<Outcome: Owned>(packs: [Pack<Outcome>], at: Int) {
  require 1 <= at < packs.size, packs[at - 1].name == packs[at].name
  require packs.sorted((a, b) => a.name < b.name)
  require packs[..at].strictly_sorted((a, b) => a.name < b.name)
  claim is_first_shared_name(packs[at].name, packs)

  prove every i in 0..at - 1 { not is_shared_name(packs[i].name, packs) }
}

pub proof fn sorting_keeps_shared_names<Outcome: Owned>(a: [Pack<Outcome>], b: [Pack<Outcome>]) {
  require is_permutation(a, b)
  claim every name: Text { is_shared_name(name, a) == is_shared_name(name, b) }
}

pub proof fn sorting_keeps_names<Outcome: Owned>(a: [Pack<Outcome>], b: [Pack<Outcome>]) {
  require is_permutation(a, b)
  claim is_permutation(names_in(added_by(a)), names_in(added_by(b)))

  sorting_keeps_items(a, b, pack => pack.additions)
}

pub proof fn sorting_keeps_items<T: Exact, Item: Exact>(a: [T], b: [T], items_of: fn(T) -> [Item]) {
  require is_permutation(a, b)
  claim is_permutation(a.flat_map(items_of), b.flat_map(items_of))
  claim same_members(a.flat_map(items_of), b.flat_map(items_of))

  prove every item in a.flat_map(items_of) + b.flat_map(items_of) {
    a.flat_map(items_of).count_of(item) == b.flat_map(items_of).count_of(item)
  } by {
    // Each count is a sum over the packs.
    counted_by_pack(a, items_of, item)
    counted_by_pack(b, items_of, item)

    // Reordering doesn't change a sum.
    permutation_sum(a, b, pack => items_of(pack).count_of(item))
  }
}

proof fn counted_by_pack<T: Exact, Item: Exact>(packs: [T], items_of: fn(T) -> [Item], item: Item) {
  claim packs.flat_map(items_of).count_of(item) == packs.sum(pack => items_of(pack).count_of(item))
}
