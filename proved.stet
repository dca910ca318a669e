// Laws about more than one call. This file is only here for its proofs.

import ./core/merging { in_name_order, merge }
import ./rulepacks { Order, Pack, assemble }

pub proof fn load_order_is_ignored(a: [Pack<Int>], b: [Pack<Int>]) {
  require is_permutation(a, b)

  claim if assemble(a) returns first and assemble(b) returns second { identical(first, second) }
  claim if assemble(a) succeeds and assemble(b) fails { false }
  claim if assemble(a) fails first and assemble(b) fails second { first == second }

  merged_alike(a, b)
}

proof fn merged_alike(a: [Pack<Int>], b: [Pack<Int>]) {
  require is_permutation(a, b)

  claim (merge(a) succeeds) == (merge(b) succeeds)
  claim if merge(a) succeeds { identical(merge(a), merge(b)) }
  claim if merge(a) fails first and merge(b) fails second { first == second }

  sorted_alike(a, b)
}

proof fn sorted_alike(a: [Pack<Int>], b: [Pack<Int>]) {
  require is_permutation(a, b)

  claim (in_name_order(a) succeeds) == (in_name_order(b) succeeds)
  claim if in_name_order(a) succeeds { identical(in_name_order(a), in_name_order(b)) }
  claim if in_name_order(a) fails first and in_name_order(b) fails second { first == second }

  if in_name_order(a) returns x and in_name_order(b) returns y {
    permutation_sorted(x, y, (p, q) => p.name < q.name)
  }
}
