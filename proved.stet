// Laws about more than one call. This file is only here for its proofs.

import ./core/merging { in_name_order }
import ./rulepacks { Pack, assemble }

pub proof fn load_order_is_ignored(a: [Pack<Int>], b: [Pack<Int>]) {
  require is_permutation(a, b)

  claim if assemble(a) returns first { assemble(b) succeeds and identical(assemble(b), first) }
  claim if assemble(a) fails :order_loop(steps) {
    assemble(b) fails :order_loop(same) and same == steps
  }

  sorted_alike(a, b)
}

proof fn sorted_alike(a: [Pack<Int>], b: [Pack<Int>]) {
  require is_permutation(a, b)

  claim (in_name_order(a) succeeds) == (in_name_order(b) succeeds)
  claim if in_name_order(a) succeeds { identical(in_name_order(a), in_name_order(b)) }

  permutation_distinct(a, b, pack => pack.name)
  if in_name_order(a) returns x and in_name_order(b) returns y {
    permutation_transitive(x, a, b)
    permutation_transitive(x, b, y)
    permutation_sorted(x, y, (p, q) => p.name < q.name)
  }
}
