// Why the ranking's orders never make a loop. `earlier` has, for each rule's position, those of the
// rules that are ordered before it.

import ../packs { Order }
import ../terms/list_terms { same_members }
import ../terms/order_terms { declares, is_loop, keeps_orders }

pub spec fn has_no_loop(names: [Text], orders: [Order]) -> Bool {
  every steps: List<Order> { not is_loop(steps, names, orders) }
}

// Each wanted order was kept, or else would have closed a loop.
pub spec fn are_kept_or_loop(
  wanted: [Order],
  kept: [Order],
  names: [Text],
  declared: [Order],
) -> Bool {
  every order in wanted {
    kept.has(order) or is_chained(names, declared + kept, order.second, order.first, names.size)
  }
}

// A chain of at most this many orders leads from one rule to the other, by way of these rules.
pub spec fn is_chained(names: [Text], orders: [Order], from: Str, to: Str, steps: Int) -> Bool {
  decreases steps

  from == to
    or (steps > 0 and any via in names {
      declares(orders, from, via) and is_chained(names, orders, via, to, steps - 1)
    })
}

// The same, for the rules' positions.
pub spec fn reaches(earlier: [List<Size>], from: Int, to: Int, steps: Int) -> Bool {
  decreases steps

  from == to
    or (steps > 0 and any via in 0..earlier.size {
      (any other in earlier[via] { other == from }) and reaches(earlier, via, to, steps - 1)
    })
}

pub spec fn stay_inside(earlier: [List<Size>]) -> Bool {
  every firsts in earlier {
    every first in firsts { first < earlier.size }
  }
}

pub spec fn mirrors(earlier: [List<Size>], names: [Text], orders: [Order]) -> Bool {
  earlier.size == names.size and every first in 0..names.size {
    every second in 0..names.size {
      earlier[second].has(first) == declares(orders, names[first], names[second])
    }
  }
}

pub spec fn marks_leaders(marks: [Bool], earlier: [List<Size>], end: Int) -> Bool {
  marks.size == earlier.size
    and 0 <= end < marks.size
    and marks[end]
    and every rule in 0..marks.size {
      if marks[rule] {
        reaches(earlier, rule, end, earlier.size)
          and every other in earlier[rule] { other < marks.size and marks[other] }
      }
    }
}

pub spec fn are_levels(levels: [Int], earlier: [List<Size>]) -> Bool {
  levels.size == earlier.size and every second in 0..earlier.size {
    levels[second] >= 0
      and every first in earlier[second] { first < levels.size and levels[first] < levels[second] }
  }
}

// Lifts each rule that isn't marked above the level of `first`.
pub spec fn raised(levels: [Int], marks: [Bool], first: Int) -> [Int] {
  lift = (levels.get(first) else 0) + 1
  range_list(0, levels.size)
    .map(rule => levels[rule] + if marks.get(rule) == true { 0 } else { lift })
}

// More orders, or more steps, lose no chain.
pub proof fn chains_stay(
  a: [List<Size>],
  b: [List<Size>],
  from: Int,
  to: Int,
  steps: Int,
  more: Int,
) {
  require a.size == b.size, steps <= more
  require every second in 0..a.size {
    every first in a[second] { b[second].has(first) }
  }

  decreases steps
  claim if reaches(a, from, to, steps) { reaches(b, from, to, more) }

  if steps > 0 {
    prove every via in 0..a.size {
      if reaches(a, via, to, steps - 1) { reaches(b, via, to, more - 1) }
    } by {
      chains_stay(a, b, via, to, steps - 1, more - 1)
    }
  }
}

pub proof fn chains_have_names(
  earlier: [List<Size>],
  names: [Text],
  orders: [Order],
  from: Int,
  to: Int,
  steps: Int,
) {
  require mirrors(earlier, names, orders), 0 <= from < names.size, 0 <= to < names.size
  decreases steps
  claim if reaches(earlier, from, to, steps) {
    is_chained(names, orders, names[from], names[to], steps)
  }

  if steps > 0 {
    prove every via in 0..names.size {
      if reaches(earlier, via, to, steps - 1) {
        is_chained(names, orders, names[via], names[to], steps - 1)
      }
    } by {
      chains_have_names(earlier, names, orders, via, to, steps - 1)
    }
  }
}

pub proof fn levels_rule_out_loops(
  levels: [Int],
  earlier: [List<Size>],
  names: [Text],
  orders: [Order],
) {
  require mirrors(earlier, names, orders), are_levels(levels, earlier)
  claim has_no_loop(names, orders)

  prove every steps: List<Order> { not is_loop(steps, names, orders) } by {
    loop_has_no_levels(steps, levels, names, orders)
  }
}

// A list that keeps the orders gives each rule a level, which is its position.
pub proof fn kept_orders_have_no_loop(names: [Text], orders: [Order]) {
  require keeps_orders(names, orders)
  claim has_no_loop(names, orders)

  prove every steps: List<Order> { not is_loop(steps, names, orders) } by {
    loop_has_no_levels(steps, range_list(0, names.size), names, orders)
  }
}

proof fn loop_has_no_levels(steps: [Order], levels: [Int], names: [Text], orders: [Order]) {
  require levels.size == names.size
  require every i in 0..names.size {
    every j in 0..names.size {
      if declares(orders, names[i], names[j]) { levels[i] < levels[j] }
    }
  }

  claim not is_loop(steps, names, orders)

  if is_loop(steps, names, orders) {
    // Each step of a loop would climb, and yet the last comes back to the first.
    spec heights = steps.map(step => levels.get(names.find(step.first) else 0) else 0)
    rising_ends_higher(heights, heights.size - 1)
  }
}

proof fn rising_ends_higher(heights: [Int], at: Int) {
  require 0 <= at < heights.size, every i in 1..heights.size { heights[i - 1] < heights[i] }
  decreases at
  claim heights[0] <= heights[at]

  if at > 0 { rising_ends_higher(heights, at - 1) }
}

pub proof fn same_rules_same_loops(a: [Text], b: [Text], orders: [Order]) {
  require same_members(a, b), has_no_loop(a, orders)
  claim has_no_loop(b, orders)
}
