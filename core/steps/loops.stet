// Adds orders to those that the packs declared, without ever making a loop.

import ../packs { Order }
import ../terms/terms { are_distinct, declares, is_loop, keeps_orders, same_members }
import ./ordering

// Takes the wanted orders in turn, and returns those that it keeps. It passes over one if the
// declared orders, with those kept so far, already lead from its second rule to its first.
pub fn passing_over(names: [Text], declared: [Order], wanted: [Order]) -> List<Order> {
  spec is_valid = are_distinct(names) and keeps_orders(names, declared)
  claim every order in result { wanted.has(order) }
  claim if is_valid { has_no_loop(names, declared + result) }
  claim if is_valid {
    every order in wanted {
      result.has(order)
        or is_chained(names, declared + result, order.second, order.first, names.size)
    }
  }

  position_of = ordering.positions(names)
  var earlier = ordering.predecessors(names, declared)
  var kept = List<Order>(), searched: Size? = none, leads_to_first = List<Bool>()

  // Every order leads to a higher level, so none is part of a loop.
  spec var levels = range_list(0, names.size)
  for at, order in wanted {
    invariant earlier.size == names.size and stay_inside(earlier)
    invariant every done in kept { wanted.has(done) }
    invariant if is_valid { mirrors(earlier, names, declared + kept) }
    invariant if is_valid { are_levels(levels, earlier) }
    invariant if searched is some(end) { marks_leaders(leads_to_first, earlier, end) }
    invariant every done in wanted[..at] {
      kept.has(done)
        or (position_of.get(done.second) is some(from)
          and position_of.get(done.first) is some(to)
          and reaches(earlier, from, to, names.size))
    }

    first = position_of[order.first]
    second = position_of[order.second]

    // An order that's kept adds no way to its own first rule, so one search serves a run of them.
    if searched != first {
      leads_to_first = leaders(earlier, first)
      searched = first
    }

    if not leads_to_first[second] {
      spec before = earlier
      spec lower = levels
      earlier[second].push(first)
      kept.push(order)
      spec levels = raised(lower, leads_to_first, first)
      prove every from in 0..names.size {
        every to in 0..names.size {
          if reaches(before, from, to, names.size) { reaches(earlier, from, to, names.size) }
        }
      } by {
        chains_stay(before, earlier, from, to, names.size, names.size)
      }
    }
  }

  prove if is_valid { has_no_loop(names, declared + kept) } by {
    levels_rule_out_loops(levels, earlier, names, declared + kept)
  }

  prove every from in 0..names.size {
    every to in 0..names.size {
      if is_valid and reaches(earlier, from, to, names.size) {
        is_chained(names, declared + kept, names[from], names[to], names.size)
      }
    }
  } by {
    chains_have_names(earlier, names, declared + kept, from, to, names.size)
  }

  kept
}

// Marks `end`, and each rule from which a chain of orders leads to it.
fn leaders(earlier: [List<Size>], end: Size) -> List<Bool> {
  proved require stay_inside(earlier) and end < earlier.size
  claim never panics
  claim marks_leaders(result, earlier, end)

  var leads = List.filled(earlier.size, false), waiting: List<Size> = [end]
  while waiting.pop() is some(rule) {
    decreases (leads.count(is_marked => not is_marked), waiting.size)
    invariant (end < leads.size and leads[end]) or waiting.has(end)
    invariant every marked in 0..earlier.size {
      every other in earlier[marked] {
        if leads[marked] { (other < leads.size and leads[other]) or waiting.has(other) }
      }
    }

    invariant every other in 0..earlier.size {
      if leads[other] or waiting.has(other) {
        reaches(earlier, other, end, leads.count(is_marked => is_marked))
      }
    }

    if not leads[rule] {
      spec steps = leads.count(is_marked => is_marked)
      prove every other in 0..earlier.size {
        if reaches(earlier, other, end, steps) { reaches(earlier, other, end, steps + 1) }
      }

      leads[rule] = true
      waiting.extend(earlier[rule])
    }
  }

  prove every other in 0..earlier.size {
    if leads[other] { reaches(earlier, other, end, earlier.size) }
  } by {
    chains_stay(earlier, earlier, other, end, leads.count(is_marked => is_marked), earlier.size)
  }

  leads
}

pub spec fn has_no_loop(names: [Text], orders: [Order]) -> Bool {
  every steps: List<Order> { not is_loop(steps, names, orders) }
}

// A chain of at most this many orders leads from one rule to the other, by way of these rules.
pub spec fn is_chained(names: [Text], orders: [Order], from: Str, to: Str, steps: Int) -> Bool {
  decreases steps

  from == to
    or (steps > 0 and any via in names {
      declares(orders, from, via) and is_chained(names, orders, via, to, steps - 1)
    })
}

// The same, for the rules' positions.
spec fn reaches(earlier: [List<Size>], from: Int, to: Int, steps: Int) -> Bool {
  decreases steps

  from == to
    or (steps > 0 and any via in 0..earlier.size {
      (any other in earlier[via] { other == from }) and reaches(earlier, via, to, steps - 1)
    })
}

spec fn stay_inside(earlier: [List<Size>]) -> Bool {
  every firsts in earlier {
    every first in firsts { first < earlier.size }
  }
}

spec fn mirrors(earlier: [List<Size>], names: [Text], orders: [Order]) -> Bool {
  earlier.size == names.size and every first in 0..names.size {
    every second in 0..names.size {
      earlier[second].has(first) == declares(orders, names[first], names[second])
    }
  }
}

spec fn marks_leaders(marks: [Bool], earlier: [List<Size>], end: Int) -> Bool {
  marks.size == earlier.size
    and 0 <= end < marks.size
    and marks[end]
    and every rule in 0..marks.size {
      if marks[rule] {
        reaches(earlier, rule, end, earlier.size)
          and every other in earlier[rule] { other < marks.size and marks[other] }
      }
    }
}

spec fn are_levels(levels: [Int], earlier: [List<Size>]) -> Bool {
  levels.size == earlier.size and every second in 0..earlier.size {
    levels[second] >= 0
      and every first in earlier[second] { first < levels.size and levels[first] < levels[second] }
  }
}

// Lifts each rule that isn't marked above the level of `first`.
spec fn raised(levels: [Int], marks: [Bool], first: Int) -> [Int] {
  lift = (levels.get(first) else 0) + 1
  range_list(0, levels.size)
    .map(rule => levels[rule] + if marks.get(rule) == true { 0 } else { lift })
}

// More orders, or more steps, lose no chain.
proof fn chains_stay(a: [List<Size>], b: [List<Size>], from: Int, to: Int, steps: Int, more: Int) {
  require a.size == b.size, steps <= more
  require every second in 0..a.size {
    every first in a[second] { b[second].has(first) }
  }

  decreases steps
  claim if reaches(a, from, to, steps) { reaches(b, from, to, more) }

  if steps > 0 {
    prove every via in 0..a.size {
      if reaches(a, via, to, steps - 1) { reaches(b, via, to, more - 1) }
    } by {
      chains_stay(a, b, via, to, steps - 1, more - 1)
    }
  }
}

proof fn chains_have_names(
  earlier: [List<Size>],
  names: [Text],
  orders: [Order],
  from: Int,
  to: Int,
  steps: Int,
) {
  require mirrors(earlier, names, orders), 0 <= from < names.size, 0 <= to < names.size
  decreases steps
  claim if reaches(earlier, from, to, steps) {
    is_chained(names, orders, names[from], names[to], steps)
  }

  if steps > 0 {
    prove every via in 0..names.size {
      if reaches(earlier, via, to, steps - 1) {
        is_chained(names, orders, names[via], names[to], steps - 1)
      }
    } by {
      chains_have_names(earlier, names, orders, via, to, steps - 1)
    }
  }
}

proof fn levels_rule_out_loops(
  levels: [Int],
  earlier: [List<Size>],
  names: [Text],
  orders: [Order],
) {
  require mirrors(earlier, names, orders), are_levels(levels, earlier)
  claim has_no_loop(names, orders)

  prove every steps: List<Order> { not is_loop(steps, names, orders) } by {
    loop_has_no_levels(steps, levels, names, orders)
  }
}

// A list that keeps the orders gives each rule a level, which is its position.
pub proof fn kept_orders_have_no_loop(names: [Text], orders: [Order]) {
  require keeps_orders(names, orders)
  claim has_no_loop(names, orders)

  prove every steps: List<Order> { not is_loop(steps, names, orders) } by {
    loop_has_no_levels(steps, range_list(0, names.size), names, orders)
  }
}

proof fn loop_has_no_levels(steps: [Order], levels: [Int], names: [Text], orders: [Order]) {
  require levels.size == names.size
  require every i in 0..names.size {
    every j in 0..names.size {
      if declares(orders, names[i], names[j]) { levels[i] < levels[j] }
    }
  }

  claim not is_loop(steps, names, orders)

  if is_loop(steps, names, orders) {
    // Each step of a loop would climb, and yet the last comes back to the first.
    spec heights = steps.map(step => levels.get(names.find(step.first) else 0) else 0)
    rising_ends_higher(heights, heights.size - 1)
  }
}

proof fn rising_ends_higher(heights: [Int], at: Int) {
  require 0 <= at < heights.size, every i in 1..heights.size { heights[i - 1] < heights[i] }
  decreases at
  claim heights[0] <= heights[at]

  if at > 0 { rising_ends_higher(heights, at - 1) }
}

pub proof fn same_rules_same_loops(a: [Text], b: [Text], orders: [Order]) {
  require same_members(a, b), has_no_loop(a, orders)
  claim has_no_loop(b, orders)
}
