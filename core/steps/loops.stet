// Adds orders to those that the packs declared, without ever making a loop.

import ../packs { Order }
import ../proofs/loop_proofs {
  are_kept_or_loop, are_levels, chains_have_names, chains_stay, has_no_loop, is_chained,
  levels_rule_out_loops, marks_leaders, mirrors, raised, reaches, stay_inside,
}
import ../terms/list_terms { are_distinct }
import ../terms/order_terms { keeps_orders }
import ./ordering

// Takes the wanted orders in turn, and returns those that fit. One doesn't if the declared orders,
// with those kept so far, already lead from its second rule to its first.
pub fn orders_that_fit(names: [Text], declared: [Order], wanted: [Order]) -> List<Order> {
  spec are_in_order = are_distinct(names) and keeps_orders(names, declared)
  claim every order in result { wanted.has(order) }
  claim if are_in_order { has_no_loop(names, declared + result) }
  claim if are_in_order { are_kept_or_loop(wanted, result, names, declared) }

  position_of = ordering.positions(names)
  var earlier = ordering.predecessors(names, declared)
  var kept = List<Order>(), searched: Size? = none, leads_to_first = List<Bool>()

  // Every order leads to a higher level, so none is part of a loop.
  spec var levels = range_list(0, names.size)
  for at, order in wanted {
    invariant earlier.size == names.size and stay_inside(earlier)
    invariant every done in kept { wanted.has(done) }
    invariant if are_in_order { mirrors(earlier, names, declared + kept) }
    invariant if are_in_order { are_levels(levels, earlier) }
    invariant if searched is some(end) { marks_leaders(leads_to_first, earlier, end) }
    invariant every done in wanted[..at] {
      kept.has(done)
        or (position_of.get(done.second) is some(from)
          and position_of.get(done.first) is some(to)
          and reaches(earlier, from, to, names.size))
    }

    first = position_of[order.first]
    second = position_of[order.second]

    // An order that's kept adds no way to its own first rule, so one search serves a run of them.
    if searched != first {
      leads_to_first = leaders(earlier, first)
      searched = first
    }

    if not leads_to_first[second] {
      spec before = earlier
      spec lower = levels
      earlier[second].push(first)
      kept.push(order)
      spec levels = raised(lower, leads_to_first, first)
      prove every from in 0..names.size {
        every to in 0..names.size {
          if reaches(before, from, to, names.size) { reaches(earlier, from, to, names.size) }
        }
      } by {
        chains_stay(before, earlier, from, to, names.size, names.size)
      }
    }
  }

  prove if are_in_order { has_no_loop(names, declared + kept) } by {
    levels_rule_out_loops(levels, earlier, names, declared + kept)
  }

  prove every from in 0..names.size {
    every to in 0..names.size {
      if are_in_order and reaches(earlier, from, to, names.size) {
        is_chained(names, declared + kept, names[from], names[to], names.size)
      }
    }
  } by {
    chains_have_names(earlier, names, declared + kept, from, to, names.size)
  }

  kept
}

// Marks `end`, and each rule from which a chain of orders leads to it.
fn leaders(earlier: [List<Size>], end: Size) -> List<Bool> {
  proved require stay_inside(earlier) and end < earlier.size
  claim never panics
  claim marks_leaders(result, earlier, end)

  var leads = List.filled(earlier.size, false), waiting: List<Size> = [end]
  while waiting.pop() is some(rule) {
    decreases (leads.count(is_marked => not is_marked), waiting.size)
    invariant (end < leads.size and leads[end]) or waiting.has(end)
    invariant every marked in 0..earlier.size {
      every other in earlier[marked] {
        if leads[marked] { (other < leads.size and leads[other]) or waiting.has(other) }
      }
    }

    invariant every other in 0..earlier.size {
      if leads[other] or waiting.has(other) {
        reaches(earlier, other, end, leads.count(is_marked => is_marked))
      }
    }

    if not leads[rule] {
      spec steps = leads.count(is_marked => is_marked)
      prove every other in 0..earlier.size {
        if reaches(earlier, other, end, steps) { reaches(earlier, other, end, steps + 1) }
      }

      leads[rule] = true
      waiting.extend(earlier[rule])
    }
  }

  prove every other in 0..earlier.size {
    if leads[other] { reaches(earlier, other, end, earlier.size) }
  } by {
    chains_stay(earlier, earlier, other, end, leads.count(is_marked => is_marked), earlier.size)
  }

  leads
}
