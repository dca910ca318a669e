// Adds orders to those that the packs declared, without ever making a loop.

import ./ordering
import ./packs { Order }

// Takes the wanted orders in turn, and returns those that it keeps. It passes over one if the
// declared orders, with those kept so far, already lead from its second rule to its first.
pub fn passing_over(names: [Text], declared: [Order], wanted: [Order]) -> List<Order> {
  position_of = ordering.positions(names)
  var earlier = ordering.predecessors(names, declared)
  var kept = List<Order>(), searched: Size? = none, leads_to_first = List<Bool>()
  for order in wanted {
    first = position_of[order.first]
    second = position_of[order.second]

    // An order that's kept adds no way to its own first rule, so one search serves a run of them.
    if searched != first {
      leads_to_first = leaders(earlier, first)
      searched = first
    }

    if not leads_to_first[second] {
      earlier[second].push(first)
      kept.push(order)
    }
  }

  kept
}

// Marks `end`, and each rule from which a chain of orders leads to it.
fn leaders(earlier: [List<Size>], end: Size) -> List<Bool> {
  var leads = List.filled(earlier.size, false), waiting: List<Size> = [end]
  while waiting.pop() is some(rule) {
    if not leads[rule] {
      leads[rule] = true
      waiting.extend(earlier[rule])
    }
  }

  leads
}
