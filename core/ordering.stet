// Puts rules in an order that keeps every declared before and after, or finds a loop.

import ./failures { AssemblyError }
import ./packs { Order }

// Returns the positions in `names`, in the order that their rules are to be tried. Each place goes
// to the first rule that isn't waiting for another, so a list that already keeps the orders stays
// as it is.
pub fn arrange(names: [Text], orders: [Order]) -> List<Size> {
  earlier = predecessors(names, orders)
  var arranged = List<Size>(), is_placed = List.filled(names.size, false)
  var waiting = List<Size>.filled_by(names.size, rule => rule)
  while waiting.find_where(rule => earlier[rule].all(other => is_placed[other])) is some(at) {
    decreases waiting.size

    rule = waiting.remove(at)
    arranged.push(rule)
    is_placed[rule] = true
  }

  if not waiting.is_empty() {
    fail AssemblyError.order_loop(find_loop(waiting.map(rule => names[rule]), orders))
  }

  arranged
}

// For each name, the positions of the rules that are declared to come before it. An order that
// names a missing rule is left out.
pub fn predecessors(names: [Text], orders: [Order]) -> List<List<Size>> {
  position_of = positions(names)
  var earlier = List.filled(names.size, List<Size>())
  for order in orders {
    first = position_of.get(order.first) else continue
    second = position_of.get(order.second) else continue
    earlier[second].push(first)
  }

  earlier
}

pub fn positions(names: [Text]) -> Map<Text, Size> {
  var position_of = Map<Text, Size>()
  for at, name in names { position_of[name] = at }
  position_of
}

// Each stuck rule waits for another stuck rule, so walking back from any of them reaches a loop.
fn find_loop(stuck: [Text], orders: [Order]) -> List<Order> {
  is_stuck = Set.of(stuck)
  var blockers = Map<Text, Order>()
  for order in orders {
    if is_stuck.has(order.first) { blockers[order.second] = order }
  }

  var walked = List<Order>(), name = stuck[0]
  while blockers.swap_remove(name) is some(order) {
    decreases blockers.size

    name = order.first
    walked.push(order)
  }

  start = walked.find_where(order => order.second == name) else panic("the walk came back here")
  walked[start..].reversed()
}
