// Puts rules in an order that keeps every declared before and after, or finds a loop.

import ../failures { AssemblyError }
import ../packs { Order }
import ../proofs/order_proofs { lists_each_once }
import ../terms/list_terms { are_distinct }
import ../terms/order_terms { declares, is_loop }

// Returns the positions in `names`, in the order that their rules are to be tried. Each place goes
// to the first rule that isn't waiting for another, so a list that already keeps the orders stays
// as it is.
pub fn arrange(names: [Text], orders: [Order]) -> List<Size> {
  claim never panics
  claim if succeeds { lists_each_once(result, names.size) }
  claim if succeeds and are_distinct(names) {
    every i in 0..result.size {
      every j in 0..=i { not declares(orders, names[result[i]], names[result[j]]) }
    }
  }

  claim succeeds or (fails :order_loop(steps) and is_loop(steps, names, orders))

  earlier = predecessors(names, orders)
  prove every firsts in earlier {
    every first in firsts { first < names.size }
  }

  var arranged = List<Size>(), is_placed = List.filled(names.size, false)
  var waiting = List<Size>.filled_by(names.size, rule => rule)
  while waiting.find_where(rule => are_placed(earlier[rule], is_placed)) is some(at) {
    decreases waiting.size
    invariant is_placed.size == names.size and are_distinct(waiting) and are_distinct(arranged)
    invariant every rule in waiting { rule < names.size and not is_placed[rule] }
    invariant every rule in arranged { rule < names.size and is_placed[rule] }
    invariant every rule in 0..names.size {
      if is_placed[rule] { arranged.has(rule) } else { waiting.has(rule) }
    }

    invariant every rule in arranged {
      every other in earlier[rule] { is_placed[other] }
    }

    rule = waiting.remove(at)
    arranged.push(rule)
    is_placed[rule] = true
  }

  if not waiting.is_empty() {
    prove every rule in waiting {
      any other in waiting { declares(orders, names[other], names[rule]) }
    }

    fail AssemblyError.order_loop(find_loop(waiting.map(rule => names[rule]), orders))
  }

  arranged
}

fn are_placed(rules: [Size], is_placed: [Bool]) -> Bool {
  proved require every rule in rules { rule < is_placed.size }
  claim never panics
  claim result == every rule in rules { is_placed[rule] }

  rules.all(rule => is_placed[rule])
}

// For each name, the positions of the rules that are declared to come before it. An order that
// names a missing rule is left out.
pub fn predecessors(names: [Text], orders: [Order]) -> List<List<Size>> {
  claim result.size == names.size
  claim every second, firsts in result {
    every first in firsts {
      first < names.size and declares(orders, names[first], names[second])
    }
  }

  claim if are_distinct(names) {
    every first in 0..names.size {
      every second in 0..names.size {
        if declares(orders, names[first], names[second]) { result[second].has(first) }
      }
    }
  }

  position_of = positions(names)
  var earlier = List.filled(names.size, List<Size>())
  for at, order in orders {
    invariant if are_distinct(names) {
      every first in 0..names.size {
        every second in 0..names.size {
          if declares(orders[..at], names[first], names[second]) { earlier[second].has(first) }
        }
      }
    }

    first = position_of.get(order.first) else continue
    second = position_of.get(order.second) else continue
    earlier[second].push(first)
  }

  earlier
}

pub fn positions(names: [Text]) -> Map<Text, Size> {
  claim every name, at in result { at < names.size and names[at] == name }
  claim every name in names { result.has(name) }

  var position_of = Map<Text, Size>()
  for at, name in names { position_of[name] = at }
  position_of
}

// Each stuck rule waits for another stuck rule, so walking back from any of them reaches a loop.
fn find_loop(stuck: [Text], orders: [Order]) -> List<Order> {
  proved require stuck.size > 0
  proved require every waiter in stuck {
    any order in orders { order.second == waiter and stuck.has(order.first) }
  }

  claim is_loop(result, stuck, orders)

  is_stuck = Set.of(stuck)
  var blockers = Map<Text, Order>()
  for at, order in orders {
    invariant every done in orders[..at] {
      if stuck.has(done.first) { blockers.has(done.second) }
    }

    if is_stuck.has(order.first) { blockers[order.second] = order }
  }

  var walked = List<Order>(), name = stuck[0]
  while blockers.swap_remove(name) is some(order) {
    decreases blockers.size
    invariant every second, step in blockers {
      step.second == second and orders.has(step) and stuck.has(step.first)
    }

    invariant every step in walked { orders.has(step) and stuck.has(step.first) }
    invariant every i in 1..walked.size { walked[i - 1].first == walked[i].second }
    invariant walked.is_empty() or walked[walked.size - 1].first == name
    invariant stuck.has(name)
    invariant every waiter in stuck {
      blockers.has(waiter) or any step in walked { step.second == waiter }
    }

    name = order.first
    walked.push(order)
  }

  start = walked.find_where(order => order.second == name) else panic("the walk came back here")
  walked[start..].reversed()
}
