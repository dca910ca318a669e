// The draft order, which decides whatever the declared orders leave open. A rule that's added
// "after x" only has to come somewhere after x, but its author expects it right there, and not
// behind a catch-all at the end of the list.

import ../packs { Addition, Order }
import ../proofs/order_proofs { lists_each_once }
import ../terms/list_terms { are_distinct, same_members }
import ../terms/order_terms { is_loop, keeps_orders }
import ../terms/pack_terms { names_in }
import ./ordering

// The rules that were added right before and right after one rule.
type Attached { before: List<Size> = [], after: List<Size> = [] }

// Where a rule goes in the draft, by its anchor's position.
type Spot = before(Size) | after(Size) | anywhere

type Step = expand(Size) | emit(Size)

// Drafts an order, and then moves rules as the declared orders require.
pub fn in_final_order<Outcome: Owned + Copy>(
  additions: [Addition<Outcome>],
  orders: [Order],
) -> List<Addition<Outcome>> {
  spec has_unique_names = are_distinct(names_in(additions))
  claim if succeeds and has_unique_names {
    same_members(result, additions) and are_distinct(names_in(result))
  }

  claim if succeeds and has_unique_names { keeps_orders(names_in(result), orders) }
  claim succeeds or (fails :order_loop(steps) and is_loop(steps, names_in(additions), orders))

  drafted = picked(additions, draft(additions))
  picked(drafted, ordering.arrange(drafted.map(addition => addition.rule.name), orders))
}

fn picked<Outcome: Owned + Copy>(
  additions: [Addition<Outcome>],
  positions: [Size],
) -> List<Addition<Outcome>> {
  spec is_reordering = lists_each_once(positions, additions.size)
  claim if is_reordering { same_members(result, additions) }
  claim if is_reordering and are_distinct(names_in(additions)) { are_distinct(names_in(result)) }

  positions.map(at => additions[at])
}

// Returns the additions' positions, with each rule beside the first of its anchors that exists.
// Rules with no anchor, or with the same one, stay in the order given.
fn draft<Outcome: Owned>(additions: [Addition<Outcome>]) -> List<Size> {
  claim lists_each_once(result, additions.size)

  position_of = ordering.positions(additions.map(addition => addition.rule.name))
  var attached = List.filled(additions.size, Attached {}), roots = List<Size>()
  var spot = Spot.anywhere
  for rule, addition in additions {
    invariant attached.size == additions.size
      and are_below(roots, attached.size)
      and stay_inside(attached)
    invariant if spot is :before(anchor) | :after(anchor) { anchor < additions.size }

    if addition.anchors is :named(before, after) { spot = spot_for(before, after, position_of) }
    match spot {
      :before(anchor) => attached[anchor].before.push(rule)
      :after(anchor) => attached[anchor].after.push(rule)
      :anywhere => roots.push(rule)
    }
  }

  flatten(attached, roots)
}

fn spot_for(before: [Text], after: [Text], position_of: Map<Text, Size>) -> Spot {
  if first_found(before, position_of) is some(anchor) { return :before(anchor) }
  if first_found(after, position_of) is some(anchor) { return :after(anchor) }
  :anywhere
}

fn first_found(anchors: [Text], position_of: Map<Text, Size>) -> Size? {
  claim if anchors.first_where(anchor => position_of.has(anchor)) is some(first) {
    result == position_of.get(first)
  } else {
    result is none
  }

  for anchor in anchors {
    if position_of.get(anchor) is some(at) { return at }
  }

  none
}

// Lists each root with all that's attached to it. It doesn't recurse, since packs set the depth.
fn flatten(attached: [Attached], roots: [Size]) -> List<Size> {
  spec is_in_range = are_below(roots, attached.size) and stay_inside(attached)
  claim lists_each_once(result, attached.size)

  // No root leads to two rules that are anchored to each other, so every rule is tried after them.
  every_rule = List<Size>.filled_by(attached.size, rule => rule)
  var steps = expansions(every_rule) + expansions(roots)

  var listed = List<Size>(), is_expanded = List.filled(attached.size, false)
  while steps.pop() is some(step) {
    decreases (is_expanded.count(is_done => not is_done), steps.size)
    invariant is_expanded.size == attached.size
    invariant every waiting in steps {
      if is_in_range and waiting is :expand(rule) { rule < attached.size }
    }

    invariant every rule: Size {
      listed.count(other => other == rule) + steps.count(other => other == :emit(rule))
        == if rule < attached.size and is_expanded[rule] { 1 } else { 0 }
    }

    invariant every rule in 0..attached.size { is_expanded[rule] or steps.has(:expand(rule)) }

    match step {
      :emit(rule) => listed.push(rule)
      :expand(rule) => if not is_expanded[rule] {
        is_expanded[rule] = true
        steps.append(expansions(attached[rule].after))
        steps.push(:emit(rule))
        steps.append(expansions(attached[rule].before))
      }
    }
  }

  listed
}

// The steps come off a stack, so they go on in reverse.
fn expansions(rules: [Size]) -> List<Step> {
  claim every step in result { step is :expand(rule) and rules.has(rule) }
  claim every rule in rules { result.has(:expand(rule)) }

  rules.reversed().map(rule => Step.expand(rule))
}

spec fn are_below(rules: [Size], count: Int) -> Bool {
  every rule in rules { rule < count }
}

spec fn stay_inside(attached: [Attached]) -> Bool {
  every around in attached {
    are_below(around.before, attached.size) and are_below(around.after, attached.size)
  }
}
