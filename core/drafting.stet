// The draft order, which decides whatever the declared orders leave open. A rule that's added
// "after x" only has to come somewhere after x, but its author expects it right there, and not
// behind a catch-all at the end of the list.

import ./ordering
import ./packs { Addition }

// The rules that were added right before and right after one rule.
type Attached { before: List<Size> = [], after: List<Size> = [] }

type Step = expand(Size) | emit(Size)

// Returns the additions' positions, with each rule beside the first of its anchors that exists.
// Rules with no anchor, or with the same one, stay in the order given.
pub fn draft<Outcome: Owned>(additions: [Addition<Outcome>]) -> List<Size> {
  position_of = ordering.positions(additions.map(addition => addition.rule.name))
  var attached = List.filled(additions.size, Attached {}), roots = List<Size>()
  for rule, addition in additions {
    if first_found(addition.before, position_of) is some(anchor) {
      attached[anchor].before.push(rule)
    } else if first_found(addition.after, position_of) is some(anchor) {
      attached[anchor].after.push(rule)
    } else {
      roots.push(rule)
    }
  }

  flatten(attached, roots)
}

fn first_found(anchors: [Text], position_of: Map<Text, Size>) -> Size? {
  for anchor in anchors {
    if position_of.get(anchor) is some(at) { return at }
  }

  none
}

// Lists each root with all that's attached to it. It doesn't recurse, since packs set the depth.
fn flatten(attached: [Attached], roots: [Size]) -> List<Size> {
  // No root leads to two rules that are anchored to each other, so every rule is tried after them.
  var steps = List<Step>()
  for rule in reverse 0..attached.size { steps.push(:expand(rule)) }
  for rule in reverse roots { steps.push(:expand(rule)) }

  var listed = List<Size>(), is_expanded = List.filled(attached.size, false)
  while steps.pop() is some(step) {
    match step {
      :emit(rule) => listed.push(rule)
      :expand(rule) => if not is_expanded[rule] {
        is_expanded[rule] = true
        for other in reverse attached[rule].after { steps.push(:expand(other)) }
        steps.push(:emit(rule))
        for other in reverse attached[rule].before { steps.push(:expand(other)) }
      }
    }
  }

  listed
}
