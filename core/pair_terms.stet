// The terms for claims about the overlapping pairs that the ranking settles. Like those in
// terms.stet, they're never compiled.

import ./packs { Order }
import ./rows { Event }
import ./terms { declares }

pub spec fn say_ranked_before<Outcome: Owned>(events: [Event<Outcome>], other: Str) -> Bool {
  any event in events { event.change is :ranked_before(name) and name == other }
}

pub spec fn say_ranked_after<Outcome: Owned>(events: [Event<Outcome>], other: Str) -> Bool {
  any event in events { event.change is :ranked_after(name) and name == other }
}

// The events show just those of the settled pairs that have this rule.
pub spec fn tell_of_pairs<Outcome: Owned>(
  events: [Event<Outcome>],
  name: Str,
  settled: [Order],
) -> Bool {
  every other: Text {
    say_ranked_before(events, other) == declares(settled, name, other)
      and say_ranked_after(events, other) == declares(settled, other, name)
  }
}
