// Lets the ranking order the rules that overlap.

import ./drafting
import ./loops
import ./merging { Declarations }
import ./ordering
import ./overlaps
import ./packs { Order }
import ./problems { Problem }
import ./ranks { Ranking }
import ./rows { Event, Row }

// The rows in their final order, and the overlaps that are still open.
pub data Listing<Outcome: Owned> { rows: List<Row<Outcome>>, overlaps: List<Problem> }

// Takes the rows as the packs' own orders place them.
pub fn by_rank<Outcome: Owned + Copy + Equal>(
  take rows: List<Row<Outcome>>,
  declared: Declarations<Outcome>,
  ranking: Ranking,
) -> Listing<Outcome> {
  found = overlaps.unordered_overlaps(rows, declared.orders)
  wanted = wanted_orders(rows, found, ranking)
  if wanted.is_empty() { return Listing { rows, overlaps: found } }

  settled = loops.passing_over(rows.map(row => row.name), declared.orders, wanted)

  // This starts from the draft again, as it would if a pack had declared these orders.
  placed = drafting.in_final_order(declared.additions, declared.orders + settled)
  moved = rearranged(rows, placed.map(addition => addition.rule.name), settled)
  still_open = overlaps.remaining(moved, found, settled)
  Listing { rows: moved, overlaps: still_open }
}

// The orders that the ranking asks for, in the order that it takes them. Each is given to the pack
// that added its first rule.
fn wanted_orders<Outcome: Owned>(
  rows: [Row<Outcome>],
  found: [Problem],
  ranking: Ranking,
) -> List<Order> {
  if ranking.packs.is_empty() { return [] }

  position_of = ordering.positions(rows.map(row => row.name))
  ranks = rows.map(row => ranking.rank(adder_of(row)))
  var pairs = List<(Size, Size)>()
  for problem in found {
    (a, b) = overlaps.positions_in(problem, position_of) else continue
    (higher, lower) = if ranks[a] < ranks[b] { (a, b) } else { (b, a) }

    // A rule with no condition would bury the other.
    if ranks[higher] < ranks[lower] and not rows[higher].condition.fields().is_empty() {
      pairs.push((higher, lower))
    }
  }

  pairs.sort_by(((higher, lower)) => (ranks[higher], rows[higher].name[..], rows[lower].name[..]))
  pairs.map(((higher, lower)) => Order {
    pack: adder_of(rows[higher]),
    first: rows[higher].name,
    second: rows[lower].name,
  })
}

fn adder_of<Outcome: Owned>(row: Row<Outcome>) -> Str { row.history[0].pack }

// Lists the rows of these names, with each settled pair in the histories of both of its rules.
fn rearranged<Outcome: Owned + Copy>(
  rows: [Row<Outcome>],
  names: [Text],
  settled: [Order],
) -> List<Row<Outcome>> {
  position_of = ordering.positions(rows.map(row => row.name))
  events_of = events_by_rule<Outcome>(settled)
  names.map(name => {
    row = rows[position_of[name]]
    Row { ..row, history: row.history + (events_of.get(name) else []) }
  })
}

fn events_by_rule<Outcome: Owned>(settled: [Order]) -> Map<Text, List<Event<Outcome>>> {
  var events = Map<Text, List<Event<Outcome>>>()
  for Order { first, second, .. } in settled {
    events.get_or_insert(first, []).push(Event { pack: "", change: :ranked_before(second) })
    events.get_or_insert(second, []).push(Event { pack: "", change: :ranked_after(first) })
  }

  events
}
