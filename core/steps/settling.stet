// Lists the rows as the packs order them, and then lets the ranking order those that overlap.

import ../packs { Order }
import ../problems { Problem }
import ../proofs/loop_proofs { has_no_loop, same_rules_same_loops }
import ../proofs/overlap_proofs { are_between, examples_are_true, mentions, reports_are_exact }
import ../proofs/row_proofs { are_pairs, extend_all, extends, rows_stay, show_pairs }
import ../proofs/settling_proofs {
  accounts_for_overlaps, are_wanted, is_placed, overlaps_are_accounted_for, overlaps_stay,
  passed_over_stay, rules_stay, wishes_stay,
}
import ../ranks { Ranking }
import ../rows { Event, Row }
import ../terms/history_terms { have_true_histories }
import ../terms/list_terms { are_distinct, same_members }
import ../terms/order_terms { declares, is_loop, keeps_orders }
import ../terms/pack_terms { names_in }
import ../terms/rank_terms { may_lead, say_ranked_after, say_ranked_before }
import ../terms/row_terms { are_as_amended, names_of }
import ./amending
import ./drafting
import ./histories
import ./loops
import ./merging { Declarations }
import ./ordering
import ./overlaps

// The rows in their final order, and the overlaps that are still open.
pub data Listing<Outcome: Owned> { rows: List<Row<Outcome>>, overlaps: List<Problem> }

// Only fails if the packs' own orders loop.
pub fn listing_of<Outcome: Owned + Copy + Equal>(
  declared: Declarations<Outcome>,
  ranking: Ranking,
) -> Listing<Outcome> {
  claim never panics except ["deep values"]
  claim succeeds
    or (fails :order_loop(steps) and is_loop(steps, names_in(declared.additions), declared.orders))

  claim if succeeds { is_placed(result.rows, declared) }
  claim if succeeds {
    accounts_for_overlaps(result.overlaps, result.rows, declared.orders, ranking.packs)
  }

  claim if succeeds {
    every problem in result.overlaps { problem is :unordered_overlap(_, _, _) }
  }

  claim if succeeds {
    are_as_amended(result.rows, declared.additions, declared.amendments, ranking.packs)
  }

  claim if succeeds {
    have_true_histories(
      result.rows, declared.additions, declared.orders, declared.amendments, ranking.packs,
    )
  }

  additions = drafting.in_final_order(declared.additions, declared.orders)
  built = amending.build(additions, declared.amendments, declared.orders, ranking)
  prove names_of(built) == names_in(additions)
  prove is_placed(built, declared)
  spec unmoved = built
  listing = by_rank(built, declared, ranking)
  proof rows_stay(
    unmoved, listing.rows, additions, declared.orders, declared.amendments, ranking.packs,
  )
  listing
}

// Takes the rows as the packs' own orders place them.
fn by_rank<Outcome: Owned + Copy + Equal>(
  take rows: List<Row<Outcome>>,
  declared: Declarations<Outcome>,
  ranking: Ranking,
) -> Listing<Outcome> {
  spec is_valid = is_placed(old rows, declared) and show_pairs(old rows, [])
  claim if is_valid { succeeds }
  claim if succeeds and is_valid {
    is_placed(result.rows, declared) and extend_all(result.rows, old rows)
  }

  claim if succeeds {
    every problem in result.overlaps { problem is :unordered_overlap(_, _, _) }
  }

  claim if succeeds and is_valid {
    accounts_for_overlaps(result.overlaps, result.rows, declared.orders, ranking.packs)
  }

  found = overlaps.unordered_overlaps(rows, declared.orders)
  proof if is_valid { reports_are_exact(found, rows, declared.orders) }

  wanted = wanted_orders(rows, found, ranking)
  if wanted.is_empty() {
    proof if is_valid {
      overlaps_are_accounted_for(found, found, rows, declared.orders, wanted, [], ranking.packs)
    }

    return Listing { rows, overlaps: found }
  }

  ranked = loops.passing_over(rows.map(row => row.name), declared.orders, wanted)

  moved = placed_again(rows, declared, ranked)
  prove if is_valid { are_between(found, names_of(moved)) } by {
    rules_stay(found, names_of(rows), names_of(moved))
  }

  prove if is_valid {
    every order in ranked {
      names_of(moved).has(order.first) and names_of(moved).has(order.second)
    }
  }

  still_open = overlaps.remaining(moved, found, ranked)
  proof if is_valid {
    overlaps_stay(found, rows, moved, declared.orders)
    wishes_stay(wanted, found, rows, moved, ranking.packs)
    passed_over_stay(wanted, ranked, names_of(rows), moved, declared.orders)
    examples_are_true(still_open, found, moved, declared.orders)
    overlaps_are_accounted_for(
      still_open, found, moved, declared.orders, wanted, ranked, ranking.packs,
    )
  }

  Listing { rows: moved, overlaps: still_open }
}

// The orders that the ranking asks for, in the order that it takes them. Each is given to the pack
// that added its first rule.
fn wanted_orders<Outcome: Owned>(
  rows: [Row<Outcome>],
  found: [Problem],
  ranking: Ranking,
) -> List<Order> {
  spec is_valid = are_distinct(names_of(rows)) and are_between(found, names_of(rows))
  claim if is_valid { are_wanted(result, found, rows, ranking.packs) }

  if ranking.packs.is_empty() { return [] }

  position_of = ordering.positions(rows.map(row => row.name))
  ranks = rows.map(row => ranking.rank(adder_of(row)))

  // A rule that has no condition, or only leaves values out, would bury the other.
  can_lead = rows.map(row => row.condition.needs_a_field())
  var wanted = List<Order>()
  prove every i in 0..rows.size {
    every j in 0..rows.size {
      may_lead(rows[i], rows[j], ranking.packs) == (ranks[i] < ranks[j] and can_lead[i])
    }
  }

  for at, problem in found {
    invariant every order in wanted {
      position_of.get(order.first) is some(i)
        and position_of.get(order.second) is some(j)
        and mentions(found, order.first, order.second)
        and may_lead(rows[i], rows[j], ranking.packs)
    }

    invariant every done in found[..at] {
      if done is :unordered_overlap(x, y, _)
          and position_of.get(x) is some(i)
          and position_of.get(y) is some(j) {
        (not may_lead(rows[i], rows[j], ranking.packs) or declares(wanted, x, y))
          and (not may_lead(rows[j], rows[i], ranking.packs) or declares(wanted, y, x))
      }
    }

    (a, b) = overlaps.positions_in(problem, position_of) else continue
    (higher, lower) = if ranks[a] < ranks[b] { (a, b) } else { (b, a) }
    if ranks[higher] < ranks[lower] and can_lead[higher] {
      wanted.push(Order {
        pack: adder_of(rows[higher]),
        first: rows[higher].name,
        second: rows[lower].name,
      })
    }
  }

  wanted.sort_by(order => (ranking.rank(order.pack), order.first[..], order.second[..]))
  wanted
}

fn adder_of<Outcome: Owned>(row: Row<Outcome>) -> Str { row.history[0].pack }

// Starts from the draft again, as it would if a pack had declared the ranking's orders.
fn placed_again<Outcome: Owned + Copy>(
  rows: [Row<Outcome>],
  declared: Declarations<Outcome>,
  ranked: [Order],
) -> List<Row<Outcome>> {
  spec is_valid = is_placed(rows, declared) and show_pairs(rows, [])
  claim if is_valid and has_no_loop(names_of(rows), declared.orders + ranked) { succeeds }
  claim if succeeds and is_valid {
    is_placed(result, declared)
      and same_members(names_of(result), names_of(rows))
      and keeps_orders(names_of(result), declared.orders + ranked)
      and keeps_orders(names_of(result), ranked)
      and extend_all(result, rows)
      and show_pairs(result, ranked)
  }

  proof if is_valid and has_no_loop(names_of(rows), declared.orders + ranked) {
    same_rules_same_loops(names_of(rows), names_in(declared.additions), declared.orders + ranked)
  }

  placed = drafting.in_final_order(declared.additions, declared.orders + ranked)
  names = placed.map(addition => addition.rule.name)
  prove same_members(names, names_in(declared.additions))
  prove if is_valid {
    every name in names { names_of(rows).has(name) }
  }

  rearranged(rows, names, ranked)
}

// Lists the rows of these names, with each ranked pair in the histories of both of its rules.
fn rearranged<Outcome: Owned + Copy>(
  rows: [Row<Outcome>],
  names: [Text],
  ranked: [Order],
) -> List<Row<Outcome>> {
  claim names_of(result) == names and extend_all(result, rows)
  claim if show_pairs(rows, []) { show_pairs(result, ranked) }

  position_of = ordering.positions(rows.map(row => row.name))
  events_of = histories.events_by_rule<Outcome>(ranked, :ranking)
  names.map(name => with_events(rows[position_of[name]], events_of.get(name) else []))
}

fn with_events<Outcome: Owned + Copy>(row: Row<Outcome>, events: [Event<Outcome>]) -> Row<Outcome> {
  claim result.name == row.name
  claim if are_pairs(events) { extends(result, row) }
  claim every other: Text {
    say_ranked_before(result.history, other)
        == (say_ranked_before(row.history, other) or say_ranked_before(events, other))
      and say_ranked_after(result.history, other)
        == (say_ranked_after(row.history, other) or say_ranked_after(events, other))
  }

  Row { ..row, history: row.history + events }
}
