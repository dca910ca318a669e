// Lets the ranking order the rules that overlap.
//
// These functions rely on what the earlier steps made, such as rows with distinct names. They say
// so as the condition of their claims, and not in a `proved require`. That would make every
// importer prove the earlier steps again for its own type of outcome, which fails for some types
// (see test/importer.sh). `assemble` is proved to meet each condition.

import ../packs { Order }
import ../problems { Problem }
import ../proofs/loop_proofs { has_no_loop, same_rules_same_loops }
import ../proofs/overlap_proofs { are_between, are_the_overlaps, mentions }
import ../proofs/row_proofs { are_pairs, extend_all, extends, show_pairs }
import ../proofs/settling_proofs {
  accounts_for_overlaps, are_moved, are_unranked, are_wanted, is_placed, moved_rows_account,
  names_stay, unmoved_rows_account,
}
import ../ranks { Ranking }
import ../rows { Event, Row }
import ../terms/list_terms { are_distinct, same_members }
import ../terms/order_terms { declares }
import ../terms/pack_terms { names_in }
import ../terms/rank_terms { may_lead, say_ranked_after, say_ranked_before }
import ../terms/row_terms { names_of }
import ./drafting
import ./histories
import ./loops
import ./merging { Declarations }
import ./ordering
import ./overlaps

// The rows in their final order, and the overlaps that are still open.
pub data Listing<Outcome: Owned> { rows: List<Row<Outcome>>, overlaps: List<Problem> }

// Takes the rows as the packs' own orders place them, and the overlaps that those leave open.
pub fn by_rank<Outcome: Owned + Copy + Equal>(
  take rows: List<Row<Outcome>>,
  take found: List<Problem>,
  declared: Declarations<Outcome>,
  ranking: Ranking,
) -> Listing<Outcome> {
  spec are_as_packs_left_them =
    are_unranked(old rows, declared) and are_the_overlaps(old found, old rows, declared.orders)

  claim if are_as_packs_left_them {
    succeeds
      and is_placed(result.rows, declared)
      and extend_all(result.rows, old rows)
      and accounts_for_overlaps(result.overlaps, result.rows, declared.orders, ranking.packs)
      and every problem in result.overlaps { problem is :unordered_overlap(_, _, _) }
  }

  wanted = wanted_orders(rows, found, ranking)
  if wanted.is_empty() {
    proof if are_as_packs_left_them { unmoved_rows_account(found, rows, declared, ranking.packs) }
    return Listing { rows, overlaps: found }
  }

  ranked = loops.orders_that_fit(rows.map(row => row.name), declared.orders, wanted)
  moved = placed_again(rows, declared, ranked)
  proof if are_as_packs_left_them { names_stay(found, ranked, names_of(rows), names_of(moved)) }

  open = overlaps.remaining(moved, found, ranked)
  proof if are_as_packs_left_them {
    moved_rows_account(open, found, rows, moved, declared, wanted, ranked, ranking.packs)
  }

  Listing { rows: moved, overlaps: open }
}

// The orders that the ranking asks for, in the order that it takes them. Each is given to the pack
// that added its first rule.
fn wanted_orders<Outcome: Owned>(
  rows: [Row<Outcome>],
  found: [Problem],
  ranking: Ranking,
) -> List<Order> {
  claim if are_distinct(names_of(rows)) and are_between(found, names_of(rows)) {
    are_wanted(result, found, rows, ranking.packs)
  }

  if ranking.packs.is_empty() { return [] }

  position_of = ordering.positions(rows.map(row => row.name))
  ranks = rows.map(row => ranking.rank(adder_of(row)))

  // A rule that has no condition, or only leaves values out, would bury the other.
  can_lead = rows.map(row => row.condition.needs_a_field())
  var wanted = List<Order>()
  prove every i in 0..rows.size {
    every j in 0..rows.size {
      may_lead(rows[i], rows[j], ranking.packs) == (ranks[i] < ranks[j] and can_lead[i])
    }
  }

  for at, problem in found {
    invariant every order in wanted {
      position_of.get(order.first) is some(i)
        and position_of.get(order.second) is some(j)
        and mentions(found, order.first, order.second)
        and may_lead(rows[i], rows[j], ranking.packs)
    }

    invariant every done in found[..at] {
      if done is :unordered_overlap(x, y, _)
          and position_of.get(x) is some(i)
          and position_of.get(y) is some(j) {
        (not may_lead(rows[i], rows[j], ranking.packs) or declares(wanted, x, y))
          and (not may_lead(rows[j], rows[i], ranking.packs) or declares(wanted, y, x))
      }
    }

    (a, b) = overlaps.positions_in(problem, position_of) else continue
    (higher, lower) = if ranks[a] < ranks[b] { (a, b) } else { (b, a) }
    if ranks[higher] < ranks[lower] and can_lead[higher] {
      wanted.push(Order {
        pack: adder_of(rows[higher]),
        first: rows[higher].name,
        second: rows[lower].name,
      })
    }
  }

  wanted.sort_by(order => (ranking.rank(order.pack), order.first[..], order.second[..]))
  wanted
}

fn adder_of<Outcome: Owned>(row: Row<Outcome>) -> Str { row.history[0].pack }

// Starts from the draft again, as it would if a pack had declared the ranking's orders.
fn placed_again<Outcome: Owned + Copy>(
  rows: [Row<Outcome>],
  declared: Declarations<Outcome>,
  ranked: [Order],
) -> List<Row<Outcome>> {
  spec can_be_placed =
    are_unranked(rows, declared) and has_no_loop(names_of(rows), declared.orders + ranked)

  claim if can_be_placed { succeeds }
  claim if succeeds and are_unranked(rows, declared) { are_moved(result, rows, declared, ranked) }

  proof if can_be_placed {
    same_rules_same_loops(names_of(rows), names_in(declared.additions), declared.orders + ranked)
  }

  placed = drafting.in_final_order(declared.additions, declared.orders + ranked)
  names = placed.map(addition => addition.rule.name)
  prove same_members(names, names_in(declared.additions))
  prove if are_unranked(rows, declared) {
    every name in names { names_of(rows).has(name) }
  }

  rearranged(rows, names, ranked)
}

// Lists the rows of these names, with each ranked pair in the histories of both of its rules.
fn rearranged<Outcome: Owned + Copy>(
  rows: [Row<Outcome>],
  names: [Text],
  ranked: [Order],
) -> List<Row<Outcome>> {
  claim names_of(result) == names and extend_all(result, rows)
  claim if show_pairs(rows, []) { show_pairs(result, ranked) }

  position_of = ordering.positions(rows.map(row => row.name))
  events_of = histories.events_by_rule<Outcome>(ranked, :ranking)
  names.map(name => with_events(rows[position_of[name]], events_of.get(name) else []))
}

fn with_events<Outcome: Owned + Copy>(row: Row<Outcome>, events: [Event<Outcome>]) -> Row<Outcome> {
  claim result.name == row.name
  claim if are_pairs(events) { extends(result, row) }
  claim every other: Text {
    say_ranked_before(result.history, other)
        == (say_ranked_before(row.history, other) or say_ranked_before(events, other))
      and say_ranked_after(result.history, other)
        == (say_ranked_after(row.history, other) or say_ranked_after(events, other))
  }

  Row { ..row, history: row.history + events }
}
