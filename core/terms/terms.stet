// The terms that the claims are written in. They're never compiled, so the code can't share them.

import ../conditions { Input }
import ../packs { Action, Addition, Amendment, Order, Pack }
import ../problems { Problem }
import ../rows { Row }

pub spec fn pack_names<Outcome: Owned>(packs: [Pack<Outcome>]) -> [Text] {
  packs.map(pack => pack.name)
}

pub spec fn added_by<Outcome: Owned>(packs: [Pack<Outcome>]) -> [Addition<Outcome>] {
  packs.flat_map(pack => pack.additions)
}

pub spec fn ordered_by<Outcome: Owned>(packs: [Pack<Outcome>]) -> [Order] {
  packs.flat_map(pack => pack.orders)
}

pub spec fn amended_by<Outcome: Owned>(packs: [Pack<Outcome>]) -> [Amendment<Outcome>] {
  packs.flat_map(pack => pack.amendments)
}

// No two packs share a name, and no two rules do.
pub spec fn has_unique_names<Outcome: Owned>(packs: [Pack<Outcome>]) -> Bool {
  packs.all_distinct(pack => pack.name) and are_distinct(names_in(added_by(packs)))
}

pub spec fn is_shared_name<Outcome: Owned>(name: Str, packs: [Pack<Outcome>]) -> Bool {
  packs.count(pack => pack.name == name) > 1
}

// Each of these packs adds the rule. If they're the same pack, it adds the rule twice.
pub spec fn is_added_twice<Outcome: Owned>(
  rule: Str,
  first_pack: Str,
  second_pack: Str,
  additions: [Addition<Outcome>],
) -> Bool {
  names_in(additions).count_of(rule) > 1
    and (any addition in additions { addition.rule.name == rule and addition.pack == first_pack })
    and any addition in additions { addition.rule.name == rule and addition.pack == second_pack }
    and (first_pack != second_pack
      or additions.count(addition => addition.rule.name == rule and addition.pack == first_pack)
        > 1)
}

pub spec fn names_in<Outcome: Owned>(additions: [Addition<Outcome>]) -> [Text] {
  additions.map(addition => addition.rule.name)
}

pub spec fn same_members<T: Exact>(a: [T], b: [T]) -> Bool {
  (every x in a {
    any y in b { identical(x, y) }
  })
    and every y in b {
      any x in a { identical(x, y) }
    }
}

pub spec fn declares(orders: [Order], first: Str, second: Str) -> Bool {
  any order in orders { order.first == first and order.second == second }
}

// No rule is at or behind one that it's declared to come before.
pub spec fn keeps_orders(names: [Text], orders: [Order]) -> Bool {
  every i in 0..names.size {
    every j in 0..=i { not declares(orders, names[i], names[j]) }
  }
}

// The steps are declared orders between these rules, and lead back to where they start.
pub spec fn is_loop(steps: [Order], names: [Text], orders: [Order]) -> Bool {
  steps.size > 0
    and (every step in steps { orders.has(step) and names.has(step.first) })
    and (every i in 1..steps.size { steps[i - 1].second == steps[i].first })
    and steps[steps.size - 1].second == steps[0].first
}

// A chain of declared orders leads down the list from one position to the other.
pub spec fn leads_to(names: [Text], orders: [Order], from: Int, to: Int) -> Bool {
  decreases to

  0 <= from <= to < names.size
    and (from == to or any via in from..to {
      declares(orders, names[via], names[to]) and leads_to(names, orders, from, via)
    })
}

pub spec fn names_of<Outcome: Owned>(rows: [Row<Outcome>]) -> [Text] { rows.map(row => row.name) }

pub spec fn disagree_on<Outcome: Owned + Equal>(
  a: Row<Outcome>,
  b: Row<Outcome>,
  input: Input,
) -> Bool {
  a.matches(input) and b.matches(input) and a.outcome != b.outcome
}

pub spec fn reports_overlap(problems: [Problem], first: Str, second: Str) -> Bool {
  any problem in problems {
    problem is :unordered_overlap(a, b, _) and a == first and b == second
  }
}

pub spec fn is_covered<Outcome: Owned + Equal>(
  problems: [Problem],
  rows: [Row<Outcome>],
  orders: [Order],
  i: Int,
  j: Int,
) -> Bool {
  require 0 <= i < j < rows.size

  leads_to(names_of(rows), orders, i, j)
    or reports_overlap(problems, rows[i].name, rows[j].name)
    or every input: Input { not disagree_on(rows[i], rows[j], input) }
}

// If the problem is an overlap, its two rows are unordered, and disagree on its example.
pub spec fn is_no_false_alarm<Outcome: Owned + Equal>(
  problem: Problem,
  rows: [Row<Outcome>],
  orders: [Order],
) -> Bool {
  :unordered_overlap(first, second, example) = problem else return true
  any i in 0..rows.size {
    any j in i + 1..rows.size {
      rows[i].name == first
        and rows[j].name == second
        and disagree_on(rows[i], rows[j], example)
        and not leads_to(names_of(rows), orders, i, j)
    }
  }
}

// Each name that an order or an amendment uses is one of these rules', or is reported.
pub spec fn reports_missing_names<Outcome: Owned>(
  problems: [Problem],
  names: [Text],
  orders: [Order],
  amendments: [Amendment<Outcome>],
) -> Bool {
  (every order in orders {
    (names.has(order.first) or problems.has(:missing_anchor(order.pack, order.second, order.first)))
      and (names.has(order.second)
        or problems.has(:missing_anchor(order.pack, order.first, order.second)))
  })
    and every amendment in amendments {
      names.has(amendment.rule) or problems.has(:missing_target(amendment.pack, amendment.rule))
    }
}

pub spec fn replaces<Outcome: Owned>(
  pack: Str,
  rule: Str,
  amendments: [Amendment<Outcome>],
) -> Bool {
  any amendment in amendments {
    amendment.pack == pack and amendment.rule == rule and amendment.action is :replace(_, _)
  }
}

// Each preference for one of these rules names a pack that replaces it, or is reported.
pub spec fn reports_missing_replacements<Outcome: Owned>(
  problems: [Problem],
  names: [Text],
  amendments: [Amendment<Outcome>],
) -> Bool {
  every amendment in amendments {
    if amendment.action is :prefer(preferred) and names.has(amendment.rule) {
      replaces(preferred, amendment.rule, amendments)
        or problems.has(:missing_replacement(amendment.pack, amendment.rule, preferred))
    }
  }
}

pub spec fn repeats_no_missing_replacement(problems: [Problem]) -> Bool {
  every i, problem in problems {
    if problem is :missing_replacement(_, _, _) {
      every j in 0..i { not identical(problems[j], problem) }
    }
  }
}

// If the problem says that something is missing, it is, and its pack named it as it says.
pub spec fn is_really_missing<Outcome: Owned>(
  problem: Problem,
  names: [Text],
  orders: [Order],
  amendments: [Amendment<Outcome>],
) -> Bool {
  match problem {
    :missing_anchor(pack, rule, anchor) => not names.has(anchor) and any order in orders {
      order.pack == pack
        and ((order.first == rule and order.second == anchor)
          or (order.first == anchor and order.second == rule))
    }
    :missing_target(pack, rule) => not names.has(rule)
      and any amendment in amendments { amendment.pack == pack and amendment.rule == rule }
    :missing_replacement(pack, rule, preferred) => names.has(rule)
      and not replaces(preferred, rule, amendments)
      and any amendment in amendments {
        amendment.pack == pack
          and amendment.rule == rule
          and amendment.action is :prefer(chosen)
          and chosen == preferred
      }
    :missing_pack(_) | :rival_replacements(_, _) | :narrowed_to_nothing(_, _) => true
    :unordered_overlap(_, _, _) => true
  }
}

// The row matches nothing that the action took away from it.
pub spec fn respects<Outcome: Owned>(row: Row<Outcome>, action: Action<Outcome>) -> Bool {
  match action {
    :disable => every input: Input { not row.matches(input) }
    :narrow(limit) => every input: Input {
      if row.matches(input) { limit.matches(input) }
    }
    :replace(_, _) | :prefer(_) => true
  }
}

pub spec fn respect_all<Outcome: Owned>(
  rows: [Row<Outcome>],
  amendments: [Amendment<Outcome>],
) -> Bool {
  every row in rows {
    every amendment in amendments {
      if amendment.rule == row.name { respects(row, amendment.action) }
    }
  }
}

pub spec fn are_distinct<T: Exact>(items: [T]) -> Bool {
  every i in 0..items.size {
    every j in 0..i { not identical(items[i], items[j]) }
  }
}

// Each number below `count` is there exactly once, and nothing else is.
pub spec fn lists_each_once(positions: [Size], count: Int) -> Bool {
  (every at in positions { at < count })
    and (every at in 0..count { positions.has(at) })
    and are_distinct(positions)
}
