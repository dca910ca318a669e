// Why the order of the amendments changes no promise. The steps take them by their packs' names,
// while `assemble`'s claims speak of them as they were loaded.

import ../packs { Addition, Amendment, Order, Rule }
import ../problems { Problem }
import ../rows { Event, Row }
import ../terms/history_terms { have_true_histories, is_history_of, tell_of_amendments }
import ../terms/list_terms { same_members }
import ../terms/pack_terms { names_in }
import ../terms/row_terms { are_as_amended, is_as_amended }
import ../terms/version_terms {
  amendments_to, choices, contends, decider_in, has_any_preference, has_open_rivals, has_rivals,
  has_say, highest_with_say, is_preferred, is_real_rivalry, reports_rivals, stands, would_choose,
}

pub proof fn same_amendments_same_promises<Outcome: Owned + Equal>(
  problems: [Problem],
  rows: [Row<Outcome>],
  additions: [Addition<Outcome>],
  orders: [Order],
  a: [Amendment<Outcome>],
  b: [Amendment<Outcome>],
  ranking: [Text],
) {
  spec names = names_in(additions)

  require is_permutation(a, b), are_as_amended(rows, additions, a, ranking)
  require have_true_histories(rows, additions, orders, a, ranking)
  require reports_rivals(problems, names, a, ranking)
  require every problem in problems { is_real_rivalry(problem, names, a, ranking) }

  claim are_as_amended(rows, additions, b, ranking)
  claim have_true_histories(rows, additions, orders, b, ranking)
  claim reports_rivals(problems, names, b, ranking)
  claim every problem in problems { is_real_rivalry(problem, names, b, ranking) } by {
    same_amendments_same_rivalry(problem, names, a, b, ranking)
  }

  same_amendments_same_rows(rows, additions, a, b, ranking)
  same_amendments_same_histories(rows, additions, orders, a, b, ranking)
  same_amendments_same_rivals(problems, names, a, b, ranking)
}

proof fn same_amendments_same_rows<Outcome: Owned + Equal>(
  rows: [Row<Outcome>],
  additions: [Addition<Outcome>],
  a: [Amendment<Outcome>],
  b: [Amendment<Outcome>],
  ranking: [Text],
) {
  require is_permutation(a, b), are_as_amended(rows, additions, a, ranking)
  claim are_as_amended(rows, additions, b, ranking)

  prove every row in rows {
    every addition in additions {
      if is_as_amended(row, addition.rule, amendments_to(row.name, a), ranking) {
        is_as_amended(row, addition.rule, amendments_to(row.name, b), ranking)
      }
    }
  } by {
    same_amendments_same_row(
      row,
      addition.rule,
      amendments_to(row.name, a),
      amendments_to(row.name, b),
      ranking,
    )
  }
}

proof fn same_amendments_same_histories<Outcome: Owned + Equal>(
  rows: [Row<Outcome>],
  additions: [Addition<Outcome>],
  orders: [Order],
  a: [Amendment<Outcome>],
  b: [Amendment<Outcome>],
  ranking: [Text],
) {
  require is_permutation(a, b), have_true_histories(rows, additions, orders, a, ranking)
  claim have_true_histories(rows, additions, orders, b, ranking)

  prove every row in rows {
    every addition in additions {
      if is_history_of(row.history, addition, amendments_to(row.name, a), orders, ranking) {
        is_history_of(row.history, addition, amendments_to(row.name, b), orders, ranking)
      }
    }
  } by {
    spec own = amendments_to(row.name, a)
    same_amendments_same_events(
      row.history[1..1 + own.size],
      own,
      amendments_to(row.name, b),
      ranking,
    )
    same_amendments_same_verdict(own, amendments_to(row.name, b), ranking)
  }
}

proof fn same_amendments_same_rivals<Outcome: Owned + Equal>(
  problems: [Problem],
  names: [Text],
  a: [Amendment<Outcome>],
  b: [Amendment<Outcome>],
  ranking: [Text],
) {
  require is_permutation(a, b), reports_rivals(problems, names, a, ranking)
  claim reports_rivals(problems, names, b, ranking)

  prove every name in names {
    has_open_rivals(amendments_to(name, a), ranking)
      == has_open_rivals(amendments_to(name, b), ranking)
  } by {
    same_amendments_same_verdict(amendments_to(name, a), amendments_to(name, b), ranking)
  }
}

proof fn same_amendments_same_rivalry<Outcome: Owned + Equal>(
  problem: Problem,
  names: [Text],
  a: [Amendment<Outcome>],
  b: [Amendment<Outcome>],
  ranking: [Text],
) {
  require is_permutation(a, b), is_real_rivalry(problem, names, a, ranking)
  claim is_real_rivalry(problem, names, b, ranking)

  if problem is :rival_replacements(name, _) {
    same_amendments_same_verdict(amendments_to(name, a), amendments_to(name, b), ranking)
  }
}

proof fn same_amendments_same_row<Outcome: Owned + Equal>(
  row: Row<Outcome>,
  added: Rule<Outcome>,
  a: [Amendment<Outcome>],
  b: [Amendment<Outcome>],
  ranking: [Text],
) {
  require is_permutation(a, b)
  claim if is_as_amended(row, added, a, ranking) { is_as_amended(row, added, b, ranking) }

  same_amendments_same_verdict(a, b, ranking)
}

proof fn same_amendments_same_events<Outcome: Owned + Equal>(
  events: [Event<Outcome>],
  a: [Amendment<Outcome>],
  b: [Amendment<Outcome>],
  ranking: [Text],
) {
  require is_permutation(a, b), tell_of_amendments(events, a, ranking)
  claim tell_of_amendments(events, b, ranking)

  same_amendments_same_verdict(a, b, ranking)
}

proof fn same_amendments_same_verdict<Outcome: Owned + Equal>(
  a: [Amendment<Outcome>],
  b: [Amendment<Outcome>],
  ranking: [Text],
) {
  require is_permutation(a, b)
  claim same_members(a, b)
  claim every amendment in a + b { contends(amendment, a) == contends(amendment, b) }
  claim every amendment in a + b {
    stands(amendment, a, ranking) == stands(amendment, b, ranking)
  }

  claim has_open_rivals(a, ranking) == has_open_rivals(b, ranking)
  claim decider_in(a, ranking) == decider_in(b, ranking)

  same_amendments_same_ruling(a, b)
  same_amendments_same_decider(a, b, ranking)
}

// Who decides, and what it would choose, doesn't depend on the order of the amendments.
proof fn same_amendments_same_decider<Outcome: Owned + Equal>(
  a: [Amendment<Outcome>],
  b: [Amendment<Outcome>],
  ranking: [Text],
) {
  require is_permutation(a, b)
  claim decider_in(a, ranking) == decider_in(b, ranking)
  claim every pack: Text {
    every chosen: Text {
      would_choose(pack, chosen, a) == would_choose(pack, chosen, b)
    }
  }

  same_amendments_same_ruling(a, b)
  prove has_any_preference(a) == has_any_preference(b)
  prove every pack: Text {
    every chosen: Text {
      would_choose(pack, chosen, a) == would_choose(pack, chosen, b)
    }
  }

  prove every pack in ranking { has_say(pack, a) == has_say(pack, b) }
  prove highest_with_say(a, ranking) == highest_with_say(b, ranking)
  if highest_with_say(a, ranking) is some(pack) {
    same_amendments_same_ruling(choices(pack, a), choices(pack, b))
  }
}

// Which replacements stand doesn't depend on the order of the amendments.
proof fn same_amendments_same_ruling<Outcome: Owned + Equal>(
  a: [Amendment<Outcome>],
  b: [Amendment<Outcome>],
) {
  require is_permutation(a, b)
  claim same_members(a, b)
  claim every amendment in a + b { contends(amendment, a) == contends(amendment, b) }
  claim has_rivals(a) == has_rivals(b)

  prove every amendment in a + b {
    is_preferred(amendment.pack, a) == is_preferred(amendment.pack, b)
  }

  prove a.count(amendment => contends(amendment, a)) == a.count(amendment => contends(amendment, b))
}
