// The terms for claims about the reports of what's missing.

import ../packs { Amendment, Order }
import ../problems { Problem }

// A pack is reported as missing exactly if it's ranked and isn't loaded.
pub spec fn reports_missing_packs(problems: [Problem], ranking: [Text], loaded: [Text]) -> Bool {
  (every name in ranking { loaded.has(name) or problems.has(:missing_pack(name)) })
    and every problem in problems {
      if problem is :missing_pack(name) { ranking.has(name) and not loaded.has(name) }
    }
}

// Each name that an order or an amendment uses is one of these rules', or is reported.
pub spec fn reports_missing_names<Outcome: Owned>(
  problems: [Problem],
  names: [Text],
  orders: [Order],
  amendments: [Amendment<Outcome>],
) -> Bool {
  (every order in orders {
    (names.has(order.first) or problems.has(:missing_anchor(order.pack, order.second, order.first)))
      and (names.has(order.second)
        or problems.has(:missing_anchor(order.pack, order.first, order.second)))
  })
    and every amendment in amendments {
      names.has(amendment.rule) or problems.has(:missing_target(amendment.pack, amendment.rule))
    }
}

pub spec fn replaces<Outcome: Owned>(
  pack: Str,
  rule: Str,
  amendments: [Amendment<Outcome>],
) -> Bool {
  any amendment in amendments {
    amendment.pack == pack and amendment.rule == rule and amendment.action is :replace(_, _)
  }
}

// Each preference for one of these rules names a pack that replaces it, or is reported.
pub spec fn reports_missing_replacements<Outcome: Owned>(
  problems: [Problem],
  names: [Text],
  amendments: [Amendment<Outcome>],
) -> Bool {
  every amendment in amendments {
    if amendment.action is :prefer(preferred) and names.has(amendment.rule) {
      replaces(preferred, amendment.rule, amendments)
        or problems.has(:missing_replacement(amendment.pack, amendment.rule, preferred))
    }
  }
}

pub spec fn repeats_no_missing_replacement(problems: [Problem]) -> Bool {
  every i, problem in problems {
    if problem is :missing_replacement(_, _, _) {
      every j in 0..i { not identical(problems[j], problem) }
    }
  }
}

// If the problem says that something is missing, it is, and its pack named it as it says.
pub spec fn is_really_missing<Outcome: Owned>(
  problem: Problem,
  names: [Text],
  orders: [Order],
  amendments: [Amendment<Outcome>],
) -> Bool {
  match problem {
    :missing_anchor(pack, rule, anchor) => not names.has(anchor) and any order in orders {
      order.pack == pack
        and ((order.first == rule and order.second == anchor)
          or (order.first == anchor and order.second == rule))
    }
    :missing_target(pack, rule) => not names.has(rule)
      and any amendment in amendments { amendment.pack == pack and amendment.rule == rule }
    :missing_replacement(pack, rule, preferred) => names.has(rule)
      and not replaces(preferred, rule, amendments)
      and any amendment in amendments {
        amendment.pack == pack
          and amendment.rule == rule
          and amendment.action is :prefer(chosen)
          and chosen == preferred
      }
    :missing_pack(_) | :rival_replacements(_, _) | :narrowed_to_nothing(_, _) => true
    :unordered_overlap(_, _, _) => true
  }
}
