// The terms for claims about which of a rule's replacements applies, and about its rivals. `own` is
// the amendments to that rule, in any order.

import ../packs { Amendment }
import ../problems { Problem }

pub spec fn amendments_to<Outcome: Owned>(
  name: Str,
  amendments: [Amendment<Outcome>],
) -> [Amendment<Outcome>] {
  amendments.filter(amendment => amendment.rule == name)
}

// Some other pack prefers this one.
pub spec fn is_preferred<Outcome: Owned>(pack: Str, own: [Amendment<Outcome>]) -> Bool {
  any amendment in own {
    amendment.pack != pack and amendment.action is :prefer(chosen) and chosen == pack
  }
}

// A replacement is in the running if it's preferred, or if none is.
pub spec fn contends<Outcome: Owned>(
  amendment: Amendment<Outcome>,
  own: [Amendment<Outcome>],
) -> Bool {
  amendment.action is :replace(_, _)
    and (is_preferred(amendment.pack, own) or every other in own {
      if other.action is :replace(_, _) { not is_preferred(other.pack, own) }
    })
}

// The count keeps a lone outcome that doesn't equal itself, such as NaN, from being its own rival.
pub spec fn has_rivals<Outcome: Owned + Equal>(own: [Amendment<Outcome>]) -> Bool {
  own.count(amendment => contends(amendment, own)) > 1 and any a in own {
    any b in own {
      contends(a, own) and contends(b, own) and a.action != b.action
    }
  }
}

// These are the packs whose replacements are in the running, each once.
pub spec fn are_contending_packs<Outcome: Owned>(packs: [Text], own: [Amendment<Outcome>]) -> Bool {
  packs.all_distinct(pack => pack)
    and (every amendment in own {
      if contends(amendment, own) { packs.has(amendment.pack) }
    })
    and every pack in packs {
      any amendment in own { contends(amendment, own) and amendment.pack == pack }
    }
}

pub spec fn offers_replacement<Outcome: Owned>(pack: Str, own: [Amendment<Outcome>]) -> Bool {
  any amendment in own {
    amendment.pack == pack and amendment.action is :replace(_, _)
  }
}

// The pack prefers another, which replaces the rule.
pub spec fn has_preference<Outcome: Owned>(
  pack: Str,
  chosen: Str,
  own: [Amendment<Outcome>],
) -> Bool {
  pack != chosen and offers_replacement(chosen, own) and any amendment in own {
    amendment.pack == pack and amendment.action is :prefer(other) and other == chosen
  }
}

pub spec fn has_any_preference<Outcome: Owned>(own: [Amendment<Outcome>]) -> Bool {
  any amendment in own {
    amendment.action is :prefer(chosen) and has_preference(amendment.pack, chosen, own)
  }
}

// If `pack` decided, the replacements of `chosen` would stand.
pub spec fn would_choose<Outcome: Owned>(
  pack: Str,
  chosen: Str,
  own: [Amendment<Outcome>],
) -> Bool {
  if has_any_preference(own) {
    has_preference(pack, chosen, own)
  } else {
    pack == chosen and offers_replacement(pack, own)
  }
}

pub spec fn choices<Outcome: Owned>(pack: Str, own: [Amendment<Outcome>]) -> [Amendment<Outcome>] {
  own.filter(
    amendment => amendment.action is :replace(_, _) and would_choose(pack, amendment.pack, own)
  )
}

pub spec fn has_say<Outcome: Owned>(pack: Str, own: [Amendment<Outcome>]) -> Bool {
  any amendment in own { would_choose(pack, amendment.pack, own) }
}

pub spec fn highest_with_say<Outcome: Owned>(own: [Amendment<Outcome>], ranking: [Text]) -> Text? {
  ranking.first_where(pack => has_say(pack, own))
}

// The pack that the ranking lets decide, if that settles a rivalry.
pub spec fn decider_in<Outcome: Owned + Equal>(
  own: [Amendment<Outcome>],
  ranking: [Text],
) -> Text? {
  opaque

  pack = try highest_with_say(own, ranking)
  if has_rivals(own) and not has_rivals(choices(pack, own)) { pack } else { none }
}

// The rule has rivals that the ranking doesn't settle.
pub spec fn has_open_rivals<Outcome: Owned + Equal>(
  own: [Amendment<Outcome>],
  ranking: [Text],
) -> Bool {
  has_rivals(own) and decider_in(own, ranking) is none
}

// The amendment is a replacement that applies.
pub spec fn stands<Outcome: Owned + Equal>(
  amendment: Amendment<Outcome>,
  own: [Amendment<Outcome>],
  ranking: [Text],
) -> Bool {
  if decider_in(own, ranking) is some(pack) {
    return amendment.action is :replace(_, _) and would_choose(pack, amendment.pack, own)
  }

  contends(amendment, own) and not has_rivals(own)
}

// Each of these rules whose rivals aren't settled is reported.
pub spec fn reports_rivals<Outcome: Owned + Equal>(
  problems: [Problem],
  names: [Text],
  amendments: [Amendment<Outcome>],
  ranking: [Text],
) -> Bool {
  every name in names {
    if has_open_rivals(amendments_to(name, amendments), ranking) {
      any problem in problems { problem is :rival_replacements(rule, _) and rule == name }
    }
  }
}

// If the problem is a rivalry, its rule exists and has open rivals, from just the packs that it
// lists.
pub spec fn is_real_rivalry<Outcome: Owned + Equal>(
  problem: Problem,
  names: [Text],
  amendments: [Amendment<Outcome>],
  ranking: [Text],
) -> Bool {
  :rival_replacements(rule, packs) = problem else return true
  own = amendments_to(rule, amendments)
  names.has(rule) and has_open_rivals(own, ranking) and are_contending_packs(packs, own)
}
