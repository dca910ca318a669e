// The terms for claims about the ranking, and the rivalries that it settles. `own` is the
// amendments to one rule, in any order. Like those in terms.stet, they're never compiled.

import ../packs { Amendment }
import ../problems { Problem }
import ./row_terms { has_rivals }
import ./terms { are_distinct }

// The smaller the number, the higher the rank.
pub spec fn rank_in(ranking: [Text], pack: Str) -> Int {
  ranking.find_where(name => name == pack) else ranking.size
}

pub spec fn is_first_repeat(name: Str, ranking: [Text]) -> Bool {
  any at in 0..ranking.size {
    ranking[at] == name and ranking[..at].has(name) and are_distinct(ranking[..at])
  }
}

// A pack is reported as missing exactly if it's ranked and isn't loaded.
pub spec fn reports_missing_packs(problems: [Problem], ranking: [Text], loaded: [Text]) -> Bool {
  (every name in ranking { loaded.has(name) or problems.has(:missing_pack(name)) })
    and every problem in problems {
      if problem is :missing_pack(name) { ranking.has(name) and not loaded.has(name) }
    }
}

pub spec fn offers_replacement<Outcome: Owned>(pack: Str, own: [Amendment<Outcome>]) -> Bool {
  any amendment in own {
    amendment.pack == pack and amendment.action is :replace(_, _)
  }
}

// The pack prefers another, which replaces the rule.
pub spec fn has_preference<Outcome: Owned>(
  pack: Str,
  chosen: Str,
  own: [Amendment<Outcome>],
) -> Bool {
  pack != chosen and offers_replacement(chosen, own) and any amendment in own {
    amendment.pack == pack and amendment.action is :prefer(other) and other == chosen
  }
}

pub spec fn has_any_preference<Outcome: Owned>(own: [Amendment<Outcome>]) -> Bool {
  any amendment in own {
    amendment.action is :prefer(chosen) and has_preference(amendment.pack, chosen, own)
  }
}

// If `pack` decided, the replacements of `chosen` would stand.
pub spec fn would_choose<Outcome: Owned>(
  pack: Str,
  chosen: Str,
  own: [Amendment<Outcome>],
) -> Bool {
  if has_any_preference(own) {
    has_preference(pack, chosen, own)
  } else {
    pack == chosen and offers_replacement(pack, own)
  }
}

pub spec fn choices<Outcome: Owned>(pack: Str, own: [Amendment<Outcome>]) -> [Amendment<Outcome>] {
  own.filter(
    amendment => amendment.action is :replace(_, _) and would_choose(pack, amendment.pack, own)
  )
}

pub spec fn has_say<Outcome: Owned>(pack: Str, own: [Amendment<Outcome>]) -> Bool {
  any amendment in own { would_choose(pack, amendment.pack, own) }
}

pub spec fn highest_with_say<Outcome: Owned>(own: [Amendment<Outcome>], ranking: [Text]) -> Text? {
  ranking.first_where(pack => has_say(pack, own))
}

// The pack that the ranking lets decide, if that settles a rivalry.
pub spec fn decider_in<Outcome: Owned + Equal>(
  own: [Amendment<Outcome>],
  ranking: [Text],
) -> Text? {
  opaque

  pack = try highest_with_say(own, ranking)
  if has_rivals(own) and not has_rivals(choices(pack, own)) { pack } else { none }
}
