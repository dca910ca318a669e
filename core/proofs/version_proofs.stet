// Why counting votes gives the versions that terms/version_terms.stet describes. `own` is the
// amendments to one rule.

import ../packs { Amendment, Rule }
import ../steps/versions { Ruling, Vote }
import ../terms/narrowing_terms { is_satisfiable }
import ../terms/version_terms {
  choices, contends, has_any_preference, has_rivals, has_say, highest_with_say, is_preferred,
  stands, would_choose,
}
import ./equality_proofs { equality_chains }

pub spec fn are_votes_in<Outcome: Owned>(votes: [Vote], own: [Amendment<Outcome>]) -> Bool {
  every pack: Text {
    every chosen: Text {
      votes.has(Vote { pack, chosen }) == would_choose(pack, chosen, own)
    }
  }
}

pub spec fn voted_for<Outcome: Owned>(
  votes: [Vote],
  own: [Amendment<Outcome>],
) -> [Amendment<Outcome>] {
  own.filter(
    amendment => amendment.action is :replace(_, _)
      and any vote in votes { vote.chosen == amendment.pack }
  )
}

pub spec fn first_to_vote(votes: [Vote], ranking: [Text]) -> Text? {
  ranking.first_where(pack => any vote in votes { vote.pack == pack })
}

pub spec fn are_replacements<Outcome: Owned>(amendments: [Amendment<Outcome>]) -> Bool {
  every amendment in amendments { amendment.action is :replace(_, _) }
}

pub spec fn differ<Outcome: Owned + Equal>(replacements: [Amendment<Outcome>]) -> Bool {
  replacements.size > 1 and any a in replacements {
    any b in replacements { a.action != b.action }
  }
}

// These are the packs that declared the amendments, each once.
pub spec fn are_packs_of<Outcome: Owned>(packs: [Text], amendments: [Amendment<Outcome>]) -> Bool {
  packs.all_distinct(pack => pack)
    and (every amendment in amendments { packs.has(amendment.pack) })
    and every pack in packs {
      any amendment in amendments { amendment.pack == pack }
    }
}

pub spec fn asks_for<Outcome: Owned>(amendment: Amendment<Outcome>, rule: Rule<Outcome>) -> Bool {
  amendment.action is :replace(condition, outcome)
    and amendment.rule == rule.name
    and identical(condition, rule.condition)
    and identical(outcome, rule.outcome)
}

// If the amendment is a replacement, it matches some input exactly if the rule does.
pub spec fn matches_like<Outcome: Owned>(
  amendment: Amendment<Outcome>,
  rule: Rule<Outcome>,
) -> Bool {
  :replace(condition, _) = amendment.action else return true
  is_satisfiable(condition) == is_satisfiable(rule.condition)
}

pub spec fn is_their_ruling<Outcome: Owned + Equal>(
  ruling: Ruling<Outcome>,
  amendments: [Amendment<Outcome>],
  ranking: [Text],
) -> Bool {
  every amendment in amendments {
    if amendment.action is :replace(_, _) {
      stands(amendment, amendments, ranking)
        == (ruling is :replaced(_, packs) and packs.has(amendment.pack))
    }
  }
}

// A replacement is in the running exactly if its pack gets a vote.
pub proof fn all_votes_choose_contenders<Outcome: Owned + Equal>(
  votes: [Vote],
  own: [Amendment<Outcome>],
) {
  require are_votes_in(votes, own)
  claim identical(voted_for(votes, own), own.filter(amendment => contends(amendment, own)))
  claim differ(voted_for(votes, own)) == has_rivals(own)

  prove every vote in votes {
    votes.has(Vote { pack: vote.pack, chosen: vote.chosen })
      and would_choose(vote.pack, vote.chosen, own)
  }

  prove has_any_preference(own) == any amendment in own {
    amendment.action is :replace(_, _) and is_preferred(amendment.pack, own)
  }

  prove every amendment in own {
    if amendment.action is :replace(_, _) {
      contends(amendment, own) == any vote in votes { vote.chosen == amendment.pack }
    }
  } by {
    if own.first_where(
      backer => backer.pack != amendment.pack
        and backer.action is :prefer(chosen)
        and chosen == amendment.pack
    ) is some(backer) {
      prove would_choose(backer.pack, amendment.pack, own)
      prove votes.has(Vote { pack: backer.pack, chosen: amendment.pack })
    } else {
      prove if not has_any_preference(own) {
        votes.has(Vote { pack: amendment.pack, chosen: amendment.pack })
      }
    }
  }
}

pub proof fn own_votes_choose_choices<Outcome: Owned + Equal>(
  votes: [Vote],
  pack: Text,
  own: [Amendment<Outcome>],
) {
  spec own_votes = votes.filter(vote => vote.pack == pack)

  require are_votes_in(votes, own)

  claim identical(voted_for(own_votes, own), choices(pack, own))
  claim differ(choices(pack, own)) == has_rivals(choices(pack, own))
  claim if has_say(pack, own) { choices(pack, own).size > 0 }

  prove every amendment in own {
    (any vote in own_votes { vote.chosen == amendment.pack })
      == would_choose(pack, amendment.pack, own)
  }
}

pub proof fn highest_voter_has_say<Outcome: Owned>(
  votes: [Vote],
  own: [Amendment<Outcome>],
  ranking: [Text],
) {
  require are_votes_in(votes, own)
  claim first_to_vote(votes, ranking) == highest_with_say(own, ranking)

  prove every vote in votes {
    votes.has(Vote { pack: vote.pack, chosen: vote.chosen })
      and would_choose(vote.pack, vote.chosen, own)
  }
}

pub proof fn like_the_first_is_alike<Outcome: Owned + Equal>(replacements: [Amendment<Outcome>]) {
  require are_replacements(replacements)
  claim if every other in replacements { other.action == replacements[0].action } {
    not differ(replacements)
  }

  prove every a in replacements {
    every b in replacements {
      if a.action == replacements[0].action and b.action == replacements[0].action {
        a.action == b.action
      }
    }
  } by {
    if a.action is :replace(a_condition, a_outcome)
        and b.action is :replace(b_condition, b_outcome)
        and replacements[0].action is :replace(condition, outcome) {
      equality_chains(a_condition, condition, b_condition)

      // An importer's outcome may hold a Map, as a Condition does.
      equality_chains(a_outcome, outcome, b_outcome)
    }
  }
}
