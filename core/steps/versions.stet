// Decides which version of a rule applies: the one that was added, or one of its replacements.
// Throughout, `amendments` is those to that one rule.

import ../conditions { equal_conditions_match_alike }
import ../packs { Amendment, Rule }
import ../proofs/version_proofs {
  all_votes_choose_contenders, are_packs_of, are_replacements, are_votes_in, asks_for, differ,
  first_to_vote, highest_voter_has_say, like_the_first_is_alike, matches_like,
  own_votes_choose_choices, voted_for,
}
import ../ranks { Ranking }
import ../terms/narrowing_terms { is_satisfiable }
import ../terms/version_terms {
  are_contending_packs, decider_in, has_any_preference, has_open_rivals, has_preference,
  offers_replacement, stands,
}

pub type Ruling<Outcome: Owned> =
  | unreplaced
  // These packs all asked for this version.
  | replaced(rule: Rule<Outcome>, packs: List<Text>)
  // These packs asked for different versions, so none applies.
  | rivals(List<Text>)

// `decider` is the pack that the ranking let decide, if it settled a rivalry.
pub data Verdict<Outcome: Owned> { ruling: Ruling<Outcome>, decider: Text? = none }

// `pack` wants the replacements of `chosen` to stand.
pub data Vote { pack: Text, chosen: Text }

// The replacements that get a vote apply, if they agree. If they don't, only the votes of the
// highest ranked voter are counted, in case that settles it.
pub fn verdict_on<Outcome: Owned + Copy + Equal>(
  amendments: [Amendment<Outcome>],
  ranking: Ranking,
) -> Verdict<Outcome> {
  claim result.decider == decider_in(amendments, ranking.packs)
  claim (result.ruling is :rivals(_)) == has_open_rivals(amendments, ranking.packs)
  claim if result.ruling is :rivals(packs) { are_contending_packs(packs, amendments) }
  claim every amendment in amendments {
    stands(amendment, amendments, ranking.packs)
      == (amendment.action is :replace(_, _)
        and result.ruling is :replaced(_, packs)
        and packs.has(amendment.pack))
  }

  claim if result.ruling is :replaced(rule, _) {
    any amendment in amendments {
      stands(amendment, amendments, ranking.packs) and asks_for(amendment, rule)
    }
  }

  claim if result.ruling is :replaced(rule, _) {
    every amendment in amendments {
      if stands(amendment, amendments, ranking.packs) { matches_like(amendment, rule) }
    }
  }

  votes = votes_in(amendments)
  ruling = ruling_on(chosen_by(votes, amendments))
  proof {
    all_votes_choose_contenders(votes, amendments)
    highest_voter_has_say(votes, amendments, ranking.packs)
  }

  if ruling is :rivals(_) and highest_voter(votes, ranking) is some(decider) {
    own_votes = votes.filter(vote => vote.pack == decider)
    second_ruling = ruling_on(chosen_by(own_votes, amendments))
    proof own_votes_choose_choices(votes, decider, amendments)
    if second_ruling is :replaced(_, _) { return Verdict { ruling: second_ruling, decider } }
  }

  Verdict { ruling }
}

// A preference is a vote if it names another pack, which replaces the rule. If there's no such
// preference, each pack that replaces the rule votes for itself.
fn votes_in<Outcome: Owned>(amendments: [Amendment<Outcome>]) -> List<Vote> {
  claim are_votes_in(result, amendments)

  var replacers = Set<Text>()
  for amendment in amendments {
    if amendment.action is :replace(_, _) { replacers.add(amendment.pack) }
  }

  prove every pack: Text { replacers.has(pack) == offers_replacement(pack, amendments) }
  var votes = List<Vote>()
  for at, Amendment { pack, action, .. } in amendments {
    invariant every vote in votes { has_preference(vote.pack, vote.chosen, amendments) }
    invariant every done in amendments[..at] {
      if done.action is :prefer(chosen) and chosen != done.pack and replacers.has(chosen) {
        votes.has(Vote { pack: done.pack, chosen })
      }
    }

    if action is :prefer(chosen) and chosen != pack and replacers.has(chosen) {
      votes.push(Vote { pack, chosen })
    }
  }

  prove votes.is_empty() != has_any_preference(amendments)
  if votes.is_empty() { replacers.map(pack => Vote { pack, chosen: pack }) } else { votes }
}

// The replacements of the packs that get one of these votes.
fn chosen_by<Outcome: Owned + Copy>(
  votes: [Vote],
  amendments: [Amendment<Outcome>],
) -> List<Amendment<Outcome>> {
  claim identical(result[..], voted_for(votes, amendments))
  claim every replacement in result {
    any amendment in amendments { identical(amendment, replacement) }
  }

  chosen = Set.of(votes.map(vote => vote.chosen))
  prove every amendment in amendments {
    chosen.has(amendment.pack) == any vote in votes { vote.chosen == amendment.pack }
  }

  amendments.filter(amendment => amendment.action is :replace(_, _) and chosen.has(amendment.pack))
}

// The replacements apply if they all agree.
fn ruling_on<Outcome: Owned + Copy + Equal>(replacements: [Amendment<Outcome>]) -> Ruling<Outcome> {
  claim if are_replacements(replacements) {
    (result is :unreplaced) == replacements.is_empty()
      and (result is :rivals(_)) == differ(replacements)
  }

  claim if result is :replaced(version, packs) {
    any first in replacements { packs.has(first.pack) and asks_for(first, version) }
  }

  claim if result is :replaced(version, _) {
    every replacement in replacements { matches_like(replacement, version) }
  }

  claim if result is :replaced(_, packs) | :rivals(packs) { are_packs_of(packs, replacements) }

  some(Amendment { rule, action: :replace(condition, outcome), .. }) =
    replacements.first() else return :unreplaced
  packs = Set.of(replacements.map(replacement => replacement.pack)).into_list()
  prove every replacement in replacements { packs.has(replacement.pack) }

  // A lone replacement applies even if it doesn't equal itself, as with NaN.
  if replacements.size > 1 and replacements.any(other => other.action != replacements[0].action) {
    return :rivals(packs)
  }

  proof if are_replacements(replacements) { like_the_first_is_alike(replacements) }
  prove every other in replacements {
    if other.action is :replace(theirs, _) { is_satisfiable(theirs) == is_satisfiable(condition) }
  } by {
    if other.action is :replace(theirs, _) and theirs == condition {
      equal_conditions_match_alike(theirs, condition)
    }
  }

  :replaced(Rule(rule, condition, outcome), packs)
}

fn highest_voter(votes: [Vote], ranking: Ranking) -> Text? {
  claim result == first_to_vote(votes, ranking.packs)

  if ranking.packs.is_empty() { return none }
  highest = try votes.min_by(vote => ranking.rank(vote.pack))
  if ranking.has(highest.pack) { highest.pack } else { none }
}
