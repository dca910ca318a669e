// Lets the highest ranked pack that has a say settle a rule's rival replacements.

import ../packs { Amendment }
import ../ranks { Ranking }
import ../terms/version_terms {
  are_contending_packs, choices, decider_in, has_any_preference, has_open_rivals, has_preference,
  has_say, highest_with_say, offers_replacement, stands, would_choose,
}
import ./replacing { Ruling, asks_for }

// `decider` is the pack that the ranking let decide, if it settled a rivalry.
pub data Verdict<Outcome: Owned> { ruling: Ruling<Outcome>, decider: Text? = none }

// If `pack` decides, the replacements of `chosen` stand.
data Vote { pack: Text, chosen: Text }

// Takes the amendments to one rule.
pub fn verdict_on<Outcome: Owned + Copy + Equal>(
  amendments: [Amendment<Outcome>],
  ranking: Ranking,
) -> Verdict<Outcome> {
  spec are_of_one_rule = every amendment in amendments { amendment.rule == amendments[0].rule }
  claim if are_of_one_rule { result.decider == decider_in(amendments, ranking.packs) }
  claim if are_of_one_rule {
    (result.ruling is :rivals(_)) == has_open_rivals(amendments, ranking.packs)
  }

  claim if result.ruling is :rivals(packs) { are_contending_packs(packs, amendments) }
  claim if are_of_one_rule {
    every amendment in amendments {
      stands(amendment, amendments, ranking.packs)
        == (amendment.action is :replace(_, _)
          and result.ruling is :replaced(_, packs)
          and packs.has(amendment.pack))
    }
  }

  claim if are_of_one_rule and result.ruling is :replaced(rule, _) {
    any amendment in amendments {
      stands(amendment, amendments, ranking.packs) and asks_for(amendment, rule)
    }
  }

  ruling = replacing.ruling_on(amendments)
  if ruling is :rivals(_) and decider_of(amendments, ranking) is some(decider) {
    chosen = choices_of(decider, amendments)
    prove chosen.size > 0
    prove if are_of_one_rule {
      every amendment in chosen { amendment.rule == chosen[0].rule }
    }

    second_ruling = replacing.ruling_on(chosen)
    if second_ruling is :replaced(_, _) { return Verdict { ruling: second_ruling, decider } }
  }

  Verdict { ruling }
}

fn decider_of<Outcome: Owned>(amendments: [Amendment<Outcome>], ranking: Ranking) -> Text? {
  claim result == highest_with_say(amendments, ranking.packs)

  if ranking.packs.is_empty() { return none }
  votes = votes_in(amendments)
  prove every vote in votes {
    votes.has(Vote { pack: vote.pack, chosen: vote.chosen })
      and would_choose(vote.pack, vote.chosen, amendments)
  }

  prove every vote in votes { has_say(vote.pack, amendments) }
  prove every pack in ranking.packs {
    if has_say(pack, amendments) {
      any vote in votes { vote.pack == pack }
    }
  }

  highest = try votes.min_by(vote => ranking.rank(vote.pack))
  if ranking.has(highest.pack) { highest.pack } else { none }
}

// The replacements that would stand if this pack decided.
fn choices_of<Outcome: Owned + Copy>(
  decider: Str,
  amendments: [Amendment<Outcome>],
) -> List<Amendment<Outcome>> {
  claim identical(result[..], choices(decider, amendments))

  chosen =
    Set.of(votes_in(amendments).filter(vote => vote.pack == decider).map(vote => vote.chosen))
  prove every amendment in amendments {
    chosen.has(amendment.pack) == would_choose(decider, amendment.pack, amendments)
  }

  amendments.filter(amendment => amendment.action is :replace(_, _) and chosen.has(amendment.pack))
}

// The preferences that count. If there are none, each rival votes for itself.
fn votes_in<Outcome: Owned>(amendments: [Amendment<Outcome>]) -> List<Vote> {
  claim every pack: Text {
    every chosen: Text {
      result.has(Vote { pack, chosen }) == would_choose(pack, chosen, amendments)
    }
  }

  var rivals = Set<Text>()
  for amendment in amendments {
    if amendment.action is :replace(_, _) { rivals.add(amendment.pack) }
  }

  prove every pack: Text { rivals.has(pack) == offers_replacement(pack, amendments) }
  var votes = List<Vote>()
  for at, Amendment { pack, action, .. } in amendments {
    invariant every vote in votes { has_preference(vote.pack, vote.chosen, amendments) }
    invariant every done in amendments[..at] {
      if done.action is :prefer(chosen) and chosen != done.pack and rivals.has(chosen) {
        votes.has(Vote { pack: done.pack, chosen })
      }
    }

    if action is :prefer(chosen) and chosen != pack and rivals.has(chosen) {
      votes.push(Vote { pack, chosen })
    }
  }

  prove votes.is_empty() != has_any_preference(amendments)
  if votes.is_empty() { rivals.map(pack => Vote { pack, chosen: pack }) } else { votes }
}
