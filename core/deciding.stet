// Lets the highest ranked pack that has a say settle a rule's rival replacements.

import ./packs { Amendment }
import ./ranks { Ranking }
import ./replacing { Ruling }

// `decider` is the pack that the ranking let decide, if it settled a rivalry.
pub data Verdict<Outcome: Owned> { ruling: Ruling<Outcome>, decider: Text? = none }

// If `pack` decides, the replacements of `chosen` stand.
data Vote { pack: Text, chosen: Text }

// Takes the amendments to one rule.
pub fn verdict_on<Outcome: Owned + Copy + Equal>(
  amendments: [Amendment<Outcome>],
  ranking: Ranking,
) -> Verdict<Outcome> {
  ruling = replacing.ruling_on(amendments)
  if ruling is :rivals(_) and decider_of(amendments, ranking) is some(decider) {
    second_ruling = replacing.ruling_on(choices_of(decider, amendments))
    if second_ruling is :replaced(_, _) { return Verdict { ruling: second_ruling, decider } }
  }

  Verdict { ruling }
}

fn decider_of<Outcome: Owned>(amendments: [Amendment<Outcome>], ranking: Ranking) -> Text? {
  if ranking.packs.is_empty() { return none }
  votes = votes_in(amendments)
  highest = try votes.min_by(vote => ranking.rank(vote.pack))
  if ranking.has(highest.pack) { highest.pack } else { none }
}

// The replacements that would stand if this pack decided.
fn choices_of<Outcome: Owned + Copy>(
  decider: Str,
  amendments: [Amendment<Outcome>],
) -> List<Amendment<Outcome>> {
  chosen =
    Set.of(votes_in(amendments).filter(vote => vote.pack == decider).map(vote => vote.chosen))
  amendments.filter(amendment => amendment.action is :replace(_, _) and chosen.has(amendment.pack))
}

// The preferences that count. If there are none, each rival votes for itself.
fn votes_in<Outcome: Owned>(amendments: [Amendment<Outcome>]) -> List<Vote> {
  var rivals = Set<Text>()
  for amendment in amendments {
    if amendment.action is :replace(_, _) { rivals.add(amendment.pack) }
  }

  var votes = List<Vote>()
  for Amendment { pack, action, .. } in amendments {
    if action is :prefer(chosen) and chosen != pack and rivals.has(chosen) {
      votes.push(Vote { pack, chosen })
    }
  }

  if votes.is_empty() { rivals.map(pack => Vote { pack, chosen: pack }) } else { votes }
}
