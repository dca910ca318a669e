// A pack only records what its author declared. Nothing is looked up until assembly, so a pack can
// name the rules of packs that it has never seen.

import ./conditions { Condition }

pub data Rule<Outcome: Owned> { name: Text, condition: Condition, outcome: Outcome }

// Makes a rule that gives this outcome to the inputs that match the condition. Its name has to be
// unique among all the packs.
pub fn Rule.new(name: Str, take condition: Condition, take outcome: Outcome) -> Rule<Outcome> {
  Rule { name, condition, outcome }
}

pub data Addition<Outcome: Owned> { pack: Text, rule: Rule<Outcome> }

pub type Pack<Outcome: Owned> {
  pub readonly name: Text,
  internal additions: List<Addition<Outcome>> = [],
}

pub fn Pack.new(name: Str) -> Pack<Outcome> { Pack { name } }

// Adds a rule.
pub fn Pack.add(edit self, take rule: Rule<Outcome>) {
  @additions.push(Addition { pack: @name, rule })
}
