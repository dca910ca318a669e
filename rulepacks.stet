// Assembles one first-match list of rules from independent packs that amend each other, and reports
// what the packs leave unsettled.

pub module

import ./core/conditions

pub type Input = conditions.Input
pub type Condition = conditions.Condition

// The condition that a field has one of these values. `and_when` adds more fields.
pub fn when(field: Str, values: [Text]) -> Condition { Condition.always().and_when(field, values) }
