// What the packs left unsettled. None of these stops a list from being assembled.

import ./conditions { Input }

pub type Problem =
  // The ranking names a pack that isn't loaded.
  | missing_pack(Text)
  // A pack ordered `rule` before or after `anchor`, which no pack adds.
  | missing_anchor(pack: Text, rule: Text, anchor: Text)
  // A pack amended a rule that no pack adds.
  | missing_target(pack: Text, rule: Text)
  // A pack preferred one that isn't loaded, or doesn't replace the rule.
  | missing_replacement(pack: Text, rule: Text, preferred: Text)
  // These packs replace the rule in different ways, so it stays as it was added.
  | rival_replacements(rule: Text, packs: List<Text>)
  // The rule is on, and would match some input but for the narrowings of these packs.
  | narrowed_to_nothing(rule: Text, packs: List<Text>)
  // Both rules match the example, with different outcomes. `first` is ahead in the list, though no
  // pack declared that.
  | unordered_overlap(first: Text, second: Text, example: Input)

Problem is Shown {
  fn text(self) -> Text {
    match self {
      :missing_pack(name) => "the ranking names {name}, which isn't loaded"
      :missing_anchor(pack, rule, anchor) =>
        "{pack} orders {rule} against {anchor}, which no pack adds"
      :missing_target(pack, rule) => "{pack} amends {rule}, which no pack adds"
      :missing_replacement(pack, rule, preferred) =>
        "{pack} prefers {preferred} for {rule}, but {preferred} doesn't replace it"
      :rival_replacements(rule, packs) => "{rule} has rival replacements from {packs.join(", ")}"
      :narrowed_to_nothing(rule, packs) => "{rule} is narrowed to nothing by {packs.join(", ")}"
      :unordered_overlap(first, second, example) => {
        fields = example.map((field, value) => "{field}={value}").join(", ")
        "{first} and {second} disagree on [{fields}], and no pack orders them"
      }
    }
  }
}

// The failure for a caller who won't use a list while it has problems.
pub data Unsettled { problems: List<Problem> }

Unsettled is Shown {
  fn text(self) -> Text { @problems.map(problem => "{problem}").join("; ") }
}
