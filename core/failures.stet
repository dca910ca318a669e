// Why no list could be assembled.
pub type AssemblyError =
  | duplicate_pack(Text)
  | duplicate_rule(rule: Text, first_pack: Text, second_pack: Text)

AssemblyError is Shown {
  fn text(self) -> Text {
    match self {
      :duplicate_pack(name) => "two packs are named {name}"
      :duplicate_rule(rule, first, second) => "{rule} is added by {first}, and again by {second}"
    }
  }
}
