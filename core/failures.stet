import ./packs { Order }

// Why no list could be assembled.
pub type AssemblyError =
  | duplicate_rank(Text)
  | duplicate_pack(Text)
  | duplicate_rule(rule: Text, first_pack: Text, second_pack: Text)
  // Each order's second rule is the next one's first, and the last leads back to the start.
  | order_loop(List<Order>)

AssemblyError is Shown {
  fn text(self) -> Text {
    match self {
      :duplicate_rank(name) => "the ranking names {name} twice"
      :duplicate_pack(name) => "two packs are named {name}"
      :duplicate_rule(rule, first, second) => "{rule} is added by {first}, and again by {second}"
      :order_loop(orders) => "the order loops: {orders.map(order => "{order}").join(", ")}"
    }
  }
}
