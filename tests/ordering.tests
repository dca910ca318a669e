import rulepacks { Order, Pack, assemble }
import ./helpers { base_with, failure_of, history, names, ordering, pack_with, plain_rule }

test "a rule goes between the rules that it names" {
  plugin = pack_with("plugin", plain_rule("x"), before: ["c"], after: ["b"])
  assembly = assemble([base_with(["a", "b", "c"]), plugin])
  expect names(assembly) == "a b x c"
  expect history(assembly, "x")[1..] == ["plugin ordered it after b", "plugin ordered it before c"]
  expect history(assembly, "c")[1..] == ["base ordered it after b", "plugin ordered it after x"]
}

test "a list stays in order, with all of it between its anchors" {
  var plugin = Pack<Text>("plugin")
  plugin.add_list([plain_rule("y"), plain_rule("x")], before: ["b"], after: ["a"])
  plugin.add_list([], before: ["a"], after: ["b"])
  expect names(assemble([base_with(["a", "b"]), plugin])) == "a y x b"
}

test "a pack can order the rules of two others" {
  site = ordering("site", "y", "x")
  packs = [pack_with("ann", plain_rule("x")), pack_with("bob", plain_rule("y")), site]
  expect names(assemble(packs)) == "y x"
}

test "a loop fails, and names the pack behind each step" {
  plugin = pack_with("plugin", plain_rule("x"), before: ["a"], after: ["b"])
  expect failure_of([base_with(["a", "b"]), plugin])
    == "the order loops: plugin puts x before a, base puts a before b, plugin puts b before x"
}

test "a rule that only waits for a loop isn't shown as part of it" {
  site = ordering("site", "c", "b")
  bystander = pack_with("ann", plain_rule("x"), after: ["d"])
  expect failure_of([base_with(["a", "b", "c", "d"]), site, bystander])
    == "the order loops: base puts b before c, site puts c before b"
}

test "a rule can't come before itself" {
  expect assemble([pack_with("ann", plain_rule("x"), before: ["x"])]) fails :order_loop([
    Order { pack: "ann", first: "x", second: "x" },
  ])
}

test "a rule goes right beside its anchor, whatever its pack is called" {
  base = base_with(["a", "b", "c"])
  pack = each("ann", "zoe")
  expect names(assemble([base, pack_with(pack, plain_rule("x"), before: ["b"])])) == "a x b c"
  expect names(assemble([base, pack_with(pack, plain_rule("x"), after: ["b"])])) == "a b x c"
}

test "rules with one anchor go by their packs' names, each with what's anchored to it" {
  packs = [
    base_with(["a", "b"]),
    pack_with("zoe", plain_rule("z"), after: ["a"]),
    pack_with("cat", plain_rule("x"), after: ["a"]),
    pack_with("ann", plain_rule("y"), after: ["x"]),
  ]

  expect names(assemble(packs)) == "a x y z b"
}

test "a rule with several anchors goes past all of them" {
  base = base_with(["a", "b", "c"])
  expect names(assemble([base, pack_with("p", plain_rule("x"), after: ["a", "b"])])) == "a b x c"
  expect names(assemble([base, pack_with("p", plain_rule("x"), before: ["c", "b"])])) == "a x b c"
}

// Places x among three rules that no pack orders, so that only its own anchors move it.
fn placed(before: [Text] = [], after: [Text] = []) -> Text {
  var base = Pack<Text>("base")
  for name in ["a", "b", "c"] { base.add(plain_rule(name)) }
  names(assemble([base, pack_with("plugin", plain_rule("x"), before, after)]))
}

test "a rule goes beside the first of its anchors that exists" {
  expect placed(before: ["a", "c"]) == "x a b c"
  expect placed(before: ["c", "a"]) == "b x a c"
  expect placed(before: ["gone", "b", "c"]) == "a x b c"
  expect placed(after: ["gone", "a"]) == "a x b c"
}

test "a rule only goes beside an after anchor if no before anchor exists" {
  expect placed(before: ["c"], after: ["a"]) == "a b x c"
  expect placed(before: ["gone"], after: ["a"]) == "a x b c"
  expect placed(before: ["gone"], after: ["lost"]) == "a b c x"
}

test "two rules may be anchored to each other" {
  ann = pack_with("ann", plain_rule("y"), after: ["x"])
  bob = pack_with("bob", plain_rule("x"), before: ["y"])
  expect names(assemble([ann, bob, base_with(["a"])])) == "a x y"
}
