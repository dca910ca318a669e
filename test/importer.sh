#!/bin/sh
# A program that imports the package has to prove each `proved require` in it, and every claim that
# those rest on, for its own type of outcome. This checks that it can, even with awkward types.
set -eu

package=$PWD
program=$(mktemp -d)
trap 'rm -rf "$program"' EXIT

stet new "$program/importer" tool empty
cd "$program/importer"
stet add "$package" local/rulepacks
rm -f src/*.tests
cat > src/main.stet <<'END'
import local/rulepacks { Condition, Pack, Rule, assemble }

type Tree = leaf | node(List<Tree>)

// The proof about rivals fails for this type, so no `proved require` may rest on it.
type Value = number(F64) | object(Map<Text, Value>)

fn rule_count<Outcome: Owned + Copy + Equal>(outcome: Outcome) -> Int {
  var pack = Pack<Outcome>("base")
  pack.add(Rule("rule", Condition.always(), outcome))
  pack.replace(Rule("rule", Condition.always(), outcome))
  assemble([pack]).rules().size
}

fn main() {
  Console.print("{rule_count(0.5)} {rule_count(Tree.leaf)} {rule_count(Map<Text, Set<Text>>())}")
  Console.print("{rule_count(Value.number(0.5))}")
}
END

stet prove --thorough
