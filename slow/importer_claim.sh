#!/bin/sh
# If a program's own claim rests on the package's, it has to prove those for its own type of
# outcome. This checks that it can for Maps. Run it from the project's top. It takes over a minute.
set -eu

package=$PWD
program=$(mktemp -d)
trap 'rm -rf "$program"' EXIT

stet new "$program/importer" tool empty
cd "$program/importer"
stet add "$package" local/rulepacks
rm -f src/*.tests
cat > src/main.stet <<'END'
import local/rulepacks { Assembly, Pack, assemble }

type Grants = Map<Text, Set<Text>>

fn load(packs: [Pack<Grants>]) -> Assembly<Grants> {
  claim if succeeds { result.rows.all_distinct(row => row.name) }

  assemble(packs)
}

fn main() { Console.print("{load([]).rows.size}") }
END

stet prove --thorough
