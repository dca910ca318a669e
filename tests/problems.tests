// The list of problems as a whole. Each kind is tested with the calls that cause it.

import rulepacks { Unsettled, assemble }
import ./helpers { base_with, names, pack_with, plain_rule }

test "settled fails with every problem, and passes a list that has none" {
  expect names(assemble([base_with(["a"])]).settled()) == "a"

  assembly = assemble([pack_with("ann", plain_rule("x"), after: ["y", "z"])])
  expect assembly.settled() fails Unsettled { problems: assembly.problems }
  expect "{Unsettled { problems: assembly.problems }}"
    == "ann orders x against y, which no pack adds; ann orders x against z, which no pack adds"
}
