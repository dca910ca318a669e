# Notes

## Open questions about the spec
None.

## Rules that must always hold
1. The order in which I load the packs never changes the list, its histories, its reports or its failure.
2. Every before and after that a pack declared holds, or assembly fails and shows me a loop that the packs really declared.
3. If two rules can match one input with different outcomes, and no pack ordered them, then either the higher ranked is ahead and both histories say so, or I'm told, with such an input. That holds however large the rules are.
4. No rule is lost or doubled: each one that a pack added has exactly one row.
5. A row has the outcome of its rule, or of the replacement that applies, and matches just the inputs of that version that no pack took away. Switching it off takes them all, a narrowing takes those that don't meet it, and leaving values out takes just those that have one of the values in that field.
6. A row's history says what each pack and the ranking did to its rule, and nothing that didn't happen. So no amendment is dropped in silence: it's in its row's history, or it's reported.
7. I'm told of each of these, and never wrongly: a missing anchor, a ranked pack that isn't loaded, a preference that names no real replacement, a rivalry that the ranking doesn't settle, and a rule that's on and would match something, but that its narrowings leave matching nothing.
8. No pack wins a rivalry, hides one or keeps one open by preferring itself.
9. A ranking that names no pack twice never fails an assembly, breaks an order that a pack declared, changes a replacement that applies without it, or puts first a rule that matches the input with no fields.

## Other rules
Names and printing:
- Names, fields and values are compared byte for byte, so "EU" isn't "eu".
- Printed text doesn't quote or escape names or values, so one value "a, b" looks like two, and an empty value like none.
- Leaving out no values gives the field no place in the printed order.

Where rules go:
- Where no order is declared, a rule goes beside its first `before` anchor that exists, or else its first such `after` anchor. Rules with the same anchor, or with none, go by their packs' names and then as they were added. A rule that has to wait for another moves later. Rules that are anchored to each other go last, with those that are anchored to them.
- Nothing is ordered, and no loop is made, by way of a missing rule, so each overlap that this leaves unordered is reported. An order by way of a rule that's switched off, or that matches nothing, still counts.
- An empty list declares nothing, so its anchors are neither ordered nor reported as missing.
- The ranking's orders make the lower rule wait for the higher, and give neither a new anchor.

Replacements:
- Replacements with the same condition and outcome aren't rivals. Two different ones are, even from one pack.
- Switching a rule off changes nothing about its replacements and preferences. A replacement is no problem and shows in the history, rivals are still reported or settled by the ranking, and a preference that names no replacement is still reported.
- A preference for another pack counts even if it comes from one of the rivals. Once a replacement is preferred, those of the packs that no other pack prefers are shown as set aside, even if they agree with it.
- If the pack that the ranking lets decide leaves replacements that differ, the next pack in the ranking isn't asked.

Histories:
- A history lists the rule as it was added, then its replacements and preferences, then its narrowings and switchings off, and then its orders. Each of those parts goes by the packs' names, and then as declared.
- A pair that the ranking orders shows in both histories even if its rules were already in that order, or the ranking's earlier orders already led from the higher to the lower.

Reports:
- The problems come in this order: ranked packs that aren't loaded, missing anchors, missing targets, missing replacements, rivalries, rules that are narrowed to nothing, and overlaps. The first kind goes in the ranking's order, and the last three in the order of their rows.
- A pack that declares nothing still counts as loaded.
- A preference that names no replacement is reported even if its pack names itself, or another preference settles the rivals. If no pack adds the rule, only the missing target is reported.
- An overlap is reported even if an earlier rule takes every input that the two share.
- An overlap's example has no value for a field of which the two rules only leave values out, so it may have no fields at all.
- If several things would fail an assembly, a name that two packs share comes before one that two rules share, and that comes before a loop.
