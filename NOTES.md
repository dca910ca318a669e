# Notes

## Open questions about the spec
None.

## Rules that must always hold
1. The order in which I load the packs never changes the list, its histories, its reports or its failure.
2. Every before and after that a pack declared holds, or assembly fails and shows me a loop that the packs really declared.
3. If two rules can match one input with different outcomes, and no pack ordered them, then either the higher ranked is ahead and both histories say so, or I'm told, with such an input. That holds however large the rules are.
4. No rule is lost or doubled: each one that a pack added has exactly one row.
5. A rule that's switched off never decides an input, and a narrowed rule never decides one that the narrowing left out.
6. No amendment is dropped in silence: it's in its row's history, or it's reported.
7. A row has the outcome of its rule, or of the replacement that applies, and still matches all of that version that no pack took away.
8. A row's history says what each pack and the ranking did to its rule, and nothing that didn't happen.
9. I'm told of every missing anchor, every ranked pack that isn't loaded and every rivalry that the ranking doesn't settle, and of none that isn't real.
10. No pack wins a rivalry, hides one or keeps one open by preferring itself.
11. I'm told of every preference that names no real replacement, and never wrongly.
12. A ranking that names no pack twice never fails an assembly, breaks an order that a pack declared, or changes a replacement that applies without it.
13. Leaving values out takes away just the inputs that have one of those values in that field.
14. The ranking never puts first a rule that matches the input with no fields.
15. I'm told of every rule that's on and that narrowings leave matching nothing, where it would match something without them, and never wrongly.

## Other rules
- Names, fields and values are compared byte for byte, so "EU" isn't "eu".
- Leaving out no values doesn't count as naming the field, so it gives the field no place in the printed order.
- A name that's used twice, for two rules or for two packs, fails the assembly.
- A rule whose anchor is missing still goes in. The anchor is reported, and so is each overlap that this leaves unordered.
- Where no order is declared, a rule goes beside its first `before` anchor that exists, or else its first such `after` anchor. Rules with the same anchor, or with none, go by their packs' names and then as they were added. A rule that has to wait for another moves later. Rules that are anchored to each other go last, with those that are anchored to them.
- An order that names a missing rule has no effect, so nothing is ordered, and no loop is made, by way of a missing rule. One by way of a rule that's switched off still counts.
- An empty list declares nothing, so its anchors are neither ordered nor reported as missing.
- No rival replacement applies until the rivalry is settled. Meanwhile the rule stays as it was added, so that no pack wins by its name.
- Replacing a rule that another pack switches off is no problem. The rule is off, and its history shows both.
- Replacements with the same condition and outcome aren't rivals. Two different ones are, even from one pack, or if the rule is switched off. A preference for another pack counts even if it comes from one of the rivals. If different rivals are preferred, those stay rivals, unless the ranking settles them.
- Once a replacement is preferred, those of the packs that no other pack prefers are shown as set aside, even if they agree with it.
- A preference that names no replacement is reported even if its pack names itself, the rule is switched off, or another preference settles the rivals. If no pack adds the rule, only the missing target is reported.
- A history lists the rule as it was added, then its replacements and preferences, then its narrowings and switchings off, and then its orders. Each of those parts goes by the packs' names, and then as declared. What the ranking did comes last.
- Printed text doesn't quote names or values, so one value "a, b" looks like two, and an empty value like none.
- An overlap's example has no value for a field of which the two rules only leave values out, so it may have no fields at all.
- An overlap is reported even if an earlier rule takes every input that the two share.
- Ranked packs that aren't loaded are the first problems, in the ranking's order. A pack that declares nothing still counts as loaded.
- Rules that are narrowed to nothing are reported in the order of their rows, after the rivalries and before the overlaps.
- The ranking settles the rivals of a rule that's switched off, too. If the pack that decides leaves replacements that differ, the next pack in the ranking isn't asked.
- The ranking's orders move rules as `order` does: the lower rule waits for the higher, and neither gets a new anchor.
- A pair that the ranking settles shows in both histories even if its rules were already in that order, or the ranking's earlier orders already led from the higher to the lower.
