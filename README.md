# rulepacks
This Stet package assembles one ordered list of rules from packs that different authors wrote. The first rule that matches an input decides it.

It's for an application that ships base rules, and lets plug-ins add rules before or after named ones, narrow or replace them, or switch them off. You get the list, the history of every row, and a report of each clash that the packs left unsettled.

## Assembling a list
Run these commands, where DIR is this folder:
```sh
stet new shipping tool empty
cd shipping
stet add DIR local/rulepacks
```
Put this program in src/main.stet. `stet run src/main.stet` then prints the lines below it.

```stet
import local/rulepacks { Condition, Input, Pack, Rule, assemble, when }

fn main() {
  var base = Pack<Text>("base")
  base.add_list([
    Rule("domestic", when("zone", ["city", "country"]), "van"),
    Rule("abroad", Condition.always(), "air"),
  ])

  var green = Pack<Text>("green")
  light_in_town = when("zone", ["city"]).and_when("size", ["flat", "small"])
  green.add(Rule("bikes", light_in_town, "bike"), before: ["domestic"])
  green.replace(Rule("abroad", Condition.always(), "rail"))

  // settled() fails if there's anything to report.
  assembly = assemble([green, base]).settled()
  for row in assembly.rows { Console.print("{row}") }

  parcel = Input.of_pairs([("zone", "city"), ("size", "small")])
  Console.print(assembly.first_match(parcel)?.outcome else "no rule matches")
}
```
```
bikes: zone in [city] and size in [flat, small] -> bike
domestic: zone in [city, country] -> van
abroad: always -> rail
bike
```
demo/main.stet is a longer program, in which plug-ins clash and the application's owner settles it.

## What you can rely on
These are the promises that matter most. They're proved for all packs, with any ranking or with none:
1. **Load order makes no difference.** You get the same rows, histories and problems, or the same failure.
2. **Every declared order holds** between rules that exist, or assembly fails with a loop that the packs really declared.
3. **No overlap is hidden.** If two unordered rules can match one input with different outcomes, that's reported with such an input, unless your ranking put the higher one ahead and both histories say so.
4. **Each rule has exactly one row, as amended.** The row has the outcome of the replacement that applies, or else of the rule as it was added. It matches just the inputs that meet that version and every narrowing, or none once it's switched off.
5. **No amendment is dropped in silence.** It's in its row's history, or its rule is reported as missing.

Where a rule goes when no order is declared, the order of the problems, how things print and how long it all takes are only tested. [The last section](#proofs-and-tests-in-full) has both lists in full, and says which types of outcome the proofs cover.

## Writing a pack
A rule has a name, a condition and an outcome. Its name has to be unique among all the packs, and the outcome can be any type that has `==`. A condition lists the allowed values of some fields. An input matches if it has each of those fields, with an allowed value.

| Call | What it declares |
|-|-|
| `add(rule, before: […], after: […])` | A new rule, which comes before and after the rules that are named. |
| `add_list(rules, before: […], after: […])` | Several new rules, in this order. Separate calls of `add` declare no order between their rules. |
| `narrow(name, condition)` | The rule only matches inputs that also meet this condition. All narrowings apply, even to a replacement. |
| `replace(rule)` | The rule of that name gets this condition and outcome, and keeps its place. |
| `disable(name)` | The rule matches nothing. It keeps its row, and can still be an anchor. |
| `order(first, second)` | One rule comes before another, whoever added them. |
| `prefer(name, pack)` | Of the rule's rival replacements, this pack's applies. A pack's preference for itself counts for nothing, though the history shows it. One for a pack that doesn't replace the rule is reported. |

To have your application's own replacement win, prefer it from a second pack:

```stet
var site = Pack<Text>("site")
site.replace(Rule("abroad", Condition.always(), "ship"))

var choices = Pack<Text>("site choices")
choices.prefer("abroad", "site")

assembly = assemble([base, green, site, choices]).settled()  // abroad: always -> ship
```
A plug-in that gives you two packs can do the same, so take just one from each that you don't trust.

### Leaving values out
`when_not(field, values)` is the condition that a field has none of these values, and `and_when_not` adds that to a condition. An input meets it if the field has any other value, or isn't there. It can go in a new rule, a replacement or a narrowing.

```stet
green.narrow("domestic", when_not("size", ["pallet"]))
// domestic: zone in [city, country] and size not in [pallet] -> van
```
If a field is named more than once, in one condition or by narrowings, all of it applies, in any order. Two lists that are left out become one, and leaving out no values changes nothing. Values that are left out are taken from those that are allowed. The field then has to be there, with one of the rest, so nothing matches if none remains.

A field prints once, where it was first named, with its values in the order first given. To read a condition, call `fields()`, which maps each field to a `Limit`: `:one_of(values)` for those that it allows, or `:none_of(values)` for those that it leaves out.

## Reading the assembly
| Name | What it gives |
|-|-|
| `first_match(input)` | The row that decides an input, if there is one. |
| `rules()` | The plain first-match list, without the rules that are switched off. |
| `rows`, `row(name)` | Every rule as amended, in order. A row's `history` says which pack added, replaced, narrowed, switched off or ordered it, and what the ranking did. |
| `problems` | What the packs left unsettled. |
| `settled()` | The same assembly, or a failure that holds the problems if there are any. |

| Problem | What the list does meanwhile | To settle it |
|-|-|-|
| `:missing_pack(name)` | The rest of the ranking applies. | Load the pack, or take it out of the ranking. |
| `:missing_anchor(pack, rule, anchor)` | It ignores that one before or after. | Load the pack that adds the anchor. |
| `:missing_target(pack, rule)` | It ignores that amendment. | Load the pack that adds the rule. |
| `:missing_replacement(pack, rule, preferred)` | It ignores that preference, since `preferred` isn't loaded or doesn't replace the rule. So preferring the pack that added a rule doesn't keep it as it was. | Correct or remove the preference, or load the pack that it names. |
| `:rival_replacements(rule, packs)` | None of them applies, so the rule stays as it was added. | `prefer` one, from any pack but its own. That isn't enough if another is preferred too, or if that pack replaces the rule in two ways. Or rank the packs. |
| `:narrowed_to_nothing(rule, packs)` | The rule is on, and matches nothing. Without its narrowings, the replacement that applies would match something, or else the rule as it was added. `packs` has every pack that narrows it, in the order of their names. | Change a narrowing or the replacement. To take the rule away, `disable` it. It's reported even if one pack did it all, and no ranking settles it. |
| `:unordered_overlap(first, second, example)` | `first` is ahead. Both match the example input, with different outcomes. | `order` them, narrow one, or rank their packs. |

Two rules count as ordered if a chain of declared orders leads from one to the other. Sharing an anchor doesn't order them.

`assemble` fails with `:order_loop(steps)` if the declared orders contradict each other, and each step names its pack. It also fails with `:duplicate_pack` or `:duplicate_rule` if a name is used twice. Ahead of any of those, it fails with `:duplicate_rank` for the first name that the ranking repeats. Rows, events, problems and failures all print as readable text.

## Ranking the packs
To settle many clashes at once, name the packs that come first, highest first. Those that you leave out rank below them, and level with each other. No pack can declare a ranking.

```stet
assembly = assemble([base, green, site], ranking: ["site", "base"]).settled()  // abroad: always -> ship
for event in assembly.rows[2].history {
  if event.is_from_ranking() { Console.print("{event}") }  // the ranking let site decide
}
```
A ranking only settles rivalries and overlaps that would otherwise be reported. Declared orders, narrowings and switchings off hold whatever their pack's rank, and so does a replacement that applies without the ranking.

**Rivalries** come first. A preference counts if it names another pack, which replaces the rule.
- If no preference counts, the highest ranked rival decides, and its own replacements stand.
- Otherwise the highest ranked pack with a preference that counts decides, and the replacements that it prefers stand. So a rival's own rank doesn't help it against a preference, even one from a pack that you left out.
- The others are set aside. If no such pack is ranked, or those that would stand still differ, the rivals are reported as usual.

**Overlaps** come next, among the rows as amended. A rule has the rank of the pack that added it, whoever replaced it. If two rules of different rank overlap, and the packs didn't order them, the higher goes first, as if by `order`. The overlap is still reported in two cases:
- The higher rule has no condition, or only leaves values out, and so would bury the other. This goes by its row as amended: a catch-all that's narrowed to some allowed values can be put first, and a rule that's replaced by a catch-all can't.
- The order would make a loop with the packs' orders and the ranking's so far. The ranking takes the pairs by the higher rule's rank, then by that rule's name, and then by the other's name.

An overlap between rules of the same rank is reported too, even if the ranking's other orders join them.

**Histories** end with what the ranking did: `:decided_by(pack)`, `:ranked_before(rule)` and `:ranked_after(rule)`. These print as in `the ranking let strict decide` and `the ranking put it before promo`. Their `pack` is empty, but a pack may have any name, so ask `event.is_from_ranking()`.

You no longer hear of the clashes that the ranking settles. So a new plug-in can win or lose one with only the histories to show it, and the rule that goes first may take all of the other's inputs.

## How long it takes
10,000 small rules take under half a second, ordered or not, and about 1 s with 200 ranked plug-ins of 25 rules and 2,000 overlaps. The time grows with the square of the number of rules, so 50,000 take about 5 s.

Large rules add about a second and 400 MB for each million values in their conditions and outcomes, where a field counts as about two more. So 10,000 rules take 1 to 3 s if each has an outcome of 100 permissions, a list of 250 addresses, or 20 fields.

These cost more:

| What the packs have | An example | What it takes |
|-|-|-|
| Very many overlaps | 2,000 unordered rules that all overlap, in two million pairs | 1 s and 650 MB |
| As many that the ranking settles | The same rules, ranked | 15 s and 1.7 GB |
| As many among three ranks | A list of 200 that's ranked above one of 10,000 and overlaps it all, and one unranked rule that overlaps both | 30 to 45 s, or 6 s without that rule |
| Overlaps among large rules | A million pairs that disagree, and allow the same 250 addresses | 15 to 20 s |
| Overlaps among large outcomes | A million pairs whose outcomes are sets of 100 that differ in one | 3 s |
| Very many orders, which at worst multiply the time by the number of rules | 100 rules that are each added after all of 10,000 others | Up to 20 s. To go after a list, name only its last rule. |
| Many calls of `and_when_not` on a long allowed list | 3,000 values taken from 300,000, one at a time | 15 to 30 s. One call, or narrowings, take under a second. |

## Proofs and tests in full
### What's proved
Besides [the five promises](#what-you-can-rely-on), these hold with any ranking, or with none:
- **Failures.** Assembly only fails for a loop, or for a name that's used or ranked twice, and what the failure says is true. `assemble` always ends, and never panics. That doesn't cover running out of memory, or out of stack while comparing deeply nested outcomes.
- **Replacements.** If other packs prefer some of a rule's replacements, only those are in the running, and otherwise all are. They apply if they agree, and are otherwise rivals, which only the ranking can then settle. No pack wins a rivalry, hides one or keeps one open by preferring itself. If nothing is reported, a pack's preference for another gives the row its outcome, unless the history says that a higher ranked pack decided.
- **Histories.** A history starts with the rule as it was added. It has an event for each amendment and each order that names the rule, which says who did what, and whether a replacement applied. No event is made up.
- **Reports.** Each problem other than an overlap is reported exactly if it's real, and names the right packs. A missing replacement, or a rule that's narrowed to nothing, is reported only once. An overlap that's reported is between two unordered rows that disagree on its example.
- **The ranking.** It settles just the rivalries that [its section](#ranking-the-packs) describes, and the history says who decided. It changes no other rule's outcome or inputs, and only fails an assembly if it names a pack twice. It only orders unordered rules that disagree on some input, where the first ranks higher and lists allowed values for some field. So it never puts first a rule that matches the input with no fields. Both histories show such a pair, and its overlap isn't reported. It only leaves such a pair unordered if the order would make a loop.
- **The other calls.** A condition matches just the inputs that its `when`s and `when_not`s allow, and `fields()` describes just those, and is empty exactly if every input matches. A pack holds just the rules, amendments and orders that it was given. `first_match`, `row`, `rules`, `settled` and `is_from_ranking` return what this page says. None of these calls panics.

The proofs are checked with Int outcomes. Those on `assemble` and on load order are also checked with a type that holds floats, Maps, Sets and a tree. Nothing is proved for your own type unless a claim of yours relies on it. If that type holds itself inside a Map, as a JSON value does, the proofs about rivals and overlaps may not go through, and then nor does any claim of yours that relies on `assemble`.

### What's only tested
- **Examples, and a plain model on random packs,** check where a rule goes when no order is declared, the order of a history's events, and the number of those for orders and the ranking. They also check which pair the ranking passes over when several would make a loop together, that replacements agree however their conditions were written, and that no other problem is reported twice.
- **Examples alone** check the order of the kinds of problem, how things print, and which failure is given if there are several.
- **Random conditions** check that the index of values finds every pair of rules that share no input, which only saves time. It's proved to find no other pair.
- **The scripts in test/** check the answers and the time for 10,000 rules, small or large, with a ranking and without. One checks that a program whose outcomes are floats, Maps or a recursive type, even one like JSON, still passes `stet prove`.
- **The scripts in slow/,** which are run by hand, check time and memory when any two parts of the packs are very large, and for large outcomes together with large conditions. One checks that a program whose outcomes are Maps can prove a claim of its own about `assemble`.

To change the package, start with core/README.md, which is a map of the code. NOTES.md has the finer rules.
