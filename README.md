# rulepacks
Assembles one first-match list of rules from independent packs. An application ships base rules, and each plug-in adds rules before or after named ones, narrows or replaces them, or switches them off. You get the list, the history of every row, and a report of what the packs left unsettled. The order in which you load the packs makes no difference.

Add it to a Stet program with `stet add DIR local/rulepacks`, where DIR is this folder.

```stet
import local/rulepacks { Condition, Input, Pack, Rule, assemble, when }

fn main() {
  var base = Pack<Text>("base")
  base.add_list([
    Rule("domestic", when("zone", ["city", "country"]), "van"),
    Rule("abroad", Condition.always(), "air"),
  ])

  var green = Pack<Text>("green")
  light_in_town = when("zone", ["city"]).and_when("size", ["flat", "small"])
  green.add(Rule("bikes", light_in_town, "bike"), before: ["domestic"])
  green.replace(Rule("abroad", Condition.always(), "rail"))

  // settled() fails if there's anything to report.
  assembly = assemble([green, base]).settled()
  for row in assembly.rows { Console.print("{row}") }

  parcel = Input.of_pairs([("zone", "city"), ("size", "small")])
  Console.print(assembly.first_match(parcel)?.outcome else "no rule matches")
}
```
```
bikes: zone in [city] and size in [flat, small] -> bike
domestic: zone in [city, country] -> van
abroad: always -> rail
bike
```
demo/main.stet is a longer program, in which plug-ins clash and the application's owner settles it.

## Writing a pack
A rule has a name, a condition and an outcome. Its name has to be unique among all the packs. The outcome can be any type of yours that has `==`. A condition lists the allowed values of some fields, and an input matches if it has each of those fields, with an allowed value. It can also [leave values out](#making-an-exception).

| Call | What it declares |
|-|-|
| `add(rule, before: […], after: […])` | A new rule, which comes before and after the rules that are named. |
| `add_list(rules, before: […], after: […])` | Several new rules, in this order. Separate calls of `add` declare no order between their rules. |
| `narrow(name, condition)` | The rule only matches inputs that also meet this condition. All narrowings apply, even to a replacement. |
| `replace(rule)` | The rule of that name gets this condition and outcome, and keeps its place. |
| `disable(name)` | The rule matches nothing. It keeps its row, and can still be an anchor. |
| `order(first, second)` | One rule comes before another, whoever added them. |
| `prefer(name, pack)` | Of the rule's rival replacements, this pack's applies. A pack's preference for itself counts for nothing, though the history shows it. One for a pack that doesn't replace the rule is reported. |

To have your application's own replacement win, prefer it from a second pack:

```stet
var site = Pack<Text>("site")
site.replace(Rule("abroad", Condition.always(), "ship"))

var choices = Pack<Text>("site choices")
choices.prefer("abroad", "site")

assembly = assemble([base, green, site, choices]).settled()  // abroad: always -> ship
```
A plug-in that gives you two packs can do the same, so take just one from each that you don't trust.

## Making an exception
`when_not(field, values)` is the condition that a field has none of these values, and `and_when_not` adds that to a condition. An input meets it if the field has any other value, or isn't there. It can go in a new rule, a replacement or a narrowing.

```stet
import local/rulepacks { Condition, Input, Pack, Rule, assemble, when, when_not }

fn main() {
  var base = Pack<Text>("base")
  base.add_list([
    Rule("login", when("path", ["account"]), "challenge"),
    Rule("default", Condition.always(), "allow"),
  ])

  var office = Pack<Text>("office")
  office.narrow("login", when_not("ip", ["office", "vpn"]))

  assembly = assemble([base, office]).settled()
  Console.print("{assembly.rows[0]}")
  for ip in ["office", "tor"] {
    login = Input.of_pairs([("path", "account"), ("ip", ip)])
    if assembly.first_match(login) is some(row) { Console.print("{ip}: {row.outcome}") }
  }
}
```
```
login: path in [account] and ip not in [office, vpn] -> challenge
office: allow
tor: challenge
```
If a field is named more than once, in one condition or by narrowings, all of it applies, in any order:
- Two lists that are left out become one, with the values of both.
- Values that are left out are taken from those that are allowed. The field then has to be there, with one of the rest, so nothing matches if none remains. If it's narrowings that leave none, that's reported.
- Leaving out no values changes nothing.

A field prints once, where it was first named, with its values in the order first given. To read a condition, call `fields()`, which maps each field to a `Limit`: `:one_of(values)` for those that it allows, or `:none_of(values)` for those that it leaves out.

## Ranking the packs
To settle many clashes at once, name the packs that come first, highest first. Those that you leave out rank below them, and level with each other. No pack can declare a ranking.

```stet
assembly = assemble([base, green, site], ranking: ["site", "base"]).settled()  // abroad: always -> ship
for event in assembly.rows[2].history {
  if event.is_from_ranking() { Console.print("{event}") }  // the ranking let site decide
}
```
A ranking only settles rivalries and overlaps that would otherwise be reported. Declared orders, narrowings and switchings off hold whatever their pack's rank, and so does a replacement that applies without the ranking.

**Rivalries** come first. A preference counts if it names another pack, which replaces the rule.
- If no preference counts, the highest ranked rival decides, and its own replacements stand.
- Otherwise the highest ranked pack with a preference that counts decides, and the replacements that it prefers stand. So a rival's own rank doesn't help it against a preference, even one from a pack that you left out.
- The others are set aside. If no such pack is ranked, or those that would stand still differ, the rivals are reported as usual.

**Overlaps** come next, among the rows as amended. A rule has the rank of the pack that added it, whoever replaced it. If two rules of different rank overlap, and the packs didn't order them, the higher goes first, as if by `order`. The overlap is still reported in two cases:
- The higher rule has no condition, or only leaves values out, and so would bury the other. This goes by its row as amended: a catch-all that's narrowed to some allowed values can be put first, and a rule that's replaced by a catch-all can't.
- The order would make a loop with the packs' orders and the ranking's so far. The ranking takes the pairs by the higher rule's rank, then by that rule's name, and then by the other's name.

An overlap between rules of the same rank is reported too, even if the ranking's other orders join them.

**Histories** end with what the ranking did. `event.is_from_ranking()` is true of just these changes. Their `pack` is empty, but don't test that, since a pack may have any name.

| Change | How it prints |
|-|-|
| `:decided_by(pack)` | `the ranking let strict decide` |
| `:ranked_before(rule)` | `the ranking put it before promo` |
| `:ranked_after(rule)` | `the ranking put it after blocked` |

**What it costs.** You no longer hear of the clashes that the ranking settles, so a new plug-in can lose or win one with only the histories to show it. In time, it adds little unless overlaps are very many:
- A list of 10,000 rules, with 200 ranked plug-ins of 25 and 2,000 overlaps, takes about 1 s, whether or not a pack orders the 10,000.
- Each pair that it settles becomes an order and two events. 2,000 ranked rules that all overlap make two million, which take about 15 s and 1.7 GB.
- That many can take longer still among three ranks. A list of 200 rules that's ranked above one of 10,000, and overlaps them all, takes about 6 s. One more rule from an unranked pack, which overlaps both, makes it 30 to 45 s.

## Reading the assembly
| | |
|-|-|
| `first_match(input)` | The row that decides an input, if there is one. |
| `rules()` | The plain first-match list, without the rules that are switched off. |
| `rows`, `row(name)` | Every rule as amended, in order. A row's `history` says which pack added, replaced, narrowed, switched off or ordered it, and what the ranking did. |
| `problems` | What the packs left unsettled. |
| `settled()` | The same assembly, or a failure that holds the problems if there are any. |

| Problem | What the list does meanwhile | To settle it |
|-|-|-|
| `:missing_pack(name)` | The rest of the ranking applies. | Load the pack, or take it out of the ranking. |
| `:missing_anchor(pack, rule, anchor)` | It ignores that one before or after. | Load the pack that adds the anchor. |
| `:missing_target(pack, rule)` | It ignores that amendment. | Load the pack that adds the rule. |
| `:missing_replacement(pack, rule, preferred)` | It ignores that preference, since `preferred` isn't loaded or doesn't replace the rule. So preferring the pack that added a rule doesn't keep it as it was. | Correct or remove the preference, or load the pack that it names. |
| `:rival_replacements(rule, packs)` | It applies none of them. | `prefer` one, from any pack but its own. That isn't enough if another is preferred too, or if that pack replaces the rule in two ways. Or rank the packs. |
| `:narrowed_to_nothing(rule, packs)` | The rule is on, and matches nothing. Without its narrowings, the replacement that applies would match something, or else the rule as it was added. `packs` has every pack that narrows it, in the order of their names. | Change a narrowing or the replacement. To take the rule away, `disable` it. It's reported even if one pack did it all, and no ranking settles it. |
| `:unordered_overlap(first, second, example)` | `first` is ahead. Both match the example input, with different outcomes. | `order` them, narrow one, or rank their packs. |

Two rules count as ordered if a chain of declared orders leads from one to the other. Sharing an anchor doesn't order them.

`assemble` fails with `:order_loop(steps)` if the declared orders contradict each other, and each step names its pack. It also fails with `:duplicate_pack` or `:duplicate_rule` if a name is used twice. Ahead of any of those, it fails with `:duplicate_rank` for the first name that the ranking repeats. Rows, events, problems and failures all print as readable text.

## How long it takes
10,000 small rules take under half a second, ordered or not. The time grows with the square of their number, so 50,000 take about 5 s.

Large rules add about a second and 400 MB for each million values that their conditions and outcomes hold, where a field counts as about two more. So 10,000 rules take 1 to 3 s if each has an outcome of 100 permissions, a list of 250 addresses, or 20 fields. It makes little difference which field keeps them apart, or if they overlap and agree.

These cost more:
- **Very many overlaps.** Each is a problem of its own, or an order of [the ranking's](#ranking-the-packs). 2,000 unordered rules that all overlap make two million problems, which take about 1 s and 650 MB.
- **Overlaps among large rules.** Two unordered rules that overlap and disagree are compared in full. A million such pairs take 15 to 20 s if the rules allow the same 250 addresses, and about 3 s if their outcomes are sets of 100 that differ in one.
- **Very many orders.** At worst, time grows with the number of rules times the number of orders. 100 rules that are each added after all of 10,000 others make a million orders, and take up to 20 s. To go after a list, it's enough to name its last rule.
- **Many calls of `and_when_not` on a long allowed list.** Each call visits the whole list, so taking 3,000 values from 300,000, one at a time, takes 15 to 30 s. Pass them in one call, or as narrowings, which takes under a second.

## What's proved
Each of these holds with any ranking, or with none.

The list:
- Loading the packs in another order gives the same rows, histories and problems, or the same failure.
- Every before and after that a pack declared between two rules that exist holds in the list.
- Assembly only fails for a name that's used or ranked twice, or for a loop. What the failure says is true: the name really is repeated, by the packs that it gives, or the packs really declared each step of the loop.
- `assemble` always ends, and never panics. That doesn't cover running out of memory, or out of stack while comparing deeply nested outcomes. Nothing is proved about how long it takes.

The rows:
- Each rule that a pack holds has exactly one row.
- If some of a rule's replacements are preferred, only those are in the running, and otherwise all are. They apply if they agree, and are rivals if they don't. Where the ranking settles the rivals, just those that the deciding pack chooses apply.
- A replacement only counts as preferred if some other pack prefers it. So no pack wins a rivalry, hides one or keeps one open by preferring itself. A plug-in with two packs can still prefer one from the other.
- A row takes its outcome and condition from the replacement that applies, or else from the rule as it was added. It matches exactly the inputs that meet that condition and every narrowing, or none once it's switched off.
- If a rule's only amendment is a narrowing by `when_not`, it keeps its outcome, and loses just the inputs that have one of those values in that field.
- A row's history starts with the rule as it was added. It then has an event for each amendment and each order that names the rule, which says who did what, and whether a replacement applied. No event is made up.

The reports:
- No amendment is dropped in silence: it's in its row's history, or its rule is reported as missing.
- A rule is reported as missing exactly if a pack orders or amends it, and no pack adds it.
- A preference is reported exactly if its rule exists, and the pack that it prefers isn't loaded or doesn't replace that rule. It's reported only once.
- If nothing is reported, and one pack prefers another for a rule, the row has the outcome of that other pack's replacement, unless its history says that the ranking let a pack decide that outranks the first.
- A rule is reported for rival replacements exactly if it has them and the ranking doesn't settle them. The report names just the packs that are in the running.
- A rule is reported as narrowed to nothing exactly if it's on, would match some input without its narrowings, and matches none with them. It's reported only once, with just the packs that narrow it, each once and in the order of their names.
- Two unordered rows that can match one input with different outcomes are always reported, unless the higher ranked is ahead and both histories say so. Each overlap that's reported is such a pair, and both rows match its example.
- A pack is reported as missing exactly if it's ranked and isn't loaded.

The ranking:
- Packs that assemble without a ranking also assemble with one, unless it names a pack twice. That always fails.
- If a rule has a replacement that applies without the ranking, or has no rivalry to report, the ranking changes neither its outcome nor the inputs that it matches.
- A history says that the ranking let a pack decide exactly if that pack settled the rivalry, as [Ranking the packs](#ranking-the-packs) describes.
- If a history says that the ranking ordered two rules, so does the other's. The two are in that order, they disagree on some input, the packs didn't order them, the first has the higher rank and lists allowed values for some field, and their overlap isn't reported. The first may still take all of the other's inputs.
- The ranking never puts first a rule that matches the input with no fields.
- If the higher ranked of two overlapping rules lists allowed values for some field, their overlap is only reported when putting it first would make a loop with the packs' orders and the ranking's.
- `is_from_ranking()` is true of the ranking's three changes, and of no other.

The other calls:
- An input matches a condition exactly if it has an allowed value for each `when` and `and_when`, and no left-out value for any `when_not` or `and_when_not`. Leaving out no values gives back the same condition.
- `fields()` describes just the inputs that match, and is empty exactly if every input does.
- A pack holds just the rules, amendments and orders that it was given.
- `first_match` returns the first row that matches, and none only if no row does. `row` returns the row with exactly that name, and none only if there isn't one. `rules()` is the rows that are on, in order.
- `settled()` returns the assembly unchanged if it has no problems, and otherwise fails with all of them.
- None of these calls panics.

The proofs are checked with Int outcomes. Those on `assemble` and on load order are also checked with a type that holds floats, Maps, Sets and a tree. Nothing is proved for your own type unless a claim of yours relies on it. If that type holds itself inside a Map, as a JSON value does, the proofs about rivals and overlaps may not go through, and then nor does any claim of yours that relies on `assemble`.

## What's only tested
- By examples and against a plain model on random packs: where a rule goes when no order is declared; the order of a history's amendments, and the order and number of its orders; which pair the ranking passes over when several would make a loop together; the order and number of the ranking's events, and that they come last; that replacements agree if their conditions come to the same values, however they were written; and that no missing pack, anchor or target, rivalry or overlap is reported twice.
- On random conditions: that the index of values finds every pair of rules that share no input, so that they're never compared in full. It's proved to find no other pair.
- By examples: which rule a failure names if several are added twice, the order of the kinds of problem, and how things print, such as the order of a condition's fields and values.
- By the scripts in test/: the answers for 10,000 rules, with a ranking and without, and for very many exceptions; that 10,000 rules with large outcomes, long lists or many fields take under 10 s; and that a program whose outcomes are floats, Maps or a recursive type, even one like JSON, still passes `stet prove`.
- By slow/growth.stet, which is run by hand: that time and memory stay within a limit when any two parts of the packs are very large, such as one rule's values or exceptions, or the anchors or amendments.
- By slow/large_rule_mixes.stet, which is run by hand: the same for 10,000 rules with both large outcomes and large conditions, however they avoid a clash.
- By slow/importer_claim.sh, which is run by hand: that a program whose outcomes are Maps can prove a claim of its own about `assemble`.
