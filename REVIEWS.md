# Reviews

## 2027-01-08, at 294d5c6
I read the code and its claims, and called the package from programs that aren't committed.
- 40,000 random sets of packs, each loaded in two orders, against a separate model written from SPEC.md, TICKET.md, README.md and NOTES.md. They had exceptions, empty and repeated values, rivals, preferences, missing names and rankings. 22,689 assembled, and their rows, histories, problems and first matches all agreed with the model. The rest failed for a loop, as the model did. The model doesn't say where a rule goes when no order is declared.
- README.md's two whole programs, no packs, a pack loaded twice, empty names, odd text, NaN outcomes and rules that are anchored to each other.
- The time for one long list (100,000 values, allowed or left out) against 1,000 rules, for a million ranked overlaps, and for many rules that each have many values.

I found no wrong answer, and one bug of speed.

### Bug: 10,000 rules with lists of values take minutes
**Input.** One pack adds each rule by its own `add`, with no orders and no ranking. The outcomes are Ints.
```stet
// A: each rule has its own `size` addresses.
for i in 0..10_000 {
  base.add(Rule("r{i}", when("ip", List.filled_by(size, j => "{i}.{j}")), i))
}

// B: each of 5,000 paths has a rule for the office's 250 addresses, and one for all others.
office = List.filled_by(250, j => "o{j}")
for i in 0..5000 {
  base.add(Rule("in{i}", when("ip", office).and_when("path", ["/{i}"]), 0))
  base.add(Rule("out{i}", when_not("ip", office).and_when("path", ["/{i}"]), 1))
}
```
**Right answer.** 10,000 rows and no problems, in seconds. README.md says that 10,000 rules take "1 to 3 s if none is ordered", and that two things cost more: many overlaps and many orders. These packs have neither. Lists of addresses or postcodes are an ordinary use.

**What it did.** The answers were right, but `assemble` took this long in a program from `stet build`:

| Packs | Time |
|-|-|
| A with 1 address for each rule | 1.8 s |
| A with 10 | 11 s |
| A with 100 | 81 s |
| A with 200 | 164 s |
| A with 100, as two packs that each add one list of 5,000, with one outcome for each pack | 48 s |
| A with 100, as one list | 0.6 s |
| B | 159 s |
| B with `path` named before `ip`, which means the same | 3.5 s |

### For the owner to decide
I saw each of these. README.md or NOTES.md allows the first four, but they could hurt a user.
1. **One exception to a catch-all can bury another pack's rule, with no report.** base has login and then default (always -> allow), fw adds block (ip in [tor] -> deny), and the ranking is base, fw. The overlap of default and block is reported. Now load an unranked pack that narrows default by `when_not("path", ["admin"])`. The ranking puts default before block, nothing is reported, and tor is allowed on every path but admin and account. Should a rule that only leaves values out count as having a condition?
2. **Two unranked packs beat the highest ranked one, with no report.** site is ranked first, and replaces login with deny. x replaces it with allow, and y prefers x. The row gives allow, and only its history shows that site lost.
3. **Declaring an order from both sides moves the rules to the end.** A plug-in adds a (after login, before b) and b (after a). Both go behind base's catch-all, and never match. The overlaps are reported, so this only hurts a caller who doesn't call `settled()`.
4. **Printed values aren't quoted.** `when_not("ip", [""])` prints as `ip not in []`, which reads as no exception. A newline in a field's name prints as it is, so a pack can make a line that looks like another row.
5. **A loop of `and_when_not` calls on a long allowed list is slow,** and README.md doesn't say so. Taking 3,000 values from 300,000, one in each call, took 31 s. Pass them in one call, or as narrowings.

## 2027-01-08, second review, at 61df356
The code hasn't changed since the review above, so its bug is still open. I looked where it didn't, from programs that import the package and aren't committed.
- Where rules go, on 30,000 random sets of up to 8 packs and 75 rules, most of them with a ranking. 16,432 assembled, and the rest failed for a loop. The 16,367 whose rules aren't anchored to each other were in the order that a separate model of NOTES.md gave. In all 16,432, the ranking moved rules just as `order` does, and renaming the packs only changed an input's outcome if that overlap was reported.
- Outcomes that are optionals, tuples, floats, Maps, Frozen values and Conditions, and `stet release` of a program that uses them.
- The same declaration twice, a rule anchored to itself, an assembled list fed back in as a pack, and the printed order of values when a short list meets one of 5,000.
- The time for large outcomes, for many fields, and for a million or more overlaps among three ranks.

I found no wrong answer, and one more bug of speed.

### Bug: 10,000 rules with large outcomes take minutes
**Input.** Each tenant has a rule, added by its own `add`, that grants the same permissions. No two rules can match one input, and each condition has one field and one value, so this isn't the bug above.
```stet
grants = Set.of(List.filled_by(100, j => "permission {j}"))
var base = Pack<Set<Text>>("base")
for i in 0..10_000 { base.add(Rule("t{i}", when("tenant", ["{i}"]), grants)) }
assembly = assemble([base])
```
**Right answer.** 10,000 rows and no problems, in seconds. README.md says that an outcome can be any type with `==`, and that 10,000 rules take "1 to 3 s if none is ordered". It names two things that cost more, many overlaps and many orders, and these packs have neither. Permissions, settings and the text of a page are ordinary outcomes.

**What it did.** The rows and problems were as many as they should be, but `assemble` took this long in a program from `stet build`, with up to three running at once on four cores:

| Each rule's outcome | Time |
|-|-|
| The same Int | 0.2 s |
| The same Set of 10 permissions | 7 s |
| The same Set of 100 | 122 s |
| The same Set of 200 | 202 s |
| The same Set of 100, shared by `Frozen.of` | 45 s |
| One of three Maps, with 50 settings in common and then the plan's name | 73 s |
| Such a Map, with a different plan's name for every rule | 88 s |
| The same Text of 10,000 bytes | 45 s |
| The same Set of 200, with the rules as one list | 0.6 s |

### Other slow cases
These took under a minute, so I don't count them as bugs. Whoever fixes the two above should time them too. The outcomes are Ints.
- 10,000 unordered rules that have 20 fields in common, with one value each, and then a path of their own take 49 s. With 5 such fields they take 8 s.
- Two lists of 1,000 rules that overlap in every pair, and all allow the same 250 addresses, take 14 s. A million overlaps without those addresses take 0.5 s.
- site has a list of 200 rules by ip, base has a list of 10,000 by path, and the ranking is site, base. That takes 4 s. One more rule by country, from an unranked pack, makes it 24 s, though it adds just 10,200 overlaps to two million.

### For the owner to decide
I saw each of these, and README.md, NOTES.md or TICKET.md allows each. Nothing is reported in any of them, so `settled()` passes. base has the list login (path in [account] -> challenge), default (always -> allow).
1. **An unranked pack can borrow the highest rank by replacing a rule.** site adds health (path in [health] -> allow), fw adds block (ip in [tor] -> deny) before login, and the ranking is site, fw, base. An unranked pack replaces health with `when_not("path", ["none"])` and allow. The ranking puts health ahead of both block and login, so tor is let into the account. Should the ranking settle an overlap that only a lower pack's replacement made?
2. **Two packs can leave a rule matching nothing, though neither meant to.** One replaces login's condition with `when("path", ["signin"])`. Another narrows it by `when("path", ["account"]).and_when("method", ["post"])`. The row is `login: path in [] and method in [post] -> challenge`, so no login is challenged. Narrowings to region eu and to region us do the same. Should it be reported when it takes two packs to empty a rule?
3. **The ranking can bury a rule completely.** fw adds block (ip in [tor] and path in [account] -> deny) before default, and the ranking is base, fw. login goes first, and block can never decide an input. README.md only warns that the first rule may take "nearly all" of the other's inputs.
4. **A rule that matches nothing can bury the highest ranked pack's rule.** fw adds block (ip in [tor] -> deny) with no anchor, and the ranking is fw, base, so block goes first. An unranked pack adds a rule with `when("path", [])`, before block and after default. Now block is last, and tor is allowed. A rule that's switched off orders the two in the same way, and hides their overlap.
