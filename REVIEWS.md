# Reviews

## 2027-01-08, at 294d5c6
I read the code and its claims, and called the package from programs that aren't committed.
- 40,000 random sets of packs, each loaded in two orders, against a separate model written from SPEC.md, TICKET.md, README.md and NOTES.md. They had exceptions, empty and repeated values, rivals, preferences, missing names and rankings. 22,689 assembled, and their rows, histories, problems and first matches all agreed with the model. The rest failed for a loop, as the model did. The model doesn't say where a rule goes when no order is declared.
- README.md's two whole programs, no packs, a pack loaded twice, empty names, odd text, NaN outcomes and rules that are anchored to each other.
- The time for one long list (100,000 values, allowed or left out) against 1,000 rules, for a million ranked overlaps, and for many rules that each have many values.

I found no wrong answer, and one bug of speed.

### Bug: 10,000 rules with lists of values take minutes
**Input.** One pack adds each rule by its own `add`, with no orders and no ranking. The outcomes are Ints.
```stet
// A: each rule has its own `size` addresses.
for i in 0..10_000 {
  base.add(Rule("r{i}", when("ip", List.filled_by(size, j => "{i}.{j}")), i))
}

// B: each of 5,000 paths has a rule for the office's 250 addresses, and one for all others.
office = List.filled_by(250, j => "o{j}")
for i in 0..5000 {
  base.add(Rule("in{i}", when("ip", office).and_when("path", ["/{i}"]), 0))
  base.add(Rule("out{i}", when_not("ip", office).and_when("path", ["/{i}"]), 1))
}
```
**Right answer.** 10,000 rows and no problems, in seconds. README.md says that 10,000 rules take "1 to 3 s if none is ordered", and that two things cost more: many overlaps and many orders. These packs have neither. Lists of addresses or postcodes are an ordinary use.

**What it did.** The answers were right, but `assemble` took this long in a program from `stet build`:

| Packs | Time |
|-|-|
| A with 1 address for each rule | 1.8 s |
| A with 10 | 11 s |
| A with 100 | 81 s |
| A with 200 | 164 s |
| A with 100, as two packs that each add one list of 5,000, with one outcome for each pack | 48 s |
| A with 100, as one list | 0.6 s |
| B | 159 s |
| B with `path` named before `ip`, which means the same | 3.5 s |

### For the owner to decide
I saw each of these. README.md or NOTES.md allows the first four, but they could hurt a user.
1. **One exception to a catch-all can bury another pack's rule, with no report.** base has login and then default (always -> allow), fw adds block (ip in [tor] -> deny), and the ranking is base, fw. The overlap of default and block is reported. Now load an unranked pack that narrows default by `when_not("path", ["admin"])`. The ranking puts default before block, nothing is reported, and tor is allowed on every path but admin and account. Should a rule that only leaves values out count as having a condition?
2. **Two unranked packs beat the highest ranked one, with no report.** site is ranked first, and replaces login with deny. x replaces it with allow, and y prefers x. The row gives allow, and only its history shows that site lost.
3. **Declaring an order from both sides moves the rules to the end.** A plug-in adds a (after login, before b) and b (after a). Both go behind base's catch-all, and never match. The overlaps are reported, so this only hurts a caller who doesn't call `settled()`.
4. **Printed values aren't quoted.** `when_not("ip", [""])` prints as `ip not in []`, which reads as no exception. A newline in a field's name prints as it is, so a pack can make a line that looks like another row.
5. **A loop of `and_when_not` calls on a long allowed list is slow,** and README.md doesn't say so. Taking 3,000 values from 300,000, one in each call, took 31 s. Pass them in one call, or as narrowings.
