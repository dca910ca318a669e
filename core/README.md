# A map of core/
Users import only rulepacks.stet, which has `assemble` and its promises. proved.stet has the laws that take more than one call to state.

| Where | What's there |
|-|-|
| This folder | The values that go in and come out: conditions, packs, the ranking, rows, problems and failures. |
| steps/ | The code of `assemble`, in the order below. |
| search/ | What makes the overlap search quick: an index of the rows that share no input (apart.stet, built on columns.stet), and a record of the outcomes that agree (agreeing.stet). Neither changes an answer. |
| terms/ | The spec functions that the promises are written in, with a file for each subject. Read these to see exactly what's promised. |
| proofs/ | The lemmas, and the spec functions that only a proof needs. None of them changes what's promised. |

Nothing in terms/ or proofs/ is compiled. Keep each spec function separate from the code that it checks, however alike they look. One that reads a module's private data stays at the foot of that module, and so does such a lemma.

## The steps
`assemble` runs the first two, and `assembly_of` the rest.

| | Call | What it does |
|-|-|-|
| 1 | `Ranking.new` | Checks that no pack is ranked twice. |
| 2 | `merging.merge` | Pools the packs' declarations in the order of their names, and checks that no name is used twice. |
| 3 | `drafting.in_final_order` | Puts each rule beside its anchor. ordering.stet then moves rules as the declared orders require, or finds a loop. |
| 4 | `amending.build` | Makes each rule's row, and notes its rivals and whether it's narrowed to nothing. versions.stet decides which replacement applies, and histories.stet makes the events. |
| 5 | `overlaps.unordered_overlaps` | Finds the rows that disagree on some input, and that no pack ordered. |
| 6 | `settling.by_rank` | Lets the ranking order those pairs, and places the rules again. loops.stet leaves out each order that would make a loop. |
| 7 | `reporting.all_problems` | Lists the problems. |

A step states what it needs of the earlier ones as the condition of its claims. steps/settling.stet says why.
