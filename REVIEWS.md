# Reviews

## 2027-01-09, after `--skip` (e6511a2)

### Bug: an average blames the budget when a skipped turbine rules out the precision
```text
# fleet.txt
A cost=1 power=4000..4200 wind=10..14
B cost=9 power=2000..2200 wind=13..15

# sea.txt
0 A down power=4100 wind=13
0 B power=2200 wind=14
```
```console
$ ballpark db load fleet.txt
$ ballpark db ask 'avg power where wind > 12' --within 700 --budget 0 --skip A --script sea.txt
range: 2000..3200
width: 1200
cost: 0 for 0 calls
precision: NOT met, because the budget has 0 left
(exit code 4)
```
**The right answer** is exit code 3, with "because A was skipped". Whatever value v B tells, the range is
v..(v + 4200)/2, which is at least 1000 wide, so no budget can meet 700. README.md says "If the precision
can't be met without it, the answer exits with 3, and its last line names it", and NOTES.md adds "even with
`--budget 0`". NOTES.md's exception for averages allows calls in vain, but not this verdict.

**The harm:** A is never mentioned, and the operator is told to bring more money. With `--budget 9`, the
program pays for B, and only then exits with 3. A turbine that doesn't answer has the same effect: with
`--budget 1` and no `--skip`, it calls A and exits with 4. On 12 drawn farms of 80 turbines, with four
undecided ones skipped, a tolerance 10% below the best possible width gave exit code 4 on 10 of them.
The range and the bill are right throughout.

### For the owner to decide
README.md or NOTES.md already names all but the last of these. I saw each of them.
- **Calls in vain around a skipped undecided turbine.** On those farms, with no budget and a tolerance just
  below the best possible, it paid up to 618, for 61 calls, before it exited with 3.
- **Such a turbine also takes away an average's quote,** so the budget is spent with no check that it's
  enough. With ten turbines of `cost=5 power=4000..4400 wind=13..15` and a skipped one of
  `power=4200..4201 wind=10..14`, `avg power where wind > 12 --within 50 --budget 30` spends all 30 and
  exits with 4. With neither the filter nor the skip, it spends nothing and quotes 45.
- **A maximum can spend a budget that was enough, and miss.** With `A cost=10 b=0..100` at 98 and
  `B cost=5 b=0..95` at 50, `max b --within 10 --budget 10` calls B and exits with 4, where A alone would do.
  With no budget, I saw one pay 10,006 where a call for 6 would have done.
- **A slow maximum.** If turbine i has `power=1000i..1000i+400` and is silent at 0, `max power --within 100`
  takes 4 s for 10,000 turbines and 86 s for 40,000. With `--budget` alone, the latter takes 0.2 s.
- **A plain fleet can reach the search's step limit,** and the answer doesn't say so. With 5,000 turbines of
  `cost=10 power=0..400` and one of `cost=3 power=0..100`, `sum power --within 1200000 --budget 20003` is
  turned down with a price of 20010, though 2,000 large ones and the small one cost 20003.
- **A script that's a link** from inside the database's folder to somewhere outside is refused, with "access
  is denied" and advice about package.stet. So a linked sea.txt works with `ballpark db`, but not with
  `ballpark .`. Nothing is lost.

### What else I tried, and found nothing wrong with
- 48,000 questions to fleets of up to 6 turbines, against a brute-force model of my own, with skips, budgets,
  filters, free calls, huge values, and turbines that were down or silent. Only the bug above differed.
- 400 fleets of 80 or 300 turbines with skips: prices and purchases against an exact solver, and each met
  question again with its own cost as the budget.
- 90 questions to 100,000 turbines with a third of them skipped, and `--skip` given 70,000 times. The slowest
  took 3.3 s.
- Odd lists to skip, numbers and questions, the last possible tick, a script from a pipe, `show` piped into
  `load`, and a full or closed standard output.
- Both of a database's files cut short or changed at every byte, 150 kills during an `ask`, six `ask`s at once,
  a linked database, and links, pipes and another database inside its folder.
