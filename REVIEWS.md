# Reviews

## 2027-01-09, a second look at the same code (f55718b)
This looked where the review below didn't: questions that take more than 32 plans, and runs over several
ticks. That review's bug is still there.

### Bug: after 33 calls go unanswered, a sum stops choosing the cheapest calls
```sh
for i in $(seq 33); do
  echo "D$i cost=1 power=0..100" >> fleet.txt
  echo "0 D$i down power=50" >> sea.txt
done
printf 'NEAR cost=2 power=0..100\nFAR cost=1000 power=0..200000\n' >> fleet.txt
printf '0 NEAR power=50\n0 FAR power=50\n' >> sea.txt
```
```console
$ ballpark db load fleet.txt
$ ballpark db ask sum power --within 203300 --script sea.txt
(33 calls for 1 each, with no answer)
called FAR for 1000
(the warning about the 33)
range: 50..3450
width: 3400
cost: 1033 for 34 calls
precision: met
```
**The right answer** calls NEAR for 2, and costs 35. The stored width is 203400, so removing 100 is enough.
README.md says that a sum "takes the cheapest set of calls that's enough" and "plans around turbines that
don't answer". Its only exception is the million steps, which this fleet doesn't come near. NOTES.md says that
plans are kept longer after 32, but only as a way for a budget to run out, and this question has no budget.
The program does call NEAR if it's given `--budget 35` or `--skip D1`. With `--budget 2000` it pays 1033.

**The harm:** it overpays, and nothing says so. On 400 drawn fleets of 80 to 600 turbines, with costs from 1
to 20, I compared the calls after the last unanswered one with an exact solver's. They cost too much in 59 of
the 100 questions that had more than 32 unanswered calls, by up to 17, and in none of the other 300. So the
loss is small unless some calls are much dearer than others. The range and the bill are right throughout.

### For the owner to decide
NOTES.md names all but the last of these, at least in part. I saw each of them.
- **An average may spend a budget that it could tell is too small, with no outage.** Take 33 turbines of
  `cost=0 power=4000..4001 wind=10..14` at `power=4000 wind=13`, and 8 of `cost=50 power=3800..4200 wind=13..15`
  at `power=4000 wind=14`. `avg power where wind > 12 --within 20 --budget 100` calls the 33, so that none is
  undecided, and then spends all 100 and exits with 4. With 32 or 34 of them, it spends nothing and quotes 300.
  NOTES.md warns of this only "in a large outage". On drawn farms of 80 that were all up, I saw up to 90 go this way.
- **Loading the fleet file again undoes the reports, and `bounds` then misses the truth.** `A cost=1
  power=3800..4200` reports 100 at tick 3, and `bounds sum power` gives -100..300. Add a turbine to the file
  and load it, and A counts as 3800..4200 again, with no warning, until the next `ask` or `advance`.
- **A turbine that has just failed to answer is relied on with no warning.** If that A is down at 0,
  `sum power --within 100` calls it and exits with 3. At the same tick, `--within 400` then gives 3800..4200
  and "precision: met", and doesn't mention A.
- **Ctrl-C can lose the bill.** An `ask` that's interrupted after its save, as when its output is waiting for
  a slow reader, keeps the replies but never tells their cost. Rule 9 doesn't say whether it covers this.

### What else I tried, and found nothing wrong with
- 18,000 questions in 2,000 runs over several ticks, to fleets of 40 to 150, against a model of my own: reports,
  ranges, warnings, bills, stopping once it's met, and what's stored at the end. They had budgets, skips,
  outages, broken bounds, missing sensors, and sensors called `cost` and `and`. Nothing differed.
- Filtered averages on 200 fleets, changing only the tolerance or the budget. A looser tolerance sometimes cost
  more than a tighter one, by up to 2.5 times, which README.md allows, since such an average guesses.
- About 500 questions to awkward fleets of 30,000 or 100,000: all alike, all free, all down, all out of bounds,
  or with costs in step with widths. Apart from the slow maximum below, the slowest took 22 s, with costs that
  ran from 1 to 9 × 10^8.
- A year's script of 4.2 million lines (3 s for an `ask`), and 20,000 sensors on each of 80 turbines.
- A lock, a reader of the output and a piped script that each stalled for 70 s, a file size limit during a
  save, SIGINT, SIGTERM and SIGHUP during an `ask`, odd names for the database, and repeated options.

## 2027-01-09, after `--skip` (e6511a2)

### Bug: an average blames the budget when a skipped turbine rules out the precision
```text
# fleet.txt
A cost=1 power=4000..4200 wind=10..14
B cost=9 power=2000..2200 wind=13..15

# sea.txt
0 A down power=4100 wind=13
0 B power=2200 wind=14
```
```console
$ ballpark db load fleet.txt
$ ballpark db ask 'avg power where wind > 12' --within 700 --budget 0 --skip A --script sea.txt
range: 2000..3200
width: 1200
cost: 0 for 0 calls
precision: NOT met, because the budget has 0 left
(exit code 4)
```
**The right answer** is exit code 3, with "because A was skipped". Whatever value v B tells, the range is
v..(v + 4200)/2, which is at least 1000 wide, so no budget can meet 700. README.md says "If the precision
can't be met without it, the answer exits with 3, and its last line names it", and NOTES.md adds "even with
`--budget 0`". NOTES.md's exception for averages allows calls in vain, but not this verdict.

**The harm:** A is never mentioned, and the operator is told to bring more money. With `--budget 9`, the
program pays for B, and only then exits with 3. A turbine that doesn't answer has the same effect: with
`--budget 1` and no `--skip`, it calls A and exits with 4. On 12 drawn farms of 80 turbines, with four
undecided ones skipped, a tolerance 10% below the best possible width gave exit code 4 on 10 of them.
The range and the bill are right throughout.

### For the owner to decide
README.md or NOTES.md already names all but the last of these. I saw each of them.
- **Calls in vain around a skipped undecided turbine.** On those farms, with no budget and a tolerance just
  below the best possible, it paid up to 618, for 61 calls, before it exited with 3.
- **Such a turbine also takes away an average's quote,** so the budget is spent with no check that it's
  enough. With ten turbines of `cost=5 power=4000..4400 wind=13..15` and a skipped one of
  `power=4200..4201 wind=10..14`, `avg power where wind > 12 --within 50 --budget 30` spends all 30 and
  exits with 4. With neither the filter nor the skip, it spends nothing and quotes 45.
- **A maximum can spend a budget that was enough, and miss.** With `A cost=10 b=0..100` at 98 and
  `B cost=5 b=0..95` at 50, `max b --within 10 --budget 10` calls B and exits with 4, where A alone would do.
  With no budget, I saw one pay 10,006 where a call for 6 would have done.
- **A slow maximum.** If turbine i has `power=1000i..1000i+400` and is silent at 0, `max power --within 100`
  takes 4 s for 10,000 turbines and 86 s for 40,000. With `--budget` alone, the latter takes 0.2 s.
- **A plain fleet can reach the search's step limit,** and the answer doesn't say so. With 5,000 turbines of
  `cost=10 power=0..400` and one of `cost=3 power=0..100`, `sum power --within 1200000 --budget 20003` is
  turned down with a price of 20010, though 2,000 large ones and the small one cost 20003.
- **A script that's a link** from inside the database's folder to somewhere outside is refused, with "access
  is denied" and advice about package.stet. So a linked sea.txt works with `ballpark db`, but not with
  `ballpark .`. Nothing is lost.

### What else I tried, and found nothing wrong with
- 48,000 questions to fleets of up to 6 turbines, against a brute-force model of my own, with skips, budgets,
  filters, free calls, huge values, and turbines that were down or silent. Only the bug above differed.
- 400 fleets of 80 or 300 turbines with skips: prices and purchases against an exact solver, and each met
  question again with its own cost as the budget.
- 90 questions to 100,000 turbines with a third of them skipped, and `--skip` given 70,000 times. The slowest
  took 3.3 s.
- Odd lists to skip, numbers and questions, the last possible tick, a script from a pipe, `show` piped into
  `load`, and a full or closed standard output.
- Both of a database's files cut short or changed at every byte, 150 kills during an `ask`, six `ask`s at once,
  a linked database, and links, pipes and another database inside its folder.
