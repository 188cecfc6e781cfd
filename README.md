# ballpark

Offshore turbines report a value only when it leaves an agreed range, so the shore knows only bounds.
`ballpark` keeps those in a folder, and answers a question to the precision that you ask for. If the
stored ranges are too wide, it pays for a cheap set of calls to scripted turbines.

## Try it
`stet build -o ballpark` builds it. With that on your PATH, from this folder:

```console
$ ballpark db load examples/fleet.txt
loaded 5 turbines
$ ballpark db bounds sum power
range: 17100..19200
width: 2100
$ ballpark db ask max bearing --within 2 --script examples/sea.txt
called B1 for 8
range: 79.5..79.5
width: 0
turbine: B1
cost: 8 for 1 call
precision: met
$ ballpark db ask sum power --within 1500 --script examples/sea.txt
range: 17430..18930
width: 1500
cost: 0 for 0 calls
precision: met
$ ballpark db advance --to 5 --script examples/sea.txt
tick 3: A3 reported power=2900, so its range is now 2600..3200
it's now tick 5
$ ballpark db ask 'avg power where wind > 12' --within 300 --script examples/sea.txt
called A1 for 2
called B2 for 9
range: 4140..4406.667 (exactly 4140..13220/3)
width: 266.667
cost: 11 for 2 calls
precision: met
$ ballpark db ask sum power --within 500 --script examples/sea.txt
called A3 for 3
called B1 for 8: no answer
range: 18470..19270
width: 800
cost: 11 for 2 calls
precision: NOT met, because B1 couldn't be reached, which leaves a width of at least 600
(exit code 3)
$ ballpark db advance --to 9 --script examples/sea.txt
it's now tick 9
$ ballpark db ask sum power --within 500 --budget 0 --script examples/sea.txt
range: 17700..19800
width: 2100
cost: 0 for 0 calls
precision: NOT met, because the budget has 0 left, and the calls that are needed cost 13
(exit code 4)
$ ballpark db ask sum power --budget 8 --script examples/sea.txt
called A1 for 2
called A3 for 3
called A2 for 2
range: 18405..19305
width: 900
cost: 7 for 3 calls
budget: 1 left
$ ballpark db ask sum power --within 600 --skip B1 --script examples/sea.txt
called B2 for 9
range: 18555..19155
width: 600
cost: 9 for 1 call
precision: met
$ ballpark db ask sum power --within 500 --skip B1 --script examples/sea.txt
range: 18555..19155
width: 600
cost: 0 for 0 calls
precision: NOT met, because B1 was skipped, which leaves a width of at least 600
(exit code 3)
```

| `ballpark DB …` | What it does |
|-|-|
| `load FILE` | Adds or replaces the turbines in a fleet file, and makes the database if need be. |
| `remove TURBINE…` | Forgets turbines. |
| `show` | Prints the agreed ranges, as a fleet file. |
| `bounds QUESTION` | Answers from the stored ranges alone. |
| `ask QUESTION --within WIDTH --script FILE` | Answers with a range no wider than WIDTH, calling turbines if it has to. |
| `ask QUESTION --within WIDTH --budget N --script FILE` | The same, with calls that cost at most N in all, answered or not. |
| `ask QUESTION --budget N --script FILE` | Answers with as narrow a range as N will buy, and ends with what wasn't spent. |
| `ask … --skip A,B` | Any of those three, with no call to A or B. |
| `advance --to TICK --script FILE` | Lets time pass, and stores what the turbines report. |

It exits with 1 for a mistake in the input or a problem with the database, 2 for a command line that
it can't parse, 3 if unreachable or skipped turbines rule out the precision, and otherwise 4 if the
budget does. If `ask` has made calls and then can't save or print, it exits with 1, and their cost
follows the error on standard error. An `ask` that's interrupted, as by Ctrl-C, may lose its bill.

**A budget** is a whole number from 0 to 10^15, and is for one question. Reports stay free.

**A list to skip** has turbines' names, with commas between them and no spaces, and is for one question.
An unknown or empty name is refused. If a list is too long for one argument, give `--skip` again.

**A question** is `sum`, `max` or `avg`, then a sensor, then perhaps a filter, such as
`where wind > 12 and bearing <= 80`. Quote it if it has `<` or `>`.

**A fleet file** has a line for each turbine: `NAME cost=N SENSOR=LOW..HIGH …`. The cost is that of
one call, which brings all the turbine's sensors. Values have up to 3 decimal places and go up to
10^12 either way, and costs are whole numbers up to 10^9. `#` starts a comment.

**To add a turbine** without undoing reports, load a file that has only the new turbine. Loading an old
fleet file again replaces the ranges that reports have moved since. To start from the current ranges, edit
what `show` prints. Whenever a new range leaves out any part of the stored one, `load` still replaces it
and exits with 0, but first prints a line such as
`warning: Z had level=-100..300, which is now 3800..4200`. These are in order of turbine and then sensor.
A sensor that's added or dropped gets none.

**A script** says what the turbines really do: `TICK NAME [up|down|silent] [SENSOR=VALUE …]`, in order
of time. Each line holds until another changes it. A turbine that's `down` neither answers nor
reports, and one that's `silent` answers but never reports, so either may break its bounds. Values
don't change during a tick, so a refresh is reused until the clock advances. To change a value, add a
line for a later tick, and advance to it. Once it has heard the reports that are due, `ask` refuses a
script that gives any sensor another value than the one that's stored as exact, and saves nothing.

In both kinds of file, LF, CR LF and a bare CR each end one line, in any mixture.

## How it chooses calls
- **A sum,** or an average whose turbines are known, takes the cheapest set of calls that's enough. If
  that search reaches a million steps, the set may cost one call more than the cheapest.
- **A maximum** works down from the turbine that may be highest, and tries cheap rivals of a dear one
  first. There's no limit on how far its cost may exceed the cheapest.
- **An average with undecided turbines** guesses what each call is worth, and plans again as it
  learns. Neither this nor a maximum is sure to be the cheapest, which depends on the unknown values.

It plans around turbines that don't answer, and stops calling once it can tell that they put the
precision out of reach. If the precision is met without them, a warning just before the range says that
it relies on their stored bounds. So it does if the answer exits with 4, or had a budget alone. A
question to 100,000 turbines usually takes 3 seconds or less, and up to twice that with a budget.

Once only skipped or unreachable turbines are undecided, an average works out the narrowest width that any
replies could give. If that's too wide, it makes no more calls, exits with 3 whatever the budget, and gives
that as its "width of at least".

**With a width and a budget,** it makes the same calls as without one, so long as the budget covers them.
- A sum, or an average whose turbines are known, checks the price of its set whenever it plans, and an
  average plans as soon as none is undecided. If the price is more than what's left, it makes no more calls,
  and gives it. So `--budget 0` gets a quote, which assumes that every turbine answers.
- A maximum, or an average with undecided turbines, passes over those that it can't afford. It stops
  once it can tell that those it can't afford or reach put the precision out of reach.
- If an average exits with 4 while skipped or unreachable turbines are undecided, its last line names just
  those, as in "and more may not help, since A was skipped".

**With a budget alone,** it carries on past turbines that don't answer, until no call that it can afford
could narrow the range, or settle whether there's an answer.
- A sum, or an average whose turbines are known, takes the set that narrows the range most, and of those
  the cheapest. It calls the most narrowing for the money first.
- A maximum, or an average with undecided turbines, has to guess, so other calls might have bought a
  narrower range. A maximum works down from the turbine that may be highest.

**With `--skip`,** it plans and prices its calls among the other turbines, by the same rules. A skipped
turbine still counts by what's stored for it, and its reports are heard, but it's left out of the warning.
If the precision can't be met without it, the answer exits with 3, and its last line names it. A maximum
doesn't name one that's too low to matter.

**In a fleet of up to 1,000 turbines,** a sum, or an average whose turbines are known, plans again after every
call that goes unanswered. That usually takes under a second in all, but if hundreds go unanswered and each
search reaches its million steps, it can take minutes. **In a larger fleet,** each plan after the first 32 is
kept for longer and longer. So in a large outage it may pay more than the cheapest set, or make calls that
the rest of the budget can't complete. An average there works out its narrowest width only when it plans, so
it may make calls in vain before it exits with 3.

**If a search reaches its million steps,** a price may be too high by the cost of one call. Then a budget
may be turned down though a cheaper set would have fitted it, or though the question would have been met
for that much without a budget, after a miss led to a better plan. With a budget alone, the range may be
wider than the best by what one call removes, or cost more than it had to. The budget is never exceeded.

## What's proved, and what's tested
Four things that the rules below rely on are only tested:
- That each command puts the proved parts together rightly, and doesn't crash or hang.
- Reading your question, options and files, and writing the database and reading it back.
- That the range that's worked out is no wider than it has to be.
- The exit code, the turbines' names in an answer, and the numbers after "NOT met".

Proved, for every fleet and question:
- **The range.** If each turbine is within its stored range, or at the value that it told during this
  tick, then the true sum, maximum or average is inside the range that's worked out. It's never wrong
  about there being an answer, or none. That still holds after a question's calls, if the replies are
  true. A turbine that has the maximum is among those that are found for it.
- **What's stored.** Each reply is stored with its own turbine and sensors, and a question's calls change
  nothing else. A reply or a report moves a range only if the value has left it, and keeps its width.
- **Loading.** Each sensor whose new range leaves out part of its stored one is among those that are found
  for a warning, with both ranges. That no other is, their order, and that they're printed before anything
  is saved, are only tested.
- **Time.** Once a script has been played to a later tick, the only exact values are those reported at that
  tick. Whenever it has been played, each turbine that's up is within its agreed ranges. That the turbines
  have the values that the script's text gives them is only tested.
- **An edited script.** `ask` gives no answer while a value that's stored as exact differs from the one
  that the script gives, and it finds such a contradiction only when there is one. Which one it
  names, and that it then saves nothing, is only tested.
- **The calls.** None is made if the range that's worked out from what's stored already suffices, and no
  turbine is called twice. The calls on the bill are those that were made, each at its turbine's cost,
  and nothing but a question calls a turbine.
- **The bill.** Once a question has finished its calls, their total cost is in an answer that was written
  out, or else it's sent to standard error, whichever save or print fails, unless it's interrupted. The
  number of calls in that line, its place after the error, and that there's none without a call, are only
  tested.
- **The verdict.** The precision is said to be met exactly when a width was asked for, the final range is
  narrow enough, and there's no doubt whether an answer exists.
- **Skipping.** A turbine that's named in a list to skip is never called, and isn't on the bill. Only such
  a turbine is blamed as skipped, and only if its stored ranges leave its part in the question in doubt.
  A maximum that's sure to have an answer blames it only if it may be above the range's low end. Refusing a
  bad name is only tested.
- **The budget.** A question's calls never cost more than its budget, whatever the turbines do, and what's
  left is the budget less their cost.
- **Stopping short.** These rules are about the turbines that could still be called, which are those that
  weren't skipped and haven't failed to answer. They assume that those turbines are within their bounds.
  - If turbines are blamed, one of them didn't answer or was skipped. Calling the others wouldn't have met
    the precision, or any tolerance below the least width that was worked out. Here the others include the
    skipped turbines that aren't blamed. That some replies could give an average's least width is only tested.
  - If the budget is blamed with no price, no calls that it could still pay for would have met the precision.
  - If there's a price, it's more than what's left. That it's the cheapest is only tested, so it isn't
    proved that such a budget was too small.
  - With a budget alone, it stops only when the answer is exact, or no calls that it can afford could
    change it.

  That it stops before it wastes calls is only tested. Nor is it proved that more money would help when
  the budget is blamed, and an average's last line says when an undecided turbine means that it may not.
- **Printing.** The range's ends are rounded outward and its width upward, by less than 0.001 each. The
  range, the total cost, and "met", "NOT met" or the `budget:` line in an answer's text are that answer's
  own. Turning a number into digits, the exact ends in brackets, and the words that say that there's no
  answer, or may be none, are only tested.
- **The fleet** is always in order of name, with no name twice, so a lookup finds any turbine that's
  there. A save lists the turbines that have changed since the last full copy, and that list leaves
  out no change. Only the storage code writes files.

Checked at run time:
- Each file's checksum and the order of its turbines, on every read.
- That a planner makes a call whenever one could help. If it didn't, the command would stop with an
  error, and neither save nor bill its calls.

Only tested:
- Against a brute-force model, with turbines that are down, are skipped, break their bounds or have told
  values earlier: the bounds are as tight as they can be, no more calls are made once the range suffices
  or the precision is out of reach (NOTES.md has an exception, for averages), each broken bound that a call
  finds gets a warning, and no turbine is named for a maximum that it can't have. Each call that has a price
  is one of a cheapest set, and the search for that set is compared with a textbook solver.
- Budgets, against the same model and solver: a price is the cheapest and is checked before each call, a
  budget alone buys the best set where that's known, and it calls no turbine that can't affect the answer.
  A budget that's enough is compared with none, for the same calls and answer.
- Speed: a planner ends a round early only to plan again after a surprise, or when an average first has a
  price, and questions to 100,000 turbines run under a time limit. One exception is known: a maximum with
  `--within` plans again after each leader that turns out to be below its bounds, so tens of thousands of
  those take minutes.
- The commands, which put the proved parts together. Drawn runs of `load`, `remove`, `advance` and `ask`
  over several ticks, with edits to the script, are compared with a model of the farm, for what's
  printed, what's stored and the exit code. That covers the lines for reports, calls, all warnings, and
  unreachable or skipped turbines.
- Reading questions and files, with drawn mixtures of line ends, and the least width's place in the last line.
- Storage: a change is all or nothing under simulated kills, power cuts and disk faults, commands that
  run at once take turns, a damaged file is refused, and your own files in the folder are left alone.
