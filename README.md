# ballpark

Offshore turbines report a value only when it leaves an agreed range, so the shore knows only
bounds. A call to a turbine brings its exact values, but costs money.

`ballpark` keeps the ranges in a folder, and answers a question about a sum, a maximum or an average
with a range that's as narrow as you ask. If the stored ranges are too wide for that, it pays for a
cheap set of calls. The turbines are simulated by a script.

## An example
Build the program with `stet build -o ballpark`, and run these commands from this folder.

A *fleet file* gives the cost of a call to each turbine, and the agreed range of each of its
sensors. A *script* says what the turbines really do at each tick of the clock.

```console
$ cat examples/fleet.txt
# Power is in kW, bearings in °C and wind in m/s. The B row is farther out, and dearer to call.
A1 cost=2 power=3800..4200 bearing=60..68 wind=11..14
A2 cost=2 power=3900..4100 bearing=58..64 wind=12.5..15
A3 cost=3 power=2000..2600 bearing=66..78 wind=7..10
B1 cost=8 power=4400..5000 bearing=70..82 wind=13..16
B2 cost=9 power=3000..3300 bearing=55..61 wind=10..13
$ cat examples/sea.txt
# What the turbines of fleet.txt really do.
0 A1 power=4120 bearing=63.5 wind=13.1
0 A2 power=3985 bearing=61 wind=13.4
0 A3 power=2210 bearing=71 wind=8.2
0 B1 power=4730 bearing=79.5 wind=14.8
0 B2 power=3150 bearing=57 wind=11.2

3 A3 power=2900 wind=9.6  # A gust takes its power out of range, so it reports.
5 B1 down
9 B1 up
```

First load the fleet into a new database called `db`, and see what the stored ranges alone say of
the total power.

```console
$ ./ballpark db load examples/fleet.txt
loaded 5 turbines
$ ./ballpark db bounds sum power
range: 17100..19200
width: 2100
```

Now ask for the hottest bearing, in a range that's at most 2 degrees wide. One call settles it. That
call also brought B1's power, so the total is then known to within 1500 at no further cost.

```console
$ ./ballpark db ask max bearing --within 2 --script examples/sea.txt
called B1 for 8
range: 79.5..79.5
width: 0
turbine: B1
cost: 8 for 1 call
precision: met
$ ./ballpark db ask sum power --within 1500 --script examples/sea.txt
range: 17430..18930
width: 1500
cost: 0 for 0 calls
precision: met
```

Let time pass, so that the turbines send their reports, which are free. Then ask for an average with
a filter. A1 and B2 are *undecided*, which means that their ranges don't show whether they pass it.

```console
$ ./ballpark db advance --to 5 --script examples/sea.txt
tick 3: A3 reported power=2900, so its range is now 2600..3200
it's now tick 5
$ ./ballpark db ask 'avg power where wind > 12' --within 300 --script examples/sea.txt
called A1 for 2
called B2 for 9
range: 4140..4406.667 (exactly 4140..13220/3)
width: 266.667
cost: 11 for 2 calls
precision: met
```

B1 is down by now. If a question can't do without it, you still get a range, and are told what's in
the way.

```console
$ ./ballpark db ask sum power --within 500 --script examples/sea.txt
called A3 for 3
called B1 for 8: no answer
range: 18470..19270
width: 800
cost: 11 for 2 calls
precision: NOT met, because B1 couldn't be reached, which leaves a width of at least 600
$ echo $?
3
```

A budget limits what a question may spend. At a later tick, a budget of 0 gets a quote for the same
question, and a budget with no width buys as narrow a range as it can.

```console
$ ./ballpark db advance --to 9 --script examples/sea.txt
it's now tick 9
$ ./ballpark db ask sum power --within 500 --budget 0 --script examples/sea.txt
range: 17700..19800
width: 2100
cost: 0 for 0 calls
precision: NOT met, because the budget has 0 left, and the calls that are needed cost 13
$ echo $?
4
$ ./ballpark db ask sum power --budget 8 --script examples/sea.txt
called A1 for 2
called A3 for 3
called A2 for 2
range: 18405..19305
width: 900
cost: 7 for 3 calls
budget: 1 left
```

If you don't want a turbine to be called, skip it. The others can meet a width of 600 without B1,
but not 500.

```console
$ ./ballpark db ask sum power --within 600 --skip B1 --script examples/sea.txt
called B2 for 9
range: 18555..19155
width: 600
cost: 9 for 1 call
precision: met
$ ./ballpark db ask sum power --within 500 --skip B1 --script examples/sea.txt
range: 18555..19155
width: 600
cost: 0 for 0 calls
precision: NOT met, because B1 was skipped, which leaves a width of at least 600
$ echo $?
3
```

## Commands
| `ballpark DB …` | What it does |
|-|-|
| `load FILE` | Adds or replaces the turbines in a fleet file, and makes the database if need be. |
| `remove TURBINE…` | Forgets turbines. |
| `show` | Prints the agreed ranges, as a fleet file. |
| `bounds QUESTION` | Answers from the stored ranges alone. |
| `ask QUESTION --within WIDTH --script FILE` | Answers with a range whose high end is at most WIDTH above its low end. |
| `ask QUESTION --within WIDTH --budget N --script FILE` | Does the same, with calls that cost at most N in all. |
| `ask QUESTION --budget N --script FILE` | Answers with as narrow a range as N will buy. |
| `ask … --skip A,B` | Does any of those three with no call to A or B. |
| `advance --to TICK --script FILE` | Lets time pass, and stores what the turbines report. |

The exit code is 1 for a mistake in the input or a problem with the database, and 2 for a command
line that can't be parsed. It's 3 if unreachable or skipped turbines rule out the precision, and
otherwise 4 if the budget does.

**A question** is `sum`, `max` or `avg`, then a sensor, then perhaps a filter such as
`where wind > 12 and bearing <= 80`. Quote it if it has `<` or `>`.

**A fleet file** has lines of the form `NAME cost=N SENSOR=LOW..HIGH …`. Loading a turbine again
replaces the ranges that its reports have moved, and warns of any part of a range that's dropped. So
to add a turbine, load a file that has only that one, or edit what `show` prints.

**A script** has lines of the form `TICK NAME [up|down|silent] [SENSOR=VALUE …]`, in order of time,
and each holds until another changes it. A turbine that's `down` neither answers nor reports, and
one that's `silent` answers but never reports, so either may break its bounds. Values don't change
during a tick, so one that's told is exact until the clock advances, and then the agreed range
applies again. To change a value, add a line for a later tick, and advance to it.

In both files, `#` starts a comment. Values have up to 3 decimal places and go up to 10^12 either
way. Costs are whole numbers from 0 to 10^9, and budgets from 0 to 10^15.

## How it chooses calls
- **A sum, or an average with no undecided turbine, has a price,** since it's known what each call
  will remove. It takes the cheapest set of calls that's enough. If that costs more than the budget
  has left, it stops and gives the price, which assumes that every turbine answers. With a budget
  alone, it takes the set that narrows the range most.
- **A maximum** works down from the turbine that may be highest.
- **An average with undecided turbines** guesses what each call is worth, and plans again as it
  learns.

A call that isn't answered costs its full price. The program plans around that turbine, and stops
once it can tell that the precision is out of reach. With a budget alone, it carries on until no
call that it can afford could help.

## Limits on exactness and speed
- **The range relies on turbines keeping to their bounds,** which one that's down or silent may not
  do.
- **A maximum, or an average with undecided turbines, may overpay,** since the best calls depend on
  the unknown values. For a maximum there's no limit on how much. Either may run out of a budget
  that was enough for other calls, or buy a wider range than it could have.
- **An average may make calls in vain** while one undecided turbine can't be called and another can.
  Its "width of at least" may then be less than any replies could give.
- **The search for the best set of calls stops after a million steps.** The set, or its price, may
  then be too dear by the cost of one call. So a budget may be turned down though a cheaper set
  would have fitted it, or though the question would have been met for that much without a budget.
  With a budget alone, the range may be wider than the best by what one call removes, or cost more
  than it had to.
- **In a fleet of up to 1,000 turbines,** a question that has a price and a width plans again after
  every unanswered call. That usually takes under a second in all, but it can take minutes if
  hundreds go unanswered and each search reaches its million steps.
- **In a larger fleet,** each plan after the first 32 is kept for longer and longer. So in a large
  outage, a question may overpay, or make calls that the rest of its budget can't complete. An
  average there may also make calls in vain, since it works out its narrowest possible width only
  when it plans.
- **A question to 100,000 turbines** usually takes 3 seconds or less, and up to twice that with a
  budget. But a maximum with `--within` takes minutes if tens of thousands of its highest turbines
  turn out to be below their bounds.

## What's proved, and what's only tested
These rules are proved for every fleet and question:
- **The range holds the true answer,** and is never wrong about whether there is one, if the
  turbines are within their bounds and tell the truth. A turbine that has the maximum is among those
  that are found for it.
- **The precision is said to be met** exactly when a width was asked for, the range is narrow
  enough, and there's no doubt whether an answer exists.
- **No call is made if the stored ranges suffice.** Only a question calls a turbine, and it never
  calls one twice, calls one that you skip, or goes over its budget.
- **The bill lists the calls that were made,** each at its turbine's cost. Their total is printed,
  or else sent to standard error, whichever save or print fails, unless the command is interrupted.
- **A turbine is blamed only if it didn't answer, or was skipped and could matter.** An answer
  that's out of reach blames at least one.
- **It doesn't stop too soon.** This rule is about calls to any turbine, except one that didn't
  answer, or that was skipped and could matter. It assumes that they're within their bounds. If the
  precision is out of reach, no such calls would have met it, or any width below the least that was
  worked out. If the budget is blamed with no price, no calls that it could still pay for would have
  met it. If there's a price, that's more than what's left. A budget alone stops only when the
  answer is exact, or no calls that it can afford could change it.
- **Each reply is stored with its own turbine and sensors,** and a question's calls change nothing
  else. A reply or a report moves a range only if the value has left it, and keeps its width.
- **No exact value is stale.** After time passes, the only exact values are those reported at the
  new tick, and each turbine that's up is within its ranges. `ask` finds a script to contradict an
  exact value just when it does, and then gives no answer.
- **A load finds every range that it cuts into,** for its warnings.
- **Printing rounds the range outward and its width upward,** by less than 0.001. The range, the
  total cost, and "met", "NOT met" or the `budget:` line in an answer's text are that answer's own.
- **The fleet is always in order of name, with no name twice.** The list of changes that a save
  writes leaves out none, and only the storage code writes files.

Two things are checked as the program runs. Every read checks a file's checksum and the order of its
turbines. Every round of calls has to make at least one, or else the command stops with an error,
and neither saves nor bills.

Everything else is only tested, including these things that the proofs rely on or leave out:
- **The commands put the proved parts together rightly,** and don't crash or hang. Drawn runs of
  commands are compared with a model of the farm, for what's printed, what's stored and the exit
  code. Those and smaller tests cover reading questions, options and files, playing a script's
  values, the digits and names in an answer, the numbers after "NOT met", and all warnings.
- **The range is no wider than it has to be, and calls aren't wasted,** apart from the limits above.
  A brute-force model checks that on small fleets, and that some replies could give an average's
  least width.
- **A price is the cheapest, and a budget alone buys the best set,** where the calls' effects are
  known. The search is compared with a textbook solver. So it isn't proved that a budget below the
  price was too small, or that more money would help. That a budget which is enough changes nothing
  is tested too.
- **Storage is safe.** What's saved reads back the same, and a change is all or nothing under
  simulated kills, power cuts and disk faults. Commands that run at once take turns, a damaged file
  is refused, and your own files in the folder are left alone.
- **It's fast enough.** Questions to 100,000 turbines run under a time limit.

[NOTES.md](NOTES.md) has the rules that must always hold, and the finer points of how the program
behaves.
