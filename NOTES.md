# Notes

## Rules that must always hold
1. However little I spend, the true answer is inside the range that I'm given, as long as turbines
   honor their bounds.
2. I pay for no call when the stored ranges already suffice.
3. I'm told that my precision was met only if it was. If it wasn't, I'm told which turbines were
   unreachable or skipped, and calling all the others wouldn't have helped, as long as they honor their
   bounds. Or else I'm told that the budget stopped it, and then no calls that it could still pay for, to
   turbines that I didn't skip, would have met it, unless the search for the cheapest set reached its
   step limit.
4. The cost that I'm shown is the cost of the calls that were made, and no turbine is called twice
   for one question.
5. A change is saved whole or not at all, and once it's confirmed it survives a crash.
6. A damaged database is refused, and never gives me a wrong answer.
7. `ask` never answers from an exact value that its script contradicts.
8. A fleet file or a script means the same, whichever line ends it has.
9. If `ask` made calls, I'm told their cost, even when it then can't save or print. An `ask` that's
   interrupted may lose its bill.
10. A question's calls never cost more than its budget, whatever the turbines do.
11. A budget that covers what a question would cost to meet without one changes neither its calls nor
    its output, as long as turbines honor their bounds, and the search stays within its step limit.
12. With a budget alone, it stops only when no calls that it can afford, to turbines that I didn't skip,
    could narrow the range or settle whether there's an answer, and it calls no turbine that can't affect
    the answer.
13. A turbine that I skip is never called, and I never pay for it.
14. `load` never drops part of a sensor's stored range without telling me, unless it drops the sensor.

## Other rules that a user would notice
- The clock counts whole ticks. A refreshed value is exact for the rest of its tick, and then the agreed
  range applies again, since that's all that the turbine has promised.
- The tolerance is the whole width, high minus low, and not plus or minus.
- A call that nobody answers costs its full price.
- Calls stop once the precision is known to be out of reach. The engine knows at once, except for an
  average that has an unreachable undecided turbine, and another undecided one that could still be called.
  There it goes by the first one's width and its distance from the range, so some calls may still be in
  vain, and "a width of at least" may be less than any replies could give. README.md has the limit for a
  fleet of over 1,000.
- A skipped turbine counts as unreachable from the start, whether or not it's down. So a question that
  can't do without it exits with 3, even with `--budget 0`, and gives no price. An average may exit with 4
  instead, while it has an undecided turbine that more money could call.
- That answer's last line names the turbines that didn't answer, and then the skipped ones, in order of
  name. It leaves out a skipped one whose part in the question is known exactly, or that's sure to fail
  the filter. A maximum that's sure to have an answer also leaves out a skipped one that can't be above the
  range's low end. It still names each one that didn't answer.
- An average that exits with 4 names its skipped or unreachable undecided turbines even if others are
  undecided too. A sum or a maximum names none.
- If `--skip` is given more than once, its lists add up. Of several unknown or empty names, the error is
  about the first.
- A maximum, or an average with undecided turbines, counts a turbine that costs more than what's left
  like an unreachable one. It doesn't add up the costs of those that it can afford one by one, so such
  an average may spend its budget in vain.
- An average's turbines are known once none is undecided, not even one that's unreachable, skipped or
  too dear.
- A price is checked again after each call that isn't answered, except as README.md says for a fleet of
  over 1,000. That counts all the turbines in the database, even those that the question leaves out.
- A budget doesn't change a maximum's plan, so a cheap rival may use up the money for a dear leader.
- With a budget alone, a maximum doesn't call a turbine that could at best tie with what's sure.
- It gives up by the stored ranges, though a turbine that's secretly outside them might have settled
  the question.
- If it's unknown whether any turbine passes the filter, an average or a maximum may not exist. Then the
  stored ranges don't suffice, however narrow they are.
- A maximum tries a lower rival first only if that costs at most half of one leader. So it may call
  1,000 leaders for 10 each, where one rival for 6 would have done.
- An answer that relies on turbines that didn't answer can still be met, with exit code 0. Then one
  warning names them, in the order that they were called, just before the range. So it does for an
  answer that exits with 4, or has a budget alone. One that exits with 3 names them in its last line,
  and has no such warning. A turbine that was only too dear isn't named, and no warning names
  one that was skipped.
- A turbine that lacks a sensor in the question is left out. A sensor that no turbine has is refused.
- A sum of no turbines is 0. A maximum or an average of none has no answer, which counts as exact.
- The tolerance is compared with the exact width. An average's printed ends are then rounded outward,
  so they may be up to 0.002 farther apart, and the exact ends are printed beside them.
- A reported value moves its range to be centered on it, at the same width. Reports cost nothing.
- A turbine that comes back up reports at once if it's out of range.
- `ask` first hears the reports that are due at the current tick. `bounds` has no script, and doesn't.
- `ask` refuses a script that contradicts any exact value, whatever the question, and whether the turbine
  is up, down or silent. Of several, the error names the first by the turbine's name, and then by the
  sensor's. A report excuses the edit of its own sensor, but not of the turbine's others.
- `advance` takes such a script. If the clock stays where it is, so do the exact values, and `bounds`
  goes on using them.
- A call that finds a value outside its bounds prints a warning, and counts as a report.
- "A width of at least W" means that no tolerance below W can be met. It's rounded up, and left out if
  my tolerance is W or more. More calls might narrow the range further, but leave doubt that there's
  an answer.
- A maximum names each turbine that could have it or tie for it, and no other.
- Being unreachable isn't remembered. The next question may pay to try that turbine again.
- A script is refused if it names a turbine or a sensor that the database lacks, even a removed one,
  or if a turbine's first values leave out a sensor. A turbine with no values yet is unreachable.
- The clock never goes back, and loading a turbine again forgets its exact values.
- `load` prints its warnings before it saves, and other commands wait until they're written out. If they
  can't be, it loads nothing. If the save then fails, an error follows them in place of `loaded`.
- Removing a turbine that isn't there does nothing, so that a removal can be run again after a crash.
- `ask` saves before it prints. If the save fails, it gives an error and no answer, and asking again
  may pay again. If only the printing fails, the replies are kept.
- My own files in the database's folder are left alone. The exception is a copy of a base under a name
  that the database has used or will use next. A new database is refused, as damaged, in a folder that
  already has a `head` or a `base-N`.
- Names have ASCII letters, digits, `_`, `.` and `-`, don't start with `-`, and are case-sensitive.
