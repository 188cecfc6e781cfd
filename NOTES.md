# Notes

## Rules that must always hold
1. However little I spend, the true answer is inside the range that I'm given, as long as turbines
   honor their bounds.
2. I pay for no call when the stored ranges already suffice.
3. I'm told that my precision was met only if it was. If it wasn't, I'm told which turbines were
   unreachable or skipped, and calling all the others wouldn't have helped, as long as they honor
   their bounds. Or else I'm told that the budget stopped it, and then no calls that it could still
   pay for, to turbines that I didn't skip, would have met it, unless the search for the cheapest
   set reached its step limit.
4. If `ask` made calls, I'm told just what they cost, even when it then can't save or print. An
   `ask` that's interrupted may lose its bill.
5. No turbine is called twice for one question, and one that I skip is never called or paid for.
6. A question's calls never cost more than its budget, whatever the turbines do.
7. A budget that covers what a question would cost to meet without one changes neither its calls nor
   its output, as long as turbines honor their bounds, and the search stays within its step limit.
8. With a budget alone, it stops only when no calls that it can afford, to turbines that I didn't
   skip, could narrow the range or settle whether there's an answer, and it calls no turbine that
   can't affect the answer.
9. `ask` never answers from an exact value that its script contradicts.
10. `load` never drops part of a sensor's stored range without telling me, unless it drops the
    sensor.
11. A fleet file or a script means the same, whether its lines end in LF, CR LF or a bare CR, in any
    mixture.
12. A change is saved whole or not at all, and once it's confirmed it survives a crash.
13. A damaged database is refused, and never gives me a wrong answer.

## Other rules that a user would notice

### Answers
- A turbine that lacks a sensor in the question is left out. A sensor that no turbine has is
  refused.
- A sum of no turbines is 0. A maximum or an average of none has no answer, which counts as exact.
  While it's unknown whether there's an answer, the stored ranges don't suffice, however narrow they
  are.
- The tolerance is compared with the exact width, so an average's printed ends may be up to 0.002
  farther apart. Its exact ends are printed beside them.
- A maximum names each turbine that could have it or tie for it, and no other.
- `ask` saves before it prints. If the save fails, it gives no answer, and asking again may pay
  again. If only the printing fails, the replies are kept. Either way it exits with 1, and the cost
  of any calls follows the error on standard error.

### Choosing calls
- A turbine counts as undecided even if it's unreachable, skipped or too dear. As soon as none is
  undecided, an average has a price, and plans again.
- A price is checked at every plan, and if it's too high, not even a free call is made. A question
  with no price passes over each turbine that costs more than what's left, and gives up once it can
  tell that it needs them. It doesn't add up the costs of the others.
- With a budget alone, a question that has a price buys the cheapest of the sets that narrow it
  most, and calls the most narrowing for the money first. A maximum then doesn't call a turbine that
  could at best tie with what's sure.
- A maximum tries lower rivals before a dear leader, for up to half of that leader's cost. So it may
  call 1,000 leaders for 10 each, where one rival for 6 would have done.
- It gives up by the stored ranges, though a turbine that's secretly outside them might have settled
  the question.
- Being unreachable isn't remembered. The next question may pay to try that turbine again.
- The size of the fleet, for README.md's limit of 1,000, counts even the turbines that the question
  leaves out.

### Unreachable and skipped turbines
- A skipped turbine counts by what's stored for it, and its reports are heard. A question that can't
  do without it exits with 3 and gives no price, whatever the budget. An average may exit with 4
  instead, while it has an undecided turbine that more money could call.
- A list to skip has no spaces, and is for one question. If `--skip` is given more than once, its
  lists add up. An unknown or empty name is refused, and the error is about the first.
- An answer that exits with 3 names the turbines that didn't answer, in the order of their calls,
  and then the skipped ones, in order of name. It leaves out a skipped one that can't matter: one
  whose part in the question is known, or that can't be above the low end of a maximum that's sure
  to have an answer.
- An average that exits with 4 names its unreachable or skipped undecided turbines in the same way,
  as in "and more may not help, since A was skipped".
- An answer that doesn't exit with 3 has one warning, just before the range, that names the turbines
  that didn't answer, in the order of their calls.
- "A width of at least W" means that no tolerance below W can be met. It's rounded up, and left out
  if my tolerance is W or more, as when the only doubt is whether there's an answer. For an average
  whose undecided turbines are all unreachable or skipped, it's the narrowest width that any replies
  could give.

### Time and scripts
- The clock counts whole ticks, and never goes back.
- A value that has left its range moves the range to be centered on it, at the same width. That's so
  whether it's reported or found by a call, which also prints a warning. A turbine that comes back
  up reports at once if it's out of range.
- `ask` first hears the reports that are due at the current tick. `bounds` has no script, and
  doesn't.
- `ask` then refuses a script that contradicts any exact value, whatever the question and the
  turbine's link, and saves nothing. The error names the first by turbine, and then by sensor. A
  report excuses the edit of its own sensor only. `advance` takes such a script, and keeps the exact
  values if the clock doesn't move.
- A script is refused if it names a turbine or a sensor that the database lacks, even a removed one,
  or if a turbine's first values leave out a sensor. A turbine with no values yet is unreachable.

### Loading and files
- Names have ASCII letters, digits, `_`, `.` and `-`, don't start with `-`, and are case-sensitive.
- Loading a turbine again forgets its exact values.
- A load's warnings, such as `warning: Z had level=-100..300, which is now 3800..4200`, are in order
  of turbine and then sensor, and it still exits with 0. They're printed before it saves, while
  other commands wait. If they can't be, it loads nothing. If the save then fails, an error follows
  them in place of `loaded`.
- Removing a turbine that isn't there does nothing, so that a removal can be run again after a
  crash.
- A copy of a base, under a name that the database has used or will use next, is the one file of
  mine that it may replace or remove. A new database is refused, as damaged, in a folder that
  already has a `head` or a `base-N`.
