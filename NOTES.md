# Notes

## Open questions
SPEC.md is a short brief, so these were decided without the owner.

1. **How long does a refreshed value stay exact?** A turbine only promises to stay inside its agreed
   range, so a refresh can't narrow that range for good. The database has a clock of whole ticks. A
   refreshed value is exact for the rest of its tick, and then the agreed range applies again.
2. **Is the tolerance a width, or plus or minus?** It's the whole width: high minus low.
3. **Does a call that nobody answers cost anything?** Yes, its full cost, since it was made.
4. **Should calls go on once the precision is known to be out of reach?** No. The engine stops
   spending and says so, and the operator can ask again with a looser tolerance. It knows at once,
   except for an average where an unreachable turbine may or may not pass the filter. There it goes
   by that turbine's width and its distance from the range, so some calls may still be in vain.
5. **What if it's unknown whether any turbine passes the filter?** Then an average or a maximum may
   not exist, so the stored ranges don't suffice, however narrow they are.
6. **Should it keep calling in case a turbine has broken its bounds?** No. It gives up by the stored
   ranges, though a turbine that's secretly outside them might have settled the question.
7. **Should `ask` notice that the script has changed for the current tick?** It doesn't. If I edit a
   value that was refreshed in this tick, and keep it inside its agreed range, I get the old value as
   exact, with no warning. It could refuse such a script instead.
8. **Should an answer be "met" when it relies on a turbine that didn't answer?** It is. But a turbine
   that's down can't report, so it's the likeliest to be outside its bounds. The only sign is its
   "no answer" line. It could print a warning too.
9. **How much may a maximum overspend?** There's no limit. It tries a lower rival first only if that
   costs at most half of one leader. So it may call 1,000 leaders for 10 each, where one rival for 6
   would have done. It could save up that half from one leader to the next, at a higher cost in the
   cases where the rivals don't help.
10. **Should calls be billed if the answer can't be saved or printed?** They aren't. I get an error,
    and no record is kept of what they cost. It could print the bill with the error.

## Rules that must always hold
1. The true answer is inside the range that I'm given, as long as turbines honor their bounds.
2. I pay for no call when the stored ranges already suffice.
3. I'm told that my precision was met only if it was. If it wasn't, I'm told which turbines were
   unreachable, and calling all the others wouldn't have helped, as long as they honor their bounds.
4. The cost that I'm shown is the cost of the calls that were made, and no turbine is called twice
   for one question.
5. A change is saved whole or not at all, and once it's confirmed it survives a crash.
6. A damaged database is refused, and never gives me a wrong answer.

## Other rules that a user would notice
- A turbine that lacks a sensor in the question is left out. A sensor that no turbine has is refused.
- A sum of no turbines is 0. A maximum or an average of none has no answer, which counts as exact.
- The tolerance is compared with the exact width. An average's printed ends are then rounded outward,
  so they may be up to 0.002 farther apart, and the exact ends are printed beside them.
- A reported value moves its range to be centered on it, at the same width. Reports cost nothing.
- A turbine that comes back up reports at once if it's out of range.
- `ask` first hears the reports that are due at the current tick. `bounds` has no script, and doesn't.
- A call that finds a value outside its bounds prints a warning, and counts as a report.
- "A width of at least W" means that no tolerance below W can be met. It's rounded up, and left out if
  my tolerance is W or more. More calls might narrow the range further, but leave doubt that there's
  an answer.
- A maximum names each turbine that could have it or tie for it, and no other.
- Being unreachable isn't remembered. The next question may pay to try that turbine again.
- A script is refused if it names a turbine or a sensor that the database lacks, even a removed one,
  or if a turbine's first values leave out a sensor. A turbine with no values yet is unreachable.
- The clock never goes back, and loading a turbine again forgets its exact values.
- Removing a turbine that isn't there does nothing, so that a removal can be run again after a crash.
- `ask` saves before it prints. If the save fails, it gives an error and no answer.
- My own files in the database's folder are left alone. The exception is a copy of a base under a name
  that the database has used or will use next. A new database is refused, as damaged, in a folder that
  already has a `head` or a `base-N`.
- Names have ASCII letters, digits, `_`, `.` and `-`, don't start with `-`, and are case-sensitive.
