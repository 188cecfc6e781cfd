# Notes

## Open questions
SPEC.md is a short brief, so these were decided without the owner.

1. **How long does a refreshed value stay exact?** A turbine only promises to stay inside its agreed
   range, so a refresh can't narrow that range for good. The database has a clock of whole ticks. A
   refreshed value is exact for the rest of its tick, and then the agreed range applies again.
2. **Is the tolerance a width, or plus or minus?** It's the whole width: high minus low.
3. **Does a call that nobody answers cost anything?** Yes, its full cost, since it was made.
4. **Should calls go on once the precision is known to be out of reach?** No. The engine stops
   spending and says so, and the operator can ask again with a looser tolerance.
5. **What if it's unknown whether any turbine passes the filter?** Then an average or a maximum may
   not exist, so the stored ranges don't suffice, however narrow they are.

## Rules that must always hold
1. The true answer is inside the range that I'm given, as long as turbines honor their bounds.
2. I pay for no call when the stored ranges already suffice.
3. I'm told that my precision was met only if it was. If it wasn't, I'm told which turbines were
   unreachable, and calling all the others wouldn't have helped.
4. The cost that I'm shown is the cost of the calls that were made, and no turbine is called twice
   for one question.
5. A change is saved whole or not at all, and once it's confirmed it survives a crash.
6. A damaged database is refused, and never gives me a wrong answer.
