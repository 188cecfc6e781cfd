# ballpark

Answers questions about offshore turbines from stored ranges. See SPEC.md and NOTES.md.
