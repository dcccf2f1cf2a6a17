# Notes

## Open questions for the owner
- **Does a voided run still carry over?** The brief says that carryover ends only at a clean-down, and also that a void retraces the batches. Here a void means "this never happened", so a voided run carries nothing. If meat did go through and was logged wrongly, the head butcher voids the run with a correction, which takes its place in the order.
- **Can a forgotten run be logged late?** Only as a run that happened now, since nothing can be backdated. Batches that were logged in between don't show its carryover.
- **Should a queried lot be refused?** It's flagged wherever it appears, but a run with it is still accepted. Meat that has gone through has to be in the log.

## Who may do what
- A visitor can sign in, or use a code from the head butcher to choose a password. They see nothing else.
- A cutter sees the panels, the log, the lots and the recipes. They log runs and clean-downs, book lots in, and mark them used up.
- The head butcher does all that too. Only they void and correct entries, trace and flag lots, keep the grinders, seasonings, recipes and staff, and load the sample shop.

## Rules that always hold
1. Whatever goes through a grinder carries into every later batch on it, until a clean-down of that same grinder is logged. Time doesn't end it, and nor does cleaning another grinder.
2. Nobody saves a run or a clean-down without having been shown the grinder's carryover as it is at that moment.
3. Only the head butcher voids an entry, and they have to say why.
4. No entry is ever removed or rewritten. A voided one stays legible, and a void is never undone.
5. A voided entry counts for nothing, and every batch whose carryover that changes is retraced in the same save.
6. A lot's trace has every batch that used it or followed it before a clean-down, each once, and no others. Its total is the weight of those batches.
7. Every entry and every void is signed with who saved it and when. The sample log is the one exception, and only goes into an empty shop.
8. Nothing is washed out by editing: a lot's details are fixed once it's in the log, and an allergen is never taken off a seasoning.
