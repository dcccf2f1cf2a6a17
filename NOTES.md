# Notes

## Open questions for the owner
- **Does a voided run still carry over?** The brief says that carryover ends only at a clean-down, and also that a void retraces the batches. Here a void means "this never happened", so a voided run carries nothing, and voiding the only run since a clean-down stamps its grinder Clean again. If meat did go through and was logged wrongly, the head butcher voids the run with a correction, which takes its place in the order.
- **Can a forgotten run be logged late?** Only as a run that happened now, since nothing can be backdated. Batches that were logged in between don't show its carryover. And if a clean-down was logged in between, it's missing from the traces of the lots that it really followed. The alternative is to let the head butcher place a run earlier.
- **Should a queried lot be refused?** It's flagged wherever it appears, but a run with it is still accepted. Meat that has gone through has to be in the log.
- **Should an allergen that's declared late retrace batches?** It shows at once in every past batch that had it or picked it up. But only a void or a correction saves a retrace, so there's no list of the tubs to relabel, and the log can't be searched by seasoning or allergen. The alternative is a trace by allergen.
- **Should a trace point out other lots with the same code?** One code that's booked in under two species, or under "Hill Farm" and "Hill Farm Ltd", is two lots, and a trace of one says nothing of the other.
- **Should editing a lot stop a run's form that has chosen it?** Until its first run is saved, a colleague can change its code or species. The form shows the new label without a stop, and the run is logged under it.
- **Should it show when a head butcher resets a password?** They can use the new code themselves, and log entries in that person's name. Ruling that out needs email, or some other way to reach the person.
- **Can a grinder go for months with no logged clean-down?** A form sends back what it showed, and a request is limited to 2 MB. So a void is refused once the batches that it changes, times the lots that each gains, pass about 20,000. A clean-down is refused after about 20,000 runs, or 300 with the longest possible labels, until the head butcher voids the last run, which they can then put back. The alternative is to send a fingerprint, which the proofs would have to trust.

## Who may do what
- A visitor can sign in, or use a code from the head butcher to choose a password. They see nothing else.
- A cutter sees the panels, the log, the lots and the recipes. They log runs and clean-downs, book lots in, and mark them used up.
- The head butcher does all that too. Only they void and correct entries, trace and flag lots, keep the grinders, seasonings, recipes and staff, and load the sample shop.

## Rules that always hold
1. Whatever goes through a grinder carries into every later batch on it, until a clean-down of that same grinder is logged. Time doesn't end it, and nor does cleaning another grinder.
2. Nobody logs a run or a clean-down without having been shown the grinder's carryover as it is at that moment.
3. Only the head butcher voids an entry, and they have to say why.
4. No entry is ever removed or rewritten. A voided one stays legible, and a void is never undone.
5. A voided entry counts for nothing, and every batch whose carryover that changes is retraced in the same save. So is every batch that a correction changes. Nothing else adds a retrace, and none is ever changed.
6. A lot's trace has every batch that used it or followed it before a clean-down, each once, and no others. Its total is the weight of those batches.
7. Every entry and every void is signed with who saved it and when. The sample log is the one exception, and only goes into an empty shop.
8. Nothing is washed out by editing: a lot's details are fixed once it's in the log, and an allergen is never taken off a seasoning.

## Other rules
- Entries are numbered across the shop, and a run's number is its batch number. Their order is the order of saving, and not the clock's.
- A run has 1 to 12 different lots, each from 0.01 to 500 kg. Its weight is the meat's, and leaves out seasonings.
- Any run on the same grinder stops a form that a colleague has begun, even if it adds nothing new. So does any other change to the panel's contents. Work on another grinder doesn't.
- A half-filled run or clean-down is kept on the device until it's saved or cancelled, along with the carryover that its cutter had seen.
- A clean-down needs all four steps ticked. It can be voided, but not corrected.
- A batch "picks up" what was in the grinder and isn't among its own ingredients. A retrace lists the batches for which that has changed. A corrected batch is among them if moving it to another grinder has changed that.
- A correction may move a run to another grinder, or put back one that was voided. It gets a new number. Every list shows the first one too, as the number on the tub, and the log's search finds it by either.
- A void is refused if the batches that it affects have changed since the head butcher saw them.
- A trace counts each batch's whole weight. A batch that both used a lot and followed it counts as having used it.
- Names and codes that read the same are the same, whatever their capitals, extra spaces or invisible characters.
- A lot is known by its supplier, code and species. Anyone may edit one until it's in the log, but only the head butcher while it's queried.
- A run's form offers the lots in stock, and those of the 20 newest that are used up. A correction's offers every lot, seasoning and grinder that the shop has had.
- The allergens are the fourteen of the UK and the EU. One that's added to a seasoning shows in past batches too.
- A recipe only fills in the form. Picking one ticks its seasonings in place of the last one's, and leaves the cutter's own ticks alone. A cutter may log any product, with any seasonings.
- A retired grinder takes no new runs, and keeps its panel while it has carryover.
- People sign in with their name, which can't be changed. A shop may have several head butchers.
