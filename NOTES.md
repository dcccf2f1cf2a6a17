# Notes

## Rules that always hold
1. Whatever goes through a grinder carries into every later batch on it, until a clean-down of that same grinder is logged. Time doesn't end it, and nor does cleaning another grinder.
2. Whatever is in a tub is in every batch made from it, and in that grinder until its clean-down. No clean-down cleans a tub. Panels, traces and retraces miss none of it, and add nothing.
3. Nobody saves a run, a correction, a clean-down or a void while a carryover, a lot, a tub's contents or an effect that it showed differs from what they last saw, however long the log is.
4. Only the head butcher voids an entry, and they have to say why.
5. No entry is ever removed or rewritten. A voided one stays legible, and a void is never undone.
6. A voided entry counts for nothing, and every batch, on any grinder, whose made-with or pick-up it changes is retraced in the same save. So is every batch that a correction changes. Nothing else adds a retrace, and none is ever changed.
7. A trace of a lot or a seasoning has every batch that's made with it or picked it up, each once, and no others. Its total is all of those batches that wasn't ground again, sold or not, so each kilo counts once.
8. A lot's trace names every other lot whose code reads the same.
9. Every entry, void and mark of sold is signed with who really saved it, and when. The sample log is the one exception, and only goes into an empty shop.
10. Nothing is washed out by editing: a lot's details are fixed once it's in the log, and an allergen is never taken off a seasoning.
11. Standing runs never take more from a tub than it weighs, or take from a voided or later one, whatever is voided, corrected or saved at once.
12. No new run takes from a tub while it's marked as sold, whatever is saved at once.
13. Leaving or reloading a form never changes what a recipe ticks.
14. Adding a cutter never changes anyone else's account or code.

## Other rules

### Entries and tubs
- Entries are numbered across the shop in the order of saving, whatever the clock says. A run's number is its batch number, and its tub keeps that number, though a correction's number finds the tub too.
- A run has 1 to 12 rows, each a different lot or tub, from 0.01 to 500 kg. Its weight leaves out its seasonings.
- What's left of a tub is its batch's weight, less what standing runs took. A run that takes more is told what's left.
- A clean-down needs all four steps ticked. It can be voided, but not corrected.
- A tub is marked as sold with one press, on its entry's page or its row in the log. The mark shows, and can be taken off, under any of its numbers, even once it's voided. Its row and a trace say Sold, and a trace's download says Yes in its last column. Only a correction's form still offers it, with what it would have left.
- An entry's page links to the tubs in it and the standing runs made from it, with weights.
- The log's search finds a batch by either of its numbers, and by any lot that it's made with, even through a tub.

### Forms
- A half-filled run, clean-down or correction is kept on the device until it's saved or cancelled, along with what its person had been shown.
- A stop shows what was seen and how it has changed, and the form can't be saved until that's accepted, or the lot or tub is replaced. There are three:
  - The carryover stops a run or a clean-down at any change to its grinder's panel, even a run that adds nothing new. Other work doesn't stop it. The stop lists what's new and what's gone, and a lot whose flag has changed isn't gone.
  - A chosen lot stops a run or a correction if its supplier, code, species or cut has changed.
  - A chosen tub stops one if its species, lots or allergens have changed, or have moved between made with and picked up. Its weight, what's left and a lot's flag don't count.
- A form offers the 20 newest tubs with meat left, and takes any other by its number. Picking one shows what's in it, and fills in what's left, up to a row's 500 kg.
- A run's form offers the lots in stock, and those of the 20 newest that are used up. Any other lot stays, shown as used up, for as long as a row has it. A correction's form offers every lot, seasoning and grinder that the shop has had.
- Picking a recipe ticks its seasonings in place of the last one's, and leaves the cutter's own ticks alone. A box that they untick and tick again is their own, as is every tick in a form from a version that didn't keep track. Any product may be logged, with any seasonings.
- A retired seasoning only has a box while it's ticked, or while Product or the recipe's editor has a recipe that takes it. A typed product names a recipe if they read the same, and accents may be left off unless they're all that tells two recipes apart.

### Voids and corrections
- A voided run gives back what it took from tubs, and its page shows nothing as coming from a tub that has been voided too. A batch can't be voided while a standing run has some of it, and the refusal names those runs.
- A void's dialog lists the batches to be retraced, and what each panel will lose or gain. It says so if its grinder will then show as Clean.
- A correction may move a run to another grinder, or put back one that was voided. It gets a new number, and every list shows its tub's number too.
- A correction may only use standing tubs that were ground before its own place, and what the replaced run took is given back first. It can't weigh less than standing runs took from it, and they follow it.
- A retrace lists species, lots and allergens, for made-with and pick-up apart. So a seasoning with no allergens causes none.

### Lots, seasonings, grinders and people
- A lot is known by its supplier, code and species. Anyone may edit one until it's in the log, but only the head butcher while it's queried. A queried lot is flagged wherever it appears, and isn't refused.
- A trace lists even a batch that was wholly reground. The other lots that it names are in its printout too, and their batches add nothing to it.
- The allergens are the fourteen of the UK and the EU. One that's declared late shows in past batches too, saves no retrace, and leads to its seasoning's trace. Any seasoning can be traced, even one that's retired or has no allergens.
- A retired grinder takes no new runs, and only has a panel while it has carryover.
- No two grinders, seasonings, recipes or people have names that read the same, even if one is retired, disabled or yet to choose a password. People sign in with their name.
