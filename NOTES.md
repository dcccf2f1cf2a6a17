# Notes

## Open questions for the owner
- Should a dash read as a hyphen in people's names too? The ticket gives the rule for a lot's code and supplier, so for now Mary-Ann can still be added beside a Mary-Ann with a non-breaking hyphen, as a second account.

## Who may do what
- A visitor can sign in, or use a code from the head butcher to choose a password. They see nothing else.
- A cutter sees the panels, the log, the lots and the recipes. They log runs and clean-downs, book lots in, mark them used up, mark tubs as sold, and take anyone's mark off.
- The head butcher does all that too. Only they void and correct entries, trace lots and seasonings, flag lots, keep the grinders, seasonings, recipes and staff, and load the sample shop.

## Rules that always hold
1. Whatever goes through a grinder carries into every later batch on it, until a clean-down of that same grinder is logged. Time doesn't end it, and nor does cleaning another grinder.
2. Nobody saves a run, a clean-down or a void against a carryover, a lot or an effect that differs from what they were shown, however long the log is.
3. Only the head butcher voids an entry, and they have to say why.
4. No entry is ever removed or rewritten. A voided one stays legible, and a void is never undone.
5. A voided entry counts for nothing, and every batch, on any grinder, whose made-with or pick-up it changes is retraced in the same save. So is every batch that a correction changes. Nothing else adds a retrace, and none is ever changed.
6. A trace of a lot or a seasoning has every batch that's made with it or picked it up, each once, and no others. Its total is all of those batches that wasn't ground again, sold or not, so each kilo counts once.
7. Every entry and every void is signed with who saved it and when. The sample log is the one exception, and only goes into an empty shop.
8. Nothing is washed out by editing: a lot's details are fixed once it's in the log, and an allergen is never taken off a seasoning.
9. Whatever is in a tub is in every batch made from it, and in that grinder until its clean-down. No clean-down cleans a tub. Panels, traces and retraces miss none of it, and add nothing.
10. Standing runs never take more from a tub than it weighs, or take from a voided or later one, whatever is voided, corrected or saved at once.
11. Nobody saves a run or a correction with a tub whose contents differ from what they were shown.
12. No new run takes from a tub while it's marked as sold, whatever is saved at once.
13. A sold tub names the person who really marked it, and when.
14. A lot's trace names every other lot whose code reads the same.
15. Leaving or reloading a form never changes what a recipe ticks.
16. Adding a cutter never changes anyone else's account or code.

## Other rules
- Entries are numbered across the shop, and a run's number is its batch number. Their order is the order of saving, and not the clock's.
- A forgotten run is logged as happening now, since nothing can be backdated.
- A run has 1 to 12 rows, each a different lot or earlier batch's tub, from 0.01 to 500 kg. Tubs alone will do. Its weight is the meat's, and leaves out seasonings.
- A tub goes by the number that its batch was first logged under. A correction's number names the same tub.
- What's left of a tub is its batch's weight, less what standing runs took from it. Taking more is refused, saying what's left. So is a tub that's voided, or isn't a batch.
- Anyone may mark a standing batch's tub as sold, with one press on its entry's page or its row in the log. A clean-down or a voided run can't be marked. Marking takes no entry number, saves no retrace, and changes no panel.
- A sold tub has nothing left. Its entry's page says so, with who marked it and when, and its row in the log says Sold. A new run that takes from it is refused, saying that it's sold, even if it was picked first.
- Marking a sold tub again changes nothing, and nor does taking off a mark that isn't there. Once a mark is off, it's as if it had never been made, and no record of it is shown.
- The mark belongs to the tub, so it shows, and can be made or taken off, under any of its numbers. That includes a number that a correction has replaced, though its page and its row have no button for marking.
- Voids and corrections pay no heed to a mark, and never take one off. So a correction's form still offers a sold tub, with what it would have left. A voided batch keeps its mark, which can still be taken off.
- A trace says Sold beside a sold batch, and still counts it. Its Left is what wasn't ground again. Its download's last column, Sold, is Yes for a sold batch, and otherwise empty.
- A form offers the 20 newest tubs with meat left, and takes any other by its number. Picking one shows what's in it, and fills in what's left, up to a row's 500 kg.
- Any run on the same grinder stops a form that a colleague has begun, even if it adds nothing new. So does any other change to the panel's contents. Work on another grinder doesn't.
- That stop lists the species, lots and allergens that are new, and those that are gone. A lot whose flag has changed isn't gone.
- A run or a correction is stopped if a chosen lot's supplier, code, species or cut has changed since it was picked. The form shows the old and new details, until they're accepted or another lot is picked. Editing another lot doesn't stop it.
- It's stopped in the same way if a chosen tub's species, lots or allergens, made with or picked up, have changed. So it is if one has moved between made with and picked up. A change to the tub's weight, to what's left or to a lot's flag doesn't itself stop it.
- On a screen of 1280 by 800, the run form keeps Save run, the stop notices and the caution in sight.
- A half-filled run, clean-down or correction is kept on the device until it's saved or cancelled, along with the carryover, the lots and the tubs as its cutter had seen them.
- No run, clean-down or void is refused for the size of what its form showed.
- A clean-down needs all four steps ticked. It can be voided, but not corrected.
- A batch is "made with" its own lots and seasonings, and all that its tubs were made with, to any depth. It "picks up" what the grinder held and what its tubs had picked up, less what it's made with.
- A retrace gives the species, lots and allergens that a batch has gained and lost, for its made-with and its pick-up apart. So a seasoning with no allergens causes none. A corrected batch itself is only retraced if moving it to another grinder has changed its pick-up.
- The log's search finds a batch by any lot that it's made with, even through a tub.
- An entry's page gives what's left, and links to the tubs in it and the standing runs made from it, with weights.
- A correction may move a run to another grinder, or put back one that was voided. It gets a new number. Every list shows the first one too, as the number on the tub, and the log's search finds it by either.
- A correction may only use standing tubs that were ground before its own place, and what the replaced run took is given back first. It can't weigh less than standing runs took from it, and they follow it.
- A voided run carries nothing, and gives back what it took from tubs. Meat that did go through needs a correction.
- A batch can't be voided while a standing run has some of it. The refusal names those runs.
- A voided run's page still names its tubs, but shows nothing as coming from one that has been voided too.
- A void's dialog lists the batches to be retraced, and the species, lots and allergens that its grinder's panel, and any other that changes, will lose or gain. It says so if its grinder will then show as Clean. The void is refused if any of that has changed since the head butcher saw it.
- A page of the log has at most 100 rows.
- In a trace, a batch that's made with the lot or the seasoning used it, and one that picked it up followed it. Each row gives the batch's weight, what's left, and each of its own tubs that had any in it. A wholly reground batch is still listed.
- Any seasoning can be traced, even one that's retired or has no allergens. Declaring an allergen ends on that trace, and saves no retrace.
- A lot's trace names the other lots with its code on screen and in print. Their batches add nothing to it.
- A queried lot is flagged wherever it appears, and isn't refused.
- Names and codes that read the same are the same, whatever their capitals, extra spaces or invisible characters.
- In a lot's code or supplier, and in a search, U+2010 to U+2015 and the minus sign read as the plain hyphen. Twins that an older log holds are both kept, and work as any other lots do.
- A lot is known by its supplier, code and species. Anyone may edit one until it's in the log, but only the head butcher while it's queried.
- A run's form offers the lots in stock, and those of the 20 newest that are used up. Any other lot stays for as long as a row has it, shown as used up, and its cautions and stops still apply. For the moment that it takes to look that lot up, a press on Save run is asked for again.
- A correction's form offers every lot, seasoning and grinder that the shop has had.
- The allergens are the fourteen of the UK and the EU. One that's added to a seasoning shows in past batches too.
- A recipe only fills in the form. Picking one ticks its seasonings in place of the last one's, and leaves the cutter's own ticks alone. A box that they untick and tick again is their own. A cutter may log any product, with any seasonings.
- Opening a correction changes no tick.
- In a form that was begun under a version that didn't keep its recipe's ticks, they all count as the cutter's own.
- While Product names a recipe, typed or picked, each of its seasonings has a box, retired or not. So it does in the recipe's editor. Any other retired seasoning only has a box on the run form while it's ticked.
- A product names a recipe if they read the same. Accents may be left off, unless they're all that tells two recipes apart.
- A retired grinder takes no new runs, and keeps its panel while it has carryover.
- Adding a cutter whose name reads the same as anyone's is refused as taken, even if that person is disabled or has no password yet.
- People sign in with their name, which can't be changed. A shop may have several head butchers, and each may reset a password.
