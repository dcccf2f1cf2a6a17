# Reviews

## 2027-01-08, of 8b986e2

Six bugs, all small. No panel, trace or weight was wrong for what had been saved, and nothing got past a mark of sold.

### What was tried
- The built server against a model written for this review, on 12 random logs of 220 runs, regrinds, clean-downs, voids, corrections and marks, each with a kill and a restart. They agreed on what's refused, panels, offers, traces, search, marks, and which batches are retraced.
- Two runs and a mark on one tub at once, 100 times. A visitor, a disabled head butcher, and restarts with other admin names.
- The page in Chromium: double presses, odd weights and addresses, reloads, lots and tubs that change under a form, two people on one device, a server that goes away, and a trace's printout and download.
- A year of 15 runs a day, with a regrind each morning. A page of 100 rows took 2.6 s, and a trace of 5,473 batches took 11 s to draw.
- A data file cut short. The server starts with what's left, and says so only in its own log, which is the store's way.

### Bugs, worst first
Ann and Bo are cutters. B1 is beef, P1 is pork, and L1 is lamb.

1. **A recipe's seasonings stay ticked under the next recipe, once the form has been left.**
   - Input: Banger takes Rusk (gluten), and Plain mince takes nothing. Ann picks Banger and 3 kg of B1, looks at the Log, and goes back. She picks Plain mince, and saves.
   - Right: no seasonings. NOTES.md says that picking a recipe "ticks its seasonings in place of the last one's", and she ticked nothing herself. That's what happens if she stays on the form.
   - Seen: Rusk stays ticked, and Plain mince is saved as made with gluten. A reload leaves the old tick too.
2. **A picked lot vanishes from a form when a colleague marks it used up.**
   - Input: book in B1, and then 21 more lots. Big holds pork and gluten. Ann enters 3 kg of B1 on Big, and Bo marks B1 used up.
   - Right: her first press saves, as it does for a newer lot. NOTES.md stops a form only for a lot's supplier, code, species or cut, and keeps a half-filled one with its lots. Case 1 of the ticket in 0ee5a0d says so too.
   - Seen: her lot's box goes blank with no notice, and the caution about pork and gluten disappears. Save run says "Choose one of the options.", and B1 isn't among them, even after a reload. She can't log what went through until B1 is marked in stock again.
3. **Adding a cutter can hand them someone else's account.**
   - Input: Ann has logged runs, and has a new code that she hasn't used yet. The head butcher adds a second cutter who is also called Ann.
   - Right: it's refused as a name that's taken, as it is while Ann has a password. Otherwise entries and marks can't say who made them (rules 7 and 13).
   - Seen: the usual "Hand this code to Ann", with no warning. Nobody is added. That code sets the first Ann's password, and her own stops working. Adding "Cy" and then "cy", before the first code is used, does the same.
4. **A void on another grinder can still raise a stop that lists nothing.**
   - Input: on Big, No. 1 is P1, No. 2 is B1, and No. 3 is P1. On Small, No. 4 is 5 kg of tub 3. Bo begins a run of L1 on Small, and the head butcher voids No. 1.
   - Right: no stop. Small has the same batch, species, lots and allergens, and the void's preview lists no change to it. NOTES.md says that work on another grinder doesn't stop a form.
   - Seen: "Stop: the carryover has changed", with only its heading and button, which is what the last ticket asked to be rid of. The panel's lots have only gone from "P1 B1" to "B1 P1".
5. **A trace doesn't flag a queried lot.**
   - Input: book in Hill Farm P1 and Hill Farm Ltd P1, and flag the second. Open the first one's trace, and print the second one's.
   - Right: NOTES.md says that a queried lot "is flagged wherever it appears".
   - Seen: "Other lots have this code" names the second with no flag. Its own printout doesn't say that it's queried either.
6. **A lot whose code has a zero-width space can't be found by that code.**
   - Input: book in `AB`, U+200B, `77`, as a paste might give, and log a run of it. Search the lots and the log for `AB77`.
   - Right: both find it. NOTES.md says that codes which read the same are the same, whatever their invisible characters.
   - Seen: neither finds anything, though booking in `AB77` is refused as already booked in.

### For the owner to decide
Each of these was tried, and follows the rules as they're written.
- **Should voiding a sold batch warn first?** No. 1 is 8 kg of B1, marked as sold. The void's dialog doesn't mention the mark. B1's trace then has 0 kg, and lists No. 1 under "Voided, and not counted" with no word that it was sold.
- **Should a trace's download say what's sold?** A sold batch has "Left (kg)" 117.00 there, and 0.00 kg on its own page. Someone with only the file would look for meat that has gone. NOTES.md's open question is about this.
- **Should taking a mark off leave a record?** Bo can take Ann's mark off, grind from the tub, and mark it again. The page then gives only Bo's name and time.
- **Should a correction show its effect first, as a void does?** Moving Big's only run to Small turned Big to Clean, and put pork and gluten on Small, with no preview.
- **Should a tub's number replace a weight that's already typed?** Typing 2 kg and then the number of an 8 kg tub changes the weight to 8.00, with no notice.
- **Is a daily regrind meant to keep every lot in play?** Grinding 2 kg of yesterday's last tub each morning put the first day's lot in 5,473 of a year's 5,475 batches, despite nightly clean-downs. So such a shop slowly nears README.md's limits too.
- **Are README.md's own warnings still acceptable?** A forgotten run's trace misses the batch that really followed it. A head butcher can use a cutter's code to take over their account. With 300 runs of 12 new lots on each side, a clean-down can't be voided, for lack of memory.
