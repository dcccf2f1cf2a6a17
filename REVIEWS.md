# Reviews

## 2027-01-08, of 8b986e2

Six bugs, all small. No panel, trace or weight was wrong for what had been saved, and nothing got past a mark of sold.

### What was tried
- The built server against a model written for this review, on 12 random logs of 220 runs, regrinds, clean-downs, voids, corrections and marks, each with a kill and a restart. They agreed on what's refused, panels, offers, traces, search, marks, and which batches are retraced.
- Two runs and a mark on one tub at once, 100 times. A visitor, a disabled head butcher, and restarts with other admin names.
- The page in Chromium: double presses, odd weights and addresses, reloads, lots and tubs that change under a form, two people on one device, a server that goes away, and a trace's printout and download.
- A year of 15 runs a day, with a regrind each morning. A page of 100 rows took 2.6 s, and a trace of 5,473 batches took 11 s to draw.
- A data file cut short. The server starts with what's left, and says so only in its own log, which is the store's way.

### Bugs, worst first
Ann and Bo are cutters. B1 is beef, P1 is pork, and L1 is lamb.

1. **A recipe's seasonings stay ticked under the next recipe, once the form has been left.**
   - Input: Banger takes Rusk (gluten), and Plain mince takes nothing. Ann picks Banger and 3 kg of B1, looks at the Log, and goes back. She picks Plain mince, and saves.
   - Right: no seasonings. NOTES.md says that picking a recipe "ticks its seasonings in place of the last one's", and she ticked nothing herself. That's what happens if she stays on the form.
   - Seen: Rusk stays ticked, and Plain mince is saved as made with gluten. A reload leaves the old tick too.
2. **A picked lot vanishes from a form when a colleague marks it used up.**
   - Input: book in B1, and then 21 more lots. Big holds pork and gluten. Ann enters 3 kg of B1 on Big, and Bo marks B1 used up.
   - Right: her first press saves, as it does for a newer lot. NOTES.md stops a form only for a lot's supplier, code, species or cut, and keeps a half-filled one with its lots. Case 1 of the ticket in 0ee5a0d says so too.
   - Seen: her lot's box goes blank with no notice, and the caution about pork and gluten disappears. Save run says "Choose one of the options.", and B1 isn't among them, even after a reload. She can't log what went through until B1 is marked in stock again.
3. **Adding a cutter can hand them someone else's account.**
   - Input: Ann has logged runs, and has a new code that she hasn't used yet. The head butcher adds a second cutter who is also called Ann.
   - Right: it's refused as a name that's taken, as it is while Ann has a password. Otherwise entries and marks can't say who made them (rules 7 and 13).
   - Seen: the usual "Hand this code to Ann", with no warning. Nobody is added. That code sets the first Ann's password, and her own stops working. Adding "Cy" and then "cy", before the first code is used, does the same.
4. **A void on another grinder can still raise a stop that lists nothing.**
   - Input: on Big, No. 1 is P1, No. 2 is B1, and No. 3 is P1. On Small, No. 4 is 5 kg of tub 3. Bo begins a run of L1 on Small, and the head butcher voids No. 1.
   - Right: no stop. Small has the same batch, species, lots and allergens, and the void's preview lists no change to it. NOTES.md says that work on another grinder doesn't stop a form.
   - Seen: "Stop: the carryover has changed", with only its heading and button, which is what the last ticket asked to be rid of. The panel's lots have only gone from "P1 B1" to "B1 P1".
5. **A trace doesn't flag a queried lot.**
   - Input: book in Hill Farm P1 and Hill Farm Ltd P1, and flag the second. Open the first one's trace, and print the second one's.
   - Right: NOTES.md says that a queried lot "is flagged wherever it appears".
   - Seen: "Other lots have this code" names the second with no flag. Its own printout doesn't say that it's queried either.
6. **A lot whose code has a zero-width space can't be found by that code.**
   - Input: book in `AB`, U+200B, `77`, as a paste might give, and log a run of it. Search the lots and the log for `AB77`.
   - Right: both find it. NOTES.md says that codes which read the same are the same, whatever their invisible characters.
   - Seen: neither finds anything, though booking in `AB77` is refused as already booked in.

### For the owner to decide
Each of these was tried, and follows the rules as they're written.
- **Should voiding a sold batch warn first?** No. 1 is 8 kg of B1, marked as sold. The void's dialog doesn't mention the mark. B1's trace then has 0 kg, and lists No. 1 under "Voided, and not counted" with no word that it was sold.
- **Should a trace's download say what's sold?** A sold batch has "Left (kg)" 117.00 there, and 0.00 kg on its own page. Someone with only the file would look for meat that has gone. NOTES.md's open question is about this.
- **Should taking a mark off leave a record?** Bo can take Ann's mark off, grind from the tub, and mark it again. The page then gives only Bo's name and time.
- **Should a correction show its effect first, as a void does?** Moving Big's only run to Small turned Big to Clean, and put pork and gluten on Small, with no preview.
- **Should a tub's number replace a weight that's already typed?** Typing 2 kg and then the number of an 8 kg tub changes the weight to 8.00, with no notice.
- **Is a daily regrind meant to keep every lot in play?** Grinding 2 kg of yesterday's last tub each morning put the first day's lot in 5,473 of a year's 5,475 batches, despite nightly clean-downs. So such a shop slowly nears README.md's limits too.
- **Are README.md's own warnings still acceptable?** A forgotten run's trace misses the batch that really followed it. A head butcher can use a cutter's code to take over their account. With 300 runs of 12 new lots on each side, a clean-down can't be voided, for lack of memory.

## 2027-01-08, a second review, of bffae1b

Six more bugs, all small. The code hasn't changed since the review above, so its six are still open. This one looked where that didn't. Every panel and total that it looked at was right for what had been saved.

### What was tried
- The page in Chromium: retired seasonings, corrections that are overtaken, a void's dialog that goes out of date, and leaving, cancelling or reloading during a slow save or after a lost reply. No run was saved twice. Also a server that hangs, eight tabs, plain HTTP as on a shop's network, a decimal comma, and phone and tablet sizes.
- Accounts: odd names, codes that are replaced, and being demoted or reset with a page open.
- The sample shop, saved by the build of 0dee494 and opened by today's. Its traces, panels and retraces were the same.
- Five years of 15 runs a day, and a year with a regrind each morning. Each void, correction, search and trace took the server under a second, and a restart took 1.2 s.
- README.md's limits on a page of the log and on 5 MB of half-filled forms. Both are as it says.
- Not tried: out/backup, and the verifying in `stet release --verify`, whose tools weren't installed. The release itself passed.

### Bugs, worst first
1. **The run form asks for a retired seasoning to be ticked, and has no box for it.**
   - Input: Mustard burger takes Dijon (mustard), and the head butcher retires Dijon. Ann uses up the jar. She types "Mustard burger" in full, enters 3 kg of B1, and saves.
   - Right: she can tick Dijon, as the form tells her to. NOTES.md says that a cutter may log "any product, with any seasonings", and picking the recipe from the list does tick it.
   - Seen: "The recipe also takes: Dijon. Tick whatever went in.", with no Dijon among the boxes. The run is saved without mustard, and the panel has none. If she picks the recipe and then unticks Dijon by a slip, its box vanishes too.
2. **A look-alike hyphen splits one delivery's trace, with no warning.**
   - Input: book in Hill Farm beef `HB-0412`, and then the same with a non-breaking hyphen (U+2011), as a paste might give. Grind 10 kg of the first, clean down, and grind 7 kg of the second. Trace the first.
   - Right: the second is refused as already booked in, or at least the trace names it. NOTES.md says that codes which read the same are the same, and that a trace names every other such lot.
   - Seen: both are booked in, and their rows look identical. The trace has 1 batch and 10 kg, and names no other lot. Searching the lots for `HB-0412` does find both.
3. **Two lots with one code can't be told apart in a stop or a retrace.**
   - Input: Hill Farm and Oak Farm each have a beef lot 2701. On Small, No. 1 is Hill Farm's, and No. 2 is L1. Ann picks tub 1 on Small's form, and the head butcher corrects No. 1 to Oak Farm's.
   - Right: she's shown what changed (rules 2 and 11). NOTES.md says that a lot is known by its supplier, code and species.
   - Seen: the tub's stop has "Beef 2701" under both "It had" and "It now has". The carryover's says "New to you: 2701" and "Now gone: 2701". No. 2's retrace says "Now picks up 2701" and "No longer picks up 2701". The supplier is only in a tooltip, which needs a mouse.
4. **Correcting a run to another recipe keeps the wrong recipe's seasonings.**
   - Input: No. 1 is logged as Banger, with its Rusk (gluten). The head butcher opens Correct, picks Plain mince, which takes nothing, gives a reason, and saves.
   - Right: no seasonings. NOTES.md says that picking a recipe "ticks its seasonings in place of the last one's".
   - Seen: Plain mince is saved with Rusk. This is like bug 1 above, but the form was never left or reloaded.
5. **A colleague's delivery closes the dialog that edits a lot.**
   - Input: with over 25 lots, Ann presses Edit on the first page's last row, and types a new cut. Bo books in another lot.
   - Right: her dialog stays open, since nothing about her lot has changed.
   - Seen: it closes unsaved, and a notice quotes her typing. When she presses Next page, the dialog opens again by itself.
6. **Signing in doesn't take a name as it reads.**
   - Input: the head butcher adds `Cy  Lee`, with two spaces. Cy sets a password, and signs in with just that text.
   - Right: Cy gets in. NOTES.md says that names are the same whatever their extra spaces, and Cy was added by that very text.
   - Seen: "Those details don't match an account." One space works. A non-breaking space is refused too. So is `Pat O’Neil` for `Pat O'Neil`, and those two can be added as different cutters.

### For the owner to decide
Each of these was tried, and follows the rules as they're written.
- **Should a tub's stop say what's new and what's gone, as the carryover's does?** It gives two whole lists. With 40 lots in the tub, at 1280 by 800, "It had" fills the box. "Accept the new contents" is in sight, but none of the new contents are.
- **Should a corrected batch keep its retraces?** A voided clean-down gave No. 8 a retrace for gluten. After its weight was corrected as No. 9, only the voided No. 8's page listed that retrace. No. 9's pick-up is still right.
- **Should renaming a grinder change past entries?** Rename Big to Spare, and Small to Big. Everything that was ground on Big now says Spare, in the log and in traces, with no record of the old name.
- **Should `HB 0412` or `HB0412` count as `HB-0412`?** Each can be booked in beside it, from the same supplier. The trace of `HB-0412` didn't name `HB 0412`.
- **Should the log's search take "No. 2"?** That's how every screen writes a batch's number, but it finds nothing. "2" alone also finds every entry with a 2 in a lot's code.
- **Should disabling a head butcher cancel the codes that they handed out?** An unused one still set its cutter's password afterward, so someone who has left could use it within its week.
