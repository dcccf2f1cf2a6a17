# Grinder Log

A shared log of everything that goes through a butcher's grinders, drawn as a workshop manual. Cutters log runs and clean-downs at the block, and everyone sees a live panel of the species, lots and allergens in each machine. A run may grind an earlier batch's tub again, and whatever is in the tub goes with it. A tub that has gone to the counter is marked as sold, which keeps it out of new runs, but not out of a recall. The head butcher traces a supplier's lot, or a seasoning, through every batch that used it or followed it, and voids or corrects mistakes. NOTES.md has the rules.

A cutter sees the panels, the log, the lots and the recipes. They log runs and clean-downs, book lots in, mark them used up, and mark or unmark any tub as sold. A head butcher does all that too. Only they void and correct entries, trace and flag lots, trace seasonings, keep the grinders, seasonings, recipes and staff, and load the sample shop. A visitor can only sign in, or choose a password with a code.

    ADMIN_NAME="Ruth Hale" ADMIN_PASSWORD=… stet run --watch    # then open http://127.0.0.1:8081
    stet prove && stet test --scripts

Sign in with that name and password, as the head butcher. The first screen offers a sample shop, with three cutters to sign in as. Entries are never removed, so try the sample in a data folder that you'll throw away. The commands need Node 22.15 or later, three scripts need Python 3, and a few tests need Chromium.

There's no email. The head butcher hands each cutter a code for choosing a password, and a new one if they forget it, so a head butcher could sign in as someone else, and log entries or mark tubs in their name. Head butchers can also demote or disable each other. Everyone who is signed in may read the whole log, so no table is private.

Log each run as it happens. A forgotten one is logged as happening now, so the traces of its lots and seasonings miss the batches that were logged in between. And if a clean-down was logged in between, it's missing from the traces of whatever it really followed.

Check a correction's ticks after picking another recipe, since the log doesn't record which of them a recipe made. At first the last recipe is the one that the run's product names, as that recipe reads today, and the run's other seasonings count as the cutter's own. So a seasoning that has since left the recipe stays ticked, as they all do if it has been renamed or removed. One that's in the recipe today is unticked, even if the cutter had ticked it by hand.

Type a lot's code as its label has it. Two codes or suppliers read the same whatever their capitals, extra spaces or invisible characters, and the hyphens and dashes U+2010 to U+2015 and the minus sign U+2212 read as `-`. Other look-alikes aren't caught, so they can be booked in as a second lot, which the first one's trace doesn't name if the code differs:
- A space, or nothing, for a hyphen, as in `HB 0412` or `HB0412`. A soft hyphen is invisible, so it counts as nothing.
- Any other dash, such as the full-width U+FF0D, the small U+FE63 or the bullet U+2043.
- `O` for `0`, `l` or `I` for `1`, full-width letters and digits, and a Greek or Cyrillic letter for a Latin one.
- A curly apostrophe for a straight one, or a letter without its accent.

In the names of people, grinders, seasonings and recipes, no dash counts as a hyphen.

## What's proved, and what's tested

A batch is *made with* its own lots and seasonings, and whatever its tubs were made with. It *picks up* anything else that its grinder or its tubs held. A *retrace* records how a void or a correction changed either. An entry *stands* until it's voided. src/meaning.stet defines the words for the proofs, through tubs to any depth.

Proved of every change that the server can save (src/state.stet):
- No entry or retrace is removed or rewritten, and no void is undone or reworded.
- Only a head butcher voids an entry, flags a lot, edits a flagged one's details, or changes a grinder, a seasoning or a recipe.
- Each entry, void and mark of sold is saved with the account that made it, and the time.
- A new entry goes after all the earlier ones. The exception is a head butcher's correction, which takes a voided run's place in the order.
- A void or a correction retraces every batch that it changes, on any grinder, and no other. Each retrace says just what its batch gained and lost, and nothing else adds one. The corrected batch itself is retraced for a move to another grinder, and not for a change to its own ingredients.
- A lot's details don't change once it's in the log, and a seasoning never loses an allergen.
- The log stays sound: entries are numbered without gaps, each is on a grinder that exists, only one stands in each place in the order, and a run only takes from earlier tubs.
- Standing runs never take more from a tub than its batch weighs, or any from one that's voided or isn't a batch.
- No new run takes from a tub while it's marked as sold. A correction may.
- A mark of sold is never rewritten. But anyone may take it off and mark the tub afresh, and the log keeps no record of the first.

The sample shop gets in as a head butcher's first save into an empty shop. Who signed that save's entries, and what its retraces say, are left out of those proofs.

Proved of what the server answers, for any sound log:
- A panel lists just the batches since that same grinder's last standing clean-down, and just the species, lots and allergens that they were made with or picked up. Every grinder with such a batch has a panel, even a retired one (src/panels.stet).
- An entry's page gets its grinder's panel as it was just before. It also gets the batch's weight, what's left, and just what it's made with and picked up. A sold tub has nothing left, and has the name and the time on its mark (src/logbook.stet).
- A page of the log has at most 100 rows.
- Only a head butcher gets a trace, of a lot or of a seasoning (src/tracing.stet).
  - It has every batch that used it or followed it, once each, says which of the two, and has no others.
  - Each row has the right tub, grinder, product, weight and what's left, and names just the tubs that brought it in.
  - The total and the two subtotals count those batches, and add up all of their meat that wasn't ground again, sold or not.
  - It names just the grinders that still hold it. A seasoning's trace gives its allergens, and a lot's names just the other lots whose code reads the same.

Proved of what the server accepts, for any sound log:
- A run or a clean-down is only saved if its form had the grinder's panel as it is at that moment. It's saved as it was sent, on that grinder, and changes nothing else in the shop. One that's valid and up to date passes these checks (src/block.stet).
- A run or a correction is only saved if its form had each lot's supplier, code, species and cut as they now are, and a true list of what each tub is made with and picked up (src/tub_picks.stet).
- A void strikes out just the entry that was named. It's only saved if its dialog had every batch that it changes, and just what each panel gains and loses, and didn't call a grinder Clean that still holds something (src/voiding.stet).
- A correction saves the run and the grinder that were sent, in the old run's place, and changes no other entry. It has no such check on the panels, and no preview.
- A tub can be marked as sold just when its batch stands, under any of its numbers. Marking it again keeps the first mark, and taking the mark off leaves it unsold. Neither changes anything else in the shop (src/sales.stet).
- No void or correction changes a mark, and the run form is offered no sold tub.
- A cutter is only added under a name that doesn't read the same as anyone's (src/people.stet).

Where the proofs stop:
- They end at the server's reply, so nothing about the page is proved. They take the word of Stet's store and sign-in, and say nothing of a call that panics.
- The server knows what a form "had" only by what it sends back. For a panel, a tub or a void's preview, that's a fingerprint: a SHA-256 of the whole, or of just a tub's number, species, lots and allergens. That any change gives a different fingerprint is taken on trust, and tested on random logs.
- The checks on what a form had are proved of today's calls. A new call that adds entries would need claims of its own.

Checked as the server runs, and not proved:
- On every save: that a run's lots and seasonings exist, that no lot is booked in twice, that nobody's name changes, and that no batch is retraced twice in that save.
- Whenever a cutter is added: that the account is a new one, so that the shop has one more name.
- When a new release starts: that the rows which were saved before it are sound, and that no tub is overdrawn.

Only tested:
- Who an entry is shown as logged or voided by, and when, and the lots, seasonings and reasons that are listed on it. The proofs cover how those are saved, and not how they're read back.
- The names and codes of lots and grinders as they're shown, where a queried lot is flagged, and the tub numbers on panels and retraces.
- The log's list, search and paging, and which names and codes read the same. The proofs take that as given.
- That a new name is accepted, and that adding a cutter leaves everyone else's account and code as they were.
- That twins in an older log, which differ by a look-alike hyphen, go on working.
- The order of a panel's or a trace's batches, the weights and the last clean-down on a panel, a trace's voided runs, an entry's links to its tubs and to the runs made from it, the preview that a void's dialog is sent, including just when it says Clean, and showing saved retraces. src/history.tests compares those, and what's proved above about panels, traces and retraces, with a plain model on random logs. They have mixed batches, regrinds, three species, allergens that are declared late, voids, corrections, sold tubs and a clock that jumps.
- Which unsold tubs a form offers, how much it says is left, and the wording of refusals.
- That a form is stopped only when it should be. The proofs would allow a stop for nothing.
- That a good void, correction or trace is accepted, even with a sold tub, that visitors see nothing and mark nothing, and that only a head butcher can tell who has been invited.
- That no save's request grows with the log, and that a call's work grows no faster than the runs since a clean-down, or the regrinds in a chain, going by what it allocates.
- The page. It sends what was entered, with each lot and tub as it read when it was picked. It stops a cutter to show a changed carryover, lot or tub, even after a reload, and lists what's new and what's gone. It has a box for each of a recipe's seasonings, knows which ticks a recipe made, and keeps a picked lot that's used up. A trace's download says what's sold. The stops and cautions stay in sight at 1280 by 800, which needs Chromium. Scenes cover people acting at once, lost replies and crashes.

## Limits
These only matter on a grinder that goes a very long time with no logged clean-down, or where hundreds of batches are each made from the one before, since no clean-down cleans a tub.
- A request may use 256 MiB of the server's memory. That lets one reply list lots about 750,000 times over with short names, or 170,000 with the longest. Past that it gives an error about memory, and nothing is saved.
  - A void's dialog lists each lot that each batch gains or loses, and so does the entry's page afterward. With 12 new lots a run, the limit is about 250 runs on each side of a clean-down, or 120 with the longest names. In those trials, every void whose dialog could be fetched was accepted.
  - A page of the log lists each lot that each row picked up, so ask for fewer rows. After 400 such runs, 100 rows fit with short names, though a browser takes about half a minute to draw them. With the longest names 25 rows fit, and 100 don't.
  - A panel lists each lot once, and runs and clean-downs need no more than their panel and their tubs do.
- A browser keeps about 5 MB of half-filled forms, which is a panel of a few thousand lots. Past that a form still saves, but the browser asks before a reload, and the form then starts empty.

## Finding your way
Start at src/entry.stet and src/meaning.stet. src/lineage.stet follows tubs and grinders from batch to batch, and src/links.stet, src/amendments.stet and src/weights.stet are only proofs. src/state.stet has the tables, src/access.stet the head butcher's duties, and src/routes.stet lists the files that the page calls. The page starts in site/src/app.stet.

The page uses Stet's look, data_table, dialog, toasts, combobox and icons. It leaves combobox's MultiSelect and SelectField: seasonings are large tick boxes, so that each one's allergens are in sight, and a lot or a recent tub is a plain select, so that none needs a keyboard at the block. It leaves relative_time too, since a hygiene record should give the time itself.

## Putting it online
Stet's pages are experimental, and `stet doc KNOWN.pages` lists their known bugs.

For a hosting service, run `stet release --verify --target x86_64-linux-gnu` and then `stet deploy docker`, which adds a Dockerfile and out/backup. Ship everything in out/, and give it these settings. `stet doc DEPLOY BACKUPS` has the rest. If you change a saved type, run `stet accept` first.
- HOST=0.0.0.0 serves other machines, and PORT is 8080 by default. HOSTS lists the names that people call it by, separated by commas. The server refuses any other, apart from an address or a local name such as localhost.
- STET_BEHIND_PROXY=https says that a proxy in front of it handles TLS. With no proxy, as on a shop's own network, set it to `none`. Passwords and cookies then travel unencrypted.
- DATA is the folder that it saves in, which has to be on a disk that lasts. After the first start, set DATA_THERE=1, so that it won't start empty if that disk is missing. Back it up with `out/backup --from FOLDER --to NEW_FOLDER`, and never with cp.
- ADMIN_NAME and ADMIN_PASSWORD add a head butcher. The server starts without them, but nobody can sign in until one has been added. If none can sign in, a new name adds another.
