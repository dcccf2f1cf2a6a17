# Grinder Log

A shared log of everything that goes through a butcher's grinders, drawn as a workshop manual. Cutters log runs and clean-downs at the block, and everyone sees a live panel of the species, lots and allergens in each machine. A run may grind an earlier batch's tub again, and whatever is in the tub goes with it. A tub that has gone to the counter is marked as sold, which keeps it out of new runs, but not out of a recall. The head butcher traces a supplier's lot, or a seasoning, through every batch that used it or followed it, and voids or corrects mistakes. NOTES.md has the rules.

    ADMIN_NAME="Ruth Hale" ADMIN_PASSWORD=… stet run --watch    # then open http://127.0.0.1:8081
    stet prove && stet test --scripts

Sign in with that name and password, as the head butcher. The first screen offers a sample shop, with three cutters to sign in as. Entries are never removed, so try the sample in a data folder that you'll throw away. The commands need Node 22.15 or later, three scripts need Python 3, and a few tests need Chromium.

There's no email. The head butcher hands each cutter a code for choosing a password, and a new one if they forget it, so a head butcher could sign in as someone else, and log entries or mark tubs in their name. Head butchers can also demote or disable each other. Everyone who is signed in may read the whole log, so no table is private.

Log each run as it happens. A forgotten one is logged as happening now, so the traces of its lots and seasonings miss the batches that were logged in between. And if a clean-down was logged in between, it's missing from the traces of whatever it really followed.

## What's proved, and what's tested

Proved of every change that the server can save (src/state.stet):
- No entry or retrace is removed or rewritten, and no void is undone or reworded.
- Only a head butcher voids an entry, flags a lot, edits a flagged one's details, or changes a grinder, a seasoning or a recipe.
- Each void and each entry is signed by whoever saved it, at that time.
- A new entry goes after all the earlier ones. The exception is a head butcher's correction, which takes a voided run's place.
- A void or a correction is saved with a retrace for every batch, on any grinder, whose made-with or pick-up it changes, and for no other. Each retrace says just what its batch gained and lost of each, and no other save adds one. A corrected batch itself is compared with the same run on the grinder that it had been logged on, so a change to its own ingredients isn't a retrace.
- A lot's details don't change once it's in the log, and a seasoning never loses an allergen.
- The log stays sound: entries are numbered without gaps, each is on a grinder that exists, only one stands in each place, and a run only names tubs from before its own place.
- Standing runs never have more of a tub than its batch weighs, or any of one that's voided or isn't a batch.
- No new run takes from a tub that's marked as sold. A correction may.
- Each mark of sold is signed by whoever saved it, at that time. It can be taken off, but not rewritten.

A head butcher's first save into an empty shop is how the sample gets in. Its entries' signatures, and what its retraces say, are left out of those proofs.

Proved of the calls that the page makes, for any sound log. src/meaning.stet defines their words from the saved rows, through tubs to any depth:
- A panel lists just the batches that no standing clean-down of that same grinder has followed, and just the species, lots and allergens that they were made with or picked up. No grinder with such a batch is left off the list, even a retired one (src/panels.stet).
- An entry's record gives the same for the moment before it, with its batch's weight, what's left of it, and just what it's made with and picked up. For a sold tub, it has nothing left, and gives the name and the time on the mark. A page of the log has at most 100 rows (src/logbook.stet).
- Only a head butcher gets a trace, of a lot or of a seasoning. It has each batch that's made with that or picked it up, once, rightly marked, and no others. Each has its tub, grinder, product, weight, what's left, and just the tubs that brought it in. The total and the two subtotals count those batches and add up what's left of them. Here that's all that wasn't ground again, sold or not. A trace names just the grinders that still hold it. A seasoning's gives its allergens, and a lot's names just the other lots whose code reads the same (src/tracing.stet).
- A run or a clean-down is only saved if the fingerprint that was sent with it is that of all that its grinder's panel has at that moment. It's then saved as it was given, with each tub under its first number, on that grinder, and nothing else in the shop's tables changes. One that's up to date and valid isn't refused by the mutation itself (src/block.stet).
- A run or a correction is only saved if each of its lots has the supplier, code, species and cut that were sent with it.
- It's also only saved with a fingerprint for each of its tubs, which has to be that of a true list of what the tub is made with and picked up at that moment. A tub that a form looks up has such a list (src/tub_picks.stet).
- A void strikes out the entry that was named. It's only saved with the fingerprint of a preview that lists every batch that it changes, and just what each panel gains and loses, and that doesn't say Clean if anything is left.
- A correction saves the run and the grinder that were given, in the old run's place, and changes no other entry (src/voiding.stet). Neither a void nor a correction changes a mark of sold.
- Marking is accepted just when a batch stands in that tub, under any of its numbers, and keeps a mark that's already there. Taking a mark off leaves the tub unsold. Neither changes another tub's mark, or anything else in the shop's tables (src/sales.stet). The run form is offered no sold tub.

Where the proofs stop:
- They take the word of Stet's store and sign-in, say nothing of a call that panics, and end at the server's reply.
- A form sends back a fingerprint of the carryover, the tub or the preview that it showed, which is the SHA-256 of its JSON. A tub's only covers its number, species, lots and allergens. That two which differ have different fingerprints is taken on trust, and tested on random logs.
- The stored rules can't see a request. So a new mutation that adds entries would need its own claims that the carryover, the lots and the tubs were seen.

Checked as the server runs, and not proved:
- On every save: that a run's lots and seasonings exist, that no lot is booked in twice, that nobody's name changes, and that no batch is retraced twice in that save.
- When a new release starts: that the rows which were saved before it are sound, and that no tub is overdrawn.

Only tested:
- The order of a panel's or a trace's batches, the weights and the last clean-down on a panel, a trace's voided runs, an entry's links to its tubs and to the runs made from it, the preview that a void's dialog is sent, including just when it says Clean, and showing saved retraces. src/history.tests compares those, and what's proved above about panels, traces and retraces, with a plain model on random logs. They have mixed batches, regrinds, three species, allergens that are declared late, voids, corrections, sold tubs and a clock that jumps.
- The names and codes that are shown beside ids, the tub numbers on panels and retraces, and the log's list, search and paging.
- Which of the other tubs a form offers, how much it says is left, and the wording of refusals.
- Which names read the same, that no save's request grows with the log, and that a call's work grows no faster than the runs since a clean-down, or the regrinds in a chain, going by what it allocates.
- That a good void, correction or trace is accepted, even with a sold tub, that visitors see nothing and mark nothing, and that only a head butcher can tell who has been invited.
- The page, including that it stops a cutter to show them a changed carryover, an edited lot or a changed tub, even after a reload, and sends the lots, tubs and seasonings that were entered, with each lot and tub as it read when it was picked. What the stop lists as new and as gone, the run form's cautions, and that they stay in sight at 1280 by 800, which needs Chromium. Scenes cover people acting at once, lost replies and crashes.

## Limits
These only matter on a grinder that goes a very long time with no logged clean-down, or where hundreds of batches are each made from the one before, since no clean-down cleans a tub.
- A request may use 256 MiB of the server's memory. That lets one reply list lots about 750,000 times over with short names, or 170,000 with the longest. Past that it gives an error about memory, and nothing is saved.
  - A void's dialog lists each lot that each batch gains or loses, and so does the entry's page afterward. With 12 new lots a run, the limit is about 250 runs on each side of a clean-down, or 120 with the longest names. In those trials, every void whose dialog could be fetched was accepted.
  - A page of the log lists each lot that each row picked up, so ask for fewer rows. After 400 such runs, 100 rows fit with short names, though a browser takes about half a minute to draw them. With the longest names 25 rows fit, and 100 don't.
  - A panel lists each lot once, and runs and clean-downs need no more than their panel and their tubs do.
- A browser keeps about 5 MB of half-filled forms, which is a panel of a few thousand lots. Past that a form still saves, but the browser asks before a reload, and the form then starts empty.

## Finding your way
Start at src/entry.stet and src/meaning.stet. src/lineage.stet follows tubs and grinders from batch to batch, and src/links.stet, src/amendments.stet and src/weights.stet are only proofs. src/state.stet has the tables, src/access.stet the head butcher's duties, and src/routes.stet lists the files that the page calls. The page starts in site/src/app.stet.

The page uses Stet's look, data_table, dialog, toasts, combobox and icons. It leaves combobox's MultiSelect and SelectField: seasonings are large tick boxes, so that each one's allergens are in sight, and a lot or a recent tub is a plain select, so that none needs a keyboard at the block. It leaves relative_time too, since a hygiene record should give the time itself.

## Putting it online
Stet's pages are experimental, and `stet doc KNOWN.pages` lists their known bugs.

For a hosting service, run `stet release --verify --target x86_64-linux-gnu` and then `stet deploy docker`, which adds a Dockerfile and out/backup. Ship everything in out/, and give it these settings. `stet doc DEPLOY BACKUPS` has the rest. If you change a saved type, run `stet accept` first.
- HOST=0.0.0.0 serves other machines, and PORT is 8080 by default. HOSTS lists the names that people call it by, separated by commas. The server refuses any other, apart from an address or a local name such as localhost.
- STET_BEHIND_PROXY=https says that a proxy in front of it handles TLS. With no proxy, as on a shop's own network, set it to `none`. Passwords and cookies then travel unencrypted.
- DATA is the folder that it saves in, which has to be on a disk that lasts. After the first start, set DATA_THERE=1, so that it won't start empty if that disk is missing. Back it up with `out/backup --from FOLDER --to NEW_FOLDER`, and never with cp.
- ADMIN_NAME and ADMIN_PASSWORD add a head butcher. The server starts without them, but nobody can sign in until one has been added. If none can sign in, a new name adds another.
