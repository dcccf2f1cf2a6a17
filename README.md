# Grinder Log

A shared log of everything that goes through a butcher's grinders, drawn as a workshop manual. Cutters log runs and clean-downs at the block, and everyone sees a live panel of the species, lots and allergens in each machine. The head butcher traces a supplier's lot through every batch that used it or followed it, and voids or corrects mistakes. NOTES.md has the rules, and the open questions.

    ADMIN_NAME="Ruth Hale" ADMIN_PASSWORD=… stet run --watch    # then open http://127.0.0.1:8081
    stet prove && stet test --scripts

Sign in with that name and password, as the head butcher. The first screen offers a sample shop, with three cutters to sign in as. Entries are never removed, so try the sample in a data folder that you'll throw away. The commands need Node 22.15 or later, and one script needs Python 3.

There's no email. The head butcher hands each cutter a code for choosing a password, and a new one if they forget it, so a head butcher could sign in as someone else. Head butchers can also demote or disable each other. Everyone who is signed in may read the whole log, so no table is private.

## What's proved, and what's tested

Proved of every change that the server can save (src/rules.stet):
- No entry is removed or rewritten, and no void is undone or reworded.
- Only a head butcher voids an entry, flags a lot, or changes a grinder, a seasoning or a recipe.
- Each void and each entry is signed by whoever saved it, at that time. The exception is the entries of a head butcher's first save into an empty shop, which is how the sample gets in.
- A new entry's place in the order is its own number, which is above the count of entries before it. The exception is a head butcher's correction, which takes a voided run's place.
- A lot's details don't change once it's in the log, and a seasoning never loses an allergen.

Proved of single functions:
- Given one grinder's steps in order, its carryover is exactly what the runs since its last clean-down brought, and a trace marks exactly the runs that used a lot or followed it before a clean-down (src/carryover.stet).
- The function that saves runs and clean-downs only succeeds if the carryover that was sent with one is what the grinder's panel has at that moment (src/block.stet).

Only tested:
- Reading a grinder's steps from the log, finding the batches that a void changes, and adding up weights. For lots, src/history.tests compares these with a plain model on random logs. Species and allergens have worked examples.
- That good entries are accepted, that visitors see nothing, and that only a head butcher gets a trace.
- The page, including that it stops a cutter to show them a changed carryover. Scenes cover people acting at once, lost replies and crashes.

## Finding your way
Start at src/entry.stet and src/carryover.stet. src/state.stet has the tables, src/access.stet the head butcher's duties, and src/routes.stet lists the files that the page calls. The page starts in site/src/app.stet.

The page uses Stet's look, data_table, dialog, toasts, combobox and icons. It leaves combobox's MultiSelect and SelectField: seasonings are large tick boxes, so that each one's allergens are in sight, and a lot is a plain select, so that neither needs a keyboard at the block. It leaves relative_time too, since a hygiene record should give the time itself.

## Putting it online
Stet's pages are experimental, and `stet doc KNOWN.pages` lists their known bugs.

For a hosting service, run `stet release --verify --target x86_64-linux-gnu` and then `stet deploy docker`, which adds a Dockerfile and out/backup. Ship everything in out/, and give it these settings. `stet doc DEPLOY BACKUPS` has the rest. If you change a saved type, run `stet accept` first.
- HOST=0.0.0.0 serves other machines, and PORT is 8080 by default. HOSTS lists the names that people call it by, separated by commas. The server refuses any other, apart from an address or a local name such as localhost.
- STET_BEHIND_PROXY=https says that a proxy in front of it handles TLS. With no proxy, as on a shop's own network, set it to `none`. Passwords and cookies then travel unencrypted.
- DATA is the folder that it saves in, which has to be on a disk that lasts. After the first start, set DATA_THERE=1, so that it won't start empty if that disk is missing. Back it up with `out/backup --from FOLDER --to NEW_FOLDER`, and never with cp.
- ADMIN_NAME and ADMIN_PASSWORD add a head butcher. The server starts without them, but nobody can sign in until one has been added. If none can sign in, a new name adds another.
