# Grinder Log

Whatever goes through a butcher's grinder can carry into the next batch. Grinder Log is a web app in which a shop's cutters log each run and each clean-down, so that everyone sees which species, lots and allergens are in each machine. When a supplier queries a lot, the head butcher traces it, and gets every batch that used it or followed it, with the total weight.

A run may grind an earlier batch's tub again. A batch is *made with* its own lots and seasonings, and whatever its tubs were made with. It *picks up* anything else that its grinder or its tubs held. An entry *stands* until it's voided, and a *retrace* records how a void or a correction changed a batch.

Cutters read the panels, the log, the lots and the recipes. They also book lots in, mark them used up, and mark tubs as sold. Only a head butcher traces lots and seasonings, flags lots, voids and corrects entries, and keeps the grinders, seasonings, recipes and staff. A visitor can only sign in, or choose a password with a code. NOTES.md has the rest of the rules.

## Trace a lot

You need Stet, and Node 22.15 or later. Entries are never removed, so this command starts the app on a throwaway folder:

    DATA="$(mktemp -d)" ADMIN_NAME="Ruth Hale" ADMIN_PASSWORD=try-the-sample stet run

1. Open http://127.0.0.1:8080, and sign in as `Ruth Hale` with the password `try-the-sample`.
2. Enter `try-the-sample` again as the password for the sample cutters, and press **Load the sample shop**.
3. Open **Lots & trace**, and press **Trace** in the row of OP-2291.

Four batches used that pork, and they come to 81.20 kg. Two more followed it, and they come to 25.10 kg. So the total is 106.30 kg in six batches. The trace also says that the lot is still in Big Bertha and Counter 22. Press Ctrl-C to stop the server.

## What's proved, and what's only tested

To check all of this, run `stet prove --thorough` and then `stet test --thorough --scripts`. Three scripts need Python 3, and a few tests need Chromium.

These are proved of every change that the server can save, apart from who signed the sample shop's entries and what its retraces say:
- No entry or retrace is removed or rewritten, and no void is undone. A new entry goes last, unless it's a head butcher's correction, which takes a voided run's place. Entries are numbered without gaps.
- Each entry, void and mark of sold is saved with the account that made it, and the time.
- Only a head butcher voids an entry, flags a lot, edits a flagged one's details, or changes a grinder, a seasoning or a recipe.
- A void or a correction retraces just the batches that it changes, with just what each gained and lost. The corrected batch itself is only retraced for a move to another grinder.
- A logged lot's details never change, and a seasoning never loses an allergen.
- Standing runs only take from earlier batches that stand, and never more than those weigh. No new run takes from a sold tub, though a correction may.

These are proved of today's calls, given a log that keeps those rules:
- A panel lists just the batches since its grinder's last standing clean-down, and just the species, lots and allergens in them. Every grinder with such a batch has a panel.
- An entry's page gets the panel from just before it, the batch's weight, what's left, and just what it's made with and picked up. A sold tub has nothing left, and has its mark's name and time. A page of the log has at most 100 rows.
- Only a head butcher gets a trace. It has just the batches that used or followed the lot or seasoning, once each, and says which they did, what's left of each, and which tubs brought it in. Its totals add up their meat that wasn't ground again, sold or not. It names just the grinders that still hold it, and just the other lots whose code reads the same.
- A run or a clean-down is only saved if its form had the panel as it now is. One that's valid and up to date passes the checks, is saved as it was sent, and changes nothing else.
- A run or a correction is only saved if its form had each lot's details and each tub's contents as they now are. A correction changes no entry but the one that it replaces, and has no preview and no check on the panels.
- A void strikes out just the entry that was named. It's only saved if its dialog had every batch that it changes and just what each panel gains and loses, and didn't call a dirty grinder Clean.
- A tub can be marked as sold just when its batch stands. Marking it again keeps the first mark, and marking or unmarking changes nothing else. No void or correction changes a mark, and the run form is offered no sold tub.
- A cutter is only added under a name that doesn't read the same as anyone's.

The proofs end at the server's reply. They trust Stet's store and sign-in, and say nothing of a call that panics. The server knows what a form had only by what it sends back. For a panel, a tub or a void that's a SHA-256 fingerprint, and the proofs trust that any change gives a different one.

Some rules are checked as the server runs, and aren't proved. Every save checks that a run's lots and seasonings exist, that no lot is booked in twice, that nobody's name changes, and that no batch is retraced twice. Adding a cutter checks that the account is new, and a new release checks the rows that it starts with.

Everything else is only tested, including these:
- The whole page is only tested, with its stops, half-filled forms, recipe ticks and downloads. So is keeping the run form's stops, caution and Save run in sight at 1280 by 800.
- Tests cover the names, times, flags, links and order of what's shown, a panel's weights and last clean-down, a trace's voided runs, the log's search, the tubs on offer, the preview that a void's dialog is sent, and which names read the same.
- Tests show that a good void, correction, trace or name is accepted, that no form is stopped for nothing, apart from the bug below, and that visitors see nothing.
- Tests show that no save's request grows with the log, and that a call's work grows no faster than the runs behind it.

Panels, traces and retraces are also compared with a plain model on random logs. Other tests have people acting at once, lost replies and crashes.

## Limits

- Log each run as it happens. A forgotten one is logged as happening now, so its lots' traces miss the batches that were logged in between. If a clean-down came in between, the run is also missing from the traces of whatever it really followed.
- There's no email. A head butcher hands each cutter a code for choosing a password, and can replace it, so they could sign in as someone else. Head butchers can also demote or disable each other.
- Anyone may take a mark of sold off, and the log keeps no record of it.
- Check a correction's ticks after picking another recipe. The log doesn't say which ticks a recipe made, so the form goes by the recipe that the product names, as it reads today.
- Names and codes read the same whatever their capitals, extra spaces or invisible characters. In a lot's code or supplier, and in a search, U+2010 to U+2015 and U+2212 read as a hyphen too, though in other names they don't. Twins that an older log holds go on working.
- Other look-alikes can be booked in as a second lot, which the first one's trace won't name if the code differs. They include `HB 0412` or `HB0412` for `HB-0412`, any other dash, `O` for `0`, a Greek letter for a Latin one, and a missing accent.
- If a picked lot has just left the form's list, Save run needs another press while the lot is looked up.
- A request may use 256 MiB, and past that nothing is saved. That only matters where hundreds of runs have no clean-down between them, or are each made from the last. With 12 new lots a run, a clean-down can be voided with about 250 runs on each side, or 120 with the longest names. After 400 such runs, ask for 25 rows of the log at a time.
- A browser keeps about 5 MB of half-filled forms, which is a panel of a few thousand lots. Past that a form still saves, but starts empty after a reload.

These bugs are known, and aren't fixed:
- A void on another grinder can raise a stop that lists nothing, if it only changes the order of a panel's lots.
- A trace doesn't flag a queried lot among the other lots with its code, or in its own printout.
- A lot whose code has a zero-width space isn't found by searching for the code without it.
- Two lots with one code can't be told apart in a stop or a retrace, since the supplier is only in a tooltip.
- A colleague's delivery closes the dialog that edits a lot, unsaved, if it pushes that lot onto the next page.
- Signing in refuses a name with a double or non-breaking space, even if it was added that way, or with a curly apostrophe for a straight one.
- A half-filled run isn't put back after a reload if one of its tubs has a lot that's also on the grinder's panel. The page lists what was typed, to enter again.

## Putting it online

Stet's pages are experimental. Run `stet release --verify --target x86_64-linux-gnu` and then `stet deploy docker`, which adds a Dockerfile and out/backup. If you've changed a saved type, run `stet accept` first. Ship everything in out/, and give it these settings:
- HOST=0.0.0.0 serves other machines, and PORT is 8080 by default. HOSTS lists the names that people call it by, separated by commas. The server refuses any other, apart from an address or a local name such as localhost.
- STET_BEHIND_PROXY=https says that a proxy in front of it handles TLS. With no proxy, as on a shop's own network, set it to `none`. Passwords and cookies then travel unencrypted.
- DATA is the folder that it saves in, which has to be on a disk that lasts. After the first start, set DATA_THERE=1, so that it won't start empty if that disk is missing. Back it up with `out/backup --from FOLDER --to NEW_FOLDER`, and never with cp.
- ADMIN_NAME and ADMIN_PASSWORD add a head butcher, and nobody can sign in until there is one. If none can sign in, a new name adds another.

## Working on it

AGENTS.md says where things are. The page uses Stet's look, data_table, dialog, toasts, combobox and icons. It leaves MultiSelect and SelectField, since tick boxes keep each seasoning's allergens in sight, and a plain select needs no keyboard at the block. It leaves relative_time, since a hygiene record should give the time itself.
