// How the head butcher strikes out an entry, or replaces a run that was logged wrongly.
import calls { Seen }
import server/backend { Tx, User }
import ./access
import ./block
import ./entry { Change, Correction, Entry, Reason, Retrace, Run, Signature, Void }
import ./grinders
import ./logbook
import ./retrace { ChangedBatch }
import ./state { State }

// What voiding an entry would do. The page sends it back, so nobody voids on an outdated list.
pub data Preview { number: Int, batches: List<ChangedBatch> }

export query preview(user: User, db: State, number: Int) -> Preview {
  access.permit(user.role, :void)
  preview_of(db, number)
}

pub fn preview_of(db: State, number: Int) -> Preview {
  Preview { number, batches: changes_if_voided(db, number).map(it => retrace.describe(db, it)) }
}

fn changes_if_voided(db: State, number: Int) -> List<Change> {
  var without_it = copy db

  // allow(lost-edit): This is a dry run.
  without_it.entries.remove(number)
  retrace.changes_after(logbook.find(db, number), db, without_it)
}

export mutation void(edit db: State, edit tx: Tx, seen: Seen<Preview>, reason: Reason) {
  access.permit(tx.role, :void)
  number = seen.value.number
  entry = logbook.find(db, number)
  if entry.void is not none { fail calls.invalid("No. {number} has already been voided.") }
  seen.check_unchanged(
    preview_of(db, number),
    "This now affects other batches. Look them over, and void it again.",
  )

  changes = changes_if_voided(db, number)
  signed = Signature { user_id: tx.user_id, at: tx.now }
  db.entries.put(number, Entry { ..entry, void: Void { signed, reason } })
  record(edit db, edit tx, number, changes)
}

fn record(edit db: State, edit tx: Tx, cause: Int, changes: [Change]) {
  for change in changes {
    db.retraces.insert(tx.new_id(), Retrace { cause, at: tx.now, change })
  }
}

// ## Corrections
// A run that was logged wrongly still went through. If it were voided and logged again, the batches
// in between would lose its carryover, so its correction takes its place in the order instead.

// A run as it was logged. One that's voided can be corrected too, which mends a mistaken void.
pub data Original { number: Int, grinder_id: Text, run: Run, is_voided: Bool }

export query original(user: User, db: State, number: Int) -> Original {
  access.permit(user.role, :correct)
  original_of(db, number)
}

pub fn original_of(db: State, number: Int) -> Original {
  entry = logbook.find(db, number)
  :run(run) = entry.work else fail calls.invalid("A clean-down can be voided, but not corrected.")
  Original { number, grinder_id: entry.grinder_id, run, is_voided: entry.void is not none }
}

// Returns the correction's number.
export mutation correct(
  edit db: State,
  edit tx: Tx,
  seen: Seen<Original>,
  run: Run,
  grinder_id: Text,
  reason: Reason,
) -> Int {
  access.permit(tx.role, :correct)
  check_correction(db, seen, run, grinder_id)

  (number, new_number, before) = (seen.value.number, db.next_number(), copy db)
  wrong = logbook.find(db, number)
  signed = Signature { user_id: tx.user_id, at: tx.now }
  right = Entry {
    ..wrong,
    grinder_id,
    work: :run(run),
    signed,
    void: none,
    corrects: Correction { number, reason },
  }

  if wrong.void is none {
    db.entries.put(number, Entry { ..wrong, void: Void { signed, reason } })
  }

  db.entries.insert(new_number, right)

  record(edit db, edit tx, new_number, retrace.changes_after(wrong, before, db))
  if right.grinder_id != wrong.grinder_id {
    record(edit db, edit tx, new_number, retrace.changes_after(right, before, db))
  }

  new_number
}

fn check_correction(db: State, seen: Seen<Original>, run: Run, grinder_id: Text) {
  logged = original_of(db, seen.value.number)
  if logbook.replacement_of(db, logged.number) is some(other) {
    fail calls.invalid("No. {logged.number} has already been corrected, as No. {other}.")
  }

  seen.check_unchanged(logged, "This run has been voided since you opened it.")
  _ = grinders.find(db, grinder_id)
  block.check_run(db, run)
  if logged == (Original { number: logged.number, grinder_id, run, is_voided: false }) {
    fail calls.invalid("That's the same as what was logged. Change whatever was wrong.")
  }
}
