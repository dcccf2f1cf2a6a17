// How the head butcher strikes out an entry that shouldn't be in the log.
import calls { Seen }
import server/backend { Tx, User }
import ./access
import ./entry { Change, Entry, Reason, Retrace, Signature, Void }
import ./logbook
import ./retrace { ChangedBatch }
import ./state { State }

// What voiding an entry would do. The page sends it back, so nobody voids on an outdated list.
pub data Preview { number: Int, batches: List<ChangedBatch> }

export query preview(user: User, db: State, number: Int) -> Preview {
  access.permit(user.role, :void)
  preview_of(db, number)
}

fn preview_of(db: State, number: Int) -> Preview {
  Preview { number, batches: changes_if_voided(db, number).map(it => retrace.describe(db, it)) }
}

fn changes_if_voided(db: State, number: Int) -> List<Change> {
  var without_it = copy db

  // allow(lost-edit): This is a dry run.
  without_it.entries.remove(number)
  retrace.changes_after(logbook.find(db, number), db, without_it)
}

export mutation void(edit db: State, edit tx: Tx, seen: Seen<Preview>, reason: Reason) {
  access.permit(tx.role, :void)
  number = seen.value.number
  entry = logbook.find(db, number)
  if entry.void is not none { fail calls.invalid("No. {number} has already been voided.") }
  seen.check_unchanged(
    preview_of(db, number),
    "This now affects other batches. Look them over, and void it again.",
  )

  changes = changes_if_voided(db, number)
  signed = Signature { user_id: tx.user_id, at: tx.now }
  db.entries.put(number, Entry { ..entry, void: Void { signed, reason } })
  record(edit db, edit tx, number, changes)
}

fn record(edit db: State, edit tx: Tx, cause: Int, changes: [Change]) {
  for change in changes {
    db.retraces.insert(tx.new_id(), Retrace { cause, at: tx.now, change })
  }
}
