// How the head butcher strikes out an entry.
import calls { Seen }
import server/backend { Tx, User }
import ./access
import ./amendments
import ./block { Pick }
import ./carryover { Residue }
import ./entry { Change, Correction, Entry, Reason, Run, Signature, Void }
import ./grinders
import ./logbook
import ./meaning { are_tubs_covered, holds, is_retraced }
import ./retrace
import ./soundness { is_sound }
import ./state { State }
import ./stretches { Numbered }
import ./tub_picks
import ./tubs
import ./void_preview { Preview }
import ./weights

part corrections

export query preview(user: User, db: State, number: Int) -> Preview {
  access.permit(user.role, :void)
  preview_of(db, number)
}

pub fn preview_of(db: State, number: Int) -> Preview {
  entry = logbook.find(db, number)
  check_none_is_taken(db, number, entry)
  unsigned = Void { signed: Signature { user_id: "", at: Moment.epoch() }, reason: "A dry run" }
  var after = copy db

  // allow(lost-edit): This is a dry run. Who voids it, when and why make no difference to it.
  strike_out(edit after, number, entry, unsigned)
  changes = retrace.changes_at(db, after, entry.place, entry.grinder_id, entry.grinder_id)
  void_preview.describe(db, after, number, changes)
}

// An entry that's already voided keeps its first void.
fn strike_out(edit db: State, number: Int, entry: Entry, void: Void) {
  if entry.void is none { db.entries.put(number, Entry { ..entry, void }) }
}

fn check_none_is_taken(db: State, number: Int, entry: Entry) {
  claim if is_sound(db) {
    succeeds == (entry.void is not none or meaning.taken_from(db, entry.place) == 0)
  }

  if entry.void is none and tubs.taken_from(db, entry.place) > 0 {
    fail calls.invalid(
      "No. {number} can't be voided while some of it is in {tubs.name_takers(db, entry.place)}."
    )
  }
}

export mutation void(edit db: State, edit tx: Tx, number: Int, seen: Seen<Text>, reason: Reason) {
  claim if succeeds { db.entries.row(number)?.void?.reason == reason }
  claim if succeeds { db.entries.differs_only_at(old db.entries, number) }
  claim if succeeds { identical(db.sold, old db.sold) }

  claim if succeeds and is_sound(old db) { is_retraced(old db, db) }
  claim if succeeds and is_sound(old db) and are_tubs_covered(old db) { are_tubs_covered(db) }

  // It changes no batch that the head butcher wasn't shown, and each panel just as they were shown.
  claim if succeeds and is_sound(old db) {
    any shown: Preview {
      shown.fingerprint == seen.value and shown.number == number and shown.is_right(old db, db)
    }
  }

  access.permit(tx.role, :void)
  entry = logbook.find(db, number)
  if entry.void is not none { fail calls.invalid("No. {number} has already been voided.") }
  check_none_is_taken(db, number, entry)

  before = copy db
  signed = Signature { user_id: tx.user_id, at: tx.now }
  strike_out(edit db, number, entry, Void { signed, reason })
  proof if is_sound(before) and are_tubs_covered(before) {
    weights.a_checked_save_keeps_tubs_covered(before, db, number)
  }

  changes = retrace.changes_at(before, db, entry.place, entry.grinder_id, entry.grinder_id)

  // A refusal undoes the void, so what's recorded is always what the head butcher saw.
  due = void_preview.describe(before, db, number, changes)
  seen.check_unchanged(
    due.fingerprint,
    "What this void does has changed. Look it over, and void it again.",
  )

  spec voided = db
  retrace.record(edit db, edit tx, number, changes)
  proof if is_sound(before) { amendments.recording_retraces(before, voided, db, changes) }
  prove every id: Text {
    every residue: Residue {
      if is_sound(before) {
        holds(voided, id, db.next_number(), residue) == holds(db, id, db.next_number(), residue)
      }
    }
  } by {
    if is_sound(before) { amendments.retraces_carry_nothing(voided, db) }
  }

  prove if is_sound(before) { due.is_right(before, db) }
}
