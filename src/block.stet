// What a cutter logs at the block. Each mutation returns the new entry's number.
import calls { Seen }
import server/backend { Tx }
import ./entry { Entry, max_meats, Note, Run, Signature, Work }
import ./grinders
import ./panels { Carryover }
import ./seasonings
import ./state { State }

pub type CleaningStep = strip | wash | sanitise | inspect

export mutation log_run(
  edit db: State,
  edit tx: Tx,
  seen: Seen<Carryover>,
  run: Run,
  note: Note,
) -> Int {
  grinder = grinders.find(db, seen.value.grinder_id)
  if grinder.is_retired {
    fail calls.invalid(
      "{grinder.details.name} has been retired. Ask the head butcher to bring it back."
    )
  }

  check_run(db, run)
  append(edit db, tx, seen, :run(run), note)
}

export mutation log_clean_down(
  edit db: State,
  edit tx: Tx,
  seen: Seen<Carryover>,
  done: List<CleaningStep>,
  note: Note,
) -> Int {
  if not CleaningStep.all.all(step => done.has(step)) {
    fail calls.invalid(
      "Only a full clean-down ends the carryover. Do every step, and tick it.",
      field: "done",
    )
  }

  append(edit db, tx, seen, :clean_down, note)
}

// A clean-down is checked as a run is, or it could wipe out a run that came after the cleaning.
fn append(edit db: State, tx: Tx, seen: Seen<Carryover>, take work: Work, note: Note) -> Int {
  claim if succeeds {
    seen.value == panels.carryover_of(old db, seen.value.grinder_id)
  }

  grinder_id = grinders.find(db, seen.value.grinder_id).id
  seen.check_unchanged(
    panels.carryover_of(db, grinder_id),
    "The carryover had changed, so this wasn't saved. Look it over, and save again.",
  )

  number = db.next_number()
  signed = Signature { user_id: tx.user_id, at: tx.now }
  db.entries.insert(number, Entry { grinder_id, place: number, work, note, signed })
  number
}

// A lot that's used up or queried is accepted, since whatever has gone through has to be logged.
pub fn check_run(db: State, run: Run) {
  if not (1 <= run.meats.size <= max_meats) {
    fail calls.invalid("A run takes from 1 to {max_meats} lots of meat.")
  }

  for at, meat in run.meats {
    field = "meats[{at}].lot_id"
    if not db.lots.has(meat.lot_id) { fail calls.invalid("Choose a lot.", field: field) }
    if run.meats[..at].any(it => it.lot_id == meat.lot_id) {
      fail calls.invalid("That lot is listed twice. Add its weights together.", field: field)
    }
  }

  seasonings.check_ids(db, run.seasoning_ids)
}
