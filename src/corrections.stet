// A run that was logged wrongly still went through. If it were voided and logged again, the batches
// in between would lose its carryover, so its correction takes its place in the order instead.
//
// This is a part, so that its exports stay under /_calls/voiding, where open pages call them.
part of voiding

// A run as it was logged. One that's voided can be corrected too, which mends a mistaken void.
pub data Original { number: Int, grinder_id: Text, run: Run, is_voided: Bool }

export query original(user: User, db: State, number: Int) -> Original {
  access.permit(user.role, :correct)
  original_of(db, number)
}

pub fn original_of(db: State, number: Int) -> Original {
  entry = logbook.find(db, number)
  :run(run) = entry.work else fail calls.invalid("A clean-down can be voided, but not corrected.")
  Original { number, grinder_id: entry.grinder_id, run, is_voided: entry.void is not none }
}

// Returns the correction's number.
export mutation correct(
  edit db: State,
  edit tx: Tx,
  seen: Seen<Original>,
  run: Run,
  picks: Seen<List<Pick>>,
  grinder_id: Text,
  reason: Reason,
  // This is the form's `tubs_seen`, under the name that open pages send it by.
  // allow(unchecked-edit): There has to be a fingerprint for each tub, so this only suits none.
  fillings: Seen<List<Text>> = Seen.of([]),
) -> Int {
  claim if succeeds {
    db.entries.row(result) is some(added)
      and added.work == :run(tubs.with_tub_numbers(old db, run))
      and added.grinder_id == grinder_id
      and added.void is none
      and db.entries.row(seen.value.number) is some(replaced)
      and replaced.void is not none
      and replaced.place == added.place
  }

  claim if succeeds { block.has_the_meat_picked(db, run, picks.value) }
  claim if succeeds { identical(db.sold, old db.sold) }
  claim every other: Int {
    if succeeds and other != result and other != seen.value.number {
      db.entries.row(other) == (old db).entries.row(other)
    }
  }

  claim if succeeds and is_sound(old db) { is_retraced(old db, db) }
  claim if succeeds and is_sound(old db) and are_tubs_covered(old db) { are_tubs_covered(db) }
  claim if succeeds and is_sound(old db) {
    tub_picks.were_shown(old db, tubs.with_tub_numbers(old db, run).tubs, fillings.value)
  }

  access.permit(tx.role, :correct)
  to_save = tubs.with_tub_numbers(db, run)
  check_correction(db, seen, to_save, picks, grinder_id)
  tub_picks.check_unchanged(db, to_save.tubs, fillings)

  (number, new_number, before) = (seen.value.number, db.next_number(), copy db)
  wrong = logbook.find(db, number)
  signed = Signature { user_id: tx.user_id, at: tx.now }
  right = Entry {
    ..wrong,
    grinder_id,
    work: :run(to_save),
    signed,
    void: none,
    corrects: Correction { number, reason },
  }

  strike_out(edit db, number, wrong, Void { signed, reason })
  db.entries.insert(new_number, right)
  prove if is_sound(before) { is_sound(db) }
  proof if is_sound(before) and are_tubs_covered(before) {
    weights.a_checked_save_keeps_tubs_covered(before, db, number)
  }

  var changes = retrace.changes_at(before, db, wrong.place, wrong.grinder_id, grinder_id)
  moved = Numbered { number: new_number, entry: right }
  if retrace.change_by_moving(before, db, moved, wrong.grinder_id) is some(own) {
    changes = [own] + changes
  }

  spec corrected = db
  retrace.record(edit db, edit tx, new_number, changes)
  proof if is_sound(before) {
    amendments.recording_retraces(before, corrected, db, changes)
  }

  new_number
}

fn check_correction(
  db: State,
  seen: Seen<Original>,
  run: Run,
  picks: Seen<List<Pick>>,
  grinder_id: Text,
) {
  claim if succeeds {
    block.has_the_meat_picked(db, run, picks.value) and db.grinders.row(grinder_id) is not none
  }

  claim if succeeds { db.entries.row(seen.value.number)?.work is some(:run(_)) }
  claim if succeeds and is_sound(db) and db.entries.row(seen.value.number) is some(wrong) {
    meaning.may_take(db, run.tubs, wrong.place)
      and meaning.taken_from(db, wrong.place) <= run.weight()
      and every number: Int {
        if db.entries.row(number) is some(it) and it.void is none and it.place == wrong.place {
          number == seen.value.number
        }
      }
  }

  logged = original_of(db, seen.value.number)
  if logbook.replacement_of(db, logged.number) is some(other) {
    fail calls.invalid("No. {logged.number} has already been corrected, as No. {other}.")
  }

  seen.check_unchanged(logged, "This run has been voided since you opened it.")
  _ = grinders.find(db, grinder_id)
  place = logbook.find(db, logged.number).place
  block.check_run(db, run, picks, place)
  taken = tubs.taken_from(db, place)
  if run.weight() < taken {
    fail calls.invalid(
      "It can't weigh less than the {taken} kg that went into {tubs.name_takers(db, place)}."
    )
  }

  if logged == (Original { number: logged.number, grinder_id, run, is_voided: false }) {
    fail calls.invalid("That's the same as what was logged. Change whatever was wrong.")
  }
}
