// What a cutter logs at the block. Each mutation takes the fingerprint of the carryover that its
// form showed, and returns the new entry's number.
import calls { Seen }
import server/backend { Tx }
import ../share/run_limits { max_rows }
import ./entry { Entry, Note, Run, Signature, Work }
import ./grinders
import ./lots
import ./panels
import ./seasonings
import ./meaning { are_tubs_covered }
import ./soundness { is_sound }
import ./state { State }
import ./stock { LotDetails }
import ./tub_picks
import ./tubs
import ./weights

pub type CleaningStep = strip | wash | sanitise | inspect

// A lot as it read when it was picked. Anyone may edit it until it's in the log.
pub data Pick { lot_id: Text, details: LotDetails }

export mutation log_run(
  edit db: State,
  edit tx: Tx,
  grinder_id: Text,
  seen: Seen<Text>,
  run: Run,
  picks: Seen<List<Pick>>,
  note: Note,
  // This is the form's `tubs_seen`, under the name that open pages send it by.
  // allow(unchecked-edit): There has to be a fingerprint for each tub, so this only suits none.
  fillings: Seen<List<Text>> = Seen.of([]),
) -> Int {
  spec given = tubs.with_tub_numbers(old db, run)
  claim if succeeds {
    is_logged_as_seen(old db, db, result, grinder_id, seen.value, :run(given), note)
  }

  claim if succeeds { has_the_meat_picked(db, run, picks.value) }
  claim if is_sound(old db) or run.tubs.is_empty() {
    succeeds
      == (is_current(old db, grinder_id, seen.value)
        and has_the_meat_picked(old db, run, picks.value)
        and (old db).grinders.row(grinder_id)?.is_retired == false
        and makes_sense(old db, given, (old db).next_number())
        and fillings.value == tub_picks.fingerprints_for(old db, given.tubs))
  }

  claim if succeeds and is_sound(old db) {
    tub_picks.were_shown(old db, given.tubs, fillings.value)
  }

  grinder = grinders.find(db, grinder_id)
  if grinder.is_retired {
    fail calls.invalid(
      "{grinder.details.name} has been retired. Ask the head butcher to bring it back."
    )
  }

  to_save = tubs.with_tub_numbers(db, run)
  check_run(db, to_save, picks, db.next_number())
  tub_picks.check_unchanged(db, to_save.tubs, fillings)
  append(edit db, tx, grinder_id, seen, :run(to_save), note)
}

export mutation log_clean_down(
  edit db: State,
  edit tx: Tx,
  grinder_id: Text,
  seen: Seen<Text>,
  done: List<CleaningStep>,
  note: Note,
) -> Int {
  claim if succeeds {
    is_logged_as_seen(old db, db, result, grinder_id, seen.value, :clean_down, note)
  }

  claim succeeds
    == (is_current(old db, grinder_id, seen.value)
      and done.has(:strip)
      and done.has(:wash)
      and done.has(:sanitise)
      and done.has(:inspect))

  if not CleaningStep.all.all(step => done.has(step)) {
    fail calls.invalid(
      "Only a full clean-down ends the carryover. Do every step, and tick it.",
      field: "done",
    )
  }

  append(edit db, tx, grinder_id, seen, :clean_down, note)
}

spec fn is_current(db: State, grinder_id: Text, seen: Text) -> Bool {
  db.grinders.row(grinder_id) is not none
    and seen == panels.carryover_of(db, grinder_id).fingerprint
}

// All that's saved is one new entry, as it was given, on the grinder whose carryover was seen.
spec fn is_logged_as_seen(
  before: State,
  after: State,
  number: Int,
  grinder_id: Text,
  seen: Text,
  work: Work,
  note: Note,
) -> Bool {
  added = after.entries.row(number) else return false
  seen == panels.carryover_of(before, added.grinder_id).fingerprint
    and added.grinder_id == grinder_id
    and added.work == work
    and added.note == note
    and added.place == before.next_number()
    and added.void is none
    and before.entries.row(number) is none
    and after.entries.differs_only_at(before.entries, number)
    and identical(after, State { ..before, entries: after.entries })
}

// A clean-down is checked as a run is, or it could wipe out a run that came after the cleaning.
fn append(
  edit db: State,
  tx: Tx,
  grinder_id: Text,
  seen: Seen<Text>,
  take work: Work,
  note: Note,
) -> Int {
  claim if succeeds { is_current(old db, grinder_id, seen.value) }
  claim if succeeds
      and is_sound(old db)
      and are_tubs_covered(old db)
      and may_go_last(old db, work) {
    are_tubs_covered(db)
  }

  _ = grinders.find(db, grinder_id)
  seen.check_unchanged(
    panels.carryover_of(db, grinder_id).fingerprint,
    "The carryover had changed, so this wasn't saved. Look it over, and save again.",
  )

  number = db.next_number()
  signed = Signature { user_id: tx.user_id, at: tx.now }
  spec (before, given) = (db, work)
  db.entries.insert(number, Entry { grinder_id, place: number, work, note, signed })
  proof if is_sound(before) and are_tubs_covered(before) and may_go_last(before, given) {
    weights.a_checked_save_keeps_tubs_covered(before, db, 0)
  }

  number
}

pub spec fn may_go_last(db: State, work: Work) -> Bool {
  if work is :run(run) { meaning.may_take(db, run.tubs, db.next_number()) }
}

// A lot that's used up or queried is accepted, since whatever has gone through has to be logged.
pub fn check_run(db: State, run: Run, picks: Seen<List<Pick>>, place: Int) {
  claim if succeeds { has_the_meat_picked(db, run, picks.value) }
  claim if succeeds and place == db.next_number() { meaning.are_unsold(db, run.tubs) }
  claim if is_sound(db) or run.tubs.is_empty() {
    succeeds == (makes_sense(db, run, place) and has_the_meat_picked(db, run, picks.value))
  }

  if not (1 <= run.meats.size + run.tubs.size <= max_rows) {
    fail calls.invalid("A run takes from 1 to {max_rows} lots or tubs of meat.")
  }

  for at, meat in run.meats {
    invariant every i in 0..at {
      every j in 0..i { run.meats[i].lot_id != run.meats[j].lot_id }
    }

    field = "meats[{at}].lot_id"
    if not db.lots.has(meat.lot_id) { fail calls.invalid("Choose a lot.", field: field) }
    if run.meats[..at].any(it => it.lot_id == meat.lot_id) {
      fail calls.invalid("That lot is listed twice. Add its weights together.", field: field)
    }
  }

  tubs.check_scoops(db, run.tubs, place)
  seasonings.check_ids(db, run.seasoning_ids)
  picks.check_unchanged(
    picks_for(db, run),
    "A lot had been edited, so this wasn't saved. Look it over, and save again.",
  )
}

pub fn picks_for(db: State, run: Run) -> List<Pick> {
  run.meats.map(it => Pick { lot_id: it.lot_id, details: lots.saved_lot(db, it.lot_id).details })
}

// Each of the run's lots has the supplier, code, species and cut that its cutter saw.
pub spec fn has_the_meat_picked(db: State, run: Run, picks: [Pick]) -> Bool {
  picks.size == run.meats.size and every at in 0..picks.size {
    picks[at].lot_id == run.meats[at].lot_id
      and db.lots.row(picks[at].lot_id)?.details == picks[at].details
  }
}

pub spec fn makes_sense(db: State, run: Run, place: Int) -> Bool {
  1 <= run.meats.size + run.tubs.size <= 12
    and run.meats.all_distinct(meat => meat.lot_id)
    and run.meats.all(meat => db.lots.row(meat.lot_id) is not none)
    and meaning.may_take(db, run.tubs, place)
    and run.seasoning_ids.all_distinct(id => id)
    and run.seasoning_ids.all(id => db.seasonings.row(id) is not none)
}
