// What the brief's words mean, in terms of the saved rows. The claims about panels, traces and
// retraces are written in these. They use no index, and none of the code that they judge.
import ./carryover { Exposure, Residue }
import ./entry { Change, Entry, Ingredient, Kg, Meat, Retrace, Run }
import ./state { State }

pub spec fn is_batch(entry: Entry) -> Bool { entry.work is :run(_) and entry.void is none }

// A run has its lots, their species, and its seasonings' allergens.
pub spec fn is_in_run(db: State, run: Run, residue: Residue) -> Bool {
  opaque
  is_in_meats(db, run.meats, residue) or is_in_seasonings(db, run.seasoning_ids, residue)
}

pub spec fn is_in_meats(db: State, meats: [Meat], residue: Residue) -> Bool {
  any meat in meats {
    residue == :lot(meat.lot_id)
      or (db.lots.row(meat.lot_id) is some(lot) and residue == :species(lot.details.species))
  }
}

pub spec fn is_in_seasonings(db: State, ids: [Text], residue: Residue) -> Bool {
  residue is :allergen(allergen) and any id in ids {
    db.seasonings.row(id) is some(seasoning) and seasoning.allergens.has(allergen)
  }
}

pub spec fn brings(db: State, entry: Entry, residue: Residue) -> Bool {
  entry.work is :run(run) and is_in_run(db, run, residue)
}

// Only a clean-down of that same grinder counts, and only while it stands.
pub spec fn cleans(entry: Entry, grinder_id: Text) -> Bool {
  entry.work is :clean_down and entry.void is none and entry.grinder_id == grinder_id
}

pub spec fn is_cleaned_between(db: State, grinder_id: Text, from: Int, to: Int) -> Bool {
  any number: Int {
    db.entries.row(number) is some(entry) and cleans(entry, grinder_id) and from < entry.place < to
  }
}

// Whether this is an earlier batch on the grinder, with no clean-down between it and `place`.
pub spec fn carries_to(db: State, entry: Entry, grinder_id: Text, place: Int) -> Bool {
  is_batch(entry)
    and entry.grinder_id == grinder_id
    and entry.place < place
    and not is_cleaned_between(db, grinder_id, entry.place, place)
}

// Whether the grinder held a residue just before `place`.
pub spec fn holds(db: State, grinder_id: Text, place: Int, residue: Residue) -> Bool {
  any number: Int {
    db.entries.row(number) is some(entry)
      and carries_to(db, entry, grinder_id, place)
      and brings(db, entry, residue)
  }
}

pub spec fn picks_up(db: State, entry: Entry, residue: Residue) -> Bool {
  entry.work is :run(_)
    and holds(db, entry.grinder_id, entry.place, residue)
    and not brings(db, entry, residue)
}

pub spec fn is_made_with(entry: Entry, ingredient: Ingredient) -> Bool {
  match ingredient {
    :lot(id) => entry.names(id)
    :seasoning(id) => entry.work is :run(run) and run.seasoning_ids.has(id)
  }
}

// Whether the grinder held some of an ingredient just before `place`.
pub spec fn holds_some(db: State, grinder_id: Text, place: Int, ingredient: Ingredient) -> Bool {
  any number: Int {
    db.entries.row(number) is some(entry)
      and carries_to(db, entry, grinder_id, place)
      and is_made_with(entry, ingredient)
  }
}

pub proof fn a_lot_is_traced_wherever_a_panel_has_it(
  db: State,
  grinder_id: Text,
  place: Int,
  id: Text,
) {
  claim holds_some(db, grinder_id, place, :lot(id)) == holds(db, grinder_id, place, :lot(id))

  prove every entry: Entry { brings(db, entry, :lot(id)) == entry.names(id) }
}

// How the entry with this number stands to an ingredient. Anything but a batch is clear of it.
pub spec fn contact(db: State, number: Int, ingredient: Ingredient) -> Exposure {
  entry = db.entries.row(number) else return :clear
  if not is_batch(entry) { return :clear }
  if is_made_with(entry, ingredient) { return :used }
  if holds_some(db, entry.grinder_id, entry.place, ingredient) { :followed } else { :clear }
}

pub spec fn weight_of(db: State, number: Int) -> Kg {
  some(:run(run)) = db.entries.row(number)?.work else return 0
  run.meats.sum(meat => Kg(meat.weight)) + run.tubs.sum(scoop => Kg(scoop.weight))
}

// ## Retraces

// Gives a batch as the earlier log would have had it, and as the later one does. A new correction
// was on the grinder of the run that it replaces. Its ingredients are the corrected ones in both,
// so that nothing which is in the tub is ever said to be lost.
pub spec fn in_both(before: State, after: State, number: Int) -> (Entry, Entry)? {
  now = try after.entries.row(number)
  if not is_batch(now) { return none }
  if before.entries.row(number) is some(was) {
    return if was == now { (was, now) } else { none }
  }

  replaced = try before.entries.row(try now.corrects?.number)
  (Entry { ..now, grinder_id: replaced.grinder_id }, now)
}

// Whether this batch picks up something in one log that it doesn't in the other.
pub spec fn is_affected(before: State, after: State, number: Int) -> Bool {
  (was, now) = in_both(before, after, number) else return false
  any residue: Residue {
    picks_up(before, was, residue) != picks_up(after, now, residue)
  }
}

pub spec fn is_true_change(before: State, after: State, change: Change) -> Bool {
  (was, now) = in_both(before, after, change.batch) else return false
  is_affected(before, after, change.batch) and every residue: Residue {
    change.gained.has(residue)
        == (picks_up(after, now, residue) and not picks_up(before, was, residue))
      and change.lost.has(residue)
        == (picks_up(before, was, residue) and not picks_up(after, now, residue))
  }
}

// Every affected batch has a new retrace, and every new retrace says just what its batch gained and
// lost.
pub spec fn is_retraced(before: State, after: State) -> Bool {
  (every number: Int {
    if is_affected(before, after, number) {
      any id: Text {
        new_retrace(before, after, id) is some(it) and it.change.batch == number
      }
    }
  })
    and every id: Text {
      if new_retrace(before, after, id) is some(it) { is_true_change(before, after, it.change) }
    }
}

pub spec fn new_retrace(before: State, after: State, id: Text) -> Retrace? {
  if before.retraces.row(id) is none { after.retraces.row(id) } else { none }
}
