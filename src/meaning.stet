// What the brief's words mean, in terms of the saved rows. The claims about panels, traces and
// retraces are written in these. They use no index, and none of the code that they judge.
import ./carryover { Exposure, Residue, Route }
import ./entry { Change, Entry, Ingredient, Kg, Meat, Retrace, Run, Scoop }
import ./soundness
import ./state { Entries, State }

pub spec fn is_batch(entry: Entry) -> Bool { entry.work is :run(_) and entry.void is none }

// A run brings its own lots, their species, and its seasonings' allergens.
pub spec fn is_in_run(db: State, run: Run, residue: Residue) -> Bool {
  opaque
  is_in_meats(db, run.meats, residue) or is_in_seasonings(db, run.seasoning_ids, residue)
}

pub spec fn is_in_meats(db: State, meats: [Meat], residue: Residue) -> Bool {
  any meat in meats {
    residue == :lot(meat.lot_id)
      or (db.lots.row(meat.lot_id) is some(lot) and residue == :species(lot.details.species))
  }
}

pub spec fn is_in_seasonings(db: State, ids: [Text], residue: Residue) -> Bool {
  residue is :allergen(allergen) and any id in ids {
    db.seasonings.row(id) is some(seasoning) and seasoning.allergens.has(allergen)
  }
}

pub spec fn brings(db: State, entry: Entry, residue: Residue) -> Bool {
  entry.work is :run(run) and is_in_run(db, run, residue)
}

// Only a clean-down of that same grinder counts, and only while it stands.
pub spec fn cleans(entry: Entry, grinder_id: Text) -> Bool {
  entry.work is :clean_down and entry.void is none and entry.grinder_id == grinder_id
}

pub spec fn is_cleaned_between(db: State, grinder_id: Text, from: Int, to: Int) -> Bool {
  any number: Int {
    db.entries.row(number) is some(entry) and cleans(entry, grinder_id) and from < entry.place < to
  }
}

// Whether this is an earlier batch on the grinder, with no clean-down between it and `place`.
pub spec fn carries_to(db: State, entry: Entry, grinder_id: Text, place: Int) -> Bool {
  is_batch(entry)
    and entry.grinder_id == grinder_id
    and entry.place < place
    and not is_cleaned_between(db, grinder_id, entry.place, place)
}

// Whatever can pass from one batch to another.
pub type Substance = residue(Residue) | seasoning(Text)

pub spec fn substance_of(ingredient: Ingredient) -> Substance {
  match ingredient {
    :lot(id) => :residue(:lot(id))
    :seasoning(id) => :seasoning(id)
  }
}

// Whether it came in with the run's own lots and seasonings.
pub spec fn adds(db: State, entry: Entry, substance: Substance) -> Bool {
  match substance {
    :residue(residue) => brings(db, entry, residue)
    :seasoning(id) => entry.work is :run(run) and run.seasoning_ids.has(id)
  }
}

// Whether a run took from this earlier batch's tub. No clean-down has any say in that.
pub spec fn is_tub_in(source: Entry, entry: Entry) -> Bool {
  is_batch(source)
    and source.place < entry.place
    and entry.work is :run(run)
    and run.names_tub(source.place)
}

pub spec fn feeds(db: State, source: Entry, entry: Entry, route: Route) -> Bool {
  is_tub_in(source, entry)
    or (route is :any_way and carries_to(db, source, entry.grinder_id, entry.place))
}

// A run has what it adds, and all that the batches which feed it had, to any depth.
pub spec fn has(db: State, entry: Entry, substance: Substance, route: Route) -> Bool {
  decreases entry.place

  entry.work is :run(_)
    and (adds(db, entry, substance) or any number: Int {
      db.entries.row(number) is some(source)
        and source.place > 0
        and feeds(db, source, entry, route)
        and has(db, source, substance, route)
    })
}

// Whether the grinder held some of it just before `place`.
pub spec fn holds_some(db: State, grinder_id: Text, place: Int, substance: Substance) -> Bool {
  any number: Int {
    db.entries.row(number) is some(entry)
      and carries_to(db, entry, grinder_id, place)
      and has(db, entry, substance, :any_way)
  }
}

pub spec fn holds(db: State, grinder_id: Text, place: Int, residue: Residue) -> Bool {
  holds_some(db, grinder_id, place, :residue(residue))
}

pub spec fn is_made_with(db: State, entry: Entry, residue: Residue) -> Bool {
  has(db, entry, :residue(residue), :by_tub)
}

pub spec fn picks_up(db: State, entry: Entry, residue: Residue) -> Bool {
  has(db, entry, :residue(residue), :any_way) and not is_made_with(db, entry, residue)
}

// How the entry with this number stands to an ingredient. Anything but a batch is clear of it.
pub spec fn contact(db: State, number: Int, ingredient: Ingredient) -> Exposure {
  entry = db.entries.row(number) else return :clear
  if not is_batch(entry) { return :clear }
  if has(db, entry, substance_of(ingredient), :by_tub) { return :used }
  if has(db, entry, substance_of(ingredient), :any_way) { :followed } else { :clear }
}

pub spec fn weight_of(db: State, number: Int) -> Kg {
  some(:run(run)) = db.entries.row(number)?.work else return 0
  run.meats.sum(meat => Kg(meat.weight)) + run.tubs.sum(scoop => Kg(scoop.weight))
}

// ## What's left in a tub

pub spec fn share_in(scoops: [Scoop], tub_number: Int) -> Kg {
  claim result >= 0

  scoops.sum(it => if it.tub_number == tub_number { Kg(it.weight) } else { 0 })
}

pub spec fn share_of(entries: Entries, number: Int, tub_number: Int) -> Kg {
  entry = entries.row(number) else return 0
  if entry.void is none and entry.work is :run(run) { share_in(run.tubs, tub_number) } else { 0 }
}

// What the standing runs up to No. `last` have taken from a tub.
pub spec fn taken_by(entries: Entries, last: Int, tub_number: Int) -> Kg {
  claim result >= 0

  if last < 1 { return 0 }
  taken_by(entries, last - 1, tub_number) + share_of(entries, last, tub_number)
}

pub spec fn taken_from(db: State, tub_number: Int) -> Kg {
  taken_by(db.entries, db.entries.size(), tub_number)
}

// What wasn't ground again, even if it's been sold since. A recall has to count that too.
pub spec fn left_of(db: State, number: Int) -> Kg {
  entry = db.entries.row(number) else return 0
  weight_of(db, number) - taken_from(db, entry.place)
}

pub spec fn is_sold(db: State, tub_number: Int) -> Bool { db.sold.row(tub_number) is not none }

pub spec fn is_batch_at(db: State, number: Int, place: Int) -> Bool {
  db.entries.row(number) is some(entry) and is_batch(entry) and entry.place == place
}

// Whether a run in this place may have these. Any run that it replaces gives back its share first.
// A mark of sold only bars a new run, which is one that goes last.
pub spec fn may_take(db: State, scoops: [Scoop], place: Int) -> Bool {
  scoops.all_distinct(it => it.tub_number)
    and (every scoop in scoops { is_there_for(db, scoop, place) })
    and if place == db.next_number() { are_unsold(db, scoops) }
}

pub spec fn are_unsold(db: State, scoops: [Scoop]) -> Bool {
  every scoop in scoops { not is_sold(db, scoop.tub_number) }
}

pub spec fn is_there_for(db: State, scoop: Scoop, place: Int) -> Bool {
  scoop.tub_number < place and any number: Int {
    is_batch_at(db, number, scoop.tub_number)
      and (scoop.weight <= left_of(db, number) or any replaced: Int {
        is_batch_at(db, replaced, place)
          and scoop.weight <= left_of(db, number) + share_of(db.entries, replaced, scoop.tub_number)
      })
  }
}

// ## What must never happen

// Whatever standing runs have taken from a tub came from a standing batch that weighs that much.
pub spec fn are_tubs_covered(db: State) -> Bool {
  every tub_number: Int { is_covered(db, tub_number) }
}

pub spec fn is_covered(db: State, tub_number: Int) -> Bool {
  taken_from(db, tub_number) == 0 or any number: Int {
    is_batch_at(db, number, tub_number) and taken_from(db, tub_number) <= weight_of(db, number)
  }
}

// Nothing drops off a grinder's panel unless the grinder is cleaned down.
pub proof fn only_a_clean_down_removes_anything(
  db: State,
  grinder_id: Text,
  place: Int,
  residue: Residue,
) {
  claim if holds(db, grinder_id, place, residue) and not holds(db, grinder_id, place + 1, residue) {
    is_cleaned_between(db, grinder_id, place - 1, place + 1)
  }
}

// Whatever is in a tub is in each batch that's made from it, and stays in that batch's grinder
// until it's cleaned down.
pub proof fn nothing_is_lost_from_a_tub(
  db: State,
  tub: Int,
  batch: Int,
  place: Int,
  residue: Residue,
) {
  require soundness.is_sound(db)
  claim if db.entries.row(tub) is some(source)
      and db.entries.row(batch) is some(entry)
      and is_batch(source)
      and is_batch(entry)
      and entry.names_tub(source.place)
      and (is_made_with(db, source, residue) or picks_up(db, source, residue)) {
    (is_made_with(db, entry, residue) or picks_up(db, entry, residue))
      and (place <= entry.place
        or holds(db, entry.grinder_id, place, residue)
        or is_cleaned_between(db, entry.grinder_id, entry.place, place))
  }

  if db.entries.row(tub) is some(source) {
    what_it_is_made_with_is_in_it(db, source, :residue(residue))
  }

  if db.entries.row(batch) is some(entry) {
    what_it_is_made_with_is_in_it(db, entry, :residue(residue))
  }
}

pub proof fn what_it_is_made_with_is_in_it(db: State, entry: Entry, substance: Substance) {
  decreases entry.place
  claim if has(db, entry, substance, :by_tub) { has(db, entry, substance, :any_way) }

  prove every number: Int {
    if db.entries.row(number) is some(source)
        and source.place > 0
        and is_tub_in(source, entry)
        and has(db, source, substance, :by_tub) {
      has(db, source, substance, :any_way)
    }
  } by {
    if db.entries.row(number) is some(source) {
      what_it_is_made_with_is_in_it(db, source, substance)
    }
  }
}

// A recall never misses a batch that was ground while the panel showed the lot.
pub proof fn a_trace_misses_no_batch(db: State, number: Int, lot_id: Text) {
  require soundness.is_sound(db)
  claim if db.entries.row(number) is some(entry)
      and is_batch(entry)
      and holds(db, entry.grinder_id, entry.place, :lot(lot_id)) {
    contact(db, number, :lot(lot_id)) is not :clear
  }
}

// ## Retraces

// Gives a batch as the earlier log would have had it, and as the later one does. A new correction
// was on the grinder of the run that it replaces. Its ingredients are the corrected ones in both,
// so that nothing which is in the tub is ever said to be lost.
pub spec fn in_both(before: State, after: State, number: Int) -> (Entry, Entry)? {
  now = try after.entries.row(number)
  if not is_batch(now) { return none }
  if before.entries.row(number) is some(was) {
    return if was == now { (was, now) } else { none }
  }

  replaced = try before.entries.row(try now.corrects?.number)
  (Entry { ..now, grinder_id: replaced.grinder_id }, now)
}

// Whether this batch is made with something, or picks it up, in one log and not in the other.
pub spec fn is_affected(before: State, after: State, number: Int) -> Bool {
  (was, now) = in_both(before, after, number) else return false
  any residue: Residue {
    picks_up(before, was, residue) != picks_up(after, now, residue)
      or is_made_with(before, was, residue) != is_made_with(after, now, residue)
  }
}

pub spec fn is_true_change(before: State, after: State, change: Change) -> Bool {
  (was, now) = in_both(before, after, change.batch) else return false
  is_affected(before, after, change.batch) and every residue: Residue {
    change.gained.has(residue)
        == (picks_up(after, now, residue) and not picks_up(before, was, residue))
      and change.lost.has(residue)
        == (picks_up(before, was, residue) and not picks_up(after, now, residue))
      and change.now_made_with.has(residue)
        == (is_made_with(after, now, residue) and not is_made_with(before, was, residue))
      and change.no_longer_made_with.has(residue)
        == (is_made_with(before, was, residue) and not is_made_with(after, now, residue))
  }
}

// Every affected batch has a new retrace, and every new retrace says just what its batch gained and
// lost.
pub spec fn is_retraced(before: State, after: State) -> Bool {
  (every number: Int {
    if is_affected(before, after, number) {
      any id: Text {
        new_retrace(before, after, id) is some(it) and it.change.batch == number
      }
    }
  })
    and every id: Text {
      if new_retrace(before, after, id) is some(it) { is_true_change(before, after, it.change) }
    }
}

pub spec fn new_retrace(before: State, after: State, id: Text) -> Retrace? {
  if before.retraces.row(id) is none { after.retraces.row(id) } else { none }
}
