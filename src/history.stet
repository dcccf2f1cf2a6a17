// Reads a grinder's part of the log, and turns it into the steps that carryover.stet works on.
import ./carryover { is_carried_to, Residue, Step }
import ./entry { Entry, Run }
import ./meaning { holds, is_in_meats, is_in_seasonings, picks_up }
import ./soundness { is_sound }
import ./state { State }
import ./stretches { are_steps_for, is_cleaned_at, is_step_for, is_stretch, is_within, place_of }

pub data Numbered { number: Int, entry: Entry }

pub fn residues_of(db: State, run: Run) -> List<Residue> {
  claim every residue: Residue { result.has(residue) == meaning.is_in_run(db, run, residue) }

  var residues = List<Residue>()
  for at, meat in run.meats {
    invariant every residue: Residue {
      residues.has(residue) == is_in_meats(db, run.meats[..at], residue)
    }

    lot = db.lots.get(meat.lot_id) else panic("a lot is never removed")
    residues.push(:lot(meat.lot_id))
    residues.push(:species(lot.details.species))
  }

  for at, id in run.seasoning_ids {
    invariant every residue: Residue {
      residues.has(residue)
        == (is_in_meats(db, run.meats, residue)
          or is_in_seasonings(db, run.seasoning_ids[..at], residue))
    }

    seasoning = db.seasonings.get(id) else panic("a seasoning is never removed")
    residues.append(seasoning.allergens.map(it => Residue.allergen(it)))
  }

  residues
}

pub fn step_of(db: State, entry: Entry) -> Step<Residue> {
  claim is_step_for(db, entry, result)

  if entry.void is not none { return :voided }
  match entry.work {
    :run(run) => :run(residues_of(db, run))
    :clean_down => :clean_down
  }
}

fn ends_carryover(entry: Entry) -> Bool { entry.work is :clean_down and entry.void is none }

// Returns the place of the grinder's last clean-down before `place`, or 0 if it has had none.
pub fn last_cleaned(db: State, grinder_id: Text, place: Int) -> Int {
  claim result == 0 or (result < place and is_cleaned_at(db, grinder_id, result))

  for row in db.entries
      .all_by(it => it.grinder)
      .under(grinder_id)
      .before((grinder_id, place))
      .reversed() {
    if row.read(ends_carryover) { return row.value().place }
  }

  0
}

// Returns the place of the grinder's first clean-down after `place`, or else the next free place.
pub fn next_cleaned(db: State, grinder_id: Text, place: Int) -> Int {
  claim result == db.next_number() or (result > place and is_cleaned_at(db, grinder_id, result))

  for row in db.entries.all_by(it => it.grinder).under(grinder_id).after((grinder_id, place)) {
    if row.read(ends_carryover) { return row.value().place }
  }

  db.next_number()
}

// Returns what was in the grinder just before `place`.
pub fn carried_to(db: State, grinder_id: Text, place: Int) -> Set<Residue> {
  claim if is_sound(db) {
    every residue: Residue { result.has(residue) == holds(db, grinder_id, place, residue) }
  }

  first = last_cleaned(db, grinder_id, place)
  found = between(db, grinder_id, first, place - 1)
  steps = steps_of(db, found)
  prove every residue: Residue {
    if is_sound(db) {
      is_carried_to(steps, steps.size, residue) == holds(db, grinder_id, place, residue)
    }
  } by {
    stretches.steps_follow_the_log(
      db,
      grinder_id,
      first,
      place - 1,
      found,
      steps,
      steps.size,
      place,
      residue,
    )
  }

  carryover.left_after(steps)
}

pub fn steps_of(db: State, found: [Numbered]) -> List<Step<Residue>> {
  claim are_steps_for(db, found, result)

  found.map(it => step_of(db, it.entry))
}

// Returns what was carried into a run, apart from what it had in it anyway.
pub fn picked_up_by(db: State, entry: Entry) -> Set<Residue> {
  claim if is_sound(db) {
    every residue: Residue { result.has(residue) == picks_up(db, entry, residue) }
  }

  :run(run) = entry.work else return Set()
  carried_to(db, entry.grinder_id, entry.place).difference(Set.of(residues_of(db, run)))
}

// Returns the grinder's entries from one place to another, including both.
pub fn between(db: State, grinder_id: Text, first: Int, last: Int) -> List<Numbered> {
  claim is_stretch(db, grinder_id, first, last, result)

  numbers = numbers_between(db, grinder_id, first, last)
  found = numbers.map(number => Numbered {
    number,
    entry: db.entries.get(number) else panic("it was just found"),
  })

  prove every at in 0..found.size {
    found[at].number == numbers[at] and db.entries.row(numbers[at]) == found[at].entry
  }

  found
}

fn numbers_between(db: State, grinder_id: Text, first: Int, last: Int) -> List<Int> {
  claim every number in result { is_within(db, number, grinder_id, first, last) }
  claim every number: Int {
    if is_within(db, number, grinder_id, first, last) { result.has(number) }
  }

  claim every at in 0..result.size {
    every earlier in 0..at { place_of(db, result[earlier]) <= place_of(db, result[at]) }
  }

  db.entries.all_by(it => it.grinder).from((grinder_id, first)).through((grinder_id, last)).keys()
}
