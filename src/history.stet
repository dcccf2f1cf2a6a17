// Reads a grinder's part of the log, and turns it into the steps that carryover.stet works on.
import ./carryover { Residue, Step }
import ./entry { Entry, Run }
import ./state { State }

pub data Numbered { number: Int, entry: Entry }

pub fn residues_of(db: State, run: Run) -> List<Residue> {
  var residues = List<Residue>()
  for meat in run.meats {
    lot = db.lots.get(meat.lot_id) else panic("a lot is never removed")
    residues.push(:lot(meat.lot_id))
    residues.push(:species(lot.details.species))
  }

  for id in run.seasoning_ids {
    seasoning = db.seasonings.get(id) else panic("a seasoning is never removed")
    for allergen in seasoning.allergens { residues.push(:allergen(allergen)) }
  }

  residues
}

pub fn step_of(db: State, entry: Entry) -> Step {
  if entry.void is not none { return :voided }
  match entry.work {
    :run(run) => :run(residues_of(db, run))
    :clean_down => :clean_down
  }
}

fn ends_carryover(entry: Entry) -> Bool { entry.work is :clean_down and entry.void is none }

// Returns the grinder's last clean-down before `place`, and its entries between the two.
pub fn leading_up_to(db: State, grinder_id: Text, place: Int) -> List<Numbered> {
  var found = List<Numbered>()
  for row in db.entries
      .all_by(it => it.grinder)
      .under(grinder_id)
      .before((grinder_id, place))
      .reversed() {
    found.push(Numbered { number: row.key(), entry: row.value() })
    if ends_carryover(row.value()) { break }
  }

  found.reversed()
}

// Returns what was in the grinder just before `place`.
pub fn carried_to(db: State, grinder_id: Text, place: Int) -> Set<Residue> {
  carryover.left_after(leading_up_to(db, grinder_id, place).map(it => step_of(db, it.entry)))
}

// Returns what was carried into a run, apart from what it had in it anyway.
pub fn picked_up_by(db: State, entry: Entry) -> Set<Residue> {
  :run(run) = entry.work else return Set()
  carried_to(db, entry.grinder_id, entry.place).difference(Set.of(residues_of(db, run)))
}

// Returns the grinder's batches after `place`, up to its next clean-down.
pub fn following(db: State, grinder_id: Text, place: Int) -> List<Numbered> {
  var found = List<Numbered>()
  for row in db.entries.all_by(it => it.grinder).under(grinder_id).after((grinder_id, place)) {
    entry = row.value()
    if ends_carryover(entry) { break }
    if entry.void is none { found.push(Numbered { number: row.key(), entry }) }
  }

  found
}

// Returns the grinder's entries from one place to another, including both.
pub fn between(db: State, grinder_id: Text, first: Int, last: Int) -> List<Numbered> {
  rows = db.entries.all_by(it => it.grinder).from((grinder_id, first)).through((grinder_id, last))
  rows.map(row => Numbered { number: row.key(), entry: row.value() })
}
