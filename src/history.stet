// Works out what's in a batch or a grinder. Nothing here is saved: it's all read afresh from the
// log.
import ./carryover { Residue, Route }
import ./entry { Entry, Run }
import ./lineage
import ./meaning { has, holds, is_in_meats, is_in_seasonings, picks_up }
import ./soundness { is_sound }
import ./state { State }
import ./tubs
import ./stretches { is_cleaned_at, is_stretch, is_within, place_of }

pub data Numbered { number: Int, entry: Entry }

pub fn residues_of(db: State, run: Run) -> List<Residue> {
  claim every residue: Residue { result.has(residue) == meaning.is_in_run(db, run, residue) }

  var residues = List<Residue>()
  for at, meat in run.meats {
    invariant every residue: Residue {
      residues.has(residue) == is_in_meats(db, run.meats[..at], residue)
    }

    lot = db.lots.get(meat.lot_id) else panic("a lot is never removed")
    residues.push(:lot(meat.lot_id))
    residues.push(:species(lot.details.species))
  }

  for at, id in run.seasoning_ids {
    invariant every residue: Residue {
      residues.has(residue)
        == (is_in_meats(db, run.meats, residue)
          or is_in_seasonings(db, run.seasoning_ids[..at], residue))
    }

    seasoning = db.seasonings.get(id) else panic("a seasoning is never removed")
    residues.append(seasoning.allergens.map(it => Residue.allergen(it)))
  }

  residues
}

fn ends_carryover(entry: Entry) -> Bool { entry.work is :clean_down and entry.void is none }

// Returns the place of the grinder's last clean-down before `place`, or 0 if it has had none.
pub fn last_cleaned(db: State, grinder_id: Text, place: Int) -> Int {
  claim result == 0 or (result < place and is_cleaned_at(db, grinder_id, result))

  for row in db.entries
      .all_by(it => it.grinder)
      .under(grinder_id)
      .before((grinder_id, place))
      .reversed() {
    if row.read(ends_carryover) { return row.value().place }
  }

  0
}

// Returns what was in the grinder just before `place`.
pub fn carried_to(db: State, grinder_id: Text, place: Int) -> Set<Residue> {
  claim if is_sound(db) {
    every residue: Residue { result.has(residue) == holds(db, grinder_id, place, residue) }
  }

  last = lineage.last_through(db, grinder_id, place) else return Set()
  gather(db, [last], :any_way)
}

// Returns what's in the tub with this number, which is nothing if no batch stands in its place.
pub fn in_tub(db: State, tub_number: Int, route: Route) -> Set<Residue> {
  number = tubs.batch_in(db, tub_number) else return Set()
  gather(db, [number], route)
}

// By tub, this is what a run is made with. Any way, it's that and all that it picked up.
pub fn residues_in(db: State, entry: Entry, route: Route) -> Set<Residue> {
  claim if is_sound(db) {
    every residue: Residue {
      result.has(residue) == has(db, entry, :residue(residue), route)
    }
  }

  :run(run) = entry.work else return Set()
  var found = gather(db, lineage.sources_of(db, entry, route), route)
  found.extend(residues_of(db, run))
  found
}

// Returns all that's in these batches, in the order that it first went through a grinder.
fn gather(db: State, batches: [Int], route: Route) -> Set<Residue> {
  var found = Set<Residue>()
  for source in lineage.walk(db, batches, :back, route) {
    if source.entry.work is :run(run) { found.extend(residues_of(db, run)) }
  }

  found
}

// Returns which of the `wanted` residues each of these batches has. It goes through their sources
// once, where calling `residues_in` for each batch would go through them again and again.
pub fn sift(
  db: State,
  batches: [Int],
  route: Route,
  wanted: Set<Residue>,
) -> Map<Int, Set<Residue>> {
  asked = Set.of(batches)
  var sifted = Map<Int, Set<Residue>>()
  for batch in lineage.walk(db, batches, :back, route) {
    var found = Set<Residue>()
    for source in lineage.sources_of(db, batch.entry, route) {
      if asked.has(source) or tubs.was_ever_taken_from(db, source) {
        found.add_all(sifted[source])
      } else {
        // Nothing else needs it, so a long stretch hands one set along.
        found = (sifted.swap_remove(source) else panic("a source comes first")).union(found)
      }
    }

    if batch.entry.work is :run(run) {
      found.extend(residues_of(db, run).filter(it => wanted.has(it)))
    }

    sifted[batch.number] = found
  }

  sifted
}

// Returns what was carried into a run, apart from what it's made with.
pub fn picked_up_by(db: State, entry: Entry) -> Set<Residue> {
  claim if is_sound(db) {
    every residue: Residue { result.has(residue) == picks_up(db, entry, residue) }
  }

  residues_in(db, entry, :any_way).difference(residues_in(db, entry, :by_tub))
}

// Returns the grinder's entries from one place to another, including both.
pub fn between(db: State, grinder_id: Text, first: Int, last: Int) -> List<Numbered> {
  claim is_stretch(db, grinder_id, first, last, result)

  numbers = numbers_between(db, grinder_id, first, last)
  found = numbers.map(number => Numbered {
    number,
    entry: db.entries.get(number) else panic("it was just found"),
  })

  prove every at in 0..found.size {
    found[at].number == numbers[at] and db.entries.row(numbers[at]) == found[at].entry
  }

  found
}

fn numbers_between(db: State, grinder_id: Text, first: Int, last: Int) -> List<Int> {
  claim every number in result { is_within(db, number, grinder_id, first, last) }
  claim every number: Int {
    if is_within(db, number, grinder_id, first, last) { result.has(number) }
  }

  claim every at in 0..result.size {
    every earlier in 0..at { place_of(db, result[earlier]) <= place_of(db, result[at]) }
  }

  db.entries.all_by(it => it.grinder).from((grinder_id, first)).through((grinder_id, last)).keys()
}
