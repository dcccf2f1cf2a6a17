// Works out what's in a batch or a grinder. Nothing here is saved: it's all read afresh from the
// log.
import ./carryover { Residue, Route }
import ./entry { Entry, Run }
import ./lineage
import ./links { batch_adds, batch_has, is_batch_number }
import ./meaning { has, holds, is_in_meats, is_in_seasonings, picks_up }
import ./soundness { is_sound }
import ./state { State }
import ./stretches { SinceCleanDown }
import ./tubs

pub fn residues_of(db: State, run: Run) -> List<Residue> {
  claim every residue: Residue { result.has(residue) == meaning.is_in_run(db, run, residue) }

  var residues = List<Residue>()
  for at, meat in run.meats {
    invariant every residue: Residue {
      residues.has(residue) == is_in_meats(db, run.meats[..at], residue)
    }

    lot = db.lots.get(meat.lot_id) else panic("a lot is never removed")
    residues.push(:lot(meat.lot_id))
    residues.push(:species(lot.details.species))
  }

  for at, id in run.seasoning_ids {
    invariant every residue: Residue {
      residues.has(residue)
        == (is_in_meats(db, run.meats, residue)
          or is_in_seasonings(db, run.seasoning_ids[..at], residue))
    }

    seasoning = db.seasonings.get(id) else panic("a seasoning is never removed")
    residues.append(seasoning.allergens.map(it => Residue.allergen(it)))
  }

  residues
}

// Returns what was in the grinder just before `place`.
pub fn carried_to(db: State, grinder_id: Text, place: Int) -> Set<Residue> {
  claim if is_sound(db) {
    every residue: Residue { result.has(residue) == holds(db, grinder_id, place, residue) }
  }

  left_by(db, stretches.since_clean_down(db, grinder_id, place))
}

// The same, for a caller that has already read the batches.
pub fn left_by(db: State, since: SinceCleanDown) -> Set<Residue> {
  spec id = since.grinder_id
  spec place = since.place
  claim if is_sound(db) and since.is_right(db) {
    every residue: Residue { result.has(residue) == holds(db, id, place, residue) }
  }

  prove every residue: Residue {
    if is_sound(db) {
      holds(db, id, place, residue) == links.was_put_in(db, id, place, :residue(residue))
    }
  } by {
    links.a_grinder_holds_what_was_put_in(db, id, place, :residue(residue))
  }

  put_into(db, since.batches, :any_way)
}

// Returns what's in the tub with this number, which is nothing if no batch stands in its place.
pub fn in_tub(db: State, tub_number: Int, route: Route) -> Set<Residue> {
  claim if is_sound(db) {
    every residue: Residue {
      result.has(residue) == links.tub_has(db, tub_number, :residue(residue), route)
    }
  }

  number = tubs.batch_in(db, tub_number) else return Set()
  gather(db, [number], route)
}

// By tub, this is what a run is made with. Any way, it's that and all that it picked up.
pub fn residues_in(db: State, entry: Entry, route: Route) -> Set<Residue> {
  claim if is_sound(db) and entry.takes_only_earlier() {
    every residue: Residue {
      result.has(residue) == has(db, entry, :residue(residue), route)
    }
  }

  if entry.work is :clean_down { return Set() }
  prove every residue: Residue {
    if is_sound(db) and entry.takes_only_earlier() {
      has(db, entry, :residue(residue), route)
        == (links.puts_in(db, entry, :residue(residue), route)
          or (route is :any_way
            and links.was_put_in(db, entry.grinder_id, entry.place, :residue(residue))))
    }
  } by {
    links.a_grinder_holds_what_was_put_in(db, entry.grinder_id, entry.place, :residue(residue))
    links.a_run_has_what_its_tubs_and_grinder_had(db, entry, :residue(residue), route)
  }

  var runs: List<Entry> = if route is :any_way {
    stretches.since_clean_down(db, entry.grinder_id, entry.place).batches
  } else {
    []
  }

  runs.push(entry)
  put_into(db, runs, route)
}

// What a run is made with, and what was carried into it apart from that.
pub data Mix { made_with: Set<Residue>, picked_up: Set<Residue> }

pub fn Mix.new(db: State, entry: Entry) -> Mix {
  claim every residue: Residue {
    if is_sound(db) and entry.takes_only_earlier() {
      result.made_with.has(residue) == meaning.is_made_with(db, entry, residue)
        and result.picked_up.has(residue) == picks_up(db, entry, residue)
    }
  }

  Mix.of(residues_in(db, entry, :by_tub), residues_in(db, entry, :any_way))
}

pub fn Mix.of(take made_with: Set<Residue>, all: Set<Residue>) -> Mix {
  picked_up = all.difference(made_with)
  Mix { made_with, picked_up }
}

// Returns what came in these runs' tubs, and then what came with their own lots and seasonings.
fn put_into(db: State, runs: [Entry], route: Route) -> Set<Residue> {
  claim every residue: Residue {
    if is_sound(db) {
      result.has(residue) == any it in runs { links.puts_in(db, it, :residue(residue), route) }
    }
  }

  sources = runs.flat_map(it => lineage.tubs_in(db, it))
  prove every number: Int {
    if is_sound(db) {
      sources.has(number)
        == (db.entries.row(number) is some(tub)
          and meaning.is_batch(tub)
          and any it in runs { it.names_tub(tub.place) })
    }
  }

  var found = gather(db, sources, route)
  add_brought(db, runs, edit found)
  found
}

// Returns all that's in these batches, in the order that it first went through a grinder.
fn gather(db: State, batches: [Int], route: Route) -> Set<Residue> {
  spec is_ready = is_sound(db) and every number in batches { is_batch_number(db, number) }
  claim every residue: Residue {
    if is_ready {
      result.has(residue)
        == any number in batches { batch_has(db, number, :residue(residue), route) }
    }
  }

  met = lineage.walk(db, batches, :back, route)
  sources = lineage.in_order(db, met)
  entries = sources.map(it => it.entry)
  prove every at in 0..entries.size { db.entries.row(sources[at].number) == entries[at] }
  var found = Set<Residue>()
  add_brought(db, entries, edit found)
  prove every residue: Residue {
    if is_ready {
      found.has(residue)
        == any number in batches { batch_has(db, number, :residue(residue), route) }
    }
  } by {
    prove found.has(residue) == any number: Int {
      met.has(number) and batch_adds(db, number, :residue(residue))
    }

    links.a_walk_back_finds_just_what_is_there(db, batches, route, met, :residue(residue))
  }

  found
}

fn add_brought(db: State, runs: [Entry], edit found: Set<Residue>) {
  claim every residue: Residue {
    found.has(residue)
      == ((old found).has(residue) or any it in runs { meaning.brings(db, it, residue) })
  }

  for at, entry in runs {
    invariant every residue: Residue {
      found.has(residue)
        == ((old found).has(residue) or any i in 0..at { meaning.brings(db, runs[i], residue) })
    }

    if entry.work is :run(run) { found.extend(residues_of(db, run)) }
  }
}
