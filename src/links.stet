// Ties the walks in lineage.stet to the rule in meaning.stet. The rule has every earlier batch on a
// grinder feed a run, but a walk only steps to the last of them, which has all that the others had.
import ./carryover { Route }
import ./entry { Entry }
import ./lineage { Direction }
import ./meaning { adds, has, holds_some, is_batch, is_tub_in, Substance }
import ./soundness { is_sound }
import ./state { State }
import ./stretches

pub spec fn is_batch_number(db: State, number: Int) -> Bool {
  db.entries.row(number) is some(entry) and is_batch(entry)
}

// Whether the entry with this number is a batch that has the substance.
pub spec fn batch_has(db: State, number: Int, substance: Substance, route: Route) -> Bool {
  db.entries.row(number) is some(entry) and is_batch(entry) and has(db, entry, substance, route)
}

pub spec fn tub_has(db: State, tub_number: Int, substance: Substance, route: Route) -> Bool {
  any number: Int {
    meaning.is_batch_at(db, number, tub_number) and batch_has(db, number, substance, route)
  }
}

pub spec fn batch_adds(db: State, number: Int, substance: Substance) -> Bool {
  db.entries.row(number) is some(entry) and is_batch(entry) and adds(db, entry, substance)
}

pub spec fn is_idle_between(db: State, grinder_id: Text, from: Int, to: Int) -> Bool {
  every number: Int {
    if db.entries.row(number) is some(it) and it.void is none and it.grinder_id == grinder_id {
      not (from < it.place < to)
    }
  }
}

pub spec fn is_last_through(db: State, number: Int, grinder_id: Text, place: Int) -> Bool {
  db.entries.row(number) is some(it)
    and is_batch(it)
    and it.grinder_id == grinder_id
    and it.place < place
    and is_idle_between(db, grinder_id, it.place, place)
}

pub spec fn is_next_through(db: State, number: Int, grinder_id: Text, place: Int) -> Bool {
  db.entries.row(number) is some(it)
    and is_batch(it)
    and it.grinder_id == grinder_id
    and place < it.place
    and is_idle_between(db, grinder_id, place, it.place)
}

// Whether the batch with this number leads straight to an entry.
pub spec fn is_source(db: State, number: Int, entry: Entry, route: Route) -> Bool {
  (db.entries.row(number) is some(source) and is_tub_in(source, entry))
    or (route is :any_way and is_last_through(db, number, entry.grinder_id, entry.place))
}

// Whether a batch in this place would lead straight to the one with this number.
pub spec fn is_follower(
  db: State,
  number: Int,
  grinder_id: Text,
  place: Int,
  route: Route,
) -> Bool {
  (db.entries.row(number) is some(it) and is_batch(it) and it.names_tub(place) and place < it.place)
    or (route is :any_way and is_next_through(db, number, grinder_id, place))
}

pub spec fn is_step(db: State, from: Int, to: Int, direction: Direction, route: Route) -> Bool {
  entry = db.entries.row(from) else return false
  match direction {
    :back => is_source(db, to, entry, route)
    :onward => is_follower(db, to, entry.grinder_id, entry.place, route)
  }
}

// `met` has the starts, and whatever is a step from one that it has, and nothing else.
pub spec fn is_walk(
  db: State,
  starts: [Int],
  direction: Direction,
  route: Route,
  met: Set<Int>,
) -> Bool {
  is_under_way(db, starts, direction, route, met, [])
}

// The same, except that no step has been taken yet from those that are `waiting`.
pub spec fn is_under_way(
  db: State,
  starts: [Int],
  direction: Direction,
  route: Route,
  met: Set<Int>,
  waiting: [Int],
) -> Bool {
  (every number in starts { met.has(number) })
    and (every number in waiting { met.has(number) })
    and (every number: Int {
      if met.has(number) { is_batch_number(db, number) }
    })
    and (every from: Int {
      every to: Int {
        if met.has(from) and is_step(db, from, to, direction, route) {
          met.has(to) or waiting.has(from)
        }
      }
    })
    and every to: Int {
      if met.has(to) {
        starts.has(to)
          or any from: Int { met.has(from) and is_step(db, from, to, direction, route) }
      }
    }
}

pub proof fn a_grinder_holds_what_its_last_batch_had(
  db: State,
  grinder_id: Text,
  place: Int,
  substance: Substance,
) {
  require is_sound(db)
  decreases place
  claim holds_some(db, grinder_id, place, substance) == any number: Int {
    is_last_through(db, number, grinder_id, place) and batch_has(db, number, substance, :any_way)
  }

  if place > 1 {
    a_grinder_holds_what_its_last_batch_had(db, grinder_id, place - 1, substance)
  }
}

pub proof fn a_run_has_what_its_sources_had(
  db: State,
  entry: Entry,
  substance: Substance,
  route: Route,
) {
  require is_sound(db), entry.work is :run(_)
  claim has(db, entry, substance, route)
    == (adds(db, entry, substance) or any number: Int {
      is_source(db, number, entry, route) and batch_has(db, number, substance, route)
    })

  a_grinder_holds_what_its_last_batch_had(db, entry.grinder_id, entry.place, substance)
}

pub proof fn a_run_has_what_its_tubs_and_grinder_had(
  db: State,
  entry: Entry,
  substance: Substance,
  route: Route,
) {
  require is_sound(db), entry.work is :run(_), entry.takes_only_earlier()
  claim has(db, entry, substance, route)
    == (puts_in(db, entry, substance, route)
      or (route is :any_way and holds_some(db, entry.grinder_id, entry.place, substance)))
}

// Whether it comes with a run's own lots and seasonings, or in its tubs.
pub spec fn puts_in(db: State, entry: Entry, substance: Substance, route: Route) -> Bool {
  adds(db, entry, substance) or any tub_number: Int {
    entry.names_tub(tub_number) and tub_has(db, tub_number, substance, route)
  }
}

pub spec fn was_put_in(db: State, grinder_id: Text, place: Int, substance: Substance) -> Bool {
  any number: Int {
    db.entries.row(number) is some(entry)
      and meaning.carries_to(db, entry, grinder_id, place)
      and puts_in(db, entry, substance, :any_way)
  }
}

pub proof fn a_grinder_holds_what_was_put_in(
  db: State,
  grinder_id: Text,
  place: Int,
  substance: Substance,
) {
  require is_sound(db)
  decreases place
  claim holds_some(db, grinder_id, place, substance) == was_put_in(db, grinder_id, place, substance)

  prove every number: Int {
    if db.entries.row(number) is some(entry) and meaning.carries_to(db, entry, grinder_id, place) {
      has(db, entry, substance, :any_way)
        == (puts_in(db, entry, substance, :any_way)
          or was_put_in(db, grinder_id, entry.place, substance))
    }
  } by {
    if db.entries.row(number) is some(entry) {
      a_run_has_what_its_tubs_and_grinder_had(db, entry, substance, :any_way)
      a_grinder_holds_what_was_put_in(db, grinder_id, entry.place, substance)
    }
  }
}

// ## Walking back

pub proof fn a_walk_back_finds_just_what_is_there(
  db: State,
  starts: [Int],
  route: Route,
  met: Set<Int>,
  substance: Substance,
) {
  require is_sound(db), is_walk(db, starts, :back, route, met)
  claim (any number in starts { batch_has(db, number, substance, route) })
    == any number: Int { met.has(number) and batch_adds(db, number, substance) }

  prove every number: Int {
    if met.has(number) and batch_has(db, number, substance, route) {
      (any origin: Int { met.has(origin) and batch_adds(db, origin, substance) })
        and any start in starts { batch_has(db, start, substance, route) }
    }
  } by {
    it_was_added_somewhere(db, starts, route, met, substance, number)
    it_reaches_a_start(db, starts, route, met, substance, number)
  }
}

proof fn it_was_added_somewhere(
  db: State,
  starts: [Int],
  route: Route,
  met: Set<Int>,
  substance: Substance,
  number: Int,
) {
  require is_sound(db), is_walk(db, starts, :back, route, met)
  require met.has(number), batch_has(db, number, substance, route)
  decreases stretches.place_of(db, number)
  claim any origin: Int { met.has(origin) and batch_adds(db, origin, substance) }

  if db.entries.row(number) is some(entry) {
    a_run_has_what_its_sources_had(db, entry, substance, route)
    prove every source: Int {
      if is_source(db, source, entry, route) and batch_has(db, source, substance, route) {
        any origin: Int { met.has(origin) and batch_adds(db, origin, substance) }
      }
    } by {
      prove is_step(db, number, source, :back, route)
      it_was_added_somewhere(db, starts, route, met, substance, source)
    }
  }
}

proof fn it_reaches_a_start(
  db: State,
  starts: [Int],
  route: Route,
  met: Set<Int>,
  substance: Substance,
  number: Int,
) {
  require is_sound(db), is_walk(db, starts, :back, route, met)
  require met.has(number), batch_has(db, number, substance, route)
  decreases db.entries.size() - stretches.place_of(db, number)
  claim any start in starts { batch_has(db, start, substance, route) }

  prove every later: Int {
    if met.has(later) and is_step(db, later, number, :back, route) {
      any start in starts { batch_has(db, start, substance, route) }
    }
  } by {
    if db.entries.row(later) is some(entry) {
      a_run_has_what_its_sources_had(db, entry, substance, route)
    }

    it_reaches_a_start(db, starts, route, met, substance, later)
  }
}

// ## Walking onward

// A walk from the batches that add a substance meets just those that have it.
pub proof fn a_walk_onward_meets_just_those_that_have_it(
  db: State,
  starts: [Int],
  route: Route,
  met: Set<Int>,
  substance: Substance,
  number: Int,
) {
  require is_sound(db), is_walk(db, starts, :onward, route, met)
  require every start: Int { starts.has(start) == batch_adds(db, start, substance) }
  decreases stretches.place_of(db, number)
  claim met.has(number) == batch_has(db, number, substance, route)

  if db.entries.row(number) is some(entry) and is_batch(entry) {
    a_run_has_what_its_sources_had(db, entry, substance, route)
    prove every source: Int {
      is_source(db, source, entry, route)
        == (is_batch_number(db, source) and is_step(db, source, number, :onward, route))
    }

    prove every source: Int {
      if is_source(db, source, entry, route) {
        met.has(source) == batch_has(db, source, substance, route)
      }
    } by {
      a_walk_onward_meets_just_those_that_have_it(db, starts, route, met, substance, source)
    }
  }
}
