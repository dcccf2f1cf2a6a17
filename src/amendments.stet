// Lemmas about how far a void or a correction can reach, and the words for them, for retrace.stet.
import ./carryover { Residue, Route }
import ./entry { Change, Entry }
import ./links { batch_has, is_last_through, is_next_through, is_source, is_step, tub_has }
import ./meaning {
  adds, feeds, has, holds, holds_some, is_affected, is_batch, is_true_change, new_retrace,
  Substance,
}
import ./soundness { is_sound }
import ./state { State }
import ./stretches { place_of }

// Two sound logs that have the same entries in every other place.
pub spec fn differ_only_at(before: State, after: State, place: Int) -> Bool {
  is_sound(before)
    and is_sound(after)
    and identical(before.lots, after.lots)
    and identical(before.seasonings, after.seasonings)
    and every number: Int {
      before.entries.row(number) == after.entries.row(number)
        or ((before.entries.row(number)?.place else place) == place
          and after.entries.row(number)?.place == place)
    }
}

pub spec fn differs_on(before: State, after: State, number: Int, grinder_id: Text) -> Bool {
  (was, now) = (before.entries.row(number), after.entries.row(number))
  was != now and (was?.grinder_id == grinder_id or now?.grinder_id == grinder_id)
}

proof fn runs_add_the_same(before: State, after: State, entry: Entry, substance: Substance) {
  require identical(before.lots, after.lots), identical(before.seasonings, after.seasonings)
  claim adds(before, entry, substance) == adds(after, entry, substance)

  prove every residue: Residue {
    meaning.brings(before, entry, residue) == meaning.brings(after, entry, residue)
  }
}

pub proof fn nothing_earlier_changes(
  before: State,
  after: State,
  place: Int,
  entry: Entry,
  substance: Substance,
  route: Route,
) {
  require differ_only_at(before, after, place), entry.place <= place
  decreases entry.place
  claim has(before, entry, substance, route) == has(after, entry, substance, route)

  runs_add_the_same(before, after, entry, substance)
  prove every source: Entry {
    feeds(before, source, entry, route) == feeds(after, source, entry, route)
  }

  prove every source: Entry {
    if 0 < source.place < entry.place {
      has(before, source, substance, route) == has(after, source, substance, route)
    }
  } by {
    nothing_earlier_changes(before, after, place, source, substance, route)
  }
}

pub proof fn other_grinders_hold_the_same(
  before: State,
  after: State,
  place: Int,
  grinder_id: Text,
  substance: Substance,
) {
  require differ_only_at(before, after, place)
  require every number: Int { not differs_on(before, after, number, grinder_id) }
  claim holds_some(before, grinder_id, place + 1, substance)
    == holds_some(after, grinder_id, place + 1, substance)

  prove every source: Entry {
    meaning.carries_to(before, source, grinder_id, place + 1)
      == meaning.carries_to(after, source, grinder_id, place + 1)
  }

  prove every source: Entry {
    if source.place <= place {
      has(before, source, substance, :any_way) == has(after, source, substance, :any_way)
    }
  } by {
    nothing_earlier_changes(before, after, place, source, substance, :any_way)
  }
}

// Wherever the amended place passes the substance on differently, it's to a batch in `reached`.
// Whatever one of those leads to is there too.
pub spec fn bounds_the_change(
  before: State,
  after: State,
  place: Int,
  reached: Set<Int>,
  substance: Substance,
  route: Route,
) -> Bool {
  (every number: Int {
    if after.entries.row(number) is some(batch) and not reached.has(number) {
      (if is_next_through(after, number, batch.grinder_id, place) {
        holds_some(before, batch.grinder_id, place + 1, substance)
          == holds_some(after, batch.grinder_id, place + 1, substance)
      })
        and if is_batch(batch) and batch.names_tub(place) {
          tub_has(before, place, substance, route) == tub_has(after, place, substance, route)
        }
    }
  })
    and every from: Int {
      every to: Int {
        if reached.has(from) and is_step(after, from, to, :onward, :any_way) { reached.has(to) }
      }
    }
}

proof fn an_idle_grinder_holds_the_same(
  db: State,
  grinder_id: Text,
  from: Int,
  to: Int,
  substance: Substance,
) {
  require from < to, links.is_idle_between(db, grinder_id, from, to)
  claim holds_some(db, grinder_id, to, substance) == holds_some(db, grinder_id, from + 1, substance)

  prove every number: Int {
    if db.entries.row(number) is some(it) {
      meaning.carries_to(db, it, grinder_id, to) == meaning.carries_to(db, it, grinder_id, from + 1)
    }
  }
}

pub proof fn nothing_else_changes(
  before: State,
  after: State,
  place: Int,
  reached: Set<Int>,
  substance: Substance,
  route: Route,
  number: Int,
) {
  require differ_only_at(before, after, place)
  require bounds_the_change(before, after, place, reached, substance, route)
  require not reached.has(number), before.entries.row(number) == after.entries.row(number)
  decreases place_of(after, number)
  claim batch_has(before, number, substance, route) == batch_has(after, number, substance, route)

  if after.entries.row(number) is some(batch) and is_batch(batch) {
    if batch.place <= place {
      nothing_earlier_changes(before, after, place, batch, substance, route)
    } else {
      prove every source: Int {
        if is_source(after, source, batch, route) and place_of(after, source) != place {
          batch_has(before, source, substance, route) == batch_has(after, source, substance, route)
        }
      } by {
        prove is_step(after, source, number, :onward, :any_way)
        nothing_else_changes(before, after, place, reached, substance, route, source)
      }

      prove every tub_number: Int {
        if batch.names_tub(tub_number) {
          tub_has(before, tub_number, substance, route)
            == tub_has(after, tub_number, substance, route)
        }
      }

      spec id = batch.grinder_id
      if route is :any_way {
        if is_next_through(after, number, id, place) {
          an_idle_grinder_holds_the_same(before, id, place, batch.place, substance)
          an_idle_grinder_holds_the_same(after, id, place, batch.place, substance)
        } else {
          prove every source: Int {
            is_last_through(before, source, id, batch.place)
                == is_last_through(after, source, id, batch.place)
              and if is_last_through(after, source, id, batch.place) {
                place_of(after, source) > place
              }
          }

          links.a_grinder_holds_what_its_last_batch_had(before, id, batch.place, substance)
          links.a_grinder_holds_what_its_last_batch_had(after, id, batch.place, substance)
        }

        prove holds_some(before, id, batch.place, substance)
          == holds_some(after, id, batch.place, substance)
      }

      runs_add_the_same(before, after, batch, substance)
      links.a_run_has_what_its_tubs_and_grinder_had(before, batch, substance, route)
      links.a_run_has_what_its_tubs_and_grinder_had(after, batch, substance, route)
    }
  }
}

pub proof fn a_walk_onward_stays_later(
  db: State,
  starts: [Int],
  met: Set<Int>,
  place: Int,
  number: Int,
) {
  require is_sound(db), links.is_walk(db, starts, :onward, :any_way, met), met.has(number)
  require every start in starts { place_of(db, start) > place }
  decreases place_of(db, number)
  claim place_of(db, number) > place

  prove every from: Int {
    if met.has(from) and is_step(db, from, number, :onward, :any_way) { place_of(db, from) > place }
  } by {
    a_walk_onward_stays_later(db, starts, met, place, from)
  }
}

// Saving retraces alters nothing that's in any batch or grinder.
pub proof fn retraces_carry_nothing(before: State, after: State) {
  require is_sound(before), identical(after, State { ..before, retraces: after.retraces })
  claim every entry: Entry {
    every substance: Substance {
      every route: Route {
        has(before, entry, substance, route) == has(after, entry, substance, route)
      }
    }
  } by {
    nothing_earlier_changes(before, after, entry.place, entry, substance, route)
  }
}

// ## What retrace.stet finds and records

pub spec fn is_the_change(before: State, after: State, number: Int, found: Change?) -> Bool {
  match found {
    some(change) => change.batch == number and is_true_change(before, after, change)
    none => not is_affected(before, after, number)
  }
}

pub spec fn are_the_changes(before: State, after: State, changes: [Change]) -> Bool {
  (every change in changes { is_true_change(before, after, change) }) and every number: Int {
    if is_affected(before, after, number) {
      any change in changes { change.batch == number }
    }
  }
}

pub spec fn is_passed_on_alike(
  before: State,
  after: State,
  place: Int,
  was_on: Text,
  is_on: Text,
  residue: Residue,
) -> Bool {
  holds(before, was_on, place + 1, residue) == holds(after, was_on, place + 1, residue)
    and holds(before, is_on, place + 1, residue) == holds(after, is_on, place + 1, residue)
    and every number: Int {
      every route: Route {
        if after.entries.row(number) is some(it) and meaning.is_batch(it) and it.names_tub(place) {
          links.tub_has(before, place, :residue(residue), route)
            == links.tub_has(after, place, :residue(residue), route)
        }
      }
    }
}

// It's the same batch in both logs, and has the same in it, but for the `suspects`.
pub spec fn can_only_differ_in(
  before: State,
  after: State,
  number: Int,
  suspects: Set<Residue>,
) -> Bool {
  links.is_batch_number(after, number)
    and before.entries.row(number) == after.entries.row(number)
    and every residue: Residue {
      every route: Route {
        suspects.has(residue)
          or batch_has(before, number, :residue(residue), route)
            == batch_has(after, number, :residue(residue), route)
      }
    }
}

pub proof fn only_these_change(
  before: State,
  after: State,
  place: Int,
  was_on: Text,
  is_on: Text,
  starts: [Int],
  reached: Set<Int>,
  suspects: Set<Residue>,
) {
  require differ_only_at(before, after, place)
  require every number: Int {
    every id: Text {
      if differs_on(before, after, number, id) { id == was_on or id == is_on }
    }
  }

  require every number: Int {
    starts.has(number)
      == (links.is_follower(after, number, was_on, place, :any_way)
        or links.is_follower(after, number, is_on, place, :any_way))
  }

  require links.is_walk(after, starts, :onward, :any_way, reached)
  require every residue: Residue {
    suspects.has(residue) or is_passed_on_alike(before, after, place, was_on, is_on, residue)
  }

  claim every number: Int {
    if reached.has(number) { can_only_differ_in(before, after, number, suspects) }
  }

  claim every number: Int {
    if before.entries.row(number) is not none and is_affected(before, after, number) {
      reached.has(number)
    }
  }

  prove every id: Text {
    every residue: Residue {
      if id != was_on and id != is_on {
        holds(before, id, place + 1, residue) == holds(after, id, place + 1, residue)
      }
    }
  } by {
    other_grinders_hold_the_same(before, after, place, id, :residue(residue))
  }

  prove every number: Int {
    if reached.has(number) { before.entries.row(number) == after.entries.row(number) }
  } by {
    a_walk_onward_stays_later(after, starts, reached, place, number)
  }

  prove every number: Int {
    every residue: Residue {
      every route: Route {
        if before.entries.row(number) == after.entries.row(number)
            and not (reached.has(number) and suspects.has(residue)) {
          batch_has(before, number, :residue(residue), route)
            == batch_has(after, number, :residue(residue), route)
        }
      }
    }
  } by {
    if suspects.has(residue) {
      nothing_else_changes(before, after, place, reached, :residue(residue), route, number)
    } else {
      nothing_else_changes(before, after, place, Set(), :residue(residue), route, number)
    }
  }
}

// All that's different is that each of these changes has been added as a retrace.
pub spec fn only_records(before: State, after: State, changes: [Change]) -> Bool {
  identical(after, State { ..before, retraces: after.retraces })
    and (every id: Text {
      if new_retrace(before, after, id) is some(it) { changes.has(it.change) }
    })
    and every change in changes {
      any id: Text {
        new_retrace(before, after, id) is some(it) and it.change == change
      }
    }
}

// Recording the changes alters nothing that any batch picks up, so they're still the right ones.
pub proof fn recording_retraces(before: State, amended: State, after: State, changes: [Change]) {
  require are_the_changes(before, amended, changes), only_records(amended, after, changes)
  require identical(before.retraces, amended.retraces), is_sound(amended)
  claim are_the_changes(before, after, changes), meaning.is_retraced(before, after)

  retraces_carry_nothing(amended, after)
  prove every number: Int {
    is_affected(before, amended, number) == is_affected(before, after, number)
  }

  prove are_the_changes(before, after, changes)
}
