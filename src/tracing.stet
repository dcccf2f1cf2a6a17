// What the head butcher does when a supplier queries a lot.
import fields
import server/backend { Tx, User }
import ./access
import ./carryover { Exposure }
import ./entry { Kg }
import ./history
import ./logbook { Line }
import ./lots { Lot }
import ./meaning { contact, holds, weight_of }
import ./roles { Role }
import ./soundness { is_sound }
import ./spelling
import ./state { State }
import ./stock
import ./stretches { is_cleaned_at, is_within }

pub data TracedBatch { line: Line, exposure: Exposure }

pub TracedBatch is fields.Fields

pub data Tally { batches: Int, weight: Kg }

// `still_in` names the grinders that haven't been cleaned of the lot, and `voided` has the voided
// runs that named it, which aren't counted. Nor are the batches of `namesakes`, the other lots
// whose code reads the same.
pub data Trace {
  lot: Lot,
  namesakes: List<Lot>,
  batches: List<TracedBatch>,
  used: Tally,
  followed: Tally,
  total: Tally,
  still_in: List<Text>,
  voided: List<Line>,
}

export query of_lot(user: User, db: State, id: Text) -> Trace {
  claim if succeeds { user.role >= Role.head_butcher.rank() }
  claim if succeeds and is_sound(db) { are_all_that_met(db, id, result.batches) }
  claim if succeeds {
    result.lot.id == id and every it in result.batches { it.line.is_right(db) }
  }

  claim if succeeds { result.adds_up(db) }
  claim if succeeds and is_sound(db) { are_all_that_hold(db, id, result.still_in) }
  claim if succeeds { are_all_namesakes(db, id, result.namesakes) }

  access.permit(user.role, :trace)
  trace_of(db, id)
}

// Each batch that used the lot or followed it is there, once, and nothing else is.
spec fn are_all_that_met(db: State, lot_id: Text, batches: [TracedBatch]) -> Bool {
  batches.all_distinct(it => it.line.number)
    and (every it in batches {
      it.exposure == contact(db, it.line.number, lot_id) and it.exposure is not :clear
    })
    and every number: Int {
      contact(db, number, lot_id) is :clear or any it in batches { it.line.number == number }
    }
}

spec fn Trace.adds_up(self, db: State) -> Bool {
  @total.counts(db, @batches)
    and @used.counts(db, @batches.filter(it => it.exposure is :used))
    and @followed.counts(db, @batches.filter(it => it.exposure is :followed))
}

spec fn Tally.counts(self, db: State, batches: [TracedBatch]) -> Bool {
  @batches == batches.size and @weight == batches.sum(it => weight_of(db, it.line.number))
}

spec fn are_all_that_hold(db: State, lot_id: Text, names: [Text]) -> Bool {
  every name: Text {
    names.has(name) == any id: Text { is_holder(db, lot_id, id, name) }
  }
}

spec fn is_holder(db: State, lot_id: Text, grinder_id: Text, name: Text) -> Bool {
  db.grinders.row(grinder_id) is some(grinder)
    and grinder.details.name == name
    and holds(db, grinder_id, db.next_number(), :lot(lot_id))
}

spec fn are_all_namesakes(db: State, lot_id: Text, namesakes: [Lot]) -> Bool {
  code = db.lots.row(lot_id)?.details.code else return false
  (every it in namesakes { db.lots.row(it.id)?.details == it.details }) and every id: Text {
    (any it in namesakes { it.id == id })
      == (id != lot_id
        and db.lots.row(id) is some(other)
        and spelling.key(other.details.code) == spelling.key(code))
  }
}

fn namesakes_of(db: State, lot_id: Text) -> List<Lot> {
  claim if succeeds { are_all_namesakes(db, lot_id, result) }

  code = spelling.key(lots.saved_lot(db, lot_id).details.code)
  ids = db.lots.all_with_key(it => it.code, code).keys().filter(id => id != lot_id)
  ids.map(id => lots.find(db, id))
}

pub fn trace_of(db: State, id: Text) -> Trace {
  batches = batches_touched_by(db, id)
  naming_it =
    db.entries.all_with_key(it => it.lot, id).keys().map(number => logbook.line_of(db, number))
  Trace {
    lot: lots.find(db, id),
    namesakes: namesakes_of(db, id),
    batches,
    used: tally(db, batches.filter(it => it.exposure is :used)),
    followed: tally(db, batches.filter(it => it.exposure is :followed)),
    total: tally(db, batches),
    still_in: grinders_holding(db, id),
    voided: naming_it.filter(line => line.voided is not none),
  }
}

// Returns them in the order that they were ground.
fn batches_touched_by(db: State, lot_id: Text) -> List<TracedBatch> {
  claim if succeeds and is_sound(db) { are_all_that_met(db, lot_id, result) }
  claim if succeeds {
    every it in result { it.line.is_right(db) }
  }

  exposures = exposures_to(db, lot_id)
  numbers = exposures.keys()
    .sorted_by(number => db.entries.get(number)?.place else panic("it was just found"))
  prove numbers.all_distinct(it => it)
  prove every number: Int { numbers.has(number) == exposures.has(number) }

  batches = numbers.map(number => TracedBatch {
    line: logbook.line_of(db, number),
    exposure: exposures[number],
  })

  prove every at in 0..batches.size {
    batches[at].line.number == numbers[at] and exposures.get(numbers[at]) == batches[at].exposure
  }

  batches
}

fn exposures_to(db: State, lot_id: Text) -> Map<Int, Exposure> {
  claim if is_sound(db) {
    every number: Int { result.get(number) == touch(db, number, lot_id) }
  }

  var exposures = Map<Int, Exposure>()
  grinder_ids = db.grinders.all().keys()
  for at, grinder_id in grinder_ids {
    invariant if is_sound(db) {
      every number: Int {
        exposures.get(number)
          == if db.entries.row(number) is some(entry) and grinder_ids[..at].has(entry.grinder_id) {
            touch(db, number, lot_id)
          } else {
            none
          }
      }
    }

    add_exposures(db, grinder_id, lot_id, edit exposures)
  }

  exposures
}

// What the map of exposures should have for this number.
spec fn touch(db: State, number: Int, lot_id: Text) -> Exposure? {
  if contact(db, number, lot_id) is :clear { none } else { contact(db, number, lot_id) }
}

fn add_exposures(db: State, grinder_id: Text, lot_id: Text, edit exposures: Map<Int, Exposure>) {
  claim if is_sound(db) {
    every number: Int {
      exposures.get(number)
        == if is_touched_on(db, number, grinder_id, lot_id) {
          touch(db, number, lot_id)
        } else {
          (old exposures).get(number)
        }
    }
  }

  (first, last) = reach(db, grinder_id, lot_id) else return
  found = history.between(db, grinder_id, first, last)
  steps = history.steps_of(db, found)
  marks = carryover.follow(steps, :lot(lot_id))
  prove every at in 0..found.size {
    if is_sound(db) { marks[at] == contact(db, found[at].number, lot_id) }
  } by {
    stretches.exposure_is_contact(db, grinder_id, first, last, found, steps, at, lot_id)
  }

  for at, exposure in marks {
    invariant if is_sound(db) {
      every number: Int {
        exposures.get(number)
          == if touch(db, number, lot_id) is not none
              and any i in 0..at { found[i].number == number } {
                touch(db, number, lot_id)
              } else {
                (old exposures).get(number)
              }
      }
    }

    if exposure is not :clear { exposures[found[at].number] = exposure }
  }
}

spec fn is_touched_on(db: State, number: Int, grinder_id: Text, lot_id: Text) -> Bool {
  db.entries.row(number)?.grinder_id == grinder_id and contact(db, number, lot_id) is not :clear
}

// Returns the places of the lot's first run on a grinder, and of the clean-down after its last.
fn reach(db: State, grinder_id: Text, lot_id: Text) -> (Int, Int)? {
  claim every number: Int {
    if is_sound(db) and is_touched_on(db, number, grinder_id, lot_id) {
      result is some((first, last)) and is_within(db, number, grinder_id, first, last)
    }
  }

  places = places_naming(db, grinder_id, lot_id)
  (try places.min(), history.next_cleaned(db, grinder_id, try places.max()))
}

fn places_naming(db: State, grinder_id: Text, lot_id: Text) -> List<Int> {
  claim every number: Int {
    if db.entries.row(number) is some(entry)
        and entry.grinder_id == grinder_id
        and entry.names(lot_id) {
      result.has(entry.place)
    }
  }

  runs = db.entries.all_with_key(it => it.lot, lot_id).values()
  runs.filter(run => run.grinder_id == grinder_id).map(run => run.place)
}

fn tally(db: State, batches: [TracedBatch]) -> Tally {
  claim result.counts(db, batches)

  Tally { batches: batches.size, weight: batches.sum(it => weigh(db, it.line.number)) }
}

fn weigh(db: State, number: Int) -> Kg {
  claim result == weight_of(db, number)

  some(:run(run)) = db.entries.get(number)?.work else panic("only a run is traced")
  run.weight()
}

fn grinders_holding(db: State, lot_id: Text) -> List<Text> {
  claim if is_sound(db) { are_all_that_hold(db, lot_id, result) }

  var names = List<Text>()
  grinders = db.grinders.all().to_list()
  for at, (id, grinder) in grinders {
    invariant if is_sound(db) {
      every name: Text {
        names.has(name) == any i in 0..at { is_holder(db, lot_id, grinders[i].0, name) }
      }
    }

    if history.carried_to(db, id, db.next_number()).has(:lot(lot_id)) {
      names.push(grinder.details.name)
    }
  }

  names
}

// A queried lot is marked on every screen, so that cutters leave it alone.
export mutation set_queried(edit db: State, edit tx: Tx, id: Text, is_queried: Bool) {
  access.permit(tx.role, :flag_lots)
  db.lots.put(id, stock.Lot { ..lots.saved_lot(db, id), is_queried })
}
