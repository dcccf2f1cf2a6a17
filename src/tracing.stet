// What the head butcher does when a supplier queries a lot, or owns up to an allergen.
import fields
import server/backend { Tx, User }
import ./access
import ./carryover { Exposure }
import ./entry { Ingredient, Kg }
import ./history
import ./logbook { Line }
import ./lots { Lot }
import ./meaning { contact, holds_some, is_made_with, weight_of }
import ./roles { Role }
import ./seasonings { Seasoning }
import ./soundness { is_sound }
import ./spelling
import ./state { State }
import ./stock
import ./stretches { is_cleaned_at, is_within }

pub data TracedBatch { line: Line, exposure: Exposure }

pub TracedBatch is fields.Fields

pub data Tally { batches: Int, weight: Kg }

// `still_in` names the grinders that haven't been cleaned of the ingredient, and `voided` has the
// voided runs that named it, which aren't counted.
pub data Trace {
  batches: List<TracedBatch>,
  used: Tally,
  followed: Tally,
  total: Tally,
  still_in: List<Text>,
  voided: List<Line>,
}

// `namesakes` are the other lots whose code reads the same. They add nothing to the trace.
pub data LotTrace { lot: Lot, namesakes: List<Lot>, trace: Trace }

export query of_lot(user: User, db: State, id: Text) -> LotTrace {
  claim if succeeds { user.role >= Role.head_butcher.rank() }
  claim if succeeds { result.lot.id == id and result.trace.is_right(db, :lot(id)) }
  claim if succeeds { are_all_namesakes(db, id, result.namesakes) }

  access.permit(user.role, :trace)
  LotTrace {
    lot: lots.find(db, id),
    namesakes: namesakes_of(db, id),
    trace: trace_of(db, :lot(id)),
  }
}

pub data SeasoningTrace { seasoning: Seasoning, trace: Trace }

export query of_seasoning(user: User, db: State, id: Text) -> SeasoningTrace {
  claim if succeeds { user.role >= Role.head_butcher.rank() }
  claim if succeeds {
    result.seasoning.id == id and result.trace.is_right(db, :seasoning(id))
  }

  claim if succeeds {
    db.seasonings.row(id)?.allergens == result.seasoning.allergens
  }

  access.permit(user.role, :trace_seasoning)
  SeasoningTrace { seasoning: seasonings.find(db, id), trace: trace_of(db, :seasoning(id)) }
}

spec fn Trace.is_right(self, db: State, ingredient: Ingredient) -> Bool {
  (every it in @batches { it.line.is_right(db) })
    and @adds_up(db)
    and if is_sound(db) {
      are_all_that_met(db, ingredient, @batches) and are_all_that_hold(db, ingredient, @still_in)
    }
}

// Each batch that used the ingredient or followed it is there, once, and nothing else is.
spec fn are_all_that_met(db: State, ingredient: Ingredient, batches: [TracedBatch]) -> Bool {
  batches.all_distinct(it => it.line.number)
    and (every it in batches {
      it.exposure == contact(db, it.line.number, ingredient) and it.exposure is not :clear
    })
    and every number: Int {
      contact(db, number, ingredient) is :clear or any it in batches { it.line.number == number }
    }
}

spec fn Trace.adds_up(self, db: State) -> Bool {
  @total.counts(db, @batches)
    and @used.counts(db, @batches.filter(it => it.exposure is :used))
    and @followed.counts(db, @batches.filter(it => it.exposure is :followed))
}

spec fn Tally.counts(self, db: State, batches: [TracedBatch]) -> Bool {
  @batches == batches.size and @weight == batches.sum(it => weight_of(db, it.line.number))
}

spec fn are_all_that_hold(db: State, ingredient: Ingredient, names: [Text]) -> Bool {
  every name: Text {
    names.has(name) == any id: Text { is_holder(db, ingredient, id, name) }
  }
}

spec fn is_holder(db: State, ingredient: Ingredient, grinder_id: Text, name: Text) -> Bool {
  db.grinders.row(grinder_id) is some(grinder)
    and grinder.details.name == name
    and holds_some(db, grinder_id, db.next_number(), ingredient)
}

spec fn are_all_namesakes(db: State, lot_id: Text, namesakes: [Lot]) -> Bool {
  code = db.lots.row(lot_id)?.details.code else return false
  (every it in namesakes { db.lots.row(it.id)?.details == it.details }) and every id: Text {
    (any it in namesakes { it.id == id })
      == (id != lot_id
        and db.lots.row(id) is some(other)
        and spelling.key(other.details.code) == spelling.key(code))
  }
}

fn namesakes_of(db: State, lot_id: Text) -> List<Lot> {
  claim if succeeds { are_all_namesakes(db, lot_id, result) }

  code = spelling.key(lots.saved_lot(db, lot_id).details.code)
  ids = db.lots.all_with_key(it => it.code, code).keys().filter(id => id != lot_id)
  prove every id: Text {
    ids.has(id)
      == (id != lot_id
        and db.lots.row(id) is some(other)
        and spelling.key(other.details.code) == code)
  }

  found = ids.map(id => lots.find(db, id))
  prove every at in 0..found.size {
    found[at].id == ids[at] and db.lots.row(ids[at])?.details == found[at].details
  }

  found
}

pub fn trace_of(db: State, ingredient: Ingredient) -> Trace {
  claim if succeeds { result.is_right(db, ingredient) }

  batches = batches_touched_by(db, ingredient)
  voided = runs_using(db, ingredient).filter(number => db.entries.get(number)?.void is not none)
  Trace {
    batches,
    used: tally(db, batches.filter(it => it.exposure is :used)),
    followed: tally(db, batches.filter(it => it.exposure is :followed)),
    total: tally(db, batches),
    still_in: grinders_holding(db, ingredient),
    voided: voided.map(number => logbook.line_of(db, number)),
  }
}

// Returns their numbers, whether they're voided or not.
fn runs_using(db: State, ingredient: Ingredient) -> List<Int> {
  claim every number: Int {
    result.has(number)
      == (db.entries.row(number) is some(entry) and is_made_with(entry, ingredient))
  }

  match ingredient {
    :lot(id) => db.entries.all_with_key(it => it.lot, id).keys()
    :seasoning(id) => db.entries.all().keys().filter(number => {
      db.entries.get(number)?.work is some(:run(run)) and run.seasoning_ids.has(id)
    })
  }
}

// Returns them in the order that they were ground.
fn batches_touched_by(db: State, ingredient: Ingredient) -> List<TracedBatch> {
  claim if succeeds and is_sound(db) { are_all_that_met(db, ingredient, result) }
  claim if succeeds {
    every it in result { it.line.is_right(db) }
  }

  exposures = exposures_to(db, ingredient)
  numbers = exposures.keys()
    .sorted_by(number => db.entries.get(number)?.place else panic("it was just found"))
  prove numbers.all_distinct(it => it)
  prove every number: Int { numbers.has(number) == exposures.has(number) }

  batches = numbers.map(number => TracedBatch {
    line: logbook.line_of(db, number),
    exposure: exposures[number],
  })

  prove every at in 0..batches.size {
    batches[at].line.number == numbers[at] and exposures.get(numbers[at]) == batches[at].exposure
  }

  batches
}

fn exposures_to(db: State, ingredient: Ingredient) -> Map<Int, Exposure> {
  claim if is_sound(db) {
    every number: Int { result.get(number) == touch(db, number, ingredient) }
  }

  var exposures = Map<Int, Exposure>()
  grinder_ids = db.grinders.all().keys()
  for at, grinder_id in grinder_ids {
    invariant if is_sound(db) {
      every number: Int {
        exposures.get(number)
          == if db.entries.row(number) is some(entry) and grinder_ids[..at].has(entry.grinder_id) {
            touch(db, number, ingredient)
          } else {
            none
          }
      }
    }

    add_exposures(db, grinder_id, ingredient, edit exposures)
  }

  exposures
}

// What the map of exposures should have for this number.
spec fn touch(db: State, number: Int, ingredient: Ingredient) -> Exposure? {
  if contact(db, number, ingredient) is :clear { none } else { contact(db, number, ingredient) }
}

fn add_exposures(
  db: State,
  grinder_id: Text,
  ingredient: Ingredient,
  edit exposures: Map<Int, Exposure>,
) {
  claim if is_sound(db) {
    every number: Int {
      exposures.get(number)
        == if is_touched_on(db, number, grinder_id, ingredient) {
          touch(db, number, ingredient)
        } else {
          (old exposures).get(number)
        }
    }
  }

  (first, last) = reach(db, grinder_id, ingredient) else return
  found = history.between(db, grinder_id, first, last)
  steps = history.trace_steps_of(found)
  marks = carryover.follow(steps, ingredient)
  prove every at in 0..found.size {
    if is_sound(db) { marks[at] == contact(db, found[at].number, ingredient) }
  } by {
    stretches.exposure_is_contact(db, grinder_id, first, last, found, steps, at, ingredient)
  }

  for at, exposure in marks {
    invariant if is_sound(db) {
      every number: Int {
        exposures.get(number)
          == if touch(db, number, ingredient) is not none
              and any i in 0..at { found[i].number == number } {
                touch(db, number, ingredient)
              } else {
                (old exposures).get(number)
              }
      }
    }

    if exposure is not :clear { exposures[found[at].number] = exposure }
  }
}

spec fn is_touched_on(db: State, number: Int, grinder_id: Text, ingredient: Ingredient) -> Bool {
  db.entries.row(number)?.grinder_id == grinder_id and contact(db, number, ingredient) is not :clear
}

// Returns the places of the ingredient's first run on a grinder, and of the clean-down after its
// last.
fn reach(db: State, grinder_id: Text, ingredient: Ingredient) -> (Int, Int)? {
  claim every number: Int {
    if is_sound(db) and is_touched_on(db, number, grinder_id, ingredient) {
      result is some((first, last)) and is_within(db, number, grinder_id, first, last)
    }
  }

  places = places_using(db, grinder_id, ingredient)
  (try places.min(), history.next_cleaned(db, grinder_id, try places.max()))
}

fn places_using(db: State, grinder_id: Text, ingredient: Ingredient) -> List<Int> {
  claim every number: Int {
    if db.entries.row(number) is some(entry)
        and entry.grinder_id == grinder_id
        and is_made_with(entry, ingredient) {
      result.has(entry.place)
    }
  }

  runs =
    runs_using(db, ingredient).map(number => db.entries.get(number) else panic("it was just found"))
  runs.filter(run => run.grinder_id == grinder_id).map(run => run.place)
}

fn tally(db: State, batches: [TracedBatch]) -> Tally {
  claim result.counts(db, batches)

  Tally { batches: batches.size, weight: batches.sum(it => weigh(db, it.line.number)) }
}

fn weigh(db: State, number: Int) -> Kg {
  claim result == weight_of(db, number)

  some(:run(run)) = db.entries.get(number)?.work else panic("only a run is traced")
  run.weight()
}

fn grinders_holding(db: State, ingredient: Ingredient) -> List<Text> {
  claim if is_sound(db) { are_all_that_hold(db, ingredient, result) }

  var names = List<Text>()
  grinders = db.grinders.all().to_list()
  for at, (id, grinder) in grinders {
    invariant if is_sound(db) {
      every name: Text {
        names.has(name) == any i in 0..at { is_holder(db, ingredient, grinders[i].0, name) }
      }
    }

    if history.is_still_in(db, id, ingredient) { names.push(grinder.details.name) }
  }

  names
}

// A queried lot is marked on every screen, so that cutters leave it alone.
export mutation set_queried(edit db: State, edit tx: Tx, id: Text, is_queried: Bool) {
  access.permit(tx.role, :flag_lots)
  db.lots.put(id, stock.Lot { ..lots.saved_lot(db, id), is_queried })
}
