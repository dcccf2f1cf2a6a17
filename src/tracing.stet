// What the head butcher does when a supplier queries a lot, or owns up to an allergen.
import fields
import server/backend { Tx, User }
import ../share/spelling
import ./access
import ./carryover { Exposure, Route }
import ./entry { Entry, Ingredient, Kg }
import ./lineage
import ./links { batch_has }
import ./logbook { Line }
import ./lots { Lot }
import ./meaning { adds, contact, holds_some, left_of, substance_of }
import ./roles { Role }
import ./seasonings { Seasoning }
import ./soundness { is_sound }
import ./state { State }
import ./stock
import ./stretches { Numbered }
import ./tubs

// `brought_by` has the numbers of the batch's tubs that had any of the ingredient in them.
pub data TracedBatch { line: Line, exposure: Exposure, left: Kg, brought_by: List<Int> }

pub TracedBatch is fields.Fields

// The weight is what's left of the batches, so a kilo that was ground again counts once.
pub data Tally { batches: Int, weight: Kg }

// `still_in` names the grinders that haven't been cleaned of the ingredient, and `voided` has the
// voided runs that were made with it, which aren't counted.
pub data Trace {
  batches: List<TracedBatch>,
  used: Tally,
  followed: Tally,
  total: Tally,
  still_in: List<Text>,
  voided: List<Line>,
}

// `namesakes` are the other lots whose code reads the same. They add nothing to the trace.
pub data LotTrace { lot: Lot, namesakes: List<Lot>, trace: Trace }

export query of_lot(user: User, db: State, id: Text) -> LotTrace {
  claim if succeeds { user.role >= Role.head_butcher.rank() }
  claim if succeeds { result.lot.id == id and result.trace.is_right(db, :lot(id)) }
  claim if succeeds { are_all_namesakes(db, id, result.namesakes) }

  access.permit(user.role, :trace)
  LotTrace {
    lot: lots.find(db, id),
    namesakes: namesakes_of(db, id),
    trace: trace_of(db, :lot(id)),
  }
}

pub data SeasoningTrace { seasoning: Seasoning, trace: Trace }

export query of_seasoning(user: User, db: State, id: Text) -> SeasoningTrace {
  claim if succeeds { user.role >= Role.head_butcher.rank() }
  claim if succeeds {
    result.seasoning.id == id and result.trace.is_right(db, :seasoning(id))
  }

  claim if succeeds {
    db.seasonings.row(id)?.allergens == result.seasoning.allergens
  }

  access.permit(user.role, :trace_seasoning)
  SeasoningTrace { seasoning: seasonings.find(db, id), trace: trace_of(db, :seasoning(id)) }
}

spec fn Trace.is_right(self, db: State, ingredient: Ingredient) -> Bool {
  (every it in @batches { it.line.is_right(db) })
    and if is_sound(db) {
      @adds_up(db)
        and are_all_that_met(db, ingredient, @batches)
        and are_all_that_hold(db, ingredient, @still_in)
    }
}

// Each batch that used the ingredient or followed it is there, once, and nothing else is.
spec fn are_all_that_met(db: State, ingredient: Ingredient, batches: [TracedBatch]) -> Bool {
  batches.all_distinct(it => it.line.number)
    and (every it in batches { it.is_right(db, ingredient) })
    and every number: Int {
      contact(db, number, ingredient) is :clear or any it in batches { it.line.number == number }
    }
}

spec fn TracedBatch.is_right(self, db: State, ingredient: Ingredient) -> Bool {
  batch = db.entries.row(@line.number) else return false
  @exposure == contact(db, @line.number, ingredient)
    and @exposure is not :clear
    and @left == left_of(db, @line.number)
    and every tub_number: Int {
      @brought_by.has(tub_number) == any number: Int {
        db.entries.row(number) is some(tub)
          and tub.place == tub_number
          and meaning.is_tub_in(tub, batch)
          and contact(db, number, ingredient) is not :clear
      }
    }
}

spec fn Trace.adds_up(self, db: State) -> Bool {
  @total.counts(db, @batches)
    and @used.counts(db, @batches.filter(it => it.exposure is :used))
    and @followed.counts(db, @batches.filter(it => it.exposure is :followed))
}

spec fn Tally.counts(self, db: State, batches: [TracedBatch]) -> Bool {
  @batches == batches.size and @weight == batches.sum(it => left_of(db, it.line.number))
}

spec fn are_all_that_hold(db: State, ingredient: Ingredient, names: [Text]) -> Bool {
  every name: Text {
    names.has(name) == any id: Text { is_holder(db, ingredient, id, name) }
  }
}

spec fn is_holder(db: State, ingredient: Ingredient, grinder_id: Text, name: Text) -> Bool {
  db.grinders.row(grinder_id) is some(grinder)
    and grinder.details.name == name
    and holds_some(db, grinder_id, db.next_number(), substance_of(ingredient))
}

spec fn are_all_namesakes(db: State, lot_id: Text, namesakes: [Lot]) -> Bool {
  code = db.lots.row(lot_id)?.details.code else return false
  (every it in namesakes { db.lots.row(it.id)?.details == it.details }) and every id: Text {
    (any it in namesakes { it.id == id })
      == (id != lot_id
        and db.lots.row(id) is some(other)
        and spelling.lot_key(other.details.code) == spelling.lot_key(code))
  }
}

fn namesakes_of(db: State, lot_id: Text) -> List<Lot> {
  claim if succeeds { are_all_namesakes(db, lot_id, result) }

  code = spelling.lot_key(lots.saved_lot(db, lot_id).details.code)
  ids = db.lots.all_with_key(it => it.code, code).keys().filter(id => id != lot_id)
  prove every id: Text {
    ids.has(id)
      == (id != lot_id
        and db.lots.row(id) is some(other)
        and spelling.lot_key(other.details.code) == code)
  }

  found = ids.map(id => lots.find(db, id))
  prove every at in 0..found.size {
    found[at].id == ids[at] and db.lots.row(ids[at])?.details == found[at].details
  }

  found
}

pub fn trace_of(db: State, ingredient: Ingredient) -> Trace {
  claim if succeeds { result.is_right(db, ingredient) }

  named = runs_naming(db, ingredient)
  used = batches_with(db, ingredient, named, :by_tub)
  met = batches_with(db, ingredient, named, :any_way)
  batches = describe(db, ingredient, used, met)
  Trace {
    batches,
    used: tally(db, batches.filter(it => it.exposure is :used)),
    followed: tally(db, batches.filter(it => it.exposure is :followed)),
    total: tally(db, batches),
    still_in: grinders_holding(db, ingredient, met),
    voided: voided_runs(db, named, used),
  }
}

fn voided_runs(db: State, named: [Int], used: Set<Int>) -> List<Line> {
  regrinds = used.keys().flat_map(it => tubs.runs_from(db, tubs.tub_number_of(db, it)))
  voided =
    Set.of(named + regrinds).keys().filter(number => db.entries.get(number)?.void is not none)
  voided.sorted().map(number => logbook.line_of(db, number))
}

spec fn are_all_with(db: State, ingredient: Ingredient, route: Route, batches: Set<Int>) -> Bool {
  every number: Int {
    batches.has(number) == batch_has(db, number, substance_of(ingredient), route)
  }
}

spec fn are_all_naming(db: State, ingredient: Ingredient, named: [Int]) -> Bool {
  every number: Int {
    named.has(number)
      == (db.entries.row(number) is some(entry) and adds(db, entry, substance_of(ingredient)))
  }
}

fn batches_with(db: State, ingredient: Ingredient, named: [Int], route: Route) -> Set<Int> {
  spec is_ready = is_sound(db) and are_all_naming(db, ingredient, named)
  claim if is_ready { are_all_with(db, ingredient, route, result) }

  starts = named.filter(number => db.entries.get(number)?.void is none)
  met = lineage.walk(db, starts, :onward, route)
  prove every number: Int {
    if is_ready {
      starts.has(number) == links.batch_adds(db, number, substance_of(ingredient))
    }
  }

  prove every number: Int {
    if is_ready {
      met.has(number) == batch_has(db, number, substance_of(ingredient), route)
    }
  } by {
    links.a_walk_onward_meets_just_those_that_have_it(
      db,
      starts,
      route,
      met,
      substance_of(ingredient),
      number,
    )
  }

  met
}

// Returns the numbers of the runs that added it themselves, whether they're voided or not.
fn runs_naming(db: State, ingredient: Ingredient) -> List<Int> {
  claim are_all_naming(db, ingredient, result)

  prove every entry: Entry {
    every id: Text { meaning.brings(db, entry, :lot(id)) == entry.names(id) }
  }

  match ingredient {
    :lot(id) => db.entries.all_with_key(it => it.lot, id).keys()
    :seasoning(id) => db.entries.all().keys().filter(number => {
      db.entries.get(number)?.work is some(:run(run)) and run.seasoning_ids.has(id)
    })
  }
}

// Returns them in the order that they were ground. `ingredient` is only for the proof.
fn describe(db: State, ingredient: Ingredient, used: Set<Int>, met: Set<Int>) -> List<TracedBatch> {
  spec is_ready = is_sound(db)
    and are_all_with(db, ingredient, :by_tub, used)
    and are_all_with(db, ingredient, :any_way, met)
  claim if succeeds and is_ready { are_all_that_met(db, ingredient, result) }
  claim if succeeds {
    every it in result { it.line.is_right(db) }
  }

  prove every number: Int {
    if is_ready {
      met.has(number) == (contact(db, number, ingredient) is not :clear)
        and used.has(number) == (contact(db, number, ingredient) is :used)
    }
  } by {
    if db.entries.row(number) is some(entry) {
      meaning.what_it_is_made_with_is_in_it(db, entry, substance_of(ingredient))
    }
  }

  found = lineage.in_order(db, met)
  batches = found.map(it => row_for(db, ingredient, it, used, met))
  prove every at in 0..batches.size {
    batches[at].line.number == found[at].number
      and if is_ready { batches[at].is_right(db, ingredient) }
  }

  batches
}

fn row_for(
  db: State,
  ingredient: Ingredient,
  batch: Numbered,
  used: Set<Int>,
  met: Set<Int>,
) -> TracedBatch {
  spec is_ready = is_sound(db)
    and db.entries.row(batch.number) == batch.entry
    and met.has(batch.number)
    and every number: Int {
      met.has(number) == (contact(db, number, ingredient) is not :clear)
        and used.has(number) == (contact(db, number, ingredient) is :used)
    }

  claim if succeeds {
    result.line.number == batch.number and result.line.is_right(db)
  }

  claim if succeeds and is_ready { result.is_right(db, ingredient) }

  TracedBatch {
    line: logbook.line_of(db, batch.number),
    exposure: if used.has(batch.number) { :used } else { :followed },
    left: tubs.left_in(db, batch.entry.place),
    brought_by: tubs_among(db, batch.entry, met),
  }
}

// Returns the numbers on a run's tubs whose batches are among these.
fn tubs_among(db: State, run: Entry, batches: Set<Int>) -> List<Int> {
  claim every tub_number: Int {
    if is_sound(db) {
      result.has(tub_number)
        == (run.names_tub(tub_number) and any number: Int {
          meaning.is_batch_at(db, number, tub_number) and batches.has(number)
        })
    }
  }

  run.scoops()
    .map(it => it.tub_number)
    .filter(tub => tubs.batch_in(db, tub) is some(it) and batches.has(it))
}

fn tally(db: State, batches: [TracedBatch]) -> Tally {
  claim if every it in batches { it.left == left_of(db, it.line.number) } {
    result.counts(db, batches)
  }

  Tally { batches: batches.size, weight: batches.sum(it => it.left) }
}

// A grinder still has it if its last batch did, and it hasn't been cleaned since.
fn grinders_holding(db: State, ingredient: Ingredient, met: Set<Int>) -> List<Text> {
  spec is_ready = is_sound(db) and are_all_with(db, ingredient, :any_way, met)
  claim if is_ready { are_all_that_hold(db, ingredient, result) }

  var names = List<Text>()
  grinders = db.grinders.all().to_list()
  for at, (id, grinder) in grinders {
    invariant if is_ready {
      every name: Text {
        names.has(name) == any i in 0..at { is_holder(db, ingredient, grinders[i].0, name) }
      }
    }

    proof if is_ready {
      links.a_grinder_holds_what_its_last_batch_had(
        db,
        id,
        db.next_number(),
        substance_of(ingredient),
      )
    }

    if lineage.last_through(db, id, db.next_number()) is some(last) and met.has(last) {
      names.push(grinder.details.name)
    }
  }

  names
}

// A queried lot is marked on every screen, so that cutters leave it alone.
export mutation set_queried(edit db: State, edit tx: Tx, id: Text, is_queried: Bool) {
  access.permit(tx.role, :flag_lots)
  db.lots.put(id, stock.Lot { ..lots.saved_lot(db, id), is_queried })
}
