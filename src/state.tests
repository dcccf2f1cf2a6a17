// These tests break each rule in `State.rules` on purpose. The mutations never do, so nothing else
// would notice if a rule were weakened or removed.
import ./bare_state { broken_rule, tx_of }
import ./carryover { Residue }
import ./entry { Change, Correction, Run, Signature, Void, Weight, Work }
import ./shop { lot_of, regrind, run_of }

const rusk = Seasoning { name: "Rusk", allergens: [:gluten] }
const a_grinder = Grinder { details: GrinderDetails { name: "Bench", model: :bench } }

// Ruth is the head butcher, and Ann is a cutter.
fn starting_state() -> State {
  var db = State {}
  db.names.insert("ann", "Ann")
  for id in ["big", "small"] { db.grinders.insert(id, a_grinder) }
  for id in ["used", "unused"] { db.lots.insert(id, Lot { details: lot_of(id, :pork) }) }
  db.seasonings.insert("rusk", rusk)
  db.entries.insert(1, entry_by("ann", 1, :run(run_of("Sausage", "used", 10))))
  db.entries.insert(2, Entry { ..entry_by("ann", 2, :clean_down), void: void_by("ruth") })
  change = Change { batch: 1, gained: [], lost: [] }
  db.retraces.insert("first", Retrace { cause: 2, at: Moment.epoch(), change })
  db
}

fn entry_by(user_id: Str, place: Int, work: Work) -> Entry {
  Entry {
    grinder_id: "big",
    place,
    work,
    note: "",
    signed: Signature { user_id, at: Moment.epoch() },
  }
}

fn void_by(user_id: Str) -> Void {
  Void { signed: Signature { user_id, at: Moment.epoch() }, reason: "A slip" }
}

fn set_void(edit db: State, number: Int, void: Void?) {
  _ = db.entries.update(number, entry => { entry.void = copy void })
}

// Returns whether the rules let this person make this edit.
fn is_allowed(user_id: Str, make_edit: fn(edit State)) -> Bool { refusal(user_id, make_edit) == "" }

// Names the first rule that the edit breaks, so that another rule can't pass a test in its place.
fn refusal(user_id: Str, make_edit: fn(edit State)) -> Text {
  refusal_from(starting_state(), user_id, make_edit)
}

fn refusal_from(before: State, user_id: Str, make_edit: fn(edit State)) -> Text {
  var after = copy before, tx = tx_of(user_id)
  make_edit(edit after)
  broken_rule(before, after, edit tx)
}

test "only the head butcher adds a name, and nobody changes one" {
  expect is_allowed("ruth", db => db.names.put("bo", "Bo"))
  expect not is_allowed("ann", db => db.names.put("bo", "Bo"))
  expect not is_allowed(each("ann", "ruth"), db => db.names.put("ann", "Bo"))
}

test "only the head butcher changes a grinder, and nobody removes one" {
  expect is_allowed("ruth", db => db.grinders.put("new", a_grinder))
  expect not is_allowed("ann", db => db.grinders.put("new", a_grinder))
  expect refusal("ruth", db => db.grinders.remove("small")).contains("nobody removes one")
}

test "a lot is never removed, nor edited once it's in the log" {
  beef = Lot { details: lot_of("B1", :beef) }
  expect is_allowed("ann", db => db.lots.put("unused", beef))
  expect not is_allowed("ruth", db => db.lots.put("used", beef))
  expect not is_allowed("ruth", db => db.lots.remove("unused"))
}

test "a lot isn't booked in twice, but twins from an older log can still be flagged" {
  twin = Lot { details: lot_of("USED", :pork) }
  expect refusal("ann", db => db.lots.put(each("new", "unused"), twin)).contains("twice")

  var older = starting_state()
  older.lots.put("twin", twin)
  expect refusal_from(older, "ruth", db => db.lots.put("twin", Lot { ..twin, is_queried: true }))
    == ""
}

test "only the head butcher changes a seasoning or a recipe" {
  (person, mince) = (each("ann", "ruth"), stock.RecipeDetails { name: "Mince", seasoning_ids: [] })
  expect is_allowed(person, db => db.seasonings.put("new", rusk)) == (person == "ruth")
  expect is_allowed(person, db => db.recipes.put("new", Recipe { details: mince }))
    == (person == "ruth")
}

test "a seasoning keeps its name and its allergens" {
  expect is_allowed("ruth", db => db.seasonings.put("rusk", Seasoning {
    ..rusk,
    allergens: [:gluten, :soya],
  }))

  expect not is_allowed("ruth", db => db.seasonings.put("rusk", Seasoning {
    ..rusk,
    allergens: [:soya],
  }))

  expect not is_allowed("ruth", db => db.seasonings.put("rusk", Seasoning { ..rusk, name: "Salt" }))
  expect not is_allowed("ruth", db => db.seasonings.remove("rusk"))
}

test "an entry is never removed, rewritten or unvoided" {
  expect not is_allowed("ruth", db => set_void(edit db, 2, none))
  expect not is_allowed("ruth", db => set_void(edit db, 2, Void {
    ..void_by("ruth"),
    reason: "No",
  }))

  expect refusal("ruth", db => db.entries.remove(2)).contains("never removed")
  expect not is_allowed(
    each("ann", "ruth"),
    db => db.entries.put(1, entry_by("ann", 1, :clean_down)),
  )
}

test "an entry is signed by whoever saves it, as they do" {
  entry = entry_by("ann", 3, :clean_down)
  postdated = Entry { ..entry, signed: Signature { user_id: "ann", at: Moment.epoch() + 1h } }
  expect is_allowed("ann", db => db.entries.put(3, entry))
  expect not is_allowed("ruth", db => db.entries.put(3, entry))
  expect not is_allowed("ann", db => db.entries.put(3, postdated))
}

test "a new entry goes last, unless it corrects a voided run" {
  (mince, corrects) =
    (Work.run(run_of("Mince", "used", 5)), Correction { number: 1, reason: "A slip" })
  (place, work, is_voided) = (each(1, 2), each(mince, Work.clean_down), each(true, false))
  reason = refusal("ruth", db => {
    if is_voided { set_void(edit db, 1, void_by("ruth")) }
    db.entries.put(3, Entry { ..entry_by("ruth", place, work), corrects })
  })

  expect if place == 1 and work == mince and is_voided {
    reason == ""
  } else {
    reason.contains("goes last")
  }

  expect refusal("ann", db => db.entries.put(each(0, 3), entry_by("ann", 0, :clean_down)))
    .contains("goes last")
}

test "only the head butcher voids an entry, and signs for it" {
  expect is_allowed("ruth", db => set_void(edit db, 1, void_by("ruth")))
  expect not is_allowed("ruth", db => set_void(edit db, 1, void_by("ann")))
  expect not is_allowed("ann", db => set_void(edit db, 1, void_by(each("ann", "ruth"))))
}

test "the record of a retrace is never changed" {
  expect not is_allowed("ruth", db => db.retraces.remove("first"))
}

test "only the head butcher flags a lot" {
  (person, flagged) =
    (each("ann", "ruth"), Lot { details: lot_of("used", :pork), is_queried: true })
  expect is_allowed(person, db => db.lots.put("used", flagged)) == (person == "ruth")
}

test "only the head butcher lifts a query, or moves it to another delivery" {
  flagged = Lot { details: lot_of("unused", :pork), is_queried: true }
  var before = starting_state()
  before.lots.put("unused", flagged)
  expect refusal_from(before, "ann", db => db.lots.put("unused", Lot {
    ..flagged,
    is_used_up: true,
  })) == ""

  changed =
    each(Lot { ..flagged, is_queried: false }, Lot { ..flagged, details: lot_of("P2", :pork) })
  expect refusal_from(before, "ruth", db => db.lots.put("unused", changed)) == ""
  expect refusal_from(before, "ann", db => db.lots.put("unused", changed)).contains("flags a lot")
}

test "an entry's grinder, meat and seasonings exist" {
  mince = run_of("Mince", "used", 5, ["rusk"])
  good = entry_by("ann", 3, :run(mince))
  expect is_allowed("ann", db => db.entries.put(3, good))
  expect not is_allowed("ann", db => db.entries.put(3, Entry { ..good, grinder_id: "unknown" }))

  bad = each(Run { ..mince, meats: [] }, run_of("Mince", "unknown", 5), Run {
    ..mince,
    seasoning_ids: ["unknown"],
  })

  expect not is_allowed("ann", db => db.entries.put(3, entry_by("ann", 3, :run(bad))))
}

test "entries are numbered without gaps, and none is placed beyond its number" {
  expect refusal("ann", db => db.entries.put(4, entry_by("ann", 4, :clean_down)))
    .contains("without gaps")

  number = each(0, 4)
  expect is_allowed("ruth", db => correct_first(edit db, 3))
  expect refusal("ruth", db => correct_first(edit db, number)).contains("without gaps")
}

fn correct_first(edit db: State, number: Int) {
  set_void(edit db, 1, void_by("ruth"))
  db.entries.put(number, Entry {
    ..entry_by("ruth", 1, :run(run_of("Mince", "used", 5))),
    corrects: Correction { number: 1, reason: "A slip" },
  })
}

// ## Tubs

const uncovered = "only take from earlier tubs"

fn take_from(edit db: State, tub_number: Int, weight: Weight) {
  number = db.next_number()
  db.entries.put(number, entry_by("ruth", number, :run(regrind(tub_number, weight))))
}

test "runs only take from earlier tubs that stand, and no more than they weigh" {
  expect is_allowed("ruth", db => take_from(edit db, 1, 10))
  expect refusal("ruth", db => take_from(edit db, 1, 10.01)).contains(uncovered)
  expect refusal("ruth", db => take_from(edit db, each(0, 2, 3, 4), 1)).contains(uncovered)
}

test "a tub that's been taken from is never overdrawn, voided or made too light" {
  var before = starting_state()
  take_from(edit before, 1, 5)
  expect refusal_from(before, "ruth", db => take_from(edit db, 1, 5.01)).contains(uncovered)
  expect refusal_from(before, "ruth", db => correct_first(edit db, 4)) == ""

  // This is the same pork on the same grinder, so nothing has to be retraced.
  take_from(edit before, 1, 0.01)
  expect refusal_from(before, "ruth", db => correct_first(edit db, 5)).contains(uncovered)

  var voided = copy before
  set_void(edit voided, 1, void_by("ruth"))
  expect not rules.tubs_cover_what_is_taken(before, voided)
}

// ## Sold tubs

fn mark_by(user_id: Str) -> Signature { Signature { user_id, at: Moment.epoch() } }

test "a mark of sold is signed by whoever saves it, as they do, and is never rewritten" {
  (rule, backdated) =
    ("marked as sold by whoever", Signature { user_id: "ann", at: Moment.epoch() - 1h })
  expect is_allowed("ann", db => db.sold.put(1, mark_by("ann")))
  expect refusal("ruth", db => db.sold.put(1, mark_by("ann"))).contains(rule)
  expect refusal("ann", db => db.sold.put(1, backdated)).contains(rule)

  var before = starting_state()
  before.sold.put(1, backdated)
  person = each("ann", "bo", "ruth")
  expect refusal_from(before, person, db => db.sold.put(1, mark_by(person))).contains(rule)
  expect refusal_from(before, person, db => db.sold.remove(1)) == ""
}

test "no new run takes from a tub that's marked as sold, though a correction may" {
  var before = starting_state()
  take_from(edit before, 1, 1)
  expect refusal_from(before, "ruth", db => {
    db.sold.put(1, mark_by("ruth"))
    take_from(edit db, 1, 1)
  }).contains("no new run")

  before.sold.put(1, mark_by("ann"))
  expect refusal_from(before, "ruth", db => {
    if each(false, true) { db.sold.remove(1) }
    take_from(edit db, 1, 1)
  }).contains("no new run")

  expect refusal_from(before, "ruth", db => {
    set_void(edit db, 3, void_by("ruth"))
    db.entries.put(4, Entry {
      ..entry_by("ruth", 3, :run(regrind(1, 2))),
      corrects: Correction { number: 3, reason: "It was more" },
    })
  }) == ""
}

// ## Retraces

// Batches 3 and 4 follow the pork in No. 1, and batch 5 is on the other grinder.
fn pork_then_beef() -> State {
  var db = starting_state()
  db.lots.insert("beef", Lot { details: lot_of("beef", :beef) })
  for number in 3..=5 {
    db.entries.insert(number, Entry {
      ..entry_by("ann", number, :run(run_of("Mince", "beef", 5))),
      grinder_id: if number == 5 { "small" } else { "big" },
    })
  }

  db
}

const pork: List<Residue> = [:lot("used"), :species(:pork)]

fn loses_pork(batch: Int) -> Change { Change { batch, gained: [], lost: pork } }
fn gains_pork(batch: Int) -> Change { Change { batch, gained: pork, lost: [] } }

fn add_retraces(edit db: State, cause: Int, changes: [Change], late_by: Duration = 0s) {
  for at, change in changes {
    db.retraces.insert("new {at}", Retrace { cause, at: Moment.epoch() + late_by, change })
  }
}

fn refusal_of_void(changes: [Change], cause: Int = 1, late_by: Duration = 0s) -> Text {
  refusal_from(pork_then_beef(), "ruth", db => {
    set_void(edit db, 1, void_by("ruth"))
    add_retraces(edit db, cause, changes, late_by: late_by)
  })
}

test "a void retraces just the batches that it changes" {
  expect refusal_of_void([loses_pork(3), loses_pork(4)]) == ""

  wrong: List<List<Change>> = [
    [],
    [loses_pork(3)],
    [loses_pork(3), loses_pork(3)],
    [loses_pork(3), loses_pork(4), loses_pork(4)],
    [loses_pork(3), loses_pork(4), loses_pork(5)],
    [loses_pork(3), gains_pork(4)],
    [loses_pork(3), Change { batch: 4, gained: [], lost: [:lot("used")] }],
  ]
  for changes in wrong {
    expect refusal_of_void(changes).contains("retraces just the batches")
  }
}

test "a correction that moves a run retraces both grinders" {
  due = [loses_pork(3), loses_pork(4), gains_pork(5)]
  count = each(0..=3)
  reason = refusal_from(pork_then_beef(), "ruth", db => {
    correct_first(edit db, 6)
    _ = db.entries.update(6, entry => { entry.grinder_id = "small" })
    add_retraces(edit db, 6, due[..count])
  })

  expect if count == 3 { reason == "" } else { reason.contains("retraces just the batches") }
}

test "a correction that moves a run retraces its own batch" {
  own: List<Change> = each([], [gains_pork(6)], [loses_pork(6)])
  reason = refusal_from(pork_then_beef(), "ruth", db => {
    set_void(edit db, 5, void_by("ruth"))
    db.entries.put(6, Entry {
      ..entry_by("ruth", 5, :run(run_of("Mince", "beef", 5))),
      corrects: Correction { number: 5, reason: "It was the big one" },
    })

    add_retraces(edit db, 6, own)
  })

  expect if own == [gains_pork(6)] {
    reason == ""
  } else {
    reason.contains("retraces just the batches")
  }
}

test "a retrace is only added by the void or the correction that caused it" {
  due = [loses_pork(3), loses_pork(4)]
  expect refusal_of_void(due, cause: 2).contains("that caused it")
  expect refusal_of_void(due, late_by: 1h).contains("that caused it")

  (person, cause) = (each("ann", "ruth"), each(1, 2, 99))
  expect refusal_from(pork_then_beef(), person, db => add_retraces(edit db, cause, due))
    .contains("that caused it")
}

test "a correction retraces what's made from its tub, on any grinder" {
  var before = pork_then_beef()
  before.entries.insert(6, Entry { ..entry_by("ann", 6, :run(regrind(5, 1))), grinder_id: "small" })
  beef: List<Residue> = [:lot("beef"), :species(:beef)]
  right = Change { batch: 6, gained: [], lost: [], now_made_with: pork, no_longer_made_with: beef }
  recorded: List<Change> = each(
    [right],
    [],
    [Change { ..right, now_made_with: [] }],
    [Change { batch: 6, gained: pork, lost: beef }],
  )
  reason = refusal_from(before, "ruth", db => {
    set_void(edit db, 5, void_by("ruth"))
    db.entries.put(7, Entry {
      ..entry_by("ruth", 5, :run(run_of("Mince", "used", 5))),
      grinder_id: "small",
      corrects: Correction { number: 5, reason: "It was pork" },
    })

    add_retraces(edit db, 7, recorded)
  })

  expect if recorded == [right] {
    reason == ""
  } else {
    reason.contains("retraces just the batches")
  }
}
