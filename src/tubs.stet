// A batch's tub, which a later run may grind again. It goes by the number that's marked on it,
// which is its batch's place in the log, so it stays the same tub when that batch is corrected.
import calls
import ./entry { Kg, Run, Scoop }
import ./state { State }

// Returns the number of the run that stands in this tub's place.
pub fn batch_in(db: State, tub_number: Int) -> Int? {
  number = try db.entries.all_with_key(it => it.standing, tub_number).keys().first()
  if db.entries.get(number)?.work is some(:run(_)) { number } else { none }
}

// Returns the numbers of the runs that were logged with some of it, even if they're voided.
pub fn runs_from(db: State, tub_number: Int) -> List<Int> {
  db.entries.all_with_key(it => it.tub, tub_number).keys()
}

// Returns the numbers of the standing runs that have some of it.
pub fn takers_of(db: State, tub_number: Int) -> List<Int> {
  runs_from(db, tub_number).filter(number => db.entries.get(number)?.void is none)
}

pub fn was_ever_taken_from(db: State, number: Int) -> Bool {
  db.entries.count_by(it => it.tub, marked_number(db, number)) > 0
}

pub fn weight_in(db: State, tub_number: Int) -> Kg {
  number = batch_in(db, tub_number) else return 0
  some(:run(run)) = db.entries.get(number)?.work else panic("it was just found")
  run.weight()
}

pub fn taken_from(db: State, tub_number: Int) -> Kg {
  db.entries.all_with_key(it => it.tub, tub_number).values().sum(it => it.taken_from(tub_number))
}

pub fn left_in(db: State, tub_number: Int) -> Kg {
  weight_in(db, tub_number) - taken_from(db, tub_number)
}

// Names each tub by the number that's marked on it, where a correction's number was given.
pub fn as_marked(db: State, run: Run) -> Run {
  Run {
    ..run,
    tubs: run.tubs.map(it => Scoop { ..it, tub_number: marked_number(db, it.tub_number) }),
  }
}

pub fn marked_number(db: State, number: Int) -> Int { db.entries.get(number)?.place else number }

// Says why a run in this place can't take from a tub, however little.
pub fn refusal_of(db: State, tub_number: Int, place: Int) -> Text? {
  first = db.entries.get(tub_number) else return "There's no tub No. {tub_number}."
  if first.work is :clean_down { return "No. {tub_number} is a clean-down, and not a batch." }
  if tub_number >= place {
    return "Tub No. {tub_number} wasn't ground before this run, so it can't have gone into it."
  }

  if batch_in(db, tub_number) is none { return "Tub No. {tub_number} has been voided." }
  none
}

// What a run in this place may take. Any run that it replaces gives back its share first.
pub fn left_for(db: State, tub_number: Int, place: Int) -> Kg {
  number = batch_in(db, place) else return left_in(db, tub_number)
  replaced = db.entries.get(number) else panic("it was just found")
  left_in(db, tub_number) + replaced.taken_from(tub_number)
}

pub fn check_scoops(db: State, scoops: [Scoop], place: Int) {
  for at, scoop in scoops {
    field = "tubs[{at}].tub_number"
    if refusal_of(db, scoop.tub_number, place) is some(why) {
      fail calls.invalid(why, field: field)
    }

    if scoops[..at].any(it => it.tub_number == scoop.tub_number) {
      fail calls.invalid("That tub is listed twice. Add its weights together.", field: field)
    }

    left = left_for(db, scoop.tub_number, place)
    if scoop.weight > left {
      fail calls.invalid(
        "Tub No. {scoop.tub_number} has {left} kg left.",
        field: "tubs[{at}].weight",
      )
    }
  }
}

// Names the standing runs that have some of it, as in "No. 4, No. 7 (tub No. 5)".
pub fn name_takers(db: State, tub_number: Int) -> Text {
  names = takers_of(db, tub_number).map(number => {
    marked = marked_number(db, number)
    Text(if marked == number { "No. {number}" } else { "No. {number} (tub No. {marked})" })
  })

  names.join(", ")
}
