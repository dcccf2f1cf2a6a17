// A batch's tub, which a later run may grind again. It goes by the number that's written on it,
// which is its batch's place in the log, so it stays the same tub when that batch is corrected.
import calls
import ./entry { Kg, Run, Scoop }
import ./meaning { is_batch, is_batch_at }
import ./soundness { is_sound }
import ./state { State }
import ./weights

// Returns the number of the run that stands in this tub's place.
pub fn batch_in(db: State, tub_number: Int) -> Int? {
  claim if is_sound(db) {
    every number: Int { (result == number) == is_batch_at(db, number, tub_number) }
  }

  number = try db.entries.all_with_key(it => it.standing, tub_number).keys().first()
  if db.entries.get(number)?.work is some(:run(_)) { number } else { none }
}

// Returns the numbers of the runs that were logged with some of it, even if they're voided.
pub fn runs_from(db: State, tub_number: Int) -> List<Int> {
  db.entries.all_with_key(it => it.tub, tub_number).keys()
}

// Returns the numbers of the standing runs that have some of it.
pub fn takers_of(db: State, tub_number: Int) -> List<Int> {
  claim every number: Int {
    result.has(number)
      == (db.entries.row(number) is some(it) and is_batch(it) and it.names_tub(tub_number))
  }

  runs_from(db, tub_number).filter(number => db.entries.get(number)?.void is none)
}

pub fn was_ever_taken_from(db: State, number: Int) -> Bool {
  db.entries.count_by(it => it.tub, tub_number_of(db, number)) > 0
}

pub fn weight_in(db: State, tub_number: Int) -> Kg {
  number = batch_in(db, tub_number) else return 0
  some(:run(run)) = db.entries.get(number)?.work else panic("it was just found")
  run.weight()
}

pub fn taken_from(db: State, tub_number: Int) -> Kg {
  claim if is_sound(db) { result == meaning.taken_from(db, tub_number) }

  numbers = runs_from(db, tub_number)
  prove every number: Int {
    numbers.has(number) or meaning.share_of(db.entries, number, tub_number) == 0
  }

  proof if is_sound(db) {
    weights.only_takers_count(db, numbers, db.entries.size(), tub_number)
  }

  numbers.sum(number => share_of(db, number, tub_number))
}

pub fn share_of(db: State, number: Int, tub_number: Int) -> Kg {
  claim result == meaning.share_of(db.entries, number, tub_number)

  entry = db.entries.get(number) else panic("an entry is never removed")
  if entry.void is not none { return 0 }
  entry.scoops().sum(it => if it.tub_number == tub_number { Kg(it.weight) } else { 0 })
}

// This pays no heed to a mark of sold, and nor do traces and corrections, which go by it.
pub fn left_in(db: State, tub_number: Int) -> Kg {
  claim every number: Int {
    if is_sound(db) and is_batch_at(db, number, tub_number) {
      result == meaning.left_of(db, number)
    }
  }

  weight_in(db, tub_number) - taken_from(db, tub_number)
}

// Names each tub by the number that's written on it, where a correction's number was given.
pub fn with_tub_numbers(db: State, run: Run) -> Run {
  claim result == (Run { ..run, tubs: result.tubs }) and result.tubs.size == run.tubs.size
  claim every at in 0..run.tubs.size {
    given = run.tubs[at].tub_number
    result.tubs[at].weight == run.tubs[at].weight
      and result.tubs[at].tub_number == (db.entries.row(given)?.place else given)
  }

  Run {
    ..run,
    tubs: run.tubs.map(it => Scoop { ..it, tub_number: tub_number_of(db, it.tub_number) }),
  }
}

pub fn tub_number_of(db: State, number: Int) -> Int { db.entries.get(number)?.place else number }

// A mark only bars a new run. A correction takes an earlier place, and says what went through then.
pub fn is_sold_for(db: State, tub_number: Int, place: Int) -> Bool {
  place == db.next_number() and db.sold.has(tub_number)
}

// Says why a run in this place can't take from a tub, however little.
pub fn refusal_of(db: State, tub_number: Int, place: Int) -> Text? {
  claim (result is none)
    == (batch_in(db, tub_number) is not none
      and tub_number < place
      and not is_sold_for(db, tub_number, place))

  if batch_in(db, tub_number) is not none {
    if is_sold_for(db, tub_number, place) { return "Tub No. {tub_number} is sold." }
    if tub_number < place { return none }
    return "Tub No. {tub_number} wasn't ground before this run, so it can't have gone into it."
  }

  why_missing(db, tub_number)
}

// Says why no batch stands under this number.
pub fn why_missing(db: State, tub_number: Int) -> Text {
  match db.entries.get(tub_number)?.work {
    some(:run(_)) => "Tub No. {tub_number} has been voided."
    some(:clean_down) => "No. {tub_number} is a clean-down, and not a batch."
    none => "There's no tub No. {tub_number}."
  }
}

// What a run in this place may take. Any run that it replaces gives back its share first.
pub fn left_for(db: State, tub_number: Int, place: Int) -> Kg {
  number = batch_in(db, place) else return left_in(db, tub_number)
  left_in(db, tub_number) + share_of(db, number, tub_number)
}

pub fn check_scoops(db: State, scoops: [Scoop], place: Int) {
  claim if is_sound(db) or scoops.is_empty() { succeeds == meaning.may_take(db, scoops, place) }
  claim if succeeds and place == db.next_number() { meaning.are_unsold(db, scoops) }

  for at, scoop in scoops {
    invariant if is_sound(db) { meaning.may_take(db, scoops[..at], place) }
    invariant if place == db.next_number() { meaning.are_unsold(db, scoops[..at]) }

    field = "tubs[{at}].tub_number"
    if refusal_of(db, scoop.tub_number, place) is some(why) {
      fail calls.invalid(why, field: field)
    }

    if scoops[..at].any(it => it.tub_number == scoop.tub_number) {
      fail calls.invalid("That tub is listed twice. Add its weights together.", field: field)
    }

    left = left_for(db, scoop.tub_number, place)
    if scoop.weight > left {
      fail calls.invalid(
        "Tub No. {scoop.tub_number} has {left} kg left.",
        field: "tubs[{at}].weight",
      )
    }
  }
}

// Names the standing runs that have some of it, as in "No. 4, No. 7 (tub No. 5)".
pub fn name_takers(db: State, tub_number: Int) -> Text {
  names = takers_of(db, tub_number).map(number => {
    on_tub = tub_number_of(db, number)
    Text(if on_tub == number { "No. {number}" } else { "No. {number} (tub No. {on_tub})" })
  })

  names.join(", ")
}
