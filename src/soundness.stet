// What the proofs about panels, traces and retraces take for granted. `State.rules` proves that
// every change keeps it true, and the rows that a release starts with are checked by
// `State.invariants` and the unique index `standing`.
import ./meaning
import ./state { State }

pub spec fn is_sound(db: State) -> Bool {
  has_known_grinders(db)
    and is_numbered(db)
    and has_one_entry_in_each_place(db)
    and takes_from_earlier_tubs(db)
}

pub proof fn a_new_state_is_sound() { claim is_sound(State {}), meaning.are_tubs_covered(State {}) }

spec fn has_known_grinders(db: State) -> Bool {
  every number: Int {
    if db.entries.row(number) is some(entry) { db.grinders.row(entry.grinder_id) is not none }
  }
}

// A panel reads up to the next number, so it would miss an entry that was placed beyond that.
spec fn is_numbered(db: State) -> Bool {
  every number: Int {
    if db.entries.row(number) is some(entry) { 1 <= entry.place <= number <= db.entries.size() }
  }
}

spec fn takes_from_earlier_tubs(db: State) -> Bool {
  every number: Int {
    if db.entries.row(number) is some(entry) { entry.takes_only_earlier() }
  }
}

pub spec fn has_one_entry_in_each_place(db: State) -> Bool {
  every number: Int {
    every other_number: Int {
      if db.entries.row(number) is some(entry)
          and db.entries.row(other_number) is some(other)
          and entry.void is none
          and other.void is none
          and entry.place == other.place {
        number == other_number
      }
    }
  }
}
