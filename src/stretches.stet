// Reads a stretch of one grinder's entries, such as those since its last clean-down.
import ./entry { Entry, Signature }
import ./meaning { carries_to, cleans, is_batch }
import ./soundness { is_sound }
import ./state { State }

pub data Numbered { number: Int, entry: Entry }

// A grinder's last clean-down before `place`, if it has had one, and its batches in between.
// They're in order, and so are their `numbers`.
pub data SinceCleanDown {
  grinder_id: Text,
  place: Int,
  cleaned: Signature?,
  batches: List<Entry>,
  numbers: List<Int>,
}

pub spec fn SinceCleanDown.is_right(self, db: State) -> Bool {
  (every entry: Entry {
    @batches.has(entry) == any number: Int {
      db.entries.row(number) == entry and carries_to(db, entry, @grinder_id, @place)
    }
  })
    and every number: Int {
      @numbers.has(number)
        == (db.entries.row(number) is some(entry) and carries_to(db, entry, @grinder_id, @place))
    }
}

// To read the batches all at once is much quicker than to walk from each to the one before.
pub fn since_clean_down(db: State, grinder_id: Text, place: Int) -> SinceCleanDown {
  claim result.grinder_id == grinder_id and result.place == place
  claim if is_sound(db) { result.is_right(db) }

  first = last_cleaned(db, grinder_id, place)
  stretch = between(db, grinder_id, first, place - 1)
  proof if is_sound(db) {
    clean_downs_are_in_the_stretch(db, grinder_id, first, place, stretch)
  }

  // A proof doesn't know that `first` is the nearest clean-down, so this allows for later ones.
  var cleaned: Signature? = none, batches = List<Entry>(), numbers = List<Int>()
  for at, it in stretch {
    invariant every entry: Entry {
      batches.has(entry)
        == any i in 0..at { stretch[i].entry == entry and is_uncleaned(stretch, i, at) }
    }

    invariant every number: Int {
      numbers.has(number)
        == any i in 0..at { stretch[i].number == number and is_uncleaned(stretch, i, at) }
    }

    if ends_carryover(it.entry) {
      cleaned = it.entry.signed
      batches.clear()
      numbers.clear()
    } else if it.entry.void is none {
      numbers.push(it.number)
      batches.push(it.entry)
    }
  }

  SinceCleanDown { grinder_id, place, cleaned, batches, numbers }
}

fn ends_carryover(entry: Entry) -> Bool { entry.work is :clean_down and entry.void is none }

// Returns the place of the grinder's last clean-down before `place`, or 0 if it has had none.
pub fn last_cleaned(db: State, grinder_id: Text, place: Int) -> Int {
  claim result == 0 or (result < place and is_cleaned_at(db, grinder_id, result))

  for row in db.entries
      .all_by(it => it.grinder)
      .under(grinder_id)
      .before((grinder_id, place))
      .reversed() {
    if row.read(ends_carryover) { return row.value().place }
  }

  0
}

// Returns the grinder's entries from one place to another, including both.
fn between(db: State, grinder_id: Text, first: Int, last: Int) -> List<Numbered> {
  claim is_stretch(db, grinder_id, first, last, result)

  numbers = numbers_between(db, grinder_id, first, last)
  found = numbers.map(number => Numbered {
    number,
    entry: db.entries.get(number) else panic("it was just found"),
  })

  prove every at in 0..found.size {
    found[at].number == numbers[at] and db.entries.row(numbers[at]) == found[at].entry
  }

  found
}

pub fn numbers_between(db: State, grinder_id: Text, first: Int, last: Int) -> List<Int> {
  claim every number in result { is_within(db, number, grinder_id, first, last) }
  claim every number: Int {
    if is_within(db, number, grinder_id, first, last) { result.has(number) }
  }

  claim every at in 0..result.size {
    every earlier in 0..at { place_of(db, result[earlier]) <= place_of(db, result[at]) }
  }

  db.entries.all_by(it => it.grinder).from((grinder_id, first)).through((grinder_id, last)).keys()
}

// ## For the proofs

pub spec fn place_of(db: State, number: Int) -> Int { db.entries.row(number)?.place else 0 }

pub spec fn is_within(db: State, number: Int, grinder_id: Text, first: Int, last: Int) -> Bool {
  db.entries.row(number) is some(entry)
    and entry.grinder_id == grinder_id
    and first <= entry.place <= last
}

pub spec fn is_cleaned_at(db: State, grinder_id: Text, place: Int) -> Bool {
  any number: Int {
    db.entries.row(number) is some(entry) and cleans(entry, grinder_id) and entry.place == place
  }
}

// `found` is just the grinder's entries from one place to another, in order.
spec fn is_stretch(db: State, grinder_id: Text, first: Int, last: Int, found: [Numbered]) -> Bool {
  (every it in found {
    db.entries.row(it.number) == it.entry
      and it.entry.grinder_id == grinder_id
      and first <= it.entry.place <= last
  })
    and (every number: Int {
      if is_within(db, number, grinder_id, first, last) {
        any it in found { it.number == number }
      }
    })
    and every at in 0..found.size {
      every earlier in 0..at { found[earlier].entry.place <= found[at].entry.place }
    }
}

// Whether the entry at `source` is a batch, with no clean-down between it and position `at`.
spec fn is_uncleaned(found: [Numbered], source: Int, at: Int) -> Bool {
  0 <= source < at <= found.size and is_batch(found[source].entry) and every later in source..at {
    not cleans(found[later].entry, found[later].entry.grinder_id)
  }
}

proof fn clean_downs_are_in_the_stretch(
  db: State,
  grinder_id: Text,
  first: Int,
  place: Int,
  found: [Numbered],
) {
  require is_sound(db), is_stretch(db, grinder_id, first, place - 1, found)
  claim every source in 0..found.size {
    carries_to(db, found[source].entry, grinder_id, place)
      == is_uncleaned(found, source, found.size)
  }
}
