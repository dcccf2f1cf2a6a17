// A panel reads only a stretch of the log to list its batches. This says when that's enough.
import ./history { Numbered }
import ./meaning { carries_to, cleans, is_batch }
import ./soundness { is_sound }
import ./state { State }

pub spec fn place_of(db: State, number: Int) -> Int { db.entries.row(number)?.place else 0 }

pub spec fn is_within(db: State, number: Int, grinder_id: Text, first: Int, last: Int) -> Bool {
  db.entries.row(number) is some(entry)
    and entry.grinder_id == grinder_id
    and first <= entry.place <= last
}

pub spec fn is_cleaned_at(db: State, grinder_id: Text, place: Int) -> Bool {
  any number: Int {
    db.entries.row(number) is some(entry) and cleans(entry, grinder_id) and entry.place == place
  }
}

// `found` is just the grinder's entries from one place to another, in order.
pub spec fn is_stretch(
  db: State,
  grinder_id: Text,
  first: Int,
  last: Int,
  found: [Numbered],
) -> Bool {
  (every it in found {
    db.entries.row(it.number) == it.entry
      and it.entry.grinder_id == grinder_id
      and first <= it.entry.place <= last
  })
    and (every number: Int {
      if is_within(db, number, grinder_id, first, last) {
        any it in found { it.number == number }
      }
    })
    and every at in 0..found.size {
      every earlier in 0..at { found[earlier].entry.place <= found[at].entry.place }
    }
}

// The entries that stand before position `at` are those before `place`.
pub spec fn splits_at(found: [Numbered], at: Int, place: Int) -> Bool {
  0 <= at <= found.size and every i in 0..found.size {
    if found[i].entry.void is none { (i < at) == (found[i].entry.place < place) }
  }
}

// Whether the entry at `source` is a batch, with no clean-down between it and position `at`.
pub spec fn is_uncleaned(found: [Numbered], source: Int, at: Int) -> Bool {
  0 <= source < at <= found.size and is_batch(found[source].entry) and every later in source..at {
    not cleans(found[later].entry, found[later].entry.grinder_id)
  }
}

pub proof fn clean_downs_are_in_the_stretch(
  db: State,
  grinder_id: Text,
  first: Int,
  last: Int,
  found: [Numbered],
  at: Int,
  place: Int,
) {
  require is_sound(db), is_stretch(db, grinder_id, first, last, found)
  require place <= last + 1, splits_at(found, at, place)
  claim every source in 0..at {
    carries_to(db, found[source].entry, grinder_id, place) == is_uncleaned(found, source, at)
  }
}
