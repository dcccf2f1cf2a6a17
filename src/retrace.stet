// Finds the batches whose carryover a void or a correction changes.
import ./carryover { Residue }
import ./contents { Contents }
import ./entry { Change, Entry }
import ./history { Numbered }
import ./logbook
import ./meaning { holds, is_affected, is_batch, is_cleaned_between, is_true_change }
import ./soundness { is_sound }
import ./state { State }
import ./stretches { is_within }

// Compares what the batches after an entry pick up, in the log as it was and as it's going to be.
// Nothing can change beyond the grinder's next clean-down.
pub fn changes_after(entry: Entry, before: State, after: State) -> List<Change> {
  spec is_amended = differ_only_at(before, after, entry.place)
  claim if is_amended {
    every change in result { is_true_change(before, after, change) }
  }

  claim every number: Int {
    if is_amended
        and is_affected(before, after, number)
        and before.entries.row(number)?.grinder_id == entry.grinder_id {
      any change in result { change.batch == number }
    }
  }

  last = history.next_cleaned(after, entry.grinder_id, entry.place)
  following = history.between(after, entry.grinder_id, entry.place + 1, last)
  prove every number: Int {
    if is_amended
        and is_affected(before, after, number)
        and before.entries.row(number)?.grinder_id == entry.grinder_id {
      is_within(after, number, entry.grinder_id, entry.place + 1, last)
    }
  } by {
    only_followers_are_affected(before, after, entry.place, number)
  }

  var changes = List<Change>()
  for at, later in following {
    invariant if is_amended {
      every change in changes { is_true_change(before, after, change) }
    }

    invariant every i in 0..at {
      if is_amended and is_affected(before, after, following[i].number) {
        any change in changes { change.batch == following[i].number }
      }
    }

    if change_to(later, before, after) is some(change) { changes.push(change) }
  }

  changes
}

fn change_to(batch: Numbered, before: State, after: State) -> Change? {
  claim if is_sound(before)
      and is_sound(after)
      and before.entries.row(batch.number) == batch.entry
      and after.entries.row(batch.number) == batch.entry {
    match result {
      some(change) => change.batch == batch.number and is_true_change(before, after, change)
      none => not is_affected(before, after, batch.number)
    }
  }

  if batch.entry.void is not none { return none }
  (was, now) = (history.picked_up_by(before, batch.entry), history.picked_up_by(after, batch.entry))
  (gained, lost) = (now.difference(was).into_list(), was.difference(now).into_list())
  prove every residue: Residue {
    gained.has(residue) == (now.has(residue) and not was.has(residue))
      and lost.has(residue) == (was.has(residue) and not now.has(residue))
  }

  if gained.is_empty() and lost.is_empty() { return none }
  prove if gained.size > 0 { gained.has(gained[0]) } else { lost.has(lost[0]) }
  Change { batch: batch.number, gained, lost }
}

// Two sound logs that have the same entries in every other place.
pub spec fn differ_only_at(before: State, after: State, place: Int) -> Bool {
  is_sound(before)
    and is_sound(after)
    and identical(before.lots, after.lots)
    and identical(before.seasonings, after.seasonings)
    and every number: Int {
      before.entries.row(number) == after.entries.row(number)
        or ((before.entries.row(number)?.place else place) == place
          and after.entries.row(number)?.place == place)
    }
}

// A batch is only affected by an entry that changed on its own grinder, with no clean-down since.
pub proof fn only_followers_are_affected(before: State, after: State, place: Int, number: Int) {
  require differ_only_at(before, after, place), is_affected(before, after, number)
  claim after.entries.row(number) is some(batch)
    and batch.place > place
    and not is_cleaned_between(after, batch.grinder_id, place, batch.place)
    and any changed: Int { differs_on(before, after, changed, batch.grinder_id) }

  if after.entries.row(number) is some(batch) {
    if batch.place <= place
        or is_cleaned_between(after, batch.grinder_id, place, batch.place)
        or not any changed: Int { differs_on(before, after, changed, batch.grinder_id) } {
      prove every source: Int {
        carrier(before, source, batch) == carrier(after, source, batch)
      }

      same_carriers_leave_the_same(before, after, batch)
    }
  }
}

pub spec fn differs_on(before: State, after: State, number: Int, grinder_id: Text) -> Bool {
  (was, now) = (before.entries.row(number), after.entries.row(number))
  was != now and (was?.grinder_id == grinder_id or now?.grinder_id == grinder_id)
}

spec fn carrier(db: State, number: Int, batch: Entry) -> Entry? {
  entry = try db.entries.row(number)
  if meaning.carries_to(db, entry, batch.grinder_id, batch.place) { entry } else { none }
}

proof fn same_carriers_leave_the_same(before: State, after: State, batch: Entry) {
  require identical(before.lots, after.lots), identical(before.seasonings, after.seasonings)
  require every source: Int {
    carrier(before, source, batch) == carrier(after, source, batch)
  }

  claim every residue: Residue {
    meaning.picks_up(before, batch, residue) == meaning.picks_up(after, batch, residue)
  }

  prove every entry: Entry {
    every residue: Residue {
      meaning.brings(before, entry, residue) == meaning.brings(after, entry, residue)
    }
  }

  prove every residue: Residue {
    holds(before, batch.grinder_id, batch.place, residue)
      == holds(after, batch.grinder_id, batch.place, residue)
  }
}

pub data ChangedBatch { number: Int, product: Text, gained: Contents, lost: Contents }

pub fn describe(db: State, change: Change) -> ChangedBatch {
  :run(run) = logbook.find(db, change.batch).work else panic("only a run picks anything up")
  ChangedBatch {
    number: change.batch,
    product: run.product,
    gained: contents.describe(db, Set.of(change.gained)),
    lost: contents.describe(db, Set.of(change.lost)),
  }
}

pub data Retraced { cause: Int, at: Moment, batch: ChangedBatch }

// Returns the retraces that an entry has caused or been through, oldest first.
pub fn involving(db: State, number: Int) -> List<Retraced> {
  saved = db.retraces.all_with_key(it => it.entry, number).values()
  saved.map(it => Retraced { cause: it.cause, at: it.at, batch: describe(db, it.change) })
}
