// Finds the batches whose carryover a void or a correction changes.
import ./carryover { Residue }
import ./contents { Contents }
import ./entry { Change, Entry }
import ./history { Numbered }
import ./logbook
import ./meaning { holds, is_affected, is_cleaned_between, is_true_change, new_retrace, picks_up }
import ./soundness { is_sound }
import ./state { State }
import ./stretches { is_stretch, is_within }

// Returns the changes to later batches from striking out or replacing the entry in one place. A
// correction may move it from one grinder to another.
pub fn changes_at(
  before: State,
  after: State,
  place: Int,
  was_on: Text,
  is_on: Text,
) -> List<Change> {
  spec is_just_those = every number: Int {
    every id: Text {
      if differs_on(before, after, number, id) { id == was_on or id == is_on }
    }
  }

  claim if differ_only_at(before, after, place) and is_just_those {
    (every change in result { is_true_change(before, after, change) }) and every number: Int {
      if before.entries.row(number) is not none and is_affected(before, after, number) {
        any change in result { change.batch == number }
      }
    }
  }

  prove every number: Int {
    if differ_only_at(before, after, place)
        and is_just_those
        and before.entries.row(number) is not none
        and is_affected(before, after, number) {
      before.entries.row(number) is some(batch)
        and (batch.grinder_id == was_on or batch.grinder_id == is_on)
    }
  } by {
    only_followers_are_affected(before, after, place, number)
  }

  changes = changes_after(before, after, was_on, place)
  if is_on == was_on { changes } else { changes + changes_after(before, after, is_on, place) }
}

// Returns the change to a corrected batch itself, which had been logged on the grinder `was_on`.
pub fn change_by_moving(
  before: State,
  after: State,
  correction: Numbered,
  was_on: Text,
) -> Change? {
  spec is_correction = meaning.in_both(before, after, correction.number)
    == some((Entry { ..correction.entry, grinder_id: was_on }, correction.entry))
  claim if is_sound(before) and is_sound(after) and is_correction {
    match result {
      some(change) => change.batch == correction.number and is_true_change(before, after, change)
      none => not is_affected(before, after, correction.number)
    }
  }

  was = history.picked_up_by(before, Entry { ..correction.entry, grinder_id: was_on })
  now = history.picked_up_by(after, correction.entry)
  change_of(correction.number, now.difference(was), was.difference(now))
}

pub spec fn are_the_changes(before: State, after: State, changes: [Change]) -> Bool {
  (every change in changes { is_true_change(before, after, change) }) and every number: Int {
    if is_affected(before, after, number) {
      any change in changes { change.batch == number }
    }
  }
}

// Compares what the grinder holds just after a place, in the log as it was and as it's going to be,
// and follows the difference as far as the next clean-down.
fn changes_after(before: State, after: State, grinder_id: Text, place: Int) -> List<Change> {
  spec is_amended = differ_only_at(before, after, place)
  claim if is_amended {
    every change in result { is_true_change(before, after, change) }
  }

  claim every number: Int {
    if is_amended
        and is_affected(before, after, number)
        and before.entries.row(number)?.grinder_id == grinder_id {
      any change in result { change.batch == number }
    }
  }

  last = history.next_cleaned(after, grinder_id, place)
  following = history.between(after, grinder_id, place + 1, last)
  prove every number: Int {
    if is_amended
        and is_affected(before, after, number)
        and before.entries.row(number)?.grinder_id == grinder_id {
      is_within(after, number, grinder_id, place + 1, last)
    }
  } by {
    only_followers_are_affected(before, after, place, number)
  }

  was = history.carried_to(before, grinder_id, place + 1)
  now = history.carried_to(after, grinder_id, place + 1)
  var gained = now.difference(was), lost = was.difference(now), changes = List<Change>()
  for at, later in following {
    invariant every residue: Residue {
      gained.has(residue)
          == (now.has(residue)
            and not was.has(residue)
            and all_pass_on(after, following, at, residue))
        and lost.has(residue)
          == (was.has(residue)
            and not now.has(residue)
            and all_pass_on(after, following, at, residue))
    }

    invariant if is_amended {
      every change in changes { is_true_change(before, after, change) }
    }

    invariant every i in 0..at {
      if is_amended and is_affected(before, after, following[i].number) {
        any change in changes { change.batch == following[i].number }
      }
    }

    gained = passed_on(after, later.entry, gained)
    lost = passed_on(after, later.entry, lost)
    if later.entry.void is not none or later.entry.work is :clean_down { continue }

    prove every residue: Residue {
      if is_amended {
        gained.has(residue)
            == (picks_up(after, later.entry, residue)
              and not picks_up(before, later.entry, residue))
          and lost.has(residue)
            == (picks_up(before, later.entry, residue)
              and not picks_up(after, later.entry, residue))
      }
    } by {
      a_difference_is_passed_on(before, after, grinder_id, place, last, following, at, residue)
    }

    if change_of(later.number, gained, lost) is some(change) { changes.push(change) }
  }

  changes
}

// A difference between two logs ends at a clean-down, or at a batch that has the residue anyway.
spec fn passes_on(db: State, entry: Entry, residue: Residue) -> Bool {
  entry.void is not none or (entry.work is :run(_) and not meaning.brings(db, entry, residue))
}

fn passed_on(db: State, entry: Entry, take residues: Set<Residue>) -> Set<Residue> {
  claim every residue: Residue {
    result.has(residue) == (residues.has(residue) and passes_on(db, entry, residue))
  }

  match history.step_of(db, entry) {
    :run(own) => residues.difference(Set.of(own))
    :clean_down => Set()
    :voided => residues
  }
}

fn change_of(batch: Int, gained: Set<Residue>, lost: Set<Residue>) -> Change? {
  claim (result is not none) == any residue: Residue { gained.has(residue) or lost.has(residue) }
  claim if result is some(change) {
    change.batch == batch and every residue: Residue {
      change.gained.has(residue) == gained.has(residue)
        and change.lost.has(residue) == lost.has(residue)
    }
  }

  change = Change { batch, gained: gained.into_list(), lost: lost.into_list() }
  if change.gained.is_empty() and change.lost.is_empty() { return none }
  prove if change.gained.size > 0 { gained.has(change.gained[0]) } else { lost.has(change.lost[0]) }
  change
}

pub data ChangedBatch {
  number: Int,
  tub_number: Int,
  product: Text,
  gained: Contents,
  lost: Contents,
}

pub fn describe(db: State, change: Change) -> ChangedBatch {
  claim if succeeds { result.number == change.batch }

  entry = logbook.find(db, change.batch)
  :run(run) = entry.work else panic("only a run picks anything up")
  ChangedBatch {
    number: change.batch,
    tub_number: entry.place,
    product: run.product,
    gained: contents.describe(db, Set.of(change.gained)),
    lost: contents.describe(db, Set.of(change.lost)),
  }
}

pub data Retraced { cause: Int, at: Moment, batch: ChangedBatch }

// Returns the retraces that an entry has caused or been through, oldest first.
pub fn involving(db: State, number: Int) -> List<Retraced> {
  saved = db.retraces.all_with_key(it => it.entry, number).values()
  saved.map(it => Retraced { cause: it.cause, at: it.at, batch: describe(db, it.change) })
}

// ## For the proofs

// Two sound logs that have the same entries in every other place.
pub spec fn differ_only_at(before: State, after: State, place: Int) -> Bool {
  is_sound(before)
    and is_sound(after)
    and identical(before.lots, after.lots)
    and identical(before.seasonings, after.seasonings)
    and every number: Int {
      before.entries.row(number) == after.entries.row(number)
        or ((before.entries.row(number)?.place else place) == place
          and after.entries.row(number)?.place == place)
    }
}

// An old batch is only affected by an entry that changed on its grinder, with no clean-down since.
pub proof fn only_followers_are_affected(before: State, after: State, place: Int, number: Int) {
  require differ_only_at(before, after, place)
  require before.entries.row(number) is not none, is_affected(before, after, number)
  claim after.entries.row(number) is some(batch)
    and batch.place > place
    and not is_cleaned_between(after, batch.grinder_id, place, batch.place)
    and any changed: Int { differs_on(before, after, changed, batch.grinder_id) }

  if after.entries.row(number) is some(batch) {
    if batch.place <= place
        or is_cleaned_between(after, batch.grinder_id, place, batch.place)
        or not any changed: Int { differs_on(before, after, changed, batch.grinder_id) } {
      prove every source: Int {
        carrier(before, source, batch) == carrier(after, source, batch)
      }

      same_carriers_leave_the_same(before, after, batch)
    }
  }
}

spec fn all_pass_on(db: State, following: [Numbered], count: Int, residue: Residue) -> Bool {
  every i in 0..min(count, following.size) { passes_on(db, following[i].entry, residue) }
}

// A batch picks up what the grinder held just after the amended place, if every entry since has
// passed that on. Otherwise the amendment makes no difference to it.
proof fn a_difference_is_passed_on(
  before: State,
  after: State,
  grinder_id: Text,
  place: Int,
  last: Int,
  following: [Numbered],
  at: Int,
  residue: Residue,
) {
  require differ_only_at(before, after, place),
    is_stretch(after, grinder_id, place + 1, last, following)
  require 0 <= at < following.size, meaning.is_batch(following[at].entry)

  spec batch = following[at].entry
  claim if all_pass_on(after, following, at + 1, residue) {
    picks_up(before, batch, residue) == holds(before, grinder_id, place + 1, residue)
      and picks_up(after, batch, residue) == holds(after, grinder_id, place + 1, residue)
  } else {
    picks_up(before, batch, residue) == picks_up(after, batch, residue)
  }

  prove every entry: Entry {
    meaning.brings(before, entry, residue) == meaning.brings(after, entry, residue)
  }
}

pub spec fn differs_on(before: State, after: State, number: Int, grinder_id: Text) -> Bool {
  (was, now) = (before.entries.row(number), after.entries.row(number))
  was != now and (was?.grinder_id == grinder_id or now?.grinder_id == grinder_id)
}

spec fn carrier(db: State, number: Int, batch: Entry) -> Entry? {
  entry = try db.entries.row(number)
  if meaning.carries_to(db, entry, batch.grinder_id, batch.place) { entry } else { none }
}

proof fn same_carriers_leave_the_same(before: State, after: State, batch: Entry) {
  require identical(before.lots, after.lots), identical(before.seasonings, after.seasonings)
  require every source: Int {
    carrier(before, source, batch) == carrier(after, source, batch)
  }

  claim every residue: Residue {
    picks_up(before, batch, residue) == picks_up(after, batch, residue)
  }

  prove every entry: Entry {
    every residue: Residue {
      meaning.brings(before, entry, residue) == meaning.brings(after, entry, residue)
    }
  }

  prove every residue: Residue {
    holds(before, batch.grinder_id, batch.place, residue)
      == holds(after, batch.grinder_id, batch.place, residue)
  }
}

// All that's different is that each of these changes has been added as a retrace.
pub spec fn only_records(before: State, after: State, changes: [Change]) -> Bool {
  identical(after, State { ..before, retraces: after.retraces })
    and (every id: Text {
      if new_retrace(before, after, id) is some(it) { changes.has(it.change) }
    })
    and every change in changes {
      any id: Text {
        new_retrace(before, after, id) is some(it) and it.change == change
      }
    }
}

// Recording the changes alters nothing that any batch picks up, so they're still the right ones.
pub proof fn recording_retraces(before: State, amended: State, after: State, changes: [Change]) {
  require are_the_changes(before, amended, changes), only_records(amended, after, changes)
  require identical(before.retraces, amended.retraces)
  claim are_the_changes(before, after, changes), meaning.is_retraced(before, after)

  prove every batch: Entry {
    every residue: Residue {
      picks_up(amended, batch, residue) == picks_up(after, batch, residue)
    }
  } by {
    same_carriers_leave_the_same(amended, after, batch)
  }

  prove every number: Int {
    is_affected(before, amended, number) == is_affected(before, after, number)
  }

  prove are_the_changes(before, after, changes)
}
