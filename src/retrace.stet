// Finds the batches whose made-with or pick-up a void or a correction changes.
import ./carryover { Residue, Route }
import ./contents { Contents }
import ./entry { Change, Entry }
import ./history { Numbered }
import ./lineage
import ./logbook
import ./meaning { holds, is_affected, is_true_change, new_retrace, picks_up }
import ./soundness { is_sound }
import ./state { State }
import ./tubs

// Returns the changes to later batches from striking out or replacing the entry in one place. A
// correction may move it from one grinder to another.
pub fn changes_at(
  before: State,
  after: State,
  place: Int,
  was_on: Text,
  is_on: Text,
) -> List<Change> {
  spec is_just_those = every number: Int {
    every id: Text {
      if differs_on(before, after, number, id) { id == was_on or id == is_on }
    }
  }

  claim if differ_only_at(before, after, place) and is_just_those {
    (every change in result { is_true_change(before, after, change) }) and every number: Int {
      if before.entries.row(number) is not none and is_affected(before, after, number) {
        any change in result { change.batch == number }
      }
    }
  }

  starts = lineage.followers_of(after, was_on, place, :any_way)
    + lineage.followers_of(after, is_on, place, :any_way)
  followers = lineage.walk(after, starts, :onward, :any_way)

  // If a run has moved, the grinder that it moved to is listed last.
  numbers =
    followers.sorted_by(it => is_on != was_on and it.entry.grinder_id == is_on).map(it => it.number)
  suspects = differences_at(before, after, place, was_on, is_on)
  (was, now) = (Sifted(before, numbers, suspects), Sifted(after, numbers, suspects))
  numbers.filter_map(number => change_of(number, was.mix_of(number), now.mix_of(number)))
}

// Returns what the amended place passes on in one log and not in the other, by a grinder or by its
// tub. Nothing else can differ later on, so nothing else has to be followed.
fn differences_at(
  before: State,
  after: State,
  place: Int,
  was_on: Text,
  is_on: Text,
) -> Set<Residue> {
  var found = Set<Residue>()
  for id in [was_on, is_on] {
    found.add_all(
      in_just_one(
        history.carried_to(before, id, place + 1),
        history.carried_to(after, id, place + 1),
      )
    )
  }

  if tubs.takers_of(after, place).is_empty() { return found }
  for route in [Route.by_tub, :any_way] {
    found.add_all(
      in_just_one(history.in_tub(before, place, route), history.in_tub(after, place, route))
    )
  }

  found
}

fn in_just_one(was: Set<Residue>, now: Set<Residue>) -> Set<Residue> {
  was.difference(now).union(now.difference(was))
}

data Mix { made_with: Set<Residue>, picked_up: Set<Residue> }

fn Mix.new(db: State, entry: Entry) -> Mix {
  Mix {
    made_with: history.residues_in(db, entry, :by_tub),
    picked_up: history.picked_up_by(db, entry),
  }
}

// Which of some residues each of some batches has, by number.
data Sifted { by_tub: Map<Int, Set<Residue>>, any_way: Map<Int, Set<Residue>> }

fn Sifted.new(db: State, batches: [Int], wanted: Set<Residue>) -> Sifted {
  Sifted {
    by_tub: history.sift(db, batches, :by_tub, wanted),
    any_way: history.sift(db, batches, :any_way, wanted),
  }
}

fn Sifted.mix_of(self, number: Int) -> Mix {
  Mix { made_with: @by_tub[number], picked_up: @any_way[number].difference(@by_tub[number]) }
}

// Returns the change to a corrected batch itself, which had been logged on the grinder `was_on`.
pub fn change_by_moving(
  before: State,
  after: State,
  correction: Numbered,
  was_on: Text,
) -> Change? {
  spec is_correction = meaning.in_both(before, after, correction.number)
    == some((Entry { ..correction.entry, grinder_id: was_on }, correction.entry))
  claim if is_sound(before) and is_sound(after) and is_correction {
    match result {
      some(change) => change.batch == correction.number and is_true_change(before, after, change)
      none => not is_affected(before, after, correction.number)
    }
  }

  was = Mix(before, Entry { ..correction.entry, grinder_id: was_on })
  change_of(correction.number, was, Mix(after, correction.entry))
}

pub spec fn are_the_changes(before: State, after: State, changes: [Change]) -> Bool {
  (every change in changes { is_true_change(before, after, change) }) and every number: Int {
    if is_affected(before, after, number) {
      any change in changes { change.batch == number }
    }
  }
}

fn change_of(batch: Int, was: Mix, now: Mix) -> Change? {
  change = Change {
    batch,
    gained: now.picked_up.difference(was.picked_up).into_list(),
    lost: was.picked_up.difference(now.picked_up).into_list(),
    now_made_with: now.made_with.difference(was.made_with).into_list(),
    no_longer_made_with: was.made_with.difference(now.made_with).into_list(),
  }

  if change == (Change { batch, gained: [], lost: [] }) { none } else { change }
}

pub data ChangedBatch {
  number: Int,
  tub_number: Int,
  product: Text,
  gained: Contents,
  lost: Contents,
  now_made_with: Contents,
  no_longer_made_with: Contents,
}

pub fn describe(db: State, change: Change) -> ChangedBatch {
  claim if succeeds { result.number == change.batch }

  entry = logbook.find(db, change.batch)
  :run(run) = entry.work else panic("only a run picks anything up")
  ChangedBatch {
    number: change.batch,
    tub_number: entry.place,
    product: run.product,
    gained: contents.describe(db, Set.of(change.gained)),
    lost: contents.describe(db, Set.of(change.lost)),
    now_made_with: contents.describe(db, Set.of(change.now_made_with)),
    no_longer_made_with: contents.describe(db, Set.of(change.no_longer_made_with)),
  }
}

pub data Retraced { cause: Int, at: Moment, batch: ChangedBatch }

// Returns the retraces that an entry has caused or been through, oldest first.
pub fn involving(db: State, number: Int) -> List<Retraced> {
  saved = db.retraces.all_with_key(it => it.entry, number).values()
  saved.map(it => Retraced { cause: it.cause, at: it.at, batch: describe(db, it.change) })
}

// ## For the proofs

// Two sound logs that have the same entries in every other place.
pub spec fn differ_only_at(before: State, after: State, place: Int) -> Bool {
  is_sound(before)
    and is_sound(after)
    and identical(before.lots, after.lots)
    and identical(before.seasonings, after.seasonings)
    and every number: Int {
      before.entries.row(number) == after.entries.row(number)
        or ((before.entries.row(number)?.place else place) == place
          and after.entries.row(number)?.place == place)
    }
}

pub spec fn differs_on(before: State, after: State, number: Int, grinder_id: Text) -> Bool {
  (was, now) = (before.entries.row(number), after.entries.row(number))
  was != now and (was?.grinder_id == grinder_id or now?.grinder_id == grinder_id)
}

spec fn carrier(db: State, number: Int, batch: Entry) -> Entry? {
  entry = try db.entries.row(number)
  if meaning.carries_to(db, entry, batch.grinder_id, batch.place) { entry } else { none }
}

proof fn same_carriers_leave_the_same(before: State, after: State, batch: Entry) {
  require identical(before.lots, after.lots), identical(before.seasonings, after.seasonings)
  require every source: Int {
    carrier(before, source, batch) == carrier(after, source, batch)
  }

  claim every residue: Residue {
    picks_up(before, batch, residue) == picks_up(after, batch, residue)
  }

  prove every entry: Entry {
    every residue: Residue {
      meaning.brings(before, entry, residue) == meaning.brings(after, entry, residue)
    }
  }

  prove every residue: Residue {
    holds(before, batch.grinder_id, batch.place, residue)
      == holds(after, batch.grinder_id, batch.place, residue)
  }
}

// All that's different is that each of these changes has been added as a retrace.
pub spec fn only_records(before: State, after: State, changes: [Change]) -> Bool {
  identical(after, State { ..before, retraces: after.retraces })
    and (every id: Text {
      if new_retrace(before, after, id) is some(it) { changes.has(it.change) }
    })
    and every change in changes {
      any id: Text {
        new_retrace(before, after, id) is some(it) and it.change == change
      }
    }
}

// Recording the changes alters nothing that any batch picks up, so they're still the right ones.
pub proof fn recording_retraces(before: State, amended: State, after: State, changes: [Change]) {
  require are_the_changes(before, amended, changes), only_records(amended, after, changes)
  require identical(before.retraces, amended.retraces)
  claim are_the_changes(before, after, changes), meaning.is_retraced(before, after)

  prove every batch: Entry {
    every residue: Residue {
      picks_up(amended, batch, residue) == picks_up(after, batch, residue)
    }
  } by {
    same_carriers_leave_the_same(amended, after, batch)
  }

  prove every number: Int {
    is_affected(before, amended, number) == is_affected(before, after, number)
  }

  prove are_the_changes(before, after, changes)
}
