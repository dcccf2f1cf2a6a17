// Finds the batches whose made-with or pick-up a void or a correction changes, and records that.
import server/backend { Tx }
import ./amendments {
  can_only_differ_in, differ_only_at, differs_on, is_passed_on_alike, is_the_change,
}
import ./carryover { Residue, Route }
import ./entry { Change, Entry, Retrace }
import ./history { Mix }
import ./lineage
import ./meaning { is_affected, is_true_change, new_retrace }
import ./sifting { Sifted }
import ./soundness { is_sound }
import ./state { State }
import ./stretches { Numbered }
import ./tubs

// Returns the changes to later batches from striking out or replacing the entry in one place. A
// correction may move it from one grinder to another.
pub fn changes_at(
  before: State,
  after: State,
  place: Int,
  was_on: Text,
  is_on: Text,
) -> List<Change> {
  spec is_just_those = every number: Int {
    every id: Text {
      if differs_on(before, after, number, id) { id == was_on or id == is_on }
    }
  }

  claim if differ_only_at(before, after, place) and is_just_those {
    (every change in result { is_true_change(before, after, change) }) and every number: Int {
      if before.entries.row(number) is not none and is_affected(before, after, number) {
        any change in result { change.batch == number }
      }
    }
  }

  starts = lineage.followers_of(after, was_on, place, :any_way)
    + lineage.followers_of(after, is_on, place, :any_way)
  reached = lineage.walk(after, starts, :onward, :any_way)
  suspects = differences_at(before, after, place, was_on, is_on)
  proof if differ_only_at(before, after, place) and is_just_those {
    amendments.only_these_change(before, after, place, was_on, is_on, starts, reached, suspects)
  }

  compare(
    before,
    after,
    listed(after, reached, if is_on == was_on { none } else { is_on }),
    suspects,
  )
}

// Returns the batches in order, except that those on a grinder that a run has moved to go last.
fn listed(db: State, batches: Set<Int>, moved_to: Text?) -> List<Int> {
  claim every number: Int { result.has(number) == batches.has(number) }

  lineage.in_order(db, batches)
    .sorted_by(it => moved_to == it.entry.grinder_id)
    .map(it => it.number)
}

// Returns what the amended place passes on in one log and not in the other, by a grinder or by its
// tub. Nothing else can differ later on, so nothing else has to be followed.
fn differences_at(
  before: State,
  after: State,
  place: Int,
  was_on: Text,
  is_on: Text,
) -> Set<Residue> {
  claim every residue: Residue {
    if is_sound(before) and is_sound(after) and not result.has(residue) {
      is_passed_on_alike(before, after, place, was_on, is_on, residue)
    }
  }

  var found = in_grinder_of_one(before, after, was_on, place + 1)
  if is_on != was_on {
    found.add_all(in_grinder_of_one(before, after, is_on, place + 1))
  }

  if not tubs.takers_of(after, place).is_empty() {
    found.add_all(in_tub_of_one(before, after, place, :by_tub))
    found.add_all(in_tub_of_one(before, after, place, :any_way))
  }

  found
}

fn in_grinder_of_one(before: State, after: State, id: Text, place: Int) -> Set<Residue> {
  in_just_one(history.carried_to(before, id, place), history.carried_to(after, id, place))
}

fn in_tub_of_one(before: State, after: State, tub_number: Int, route: Route) -> Set<Residue> {
  in_just_one(history.in_tub(before, tub_number, route), history.in_tub(after, tub_number, route))
}

fn in_just_one(was: Set<Residue>, now: Set<Residue>) -> Set<Residue> {
  claim every residue: Residue {
    result.has(residue) == (was.has(residue) != now.has(residue))
  }

  was.difference(now).union(now.difference(was))
}

// Returns the changes to these batches, given that only the `suspects` can differ.
fn compare(before: State, after: State, batches: [Int], suspects: Set<Residue>) -> List<Change> {
  spec is_ready = is_sound(before)
    and is_sound(after)
    and every number in batches { can_only_differ_in(before, after, number, suspects) }

  claim if is_ready {
    (every change in result { is_true_change(before, after, change) }) and every number in batches {
      if is_affected(before, after, number) {
        any change in result { change.batch == number }
      }
    }
  }

  was = Sifted(before, batches, suspects)
  now = Sifted(after, batches, suspects)
  var changes = List<Change>()
  for at, number in batches {
    invariant if is_ready {
      every change in changes { is_true_change(before, after, change) }
    }

    invariant every i in 0..at {
      if is_ready and is_affected(before, after, batches[i]) {
        any change in changes { change.batch == batches[i] }
      }
    }

    if sifted_change(before, after, number, suspects, was, now) is some(change) {
      changes.push(change)
    }
  }

  changes
}

fn sifted_change(
  before: State,
  after: State,
  number: Int,
  suspects: Set<Residue>,
  was: Sifted,
  now: Sifted,
) -> Change? {
  claim if was.is_right(before, suspects)
      and now.is_right(after, suspects)
      and can_only_differ_in(before, after, number, suspects) {
    is_the_change(before, after, number, result)
  }

  change_of(number, was.mix_of(number), now.mix_of(number))
}

// Returns the change to a corrected batch itself, which had been logged on the grinder `was_on`.
pub fn change_by_moving(
  before: State,
  after: State,
  correction: Numbered,
  was_on: Text,
) -> Change? {
  spec is_correction = meaning.in_both(before, after, correction.number)
    == some((Entry { ..correction.entry, grinder_id: was_on }, correction.entry))
  claim if is_sound(before) and is_sound(after) and is_correction {
    is_the_change(before, after, correction.number, result)
  }

  unmoved = Entry { ..correction.entry, grinder_id: was_on }
  prove if is_sound(after) and is_correction {
    correction.entry.takes_only_earlier() and unmoved.takes_only_earlier()
  }

  was = Mix(before, unmoved)
  now = Mix(after, correction.entry)
  found = change_of(correction.number, was, now)
  prove if is_sound(before) and is_sound(after) and is_correction {
    is_affected(before, after, correction.number) == (found is not none)
  }

  found
}

fn change_of(batch: Int, was: Mix, now: Mix) -> Change? {
  claim (result is none) == every residue: Residue {
    was.picked_up.has(residue) == now.picked_up.has(residue)
      and was.made_with.has(residue) == now.made_with.has(residue)
  }

  claim if result is some(change) {
    change.batch == batch
      and is_difference(change.gained, now.picked_up, was.picked_up)
      and is_difference(change.lost, was.picked_up, now.picked_up)
      and is_difference(change.now_made_with, now.made_with, was.made_with)
      and is_difference(change.no_longer_made_with, was.made_with, now.made_with)
  }

  change = Change {
    batch,
    gained: less(now.picked_up, was.picked_up),
    lost: less(was.picked_up, now.picked_up),
    now_made_with: less(now.made_with, was.made_with),
    no_longer_made_with: less(was.made_with, now.made_with),
  }

  is_same = change.gained.is_empty()
    and change.lost.is_empty()
    and change.now_made_with.is_empty()
    and change.no_longer_made_with.is_empty()
  if is_same { none } else { change }
}

spec fn is_difference(found: [Residue], these: Set<Residue>, those: Set<Residue>) -> Bool {
  every residue: Residue {
    found.has(residue) == (these.has(residue) and not those.has(residue))
  }
}

fn less(these: Set<Residue>, those: Set<Residue>) -> List<Residue> {
  claim is_difference(result, these, those)
  claim if result.size > 0 { these.has(result[0]) and not those.has(result[0]) }

  these.difference(those).into_list()
}

// Saves each change as a retrace. `cause` is the number of the voided entry, or of the correction.
pub fn record(edit db: State, edit tx: Tx, cause: Int, changes: [Change]) {
  claim amendments.only_records(old db, db, changes)
  claim every id: Text {
    if new_retrace(old db, db, id) is some(it) { it.cause == cause and it.at == old tx.now }
  }

  for at, change in changes {
    invariant every id: Text {
      if (old db).retraces.row(id) is not none { db.retraces.row(id) == (old db).retraces.row(id) }
    }

    invariant every id: Text {
      if new_retrace(old db, db, id) is some(it) {
        changes.has(it.change) and it.cause == cause and it.at == old tx.now
      }
    }

    invariant every i in 0..at {
      any id: Text {
        new_retrace(old db, db, id) is some(it) and it.change == changes[i]
      }
    }

    db.retraces.insert(tx.new_id(), Retrace { cause, at: tx.now, change })
  }
}
