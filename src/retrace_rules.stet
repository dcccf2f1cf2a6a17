// The tests that tie a void or a correction to its retraces. They work out the changes in one pass
// of their own, and not with retrace.stet, so that one slip can't change both.
import server/saved_state { Tx }
import ./carryover { Residue, Step }
import ./entry { Change, Entry }
import ./history
import ./state { State }

// Whether a save has voided this entry, or added it as a correction.
pub fn is_amendment(was: Entry?, now: Entry?) -> Bool {
  (was?.void is none and now?.void is not none) or (was is none and now?.corrects is not none)
}

pub spec fn amends_the_log(before: State, after: State) -> Bool {
  any number: Int {
    is_amendment(before.entries.row(number), after.entries.row(number))
  }
}

pub fn retraces_have_causes(before: State, after: State, tx: Tx) -> Bool {
  after.retraces.all_changes(before.retraces, (_, was, now) => {
    (none, some(added)) = (was, now) else return true
    added.at == tx.now
      and is_amendment(before.entries.get(added.cause), after.entries.get(added.cause))
  })
}

data Difference { gained: Set<Residue>, lost: Set<Residue> }

pub fn amendments_are_retraced(before: State, after: State) -> Bool {
  // The sample's batches come in the same save as its void, so there's nothing to compare them
  // with.
  if before.is_empty_shop() { return true }

  var due = Map<Int, Difference>(), recorded = List<Change>()
  _ = after.entries.all_changes(before.entries, (number, was, now) => {
    if is_amendment(was, now) and now is some(entry) {
      add_differences(before, after, entry, edit due)
      if was is none and own_difference(before, after, entry) is some(own) { due[number] = own }
    }

    true
  })

  _ = after.retraces.all_changes(before.retraces, (_, _, now) => {
    if now is some(retrace) { recorded.push(retrace.change) }
    true
  })

  recorded.size == due.size
    and due == Map.of(
      recorded,
      it => (it.batch, Difference { gained: Set.of(it.gained), lost: Set.of(it.lost) }),
    )
}

// Follows the grinder on from an amended entry, in both logs at once.
fn add_differences(before: State, after: State, amended: Entry, edit due: Map<Int, Difference>) {
  (grinder_id, place) = (amended.grinder_id, amended.place)
  var held = history.carried_to(before, grinder_id, place)
  var holds = history.carried_to(after, grinder_id, place)
  last = history.next_cleaned(after, grinder_id, place)
  for later in history.between(after, grinder_id, place, last) {
    old_step = before.entries.get(later.number).map(it => history.step_of(before, it)) else :voided
    new_step = history.step_of(after, later.entry)
    take_step(edit held, old_step)
    take_step(edit holds, new_step)
    if old_step is :run(_) and new_step is :run(_) and difference(held, holds) is some(found) {
      due[later.number] = found
    }
  }
}

// Puts a correction's run through the grinder that it was first logged on, and through its own.
fn own_difference(before: State, after: State, correction: Entry) -> Difference? {
  replaced = try before.entries.get(try correction.corrects?.number)
  var held = history.carried_to(before, replaced.grinder_id, correction.place)
  var holds = history.carried_to(after, correction.grinder_id, correction.place)
  step = history.step_of(after, correction)
  take_step(edit held, step)
  take_step(edit holds, step)
  difference(held, holds)
}

fn difference(held: Set<Residue>, holds: Set<Residue>) -> Difference? {
  if held == holds { return none }
  Difference { gained: holds.difference(held), lost: held.difference(holds) }
}

fn take_step(edit held: Set<Residue>, step: Step<Residue>) {
  match step {
    :run(residues) => for residue in residues { _ = held.add(residue) }
    :clean_down => held = Set()
    :voided => {}
  }
}
