// Finds the batches whose carryover a void or a correction changes.
import ./contents { Contents }
import ./entry { Change, Entry }
import ./history
import ./logbook
import ./state { State }

// Compares what the batches after an entry pick up, in the log as it was and as it's going to be.
// Nothing can change beyond the grinder's next clean-down.
pub fn changes_after(entry: Entry, before: State, after: State) -> List<Change> {
  var changes = List<Change>()
  for later in history.following(after, entry.grinder_id, entry.place) {
    (was, now) =
      (history.picked_up_by(before, later.entry), history.picked_up_by(after, later.entry))
    (gained, lost) = (now.difference(was), was.difference(now))
    if gained.size + lost.size > 0 {
      changes.push(Change {
        batch: later.number,
        gained: gained.into_list(),
        lost: lost.into_list(),
      })
    }
  }

  changes
}

pub data ChangedBatch { number: Int, product: Text, gained: Contents, lost: Contents }

pub fn describe(db: State, change: Change) -> ChangedBatch {
  :run(run) = logbook.find(db, change.batch).work else panic("only a run picks anything up")
  ChangedBatch {
    number: change.batch,
    product: run.product,
    gained: contents.describe(db, Set.of(change.gained)),
    lost: contents.describe(db, Set.of(change.lost)),
  }
}

pub data Retraced { cause: Int, at: Moment, batch: ChangedBatch }

// Returns the retraces that an entry has caused or been through, oldest first.
pub fn involving(db: State, number: Int) -> List<Retraced> {
  saved = db.retraces.all_with_key(it => it.entry, number).values()
  saved.map(it => Retraced { cause: it.cause, at: it.at, batch: describe(db, it.change) })
}
