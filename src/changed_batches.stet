// Retraces, and the changes that a void would make, as a screen shows them.
import ./contents { Contents }
import ./entry { Change }
import ./logbook
import ./state { State }

pub data ChangedBatch {
  number: Int,
  tub_number: Int,
  product: Text,
  gained: Contents,
  lost: Contents,
  now_made_with: Contents,
  no_longer_made_with: Contents,
}

pub fn describe(db: State, change: Change) -> ChangedBatch {
  claim if succeeds { result.number == change.batch }

  entry = logbook.find(db, change.batch)
  :run(run) = entry.work else panic("only a run picks anything up")
  ChangedBatch {
    number: change.batch,
    tub_number: entry.place,
    product: run.product,
    gained: contents.describe(db, Set.of(change.gained)),
    lost: contents.describe(db, Set.of(change.lost)),
    now_made_with: contents.describe(db, Set.of(change.now_made_with)),
    no_longer_made_with: contents.describe(db, Set.of(change.no_longer_made_with)),
  }
}

pub data Retraced { cause: Int, at: Moment, batch: ChangedBatch }

// Returns the retraces that an entry has caused or been through, oldest first.
pub fn retraces_of(db: State, number: Int) -> List<Retraced> {
  saved = db.retraces.all_with_key(it => it.entry, number).values()
  saved.map(it => Retraced { cause: it.cause, at: it.at, batch: describe(db, it.change) })
}
