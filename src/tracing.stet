// What the head butcher does when a supplier queries a lot.
import fields
import server/backend { Tx, User }
import ./access
import ./carryover { Exposure }
import ./entry { Kg }
import ./history { Numbered }
import ./logbook { Line }
import ./lots { Lot }
import ./state { State }
import ./stock

pub data TracedBatch { line: Line, exposure: Exposure }

pub TracedBatch is fields.Fields

pub data Tally { batches: Int, weight: Kg }

// `still_in` names the grinders that haven't been cleaned of the lot, and `voided` has the voided
// runs that named it, which aren't counted.
pub data Trace {
  lot: Lot,
  batches: List<TracedBatch>,
  used: Tally,
  followed: Tally,
  total: Tally,
  still_in: List<Text>,
  voided: List<Line>,
}

export query of_lot(user: User, db: State, id: Text) -> Trace {
  access.permit(user.role, :trace)
  trace_of(db, id)
}

pub fn trace_of(db: State, id: Text) -> Trace {
  batches = batches_touched_by(db, id)
  naming_it =
    db.entries.all_with_key(it => it.lot, id).keys().map(number => logbook.line_of(db, number))
  Trace {
    lot: lots.find(db, id),
    batches,
    used: tally(batches.filter(it => it.exposure is :used)),
    followed: tally(batches.filter(it => it.exposure is :followed)),
    total: tally(batches),
    still_in: grinders_holding(db, id),
    voided: naming_it.filter(line => line.voided is not none),
  }
}

// Returns them in the order that they were ground.
fn batches_touched_by(db: State, lot_id: Text) -> List<TracedBatch> {
  var batches = List<TracedBatch>()
  for grinder_id in db.grinders.all().keys() {
    entries = within_reach(db, grinder_id, lot_id)
    steps = entries.map(it => history.step_of(db, it.entry))
    for at, exposure in carryover.follow(steps, :lot(lot_id)) {
      if exposure is :clear { continue }
      batches.push(TracedBatch { line: logbook.line_of(db, entries[at].number), exposure })
    }
  }

  batches.sorted_by(
    batch => db.entries.get(batch.line.number)?.place else panic("it was just found")
  )
}

// Returns a grinder's entries from the lot's first run there to the clean-down after its last.
fn within_reach(db: State, grinder_id: Text, lot_id: Text) -> List<Numbered> {
  runs = db.entries.all_with_key(it => it.lot, lot_id).values()
  places = runs.filter(run => run.grinder_id == grinder_id).map(run => run.place)
  (some(first), some(last)) = (places.min(), places.max()) else return []
  history.between(db, grinder_id, first, last) + history.following(db, grinder_id, last)
}

fn tally(batches: [TracedBatch]) -> Tally {
  weight = batches.sum(batch => batch.line.run?.weight else panic("only a run is traced"))
  Tally { batches: batches.size, weight }
}

fn grinders_holding(db: State, lot_id: Text) -> List<Text> {
  var names = List<Text>()
  for row in db.grinders.all() {
    if history.carried_to(db, row.key(), db.next_number()).has(:lot(lot_id)) {
      names.push(row.value().details.name)
    }
  }

  names
}

// A queried lot is marked on every screen, so that cutters leave it alone.
export mutation set_queried(edit db: State, edit tx: Tx, id: Text, is_queried: Bool) {
  access.permit(tx.role, :flag_lots)
  db.lots.put(id, stock.Lot { ..lots.saved_lot(db, id), is_queried })
}
