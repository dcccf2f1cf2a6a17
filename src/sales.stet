// Marks a tub as sold, or takes the mark off. Each call takes any of the tub's numbers. A mark is
// kept beside the log, since it isn't an entry, and has to outlast a void or a correction.
import calls
import server/backend { Tx }
import ./entry { Signature }
import ./meaning { is_batch_at }
import ./soundness { is_sound }
import ./state { State }
import ./tubs

export mutation mark(edit db: State, edit tx: Tx, number: Int) {
  spec tub = (old db).entries.row(number)?.place else number
  spec own = Signature { user_id: old tx.user_id, at: old tx.now }
  claim if is_sound(old db) {
    succeeds == any batch: Int { is_batch_at(old db, batch, tub) }
  }

  claim if succeeds { db.sold.row(tub) == some((old db).sold.row(tub) else own) }
  claim changes_only_the_mark(old db, db, tub)

  tub_number = tubs.tub_number_of(db, number)
  if tubs.batch_in(db, tub_number) is none { fail calls.invalid(tubs.why_missing(db, tub_number)) }
  if db.sold.has(tub_number) { return }
  db.sold.insert(tub_number, Signature { user_id: tx.user_id, at: tx.now })
}

export mutation unmark(edit db: State, number: Int) {
  spec tub = (old db).entries.row(number)?.place else number
  claim not meaning.is_sold(db, tub)
  claim changes_only_the_mark(old db, db, tub)

  db.sold.remove(tubs.tub_number_of(db, number))
}

spec fn changes_only_the_mark(before: State, after: State, tub_number: Int) -> Bool {
  identical(after, State { ..before, sold: after.sold })
    and after.sold.differs_only_at(before.sold, tub_number)
}
