// The suppliers' lots, which anyone may book in.
import calls { Edit }
import fields
import extra/data_table { Query, ServerPage }
import server/backend { Tx }
import ../share/spelling
import ./access
import ./state { State }
import ./stock { LotDetails }

pub data Lot {
  key id: Text,
  details: LotDetails,
  is_used_up: Bool,
  is_queried: Bool,
  is_logged: Bool,
}

pub Lot is fields.Fields

pub fn saved_lot(db: State, id: Str) -> stock.Lot {
  db.lots.get(id) else fail calls.not_found("There's no such lot.")
}

pub fn find(db: State, id: Str) -> Lot {
  claim if succeeds {
    result.id == id and db.lots.row(id)?.details == result.details
  }

  stock.Lot { details, is_used_up, is_queried } = saved_lot(db, id)
  Lot { id, details, is_used_up, is_queried, is_logged: db.is_lot_logged(id) }
}

// Gives the newest first.
export query list(db: State, query: Query) -> ServerPage<Lot> {
  words = query.search_words()
  var found = db.lots.all().reversed().keys().map(id => find(db, id))
  found.retain(lot => words.all(word => spelling.has_word(label_text(db, lot.id), word)))
  query.page_of(found)
}

// The words by which a search finds a lot.
pub fn label_text(db: State, id: Str) -> Text {
  details = saved_lot(db, id).details
  "{details.code} {details.supplier} {details.species.label} {details.cut}"
}

pub type Reach = recent | every_lot

// What a run's form offers. A recent lot stays on offer once it's used up, since its last run may
// not have been logged yet.
export query choices(db: State, reach: Reach) -> List<Lot> {
  var offered = List<Lot>()
  for age, id in db.lots.all().reversed().keys() {
    lot = find(db, id)
    if reach is :every_lot or age < recent_lots or not lot.is_used_up { offered.push(lot) }
  }

  offered.sorted_by(lot => Int(lot.details.species))
}

const recent_lots = 20

// For a form to follow the lots in its rows that are no longer on offer.
export query look_up(db: State, ids: List<Text>) -> List<Lot> {
  Set.of(ids).keys().filter(id => db.lots.has(id)).map(id => find(db, id))
}

export mutation book_in(edit db: State, edit tx: Tx, details: LotDetails) -> Text {
  id = tx.new_id()
  check_is_new(db, details)
  db.lots.insert(id, stock.Lot { details })
  id
}

export mutation update(
  edit db: State,
  edit tx: Tx,
  id: Text,
  change: Edit<LotDetails>,
) -> LotDetails {
  saved = saved_lot(db, id)
  if db.is_lot_logged(id) {
    fail calls.invalid(
      "This lot is in the log, so it can't be changed. Book in the right one, and ask the head butcher to correct the runs."
    )
  }

  if saved.is_queried { access.permit(tx.role, :edit_queried) }
  details = change.over(saved.details)

  // An older log may have twins, whose cuts can still be mended.
  if details.identity() != saved.details.identity() { check_is_new(db, details) }
  db.lots.put(id, stock.Lot { ..saved, details })
  details
}

export mutation set_used_up(edit db: State, id: Text, is_used_up: Bool) {
  db.lots.put(id, stock.Lot { ..saved_lot(db, id), is_used_up })
}

fn check_is_new(db: State, details: LotDetails) {
  if db.lots.count_by(it => it.identity, details.identity()) > 0 {
    fail calls.invalid("That lot has already been booked in.", field: "code")
  }
}
