// The shop's machines.
import calls { Edit }
import server/backend { Tx }
import ./access
import ./naming
import ./state { GrinderDetails, State }

pub data Grinder { key id: Text, details: GrinderDetails, is_retired: Bool }

pub fn find(db: State, id: Str) -> Grinder {
  saved = db.grinders.get(id) else fail calls.not_found("There's no such grinder.")
  Grinder { id, details: saved.details, is_retired: saved.is_retired }
}

export query list(db: State) -> List<Grinder> { db.grinders.all().keys().map(id => find(db, id)) }

export mutation add(edit db: State, edit tx: Tx, details: GrinderDetails) -> Text {
  access.permit(tx.role, :keep_grinders)
  id = tx.new_id()
  check_name_is_free(db, id, details.name)
  db.grinders.insert(id, state.Grinder { details })
  id
}

export mutation update(
  edit db: State,
  edit tx: Tx,
  id: Text,
  change: Edit<GrinderDetails>,
) -> GrinderDetails {
  access.permit(tx.role, :keep_grinders)
  grinder = find(db, id)
  details = change.over(grinder.details)
  check_name_is_free(db, id, details.name)
  db.grinders.put(id, state.Grinder { details, is_retired: grinder.is_retired })
  details
}

export mutation set_retired(edit db: State, edit tx: Tx, id: Text, is_retired: Bool) {
  access.permit(tx.role, :keep_grinders)
  db.grinders.put(id, state.Grinder { details: find(db, id).details, is_retired })
}

// With two of one name, a clean-down could be logged on the wrong machine.
fn check_name_is_free(db: State, id: Str, name: Str) {
  if naming.is_taken(db.grinders, name, it => it.details.name, own_id: id) {
    fail calls.invalid("Another grinder has that name.", field: "name")
  }
}
