// The seasonings, and the allergens in each.
import calls
import fields
import server/backend { Tx }
import ../share/spelling
import ./access
import ./naming
import ./state { Name, State }
import ./stock { Allergen }

pub data Seasoning { key id: Text, name: Text, allergens: List<Allergen>, is_retired: Bool }

pub Seasoning is fields.Fields

fn saved_seasoning(db: State, id: Str) -> stock.Seasoning {
  db.seasonings.get(id) else fail calls.not_found("There's no such seasoning.")
}

pub fn find(db: State, id: Str) -> Seasoning {
  saved = saved_seasoning(db, id)
  Seasoning { id, name: saved.name, allergens: saved.allergens, is_retired: saved.is_retired }
}

// Fails unless each id is a different seasoning's.
pub fn check_ids(db: State, ids: [Text]) {
  for id in ids { _ = saved_seasoning(db, id) }
  if Set.of(ids).size < ids.size { fail calls.invalid("A seasoning is listed twice.") }
}

export query list(db: State) -> List<Seasoning> {
  db.seasonings.all().keys().map(id => find(db, id)).sorted_by(it => spelling.key(it.name))
}

export mutation add(edit db: State, edit tx: Tx, name: Name, allergens: List<Allergen>) -> Text {
  access.permit(tx.role, :keep_recipes)
  if naming.is_taken(db.seasonings, name, it => it.name) {
    fail calls.invalid("Another seasoning has that name.", field: "name")
  }

  id = tx.new_id()
  db.seasonings.insert(id, stock.Seasoning {
    name,
    allergens: Allergen.all.filter(it => allergens.has(it)),
  })

  id
}

// For an allergen that was missed, or that a supplier has since owned up to.
export mutation declare(edit db: State, edit tx: Tx, id: Text, allergens: List<Allergen>) {
  access.permit(tx.role, :keep_recipes)
  saved = saved_seasoning(db, id)
  together = Allergen.all.filter(it => saved.allergens.has(it) or allergens.has(it))
  db.seasonings.put(id, stock.Seasoning { ..saved, allergens: together })
}

export mutation set_retired(edit db: State, edit tx: Tx, id: Text, is_retired: Bool) {
  access.permit(tx.role, :keep_recipes)
  db.seasonings.put(id, stock.Seasoning { ..saved_seasoning(db, id), is_retired })
}
