// The shop's products, each with the seasonings that it usually takes.
import calls { Edit, Seen }
import fields
import server/backend { Tx }
import ../share/spelling
import ./access
import ./naming
import ./seasonings
import ./state { State }
import ./stock { RecipeDetails }

pub data Recipe { key id: Text, details: RecipeDetails }

pub Recipe is fields.Fields

fn find(db: State, id: Str) -> Recipe {
  saved = db.recipes.get(id) else fail calls.not_found("That recipe has been removed.")
  Recipe { id, details: saved.details }
}

export query list(db: State) -> List<Recipe> {
  db.recipes.all().keys().map(id => find(db, id)).sorted_by(it => spelling.key(it.details.name))
}

export mutation add(edit db: State, edit tx: Tx, details: RecipeDetails) {
  access.permit(tx.role, :keep_recipes)
  save(edit db, tx.new_id(), details)
}

export mutation update(
  edit db: State,
  edit tx: Tx,
  id: Text,
  change: Edit<RecipeDetails>,
) -> RecipeDetails {
  access.permit(tx.role, :keep_recipes)
  details = change.over(find(db, id).details)
  save(edit db, id, details)
  details
}

export mutation remove(edit db: State, edit tx: Tx, seen: Seen<Recipe>) {
  access.permit(tx.role, :keep_recipes)
  seen.check_unchanged(find(db, seen.value.id))
  db.recipes.remove(seen.value.id)
}

fn save(edit db: State, id: Str, details: RecipeDetails) {
  seasonings.check_ids(db, details.seasoning_ids)
  if naming.is_taken(db.recipes, details.name, it => it.details.name, own_id: id) {
    fail calls.invalid("Another recipe has that name.", field: "name")
  }

  db.recipes.put(id, stock.Recipe { details })
}
