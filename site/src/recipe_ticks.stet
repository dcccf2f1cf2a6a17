// A run's product and seasonings, and the ticks that a recipe makes. `from_recipe` has those that
// the last recipe made, and any other tick is the cutter's own.
import editing { Draft }
import text_search
import widgets/combobox
import ../../share/spelling
import ../../src/entry { Run }
import ../../src/recipes { Recipe }
import ../../src/seasonings { Seasoning }
import ./recipe_forms { SeasoningBoxes }

// Returns the seasonings of the recipe that a product names, if it names one. Accents may be left
// off, unless they're all that tells two recipes apart.
fn seasonings_for(product: Str, book: [Recipe]) -> List<Text> {
  name = spelling.key(product)
  alike =
    book.filter(it => text_search.fold(spelling.key(it.details.name)) == text_search.fold(name))
  exact = alike.filter(it => spelling.key(it.details.name) == name)
  (exact + alike).first()?.details.seasoning_ids else []
}

// The log doesn't say which ticks a recipe made, so a correction goes by the recipe as it reads
// today.
pub fn made_by_recipe(logged: Run, book: [Recipe]) -> List<Text> {
  called_for = seasonings_for(logged.product, book)
  logged.seasoning_ids.filter(id => called_for.has(id))
}

// A recipe can be picked, and any other product typed.
pub view ProductField(edit run: Draft<Run>, edit from_recipe: Draft<List<Text>>, book: [Recipe]) {
  live typed = @run.product.text()
  live matches = book.filter(it => text_search.contains(it.details.name, @typed))

  // Replaces the last recipe's ticks, and leaves the cutter's own alone.
  fn pick(recipe: Recipe) {
    own = ids_in(@run.seasoning_ids).filter(id => not ids_in(@from_recipe).has(id))
    added = recipe.details.seasoning_ids.filter(id => not own.has(id))
    @run.product.set(recipe.details.name)
    @run.seasoning_ids.set(own + added)
    @from_recipe.set(added)
  }

  <div class="product">
    <label for="product">"Product"</label>
    <combobox.Combobox
      id="product"
      placeholder="Pick a recipe, or type a name"
      text={@typed}
      options={@matches}
      no_options=""
      form-part={edit @run.product}
      on.input={editing.enter(edit @run.product, value)}
      on.pick={pick(value)}
    >
      view row(recipe) { {recipe.details.name} }
    </combobox.Combobox>
  </div>
}

pub view SeasoningFields(
  edit run: Draft<Run>,
  edit from_recipe: Draft<List<Text>>,
  book: [Recipe],
  shelf: [Seasoning],
  offers_retired: Bool,
) {
  live called_for = seasonings_for(@run.product.text(), book)

  // A box that's unticked and then ticked again is the cutter's own.
  fn note_press(id: Str) {
    @from_recipe.set(ids_in(@from_recipe).filter(it => it != id))
  }

  <SeasoningBoxes
    shelf={shelf}
    ids={edit @run.seasoning_ids}
    even_if_retired={if offers_retired { shelf.map(it => it.id) } else { @called_for }}
    on.press={note_press(value)}
  />
  <LeftOut called_for={@called_for} ticked={ids_in(@run.seasoning_ids)} shelf={shelf}/>
}

fn ids_in(ticks: Draft<List<Text>>) -> List<Text> { ticks.value() else [] }

// Someone who types a recipe's name in full gets no ticks, and an allergen could go unlogged.
view LeftOut(called_for: [Text], ticked: [Text], shelf: [Seasoning]) {
  missing = shelf.filter(it => called_for.has(it.id) and not ticked.has(it.id))

  if not missing.is_empty() {
    <p class="alert warning" role="status">
      "The recipe also takes: {missing.map(it => it.name).join(", ")}. Tick whatever went in."
    </p>
  }
}
