// The recipes and seasonings, which everyone reads and the head butcher keeps.
import calls
import extra/data_table
import widgets/dialog
import ../../src/recipes { Recipe }
import ../../src/seasonings
import ./layout { Heading, HeadButcherOnly, Shell }
import ./mixing
import ./recipe_forms { NewRecipeDialog, RecipeEditor }
import ./seasoning_table { SeasoningTable }
import ./tags { AllergenTags }

const columns = [
  data_table.column("details.name", "Product", cell_class: "wrap"),
  data_table.column("takes", "Seasoned with", cell_class: "wrap", has_data: false),
  data_table.column("contains", "Allergens", cell_class: "wrap", has_data: false),
  data_table.actions_column("Actions", width: 160),
]

view RecipesScreen() at "/recipes" in Shell {
  live book = await Server.recipes.list()
  live shelf = await Server.seasonings.list()
  live table = data_table.table(@book, it => it.id, columns)
  var is_adding = false
  var edited_id: Text? = none

  <Heading section="Section 4" title="Recipes">
    <HeadButcherOnly>
      <button class="primary" on.click={@is_adding = true}>"Add a recipe"</button>
    </HeadButcherOnly>
  </Heading>
  <data_table.Table
    table={@table}
    label="Recipes"
    empty="There are no recipes yet."
    class="ruled recipes"
  >
    view cell(recipe, field) {
      used = @shelf.filter(it => recipe.details.seasoning_ids.has(it.id))
      match field {
        "details.name" => <strong>{recipe.details.name}</strong>
        "takes" => if used.is_empty() { "Nothing" } else { {used.map(it => it.name).join(", ")} }
        "contains" => <AllergenTags allergens={mixing.allergens_in(used)}/>
        else => <RecipeButtons recipe={recipe} on.edit={@edited_id = recipe.id}/>
      }
    }
  </data_table.Table>
  <data_table.Footer table={@table} label="Pages of recipes"/>
  <section><SeasoningTable shelf={@shelf}/></section>

  if @is_adding {
    <NewRecipeDialog shelf={@shelf} on.close={@is_adding = false}/>
  }
  for recipe in @book if recipe.id == @edited_id {
    <RecipeEditor recipe={recipe} shelf={@shelf} on.close={@edited_id = none}/>
  }
}

view RecipeButtons(recipe: Recipe, on.edit) {
  live name = recipe.details.name
  live decision = calls.deciding_on(recipe)

  <HeadButcherOnly>
    <div class="row row-buttons">
      <button class="small" aria-label="Edit {@name}" on.click={on.edit()}>"Edit"</button>
      <button
        class="small"
        aria-label="Remove {@name}"
        on.click={
          if await dialog.confirm(
            "Remove {@name}?",
            "Its batches stay in the log.",
            accept: "Remove it",
            is_destructive: true,
          ) {
            await Server.recipes.remove(@decision.seen)
          }
        }
      >
        "Remove"
      </button>
    </div>
  </HeadButcherOnly>
}
