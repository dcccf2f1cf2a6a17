// The dialogs that add a recipe and edit one.
import editing { Draft }
import widgets/dialog
import ../../src/recipes { Recipe }
import ../../src/seasonings { Seasoning }
import ../../src/stock { RecipeDetails }
import ./layout { Field, FormButtons }

pub view NewRecipeDialog(shelf: [Seasoning], on.close) {
  var draft = Draft<RecipeDetails>.blank()

  <dialog.Dialog aria-label="New recipe" on.close={on.close()}>
    <form
      edits={edit @draft}
      key={1}
      on.submit={
        await Server.recipes.add(form)
        on.close()
      }
    >
      <h2>"New recipe"</h2>
      <Field label="Name" value={edit @draft.name} required/>
      <SeasoningBoxes shelf={shelf} ids={edit @draft.seasoning_ids}/>
      <FormButtons save="Add recipe" on.cancel={on.close()}/>
    </form>
  </dialog.Dialog>
}

pub view RecipeEditor(recipe: Recipe, shelf: [Seasoning], on.close) {
  var draft = Draft.of(recipe.details)

  <dialog.Dialog aria-label="Edit recipe" on.close={on.close()}>
    <form
      edits={edit @draft}
      key={recipe.id}
      on.submit={
        await Server.recipes.update(recipe.id, form)
        on.close()
      }
    >
      <h2>"Edit recipe"</h2>
      <Field label="Name" value={edit @draft.name} required/>
      <SeasoningBoxes
        shelf={shelf}
        ids={edit @draft.seasoning_ids}
        even_if_retired={recipe.details.seasoning_ids}
      />
      <FormButtons save="Save" on.cancel={on.close()}/>
    </form>
  </dialog.Dialog>
}

// A retired seasoning only has a box while it's ticked, unless it's in `even_if_retired`.
pub view SeasoningBoxes(
  shelf: [Seasoning],
  edit ids: Draft<List<Text>>,
  even_if_retired: [Text] = [],
  on.press: Text,
) {
  live ticked = @ids.value() else []

  <fieldset class="boxes">
    <legend>"Seasonings"</legend>
    if shelf.is_empty() { <p class="muted">"None have been added yet."</p> }
    for seasoning in shelf
        if not seasoning.is_retired
          or even_if_retired.has(seasoning.id)
          or @ticked.has(seasoning.id) {
      <label>
        <input
          type="checkbox"
          aria-label={seasoning.name}
          value={seasoning.id}
          checked={edit @ids}
          on.change={on.press(seasoning.id)}
        />
        <span>
          {seasoning.name}<small>{seasoning.allergens.map(it => Text(it.label)).join(", ")}</small>
        </span>
      </label>
    }
  </fieldset>
}
