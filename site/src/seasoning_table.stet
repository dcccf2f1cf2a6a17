// The seasonings and their allergens, with the head butcher's dialogs for them.
import router
import extra/data_table
import widgets/dialog
import ../../src/seasonings { Seasoning }
import ../../src/stock { Allergen }
import ./layout { Field, FormButtons, HeadButcherOnly }
import ./tags { AllergenTags }

const columns = [
  data_table.column("name", "Seasoning", cell_class: "wrap"),
  data_table.column("contains", "Allergens", cell_class: "wrap", has_data: false),
  data_table.actions_column("Actions", width: 290),
]

pub view SeasoningTable(shelf: List<Seasoning>) {
  live table = data_table.table(shelf, it => it.id, columns)
  var is_adding = false
  var declaring: Seasoning? = none

  <header>
    <h2>"Seasonings"</h2>
    <HeadButcherOnly>
      <button on.click={@is_adding = true}>"Add a seasoning"</button>
    </HeadButcherOnly>
  </header>
  <data_table.Table
    class="ruled"
    table={@table}
    label="Seasonings"
    empty="There are no seasonings yet."
  >
    view cell(seasoning, field) {
      match field {
        "name" => <span class.muted={seasoning.is_retired}>
          {seasoning.name}
          if seasoning.is_retired { " (retired)" }
        </span>
        "contains" => <AllergenTags allergens={seasoning.allergens}/>
        else => <SeasoningButtons seasoning={seasoning} on.declare={@declaring = seasoning}/>
      }
    }
  </data_table.Table>
  <data_table.Footer table={@table} label="Pages of seasonings"/>
  if @is_adding { <NewSeasoningDialog on.close={@is_adding = false}/> }
  if @declaring is some(seasoning) {
    <DeclareDialog seasoning={seasoning} on.close={@declaring = none}/>
  }
}

view SeasoningButtons(seasoning: Seasoning, on.declare) {
  <HeadButcherOnly>
    <div class="row row-buttons">
      <button class="small" aria-label="Add allergen to {seasoning.name}" on.click={on.declare()}>
        "Add allergen"
      </button>
      verb = if seasoning.is_retired { "Bring back" } else { "Retire" }
      <button
        class="small"
        aria-label="{verb} {seasoning.name}"
        on.click={await Server.seasonings.set_retired(seasoning.id, not seasoning.is_retired)}
      >
        {verb}
      </button>
      <a
        class="button small"
        href="/recipes/seasonings/{seasoning.id}"
        aria-label="Trace {seasoning.name}"
      >
        "Trace"
      </a>
    </div>
  </HeadButcherOnly>
}

view NewSeasoningDialog(on.close) {
  <dialog.Dialog aria-label="New seasoning" on.close={on.close()}>
    <form
      on.submit={
        _ = await Server.seasonings.add(form)
        on.close()
      }
    >
      <h2>"New seasoning"</h2>
      <Field label="Name" name="name" required autocomplete="off"/>
      <AllergenBoxes choices={Allergen.all}/>
      <FormButtons save="Add seasoning" on.cancel={on.close()}/>
    </form>
  </dialog.Dialog>
}

view DeclareDialog(seasoning: Seasoning, on.close) {
  <dialog.Dialog aria-label="Add an allergen" on.close={on.close()}>
    <form
      on.submit={
        // allow(unchecked-edit): This only adds allergens, so it replaces nothing.
        await Server.seasonings.declare(seasoning.id, form)
        router.push("/recipes/seasonings/{seasoning.id}")
      }
    >
      <h2>"What else is in {seasoning.name}?"</h2>
      <p>
        "It will show in every batch that has used this seasoning or followed it, and you'll be shown that list. If only new stock has it, add a new seasoning instead."
      </p>
      <AllergenBoxes choices={Allergen.all.filter(it => not seasoning.allergens.has(it))}/>
      <FormButtons save="Declare" on.cancel={on.close()}/>
    </form>
  </dialog.Dialog>
}

view AllergenBoxes(choices: [Allergen]) {
  <fieldset class="boxes">
    <legend>"Allergens, which can't be taken off later"</legend>
    for allergen in choices key allergen {
      <label><input type="checkbox" name="allergens" value={allergen.name}/>{allergen.label}</label>
    }
  </fieldset>
}
