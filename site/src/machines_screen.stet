// Where the head butcher adds, renames and retires grinders.
import editing { Draft }
import widgets/dialog
import ../../src/grinders { Grinder }
import ../../src/state { GrinderDetails, Model }
import ./drawings { GrinderDrawing }
import ./layout { Field, FormButtons, Heading, HeadButcherOnly, Shell }

view MachinesScreen() at "/machines" in Shell {
  live machines = await Server.grinders.list()
  var is_adding = false

  <Heading section="Section 5" title="Machines">
    <HeadButcherOnly>
      <button class="primary" on.click={@is_adding = true}>"Add a grinder"</button>
    </HeadButcherOnly>
  </Heading>
  if @machines.is_empty() { <p class="empty">"There are no grinders yet."</p> }
  <div class="plates">
    for grinder in @machines { <MachineCard grinder={grinder}/> }
  </div>
  if @is_adding { <NewGrinderDialog on.close={@is_adding = false}/> }
}

view MachineCard(grinder: Grinder) {
  live name = grinder.details.name
  var is_editing = false

  <article class="card stack">
    <div class="row">
      <h2>{@name}</h2>
      if grinder.is_retired { <span class="badge end">"Retired"</span> }
    </div>
    <figure>
      <GrinderDrawing model={grinder.details.model}/>
      <figcaption>{grinder.details.model.label}</figcaption>
    </figure>
    <HeadButcherOnly>
      <div class="row">
        <button aria-label="Edit {@name}" on.click={@is_editing = true}>"Edit"</button>
        verb = if grinder.is_retired { "Bring back" } else { "Retire" }
        <button
          aria-label="{verb} {@name}"
          on.click={await Server.grinders.set_retired(grinder.id, not grinder.is_retired)}
        >
          {verb}
        </button>
      </div>
    </HeadButcherOnly>
    if @is_editing {
      <GrinderEditor grinder={grinder} on.close={@is_editing = false}/>
    }
  </article>
}

view NewGrinderDialog(on.close) {
  var draft = Draft<GrinderDetails>.blank().preset((edit new) => new.model.set(:bench))

  <dialog.Dialog aria-label="New grinder" on.close={on.close()}>
    <form
      edits={edit @draft}
      key={1}
      on.submit={
        _ = await Server.grinders.add(form)
        on.close()
      }
    >
      <h2>"New grinder"</h2>
      <GrinderFields details={edit @draft}/>
      <FormButtons save="Add grinder" on.cancel={on.close()}/>
    </form>
  </dialog.Dialog>
}

view GrinderEditor(grinder: Grinder, on.close) {
  var draft = Draft.of(grinder.details)

  <dialog.Dialog aria-label="Edit grinder" on.close={on.close()}>
    <form
      edits={edit @draft}
      key={grinder.id}
      on.submit={
        await Server.grinders.update(grinder.id, form)
        on.close()
      }
    >
      <h2>"Edit grinder"</h2>
      <GrinderFields details={edit @draft}/>
      <FormButtons save="Save" on.cancel={on.close()}/>
    </form>
  </dialog.Dialog>
}

view GrinderFields(edit details: Draft<GrinderDetails>) {
  <Field label="Name" value={edit @details.name} required/>
  <label>
    "Kind"
    <select value={edit @details.model}>
      for model in Model.all { <option value={model.name}>{model.label}</option> }
    </select>
  </label>
  if @details.model.value() is some(model) { <GrinderDrawing model={model}/> }
}
