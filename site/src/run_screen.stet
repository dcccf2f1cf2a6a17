// Where a cutter logs a run.
import calls { Seen }
import drafts
import editing { Draft }
import router
import widgets/toasts
import ../../src/block
import ../../src/contents { Contents }
import ../../src/entry { Run }
import ../../src/lots { Lot }
import ../../src/panels
import ../../src/recipes
import ../../src/seasonings { Seasoning }
import ./layout { Field, Heading, Shell }
import ./lot_forms { NewLotDialog }
import ./panel { PanelFigure }
import ./run_fields { RunFields }
import ./sign_off { SignOff }
import ./tags { ContentsTags }

view RunScreen(id: Text) at "/grinders/{id}/run" in Shell {
  live shown = await Server.panels.one(id)
  live book = await Server.recipes.list()
  live stock = await Server.lots.choices(:recent)
  live shelf = await Server.seasonings.list()
  var seen = @shown.carryover
  var draft = Draft<Run>.blank().preset((edit new) => { _ = new.meats.add() })
  var is_booking_in = false

  <Heading section="Procedure 1A" title="Log a run on {@shown.grinder.details.name}"/>
  <form
    class="spread"
    edits={edit @draft}
    key={id}
    on.submit={
      // allow(unchecked-edit): Only the person changes `seen`, by pressing the button in SignOff.
      number = await Server.block.log_run(Seen.of(@seen), form)
      toasts.show("Logged. Mark the tub No. {number}.", kind: :success, duration: 10s)
      router.push("/")
    }
  >
    <div class="stack run-form">
      <drafts.Autosave name="run"/>
      <RunFields
        run={edit @draft}
        book={@book}
        stock={@stock}
        shelf={@shelf}
        on.book_in={@is_booking_in = true}
      />
      <Field label="Note (optional)" name="note" autocomplete="off"/>
    </div>
    <aside class="card stack">
      <PanelFigure panel={@shown} caption="Fig. 1A"/>
      <SignOff seen={edit @seen} current={@shown.carryover} save="Save run">
        <Cautions
          carried={@shown.carryover.contents}
          meats={@stock.filter(lot => @draft.meats.any(meat => meat.lot_id.text() == lot.id))}
          seasoned={@shelf.filter(it => (@draft.seasoning_ids.value() else []).has(it.id))}
        />
      </SignOff>
      <button
        type="button"
        on.click={
          form.reset()
          router.push("/")
        }
      >
        "Cancel"
      </button>
    </aside>
  </form>
  if @is_booking_in { <NewLotDialog on.close={@is_booking_in = false}/> }
}

// Warns of what the batch will pick up that isn't in it already, and of a queried lot.
view Cautions(carried: Contents, meats: [Lot], seasoned: [Seasoning]) {
  live foreign = Contents {
    species: carried.species.filter(species => not meats.any(it => it.details.species == species)),
    lots: carried.lots.filter(lot => lot.is_queried and not meats.any(it => it.id == lot.id)),
    allergens: carried.allergens.filter(it => not tags.allergens_in(seasoned).has(it)),
  }

  if not meats.is_empty() and not tags.is_empty(@foreign) {
    <div class="caution picks-up" role="status">
      <h3>"Caution: this batch picks up"</h3>
      <ContentsTags contents={@foreign}/>
    </div>
  }
  for lot in meats if lot.is_queried {
    <p class="alert danger">
      "{lot.details.supplier} has queried {lot.details.code}. Tell the head butcher."
    </p>
  }
}
