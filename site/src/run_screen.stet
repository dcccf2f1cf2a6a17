// Where a cutter logs a run.
import calls { Seen }
import drafts
import editing { Draft }
import router
import widgets/toasts
import ../../src/block { Pick }
import ../../src/contents { Contents }
import ../../src/entry { Note, Run }
import ../../src/lots { Lot }
import ../../src/panels { Carryover }
import ../../src/recipes
import ../../src/seasonings { Seasoning }
import ./edited_lots { EditedLots }
import ./layout { Field, Heading, Shell }
import ./lot_forms { NewLotDialog }
import ./panel { PanelFigure }
import ./run_fields { RunFields }
import ./sign_off { SignOff }
import ./tags { ContentsTags }

// What the cutter has seen is part of the draft, so a draft that comes back after a reload still
// has to be checked against whatever has been logged meanwhile.
data Slip { seen: Carryover, run: Run, picks: List<Pick>, note: Note }

view RunScreen(id: Text) at "/grinders/{id}/run" in Shell {
  live shown = await Server.panels.one(id)
  live book = await Server.recipes.list()
  live stock = await Server.lots.choices(:recent)
  live shelf = await Server.seasonings.list()
  var draft = Draft<Slip>.blank().preset((edit new) => {
    new.seen.set(@shown.carryover)
    _ = new.run.meats.add()
  })

  live edited = edited_lots.find(@draft.run, @draft.picks, @stock)
  var is_booking_in = false

  fn save(slip: Slip) -> Int {
    picks = edited_lots.to_send(slip.run, slip.picks)

    // allow(unchecked-edit): Once the cutter has begun, only their press in SignOff changes `seen`.
    await Server.block.log_run(id, Seen.of(slip.seen.fingerprint), slip.run, picks, slip.note)
  }

  <Heading section="Procedure 1A" title="Log a run on {@shown.grinder.details.name}"/>
  <form
    class="spread"
    edits={edit @draft}
    key={id}
    on.submit={
      number = await save(form)
      form.reset()
      toasts.show("Logged. Mark the tub No. {number}.", kind: :success, duration: 10s)
      router.push("/")
    }
  >
    <div class="stack run-form">
      <drafts.Autosave name="run"/>
      <RunFields
        run={edit @draft.run}
        picks={edit @draft.picks}
        book={@book}
        stock={@stock}
        shelf={@shelf}
        on.book_in={@is_booking_in = true}
      />
      <Field label="Note (optional)" value={edit @draft.note} autocomplete="off"/>
    </div>
    <aside class="card stack">
      <PanelFigure panel={@shown} caption="Fig. 1A"/>
      <SignOff
        seen={@draft.seen.value() else panic("the preset fills it in")}
        on.acknowledge={@draft.seen.set(value)}
        current={@shown.carryover}
        save="Save run"
        has_other_stop={not @edited.is_empty()}
      >
        <EditedLots edited={@edited} picks={edit @draft.picks}/>
        <Cautions
          carried={@shown.carryover.contents}
          meats={@stock.filter(lot => @draft.run.meats.any(meat => meat.lot_id.text() == lot.id))}
          seasoned={@shelf.filter(it => (@draft.run.seasoning_ids.value() else []).has(it.id))}
        />
      </SignOff>
      <button
        type="button"
        on.click={
          form.reset()
          router.push("/")
        }
      >
        "Cancel"
      </button>
    </aside>
  </form>
  if @is_booking_in { <NewLotDialog on.close={@is_booking_in = false}/> }
}

// Warns of what the batch will pick up that isn't in it already, and of a queried lot.
view Cautions(carried: Contents, meats: [Lot], seasoned: [Seasoning]) {
  live foreign = Contents {
    species: carried.species.filter(species => not meats.any(it => it.details.species == species)),
    lots: carried.lots.filter(lot => lot.is_queried and not meats.any(it => it.id == lot.id)),
    allergens: carried.allergens.filter(it => not tags.allergens_in(seasoned).has(it)),
  }

  if not meats.is_empty() and not tags.is_empty(@foreign) {
    <div class="caution picks-up" role="status">
      <h3>"Caution: this batch picks up"</h3>
      <ContentsTags contents={@foreign}/>
    </div>
  }
  for lot in meats if lot.is_queried {
    <p class="alert danger">
      "{lot.details.supplier} has queried {lot.details.code}. Tell the head butcher."
    </p>
  }
}
