// Where a cutter logs a run.
import calls { Seen }
import drafts
import editing { Draft }
import router
import widgets/toasts
import ../../src/block
import ../../src/contents { Contents }
import ../../src/lots { Lot }
import ../../src/panels
import ../../src/recipes
import ../../src/seasonings { Seasoning }
import ../../src/tub_picks
import ./carryover_stop { CarryoverStop }
import ./layout { Field, Heading, Shell }
import ./lot_forms { NewLotDialog }
import ./mixing
import ./panel { PanelFigure, SinceCleanDown }
import ./run_draft { Choices, row_checks, RowStops, RunDraft }
import ./run_fields { RunFields }
import ./tags { ContentsKey, ContentsTags }
import ./tub_stop { ChosenTub }
import ./used_up_lots { lots_in_reach }

view RunScreen(id: Text) at "/grinders/{id}/run" in Shell {
  live shown = await Server.panels.one(id)
  live book = await Server.recipes.list()
  live offered = await Server.lots.choices(:recent)
  live offers = await Server.tub_picks.choices(none)
  live shelf = await Server.seasonings.list()
  var draft = Draft<RunDraft>.blank().preset((edit new) => {
    new.seen.set(@shown.carryover)
    _ = new.run.meats.add()
  })

  live stock = lots_in_reach(@offered, @draft)
  live choices = Choices {
    correcting: none,
    book: @book,
    stock: @stock.all,
    offers: @offers,
    shelf: @shelf,
  }

  live checks = row_checks(@draft, @choices)
  live seen = @draft.seen.value() else panic("the preset fills it in")
  live is_stopped = @seen != @shown.carryover or @checks.is_stopped
  var is_booking_in = false

  fn save(it: RunDraft) -> Int {
    (picks, tubs_seen) = it.to_send()

    // allow(unchecked-edit): Once the cutter has begun, only their press in the stop changes `seen`.
    await Server.block.log_run(
      id,
      Seen.of(it.seen.fingerprint),
      it.run,
      picks,
      it.note,
      fillings: tubs_seen,
    )
  }

  <Heading section="Procedure 1A" title="Log a run on {@shown.grinder.details.name}"/>
  <form
    class="run"
    edits={edit @draft}
    key={id}
    on.submit={
      number = await save(form)
      form.reset()
      toasts.show("Logged. Mark the tub No. {number}.", kind: :success, duration: 10s)
      router.push("/")
    }
  >
    <div class="spread">
      <div class="stack run-form">
        <drafts.Autosave name="run"/>
        <RunFields
          draft={edit @draft}
          choices={@choices}
          lookups={@checks.lookups}
          on.book_in={@is_booking_in = true}
        />
        <Field label="Note (optional)" value={edit @draft.note} autocomplete="off"/>
      </div>
      <aside class="card stack">
        <PanelFigure panel={@shown} caption="Fig. 1A"/>
        <ContentsKey contents={@shown.carryover.contents}/>
        <SinceCleanDown carryover={@shown.carryover}/>
      </aside>
    </div>
    <div class="run-footer">
      <div class="notices">
        <CarryoverStop
          seen={@seen}
          current={@shown.carryover}
          on.acknowledge={@draft.seen.set(value)}
        />
        <RowStops draft={edit @draft} checks={@checks}/>
        <Cautions
          carried={@shown.carryover.contents}
          meats={@stock.all.filter(
            lot => @draft.run.meats.any(meat => meat.lot_id.text() == lot.id)
          )}
          tubs={@checks.tubs}
          seasoned={@shelf.filter(it => (@draft.run.seasoning_ids.value() else []).has(it.id))}
        />
      </div>
      <div class="buttons">
        <button class="primary" disabled={@is_stopped}>"Save run"</button>
        <button
          type="button"
          on.click={
            form.reset()
            router.push("/")
          }
        >
          "Cancel"
        </button>
      </div>
    </div>
  </form>
  if @is_booking_in { <NewLotDialog on.close={@is_booking_in = false}/> }
}

// Warns of what the batch will pick up that isn't in it already, and of a queried lot.
view Cautions(carried: Contents, meats: [Lot], tubs: [ChosenTub], seasoned: [Seasoning]) {
  live own = mixing.brought_by(meats, seasoned)
  live made_with = mixing.together([@own] + tubs.map(it => it.now.filling.made_with))
  live met = mixing.together([carried] + tubs.map(it => it.now.filling.picked_up))
  live foreign = mixing.beyond(mixing.worth_a_caution(@met), @made_with)

  if not @made_with.lots.is_empty() and not mixing.is_empty(@foreign) {
    <div class="caution picks-up" role="status">
      <h3>"Caution: this batch picks up"</h3>
      <div class="details"><ContentsTags contents={@foreign}/></div>
    </div>
  }
  for lot in @made_with.lots if lot.is_queried {
    <p class="alert danger">"{lot.supplier} has queried {lot.code}. Tell the head butcher."</p>
  }
}
