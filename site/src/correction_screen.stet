// Where the head butcher voids a run that was logged wrongly, and says what really went through.
import calls
import drafts
import editing { Draft }
import router
import ../../src/block { Pick }
import ../../src/entry { Reason, Run }
import ../../src/grinders
import ../../src/lots
import ../../src/recipes
import ../../src/seasonings
import ../../src/voiding
import ../../src/tub_picks
import ./chosen_tubs { ChangedTubs, TubPick }
import ./edited_lots { EditedLots }
import ./layout { Field, Heading, Shell }
import ./lot_forms { NewLotDialog }
import ./recipe_ticks
import ./run_fields { RunFields }

data Amendment {
  grinder_id: Text,
  run: Run,
  from_recipe: List<Text>,
  picks: List<Pick>,
  tubs_seen: List<TubPick>,
  reason: Reason,
}

view CorrectionScreen(number: Int) at "/log/{number}/correct" in Shell {
  live original = await Server.voiding.original(number)
  live machines = await Server.grinders.list()
  live book = await Server.recipes.list()
  live stock = await Server.lots.choices(:every_lot)
  live offers = await Server.tub_picks.choices(number)
  live fillings = await Server.tub_picks.in_run(number)
  live shelf = await Server.seasonings.list()
  live decision = calls.deciding_on(@original)
  var draft = Draft<Amendment>.blank().preset((edit new) => {
    new.grinder_id.set(@original.grinder_id)
    new.run.set(@original.run)
    new.from_recipe.set(recipe_ticks.made_by_recipe(@original.run, @book))
    for lot in @stock {
      if @original.run.meats.any(it => it.lot_id == lot.id) {
        edited_lots.accept(edit new.picks, lot)
      }
    }

    for it in @fillings { chosen_tubs.accept(edit new.tubs_seen, it.tub_number, it) }
  })

  live edited = edited_lots.find(@draft.run, @draft.picks, @stock)
  live latest = Server.tub_picks.look_up(chosen_tubs.numbers_in(@draft.run), number)
  live lookups = calls.keep_previous(@latest)
  live tubs = chosen_tubs.find(@draft.run, @draft.tubs_seen, @lookups.value else [])
  live is_stopped = not @edited.is_empty() or @tubs.any(chosen_tubs.has_changed)
  var is_booking_in = false

  fn save(it: Amendment) -> Int {
    picks = edited_lots.to_send(it.run, it.picks)
    seen = chosen_tubs.to_send(it.run, it.tubs_seen)

    // allow(unchecked-edit): A logged run never changes, and the server refuses a second correction.
    await Server.voiding.correct(
      @decision.seen,
      it.run,
      picks,
      it.grinder_id,
      it.reason,
      fillings: seen,
    )
  }

  <Heading section="Procedure 2A" title="Correct No. {number}"/>
  <form
    class="spread"
    edits={edit @draft}
    key={number}
    on.submit={
      new_number = await save(form)
      form.reset()
      router.push("/log/{new_number}")
    }
  >
    <div class="stack run-form">
      <drafts.Autosave name="correction"/>
      <label>
        "Grinder"
        <select value={edit @draft.grinder_id}>
          for grinder in @machines {
            <option value={grinder.id}>{grinder.details.name}</option>
          }
        </select>
      </label>
      <RunFields
        run={edit @draft.run}
        from_recipe={edit @draft.from_recipe}
        picks={edit @draft.picks}
        tubs_seen={edit @draft.tubs_seen}
        book={@book}
        stock={@stock}
        offers={@offers}
        lookups={@lookups.value else []}
        shelf={@shelf}
        offers_retired={true}
        on.book_in={@is_booking_in = true}
      />
    </div>
    <aside class="card stack">
      <h2>"What this does"</h2>
      <p>
        "No. {number} stays in the log, marked void. The correction gets a new number and takes its place in the order, and the batches that followed it, or were made from it, are retraced."
      </p>
      <Field label="Reason" value={edit @draft.reason} required autocomplete="off"/>
      <EditedLots edited={@edited} picks={edit @draft.picks}/>
      <ChangedTubs chosen={@tubs} picks={edit @draft.tubs_seen}/>
      <button class="primary" disabled={@is_stopped}>"Save correction"</button>
      <button
        type="button"
        on.click={
          form.reset()
          router.push("/log/{number}")
        }
      >
        "Cancel"
      </button>
    </aside>
  </form>
  if @is_booking_in { <NewLotDialog on.close={@is_booking_in = false}/> }
}
