// Where the head butcher voids a run that was logged wrongly, and says what really went through.
import calls
import drafts
import editing { Draft }
import router
import ../../src/entry { Reason }
import ../../src/grinders
import ../../src/lots
import ../../src/recipes
import ../../src/seasonings
import ../../src/voiding
import ../../src/tub_picks
import ./layout { Field, Heading, Shell }
import ./lot_forms { NewLotDialog }
import ./run_draft { Choices, row_checks, RowStops, RunDraft }
import ./run_fields { RunFields }

view CorrectionScreen(number: Int) at "/log/{number}/correct" in Shell {
  live original = await Server.voiding.original(number)
  live machines = await Server.grinders.list()
  live book = await Server.recipes.list()
  live stock = await Server.lots.choices(:every_lot)
  live offers = await Server.tub_picks.choices(number)
  live logged_tubs = await Server.tub_picks.in_run(number)
  live shelf = await Server.seasonings.list()
  live choices = Choices {
    correcting: number,
    book: @book,
    stock: @stock,
    offers: @offers,
    shelf: @shelf,
  }

  live decision = calls.deciding_on(@original)
  var draft = Draft<RunDraft>.blank().preset((edit new) => {
    new.grinder_id.set(@original.grinder_id)
    run_draft.start_from(edit new, @original.run, @logged_tubs, @choices)
  })

  live checks = row_checks(@draft, @choices)
  var is_booking_in = false

  // `reason` is read from the field of that name, since the draft allows a blank one.
  fn save(it: RunDraft, reason: Reason) -> Int {
    (picks, tubs_seen) = it.to_send()

    // allow(unchecked-edit): A logged run never changes, and the server refuses a second correction.
    await Server.voiding.correct(
      @decision.seen,
      it.run,
      picks,
      it.grinder_id,
      reason,
      fillings: tubs_seen,
    )
  }

  <Heading section="Procedure 2A" title="Correct No. {number}"/>
  <form
    class="spread"
    edits={edit @draft}
    key={number}
    on.submit={
      new_number = await save(form)
      form.reset()
      router.push("/log/{new_number}")
    }
  >
    <div class="stack run-form">
      <drafts.Autosave name="correction"/>
      <label>
        "Grinder"
        <select value={edit @draft.grinder_id}>
          for grinder in @machines {
            <option value={grinder.id}>{grinder.details.name}</option>
          }
        </select>
      </label>
      <RunFields
        draft={edit @draft}
        choices={@choices}
        lookups={@checks.lookups}
        on.book_in={@is_booking_in = true}
      />
    </div>
    <aside class="card stack">
      <h2>"What this does"</h2>
      <p>
        "No. {number} stays in the log, marked void. The correction gets a new number and takes its place in the order, and the batches that followed it, or were made from it, are retraced."
      </p>
      <Field label="Reason" name="reason" value={edit @draft.reason} required autocomplete="off"/>
      <RowStops draft={edit @draft} checks={@checks}/>
      <button class="primary" disabled={@checks.is_stopped}>"Save correction"</button>
      <button
        type="button"
        on.click={
          form.reset()
          router.push("/log/{number}")
        }
      >
        "Cancel"
      </button>
    </aside>
  </form>
  if @is_booking_in { <NewLotDialog on.close={@is_booking_in = false}/> }
}
