// Where the head butcher voids a run that was logged wrongly, and says what really went through.
import calls
import editing { Draft }
import router
import ../../src/grinders
import ../../src/lots
import ../../src/recipes
import ../../src/seasonings
import ../../src/voiding
import ./layout { Field, Heading, Shell }
import ./lot_forms { NewLotDialog }
import ./run_fields { RunFields }

view CorrectionScreen(number: Int) at "/log/{number}/correct" in Shell {
  live original = await Server.voiding.original(number)
  live machines = await Server.grinders.list()
  live book = await Server.recipes.list()
  live stock = await Server.lots.choices(:every_lot)
  live shelf = await Server.seasonings.list()
  live decision = calls.deciding_on(@original)

  // allow(unchecked-edit): A logged run never changes, and the server refuses a second correction.
  var draft = Draft.of(@original.run)
  var is_booking_in = false

  <Heading section="Procedure 2A" title="Correct No. {number}"/>
  <form
    class="spread"
    edits={edit @draft}
    key={number}
    on.submit={
      new_number = await Server.voiding.correct(@decision.seen, form)
      router.push("/log/{new_number}")
    }
  >
    <div class="stack run-form">
      <label>
        "Grinder"
        <select name="grinder_id" value={@original.grinder_id}>
          for grinder in @machines {
            <option value={grinder.id}>{grinder.details.name}</option>
          }
        </select>
      </label>
      <RunFields
        run={edit @draft}
        book={@book}
        stock={@stock}
        shelf={@shelf}
        offers_retired={true}
        on.book_in={@is_booking_in = true}
      />
    </div>
    <aside class="card stack">
      <h2>"What this does"</h2>
      <p>
        "No. {number} stays in the log, marked void. The correction gets a new number and takes its place in the order, and the batches that followed it are retraced."
      </p>
      <Field label="Reason" name="reason" required autocomplete="off"/>
      <button class="primary">"Save correction"</button>
      <button type="button" on.click={router.push("/log/{number}")}>"Cancel"</button>
    </aside>
  </form>
  if @is_booking_in { <NewLotDialog on.close={@is_booking_in = false}/> }
}
