// The dialogs that book a lot in and mend a slip in one.
import editing { Draft }
import widgets/dialog
import ../../src/lots { Lot }
import ../../src/stock { LotDetails, Species }
import ./layout { Field, FormButtons }

// `on.close` has the new lot's id, or none if the person cancelled.
pub view NewLotDialog(on.close: Text?) {
  var draft = Draft<LotDetails>.blank()

  <dialog.Dialog aria-label="New lot" on.close={on.close(none)}>
    <form
      edits={edit @draft}
      key={1}
      on.submit={
        id = await Server.lots.book_in(form)
        await on.close(id)
      }
    >
      <h2>"New lot"</h2>
      <LotFields details={edit @draft}/>
      <FormButtons save="Book in" on.cancel={on.close(none)}/>
    </form>
  </dialog.Dialog>
}

pub view LotEditor(lot: Lot, on.close) {
  var draft = Draft.of(lot.details)

  <dialog.Dialog aria-label="Edit lot" on.close={on.close()}>
    <form
      edits={edit @draft}
      key={lot.id}
      on.submit={
        await Server.lots.update(lot.id, form)
        on.close()
      }
    >
      <h2>"Edit lot"</h2>
      <LotFields details={edit @draft}/>
      <FormButtons save="Save" on.cancel={on.close()}/>
    </form>
  </dialog.Dialog>
}

view LotFields(edit details: Draft<LotDetails>) {
  <p class="muted">
    "Copy these from the delivery's label. They're fixed once the lot is in the log."
  </p>
  <Field label="Supplier" value={edit @details.supplier} required/>
  <Field label="Lot code" value={edit @details.code} required autocomplete="off"/>
  <div>
    <label>
      "Species"
      <select value={edit @details.species} required>
        <option value="">"Choose…"</option>
        for species in Species.all { <option value={species.name}>{species.label}</option> }
      </select>
    </label>
  </div>
  <Field label="Cut" value={edit @details.cut} required placeholder="such as shoulder"/>
}
