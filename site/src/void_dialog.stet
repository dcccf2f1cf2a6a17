// Where the head butcher sees what a void would change, and gives their reason.
import calls
import widgets/dialog
import ../../src/changed_batches { ChangedBatch }
import ../../src/grinders { Grinder }
import ../../src/logbook { Line }
import ../../src/void_preview { PanelChange, Preview }
import ../../src/voiding
import ./layout { Field, FormButtons }
import ./mixing
import ./tags { ContentsTags, product_and_tub }

pub view VoidDialog(line: Line, on.close) {
  live preview = Server.voiding.preview(line.number)

  <dialog.Dialog aria-label="Void No. {line.number}" on.close={on.close()}>
    if @preview is some(preview) {
      <VoidForm line={line} preview={preview} on.close={on.close()}/>
    } else {
      <div class="stack">
        <p>{@preview.failure?.message else "Retracing…"}</p>
        if @preview.failure is not none { <button on.click={on.close()}>"Close"</button> }
      </div>
    }
  </dialog.Dialog>
}

view VoidForm(line: Line, preview: Preview, on.close) {
  live decision = calls.deciding_on(preview.fingerprint)

  <form
    on.submit={
      await Server.voiding.void(line.number, @decision.seen, form)
      on.close()
    }
  >
    <h2>"Void No. {line.number}?"</h2>
    <p>
      if line.run is none {
        "This says that the grinder wasn't fully cleaned, so whatever was in it carries on. "
      } else {
        "This says that the meat never went through, so nothing carries over from it. "
      }
      "The entry stays in the log, struck through."
    </p>
    if line.run is not none {
      <p>
        "If it did go through, " <a href="/log/{line.number}/correct">"correct it instead"</a> "."
      </p>
    }
    <PanelEffect grinder={line.grinder} change={preview.panel}/>
    for other in preview.other_panels {
      <GainsAndLosses name={other.name} change={other.change}/>
    }
    if preview.batches.is_empty() {
      <p class="muted">"No batch that's been logged so far is affected."</p>
    } else {
      <h3>"{preview.batches.size.with_noun("batch", "batches")} will be retraced"</h3>
      <ul class="retraces">
        for batch in preview.batches key batch.number { <li><BatchChange batch={batch}/></li> }
      </ul>
    }
    <Field label="Reason" name="reason" required autocomplete="off"/>
    <FormButtons save="Void it" on.cancel={on.close()}/>
  </form>
}

view PanelEffect(grinder: Grinder, change: PanelChange) {
  live name = grinder.details.name

  <GainsAndLosses name={@name} change={change}/>
  if mixing.is_empty(change.lost) and mixing.is_empty(change.gained) {
    <p class="muted">"{@name}'s panel will lose or gain no species, lot or allergen."</p>
  }
  if change.is_clean {
    <div class="caution">
      <h3>"{@name} will show as Clean"</h3>
      if grinder.is_retired { <p>"It's retired, so it won't be among the panels."</p> }
    </div>
  }
}

view GainsAndLosses(name: Str, change: PanelChange) {
  if not mixing.is_empty(change.lost) {
    <p class="panel-loses">"{name}'s panel will lose " <ContentsTags contents={change.lost}/></p>
  }
  if not mixing.is_empty(change.gained) {
    <p class="panel-gains">"{name}'s panel will gain " <ContentsTags contents={change.gained}/></p>
  }
}

pub view BatchChange(batch: ChangedBatch) {
  <a href="/log/{batch.number}">
    "No. {batch.number} {product_and_tub(batch.product, batch.number, batch.tub_number)}"
  </a>
  if not mixing.is_empty(batch.now_made_with) {
    <p class="now-made-with">"Now made with " <ContentsTags contents={batch.now_made_with}/></p>
  }
  if not mixing.is_empty(batch.no_longer_made_with) {
    <p class="no-longer-made-with">
      "No longer made with " <ContentsTags contents={batch.no_longer_made_with}/>
    </p>
  }
  if not mixing.is_empty(batch.gained) {
    <p class="gained">"Now picks up " <ContentsTags contents={batch.gained}/></p>
  }
  if not mixing.is_empty(batch.lost) {
    <p class="lost">"No longer picks up " <ContentsTags contents={batch.lost}/></p>
  }
}
