// The clean-down procedure, with a box to tick for each step.
import calls { Seen }
import drafts
import editing { Draft }
import router
import widgets/toasts
import ../../src/block { CleaningStep }
import ../../src/entry { Note }
import ../../src/panels { Carryover }
import ./carryover_stop { CarryoverStop }
import ./drawings { ExplodedHead }
import ./layout { Field, Heading, Shell }
import ./panel { SinceCleanDown }
import ./tags { ContentsKey }

table instruction(step: CleaningStep) -> (Str, Str) {
  :strip    => ("Strip", "Isolate the machine. Take off the ring, plate, knife, worm and barrel.")
  :wash     => ("Wash", "Scrub each part, and the tray or hopper, in hot water and detergent.")
  :sanitise => ("Sanitise", "Rinse, and leave the sanitiser on for its full contact time.")
  :inspect  => ("Inspect", "Check the threads and the plate's holes. Air dry, and reassemble.")
}

// The ticks are kept with what the cleaner had seen, so neither comes back without the other.
data Checklist { seen: Carryover, done: List<CleaningStep>, note: Note }

view CleanDownScreen(id: Text) at "/grinders/{id}/clean-down" in Shell {
  live panel = await Server.panels.one(id)
  live name = @panel.grinder.details.name

  // This doesn't follow the panel, since someone may do all the cleaning before their first tick.
  var at_opening = @panel.carryover
  var draft = Draft<Checklist>.blank().preset((edit new) => new.seen.set(@at_opening))
  live seen = @draft.seen.value() else panic("the preset fills it in")

  fn save(list: Checklist) -> Int {
    // allow(unchecked-edit): Only the person changes `seen`, by pressing the button in the stop.
    await Server.block.log_clean_down(id, Seen.of(list.seen.fingerprint), list.done, list.note)
  }

  <Heading section="Procedure 1B" title="Clean down {@name}"/>
  <form
    class="spread"
    edits={edit @draft}
    key={id}
    on.submit={
      number = await save(form)
      form.reset()
      toasts.show("Clean-down logged as No. {number}.", kind: :success)
      router.push("/")
    }
  >
    <div class="stack">
      <drafts.Autosave name="clean-down"/>
      <figure class="card">
        <ExplodedHead/>
        <figcaption>"The grinding head, in order of assembly"</figcaption>
      </figure>
      <fieldset class="boxes procedure">
        <legend>"Tick each step once it's done"</legend>
        for at, step in CleaningStep.all key step {
          (verb, detail) = instruction(step)
          <label>
            <input type="checkbox" value={step.name} checked={edit @draft.done} aria-label={verb}/>
            <span><strong>"{at + 1}. {verb}"</strong><small>{detail}</small></span>
          </label>
        }
      </fieldset>
      <Field label="Note (optional)" value={edit @draft.note} autocomplete="off"/>
    </div>
    <aside class="card stack">
      <h2>"What this will clear"</h2>
      <ContentsKey contents={@panel.carryover.contents}/>
      <SinceCleanDown carryover={@panel.carryover}/>
      <CarryoverStop
        seen={@seen}
        current={@panel.carryover}
        on.acknowledge={@draft.seen.set(value)}
      />
      if not @panel.carryover.batches.is_empty() {
        <p class="muted">"If any of these went through after you cleaned, clean it again first."</p>
      }
      <button class="primary" disabled={@seen != @panel.carryover}>"Save clean-down"</button>
      <button
        type="button"
        on.click={
          form.reset()
          router.push("/")
        }
      >
        "Cancel"
      </button>
    </aside>
  </form>
}
