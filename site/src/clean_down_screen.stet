// The clean-down procedure, with a box to tick for each step.
import calls { Seen }
import router
import widgets/toasts
import ../../src/block { CleaningStep }
import ../../src/panels
import ./drawings { ExplodedHead }
import ./layout { Field, Heading, Shell }
import ./sign_off { SignOff }

table instruction(step: CleaningStep) -> (Str, Str) {
  :strip    => ("Strip", "Isolate the machine. Take off the ring, plate, knife, worm and barrel.")
  :wash     => ("Wash", "Scrub each part, and the tray or hopper, in hot water and detergent.")
  :sanitise => ("Sanitise", "Rinse, and leave the sanitiser on for its full contact time.")
  :inspect  => ("Inspect", "Check the threads and the plate's holes. Air dry, and reassemble.")
}

view CleanDownScreen(id: Text) at "/grinders/{id}/clean-down" in Shell {
  live panel = await Server.panels.one(id)
  live name = @panel.grinder.details.name
  var seen = @panel.carryover

  <Heading section="Procedure 1B" title="Clean down {@name}"/>
  <form
    class="spread"
    key={id}
    on.submit={
      // allow(unchecked-edit): Only the person changes `seen`, by pressing the button in SignOff.
      number = await Server.block.log_clean_down(Seen.of(@seen), form)
      toasts.show("Clean-down logged as No. {number}.", kind: :success)
      router.push("/")
    }
  >
    <div class="stack">
      <figure class="card">
        <ExplodedHead/>
        <figcaption>"The grinding head, in order of assembly"</figcaption>
      </figure>
      <fieldset class="boxes procedure" name="done">
        <legend>"Tick each step once it's done"</legend>
        for at, step in CleaningStep.all key step {
          (verb, detail) = instruction(step)
          <label>
            <input type="checkbox" name="done" value={step.name} aria-label={verb}/>
            <span><strong>"{at + 1}. {verb}"</strong><small>{detail}</small></span>
          </label>
        }
      </fieldset>
      <Field label="Note (optional)" name="note" autocomplete="off"/>
    </div>
    <aside class="card stack">
      <h2>"What this will clear"</h2>
      <SignOff
        seen={@seen}
        on.acknowledge={@seen = value}
        current={@panel.carryover}
        save="Save clean-down"
      >
        if not @panel.carryover.batches.is_empty() {
          <p class="muted">
            "If any of these went through after you cleaned, clean it again first."
          </p>
        }
      </SignOff>
      <button type="button" on.click={router.push("/")}>"Cancel"</button>
    </aside>
  </form>
}
