// The stop if a grinder's carryover has changed under a run's form, or a clean-down's.
import ../../src/panels { Carryover }
import ./mixing
import ./tags { ContentsTags, kilos }

// `seen` is the carryover that the form began with, or that the person has since acknowledged.
// The form sends its fingerprint, so the server refuses it if a change hasn't reached this page
// yet.
pub view CarryoverStop(seen: Carryover, current: Carryover, on.acknowledge: Carryover) {
  if seen != current {
    <div class="caution changed" role="alert">
      <h3>"Stop: the carryover has changed"</h3>
      <Changes seen={seen} current={current}/>
      <button type="button" on.click={on.acknowledge(current)}>"I've seen the change"</button>
    </div>
  }
}

view Changes(seen: Carryover, current: Carryover) {
  live added = mixing.new_since(current.contents, seen.contents)
  live gone = mixing.beyond(seen.contents, current.contents)

  <div class="details">
    if current.cleaned != seen.cleaned {
      <p>"The last clean-down is no longer the one that you saw."</p>
    } else {
      for batch in seen.batches if not current.batches.has(batch) {
        <p>"No. {batch.number}, {batch.product}, has been voided."</p>
      }
    }
    for batch in current.batches if not seen.batches.has(batch) {
      <p>"{batch.by} logged No. {batch.number}, {batch.product}, {kilos(batch.weight)}."</p>
    }
  </div>
  if not mixing.is_empty(@added) {
    <div class="added details">
      <p><strong>"New to you: "</strong><ContentsTags contents={@added}/></p>
    </div>
  }
  if not mixing.is_empty(@gone) {
    <div class="gone details">
      <p><strong>"Now gone: "</strong><ContentsTags contents={@gone}/></p>
    </div>
  }
}
