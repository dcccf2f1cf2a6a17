// The stop if a lot in a form's rows no longer reads as it did when it was picked.
import calls { Seen }
import editing { Draft }
import ../../src/block { Pick }
import ../../src/entry { Run }
import ../../src/lots { Lot }
import ./tags { lot_label }

// `was` is none in a draft from a version that didn't keep it.
pub data EditedLot { now: Lot, was: Pick? }

pub fn find(run: Draft<Run>, picks: Draft<List<Pick>>, stock: [Lot]) -> List<EditedLot> {
  chosen = stock.filter(lot => rows_with(run, lot.id) > 0)
  chosen
    .map(now => EditedLot { now, was: pick_of(kept(picks), now.id) })
    .filter(it => it.was?.details != it.now.details)
}

pub fn rows_with(run: Draft<Run>, lot_id: Str) -> Int {
  run.meats.count(meat => meat.lot_id.text() == lot_id)
}

// Notes that the person has seen the lot as it now reads.
pub fn accept(edit picks: Draft<List<Pick>>, lot: Lot) {
  others = kept(picks).filter(it => it.lot_id != lot.id)
  picks.set(others + [Pick { lot_id: lot.id, details: lot.details }])
}

// The server refuses these if an edit hasn't reached this page yet.
pub fn to_send(run: Run, picks: [Pick]) -> Seen<List<Pick>> {
  // allow(unchecked-edit): Only the person changes a pick, by picking a lot or accepting an edit.
  Seen.of(run.meats.filter_map(meat => pick_of(picks, meat.lot_id)))
}

pub fn kept(picks: Draft<List<Pick>>) -> List<Pick> {
  picks.value() else panic("picks are only set whole")
}

fn pick_of(picks: [Pick], lot_id: Str) -> Pick? { picks.first_where(it => it.lot_id == lot_id) }

pub view LotStops(edited: [EditedLot], edit picks: Draft<List<Pick>>) {
  for lot in edited key lot.now.id {
    <div class="caution changed edited-lot" role="alert">
      <h3>
        if lot.was is none { "Stop: check this lot" } else { "Stop: a lot has been edited" }
      </h3>
      <dl class="key details">
        if lot.was is some(was) {
          <div><dt>"You picked"</dt><dd>{lot_label(was.details)}</dd></div>
        }
        <div><dt>"It's now"</dt><dd>{lot_label(lot.now.details)}</dd></div>
      </dl>
      <p>"If that isn't what went through, pick another lot."</p>
      <button
        type="button"
        aria-label="Accept the new details of {lot.now.details.code}"
        on.click={
          // The next stop moves up under the second press of a double one.
          if event.click_count <= 1 { accept(edit @picks, lot.now) }
        }
      >
        "Accept the new details"
      </button>
    </div>
  }
}
