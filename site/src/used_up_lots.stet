// Keeps a lot in a run's form once it's used up and no longer on offer, for as long as a row has
// it.
import editing { Draft }
import ../../src/block { Pick }
import ../../src/entry { Run }
import ../../src/lots { Lot }
import ./lot_stop
import ./run_draft { RunDraft }

pub helper lots_in_reach(offered: List<Lot>, draft: Draft<RunDraft>) {
  // A form can't be sent while a query is loading, so picking a lot that's on offer starts none.
  live withdrawn = withdrawn_from(draft.run, offered)
  live looked_up = Server.lots.look_up(@withdrawn)
  pub live all = offered + (@looked_up else as_picked(@withdrawn, draft.picks))
}

// Returns the ids of the lots that rows have, and that are no longer on offer.
fn withdrawn_from(run: Draft<Run>, offered: [Lot]) -> List<Text> {
  ids = Set.of(run.meats.map(meat => Text(meat.lot_id.text()))).keys()
  ids.filter(id => id != "" and not offered.any(it => it.id == id))
}

// Stands in for withdrawn lots until they've been looked up. Only a used-up lot is withdrawn.
fn as_picked(ids: [Text], picks: Draft<List<Pick>>) -> List<Lot> {
  lot_stop.kept(picks).filter(it => ids.has(it.lot_id)).map(it => Lot {
    id: it.lot_id,
    details: it.details,
    is_used_up: true,
    is_queried: false,
    is_logged: false,
  })
}
