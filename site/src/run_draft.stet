// What the run form and the correction form share: their draft, and the stops that its rows can
// raise. A new stop for both goes here.
import calls { Seen }
import editing { Draft }
import ../../src/block { Pick }
import ../../src/entry { Note, Run }
import ../../src/lots { Lot }
import ../../src/panels { Carryover }
import ../../src/recipes { Recipe }
import ../../src/seasonings { Seasoning }
import ../../src/tub_picks { Filling, Lookup, Offer }
import ./lot_stop { LotStops }
import ./recipe_ticks
import ./tub_stop { TubSeen, TubStops }

// What the person has seen is kept with what they've entered, so a draft that comes back after a
// reload still has to be checked against whatever has been logged meanwhile.
//
// Browsers keep drafts by these fields' names and order, so none can be renamed, moved or put in a
// record of its own. That's why each form has the other's fields too, and leaves them blank.
pub data RunDraft {
  seen: Carryover,   // only in a new run
  grinder_id: Text,  // only in a correction
  run: Run,
  from_recipe: List<Text>,
  picks: List<Pick>,
  tubs_seen: List<TubSeen>,
  note: Note,    // only in a new run
  reason: Text,  // only in a correction
}

// What a form has to choose from. `correcting` is the number of the run that it replaces, if any.
pub data Choices {
  correcting: Int?,
  book: List<Recipe>,
  stock: List<Lot>,
  offers: List<Offer>,
  shelf: List<Seasoning>,
}

// A correction starts with the logged run, and counts its lots and tubs as seen.
pub fn start_from(edit draft: Draft<RunDraft>, logged: Run, tubs: [Filling], choices: Choices) {
  draft.run.set(logged)
  draft.from_recipe.set(recipe_ticks.made_by_recipe(logged, choices.book))
  for lot in choices.stock {
    if logged.meats.any(it => it.lot_id == lot.id) { lot_stop.accept(edit draft.picks, lot) }
  }

  for it in tubs { tub_stop.accept(edit draft.tubs_seen, it.tub_number, it) }
}

// Follows the lots and the tubs in a form's rows, and compares them with what its person has seen.
pub helper row_checks(draft: Draft<RunDraft>, choices: Choices) {
  live latest = Server.tub_picks.look_up(tub_stop.numbers_in(draft.run), choices.correcting)
  live answered = calls.keep_previous(@latest)
  pub live lookups: List<Lookup> = @answered.value else []
  pub live edited = lot_stop.find(draft.run, draft.picks, choices.stock)
  pub live tubs = tub_stop.find(draft.run, draft.tubs_seen, @lookups)
  pub live is_stopped = not @edited.is_empty() or @tubs.any(tub_stop.has_changed)
}

pub view RowStops(edit draft: Draft<RunDraft>, checks: row_checks) {
  <LotStops edited={checks.edited} picks={edit @draft.picks}/>
  <TubStops chosen={checks.tubs} tubs_seen={edit @draft.tubs_seen}/>
}

// The server refuses these if a change hasn't reached this page yet.
pub fn RunDraft.to_send(self) -> (Seen<List<Pick>>, Seen<List<Text>>) {
  (lot_stop.to_send(@run, @picks), tub_stop.to_send(@run, @tubs_seen))
}
