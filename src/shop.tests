// A small shop for the scenes to work in, with nothing in its log.
import calls { ExportCall, Seen }
import server/scenarios { TestClient }
import ./account { cutter, head_butcher }
import ./block { CleaningStep, Pick }
import ./contents { Contents }
import ./entry { Meat, Run, Scoop, Weight }
import ./grinders
import ./lots { lot_of }
import ./panels { Carryover }
import ./seasonings
import ./state { GrinderDetails, Name }
import ./tub_picks

// Ruth is the head butcher, and Ann and Bo are cutters. The rest are ids.
pub data Shop {
  ruth: TestClient,
  ann: TestClient,
  bo: TestClient,
  big: Text,
  small: Text,
  pork: Text,
  beef: Text,
  lamb: Text,
  rusk: Text,
  dijon: Text,
}

pub fn open_shop() -> Shop {
  ruth = head_butcher()
  Shop {
    ruth: copy ruth,
    ann: cutter("Ann"),
    bo: cutter("Bo"),
    big: ruth.send(Server.grinders.add(GrinderDetails { name: "Big", model: :mixer })),
    small: ruth.send(Server.grinders.add(GrinderDetails { name: "Small", model: :bench })),
    pork: ruth.send(Server.lots.book_in(lot_of("P1", :pork))),
    beef: ruth.send(Server.lots.book_in(lot_of("B1", :beef))),
    lamb: ruth.send(Server.lots.book_in(lot_of("L1", :lamb))),
    rusk: ruth.send(Server.seasonings.add("Rusk", [:gluten])),
    dijon: ruth.send(Server.seasonings.add("Dijon", [:mustard])),
  }
}

pub fn run_of(product: Name, lot_id: Text, weight: Weight, seasoning_ids: List<Text> = []) -> Run {
  Run { product, meats: [Meat { lot_id, weight }], seasoning_ids }
}

pub fn regrind(tub_number: Int, weight: Weight) -> Run {
  Run { product: "Regrind", meats: [], seasoning_ids: [], tubs: [Scoop { tub_number, weight }] }
}

pub fn plus_tub(run: Run, tub_number: Int, weight: Weight) -> Run {
  Run { ..run, tubs: run.tubs + [Scoop { tub_number, weight }] }
}

// What a form that was opened now would show.
pub fn Shop.seen(self, grinder_id: Str) -> Carryover {
  @ann.send(Server.panels.one(grinder_id)).carryover
}

pub fn clean_down(seen: Carryover) -> ExportCall<Int> {
  Server.block.log_clean_down(seen.grinder_id, Seen.of(seen.fingerprint), CleaningStep.all, "")
}

// The run's lots, as they'd read if they were picked now.
pub fn picked_by(person: TestClient, run: Run) -> Seen<List<Pick>> {
  stock = person.send(Server.lots.choices(:every_lot))
  Seen.of(run.meats.filter_map(meat => {
    lot = try stock.first_where(it => it.id == meat.lot_id)
    Pick { lot_id: lot.id, details: lot.details }
  }))
}

// The fingerprints of the run's tubs, as they'd be if they were picked now.
pub fn tubs_seen_by(person: TestClient, run: Run, correcting: Int? = none) -> Seen<List<Text>> {
  if run.tubs.is_empty() { return Seen.of([]) }
  found = person.send(Server.tub_picks.look_up(run.tubs.map(it => it.tub_number), correcting))
  Seen.of(found.filter_map(it => if it.answer is :found(tub) {
    tub.filling.fingerprint
  } else {
    none
  }))
}

pub fn Shop.logging(self, seen: Carryover, run: Run) -> ExportCall<Int> {
  (picks, fillings) = (picked_by(@ann, run), tubs_seen_by(@ann, run))
  Server.block.log_run(
    seen.grinder_id,
    Seen.of(seen.fingerprint),
    run,
    picks,
    "",
    fillings: fillings,
  )
}

// Ann logs a run.
pub fn Shop.grind(self, grinder_id: Str, run: Run) {
  _ = @ann.send(@logging(@seen(grinder_id), run))
}

// Bo logs a clean-down.
pub fn Shop.clean(self, grinder_id: Str) { _ = @bo.send(clean_down(@seen(grinder_id))) }

pub fn words_for(contents: Contents) -> Text {
  species = contents.species.map(it => Text(it.label))
  (species + contents.lots.map(it => it.code) + contents.allergens.map(it => Text(it.label))).join(
    " "
  )
}

// What a grinder's panel lists, as in "Pork P1 Gluten".
pub fn Shop.held_by(self, grinder_id: Str) -> Text { words_for(@seen(grinder_id).contents) }
