// A small shop for the scenes to work in, with nothing in its log, and the calls that they make.
import calls { ExportCall, Seen }
import server/scenarios { TestClient }
import ./account { cutter, head_butcher }
import ./block { CleaningStep, Pick }
import ./contents { Contents }
import ./entry { Kg, Meat, Run, Scoop, Weight }
import ./grinders
import ./logbook
import ./lots
import ./panels { Carryover }
import ./seasonings
import ./state { GrinderDetails, Name }
import ./stock { LotDetails, Species }
import ./tub_picks
import ./voiding

// Ruth is the head butcher, and Ann and Bo are cutters. The rest are ids.
pub data Shop {
  ruth: TestClient,
  ann: TestClient,
  bo: TestClient,
  big: Text,
  small: Text,
  pork: Text,
  beef: Text,
  lamb: Text,
  rusk: Text,
  dijon: Text,
}

pub fn open_shop() -> Shop {
  ruth = head_butcher()
  Shop {
    ruth: copy ruth,
    ann: cutter("Ann"),
    bo: cutter("Bo"),
    big: ruth.send(Server.grinders.add(GrinderDetails { name: "Big", model: :mixer })),
    small: ruth.send(Server.grinders.add(GrinderDetails { name: "Small", model: :bench })),
    pork: ruth.send(Server.lots.book_in(lot_of("P1", :pork))),
    beef: ruth.send(Server.lots.book_in(lot_of("B1", :beef))),
    lamb: ruth.send(Server.lots.book_in(lot_of("L1", :lamb))),
    rusk: ruth.send(Server.seasonings.add("Rusk", [:gluten])),
    dijon: ruth.send(Server.seasonings.add("Dijon", [:mustard])),
  }
}

pub fn lot_of(code: Str, species: Species) -> LotDetails {
  LotDetails { supplier: "Hill Farm", code, species, cut: "trim" }
}

pub fn run_of(product: Name, lot_id: Text, weight: Weight, seasoning_ids: List<Text> = []) -> Run {
  Run { product, meats: [Meat { lot_id, weight }], seasoning_ids }
}

pub fn regrind(tub_number: Int, weight: Weight) -> Run {
  Run { product: "Regrind", meats: [], seasoning_ids: [], tubs: [Scoop { tub_number, weight }] }
}

pub fn plus_tub(run: Run, tub_number: Int, weight: Weight) -> Run {
  Run { ..run, tubs: run.tubs + [Scoop { tub_number, weight }] }
}

// ## Calls, as a form would send them

// What a form that was opened now would show.
pub fn Shop.seen(self, grinder_id: Str) -> Carryover {
  @ann.send(Server.panels.one(grinder_id)).carryover
}

pub fn clean_down(seen: Carryover) -> ExportCall<Int> {
  Server.block.log_clean_down(seen.grinder_id, Seen.of(seen.fingerprint), CleaningStep.all, "")
}

// The run's lots, as they'd read if they were picked now.
pub fn picked_by(person: TestClient, run: Run) -> Seen<List<Pick>> {
  stock = person.send(Server.lots.choices(:every_lot))
  Seen.of(run.meats.filter_map(meat => {
    lot = try stock.first_where(it => it.id == meat.lot_id)
    Pick { lot_id: lot.id, details: lot.details }
  }))
}

// The fingerprints of the run's tubs, as they'd be if they were picked now.
pub fn tubs_seen_by(person: TestClient, run: Run, correcting: Int? = none) -> Seen<List<Text>> {
  if run.tubs.is_empty() { return Seen.of([]) }
  found = person.send(Server.tub_picks.look_up(run.tubs.map(it => it.tub_number), correcting))
  Seen.of(found.filter_map(it => if it.answer is :found(tub) {
    tub.filling.fingerprint
  } else {
    none
  }))
}

pub fn Shop.logging(self, seen: Carryover, run: Run) -> ExportCall<Int> {
  (picks, tubs_seen) = (picked_by(@ann, run), tubs_seen_by(@ann, run))
  Server.block.log_run(
    seen.grinder_id,
    Seen.of(seen.fingerprint),
    run,
    picks,
    "",
    fillings: tubs_seen,
  )
}

pub fn void_call(shop: Shop, number: Int) -> ExportCall<()> {
  preview = shop.ruth.send(Server.voiding.preview(number))
  Server.voiding.void(number, Seen.of(preview.fingerprint), "A slip")
}

pub fn correction(shop: Shop, number: Int, grinder_id: Str, run: Run) -> ExportCall<Int> {
  seen = Seen.of(shop.ruth.send(Server.voiding.original(number)))
  (picks, tubs_seen) = (picked_by(shop.ruth, run), tubs_seen_by(shop.ruth, run, correcting: number))
  Server.voiding.correct(seen, run, picks, grinder_id, "A slip", fillings: tubs_seen)
}

// Ann logs a run.
pub fn Shop.grind(self, grinder_id: Str, run: Run) {
  _ = @ann.send(@logging(@seen(grinder_id), run))
}

// Returns why a run on Small is refused, or "" if it's logged.
pub fn refusal(shop: Shop, run: Run) -> Text {
  shop.grind(shop.small, run) catch e { return e.message }
  ""
}

// Bo logs a clean-down.
pub fn Shop.clean(self, grinder_id: Str) { _ = @bo.send(clean_down(@seen(grinder_id))) }

// ## Reading back

pub fn words_for(contents: Contents) -> Text {
  species = contents.species.map(it => Text(it.label))
  (species + contents.lots.map(it => it.code) + contents.allergens.map(it => Text(it.label))).join(
    " "
  )
}

// What a grinder's panel lists, as in "Pork P1 Gluten".
pub fn Shop.held_by(self, grinder_id: Str) -> Text { words_for(@seen(grinder_id).contents) }

// Returns none if there's no such entry yet.
pub fn logged(shop: Shop, number: Int) -> Run? {
  original = shop.ruth.send(Server.voiding.original(number)) catch e {
    expect e.kind is :not_found
    return none
  }

  original.run
}

// The details of a run's lots, as its entry's page gives them.
pub fn logged_lots(shop: Shop, number: Int) -> List<LotDetails>? {
  _ = try logged(shop, number)
  shop.ruth.send(Server.logbook.sheet(number)).record.line.run?.meats.map(it => it.lot.details)
}

// The tubs on offer, each with what's left, as in "4: 7.00".
pub fn offered(shop: Shop, correcting: Int?) -> List<Text> {
  shop.bo.send(Server.tub_picks.choices(correcting)).map(it => Text("{it.tub_number}: {it.left}"))
}

// Returns who marked an entry's tub as sold, or "", and what its page has as left.
pub fn standing_of(shop: Shop, number: Int) -> (Text, Kg?) {
  sheet = shop.bo.send(Server.logbook.sheet(number))
  (sheet.record.line.sold?.by else "", sheet.left)
}
