import calls { Edit, Seen }
import csv
import test_tabs { BrowserTab, css }
import server/scenarios { wait }
import ./bare_state { broken_rule, tx_of }
import ./entry { Meat, Run, Weight }
import ./logbook
import ./lots
import ./main { play }
import ./seasonings
import ./shop { correction, lot_of, open_shop, run_of, Shop, void_call }
import ./short_logs { a_mornings_work, beef_ground_twice, sausage_ground_twice }
import ./stock { LotDetails }
import ./block { CleaningStep }
import ./panels
import ./state { Grinder, GrinderDetails }

data SheetRow { batch: Int, tub: Int, contact: Text, weight: Kg }

SheetRow is csv.Csv {
  batch as "Batch", tub as "Tub marked", contact as "Contact", weight as "Weight (kg)"
}

test "a trace has each batch that used a lot or followed it, on any grinder"
    with scenarios, test_tabs {
  play(() => {
    shop = a_mornings_work()
    meats: List<Meat> = [
      Meat { lot_id: shop.beef, weight: 3 },
      Meat { lot_id: shop.pork, weight: 1 },
    ]
    shop.grind(shop.small, Run { product: "Meatballs", meats, seasoning_ids: [] })
    shop.grind(shop.small, run_of("Pie filling", shop.pork, 0.75))
    shop.grind(shop.small, run_of("Kofta", shop.lamb, 1.5))

    tab = shop.ruth.open_tab("/lots")
    tab.click("Trace P1")
    expect tab.texts(css(".entry .code")) == ["No. 1", "No. 3", "No. 7", "No. 8", "No. 9"]
    expect tab.texts(css(".contact"))
      == ["Used it", "Followed it", "Used it", "Used it", "Followed it"]
    expect tab.texts(css(".tallies dd"))
      == ["15.25 kg", "3 batches", "6.75 kg", "2 batches", "22.00 kg", "5 batches"]
    expect tab.is_visible("Still in Small")

    tab.click("Download")
    rows = csv.decode<SheetRow>(tab.downloads()[0].text(), ',')
    expect rows.map(row => row.batch) == [1, 3, 7, 8, 9]
    expect rows[1] == SheetRow { batch: 3, tub: 3, contact: "Followed it", weight: 5.25 }
  })
}

test "a corrected batch counts once, and gives the number on its tub" with scenarios, test_tabs {
  play(() => {
    shop = a_mornings_work()
    _ = shop.ruth.send(correction(shop, 3, shop.big, run_of("Mince", shop.beef, 6)))
    _ = shop.ruth.send(correction(shop, 7, shop.big, run_of("Mince", shop.beef, 7)))
    tab = shop.ruth.open_tab("/lots/{shop.pork}")
    expect tab.texts(css(".kilos")) == ["10.50 kg", "7.00 kg", "17.50 kg"]
    expect tab.is_visible("Corrected: tub No. 3")

    tab.click("Download")
    rows = csv.decode<SheetRow>(tab.downloads()[0].text(), ',')
    expect rows[1] == SheetRow { batch: 8, tub: 3, contact: "Followed it", weight: 7 }
  })
}

test "a trace names the other lots whose code reads the same, and doesn't count them"
    with scenarios, test_tabs {
  play(() => {
    shop = open_shop()
    shop.grind(shop.big, run_of("Mince", shop.pork, 10))
    others: List<(LotDetails, Weight)> = [
      (lot_of(each("p1", " P\u{200b}1"), :beef), 5),
      (LotDetails { ..lot_of("P1", :pork), supplier: "Hill Farm Ltd" }, 7),
      (lot_of("P10", :pork), 2),
    ]
    for (details, weight) in others {
      shop.clean(shop.big)
      shop.grind(shop.big, run_of("Mince", shop.ann.send(Server.lots.book_in(details)), weight))
    }

    shop.clean(shop.big)
    tab = shop.ruth.open_tab("/lots/{shop.pork}")
    expect tab.texts(css(".tallies dd"))[4..] == ["10.00 kg", "1 batch"]
    expect tab.texts(css(".namesakes a"))
      == ["Beef, trim · {others[0].0.code.trim()} · Hill Farm", "Pork, trim · P1 · Hill Farm Ltd"]

    tab.click("Pork, trim · P1 · Hill Farm Ltd")
    expect tab.texts(css(".tallies dd"))[4..] == ["7.00 kg", "1 batch"]
    expect tab.is_visible("Pork, trim · P1 · Hill Farm")
    tab.visit("/lots/{shop.beef}")
    expect tab.count(css(".namesakes")) == 0
  })
}

test "a long trace is shown whole" with scenarios, test_tabs {
  play(() => {
    shop = open_shop()
    for _ in 0..30 { shop.grind(shop.big, run_of("Mince", shop.beef, 1)) }
    expect shop.ruth.open_tab("/lots/{shop.beef}").count(css(".entry")) == 30
  })
}

test "an open trace follows each void" with scenarios, test_tabs {
  play(() => {
    shop = a_mornings_work()
    tab = shop.ruth.open_tab("/lots/{shop.pork}")
    expect tab.texts(css(".kilos")) == ["10.50 kg", "5.25 kg", "15.75 kg"]
    expect tab.count(css(".caution")) == 0

    shop.ruth.send(void_call(shop, 4))
    wait(2s)
    expect tab.texts(css(".kilos")) == ["10.50 kg", "15.25 kg", "25.75 kg"]
    expect tab.is_visible("Still in Big")

    shop.ruth.send(void_call(shop, 1))
    wait(2s)
    expect tab.is_visible("No batch has used this lot.")
    expect tab.texts(css(".not-counted p")) == ["No. 1 Sausage: A slip"]
  })
}

test "a queried lot is marked for cutters, and can still be logged" with scenarios, test_tabs {
  play(() => {
    shop = open_shop()
    shop.ruth.open_tab("/lots/{shop.pork}").click("Flag as queried")
    shop.grind(shop.big, run_of("Sausage", shop.pork, 10))
    tab = shop.bo.open_tab("/")
    expect tab.texts(css(".queried")) == ["P1 queried"]
    tab.click("Log a run on Small")
    tab.type("Lot 1", shop.pork)
    expect tab.is_visible("Hill Farm has queried P1. Tell the head butcher.")

    tab.visit("/grinders/{shop.big}/run")
    tab.type("Lot 1", shop.beef)
    expect tab.texts(css(".picks-up .tag")) == ["Pork", "P1 queried"]
  })
}

test "a cutter can't trace a lot or flag one" with scenarios, test_tabs {
  play(() => {
    shop = open_shop()
    expect not shop.ann.open_tab("/lots").is_visible("Trace P1")
    expect shop.ann.open_tab("/lots/{shop.pork}")
      .is_visible("Only the head butcher can trace a lot.")
    expect shop.ann.send(Server.tracing.set_queried(shop.pork, false)) fails e
      and e.kind is :forbidden
  })
}

test "a cutter can't take a query off a lot by editing it" with scenarios, test_tabs {
  play(() => {
    shop = open_shop()
    shop.ruth.send(Server.tracing.set_queried(shop.pork, true))
    recoding = Server.lots.update(shop.pork, Edit.of(lot_of("P1", :pork), lot_of("P2", :pork)))
    expect shop.ann.send(recoding) fails e and e.kind is :forbidden

    tab = shop.ann.open_tab("/lots")
    expect tab.is_visible("Edit B1") and not tab.is_visible("Edit P1")
    expect shop.ruth.open_tab("/lots").is_visible("Edit P1")
    expect shop.ruth.send(recoding).code == "P2"
  })
}

// ## Twins from an older log
// They can't be booked in now, so these calls go to a State that starts with them.

fn save(edit db: State, change: fn(edit State, edit Tx)) {
  before = copy db
  var tx = tx_of("ruth")
  change(edit db, edit tx)
  expect broken_rule(before, db, edit tx) == ""
}

fn seen_on_big(db: State) -> Seen<Text> { Seen.of(panels.one(db, "big").carryover.fingerprint) }

fn grind_on_big(edit state: State, lot_id: Text, weight: Weight) {
  run = run_of("Mince", lot_id, weight)
  (seen, picks) = (seen_on_big(state), Seen.of(block.picks_for(state, run)))
  save(edit state, (db, tx) => {
    _ = block.log_run(edit db, edit tx, "big", seen, run, picks, "")
  })
}

fn clean_big(edit state: State) {
  seen = seen_on_big(state)
  save(edit state, (db, tx) => {
    _ = block.log_clean_down(edit db, edit tx, "big", seen, CleaningStep.all, "")
  })
}

test "lots that differ by a look-alike hyphen name each other, and go on working" {
  var state = State {}
  state.grinders.insert("big", Grinder { details: GrinderDetails { name: "Big", model: :mixer } })
  state.lots.insert("first", stock.Lot { details: lot_of("HB-0412", :beef) })
  state.lots.insert("second", stock.Lot { details: lot_of("HB\u{2011}0412", :beef) })
  id: Text = each("first", "second")
  was = lots.find(state, id).details
  new_cut = Edit.of(was, LotDetails { ..was, cut: "shin" })
  save(edit state, (db, tx) => { _ = lots.update(edit db, edit tx, id, new_cut) })

  grind_on_big(edit state, "first", 10)
  clean_big(edit state)
  grind_on_big(edit state, "second", 7)
  expect trace_of(state, :lot("first")).total == Tally { batches: 1, weight: 10 }
  expect trace_of(state, :lot("second")).total == Tally { batches: 1, weight: 7 }
  expect namesakes_of(state, "first").map(it => it.id) == ["second"]
  expect namesakes_of(state, "second").map(it => it.id) == ["first"]

  save(edit state, (db, tx) => set_queried(edit db, edit tx, id, true))
  save(edit state, (db, _) => lots.set_used_up(edit db, id, true))
  grind_on_big(edit state, id, 1)
  expect trace_of(state, :lot(id)).used.batches == 2
}

// ## Tubs

data TubRow { batch: Int, weight: Kg, left: Kg, came_in: Text }

TubRow is csv.Csv {
  batch as "Batch", weight as "Weight (kg)", left as "Left (kg)", came_in as "Came in"
}

fn tallies(tab: BrowserTab) -> Text { tab.texts(css(".tallies dd")).join(", ") }

test "a trace follows a tub to another grinder, and counts each kilo once"
    with scenarios, test_tabs {
  play(() => {
    shop = beef_ground_twice()
    tab = shop.ruth.open_tab(each(Text("/lots/{shop.pork}"), "/recipes/seasonings/{shop.rusk}"))
    expect tab.texts(css(".entry .code")) == ["No. 1", "No. 2", "No. 4", "No. 5"]
    expect tab.texts(css(".contact")) == ["Used it", "Followed it", "Followed it", "Followed it"]
    expect tallies(tab) == "10.00 kg, 1 batch, 13.00 kg, 3 batches, 23.00 kg, 4 batches"
    expect tab.is_visible("Still in Small")

    tab.click("Download")
    expect csv.decode<TubRow>(tab.downloads()[0].text(), ',')[1..3] == [
      TubRow { batch: 2, weight: 8, left: 3, came_in: "" },
      TubRow { batch: 4, weight: 7, left: 7, came_in: "Tub No. 2" },
    ]

    tab.set_printing(each(false, true))
    expect tab.texts(css(".weight")) == ["10.00 kg", "8.00 kg", "7.00 kg", "3.00 kg"]
    expect tab.texts(css(".left")) == ["10.00 kg", "3.00 kg", "7.00 kg", "3.00 kg"]
    expect tab.texts(css("tr:has(a[href='/log/4']) .brought-by")) == ["From tub No. 2"]

    tab.visit("/lots/{shop.beef}")
    expect tab.texts(css(".contact")) == ["Used it", "Used it", "Followed it"]
    expect tallies(tab) == "10.00 kg, 2 batches, 3.00 kg, 1 batch, 13.00 kg, 3 batches"
  })
}

test "a wholly reground batch is still listed, and so is a voided regrind"
    with scenarios, test_tabs {
  play(() => {
    shop = sausage_ground_twice()
    tab = shop.ruth.open_tab("/lots/{shop.pork}")
    expect tab.texts(css(".left")) == ["0.00 kg", "10.00 kg"]
    expect tallies(tab) == "10.00 kg, 2 batches, 0.00 kg, 0 batches, 10.00 kg, 2 batches"

    shop.ruth.send(void_call(shop, 3))
    wait(2s)
    expect tab.texts(css(".left")) == ["10.00 kg"]
    expect tab.texts(css(".not-counted p")) == ["No. 3 Regrind: A slip"]
  })
}

test "a trace follows a corrected tub" with scenarios, test_tabs {
  play(() => {
    shop = beef_ground_twice()
    _ = shop.ruth.send(correction(shop, 2, shop.big, run_of("Mince", shop.pork, 6)))
    tab = shop.ruth.open_tab("/lots/{shop.pork}")
    expect tab.texts(css(".entry .code")) == ["No. 1", "No. 6", "No. 4", "No. 5"]
    expect tallies(tab) == "18.00 kg, 3 batches, 3.00 kg, 1 batch, 21.00 kg, 4 batches"
    tab.visit("/lots/{shop.beef}")
    expect tab.is_visible("No batch has used this lot.")
  })
}

// ## Seasonings

// Returns the id of Crumb, which has no allergens so far.
fn work_with_crumb(shop: Shop) -> Text {
  crumb = shop.ruth.send(Server.seasonings.add("Crumb", []))
  shop.grind(shop.big, run_of("Sausage", shop.pork, 10, [crumb]))
  shop.grind(shop.big, run_of("Mince", shop.beef, 5))
  shop.grind(shop.small, run_of("Kofta", shop.lamb, 4, [shop.dijon]))
  shop.clean(shop.big)
  shop.grind(shop.big, run_of("Mince", shop.beef, 6))
  shop.grind(shop.big, run_of("Sausage", shop.pork, 2.5, [crumb]))
  crumb
}

test "declaring an allergen ends on its seasoning's trace, which follows voids and corrections"
    with scenarios, test_tabs {
  play(() => {
    shop = open_shop()
    _ = work_with_crumb(shop)
    tab = shop.ruth.open_tab("/recipes")
    for label in ["Add allergen to Crumb", "Soya", "Declare"] { tab.click(label) }
    expect tab.texts(css(".heading :is(p, h1)")) == ["Trace · Seasoning · Allergens: Soya", "Crumb"]
    expect tab.texts(css(".entry .code")) == ["No. 1", "No. 2", "No. 6"]
    expect tab.texts(css(".contact")) == ["Used it", "Followed it", "Used it"]
    expect tab.texts(css(".tallies dd"))
      == ["12.50 kg", "2 batches", "5.00 kg", "1 batch", "17.50 kg", "3 batches"]
    expect tab.is_visible("Still in Big")
    for number in 1..=6 {
      expect shop.ruth.send(Server.logbook.sheet(number)).retraces.is_empty()
    }

    tab.click("Download")
    download = tab.downloads()[0].text()
    expect download.contains("Seasoning,Allergens,Batch,")
      and download.contains("Crumb,Soya,2,2,Mince,")
    expect csv.decode<SheetRow>(download, ',').map(row => row.batch) == [1, 2, 6]

    shop.ruth.send(void_call(shop, 4))
    wait(2s)
    expect tab.texts(css(".entry .code")) == ["No. 1", "No. 2", "No. 5", "No. 6"]
    expect tab.texts(css(".tallies dd"))[2..] == ["11.00 kg", "2 batches", "23.50 kg", "4 batches"]

    _ = shop.ruth.send(correction(shop, 1, shop.big, run_of("Sausage", shop.pork, 10)))
    wait(2s)
    expect tab.texts(css(".entry .code")) == ["No. 6"]
    expect tab.texts(css(".kilos")) == ["2.50 kg", "0.00 kg", "2.50 kg"]
    expect tab.texts(css(".not-counted p")) == ["No. 1 Sausage: A slip"]
  })
}

test "the head butcher, and nobody else, traces even a retired seasoning with no allergens"
    with scenarios, test_tabs {
  play(() => {
    shop = open_shop()
    crumb = work_with_crumb(shop)
    shop.ruth.send(Server.seasonings.set_retired(crumb, true))
    tab = shop.ruth.open_tab("/recipes")
    tab.click("Trace Crumb")
    expect tab.is_visible("Trace · Seasoning · Allergens: None")
    expect tab.texts(css(".kilos")) == ["12.50 kg", "5.00 kg", "17.50 kg"]
    expect shop.ann.open_tab(tab.address())
      .is_visible("Only the head butcher can trace a seasoning.")

    tab.visit("/recipes/seasonings/{shop.rusk}")
    expect tab.is_visible("No batch has used this seasoning.")
    tab.visit("/recipes/seasonings/{shop.pork}")
    expect tab.is_visible("There's no such seasoning.")
  })
}
