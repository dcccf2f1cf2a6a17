// These scenes put tubs in a run's form, and in a correction's.
import calls { Edit }
import test_tabs { BrowserTab, css }
import server/scenarios { wait }
import ./entry { Meat, Run }
import ./forms { come_back_after, Form, Return, round_trips, start_regrind }
import ./lots
import ./main { play }
import ./shop { correction, logged, lot_of, open_shop, regrind, run_of, Shop, void_call }
import ./short_logs { beef_ground_twice, burger }
import ./stock { LotDetails }
import ./tracing

fn tags_in(tab: BrowserTab, selector: Str) -> Text { tab.texts(css("{selector} .tag")).join(" ") }

test "picking a tub shows what's in it, and fills in what's left" with scenarios, test_tabs {
  play(() => {
    shop = beef_ground_twice()
    tab = start_regrind(shop, shop.big)
    expect tab.texts(css(".tub option"))[1..3]
      == ["No. 5 Kofta · 3.00 kg left", "No. 4 Burger · 7.00 kg left"]
    tab.type(each("Tub 1", "Number of tub 1"), "2")
    wait(1s)
    expect tab.value("Kilos of tub 1") == "3.00" and tab.is_visible("Total 3.00 kg")
    expect tags_in(tab, ".filling .made-with") == "Beef B1"
    expect tags_in(tab, ".filling .picked-up") == "Gluten Pork P1"
    expect tags_in(tab, ".picks-up") == "Gluten Pork"

    tab.type("Kilos of tub 1", "2.5")
    if each(false, true) { tab.reload() }
    tab.click("Save run")
    expect logged(shop, 6) == regrind(2, 2.5)
  })
}

test "a tub fills in no more than one row can take" with scenarios, test_tabs {
  play(() => {
    shop = open_shop()
    meats: List<Meat> = [
      Meat { lot_id: shop.beef, weight: 400 },
      Meat { lot_id: shop.pork, weight: 250 },
    ]
    shop.grind(shop.big, Run { product: "Mince", meats, seasoning_ids: [] })
    tab = start_regrind(shop, shop.small)
    tab.type("Tub 1", "1")
    wait(1s)
    expect tab.value("Kilos of tub 1") == "500.00"
    tab.click("Save run")
    expect logged(shop, 2) == regrind(1, 500)

    tab.visit("/log/1")
    expect tab.texts(css(".left")) == ["150.00 kg"]
    tab.visit("/log/2")
    expect tab.is_visible("None added")
  })
}

test "a form with 12 rows takes no further tub" with scenarios, test_tabs {
  play(() => {
    shop = open_shop()
    tab = start_regrind(shop, shop.big)
    for _ in 2..=12 { tab.click("Add a tub") }
    expect tab.count(css(".tub")) == 12 and tab.is_disabled("Add a tub")
  })
}

test "a run mixes lots and tubs, and its cautions follow both" with scenarios, test_tabs {
  play(() => {
    shop = beef_ground_twice()
    for lot in [shop.pork, shop.beef] { shop.ruth.send(Server.tracing.set_queried(lot, true)) }
    tab = start_regrind(shop, shop.small)
    tab.type("Tub 1", "2")
    wait(1s)
    expect tags_in(tab, ".picks-up") == "Gluten Pork Lamb P1 queried"
    expect tab.is_visible("Hill Farm has queried B1. Tell the head butcher.")

    for label in ["Add a lot", "Add a tub"] { tab.click(label) }
    tab.type("Lot 1", shop.lamb)
    tab.type("Kilos of lot 1", "2")
    tab.type("Tub 2", "1")
    wait(1s)
    expect tab.count(css(".picks-up")) == 0 and tab.is_visible("Total 15.00 kg")

    tab.click("Remove tub 2")
    tab.click("Save run")
    expect logged(shop, 6) == Run { ..burger(shop, 3), product: "Regrind" }
  })
}

test "a row says why a number can't be used, and takes a correction's" with scenarios, test_tabs {
  play(() => {
    shop = beef_ground_twice()
    _ = shop.ruth.send(correction(shop, 2, shop.big, run_of("Mince", shop.pork, 6)))
    shop.ruth.send(void_call(shop, 5))
    tab = start_regrind(shop, shop.big)
    for (number, why) in [
      ("3", "No. 3 is a clean-down, and not a batch."),
      ("5", "Tub No. 5 has been voided."),
      ("19", "There's no tub No. 19."),
    ] {
      tab.type("Number of tub 1", number)
      wait(1s)
      expect tab.texts(css(".tub .alert")) == [why]
    }

    tab.type("Number of tub 1", "6")
    wait(1s)
    expect tab.texts(css(".tub option:checked")) == ["No. 2 Mince · 1.00 kg left"]
    tab.click("Save run")
    expect logged(shop, 7) == regrind(2, 1)
  })
}

test "a colleague's taking some of a tub only matters if too little is left"
    with scenarios, test_tabs {
  play(() => {
    shop = open_shop()
    shop.grind(shop.big, run_of("Mince", shop.beef, 10))
    (tab, is_too_much) = (start_regrind(shop, shop.small), each(false, true))
    tab.type("Tub 1", "1")
    wait(1s)
    tab.type("Kilos of tub 1", if is_too_much { "6" } else { "4" })
    shop.grind(shop.big, regrind(1, 6))
    wait(each(0s, 2s))
    tab.click("Save run")
    if is_too_much {
      expect tab.texts(css(".tub .field-error")) == ["Tub No. 1 has 4.00 kg left."]
      expect logged(shop, 3) is none
    } else {
      expect logged(shop, 3) == regrind(1, 4)
    }
  })
}

// ## A tub that changes under a form

// Ruth enters 6 kg of tub 1, which is beef. A correction's run had that tub already.
fn fill_in(shop: Shop, form: Form) -> BrowserTab {
  shop.grind(shop.big, run_of("Mince", shop.beef, 10))
  shop.grind(shop.big, regrind(1, 1))
  tab = shop.ruth.open_tab(form.address(shop.small, number: 2))
  if form is :run {
    tab.type("Product", "Regrind")
    tab.click("Add a tub")
    tab.type("Tub 1", "1")
    wait(1s)
  } else {
    tab.type("Reason", "It was more")
  }

  tab.type("Kilos of tub 1", "6")
  wait(2s)
  expect tab.is_enabled(form.save)
  tab
}

fn make_it_pork(shop: Shop) {
  _ = shop.ruth.send(correction(shop, 1, shop.big, run_of("Mince", shop.pork, 10)))
}

fn expect_stop(shop: Shop, tab: BrowserTab, form: Form) {
  tab.press_in("Kilos of tub 1", "enter")
  wait(2s)
  expect tab.is_disabled(form.save) and logged(shop, 4) is none
  expect tags_in(tab, ".had") == "Beef B1" and tags_in(tab, ".has") == "Pork P1"
}

test "however a form comes back, it's still stopped by a changed tub" with scenarios, test_tabs {
  set_time_limit(3m)
  (form, way) = (each(Form.run, :correction), each(round_trips + [Return.stay, :overtaken]))
  play(() => {
    shop = open_shop()
    var tab = fill_in(shop, form)
    come_back_after(edit tab, shop.ruth, way, () => make_it_pork(shop))
    wait(10s)
    expect_stop(shop, tab, form)
    tab.click("Accept the new contents of tub No. 1")
    tab.click(form.save)
    expect logged(shop, 4) == regrind(1, 6)
  })
}

test "picking a changed tub in another row doesn't lift the stop" with scenarios, test_tabs {
  form = each(Form.run, :correction)
  play(() => {
    shop = open_shop()
    tab = fill_in(shop, form)
    make_it_pork(shop)
    tab.click("Add a tub")
    tab.type("Number of tub 2", each("1", "3"))
    wait(2s)
    tab.click("Remove tub 2")
    expect_stop(shop, tab, form)
  })
}

test "a correction with two stops isn't saved until both are accepted" with scenarios, test_tabs {
  stops: List<Str> = ["Accept the new details of L1", "Accept the new contents of tub No. 1"]
  first = each(0, 1)
  play(() => {
    shop = open_shop()
    shop.grind(shop.big, run_of("Mince", shop.beef, 10))
    shop.grind(shop.small, regrind(1, 4))
    var tab = shop.ruth.open_tab("/log/2/correct")
    tab.type("Reason", "It had lamb too")
    tab.click("Add a lot")
    tab.type("Lot 1", shop.lamb)
    tab.type("Kilos of lot 1", "2")
    come_back_after(edit tab, shop.ruth, :reload, () => {
      trim = lot_of("L1", :lamb)
      _ = shop.bo.send(Server.lots.update(shop.lamb, Edit.of(trim, LotDetails {
        ..trim,
        cut: "neck",
      })))

      make_it_pork(shop)
    })

    expect tab.texts(css(".changed h3"))
      == ["Stop: a lot has been edited", "Stop: tub No. 1 has changed"]
    tab.click(stops[first])
    expect tab.is_disabled("Save correction")
    tab.click(stops[1 - first])
    tab.click("Save correction")
    expect tab.address() == "/log/4" and logged(shop, 4)?.weight() == some(6)
    expect shop.held_by(shop.small) == "Pork Lamb P1 L1"
  })
}
