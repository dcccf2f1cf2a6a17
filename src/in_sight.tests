// These scenes run in a real browser, since they're about where things fall on the screen.
import calls { Edit }
import test_tabs { BrowserTab, css }
import server/scenarios { wait }
import ./lots
import ./main { play }
import ./sample_data { Spice }
import ./seasonings
import ./shop { correction, lot_of, open_shop, run_of, Shop }
import ./short_logs { beef_in_a_burger, beef_sold }
import ./grinders
import ./stock

// Big has had ten batches of pork with rusk, and Ann enters 3 kg of lamb.
fn lamb_after_pork(shop: Shop) -> BrowserTab {
  for spice in Spice.all {
    if spice is not :rusk {
      _ = shop.ruth.send(Server.seasonings.add(spice.title, spice.allergens))
    }
  }

  shop.ruth.send(Server.seasonings.set_retired(shop.dijon, true))
  shop.clean(shop.big)
  for _ in 0..10 {
    shop.grind(shop.big, run_of("Sausage", shop.pork, 10, [shop.rusk]))
  }

  tab = shop.ann.open_tab("/grinders/{shop.big}/run")
  tab.resize(1280, 800)
  tab.type("Product", "Kofta")
  tab.type("Lot 1", shop.lamb)
  tab.type("Kilos of lot 1", "3")
  tab
}

fn expect_in_sight(tab: BrowserTab, targets: [Text]) {
  for target in targets {
    box = tab.bounding_box(target)
    expect box.y >= 0.0 and box.y + box.height <= 800.0 and box.x + box.width <= 1280.0
  }
}

test "the caution, the stop and Save run are in sight without scrolling" with scenarios, test_tabs {
  set_time_limit(3m)
  play(() => {
    shop = open_shop()
    tab = lamb_after_pork(shop)
    expect tab.count(css("input[type=checkbox]")) == 10
    expect_in_sight(tab, [css("h1"), css(".picks-up"), "Save run"])

    shop.grind(shop.big, run_of("Mince", shop.beef, 5))
    wait(2s)
    expect_in_sight(tab, [
      css("h1"),
      css(".changed"),
      "I've seen the change",
      css(".picks-up"),
      "Save run",
    ])
  })
}

test "so are all three kinds of stop at once, even long ones" with scenarios, test_tabs {
  set_time_limit(3m)
  play(() => {
    shop = open_shop()
    tab = lamb_after_pork(shop)
    tab.click("Add a tub")
    tab.type("Tub 1", "2")
    wait(2s)
    _ = shop.bo.send(
      Server.lots.update(shop.lamb, Edit.of(lot_of("L1", :lamb), lot_of("G8", :goat)))
    )
    _ = shop.ruth.send(correction(shop, 2, shop.big, run_of("Mince", shop.beef, 10)))
    for _ in 0..15 { shop.grind(shop.big, run_of("Mince", shop.beef, 5)) }
    wait(2s)
    expect_in_sight(tab, [
      "I've seen the change",
      "Accept the new details of G8",
      "Accept the new contents of tub No. 2",
      css(".picks-up"),
      "Save run",
    ])
  })
}

test "so is a refusal" with scenarios, test_tabs {
  set_time_limit(3m)
  play(() => {
    shop = open_shop()
    tab = lamb_after_pork(shop)
    shop.ruth.send(Server.grinders.set_retired(shop.big, true))
    tab.click("Save run")
    wait(2s)
    expect_in_sight(tab, [css("form > [role=alert]"), "Save run"])
  })
}

test "so is what a correction on another grinder takes off the panel" with scenarios, test_tabs {
  set_time_limit(3m)
  play(() => {
    shop = beef_sold()
    tab = shop.bo.open_tab("/grinders/{shop.small}/run")
    tab.resize(1280, 800)
    tab.type("Product", "Kofta")
    tab.type("Lot 1", shop.lamb)
    _ = shop.ruth.send(correction(shop, 2, shop.big, run_of("Mince", shop.pork, 8)))
    wait(2s)
    expect tab.texts(css(".gone .tag")) == ["Beef", "B1"] and tab.count(css(".added")) == 0
    expect_in_sight(tab, [css("h1"), css(".gone p"), "I've seen the change", "Save run"])
  })
}

test "long lists of what's new and what's gone leave room for the stop's button"
    with scenarios, test_tabs {
  set_time_limit(3m)
  play(() => {
    shop = open_shop()
    grind_new_lots(shop, "OLD", :goat)
    tab = shop.ann.open_tab("/grinders/{shop.big}/run")
    tab.resize(1280, 800)
    tab.type("Lot 1", shop.lamb)
    shop.clean(shop.big)
    grind_new_lots(shop, "NEW", :duck)
    wait(2s)
    expect tab.count(css(".added .tag")) == 21 and tab.count(css(".gone .tag")) == 21
    (button, notices) =
      (tab.bounding_box("I've seen the change"), tab.bounding_box(css(".notices")))
    expect button.y + button.height <= notices.y + notices.height
    expect_in_sight(tab, [css(".notices"), css(".added"), css(".gone"), "Save run"])
  })
}

fn grind_new_lots(shop: Shop, prefix: Str, species: stock.Species) {
  for number in 1..=20 {
    lot = shop.bo.send(Server.lots.book_in(lot_of("{prefix}-270108-{number}", species)))
    shop.grind(shop.big, run_of("Mince", lot, 5))
  }
}

test "a row's button for a sold tub is in sight on a tablet, and above the row's link"
    with scenarios, test_tabs {
  set_time_limit(3m)
  play(() => {
    tab = beef_in_a_burger().ann.open_tab("/log")
    tab.resize(768, 800)
    box = tab.bounding_box("Mark No. 2 as sold")
    expect box.x + box.width <= 768.0
    tab.double_click("Mark No. 2 as sold")
    wait(2s)
    expect tab.address() == "/log" and tab.texts(css(".sold")) == ["Sold"]
  })
}
