// These scenes correct a run that was logged wrongly.
import test_tabs { BrowserTab, css }
import server/scenarios
import ./forms { come_back, start_run }
import ./logbook
import ./main { play }
import ./seasonings
import ./shop { correction, open_shop, run_of, void_call, words_for }
import ./short_logs { a_mornings_work, beef_ground_twice }
import ./voiding

test "a correction takes the wrong run's place in the order" with scenarios, test_tabs {
  play(() => {
    shop = a_mornings_work()
    scenarios.wait(1h)
    tab = shop.ruth.open_tab("/log/1")
    tab.click("Correct")
    tab.type("Lot 1", shop.lamb)
    tab.type("Reason", "It was lamb")
    tab.click("Save correction")

    expect tab.address() == "/log/7" and tab.is_visible("10.50 kg of lamb trim, Hill Farm lot L1")
    expect tab.is_visible("Mar 1, 2027, 9:00 AM by Ann")
      and tab.has_text(css(".facts"), "10:00 AM by Ruth")
    expect tab.texts(css(".retraces li > a")) == ["No. 3 Mince"]
    expect tab.texts(css(".gained .tag")) == ["Lamb", "L1"]
    expect tab.texts(css(".lost .tag")) == ["Pork", "P1"]
    expect shop.held_by(shop.big) == "Beef B1 Mustard"

    tab.visit("/log")
    expect tab.texts(css(".entry .code"))[4..] == ["No. 2", "No. 7", "No. 1"]
    tab.visit("/log/1")
    expect tab.is_visible("See No. 7, which replaces it.") and not tab.is_visible("Correct")
  })
}

test "a correction keeps the run's note, and a search finds both by it" with scenarios, test_tabs {
  play(() => {
    shop = open_shop()
    var form = start_run(shop.ann, "Mince", shop.beef, 3)
    form.type("Note (optional)", "Coarse plate")
    come_back(edit form, shop.ann, :reload)
    form.click("Save run")

    tab = shop.ruth.open_tab("/log/1/correct")
    tab.type("Kilos of lot 1", "4")
    tab.type("Reason", "A slip")
    tab.click("Save correction")
    expect tab.address() == "/log/2" and tab.is_visible("Coarse plate")
    tab.visit("/log?search=coarse")
    expect tab.texts(css(".entry .code")) == ["No. 2", "No. 1"]
  })
}

test "moving a run to the right grinder retraces both" with scenarios {
  play(() => {
    shop = a_mornings_work()
    number = shop.ruth.send(correction(shop, 1, shop.small, run_of("Sausage", shop.pork, 10.5)))
    retraces = shop.ruth.send(Server.logbook.sheet(number)).retraces.map(it => it.batch)
    expect retraces.map(it => "{it.number} +{words_for(it.gained)} -{words_for(it.lost)}")
      == ["3 + -Pork P1 Gluten", "2 +Pork P1 -"]
  })
}

test "a batch that's moved to a dirty grinder is itself retraced" with scenarios, test_tabs {
  play(() => {
    shop = a_mornings_work()
    _ = shop.ruth.send(correction(shop, 2, shop.big, run_of("Kofta", shop.lamb, 3)))
    tab = shop.ruth.open_tab("/log/7")
    expect tab.texts(css(".retraces li > a")) == ["No. 7 Kofta (tub No. 2)", "No. 3 Mince"]
    expect tab.texts(css(".gained .tag")) == ["Gluten", "Pork", "P1", "Lamb", "L1"]
  })
}

test "a run that was voided by mistake can be put back, once" with scenarios {
  play(() => {
    shop = a_mornings_work()
    shop.ruth.send(void_call(shop, 5))
    putting_back = correction(shop, 5, shop.big, run_of("Burger", shop.beef, 8, [shop.dijon]))
    _ = shop.ruth.send(putting_back)
    expect shop.held_by(shop.big) == "Beef B1 Mustard"
    expect shop.ruth.send(putting_back) fails e
      and e.message == "No. 5 has already been corrected, as No. 7."
  })
}

test "a correction is the head butcher's, is of a run, and changes something" with scenarios {
  play(() => {
    shop = a_mornings_work()
    same = correction(shop, 6, shop.big, run_of("Mince", shop.beef, 2))
    heavier = correction(shop, 6, shop.big, run_of("Mince", shop.beef, 20))
    expect shop.ann.send(heavier) fails e and e.kind is :forbidden
    expect shop.ruth.send(same) fails e and e.message.contains("the same as what was logged")
    expect shop.ruth.send(Server.voiding.original(4)) fails e and e.message.contains("clean-down")
    shop.ruth.send(void_call(shop, 6))
    expect shop.ruth.send(heavier) fails e and e.code == "changed_elsewhere"
  })
}

test "a correction's form asks why, beside any other mistake" with scenarios, test_tabs {
  play(() => {
    tab = a_mornings_work().ruth.open_tab("/log/1/correct")
    tab.type("Kilos of lot 1", "0")
    tab.type("Reason", each(Text(""), " ", "x".repeat(301)))
    tab.click("Save correction")
    expect tab.texts(css(".field-error"))
      == ["Enter a weight from 0.01 to 500 kg.", "Say why, in up to 300 characters."]
  })
}

test "a correction can add a seasoning that has since been retired" with scenarios, test_tabs {
  play(() => {
    shop = a_mornings_work()
    shop.ruth.send(Server.seasonings.set_retired(shop.rusk, true))
    tab = shop.ruth.open_tab("/log/2/correct")
    tab.click("Rusk")
    tab.type("Reason", "It had rusk")
    tab.click("Save correction")
    expect shop.held_by(shop.small) == "Lamb L1 Gluten"
  })
}

test "a retrace gives the number that's on a corrected batch's tub" with scenarios, test_tabs {
  play(() => {
    shop = a_mornings_work()
    _ = shop.ruth.send(correction(shop, 6, shop.big, run_of("Mince", shop.beef, 3)))
    shop.ruth.send(void_call(shop, 4))
    expect shop.ruth.open_tab("/log/4").texts(css(".retraces li > a"))
      == ["No. 5 Burger", "No. 7 Mince (tub No. 6)"]
  })
}

test "wherever a corrected batch is listed, so is its tub's number" with scenarios, test_tabs {
  play(() => {
    shop = a_mornings_work()
    _ = shop.ruth.send(correction(shop, 5, shop.big, run_of("Burger", shop.beef, 9)))
    tab = shop.ruth.open_tab("/log/4")
    tab.click("Void")
    expect lists_7_as_tub_5(tab)

    shop.ruth.send(void_call(shop, 4))
    addresses: List<Text> = [
      "/",
      "/grinders/{shop.big}/run",
      "/grinders/{shop.big}/clean-down",
      "/log",
      "/log?search=5",
      "/log/4",
      "/log/6",
      "/lots/{shop.beef}",
    ]
    for address in addresses {
      tab.visit(address)
      expect lists_7_as_tub_5(tab)
    }

    shop.ruth.send(void_call(shop, 7))
    tab.reload()
    expect lists_7_as_tub_5(tab)
  })
}

fn lists_7_as_tub_5(tab: BrowserTab) -> Bool {
  tab.has_text(css(":has(> a[href='/log/7'])"), "tub No. 5")
}

test "runs follow a corrected tub, with their made-with and pick-up retraced apart"
    with scenarios, test_tabs {
  play(() => {
    shop = beef_ground_twice()
    _ = shop.ruth.send(correction(shop, 2, shop.big, run_of("Mince", shop.pork, 6)))
    tab = shop.ruth.open_tab("/log/6")
    expect tab.texts(css(".retraces li > a")) == ["No. 4 Burger", "No. 5 Kofta"]
    expect tab.texts(css(".now-made-with .tag")) == ["Pork", "P1"]
    expect tab.texts(css(".no-longer-made-with .tag")) == ["Beef", "B1"]
    expect tab.texts(css(".lost .tag")) == ["Pork", "P1", "Beef", "B1"]
    expect tab.count(css(".gained")) == 0
    expect words_for(shop.ruth.send(Server.logbook.sheet(4)).record.picked_up) == "Gluten"
  })
}
