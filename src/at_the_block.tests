// These scenes use the forms that a cutter fills in at the block.
import test_tabs { BrowserTab, css }
import server/scenarios { wait }
import ./forms { book_in_by_form, come_back_after, Form, link_to, Return, start_run, tick }
import ./main { play }
import ./shop { correction, open_shop, run_of, Shop, void_call }
import ./recipes
import ./stock
import ./tracing

test "a clean-down only counts once every step is ticked" with scenarios, test_tabs {
  play(() => {
    shop = open_shop()
    shop.grind(shop.big, run_of("Mince", shop.beef, 5))
    tab = shop.bo.open_tab("/")
    tab.click("Log a clean-down of Big")
    tick(tab, ["Strip", "Wash", "Inspect"])
    tab.click("Save clean-down")
    expect tab.has_text(css("form"), "Only a full clean-down ends the carryover.")
    expect shop.held_by(shop.big) == "Beef B1"

    tab.click("Sanitise")
    tab.click("Save clean-down")
    expect tab.texts(css(".stamp")) == ["Clean", "Nothing logged"]
  })
}

test "a clean-down doesn't clear a run that its cleaner hasn't seen" with scenarios, test_tabs {
  play(() => {
    shop = open_shop()
    tab = shop.bo.open_tab("/grinders/{shop.big}/clean-down")
    steps: List<Str> = ["Strip", "Wash", "Sanitise", "Inspect"]
    ticked = each(0, 4)
    tick(tab, steps[..ticked])
    shop.grind(shop.big, run_of("Mince", shop.beef, 5))
    wait(2s)
    tick(tab, steps[ticked..])
    expect tab.is_visible("Ann logged No. 1, Mince, 5.00 kg.")
      and tab.is_disabled("Save clean-down")
    tab.click("I've seen the change")
    tab.click("Save clean-down")
    expect shop.held_by(shop.big) == ""
  })
}

test "a reload doesn't get a ticked clean-down past a colleague's run" with scenarios, test_tabs {
  play(() => {
    shop = open_shop()
    tab = shop.bo.open_tab("/grinders/{shop.big}/clean-down")
    tick(tab, ["Strip", "Wash", "Sanitise", "Inspect"])
    shop.grind(shop.big, run_of("Sausage", shop.pork, 10, [shop.rusk]))
    tab.reload()
    if tab.is_visible("Continue here") { tab.click("Continue here") }
    expect tab.is_checked("Inspect")
    expect tab.is_disabled("Save clean-down")
  })
}

test "a void stops a clean-down, and Cancel clears its ticks and its stop"
    with scenarios, test_tabs {
  play(() => {
    shop = open_shop()
    shop.grind(shop.big, run_of("Mince", shop.beef, 5))
    tab = fill_in(shop, :clean_down)
    shop.ruth.send(void_call(shop, 1))
    wait(2s)
    expect tab.is_visible("No. 1, Mince, has been voided.") and tab.is_disabled("Save clean-down")
    expect tab.texts(css(".gone .tag")) == ["Beef", "B1"]

    tick(tab, ["Cancel", "Log a clean-down of Big"])
    expect not ["Strip", "Wash", "Sanitise", "Inspect"].any(step => tab.is_checked(step))
    expect tab.count(css(".changed")) == 0
  })
}

test "a cutter logs a recipe with two lots, one of them just delivered" with scenarios, test_tabs {
  play(() => {
    shop = open_shop()
    shop.ruth.send(Server.recipes.add(stock.RecipeDetails {
      name: "Sausage",
      seasoning_ids: [shop.rusk],
    }))

    tab = start_run(shop.bo, "Mince", shop.beef, 5)
    tab.type("Product", "sausage")
    expect tab.is_visible("The recipe also takes: Rusk. Tick whatever went in.")
    tab.click(css("[role=option]"))
    expect tab.is_checked("Rusk") and tab.value("Product") == "Sausage"

    tab.click("Book in a new delivery")
    book_in_by_form(tab, "V1", :venison)
    tab.click("Add another lot")
    tab.type("Lot 2", "Venison, trim · V1 · Hill Farm")
    tab.type("Kilos of lot 2", "0")
    tab.click("Save run")
    expect tab.is_visible("Enter a weight from 0.01 to 500 kg.")
    tab.type("Kilos of lot 2", "1.25")
    expect tab.is_visible("Total 6.25 kg")

    tab.click("Save run")
    expect tab.is_visible("Logged. Mark the tub No. 1.") and tab.is_visible("6.25 kg")
    expect shop.held_by(shop.big) == "Beef Venison B1 V1 Gluten"
  })
}

test "the second cutter has to see the changed carryover before saving" with scenarios, test_tabs {
  play(() => {
    shop = open_shop()
    shop.grind(shop.big, run_of("Burger", shop.beef, 8, [shop.dijon]))
    tab = start_run(shop.bo, "Mince", shop.beef, 5)
    shop.grind(shop.small, run_of("Kofta", shop.lamb, 3))
    wait(2s)
    expect tab.is_enabled("Save run") and tab.texts(css(".picks-up .tag")) == ["Mustard"]

    shop.grind(shop.big, run_of("Sausage", shop.pork, 10, [shop.rusk]))
    wait(2s)
    expect tab.is_visible("Ann logged No. 3, Sausage, 10.00 kg.") and tab.is_disabled("Save run")
    expect tab.texts(css(".added .tag")) == ["Gluten", "Pork", "P1"]
    expect tab.texts(css(".picks-up .tag")) == ["Gluten", "Mustard", "Pork"]
    tab.press_in("Kilos of lot 1", "enter")
    expect shop.seen(shop.big).batches.size == 2

    tab.click("I've seen the change")
    tab.click("Save run")
    expect tab.is_visible("Logged. Mark the tub No. 4.")
  })
}

test "the stop lists what's gone beside what's new, and a flagged lot isn't gone"
    with scenarios, test_tabs {
  form = each(Form.run, :clean_down)
  play(() => {
    shop = open_shop()
    shop.grind(shop.big, run_of("Mince", shop.beef, 8))
    shop.grind(shop.big, run_of("Sausage", shop.pork, 10, [shop.rusk]))
    tab = fill_in(shop, form)
    shop.ruth.send(Server.tracing.set_queried(shop.beef, true))
    wait(2s)
    expect tab.texts(css(".added .tag")) == ["B1 queried"] and tab.count(css(".gone")) == 0

    _ = shop.ruth.send(correction(shop, 2, shop.big, run_of("Kofta", shop.lamb, 10)))
    wait(2s)
    expect tab.texts(css(".added .tag")) == ["Lamb", "B1 queried", "L1"]
    expect tab.texts(css(".gone .tag")) == ["Gluten", "Pork", "P1"]
  })
}

test "a colleague's clean-down stops a run, and lifts its caution" with scenarios, test_tabs {
  play(() => {
    shop = open_shop()
    shop.grind(shop.big, run_of("Sausage", shop.pork, 10, [shop.rusk]))
    tab = start_run(shop.ann, "Mince", shop.beef, 3)
    shop.clean(shop.big)
    wait(2s)
    expect tab.is_visible("The last clean-down is no longer the one that you saw.")
    expect tab.texts(css(".gone .tag")) == ["Gluten", "Pork", "P1"]
    expect tab.count(css(".picks-up")) == 0

    tick(tab, ["I've seen the change", "Save run"])
    expect tab.is_visible("Logged. Mark the tub No. 3.") and shop.held_by(shop.big) == "Beef B1"
  })
}

test "a save that a colleague's overtakes is refused, and keeps its typing"
    with scenarios, test_tabs {
  play(() => {
    shop = open_shop()
    tab = start_run(shop.bo, "Mince", shop.beef, 5)
    tab.set_network(:late_request(2s))
    tab.click("Save run")
    shop.grind(shop.big, run_of("Sausage", shop.pork, 10, [shop.rusk]))
    tab.set_network(:ok)
    wait(10s)
    expect shop.held_by(shop.big) == "Pork P1 Gluten"
    expect tab.has_text(css("form"), "The carryover had changed, so this wasn't saved.")
    expect tab.is_disabled("Save run") and tab.value("Product") == "Mince"

    tab.click("I've seen the change")
    tab.click("Save run")
    expect shop.held_by(shop.big) == "Beef Pork P1 B1 Gluten"
  })
}

test "a run is logged once, whatever the network does" with scenarios, test_tabs {
  play(() => {
    shop = open_shop()
    tab = start_run(shop.bo, "Mince", shop.beef, 5)
    tab.set_network(each(:lost_request(1), :lost_reply(1), :repeat(5s)))
    tab.click("Save run")
    wait(45s)
    expect shop.seen(shop.big).batches.size == 1 and tab.address() == "/"
  })
}

test "a half-filled run outlasts a reload, but not Cancel or a save" with scenarios, test_tabs {
  play(() => {
    shop = open_shop()
    tab = start_run(shop.bo, "Mince", shop.beef, 5)
    tick(tab, ["Rusk", "Add another lot"])
    tab.type("Lot 2", shop.pork)
    tab.type("Kilos of lot 2", "1")
    tab.reload()
    expect tab.is_checked("Rusk") and tab.is_visible("Total 6.00 kg")

    tab.click(each("Cancel", "Save run"))
    tab.click("Log a run on Big")
    expect tab.value("Product") == "" and not tab.is_checked("Rusk")
  })
}

test "a reload doesn't get a half-filled run past a changed carryover" with scenarios, test_tabs {
  play(() => {
    shop = open_shop()
    shop.clean(shop.big)
    shop.grind(shop.big, run_of("Kofta", shop.lamb, 3))
    tab = start_run(shop.bo, "Mince", shop.beef, 5)
    shop.grind(shop.big, run_of("Sausage", shop.pork, 10, [shop.rusk]))
    tab.reload()
    tab.click("Continue here")
    expect tab.is_disabled("Save run") and tab.texts(css(".added .tag")) == ["Gluten", "Pork", "P1"]

    tab.click("I've seen the change")
    tab.click("Save run")
    expect tab.is_visible("Logged. Mark the tub No. 4.")
  })
}

test "a lot that's listed twice is pointed out" with scenarios, test_tabs {
  play(() => {
    shop = open_shop()
    tab = start_run(shop.bo, "Mince", shop.beef, 5)
    tab.click("Add another lot")
    tab.type("Lot 2", shop.beef)
    tab.type("Kilos of lot 2", "1")
    tab.click("Save run")
    expect tab.texts(css(".meat .field-error"))
      == ["That lot is listed twice. Add its weights together."]
  })
}

test "a double press on Remove takes out one lot" with scenarios, test_tabs {
  play(() => {
    shop = open_shop()
    tab = start_run(shop.bo, "Mince", shop.beef, 5)
    tick(tab, ["Add another lot", "Add another lot"])
    tab.type("Lot 2", shop.pork)
    tab.type("Lot 3", shop.lamb)
    tab.double_click("Remove lot 1")
    expect tab.value("Lot 1") == shop.pork and tab.value("Lot 2") == shop.lamb
  })
}

// ## Coming back to a form

fn fill_in(shop: Shop, form: Form) -> BrowserTab {
  if form is :run { return start_run(shop.bo, "Mince", shop.beef, 5) }
  tab = shop.bo.open_tab("/")
  tick(tab, ["Log a clean-down of Big", "Strip", "Wash", "Sanitise", "Inspect"])
  tab
}

test "however a filled form comes back, it's stopped just if a colleague has logged a run"
    with scenarios, test_tabs {
  set_time_limit(3m)
  (form, has_colleague) = (each(Form.run, :clean_down), each(true, false))
  way = each(Return.stay, :reload, :back, :by_link, :link_in_new_tab)
  play(() => {
    shop = open_shop()
    var tab = fill_in(shop, form)
    come_back_after(edit tab, shop.bo, way, () => {
      if has_colleague {
        shop.grind(shop.big, run_of("Sausage", shop.pork, 10, [shop.rusk]))
      }

      wait(2s)
    })

    expect tab.is_disabled(form.save) == has_colleague

    if has_colleague { tab.click("I've seen the change") }
    tab.click(form.save)
    expect tab.address() == "/"

    // The next form starts empty, so it can't be saved as it is.
    tick(tab, [link_to(form.address(shop.big)), form.save])
    expect tab.address() != "/" and not tab.is_visible("Continue here")
  })
}
