// Whatever a colleague does to the lots while a form is open, it saves the meat that its person
// saw.
import calls { Edit }
import random
import test_server
import test_tabs { BrowserTab, css }
import server/scenarios { wait }
import ./forms { come_back, come_back_after, Form, Return, round_trips, start_run }
import ./lots
import ./main { play }
import ./shop { logged_lots, lot_of, open_shop, run_of, Shop }
import ./stock { LotDetails }
import ./tracing

// Ruth enters lamb L1 and beef B1, in a form that will be No. 2.
fn fill_in(shop: Shop, form: Form) -> BrowserTab {
  shop.grind(shop.small, run_of("Kofta", shop.lamb, 3))
  tab = shop.ruth.open_tab(form.address(shop.big))
  if form is :run {
    tab.type("Product", "Kofta")
    tab.type("Lot 1", shop.lamb)
    tab.type("Kilos of lot 1", "3")
  } else {
    tab.type("Reason", "It had beef too")
  }

  tab.click("Add another lot")
  tab.type("Lot 2", shop.beef)
  tab.type("Kilos of lot 2", "1")
  wait(2s)
  tab
}

const lamb = lot_of("L1", :lamb)
const beef = lot_of("B1", :beef)
const goat = lot_of("G8", :goat)

fn edit_lot(shop: Shop, id: Text, was: LotDetails, now: LotDetails) {
  _ = shop.bo.send(Server.lots.update(id, Edit.of(was, now)))
}

fn expect_stop(shop: Shop, tab: BrowserTab, was: LotDetails, now: LotDetails) {
  tab.press_in("Kilos of lot 2", "enter")
  wait(2s)
  expect logged_lots(shop, 2) is none
  expect tab.texts(css(".edited-lot dd"))
    == [was, now].map(it => "{it.species.label}, {it.cut} · {it.code} · {it.supplier}")
}

test "a run isn't saved under a lot that was edited after it was picked" with scenarios, test_tabs {
  play(() => {
    shop = open_shop()
    (picked, edited) = (lot_of("B7", :beef), lot_of("P8", :pork))
    id = shop.ann.send(Server.lots.book_in(picked))
    tab = start_run(shop.ann, "Mince", id, 3)
    edit_lot(shop, id, picked, edited)
    tab.reload()
    tab.press_in("Kilos of lot 1", "enter")
    expect shop.held_by(shop.big) == ""
    expect tab.texts(css(".edited-lot dd"))
      == ["Beef, trim · B7 · Hill Farm", "Pork, trim · P8 · Hill Farm"]

    tab.click("Accept the new details of P8")
    tab.click("Save run")
    tab.visit("/log/1")
    expect tab.is_visible("3.00 kg of pork trim, Hill Farm lot P8")
  })
}

test "a change to any detail of a chosen lot stops the form, each time" with scenarios, test_tabs {
  form = each(Form.run, :correction)
  play(() => {
    shop = open_shop()
    tab = fill_in(shop, form)
    var seen = beef
    for detail in 0..4 {
      now = match detail {
        0 => LotDetails { ..seen, supplier: "Dale Farm" }
        1 => LotDetails { ..seen, code: "b1" }
        2 => LotDetails { ..seen, species: :goat }
        else => LotDetails { ..seen, cut: "shin" }
      }

      edit_lot(shop, shop.beef, seen, now)
      wait(2s)
      expect_stop(shop, tab, seen, now)
      tab.click("Accept the new details of {now.code}")
      seen = now
    }

    tab.click(form.save)
    expect logged_lots(shop, 2) == some([lamb, seen])
  })
}

test "nothing else that's done to the lots stops the form" with scenarios, test_tabs {
  form = each(Form.run, :correction)
  play(() => {
    shop = open_shop()
    tab = fill_in(shop, form)
    edit_lot(shop, shop.pork, lot_of("P1", :pork), goat)
    shop.bo.send(Server.lots.set_used_up(shop.beef, true))
    shop.ruth.send(Server.tracing.set_queried(shop.beef, true))
    wait(2s)
    if each(false, true) { tab.reload() }
    tab.click(form.save)
    expect logged_lots(shop, 2) == some([lamb, beef])
  })
}

test "however a form comes back, it's still stopped by an edited lot" with scenarios, test_tabs {
  set_time_limit(3m)
  (form, way) = (each(Form.run, :correction), each(round_trips + [Return.overtaken]))
  play(() => {
    shop = open_shop()
    var tab = fill_in(shop, form)
    come_back_after(edit tab, shop.ruth, way, () => edit_lot(shop, shop.beef, beef, goat))
    wait(10s)
    expect_stop(shop, tab, beef, goat)
    tab.click("Accept the new details of G8")
    tab.click(form.save)
    expect logged_lots(shop, 2) == some([lamb, goat])
  })
}

test "only picking another lot in its own row lifts the stop" with scenarios, test_tabs {
  form = each(Form.run, :correction)
  play(() => {
    shop = open_shop()
    tab = fill_in(shop, form)
    edit_lot(shop, shop.beef, beef, goat)
    wait(2s)
    tab.click("Add another lot")
    tab.type("Lot 3", shop.beef)
    tab.click("Remove lot 3")
    tab.type("Lot 1", shop.pork)
    expect_stop(shop, tab, beef, goat)

    tab.type("Lot 2", shop.lamb)
    tab.click(form.save)
    expect logged_lots(shop, 2) == some([lot_of("P1", :pork), lamb])
  })
}

test "a cancelled correction starts again from what was logged" with scenarios, test_tabs {
  play(() => {
    tab = fill_in(open_shop(), :correction)
    tab.click("Cancel")
    tab.click("Correct")
    expect tab.count(css(".meat select")) == 1 and tab.value("Reason") == ""
  })
}

// ## A lot that's used up under a form

// After this, a fresh run form only offers the shop's first lots while they're in stock.
fn book_in_newer_lots(shop: Shop) {
  for newer in 1..=21 {
    _ = shop.bo.send(Server.lots.book_in(lot_of("N{newer}", :goat)))
  }
}

fn label_in_row(tab: BrowserTab, row: Int) -> Text {
  lot = "select[aria-label='Lot {row}']"
  tab.texts(css("{lot} option[value='{tab.value("Lot {row}")}']"))[0]
}

test "an old lot stays in its row when a colleague marks it used up" with scenarios, test_tabs {
  (is_reloaded, is_edited) = (each(false, true), each(false, true))
  play(() => {
    shop = open_shop()
    book_in_newer_lots(shop)
    shop.grind(shop.big, run_of("Sausage", shop.pork, 10, [shop.rusk]))
    tab = start_run(shop.ann, "Mince", shop.beef, 3)

    now = if is_edited { LotDetails { ..beef, cut: "shin" } } else { beef }
    shop.bo.send(Server.lots.set_used_up(shop.beef, true))
    if is_edited { edit_lot(shop, shop.beef, beef, now) }
    wait(2s)
    if is_reloaded { tab.reload() }
    expect label_in_row(tab, 1) == "Beef, {now.cut} · B1 · Hill Farm (used up)"
    expect tab.texts(css(".picks-up .tag")) == ["Gluten", "Pork"]
    if is_edited {
      expect tab.is_disabled("Save run")
      expect tab.texts(css(".edited-lot dd"))
        == ["Beef, trim · B1 · Hill Farm", "Beef, shin · B1 · Hill Farm"]
      tab.click("Accept the new details of B1")
    }

    tab.click("Save run")
    expect logged_lots(shop, 2) == some([now])
    tab.click("Log a run on Big")
    expect tab.count(css("option[value='{shop.beef}']")) == 0
  })
}

fn lose_look_ups(tab: BrowserTab) {
  tab.set_network(
    :lost_request(test_server.every_time),
    only: "/_calls/lots/look_up",
    optional: true,
  )
}

test "a used-up lot's row isn't blank while it's being looked up" with scenarios, test_tabs {
  play(() => {
    shop = open_shop()
    book_in_newer_lots(shop)
    tab = fill_in(shop, :run)
    lose_look_ups(tab)
    shop.bo.send(Server.lots.set_used_up(shop.beef, true))
    wait(2s)
    if each(false, true) { tab.reload() }
    expect label_in_row(tab, 2) == "Beef, trim · B1 · Hill Farm (used up)"
  })
}

test "a lot that's on offer is saved without waiting for a look-up" with scenarios, test_tabs {
  play(() => {
    shop = open_shop()
    tab = fill_in(shop, :run)
    lose_look_ups(tab)
    tab.type("Lot 2", shop.pork)
    tab.click("Save run")
    expect logged_lots(shop, 2) == some([lamb, lot_of("P1", :pork)])
  })
}

// A lot as it is, and as it read when it was last picked or accepted.
data Watched {
  id: Text,
  now: LotDetails,
  seen: LotDetails,
  is_used_up: Bool = false,
  is_queried: Bool = false,
}

fn Watched.label(self) -> Text {
  "{@now.species.label}, {@now.cut} · {@now.code} · Hill Farm"
    + (if @is_queried { " · QUERIED" } else { "" })
    + if @is_used_up { " (used up)" } else { "" }
}

test "whatever is done to old lots, a form's rows, cautions and stops follow those it has"
    with scenarios, test_tabs {
  set_time_limit(3m)
  play(() => {
    shop = open_shop()
    goat_id = shop.bo.send(Server.lots.book_in(goat))
    book_in_newer_lots(shop)
    shop.grind(shop.big, run_of("Sausage", shop.pork, 10, [shop.rusk]))
    var tab = shop.ann.open_tab("/grinders/{shop.big}/run")
    tab.type("Product", "Mince")
    tab.click("Add another lot")
    for row, id in [shop.beef, shop.lamb] {
      tab.type("Lot {row + 1}", id)
      tab.type("Kilos of lot {row + 1}", "1")
    }

    // The first two are in the form's rows.
    var watched = [(shop.beef, beef), (shop.lamb, lamb), (goat_id, goat)].map(
      ((id, now)) => Watched { id, now, seen: now }
    )
    var dice = random.new(1)
    for step in 0..80 {
      at = dice.below(3)
      edit lot = watched[at]
      match dice.below(6) {
        0 => {
          lot.is_used_up = not lot.is_used_up
          shop.bo.send(Server.lots.set_used_up(lot.id, lot.is_used_up))
        }
        1 => {
          lot.is_queried = not lot.is_queried
          shop.ruth.send(Server.tracing.set_queried(lot.id, lot.is_queried))
        }
        2 => {
          recut = LotDetails { ..lot.now, cut: "cut {step}" }
          lot.now = shop.ruth.send(Server.lots.update(lot.id, Edit.of(lot.now, recut)))
        }
        3 => if at < 2 and lot.seen != lot.now {
          tab.click("Accept the new details of {lot.now.code}")
          lot.seen = lot.now
        }
        4 => if at < 2 and not watched[2].is_used_up {
          watched.swap(at, 2)
          watched[at].seen = watched[at].now
          tab.type("Lot {at + 1}", watched[at].id)
        }
        else => come_back(edit tab, shop.ann, round_trips[dice.below(4)])
      }

      wait(2s)
      rows = watched[..2]
      expect [1, 2].map(row => label_in_row(tab, row)) == rows.map(it => it.label())
      expect tab.count(css(".edited-lot")) == rows.count(it => it.seen != it.now)
      expect tab.count(css(".notices .danger")) == rows.count(it => it.is_queried)
      expect tab.texts(css(".picks-up .tag")) == ["Gluten", "Pork"]
      expect (tab.count(css("option[value='{watched[2].id}']")) == 0) == watched[2].is_used_up
    }

    for lot in watched[..2] {
      shop.bo.send(Server.lots.set_used_up(lot.id, true))
      wait(2s)
      if lot.seen != lot.now { tab.click("Accept the new details of {lot.now.code}") }
    }

    tab.click("Save run")
    expect logged_lots(shop, 2) == watched[..2].map(it => it.now)
  })
}
