// These scenes mark tubs as sold from the page.
import csv
import test_tabs { css }
import server/scenarios { kill, start, wait }
import ./entry { Kg }
import ./forms { start_regrind, start_run }
import ./main { play }
import ./sales
import ./shop {
  correction, logged, open_shop, plus_tub, regrind, run_of, Shop, standing_of, void_call,
}
import ./short_logs { beef_in_a_burger, beef_sold, burger }

fn tubs_on_the_form(shop: Shop) -> List<Int> {
  tab = start_regrind(shop, shop.small)
  labels = tab.texts(css(".tub option"))
  tab.click("Cancel")
  labels[1..].map(it => it.words().list()[1].to_int() else panic("each begins with its number"))
}

test "one press marks a tub as sold, and that outlasts a restart" with scenarios, test_tabs {
  set_time_limit(3m)
  play(() => {
    shop = beef_in_a_burger()
    panels = (shop.seen(shop.big), shop.seen(shop.small))
    wait(2h)
    shop.ann.open_tab(each("/log/2", "/log")).click("Mark No. 2 as sold")
    wait(1h)
    if each(false, true) {
      kill()
      start([])
    }

    tab = shop.bo.open_tab("/log/2")
    expect tab.texts(css(".left, .sold-by, .made-into"))
      == ["0.00 kg", "Marked Mar 1, 2027, 11:00 AM by Ann", "5.00 kg went into No. 4 Burger"]
    expect tab.count(css(".retraces")) == 0
    tab.visit("/log")
    expect tab.texts(css(".entry"))
      == ["No. 4 Burger", "No. 3 Full clean-down", "No. 2 Mince Sold", "No. 1 Sausage"]
    expect tubs_on_the_form(shop) == [4, 1]
    expect (shop.seen(shop.big), shop.seen(shop.small)) == panels
    shop.grind(shop.big, regrind(1, 1))
    expect logged(shop, 5) == regrind(1, 1)
  })
}

test "anyone may take the mark off" with scenarios, test_tabs {
  play(() => {
    shop = beef_sold()
    tab = shop.bo.open_tab(each("/log/2", "/log"))
    tab.click("Unmark No. 2 as sold")
    expect tab.count(css(".sold, .sold-by")) == 0 and standing_of(shop, 2) == ("", 3)
    expect tubs_on_the_form(shop) == [4, 2, 1]
  })
}

test "neither a late press nor a double one undoes a mark" with scenarios, test_tabs {
  play(() => {
    shop = beef_in_a_burger()
    tab = shop.bo.open_tab("/log")
    tab.double_click("Mark No. 1 as sold")
    wait(2s)
    tab.set_network(:late_request(5s))
    tab.click("Mark No. 2 as sold")
    shop.ann.send(Server.sales.mark(2))
    tab.set_network(:ok)
    wait(20s)
    expect standing_of(shop, 1) == ("Bo", 0) and standing_of(shop, 2) == ("Ann", 0)
  })
}

test "a clean-down and a voided run have no button for marking" with scenarios, test_tabs {
  play(() => {
    shop = beef_sold()
    for number in [4, 2] { shop.ruth.send(void_call(shop, number)) }
    tab = shop.bo.open_tab("/log")
    expect tab.texts(css("tbody button")) == ["Unmark as sold", "Mark as sold"]
    tab.click("Unmark No. 2 as sold")
    expect tab.texts(css("tbody button")) == ["Mark as sold"]
      and tab.is_visible("Mark No. 1 as sold")
  })
}

test "older tubs take the places of sold ones among the 20" with scenarios, test_tabs {
  play(() => {
    shop = open_shop()
    for _ in 1..=22 { shop.grind(shop.big, run_of("Mince", shop.beef, 5)) }
    expect tubs_on_the_form(shop) == List.filled_by(20, at => 22 - at)
    tab = shop.ann.open_tab("/log")
    for number in [22, 10] { tab.click("Mark No. {number} as sold") }
    expect tubs_on_the_form(shop) == List.filled_by(21, at => 21 - at).filter(it => it != 10)
  })
}

test "a trace says what's sold, and still counts it" with scenarios, test_tabs {
  play(() => {
    shop = beef_sold()
    tab = shop.ruth.open_tab("/lots/{shop.beef}")
    expect tab.texts(css(".entry")) == ["No. 2 Mince Sold", "No. 4 Burger"]
    expect tab.texts(css(".left")) == ["3.00 kg", "7.00 kg"]
    expect tab.texts(css(".kilos")) == ["10.00 kg", "0.00 kg", "10.00 kg"]
    expect tab.has_text(css("main"), "Meat that's been sold still counts here")
  })
}

data SoldRow { batch: Int, left: Kg, sold: Text }

SoldRow is csv.Csv { batch as "Batch", left as "Left (kg)", sold as "Sold" }

test "a trace's download says what's sold, in its last column" with scenarios, test_tabs {
  play(() => {
    shop = open_shop()
    shop.grind(shop.big, run_of("Mince", shop.beef, 8, [shop.rusk]))
    shop.grind(shop.small, plus_tub(run_of("Kofta", shop.lamb, 2), 1, 5))
    shop.ann.send(Server.sales.mark(1))
    tab = shop.ruth.open_tab(each(Text("/lots/{shop.beef}"), "/recipes/seasonings/{shop.rusk}"))
    expect tab.texts(css(".tallies dd"))[4..] == ["10.00 kg", "2 batches"]

    tab.click("Download")
    download = tab.downloads()[0].text()
    expect download.lines()[0].trim().ends_with(",Left (kg),Came in,Sold")
    expect csv.decode<SoldRow>(download, ',')
      == [SoldRow { batch: 1, left: 3, sold: "Yes" }, SoldRow { batch: 2, left: 7, sold: "" }]
  })
}

// ## A tub that's sold under a form

type Timing = before_the_press | before_a_reload | during_the_save

test "a run isn't saved with a tub that was sold after it was picked" with scenarios, test_tabs {
  set_time_limit(3m)
  timing = each(Timing.all)
  play(() => {
    shop = open_shop()
    shop.grind(shop.big, run_of("Mince", shop.beef, 10))
    tab = start_regrind(shop, shop.small)
    tab.type("Tub 1", "1")
    wait(1s)
    tab.type("Kilos of tub 1", "6")
    if timing is :during_the_save {
      tab.set_network(:late_request(2s))
      tab.click("Save run")
    }

    shop.bo.send(Server.sales.mark(1))
    tab.set_network(:ok)
    if timing is :before_a_reload { tab.reload() }
    wait(10s)
    expect tab.texts(css(".tub .alert")) == ["Tub No. 1 is sold."]
    tab.click("Save run")
    expect tab.texts(css(".tub .field-error")) == ["Tub No. 1 is sold."] and logged(shop, 2) is none
    expect ["Product", "Tub 1", "Number of tub 1", "Kilos of tub 1"].map(it => tab.value(it))
      == ["Regrind", "1", "1", "6"]

    shop.bo.send(Server.sales.unmark(1))
    wait(2s)
    tab.click("Save run")
    expect logged(shop, 2) == regrind(1, 6)
  })
}

test "a mark doesn't stop a run that takes nothing from the tub" with scenarios, test_tabs {
  play(() => {
    shop = open_shop()
    shop.grind(shop.big, run_of("Mince", shop.beef, 10))
    tab = start_run(shop.ann, "Kofta", shop.lamb, 6)
    shop.bo.send(Server.sales.mark(1))
    wait(each(0s, 2s))
    tab.click("Save run")
    expect logged(shop, 2) == run_of("Kofta", shop.lamb, 6)
  })
}

test "a correction's form still takes from a sold tub" with scenarios, test_tabs {
  play(() => {
    shop = beef_sold()
    tab = shop.ruth.open_tab("/log/4/correct")
    tab.type("Kilos of tub 1", "8")
    tab.type("Reason", "It was all of it")
    tab.click("Save correction")
    expect logged(shop, 5) == burger(shop, 8) and standing_of(shop, 2) == ("Ann", 0)
  })
}
