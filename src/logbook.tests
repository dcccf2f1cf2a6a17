import test_tabs { BrowserTab, css }
import server/scenarios
import ./main { play }
import ./shop { correction, open_shop, regrind, run_of, void_call }
import ./short_logs { a_mornings_work, beef_ground_twice, sausage_ground_twice }
import ./tracing

test "the log lists every entry, with what each batch picked up" with scenarios, test_tabs {
  play(() => {
    tab = a_mornings_work().bo.open_tab("/log")
    expect tab.texts(css(".entry")) == [
      "No. 6 Mince",
      "No. 5 Burger",
      "No. 4 Full clean-down",
      "No. 3 Mince",
      "No. 2 Kofta",
      "No. 1 Sausage",
    ]
    expect tab.texts(css(".weight")) == ["2.00 kg", "8.00 kg", "5.25 kg", "3.00 kg", "10.50 kg"]
    expect tab.texts(css(".picked-up .tags > *"))
      == ["Mustard", "Nothing", "Gluten", "Pork", "P1", "Nothing", "Nothing"]
  })
}

test "the log can be searched, filtered and paged" with scenarios, test_tabs {
  play(() => {
    shop = a_mornings_work()
    expect shop.bo.open_tab("/log?search=p1").texts(css(".what")) == ["Sausage"]
    expect shop.bo.open_tab("/log?search=bo").texts(css(".what")) == ["Full clean-down"]
    expect shop.bo.open_tab("/log?filter=grinder_id:{shop.small}").texts(css(".what")) == ["Kofta"]
    second = shop.bo.send(Server.logbook.list(Query { page: 2, page_size: 4 }))
    expect second.total == 6 and second.rows.map(it => it.line.number) == [2, 1]
  })
}

test "whatever size of page is asked for, paging reaches each entry, 100 at most at a time"
    with scenarios, test_tabs {
  set_time_limit(3m)
  play(() => {
    shop = open_shop()
    for _ in 0..205 { shop.clean(shop.big) }
    tab = shop.bo.open_tab("/")
    for (asked, size) in [(99, 99), (100, 100), (101, 100), (1000, 100), (1_000_000, 100)] {
      tab.visit("/log?page_size={asked}")
      for page, numbers in List.filled_by(205, at => 205 - at).chunks(size) {
        if page > 0 { tab.click("Next page") }
        found = shop.bo.send(Server.logbook.list(Query { page: page + 1, page_size: asked }))
        expect found.total == 205 and found.rows.map(it => it.line.number) == numbers
        expect tab.texts(css(".entry .code")) == numbers.map(it => Text("No. {it}"))
      }

      expect tab.is_disabled("Next page")
    }

    tab.type("Rows per page", "25")
    expect tab.count(css(".entry")) == 25
  })
}

test "a batch's record keeps its carryover after the grinder is cleaned" with scenarios, test_tabs {
  play(() => {
    tab = a_mornings_work().bo.open_tab("/log/3")
    expect tab.texts(css(".facts dd"))[..6] == [
      "Big",
      "Mar 1, 2027, 9:00 AM by Ann",
      "5.25 kg of beef trim, Hill Farm lot B1",
      "5.25 kg",
      "None",
      "None",
    ]
    expect tab.texts(css(".picked-up .tag")) == ["Gluten", "Pork", "P1"]
    expect tab.texts(css("aside li a")) == ["No. 1"]
    tab.visit("/log/99")
    expect tab.is_visible("There's no entry with that number.")
  })
}

// ## Tubs

// Returns what an entry's page says that it's made with, and what it picked up.
fn labels_on(tab: BrowserTab) -> (Text, Text) {
  (tab.texts(css(".made-with .tag")).join(" "), tab.texts(css(".picked-up .tag")).join(" "))
}

test "whatever is in a tub goes into the batch and the grinder" with scenarios, test_tabs {
  play(() => {
    shop = beef_ground_twice()
    expect shop.held_by(shop.small) == "Beef Pork Lamb P1 B1 L1 Gluten"
    tab = shop.bo.open_tab("/")
    expect tab.texts(css(".stamp")) == ["Clean", "Carrying over"]

    tab.visit("/log/5")
    expect labels_on(tab).1 == "Gluten Beef Pork P1 B1"
    tab.visit("/log/4")
    expect labels_on(tab) == ("Beef Lamb B1 L1", "Gluten Pork P1")
    expect tab.texts(css(".facts dd"))[3] == "7.00 kg"

    shop.ruth.send(Server.tracing.set_queried(shop.pork, true))
    tab.visit("/log?search=burger")
    expect labels_on(tab) == ("Beef Lamb B1 L1", "Gluten Pork P1 queried")
    shop.clean(shop.small)
    expect shop.held_by(shop.small) == ""
  })
}

test "no clean-down cleans a tub, and a late allergen follows it" with scenarios, test_tabs {
  play(() => {
    shop = sausage_ground_twice()
    expect labels_on(shop.bo.open_tab("/log/3")) == ("Gluten Pork P1", "")
    expect shop.held_by(shop.big) == "Pork P1 Gluten"

    shop.ruth.send(Server.seasonings.declare(shop.rusk, [:soya]))
    expect labels_on(shop.bo.open_tab("/log/3")) == ("Gluten Soya Pork P1", "")
    expect shop.held_by(shop.big) == "Pork P1 Gluten Soya"
    for number in 1..=3 {
      expect shop.bo.send(Server.logbook.sheet(number)).retraces.is_empty()
    }
  })
}

test "an entry's page gives what's left, its tubs and the runs made from it"
    with scenarios, test_tabs {
  play(() => {
    shop = beef_ground_twice()
    shop.grind(shop.big, regrind(2, 0.5))
    _ = shop.ruth.send(correction(shop, 2, shop.big, run_of("Mince", shop.beef, 9)))
    tab = shop.bo.open_tab("/log/4")
    expect tab.texts(css(".made-from")) == ["5.00 kg of No. 7 Mince (tub No. 2)"]
    tab.click("No. 7 Mince (tub No. 2)")
    expect tab.texts(css(".left, .made-into"))
      == ["3.50 kg", "5.00 kg went into No. 4 Burger", "0.50 kg went into No. 6 Regrind"]
    tab.visit("/log/2")
    expect tab.count(css(".left, .made-into")) == 0

    for number in [4, 6, 7] { shop.ruth.send(void_call(shop, number)) }
    tab.visit("/log/4")
    expect tab.texts(css(".made-from")) == ["5.00 kg of No. 2 Mince"]
  })
}

test "a search finds a batch by a lot that came in its tubs" with scenarios, test_tabs {
  play(() => {
    shop = beef_ground_twice()
    shop.grind(shop.big, regrind(4, 1))
    expect shop.bo.open_tab("/log?search=b1").texts(css(".what")) == ["Regrind", "Burger", "Mince"]
    expect shop.bo.open_tab("/log?search=b1+regrind").texts(css(".what")) == ["Regrind"]
    expect shop.bo.open_tab("/log?search=p1").texts(css(".what")) == ["Sausage"]
  })
}
