import tasks
import test_tabs { BrowserTab, css }
import server/scenarios { kill, start }
import ./logbook
import ./main { play }
import ./seasonings
import ./shop { correction, open_shop, regrind, run_of, Shop, void_call, words_for }
import ./short_logs { a_mornings_work, beef_ground_twice }

test "voiding a clean-down carries on what it had ended" with scenarios, test_tabs {
  play(() => {
    shop = a_mornings_work()
    tab = shop.ruth.open_tab("/log/4")
    tab.click("Void")
    expect tab.is_visible("2 batches will be retraced")
    tab.type("Reason", " ")
    tab.click("Void it")
    expect tab.is_visible("Say why, in up to 300 characters.")
    tab.type("Reason", "Only rinsed")
    tab.click("Void it")

    expect tab.is_visible("Only rinsed") and tab.is_visible("Mar 1, 2027, 9:00 AM by Bo")
    expect tab.texts(css(".retraces li > a")) == ["No. 5 Burger", "No. 6 Mince"]
    expect tab.texts(css(".gained .tag")) == ["Gluten", "Pork", "P1", "Gluten", "Pork", "P1"]

    kill()
    start([])
    expect shop.held_by(shop.big) == "Beef Pork P1 B1 Gluten Mustard"
    batch = shop.ann.open_tab("/log/6")
    expect batch.texts(css(".picked-up .tag")) == ["Gluten", "Mustard", "Pork", "P1"]
    expect batch.has_text(css(".retraces"), "No. 4")
  })
}

test "a voided run stays legible, and carries nothing" with scenarios, test_tabs {
  play(() => {
    shop = a_mornings_work()
    shop.ruth.send(void_call(shop, 5))
    expect shop.held_by(shop.big) == "Beef B1"
    expect shop.seen(shop.big).batches.map(it => it.number) == [6]

    tab = shop.ann.open_tab("/log")
    expect tab.texts(css(".voided .what")) == ["Burger"]
    tab.click(css(".voided"))
    expect tab.is_visible("8.00 kg of beef trim, Hill Farm lot B1") and tab.is_visible("A slip")
    expect tab.texts(css(".lost .tag")) == ["Mustard"]
  })
}

test "a void retraces no further than the next clean-down that stands" with scenarios {
  play(() => {
    shop = a_mornings_work()
    expect shop.ruth.send(Server.voiding.preview(1)).batches.map(it => it.number) == [3]
    shop.ruth.send(void_call(shop, 4))
    shop.ruth.send(void_call(shop, 5))
    expect shop.ruth.send(Server.voiding.preview(1)).batches.map(it => it.number) == [3, 6]
  })
}

test "a cutter can't void an entry, even their own" with scenarios, test_tabs {
  play(() => {
    shop = a_mornings_work()
    expect not shop.ann.open_tab("/log/1").is_visible("Void")
    expect shop.ann.send(void_call(shop, 1)) fails e
      and e.message == "Only the head butcher can void an entry."
  })
}

test "a void is refused if it reaches a batch that wasn't shown" with scenarios {
  play(() => {
    shop = a_mornings_work()
    outdated = void_call(shop, 4)
    shop.grind(shop.big, run_of("Kofta", shop.lamb, 3))
    expect shop.ruth.send(outdated) fails e and e.code == "changed_elsewhere"
  })
}

test "a void stops a form that was begun before it" with scenarios, test_tabs {
  play(() => {
    shop = a_mornings_work()
    tab = shop.bo.open_tab("/grinders/{shop.big}/run")
    if each(true, false) { tab.type("Product", "Mince") } else { tab.click("Dijon") }
    shop.ruth.send(void_call(shop, 4))
    scenarios.wait(2s)
    expect tab.is_disabled("Save run") and tab.texts(css(".added .tag")) == ["Gluten", "Pork", "P1"]
  })
}

test "of two voids at once, the second is told of the first" with scenarios {
  play(() => {
    shop = a_mornings_work()
    call = void_call(shop, 4)
    replies = tasks.map_index(2, _ => shop.ruth.post_call(call))
    expect replies.count(reply => reply.contains("No. 4 has already been voided.")) == 1
    expect shop.ruth.send(Server.logbook.sheet(4)).retraces.size == 2
  })
}

// ## What a void does to the panel

fn beef_clean_down_pork() -> Shop {
  shop = open_shop()
  shop.grind(shop.big, run_of("Mince", shop.beef, 5))
  shop.clean(shop.big)
  shop.grind(shop.big, run_of("Sausage", shop.pork, 10, [shop.rusk]))
  shop
}

fn void_dialog(shop: Shop, number: Int) -> BrowserTab {
  tab = shop.ruth.open_tab("/log/{number}")
  tab.click("Void")
  tab
}

// Returns what the dialog says is lost and gained, and whether it says Clean.
fn effect_on_big(tab: BrowserTab) -> (Text, Text, Bool) {
  (
    tab.texts(css(".panel-loses .tag")).join(" "),
    tab.texts(css(".panel-gains .tag")).join(" "),
    tab.is_visible("Big will show as Clean"),
  )
}

test "a void's dialog says what the panel will lose or gain" with scenarios, test_tabs {
  play(() => {
    shop = beef_clean_down_pork()
    expect effect_on_big(void_dialog(shop, 3)) == ("Gluten Pork P1", "", true)

    tab = void_dialog(shop, 2)
    expect effect_on_big(tab) == ("", "Beef B1", false)
    expect tab.is_visible("1 batch will be retraced")
    expect tab.texts(css(".retraces li > a")) == ["No. 3 Sausage"]

    expect void_dialog(shop, 1)
      .is_visible("Big's panel will lose or gain no species, lot or allergen.")
  })
}

test "a grinder that was never cleaned down isn't said to be Clean" with scenarios, test_tabs {
  play(() => {
    shop = open_shop()
    shop.grind(shop.big, run_of("Mince", shop.beef, 5))
    expect effect_on_big(void_dialog(shop, 1)) == ("Beef B1", "", false)
  })
}

test "a void's dialog says that a retired grinder will lose its panel" with scenarios, test_tabs {
  play(() => {
    shop = open_shop()
    shop.clean(shop.big)
    shop.grind(shop.big, run_of("Mince", shop.beef, 5))
    shop.ruth.send(Server.grinders.set_retired(shop.big, true))
    tab = void_dialog(shop, 2)
    expect effect_on_big(tab) == ("Beef B1", "", true)
    expect tab.is_visible("It's retired, so it won't be among the panels.")
    tab.type("Reason", "A slip")
    tab.click("Void it")
    tab.visit("/")
    expect tab.texts(css(".panel h2")) == ["Small"]

    shop.ruth.send(Server.grinders.set_retired(shop.big, false))
    scenarios.wait(2s)
    expect tab.texts(css(".panel :is(h2, .stamp)")) == ["Big", "Clean", "Small", "Nothing logged"]
  })
}

test "a void stops if its effect on the panel changes, though no batch is retraced"
    with scenarios, test_tabs {
  play(() => {
    shop = beef_clean_down_pork()
    (tab, outdated) = (void_dialog(shop, 3), void_call(shop, 3))
    tab.type("Reason", "A slip")
    expected: (Text, Text, Bool) = match each(0..3) {
      0 => {
        shop.ruth.send(Server.seasonings.declare(shop.rusk, [:soya]))
        ("Gluten Soya Pork P1", "", true)
      }
      1 => {
        shop.ruth.send(void_call(shop, 2))
        ("Gluten Pork P1", "", false)
      }
      else => {
        shop.grind(shop.big, run_of("Sausage", shop.pork, 10, [shop.rusk]))
        ("", "", false)
      }
    }

    expect shop.ruth.send(outdated) fails e and e.code == "changed_elsewhere"
    scenarios.wait(2s)
    tab.click("Void it")
    expect shop.ruth.send(Server.logbook.sheet(3)).record.line.voided is none
    expect effect_on_big(tab) == expected
      and tab.is_visible("No batch that's been logged so far is affected.")

    tab.click("Void it")
    expect tab.has_text(css(".void-notice"), "A slip")
  })
}

// ## Tubs

test "a void's dialog gives its effect on another grinder" with scenarios, test_tabs {
  play(() => {
    shop = beef_ground_twice()
    (tab, outdated) = (void_dialog(shop, 1), void_call(shop, 1))
    expect tab.texts(css(".retraces li > a")) == ["No. 2 Mince", "No. 4 Burger", "No. 5 Kofta"]
    expect tab.texts(css(".lost .tag")).chunks(3).map(it => it.join(" "))
      == List.filled(3, Text("Gluten Pork P1"))
    expect tab.count(css(".panel-loses")) == 1
      and tab.has_text(css(".panel-loses"), "Small's panel will lose")
    expect tab.texts(css(".panel-loses .tag")) == ["Gluten", "Pork", "P1"]

    // The same batches would be retraced, but Small has nothing to lose any more.
    shop.clean(shop.small)
    expect shop.ruth.send(outdated) fails e and e.code == "changed_elsewhere"
    expect void_dialog(shop, 1).count(css(".panel-loses")) == 0
  })
}

test "a void's dialog names the runs that have some of the batch" with scenarios, test_tabs {
  play(() => {
    shop = beef_ground_twice()
    var tab = void_dialog(shop, 2)
    expect tab.is_visible("No. 2 can't be voided while some of it is in No. 4.")
    tab.click("Close")
    expect tab.count(css("dialog")) == 0

    tab = void_dialog(shop, 5)
    shop.grind(shop.big, regrind(5, 1))
    scenarios.wait(2s)
    expect tab.is_visible("No. 5 can't be voided while some of it is in No. 6.")
  })
}

test "voiding a regrind retraces what followed it" with scenarios {
  play(() => {
    shop = beef_ground_twice()
    shop.ruth.send(void_call(shop, 4))
    retraces = shop.ruth.send(Server.logbook.sheet(4)).retraces.map(it => it.batch)
    expect retraces.map(it => "{it.number} -{words_for(it.lost)}") == ["5 -Beef Pork P1 B1 Gluten"]
    expect words_for(shop.ruth.send(Server.logbook.sheet(5)).record.picked_up) == ""
    expect shop.ruth.send(Server.logbook.sheet(2)).left == some(8)
  })
}

// ## People acting at once

// If a save wins, `held` is what Big's panel then lists, and `retraces` is how many No. 6 has.
table Save        | held: Str                        | retraces: Int {
  log_lamb        | "Beef Lamb B1 L1 Mustard"        | 0
  void_sausage    | "Beef B1 Mustard"                | 0
  void_clean_down | "Beef Pork P1 B1 Gluten Mustard" | 1
  void_burger     | "Beef B1"                        | 1
  burger_was_lamb | "Beef Lamb L1 B1"                | 1
  burger_was_pork | "Beef Pork P1 B1"                | 1
}

test "of two saves that outdate each other, the loser leaves no mark" with scenarios {
  set_time_limit(3m)
  pair = each(
    [Save.void_clean_down, :log_lamb],
    [Save.void_clean_down, :void_sausage],
    [Save.void_burger, :burger_was_lamb],
    [Save.burger_was_lamb, :burger_was_pork],
  )

  saves = if each(true, false) { pair } else { [pair[1], pair[0]] }
  play(() => {
    shop = a_mornings_work()
    (lamb, pork) = (run_of("Kofta", shop.lamb, 3), run_of("Mince", shop.pork, 3))
    logging = shop.logging(shop.seen(shop.big), lamb)
    (sausage, clean_down, burger) = (void_call(shop, 1), void_call(shop, 4), void_call(shop, 5))
    (to_lamb, to_pork) = (correction(shop, 5, shop.big, lamb), correction(shop, 5, shop.big, pork))
    replies = simulate(only: [], () => tasks.map_index(2, i => match saves[i] {
      :log_lamb => shop.ann.post_call(logging)
      :void_sausage => shop.ruth.post_call(sausage)
      :void_clean_down => shop.ruth.post_call(clean_down)
      :void_burger => shop.ruth.post_call(burger)
      :burger_was_lamb => shop.ruth.post_call(to_lamb)
      :burger_was_pork => shop.ruth.post_call(to_pork)
    }))

    expect replies.map(reply => reply.status() / 100).sorted() == [2, 4]
    winner = saves[if replies[0].status() < 300 { 0 } else { 1 }]
    expect shop.held_by(shop.big) == winner.held
    expect shop.ann.send(Server.logbook.sheet(6)).retraces.size == winner.retraces
  })
}

test "a void is saved with its retraces or not at all, even if the server crashes" with scenarios {
  set_time_limit(3m)
  play(() => {
    shop = a_mornings_work()
    call = void_call(shop, 4)
    _ = simulate(() => shop.ruth.post_call(call))
    sheet = shop.ruth.send(Server.logbook.sheet(4))
    expect sheet.retraces.size == if sheet.record.line.voided is none { 0 } else { 2 }
  })
}
