// These scenes use the forms that a cutter fills in at the block.
import test_tabs { BrowserTab, css }
import server/scenarios { wait }
import ./main { play }
import ./shop { open_shop, run_of }

fn tick(tab: BrowserTab, labels: [Str]) {
  for label in labels { tab.click(label) }
}

test "a clean-down only counts once every step is ticked" with scenarios, test_tabs {
  play(() => {
    shop = open_shop()
    shop.grind(shop.big, run_of("Mince", shop.beef, 5))
    tab = shop.bo.open_tab("/")
    tab.click("Log a clean-down of Big")
    tick(tab, ["Strip", "Wash", "Inspect"])
    tab.click("Save clean-down")
    expect tab.has_text(css("form"), "Only a full clean-down ends the carryover.")
    expect shop.held_by(shop.big) == "Beef B1"

    tab.click("Sanitise")
    tab.click("Save clean-down")
    expect tab.texts(css(".stamp")) == ["Clean", "Nothing logged"]
  })
}

test "a clean-down doesn't clear a run that its cleaner hasn't seen" with scenarios, test_tabs {
  play(() => {
    shop = open_shop()
    tab = shop.bo.open_tab("/grinders/{shop.big}/clean-down")
    tick(tab, ["Strip", "Wash", "Sanitise", "Inspect"])
    shop.grind(shop.big, run_of("Mince", shop.beef, 5))
    wait(2s)
    expect tab.is_visible("Ann logged No. 1, Mince, 5.00 kg.")
      and tab.is_disabled("Save clean-down")
    tab.click("I've seen the change")
    tab.click("Save clean-down")
    expect shop.held_by(shop.big) == ""
  })
}
