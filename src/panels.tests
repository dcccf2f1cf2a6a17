import test_tabs { BrowserTab, css }
import server/scenarios { becomes_true }
import ./entry { Meat, Run }
import ./main { play }
import ./shop { open_shop, run_of }

fn on_panel(tab: BrowserTab, name: Str, selector: Str) -> List<Text> {
  tab.texts(css("article[aria-label={name}] {selector}"))
}

test "each panel shows its own grinder's carryover, and follows the log" with scenarios, test_tabs {
  play(() => {
    shop = open_shop()
    tab = shop.bo.open_tab("/")
    expect tab.texts(css(".stamp")) == ["Nothing logged", "Nothing logged"]

    shop.grind(shop.big, run_of("Kofta", shop.lamb, 3, [shop.dijon]))
    shop.clean(shop.big)
    meats: List<Meat> = [
      Meat { lot_id: shop.pork, weight: 2.25 },
      Meat { lot_id: shop.beef, weight: 4.5 },
    ]
    shop.grind(shop.big, Run { product: "Meatballs", meats, seasoning_ids: [shop.rusk] })
    shop.grind(shop.big, run_of("Mince", shop.beef, 5))
    shop.clean(shop.small)
    expect becomes_true(2s, () => tab.texts(css(".stamp")) == ["Carrying over", "Clean"])

    expect on_panel(tab, "Big", ".tag") == ["Beef", "Pork", "P1", "B1", "Gluten"]
    expect on_panel(tab, "Big", "li > *")
      == ["No. 3", "Meatballs", "6.75 kg", "No. 4", "Mince", "5.00 kg"]
    expect on_panel(tab, "Big", ".cleaned") == ["Cleaned down Mar 1, 9:00 AM by Bo"]
    expect on_panel(tab, "Small", "dd") == ["None", "None", "None"]
    expect tab.attribute(css("svg.has-meat"), "aria-label")
      == "Floor mixer-grinder, with meat in it"
  })
}

test "the Carryover link leads back to the panels" with scenarios, test_tabs {
  play(() => {
    tab = open_shop().bo.open_tab("/log")
    tab.click("Carryover")
    expect tab.address() == "/"
  })
}
