// These scenes type and pick recipes on a run's form, and look at its seasonings.
import calls { Edit }
import test_tabs { BrowserTab, css }
import server/scenarios
import ./forms { come_back, round_trips, start_run }
import ./main { play }
import ./shop { logged, open_shop, run_of, Shop }
import ./stock { RecipeDetails }
import ./recipes
import ./seasonings

fn shop_with_recipes() -> Shop {
  shop = open_shop()
  book: List<RecipeDetails> = [
    RecipeDetails { name: "Banger", seasoning_ids: [shop.rusk] },
    RecipeDetails { name: "Mustard burger", seasoning_ids: [shop.dijon] },
    RecipeDetails { name: "Plain mince", seasoning_ids: [] },
  ]
  for recipe in book { shop.ruth.send(Server.recipes.add(recipe)) }
  shop
}

fn pick(tab: BrowserTab, recipe: Str) {
  tab.type("Product", recipe[..3])
  tab.click(css("[role=option]", text: recipe))
}

fn has_box(tab: BrowserTab, name: Str) -> Bool { tab.count(css("input[aria-label='{name}']")) == 1 }

test "a recipe's retired seasoning can be ticked, whether the recipe is typed or picked"
    with scenarios, test_tabs {
  play(() => {
    shop = shop_with_recipes()
    shop.ruth.send(Server.seasonings.set_retired(shop.dijon, true))
    tab = start_run(shop.ann, "", shop.beef, 3)
    expect not has_box(tab, "Dijon")
    if each(true, false) {
      tab.type("Product", "Mustard burger")
    } else {
      pick(tab, "Mustard burger")
      tab.click("Dijon")
    }

    expect has_box(tab, "Dijon") and not tab.is_checked("Dijon")
    tab.click("Dijon")
    tab.click("Save run")
    expect shop.held_by(shop.big) == "Beef B1 Mustard"
  })
}

test "a recipe's editor keeps a box for the retired seasoning that it takes"
    with scenarios, test_tabs {
  play(() => {
    shop = shop_with_recipes()
    for id in [shop.rusk, shop.dijon] { shop.ruth.send(Server.seasonings.set_retired(id, true)) }
    tab = shop.ruth.open_tab("/recipes")
    tab.click("Edit Mustard burger")
    tab.click(css("input[aria-label='Dijon']"))
    expect has_box(tab, "Dijon") and not has_box(tab, "Rusk")
  })
}

// ## One recipe after another

test "a recipe replaces the last one's ticks after the form has been left"
    with scenarios, test_tabs {
  play(() => {
    shop = shop_with_recipes()
    tab = start_run(shop.ann, "", shop.beef, 3)
    pick(tab, "Banger")
    tab.click("Dijon")
    if each(true, false) {
      tab.click("Log")
      tab.back()
    } else {
      tab.reload()
    }

    pick(tab, "Plain mince")
    tab.click("Save run")
    expect logged(shop, 1) == run_of("Plain mince", shop.beef, 3, [shop.dijon])
    expect shop.held_by(shop.big) == "Beef B1 Mustard"
  })
}

// Ruth opens the correction of a Banger that had Dijon too.
fn start_correction(shop: Shop) -> BrowserTab {
  shop.grind(shop.big, run_of("Banger", shop.beef, 3, [shop.rusk, shop.dijon]))
  tab = shop.ruth.open_tab("/log/1/correct")
  expect tab.is_checked("Rusk") and tab.is_checked("Dijon")
  tab.type("Reason", "A slip")
  tab
}

test "a correction keeps its ticks until another recipe is picked" with scenarios, test_tabs {
  play(() => {
    shop = shop_with_recipes()
    (tab, is_mince) = (start_correction(shop), each(false, true))
    if is_mince { pick(tab, "Plain mince") } else { tab.type("Kilos of lot 1", "4") }
    tab.click("Save correction")
    expect logged(shop, 2)
      == if is_mince {
        run_of("Plain mince", shop.beef, 3, [shop.dijon])
      } else {
        run_of("Banger", shop.beef, 4, [shop.rusk, shop.dijon])
      }
  })
}

// Banger takes Dijon in place of Rusk.
fn change_banger(shop: Shop) {
  banger = shop.ruth.send(Server.recipes.list())[0]
  changed = RecipeDetails { ..banger.details, seasoning_ids: [shop.dijon] }
  _ = shop.ruth.send(Server.recipes.update(banger.id, Edit.of(banger.details, changed)))
}

test "a correction goes by its recipe as that reads today" with scenarios, test_tabs {
  play(() => {
    shop = shop_with_recipes()
    shop.grind(shop.big, run_of("Banger", shop.beef, 3, [shop.rusk, shop.dijon]))
    change_banger(shop)
    tab = shop.ruth.open_tab("/log/1/correct")
    pick(tab, "Plain mince")
    expect tab.is_checked("Rusk") and not tab.is_checked("Dijon")
  })
}

test "a form that's under way keeps its recipe's ticks, whatever changes while it's left"
    with scenarios, test_tabs {
  set_time_limit(3m)
  (is_correction, way) = (each(false, true), each(round_trips))
  play(() => {
    shop = shop_with_recipes()
    var tab = if is_correction {
      start_correction(shop)
    } else {
      start_run(shop.ann, "", shop.beef, 3)
    }

    if not is_correction {
      pick(tab, "Banger")
      tab.click("Dijon")
    }

    change_banger(shop)
    shop.grind(shop.big, run_of("Kofta", shop.lamb, 3))
    come_back(edit tab, if is_correction { shop.ruth } else { shop.ann }, way)
    pick(tab, "Plain mince")
    expect tab.is_checked("Dijon") and not tab.is_checked("Rusk")
  })
}
