// These drafts were copied from browsers that ran earlier versions. A draft is kept under the names
// of its fields, so renaming or moving one fails here.
import calls { Edit }
import test_tabs { BrowserTab, css }
import server/scenarios { TestClient, wait }
import ./forms { Form }
import ./lots
import ./main { play }
import ./recipes
import ./shop { correction, logged, lot_of, open_shop, plus_tub, regrind, run_of, Shop }
import ./stock { RecipeDetails }

// Opens a form on Big, or a correction, in a browser that has this draft.
fn open_with(
  shop: Shop,
  person: TestClient,
  form: Form,
  draft: Str,
  number: Int = 1,
) -> BrowserTab {
  stored = draft
    .replace("GRINDER_ID", shop.big)
    .replace("SMALL_ID", shop.small)
    .replace("LOT_ID", shop.beef)
    .replace("LOGGED_ID", shop.pork)
    .replace("RUSK_ID", shop.rusk)
    .replace("DIJON_ID", shop.dijon)
  tab = person.open_tab("/")
  tab.store(:unsent, "stet-draft/old", stored)
  tab.visit(form.address(shop.big, number: number))
  tab
}

// ## From the version before fingerprints and picks
// Each was begun on a grinder with nothing logged.

const mince: Str = embed "old_drafts/run.json"
const all_ticked: Str = embed "old_drafts/clean_down.json"

fn open_after_a_run(shop: Shop, form: Form, draft: Str) -> BrowserTab {
  shop.grind(shop.big, run_of("Sausage", shop.pork, 10))
  tab = open_with(shop, shop.bo, form, draft)
  tab.click("Continue here")
  expect tab.is_visible("Ann logged No. 1, Sausage, 10.00 kg.")
  tab.click("I've seen the change")
  tab
}

test "an older version's run comes back, and asks about its lot" with scenarios, test_tabs {
  play(() => {
    shop = open_shop()
    tab = open_after_a_run(shop, :run, mince)
    expect tab.is_disabled("Save run")
    expect tab.texts(css(".edited-lot dd")) == ["Beef, trim · B1 · Hill Farm"]
    tab.click("Accept the new details of B1")
    tab.click("Save run")
    expect shop.seen(shop.big).batches[1].weight == 5
      and shop.held_by(shop.big) == "Beef Pork P1 B1"
  })
}

test "an older version's clean-down comes back with its ticks" with scenarios, test_tabs {
  play(() => {
    shop = open_shop()
    open_after_a_run(shop, :clean_down, all_ticked).click("Save clean-down")
    expect shop.held_by(shop.big) == ""
  })
}

// ## From the version before tubs
// Each was begun just after Ann had logged No. 1.

const run_with_picks: Str = embed "old_drafts/run_with_picks.json"
const correction_with_picks: Str = embed "old_drafts/correction.json"

test "a form from before tubs comes back, and saves with no stop" with scenarios, test_tabs {
  form = each(Form.run, :correction)
  play(() => {
    shop = open_shop()
    shop.grind(shop.big, run_of("Sausage", shop.pork, 10))
    draft = if form is :run { run_with_picks } else { correction_with_picks }
    open_with(shop, shop.ruth, form, draft).click(form.save)
    expect shop.held_by(shop.big) == if form is :run { "Beef Pork P1 B1" } else { "Beef B1" }
  })
}

// ## From the version that first kept a recipe's ticks
// Each is a Banger with Dijon ticked by hand, 3 kg of B1 and 2 kg of tub 1. Its note or its reason
// is "Coarse plate".

const run_with_tubs: Str = embed "old_drafts/run_with_tubs.json"
const correction_with_tubs: Str = embed "old_drafts/correction_with_tubs.json"

test "a form comes back with its recipe's ticks, and its lot and tub as they were seen"
    with scenarios, test_tabs {
  (form, has_changed) = (each(Form.run, :correction), each(false, true))
  play(() => {
    shop = open_shop()
    shop.ruth.send(Server.recipes.add(RecipeDetails { name: "Banger", seasoning_ids: [shop.rusk] }))
    shop.ruth.send(Server.recipes.add(RecipeDetails { name: "Plain mince", seasoning_ids: [] }))
    shop.grind(shop.small, run_of("Mince", shop.pork, 10))
    shop.grind(shop.small, regrind(1, 1))
    draft = if form is :run { run_with_tubs } else { correction_with_tubs }
    tab = open_with(shop, shop.ruth, form, draft, number: 2)
    expect tab.value(if form is :run { "Note (optional)" } else { "Reason" }) == "Coarse plate"
    tab.type("Product", "Pla")
    tab.click(css("[role=option]"))
    if has_changed {
      change = Edit.of(lot_of("B1", :beef), lot_of("G8", :goat))
      _ = shop.bo.send(Server.lots.update(shop.beef, change))
      _ = shop.ruth.send(correction(shop, 1, shop.small, run_of("Kofta", shop.lamb, 10)))
      wait(2s)
      expect tab.texts(css(".edited-lot dd"))[0] == "Beef, trim · B1 · Hill Farm"
      expect tab.texts(css(".had .tag")) == ["Pork", "P1"] and tab.is_disabled(form.save)
    } else {
      tab.click(form.save)
      expect logged(shop, 3) == plus_tub(run_of("Plain mince", shop.beef, 3, [shop.dijon]), 1, 2)
    }
  })
}
