// These drafts were copied from a browser that ran the version before fingerprints and picks. Each
// was begun on a grinder with nothing logged.
import test_tabs { BrowserTab, css }
import server/scenarios { TestClient }
import ./forms { Form }
import ./main { play }
import ./shop { open_shop, run_of, Shop }

const mince: Str = embed "old_drafts/run.json"
const all_ticked: Str = embed "old_drafts/clean_down.json"

// Opens a form on Big, or the correction of No. 1, in a browser that has this draft.
fn open_with(shop: Shop, person: TestClient, form: Form, draft: Str) -> BrowserTab {
  stored = draft.replace("GRINDER_ID", shop.big).replace("LOT_ID", shop.beef)
  tab = person.open_tab("/")
  tab.store(:unsent, "stet-draft/old", stored.replace("LOGGED_ID", shop.pork))
  tab.visit(form.address(shop.big))
  tab
}

fn open_after_a_run(shop: Shop, form: Form, draft: Str) -> BrowserTab {
  shop.grind(shop.big, run_of("Sausage", shop.pork, 10))
  tab = open_with(shop, shop.bo, form, draft)
  tab.click("Continue here")
  expect tab.is_visible("Ann logged No. 1, Sausage, 10.00 kg.")
  tab.click("I've seen the change")
  tab
}

test "an older version's run comes back, and asks about its lot" with scenarios, test_tabs {
  play(() => {
    shop = open_shop()
    tab = open_after_a_run(shop, :run, mince)
    expect tab.is_disabled("Save run")
    expect tab.texts(css(".edited-lot dd")) == ["Beef, trim · B1 · Hill Farm"]
    tab.click("Accept the new details of B1")
    tab.click("Save run")
    expect shop.seen(shop.big).batches[1].weight == 5
      and shop.held_by(shop.big) == "Beef Pork P1 B1"
  })
}

test "an older version's clean-down comes back with its ticks" with scenarios, test_tabs {
  play(() => {
    shop = open_shop()
    open_after_a_run(shop, :clean_down, all_ticked).click("Save clean-down")
    expect shop.held_by(shop.big) == ""
  })
}

// ## From the version before tubs
// Each was begun just after Ann had logged No. 1.

const run_with_picks: Str = embed "old_drafts/run_with_picks.json"
const correction: Str = embed "old_drafts/correction.json"

test "a form from before tubs comes back, and saves with no stop" with scenarios, test_tabs {
  form = each(Form.run, :correction)
  play(() => {
    shop = open_shop()
    shop.grind(shop.big, run_of("Sausage", shop.pork, 10))
    draft = if form is :run { run_with_picks } else { correction }
    open_with(shop, shop.ruth, form, draft).click(form.save)
    expect shop.held_by(shop.big) == if form is :run { "Beef Pork P1 B1" } else { "Beef B1" }
  })
}
