// How the scenes fill in a form, leave it and come back.
import test_tabs { BrowserTab, css }
import server/scenarios { TestClient, wait }
import ./shop { Shop }
import ./stock { Species }

pub table Form | save: Str {
  run          | "Save run"
  clean_down   | "Save clean-down"
  correction   | "Save correction"
}

// A correction is of the entry with this number, and the others are on this grinder.
pub fn Form.address(self, grinder_id: Str, number: Int = 1) -> Text {
  match self {
    :run => "/grinders/{grinder_id}/run"
    :clean_down => "/grinders/{grinder_id}/clean-down"
    :correction => "/log/{number}/correct"
  }
}

pub fn tick(tab: BrowserTab, labels: [Str]) {
  for label in labels { tab.click(label) }
}

// Enters some of a lot on Big, and doesn't save it yet. The product may be left empty.
pub fn start_run(person: TestClient, product: Str, lot_id: Str, kilos: Int) -> BrowserTab {
  tab = person.open_tab("/")
  tab.click("Log a run on Big")
  if product != "" { tab.type("Product", product) }
  tab.type("Lot 1", lot_id)
  tab.type("Kilos of lot 1", "{kilos}")
  tab
}

// Ann adds a row for a tub, and doesn't pick one yet.
pub fn start_regrind(shop: Shop, grinder_id: Str) -> BrowserTab {
  tab = shop.ann.open_tab("/grinders/{grinder_id}/run")
  tab.type("Product", "Regrind")
  tab.click("Add a tub")
  tab
}

pub fn book_in_by_form(tab: BrowserTab, code: Str, species: Species) {
  tab.type("Supplier", "Hill Farm")
  tab.type("Lot code", code)
  tab.type("Species", species.name)
  tab.type("Cut", "trim")
  tab.click("Book in")
}

// ## Leaving a form

// The links are those on the panels, so a correction has none. A form that's `overtaken` is sent,
// and its request is held up on the way.
pub type Return =
  | stay
  | reload
  | back
  | by_address
  | by_link
  | new_tab
  | link_in_new_tab
  | overtaken

// These suit any form, and save nothing.
pub const round_trips: List<Return> = [:reload, :back, :by_address, :new_tab]

// Leaves a half-filled form, and returns to it.
pub fn come_back(edit tab: BrowserTab, person: TestClient, way: Return) {
  come_back_after(edit tab, person, way, () => {})
}

pub fn come_back_after(edit tab: BrowserTab, person: TestClient, way: Return, meanwhile: fn()) {
  address = tab.address()
  wait(2s)
  match way {
    :stay | :reload => {}
    :back | :by_address | :by_link => tab.click("Grinder Log")
    :new_tab | :link_in_new_tab => tab.close()
    :overtaken => {
      tab.set_network(:late_request(2s))
      tab.click(css("form button.primary"))
    }
  }

  meanwhile()
  if way is :link_in_new_tab { tab = person.open_tab("/") }
  match way {
    :stay => {}
    :reload => tab.reload()
    :back => tab.back()
    :by_address => tab.visit(address)
    :by_link | :link_in_new_tab => tab.click(link_to(address))
    :new_tab => tab = person.open_tab(address)
    :overtaken => tab.set_network(:ok)
  }

  if tab.is_visible("Continue here") { tab.click("Continue here") }
}

pub fn link_to(address: Str) -> Text { css("a[href='{address}']") }
