// These scenes type and pick recipes on a run's form, and look at its seasonings.
import calls { Edit }
import random
import test_tabs { BrowserTab, css }
import server/scenarios { wait }
import ./forms { come_back, round_trips, start_run }
import ./grinders
import ./lots
import ./main { play }
import ./shop { logged, lot_of, open_shop, run_of, Shop }
import ./stock { RecipeDetails }
import ./recipes
import ./seasonings
import ./voiding

fn shop_with_recipes() -> Shop {
  shop = open_shop()
  book: List<RecipeDetails> = [
    RecipeDetails { name: "Banger", seasoning_ids: [shop.rusk] },
    RecipeDetails { name: "Mustard burger", seasoning_ids: [shop.dijon] },
    RecipeDetails { name: "Plain mince", seasoning_ids: [] },
  ]
  for recipe in book { shop.ruth.send(Server.recipes.add(recipe)) }
  shop
}

fn pick(tab: BrowserTab, recipe: Str) {
  tab.type("Product", recipe[..3])
  tab.click(css("[role=option]", text: recipe))
}

fn has_box(tab: BrowserTab, name: Str) -> Bool { tab.count(css("input[aria-label='{name}']")) == 1 }

test "a recipe's retired seasoning can be ticked, whether the recipe is typed or picked"
    with scenarios, test_tabs {
  play(() => {
    shop = shop_with_recipes()
    shop.ruth.send(Server.seasonings.set_retired(shop.dijon, true))
    tab = start_run(shop.ann, "", shop.beef, 3)
    expect not has_box(tab, "Dijon")
    if each(true, false) {
      tab.type("Product", "Mustard burger")
    } else {
      pick(tab, "Mustard burger")
      tab.click("Dijon")
    }

    expect has_box(tab, "Dijon") and not tab.is_checked("Dijon")
    tab.click("Dijon")
    tab.click("Save run")
    expect shop.held_by(shop.big) == "Beef B1 Mustard"
  })
}

test "a recipe is known without its accents, and only by its whole name" with scenarios, test_tabs {
  play(() => {
    shop = open_shop()
    shop.ruth.send(Server.recipes.add(RecipeDetails {
      name: "Liver pâté",
      seasoning_ids: [shop.dijon],
    }))

    shop.ruth.send(Server.seasonings.set_retired(shop.dijon, true))
    tab = start_run(shop.ann, "liver pate", shop.beef, 3)
    notice = "The recipe also takes: Dijon. Tick whatever went in."
    expect has_box(tab, "Dijon") and not tab.is_checked("Dijon") and tab.is_visible(notice)
    tab.type("Product", "liver pate mix")
    expect not has_box(tab, "Dijon") and not tab.is_visible(notice)
  })
}

test "a recipe's editor keeps a box for the retired seasoning that it takes"
    with scenarios, test_tabs {
  play(() => {
    shop = shop_with_recipes()
    for id in [shop.rusk, shop.dijon] { shop.ruth.send(Server.seasonings.set_retired(id, true)) }
    tab = shop.ruth.open_tab("/recipes")
    tab.click("Edit Mustard burger")
    tab.click(css("input[aria-label='Dijon']"))
    expect has_box(tab, "Dijon") and not has_box(tab, "Rusk")
  })
}

// ## One recipe after another

test "picking a recipe keeps a seasoning that the cutter has ticked" with scenarios, test_tabs {
  play(() => {
    shop = shop_with_recipes()
    tab = start_run(shop.bo, "Mince", shop.beef, 5)
    tab.click("Dijon")
    pick(tab, "Banger")
    tab.click("Save run")
    expect shop.held_by(shop.big) == "Beef B1 Gluten Mustard"
  })
}

test "a recipe replaces the last one's ticks after the form has been left"
    with scenarios, test_tabs {
  play(() => {
    shop = shop_with_recipes()
    tab = start_run(shop.ann, "", shop.beef, 3)
    pick(tab, "Banger")
    tab.click("Dijon")
    if each(true, false) {
      tab.click("Log")
      tab.back()
    } else {
      tab.reload()
    }

    pick(tab, "Plain mince")
    tab.click("Save run")
    expect logged(shop, 1) == run_of("Plain mince", shop.beef, 3, [shop.dijon])
    expect shop.held_by(shop.big) == "Beef B1 Mustard"
  })
}

// Ruth opens the correction of a Banger that had Dijon too.
fn start_correction(shop: Shop) -> BrowserTab {
  shop.grind(shop.big, run_of("Banger", shop.beef, 3, [shop.rusk, shop.dijon]))
  tab = shop.ruth.open_tab("/log/1/correct")
  expect tab.is_checked("Rusk") and tab.is_checked("Dijon")
  tab.type("Reason", "A slip")
  tab
}

test "a correction keeps its ticks until another recipe is picked" with scenarios, test_tabs {
  play(() => {
    shop = shop_with_recipes()
    (tab, is_mince) = (start_correction(shop), each(false, true))
    if is_mince { pick(tab, "Plain mince") } else { tab.type("Kilos of lot 1", "4") }
    tab.click("Save correction")
    expect logged(shop, 2)
      == if is_mince {
        run_of("Plain mince", shop.beef, 3, [shop.dijon])
      } else {
        run_of("Banger", shop.beef, 4, [shop.rusk, shop.dijon])
      }
  })
}

// Banger takes Dijon in place of Rusk.
fn change_banger(shop: Shop) {
  banger = shop.ruth.send(Server.recipes.list())[0]
  changed = RecipeDetails { ..banger.details, seasoning_ids: [shop.dijon] }
  _ = shop.ruth.send(Server.recipes.update(banger.id, Edit.of(banger.details, changed)))
}

test "a correction goes by its recipe as that reads today" with scenarios, test_tabs {
  play(() => {
    shop = shop_with_recipes()
    shop.grind(shop.big, run_of("Banger", shop.beef, 3, [shop.rusk, shop.dijon]))
    change_banger(shop)
    tab = shop.ruth.open_tab("/log/1/correct")
    pick(tab, "Plain mince")
    expect tab.is_checked("Rusk") and not tab.is_checked("Dijon")
  })
}

test "a form that's under way keeps its recipe's ticks, whatever changes while it's left"
    with scenarios, test_tabs {
  set_time_limit(3m)
  (is_correction, way) = (each(false, true), each(round_trips))
  play(() => {
    shop = shop_with_recipes()
    var tab = if is_correction {
      start_correction(shop)
    } else {
      start_run(shop.ann, "", shop.beef, 3)
    }

    if not is_correction {
      pick(tab, "Banger")
      tab.click("Dijon")
    }

    change_banger(shop)
    shop.grind(shop.big, run_of("Kofta", shop.lamb, 3))
    come_back(edit tab, if is_correction { shop.ruth } else { shop.ann }, way)
    pick(tab, "Plain mince")
    expect tab.is_checked("Dijon") and not tab.is_checked("Rusk")
  })
}

// ## At random
// These press a run's controls, and keep their own note of what the person has entered.

// A tick is the person's own, or else came with the recipe that they picked last. `called_for` has
// the seasonings of the recipe that Product names.
data Entered {
  lots: List<Text>,
  own: List<Text> = [],
  from_recipe: List<Text> = [],
  called_for: List<Text> = [],
}

fn Entered.ticked(self) -> Set<Text> { Set.of(@own + @from_recipe) }

fn Entered.add_or_remove(edit self, tab: BrowserTab, lot: Text, is_double: Bool) {
  if @lots.find(lot) is some(at) {
    if @lots.size == 1 { return }
    button = "Remove lot {at + 1}"

    // Without Chromium, a test can only press twice where the button is still there.
    is_replaced = @lots.size > 2 and at + 1 < @lots.size
    if is_double and is_replaced { tab.double_click(button) } else { tab.click(button) }
    _ = @lots.remove(at)
  } else {
    @lots.push(lot)
    tab.click("Add another lot")
    tab.type("Lot {@lots.size}", lot)
    tab.type("Kilos of lot {@lots.size}", "1")
  }
}

fn Entered.press_box(edit self, tab: BrowserTab, id: Text) {
  tab.click(box_for(id))
  if @ticked().has(id) {
    @own.retain(it => it != id)
    @from_recipe.retain(it => it != id)
  } else {
    @own.push(id)
  }
}

fn Entered.pick(edit self, tab: BrowserTab, recipe: RecipeDetails) {
  pick(tab, recipe.name)
  @from_recipe = recipe.seasoning_ids
  @called_for = recipe.seasoning_ids
}

// Typing ticks nothing. The last spelling is another product.
fn Entered.type_in(edit self, tab: BrowserTab, recipe: RecipeDetails, spelling: Int) {
  spellings: List<Text> = [
    recipe.name,
    " {recipe.name.lower_ascii()} ",
    recipe.name.replace(" ", " \u{a0}"),
    recipe.name.replace(" ", "\u{200b} "),
    "{recipe.name} mix",
  ]
  tab.type("Product", spellings[spelling])
  tab.press("tab")
  @called_for = if spelling < 4 { recipe.seasoning_ids } else { [] }
}

fn box_for(id: Str) -> Text { css("input[value='{id}']") }

// A correction is about the past, so what the shop no longer uses has to make no difference to it.
fn retire_everything(shop: Shop) {
  for id in [shop.big, shop.small] { shop.ruth.send(Server.grinders.set_retired(id, true)) }
  for id in [shop.rusk, shop.dijon] { shop.ruth.send(Server.seasonings.set_retired(id, true)) }
  for id in [shop.beef, shop.pork, shop.lamb] { shop.ruth.send(Server.lots.set_used_up(id, true)) }
  for newer in 1..=20 {
    _ = shop.ruth.send(Server.lots.book_in(lot_of("G{newer}", :goat)))
  }
}

test "a run is saved with just the lots and seasonings that were entered"
    with scenarios, test_tabs {
  set_time_limit(3m)
  play(() => {
    shop = open_shop()
    (cold_room, shelf) = ([shop.beef, shop.pork, shop.lamb], [shop.rusk, shop.dijon])
    book = [
      RecipeDetails { name: "Mince", seasoning_ids: [] },
      RecipeDetails { name: "Sausage", seasoning_ids: [shop.rusk] },
      RecipeDetails { name: "Burger", seasoning_ids: [shop.rusk, shop.dijon] },
    ]
    for recipe in book { shop.ruth.send(Server.recipes.add(recipe)) }
    shop.grind(shop.big, run_of("Pie", shop.beef, 5, [shop.dijon]))

    is_correction = each(false, true)
    if is_correction { retire_everything(shop) }
    tab = shop.ruth.open_tab(
      if is_correction { "/log/1/correct" } else { "/grinders/{shop.big}/run" }
    )
    var entered = Entered { lots: [shop.beef] }, dice = random.new(1)
    if is_correction {
      entered.own.push(shop.dijon)
      tab.type("Grinder", shop.small)
      tab.type("Reason", "A slip")
    } else {
      tab.type("Lot 1", shop.beef)
      tab.type("Kilos of lot 1", "5")
    }

    for _ in 0..150 {
      match dice.below(3) {
        0 => entered.add_or_remove(tab, cold_room[dice.below(3)], dice.below(2) == 0)
        1 => entered.press_box(tab, shelf[dice.below(2)])
        else => entered.pick(tab, book[dice.below(3)])
      }

      expect tab.count(css(".meat select")) == entered.lots.size
      expect Set.of(shelf.filter(id => tab.is_checked(box_for(id)))) == entered.ticked()
    }

    tab.click(if is_correction { "Save correction" } else { "Save run" })
    saved = shop.ruth.send(Server.voiding.original(2))
    expect saved.grinder_id == if is_correction { shop.small } else { shop.big }
    expect saved.run.meats.map(it => it.lot_id) == entered.lots
    expect Set.of(saved.run.seasoning_ids) == entered.ticked()
  })
}

test "a form has the boxes and ticks that its recipes call for, however often it's left"
    with scenarios, test_tabs {
  set_time_limit(5m)
  play(() => {
    shop = open_shop()
    sage = shop.ruth.send(Server.seasonings.add("Sage", []))
    shelf = [shop.rusk, shop.dijon, sage]
    book = [
      RecipeDetails { name: "Plain mince", seasoning_ids: [] },
      RecipeDetails { name: "Pork sausage", seasoning_ids: [shop.rusk, sage] },
      RecipeDetails { name: "Beef burger", seasoning_ids: [shop.rusk, shop.dijon] },
      RecipeDetails { name: "Liver pate", seasoning_ids: [sage] },
      RecipeDetails { name: "Liver pâté", seasoning_ids: [shop.dijon] },
    ]
    for recipe in book { shop.ruth.send(Server.recipes.add(recipe)) }
    shop.grind(shop.big, run_of("pork sausage", shop.beef, 5, [shop.rusk, shop.dijon]))

    is_correction = each(false, true)
    address: Text = if is_correction { "/log/1/correct" } else { "/grinders/{shop.big}/run" }
    var tab = shop.ruth.open_tab(address)
    var entered = Entered { lots: [shop.beef] }, retired = Set<Text>(), dice = random.new(1)
    if is_correction {
      tab.type("Reason", "A slip")
      (entered.own, entered.from_recipe) = ([shop.dijon], [shop.rusk])
    } else {
      tab.type("Lot 1", shop.beef)
      tab.type("Kilos of lot 1", "5")
    }

    for _ in 0..200 {
      (seasoning, recipe) = (shelf[dice.below(shelf.size)], book[dice.below(book.size)])
      match dice.below(5) {
        0 => if tab.count(box_for(seasoning)) > 0 { entered.press_box(tab, seasoning) }
        1 => entered.type_in(tab, recipe, dice.below(5))
        2 => entered.pick(tab, recipe)
        3 => come_back(edit tab, shop.ruth, round_trips[dice.below(round_trips.size)])
        else => {
          if retired.has(seasoning) {
            retired.swap_remove(seasoning)
          } else {
            retired.add(seasoning)
          }

          shop.ruth.send(Server.seasonings.set_retired(seasoning, retired.has(seasoning)))
          wait(2s)
        }
      }

      boxes = shelf.filter(id => tab.count(box_for(id)) > 0)
      expect boxes == shelf.filter(
        id => is_correction
          or not retired.has(id)
          or entered.called_for.has(id)
          or entered.ticked().has(id)
      )
      expect Set.of(boxes.filter(id => tab.is_checked(box_for(id)))) == entered.ticked()
    }

    tab.click(if is_correction { "Save correction" } else { "Save run" })
    expect Set.of(shop.ruth.send(Server.voiding.original(2)).run.seasoning_ids) == entered.ticked()
  })
}
