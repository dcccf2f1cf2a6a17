// These press a run's controls at random, and keep their own note of what the person has entered.
import random
import test_tabs { BrowserTab, css }
import server/scenarios { TestClient, wait }
import ./forms { come_back, round_trips }
import ./lots
import ./main { play }
import ./shop { lot_of, open_shop, run_of, Shop }
import ./stock { RecipeDetails }
import ./grinders
import ./recipes
import ./seasonings
import ./voiding

// A tick is the person's own, or else came with the recipe that they picked last. `called_for` has
// the seasonings of the recipe that Product names.
data Entered {
  lots: List<Text>,
  own: List<Text> = [],
  from_recipe: List<Text> = [],
  called_for: List<Text> = [],
}

fn Entered.ticked(self) -> Set<Text> { Set.of(@own + @from_recipe) }

fn Entered.add_or_remove(edit self, tab: BrowserTab, lot: Text, is_double: Bool) {
  if @lots.find(lot) is some(at) {
    if @lots.size == 1 { return }
    button = "Remove lot {at + 1}"

    // Without Chromium, a test can only press twice where the button is still there.
    is_replaced = @lots.size > 2 and at + 1 < @lots.size
    if is_double and is_replaced { tab.double_click(button) } else { tab.click(button) }
    _ = @lots.remove(at)
  } else {
    @lots.push(lot)
    tab.click("Add another lot")
    tab.type("Lot {@lots.size}", lot)
    tab.type("Kilos of lot {@lots.size}", "1")
  }
}

fn Entered.press_box(edit self, tab: BrowserTab, id: Text) {
  tab.click(box_for(id))
  if @ticked().has(id) {
    @own.retain(it => it != id)
    @from_recipe.retain(it => it != id)
  } else {
    @own.push(id)
  }
}

fn Entered.pick(edit self, tab: BrowserTab, recipe: RecipeDetails) {
  tab.type("Product", recipe.name[..3])
  tab.click(css("[role=option]", text: recipe.name))
  @from_recipe = recipe.seasoning_ids
  @called_for = recipe.seasoning_ids
}

// Typing ticks nothing. The last spelling is another product.
fn Entered.type_in(edit self, tab: BrowserTab, recipe: RecipeDetails, spelling: Int) {
  spellings: List<Text> = [
    recipe.name,
    " {recipe.name.lower_ascii()} ",
    recipe.name.replace(" ", " \u{a0}"),
    recipe.name.replace(" ", "\u{200b} "),
    "{recipe.name} mix",
  ]
  tab.type("Product", spellings[spelling])
  tab.press("tab")
  @called_for = if spelling < 4 { recipe.seasoning_ids } else { [] }
}

fn box_for(id: Str) -> Text { css("input[value='{id}']") }

// A correction is about the past, so what the shop no longer uses has to make no difference to it.
fn retire_everything(shop: Shop) {
  for id in [shop.big, shop.small] { shop.ruth.send(Server.grinders.set_retired(id, true)) }
  for id in [shop.rusk, shop.dijon] { shop.ruth.send(Server.seasonings.set_retired(id, true)) }
  for id in [shop.beef, shop.pork, shop.lamb] { shop.ruth.send(Server.lots.set_used_up(id, true)) }
  for newer in 1..=20 {
    _ = shop.ruth.send(Server.lots.book_in(lot_of("G{newer}", :goat)))
  }
}

test "a run is saved with just the lots and seasonings that were entered"
    with scenarios, test_tabs {
  set_time_limit(3m)
  play(() => {
    shop = open_shop()
    (cold_room, shelf) = ([shop.beef, shop.pork, shop.lamb], [shop.rusk, shop.dijon])
    book = [
      RecipeDetails { name: "Mince", seasoning_ids: [] },
      RecipeDetails { name: "Sausage", seasoning_ids: [shop.rusk] },
      RecipeDetails { name: "Burger", seasoning_ids: [shop.rusk, shop.dijon] },
    ]
    for recipe in book { shop.ruth.send(Server.recipes.add(recipe)) }
    shop.grind(shop.big, run_of("Pie", shop.beef, 5, [shop.dijon]))

    is_correction = each(false, true)
    if is_correction { retire_everything(shop) }
    tab = shop.ruth.open_tab(
      if is_correction { "/log/1/correct" } else { "/grinders/{shop.big}/run" }
    )
    var entered = Entered { lots: [shop.beef] }, dice = random.new(1)
    if is_correction {
      entered.own.push(shop.dijon)
      tab.type("Grinder", shop.small)
      tab.type("Reason", "A slip")
    } else {
      tab.type("Lot 1", shop.beef)
      tab.type("Kilos of lot 1", "5")
    }

    for _ in 0..150 {
      match dice.below(3) {
        0 => entered.add_or_remove(tab, cold_room[dice.below(3)], dice.below(2) == 0)
        1 => entered.press_box(tab, shelf[dice.below(2)])
        else => entered.pick(tab, book[dice.below(3)])
      }

      expect tab.count(css(".meat select")) == entered.lots.size
      expect Set.of(shelf.filter(id => tab.is_checked(box_for(id)))) == entered.ticked()
    }

    tab.click(if is_correction { "Save correction" } else { "Save run" })
    saved = shop.ruth.send(Server.voiding.original(2))
    expect saved.grinder_id == if is_correction { shop.small } else { shop.big }
    expect saved.run.meats.map(it => it.lot_id) == entered.lots
    expect Set.of(saved.run.seasoning_ids) == entered.ticked()
  })
}

// ## Recipes and their seasonings

test "a form has the boxes and ticks that its recipes call for, however often it's left"
    with scenarios, test_tabs {
  set_time_limit(5m)
  play(() => {
    shop = open_shop()
    sage = shop.ruth.send(Server.seasonings.add("Sage", []))
    shelf = [shop.rusk, shop.dijon, sage]
    book = [
      RecipeDetails { name: "Plain mince", seasoning_ids: [] },
      RecipeDetails { name: "Pork sausage", seasoning_ids: [shop.rusk, sage] },
      RecipeDetails { name: "Beef burger", seasoning_ids: [shop.rusk, shop.dijon] },
      RecipeDetails { name: "Liver pate", seasoning_ids: [sage] },
      RecipeDetails { name: "Liver pâté", seasoning_ids: [shop.dijon] },
    ]
    for recipe in book { shop.ruth.send(Server.recipes.add(recipe)) }
    shop.grind(shop.big, run_of("pork sausage", shop.beef, 5, [shop.rusk, shop.dijon]))

    is_correction = each(false, true)
    address: Text = if is_correction { "/log/1/correct" } else { "/grinders/{shop.big}/run" }
    var tab = shop.ruth.open_tab(address)
    var entered = Entered { lots: [shop.beef] }, retired = Set<Text>(), dice = random.new(1)
    if is_correction {
      tab.type("Reason", "A slip")
      (entered.own, entered.from_recipe) = ([shop.dijon], [shop.rusk])
    } else {
      tab.type("Lot 1", shop.beef)
      tab.type("Kilos of lot 1", "5")
    }

    for _ in 0..200 {
      (seasoning, recipe) = (shelf[dice.below(shelf.size)], book[dice.below(book.size)])
      match dice.below(5) {
        0 => if tab.count(box_for(seasoning)) > 0 { entered.press_box(tab, seasoning) }
        1 => entered.type_in(tab, recipe, dice.below(5))
        2 => entered.pick(tab, recipe)
        3 => come_back(edit tab, shop.ruth, round_trips[dice.below(round_trips.size)])
        else => {
          if retired.has(seasoning) {
            retired.swap_remove(seasoning)
          } else {
            retired.add(seasoning)
          }

          shop.ruth.send(Server.seasonings.set_retired(seasoning, retired.has(seasoning)))
          wait(2s)
        }
      }

      boxes = shelf.filter(id => tab.count(box_for(id)) > 0)
      expect boxes == shelf.filter(
        id => is_correction
          or not retired.has(id)
          or entered.called_for.has(id)
          or entered.ticked().has(id)
      )
      expect Set.of(boxes.filter(id => tab.is_checked(box_for(id)))) == entered.ticked()
    }

    tab.click(if is_correction { "Save correction" } else { "Save run" })
    expect Set.of(shop.ruth.send(Server.voiding.original(2)).run.seasoning_ids) == entered.ticked()
  })
}
