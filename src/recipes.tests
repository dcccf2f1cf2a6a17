import test_tabs { css }
import server/scenarios
import ./account { cutter, head_butcher }
import ./main { play }

test "a recipe shows its seasonings' allergens, even one that's declared late"
    with scenarios, test_tabs {
  play(() => {
    tab = head_butcher().open_tab("/recipes")
    for (name, allergen) in [("Rusk", "Gluten"), ("Dijon", "Mustard")] {
      tab.click("Add a seasoning")
      tab.type("Name", name)
      tab.click(allergen)
      tab.click("Add seasoning")
    }

    tab.click("Add a recipe")
    tab.type("Name", "Sausage")
    tab.click("Dijon")
    tab.click("Add recipe")
    expect tab.texts(css(".recipes .allergen")) == ["Mustard"]

    tab.click("Add allergen to Dijon")
    tab.click("Sulphites")
    tab.click("Declare")
    expect tab.texts(css(".eyebrow")) == ["Trace · Seasoning · Allergens: Mustard, Sulphites"]
    tab.click("Recipes")
    tab.click("Edit Sausage")
    tab.click("Rusk")
    tab.click("Save")
    expect tab.texts(css(".recipes .allergen")) == ["Gluten", "Mustard", "Sulphites"]

    tab.click("Retire Rusk")
    tab.click("Remove Sausage")
    tab.click("Remove it")
    expect tab.is_visible("There are no recipes yet.") and tab.is_visible("Rusk (retired)")
  })
}

test "a name isn't used twice, and a recipe only has real seasonings" with scenarios {
  play(() => {
    (ruth, mince) = (head_butcher(), RecipeDetails { name: "Mince", seasoning_ids: [] })
    _ = ruth.send(Server.seasonings.add("Rusk", [:gluten]))
    ruth.send(Server.recipes.add(mince))
    expect ruth.send(Server.seasonings.add("rusk", [])) fails e and e.field == "name"
    expect ruth.send(Server.recipes.add(mince)) fails e and e.field == "name"
    expect ruth.send(Server.recipes.add(RecipeDetails {
      name: "Pie",
      seasoning_ids: ["x"],
    })) fails e and e.message == "There's no such seasoning."
  })
}

test "a cutter reads the recipes, and can't change them" with scenarios, test_tabs {
  play(() => {
    (ruth, ann) = (head_butcher(), cutter("Ann"))
    rusk = ruth.send(Server.seasonings.add("Rusk", [:gluten]))
    sausage = RecipeDetails { name: "Sausage", seasoning_ids: [rusk] }
    ruth.send(Server.recipes.add(sausage))

    tab = ann.open_tab("/recipes")
    expect tab.is_visible("Sausage") and tab.count(css("tbody :is(button, a)")) == 0
    expect ann.send(Server.recipes.add(sausage)) fails e and e.kind is :forbidden
    expect ann.send(Server.seasonings.declare(rusk, [:milk])) fails e and e.kind is :forbidden
  })
}
