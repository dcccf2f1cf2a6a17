// Small labels for what's in a batch or a grinder, which look the same on every screen.
import ../../src/seasonings { Seasoning }
import ../../src/stock { Allergen }

pub view AllergenTags(allergens: [Allergen]) {
  <span class="tags">
    if allergens.is_empty() { <span class="muted">"None"</span> }
    for allergen in allergens key allergen { <span class="tag allergen">{allergen.label}</span> }
  </span>
}

pub fn allergens_in(seasonings: [Seasoning]) -> List<Allergen> {
  Allergen.all.filter(allergen => seasonings.any(it => it.allergens.has(allergen)))
}
