// Puts Contents together, and compares them.
import ../../src/contents { Contents, LotTag }
import ../../src/lots { Lot }
import ../../src/seasonings { Seasoning }
import ../../src/stock { Allergen, Species }

pub fn is_empty(contents: Contents) -> Bool {
  contents.species.is_empty() and contents.lots.is_empty() and contents.allergens.is_empty()
}

pub fn allergens_in(seasonings: [Seasoning]) -> List<Allergen> {
  Allergen.all.filter(allergen => seasonings.any(it => it.allergens.has(allergen)))
}

pub fn brought_by(meats: [Lot], seasonings: [Seasoning]) -> Contents {
  Contents {
    species: meats.map(it => it.details.species),
    lots: meats.map(it => LotTag {
      id: it.id,
      code: it.details.code,
      supplier: it.details.supplier,
      is_queried: it.is_queried,
    }),
    allergens: allergens_in(seasonings),
  }
}

pub fn together(parts: [Contents]) -> Contents {
  Contents {
    species: Species.all.filter(species => parts.any(it => it.species.has(species))),
    lots: Map.of(parts.flat_map(it => it.lots), lot => (lot.id, lot)).values(),
    allergens: Allergen.all.filter(allergen => parts.any(it => it.allergens.has(allergen))),
  }
}

// Returns the contents that aren't among those that are `known`, whatever their lots' flags.
pub fn beyond(contents: Contents, known: Contents) -> Contents {
  Contents {
    species: contents.species.filter(it => not known.species.has(it)),
    lots: contents.lots.filter(lot => not known.lots.any(it => it.id == lot.id)),
    allergens: contents.allergens.filter(it => not known.allergens.has(it)),
  }
}

// A lot whose flag has changed is new too, though it isn't gone.
pub fn new_since(current: Contents, seen: Contents) -> Contents {
  Contents {
    ..beyond(Contents { ..current, lots: [] }, seen),
    lots: current.lots.filter(it => not seen.lots.has(it)),
  }
}

// Of the lots, keeps just those that are queried.
pub fn worth_a_caution(contents: Contents) -> Contents {
  Contents { ..contents, lots: contents.lots.filter(it => it.is_queried) }
}
