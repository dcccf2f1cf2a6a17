// The saved form of what goes into a grinder.
import server/store
import ../share/spelling
import ./state { Name }

pub table Species | label: Str {
  beef            | "Beef"
  pork            | "Pork"
  lamb            | "Lamb"
  goat            | "Goat"
  venison         | "Venison"
  rabbit          | "Rabbit"
  chicken         | "Chicken"
  turkey          | "Turkey"
  duck            | "Duck"
}

// What the delivery's label says.
pub data LotDetails { supplier: Name, code: Name, species: Species, cut: Name }

// Two lots with the same identity would split one delivery's trace between them.
pub fn LotDetails.identity(self) -> (Text, Text, Text) {
  (spelling.lot_key(@supplier), spelling.lot_key(@code), Text(@species.name))
}

pub data Lot { details: LotDetails, is_used_up: Bool = false, is_queried: Bool = false }

// `State.rules` keeps a new identity unique. A unique index would refuse to open an older log that
// has two lots that read the same.
pub data LotIndexes { identity: store.Index<(Text, Text, Text)>, code: store.Index<Text> }

pub LotIndexes is store.Indexes<Text, Lot> {
  fn add_keys(edit self, _id: Text, lot: Lot) {
    @identity.add(lot.details.identity())
    @code.add(spelling.lot_key(lot.details.code))
  }
}

// The fourteen that have to be declared in the UK and the EU.
pub table Allergen | label: Str {
  celery           | "Celery"
  crustaceans      | "Crustaceans"
  egg              | "Egg"
  fish             | "Fish"
  gluten           | "Gluten"
  lupin            | "Lupin"
  milk             | "Milk"
  molluscs         | "Molluscs"
  mustard          | "Mustard"
  peanuts          | "Peanuts"
  sesame           | "Sesame"
  soya             | "Soya"
  sulphites        | "Sulphites"
  tree_nuts        | "Tree nuts"
}

// Runs refer to a seasoning by id, so an allergen that's declared late shows in past batches too.
pub data Seasoning { name: Name, allergens: List<Allergen>, is_retired: Bool = false }

// A recipe only fills in a run's form, so changing one alters nothing in the log.
pub data Recipe { details: RecipeDetails }
pub data RecipeDetails { name: Name, seasoning_ids: List<Text> }
