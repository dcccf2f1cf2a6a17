// The saved form of what goes into a grinder.
import unicode
import server/store
import ./state { Name }

pub table Species | label: Str {
  beef            | "Beef"
  pork            | "Pork"
  lamb            | "Lamb"
  goat            | "Goat"
  venison         | "Venison"
  rabbit          | "Rabbit"
  chicken         | "Chicken"
  turkey          | "Turkey"
  duck            | "Duck"
}

// What the delivery's label says.
pub data LotDetails { supplier: Name, code: Name, species: Species, cut: Name }

// Two lots with the same identity would split one delivery's trace between them.
pub fn LotDetails.identity(self) -> (Text, Text, Text) {
  (unicode.name_key(@supplier), unicode.name_key(@code), Text(@species.name))
}

pub data Lot { details: LotDetails, is_used_up: Bool = false, is_queried: Bool = false }

pub data LotIndexes { identity: store.Index<(Text, Text, Text)> }

pub LotIndexes is store.Indexes<Text, Lot> {
  fn add_keys(edit self, _id: Text, lot: Lot) { @identity.add_unique(lot.details.identity()) }
}
