// A made-up shop, with two days of work in its log.
import ./entry { Weight }
import ./state { Model }
import ./stock { Allergen, Species }

pub table Cutter | full_name: Str {
  marta          | "Marta Kowal"
  tom            | "Tom Adeyemi"
  priya          | "Priya Nair"
}

pub table Machine | title: Str   | model: Model {
  bertha          | "Big Bertha" | :mixer
  counter         | "Counter 22" | :bench
  granddad        | "Granddad"   | :hand
}

pub table Delivery | supplier: Str   | code: Str | species: Species | cut: Str {
  old_chuck        | "Harlow Beef"   | "HB-0398" | :beef            | "chuck"
  chuck            | "Harlow Beef"   | "HB-0412" | :beef            | "chuck"
  brisket          | "Harlow Beef"   | "HB-0415" | :beef            | "brisket"
  shoulder         | "Oakridge Pork" | "OP-2291" | :pork            | "shoulder"
  back_fat         | "Oakridge Pork" | "OP-2304" | :pork            | "back fat"
  lamb             | "Fellside Farm" | "FF-118"  | :lamb            | "neck and breast"
  thighs           | "Marsh Poultry" | "MP-7730" | :chicken         | "thigh"
  venison          | "Glen Estate"   | "GE-56"   | :venison         | "haunch trim"
}

pub table Spice | title: Str        | allergens: [Allergen] {
  salt          | "Salt and pepper" | []
  herbs         | "Sage and thyme"  | []
  juniper       | "Juniper"         | []
  rusk          | "Rusk"            | [:gluten]
  cumberland    | "Cumberland mix"  | [:celery, :sulphites]
  burger        | "Burger mix"      | [:soya, :sulphites]
  mustard       | "Grain mustard"   | [:mustard]
  dukkah        | "Dukkah"          | [:sesame, :tree_nuts]
  parmesan      | "Parmesan"        | [:milk]
  wine          | "Red wine"        | [:sulphites]
}

pub table Product | title: Str           | spices: [Spice] {
  steak_mince     | "Steak mince"        | []
  lamb_mince      | "Lamb mince"         | []
  pork_mince      | "Pork mince"         | []
  cumberland      | "Cumberland sausage" | [:rusk, :cumberland, :herbs]
  burger          | "House burger"       | [:burger, :salt]
  meatballs       | "Meatballs"          | [:rusk, :parmesan, :salt]
  kofta           | "Lamb kofta"         | [:dukkah, :salt]
  chipolata       | "Chicken chipolata"  | [:mustard, :herbs, :salt]
  game            | "Venison sausage"    | [:juniper, :wine, :salt]
}

// A regrind takes from the tub with that number.
pub type Job = grind(Product, List<(Delivery, Weight)>) | regrind(Product, Int, Weight) | clean
pub data Event { ago: Duration, cutter: Cutter, machine: Machine, job: Job }

pub fn Event.new(ago: Duration, cutter: Cutter, machine: Machine, take job: Job) -> Event {
  Event { ago, cutter, machine, job }
}

pub const events: List<Event> = [
  Event(1710m, :tom, :bertha, :clean),
  Event(1695m, :marta, :counter, :clean),
  Event(1660m, :marta, :counter, :grind(:steak_mince, [(:old_chuck, 12.4)])),
  Event(1625m, :tom, :bertha, :grind(:burger, [(:old_chuck, 18), (:brisket, 6.5)])),
  Event(1570m, :tom, :bertha, :grind(:cumberland, [(:shoulder, 32), (:back_fat, 8)])),
  Event(1520m, :priya, :granddad, :grind(:game, [(:venison, 4.2), (:back_fat, 1.1)])),
  Event(1480m, :priya, :bertha, :grind(:chipolata, [(:thighs, 14.6)])),
  Event(1330m, :priya, :granddad, :clean),
  Event(1290m, :marta, :counter, :grind(:kofta, [(:lamb, 6.8)])),
  Event(1210m, :tom, :bertha, :clean),
  Event(1195m, :marta, :counter, :clean),
  Event(215m, :marta, :counter, :grind(:steak_mince, [(:chuck, 9.75)])),
  Event(190m, :marta, :counter, :clean),
  Event(160m, :tom, :bertha, :grind(:pork_mince, [(:shoulder, 11.2)])),
  Event(125m, :priya, :counter, :grind(:steak_mince, [(:chuck, 14.3)])),
  Event(95m, :tom, :bertha, :grind(:cumberland, [(:shoulder, 24), (:back_fat, 6)])),
  Event(50m, :marta, :counter, :grind(:lamb_mince, [(:lamb, 5.5)])),
  Event(20m, :priya, :bertha, :grind(:meatballs, [(:brisket, 10.5)])),
  Event(10m, :marta, :counter, :regrind(:meatballs, 14, 4)),
]

// The clean-down that the head butcher voids, so that there's a retrace to look at.
pub const skimped_clean_down = 11
