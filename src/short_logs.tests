// Shops with a few entries in their log, which the scenes of several features start from.
import ./entry { Run, Weight }
import ./sales
import ./shop { open_shop, plus_tub, regrind, run_of, Shop }

// Logs entries 1 to 6.
pub fn a_mornings_work() -> Shop {
  shop = open_shop()
  shop.grind(shop.big, run_of("Sausage", shop.pork, 10.5, [shop.rusk]))
  shop.grind(shop.small, run_of("Kofta", shop.lamb, 3))
  shop.grind(shop.big, run_of("Mince", shop.beef, 5.25))
  shop.clean(shop.big)
  shop.grind(shop.big, run_of("Burger", shop.beef, 8, [shop.dijon]))
  shop.grind(shop.big, run_of("Mince", shop.beef, 2))
  shop
}

pub fn burger(shop: Shop, of_tub_2: Weight) -> Run {
  plus_tub(run_of("Burger", shop.lamb, 2), 2, of_tub_2)
}

// Logs entries 1 to 5. No. 4, on Small, has 5 kg of tub 2, which had followed the pork on Big.
pub fn beef_ground_twice() -> Shop {
  shop = open_shop()
  shop.grind(shop.big, run_of("Sausage", shop.pork, 10, [shop.rusk]))
  shop.grind(shop.big, run_of("Mince", shop.beef, 8))
  shop.clean(shop.big)
  shop.grind(shop.small, burger(shop, 5))
  shop.grind(shop.small, run_of("Kofta", shop.lamb, 3))
  shop
}

// Logs entries 1 to 3. No. 3 is all of tub 1, after a clean-down.
pub fn sausage_ground_twice() -> Shop {
  shop = open_shop()
  shop.grind(shop.big, run_of("Sausage", shop.pork, 10, [shop.rusk]))
  shop.clean(shop.big)
  shop.grind(shop.big, regrind(1, 10))
  shop
}

// Logs entries 1 to 4. No. 4, on Small, has 5 kg of tub 2, which is 8 kg of beef.
pub fn beef_in_a_burger() -> Shop {
  shop = open_shop()
  shop.grind(shop.big, run_of("Sausage", shop.pork, 10))
  shop.grind(shop.big, run_of("Mince", shop.beef, 8))
  shop.clean(shop.big)
  shop.grind(shop.small, burger(shop, 5))
  shop
}

// Ann then marks tub 2 as sold.
pub fn beef_sold() -> Shop {
  shop = beef_in_a_burger()
  shop.ann.send(Server.sales.mark(2))
  shop
}
