import server/scenarios
import ./entry { Meat, Run }
import ./main { play }
import ./seasonings
import ./shop { correction, offered, open_shop, regrind, run_of, void_call, words_for }
import ./short_logs { beef_ground_twice }
import ./tracing

test "the 20 newest tubs with meat left are offered, and any other is found" with scenarios {
  play(() => {
    shop = open_shop()
    for _ in 1..=23 { shop.grind(shop.big, run_of("Mince", shop.beef, 1)) }
    shop.clean(shop.big)
    shop.grind(shop.big, regrind(23, 1))
    shop.ruth.send(void_call(shop, 22))
    expect offered(shop, none)
      == ([25] + List.filled_by(19, at => 21 - at)).map(it => Text("{it}: 1.00"))
    expect shop.bo.send(Server.tub_picks.look_up([1], none))[0].answer is :found(_)
  })
}

test "a correction is offered earlier tubs, with what its run took given back" with scenarios {
  play(() => {
    shop = beef_ground_twice()
    expect offered(shop, none) == ["5: 3.00", "4: 7.00", "2: 3.00", "1: 10.00"]
    expect offered(shop, 4) == ["2: 8.00", "1: 10.00"]
    expect offered(shop, 1).is_empty()
  })
}

test "a correction's number finds the same tub" with scenarios {
  play(() => {
    shop = beef_ground_twice()
    _ = shop.ruth.send(correction(shop, 2, shop.big, run_of("Mince", shop.pork, 6)))
    found = shop.bo.send(Server.tub_picks.look_up([2, 6], none))
    expect found[0].answer == found[1].answer
    :found(tub) = found[1].answer else panic("it's refused")
    expect tub.offer == Offer { tub_number: 2, product: "Mince", left: 1 }
    expect words_for(tub.filling.made_with) == "Pork P1"
      and words_for(tub.filling.picked_up) == "Gluten"
  })
}

table Meanwhile        | stops: Bool {
  other_meat           | true
  late_allergen        | true
  pick_up_is_lost      | true
  pick_up_is_made_with | true
  some_is_taken        | false
  lighter_and_swapped  | false
  lot_is_queried       | false
}

test "a save is stopped just if a tub's species, lots or allergens have changed" with scenarios {
  set_time_limit(3m)
  (meanwhile, is_correction) = (each(Meanwhile.all), each(false, true))
  play(() => {
    shop = open_shop()
    (beef, lamb) = (Meat { lot_id: shop.beef, weight: 5 }, Meat { lot_id: shop.lamb, weight: 5 })
    mince = Run { product: "Mince", meats: [beef, lamb], seasoning_ids: [] }
    shop.grind(shop.big, run_of("Sausage", shop.pork, 10, [shop.rusk]))
    shop.grind(shop.big, mince)
    shop.grind(shop.big, run_of("Kofta", shop.lamb, 3))
    saving = if is_correction {
      correction(shop, 3, shop.small, regrind(2, 4))
    } else {
      shop.logging(shop.seen(shop.small), regrind(2, 4))
    }

    corrected: Run? = match meanwhile {
      :other_meat => Run { ..mince, meats: [beef] }
      :pick_up_is_made_with => Run { ..mince, seasoning_ids: [shop.rusk] }
      :lighter_and_swapped => Run { ..mince, meats: [Meat { ..lamb, weight: 1 }, beef] }
      else => none
    }

    if corrected is some(run) { _ = shop.ruth.send(correction(shop, 2, shop.big, run)) }
    if meanwhile is :late_allergen {
      shop.ruth.send(Server.seasonings.declare(shop.rusk, [:soya]))
    }

    if meanwhile is :pick_up_is_lost { shop.ruth.send(void_call(shop, 1)) }
    if meanwhile is :some_is_taken { shop.grind(shop.big, regrind(2, 6)) }
    if meanwhile is :lot_is_queried { shop.ruth.send(Server.tracing.set_queried(shop.beef, true)) }
    if meanwhile.stops {
      expect shop.ruth.send(saving) fails e and e.code == "changed_elsewhere"
    } else {
      expect shop.ruth.send(saving) succeeds
    }
  })
}
