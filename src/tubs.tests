// What may be taken from a tub. These scenes call the server directly, as anyone could.
import tasks
import server/scenarios
import ./main { play }
import ./shop { correction, open_shop, plus_tub, refusal, regrind, run_of, void_call }
import ./short_logs { beef_ground_twice, burger, sausage_ground_twice }
import ./voiding
import ./logbook

test "a run is refused a tub that's empty, voided, repeated or not a batch" with scenarios {
  play(() => {
    shop = sausage_ground_twice()
    expect refusal(shop, regrind(1, 0.01)) == "Tub No. 1 has 0.00 kg left."
    expect refusal(shop, regrind(2, 1)) == "No. 2 is a clean-down, and not a batch."
    for number in [-1, 0, 4, 9] {
      expect refusal(shop, regrind(number, 1)) == "There's no tub No. {number}."
    }

    expect refusal(shop, plus_tub(regrind(3, 1), 3, 1)).contains("listed twice")
    shop.ruth.send(void_call(shop, 3))
    expect refusal(shop, regrind(3, 1)) == "Tub No. 3 has been voided."
    expect refusal(shop, regrind(1, 10)) == ""
  })
}

test "lots and tubs together fill 12 rows at most" with scenarios {
  play(() => {
    shop = open_shop()
    var run = run_of("Mince", shop.beef, 1)
    for number in 1..=12 {
      shop.grind(shop.big, run_of("Mince", shop.beef, 5))
      run = plus_tub(run, number, 1)
    }

    expect refusal(shop, run) == "A run takes from 1 to 12 lots or tubs of meat."
    expect refusal(shop, Run { ..run, meats: [] }) == ""
    expect shop.seen(shop.small).batches.map(it => it.weight) == [12]
  })
}

test "a batch can't be voided until the runs that have some of it are" with scenarios {
  play(() => {
    shop = beef_ground_twice()
    shop.grind(shop.big, regrind(2, 1))
    _ = shop.ruth.send(correction(shop, 6, shop.big, regrind(2, 2)))
    expect void_call(shop, 2) fails e
      and e.message == "No. 2 can't be voided while some of it is in No. 4, No. 7 (tub No. 6)."

    for number in [4, 7] { shop.ruth.send(void_call(shop, number)) }
    expect refusal(shop, regrind(2, 8.01)) == "Tub No. 2 has 8.00 kg left."
    expect shop.ruth.send(void_call(shop, 2)) succeeds
  })
}

test "a corrected batch is the same tub, and can't weigh less than was taken" with scenarios {
  play(() => {
    shop = beef_ground_twice()
    expect shop.ruth.send(correction(shop, 2, shop.big, run_of("Mince", shop.beef, 4.99))) fails e
      and e.message == "It can't weigh less than the 5.00 kg that went into No. 4."
    expect shop.ruth.send(correction(shop, 2, shop.big, run_of("Mince", shop.beef, 6))) == 6

    number = each(2, 6)
    expect refusal(shop, regrind(number, 1.01)) == "Tub No. 2 has 1.00 kg left."
    expect refusal(shop, plus_tub(regrind(2, 0.5), 6, 0.5)).contains("listed twice")
    expect refusal(shop, regrind(number, 1)) == ""
    expect shop.ruth.send(Server.voiding.original(7)).run == regrind(2, 1)
  })
}

test "a correction only uses earlier tubs, and first gives back what it took" with scenarios {
  play(() => {
    shop = beef_ground_twice()
    for number in [2, 4] {
      with_later = plus_tub(run_of("Mince", shop.beef, 8), number, 1)
      expect shop.ruth.send(correction(shop, 2, shop.big, with_later)) fails e
        and e.message.contains("No. {number} wasn't ground before this run")
    }

    expect shop.ruth.send(correction(shop, 4, shop.small, burger(shop, 8.01))) fails e
      and e.message == "Tub No. 2 has 8.00 kg left."
    expect shop.ruth.send(correction(shop, 4, shop.small, burger(shop, 8))) == 6
    expect shop.ruth.send(Server.logbook.sheet(6)).retraces.is_empty()
  })
}

test "a voided run can't be put back once its meat has been taken" with scenarios {
  play(() => {
    shop = beef_ground_twice()
    shop.ruth.send(void_call(shop, 4))
    shop.grind(shop.big, regrind(2, 6))
    expect shop.ruth.send(correction(shop, 4, shop.small, burger(shop, 5))) fails e
      and e.message == "Tub No. 2 has 2.00 kg left."
  })
}

type Rival = take_more | void_it | lighten_it

test "of two saves that can't both have a tub's meat, just one gets through" with scenarios {
  set_time_limit(3m)
  (rival, first) = (each(Rival.all), each(0, 1))
  play(() => {
    shop = open_shop()
    shop.grind(shop.big, run_of("Mince", shop.beef, 10))
    on_small = shop.logging(shop.seen(shop.small), regrind(1, 6))
    on_big = shop.logging(shop.seen(shop.big), regrind(1, 6))
    voiding = void_call(shop, 1)
    lighter = correction(shop, 1, shop.big, run_of("Mince", shop.beef, 5))
    replies = simulate(only: [], () => tasks.map_index(2, i => match rival {
      _ if i == first => shop.ann.post_call(on_small)
      :take_more => shop.bo.post_call(on_big)
      :void_it => shop.ruth.post_call(voiding)
      :lighten_it => shop.ruth.post_call(lighter)
    }))

    expect replies.map(reply => reply.status() / 100).sorted() == [2, 4]
  })
}
