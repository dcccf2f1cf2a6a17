// These scenes mark tubs as sold by calling the server directly, as anyone could.
import tasks
import server/scenarios { anonymous, wait }
import ./logbook
import ./main { play }
import ./shop { correction, offered, refusal, regrind, run_of, standing_of, void_call }
import ./short_logs { beef_in_a_burger, beef_sold, burger }
import ./tracing

test "marking a sold tub again changes nothing" with scenarios {
  play(() => {
    shop = beef_sold()
    marked = shop.bo.send(Server.logbook.sheet(2))
    wait(1h)
    each(shop.ann, shop.bo).send(Server.sales.mark(2))
    expect shop.bo.send(Server.logbook.sheet(2)) == marked and standing_of(shop, 2) == ("Ann", 0)
  })
}

test "only a standing batch can be marked, and not by a visitor" with scenarios {
  play(() => {
    shop = beef_sold()
    expect anonymous().send(Server.sales.mark(1)) fails _
    expect anonymous().send(Server.sales.unmark(2)) fails _
    expect standing_of(shop, 1) == ("", 10) and standing_of(shop, 2) == ("Ann", 0)

    shop.ruth.send(void_call(shop, 1))
    for (number, why) in [
      (1, "Tub No. 1 has been voided."),
      (3, "No. 3 is a clean-down, and not a batch."),
      (9, "There's no tub No. 9."),
    ] {
      expect shop.bo.send(Server.sales.mark(number)) fails e and e.message == why
    }
  })
}

test "a correction may take from a sold tub, and one of the tub leaves it sold" with scenarios {
  play(() => {
    shop = beef_sold()
    expect shop.ruth.send(correction(shop, 4, shop.small, burger(shop, 8.01))) fails e
      and e.message == "Tub No. 2 has 8.00 kg left."
    expect shop.ruth.send(correction(shop, 4, shop.small, burger(shop, 8))) == 5
    expect shop.ruth.send(correction(shop, 2, shop.big, run_of("Mince", shop.beef, 9))) == 6
    expect standing_of(shop, 6) == ("Ann", 0) and standing_of(shop, 2) == ("Ann", none)

    shop.bo.send(Server.sales.unmark(each(6, 2)))
    expect standing_of(shop, 6) == ("", 1)
    shop.bo.send(Server.sales.mark(each(6, 2)))
    expect standing_of(shop, 6) == ("Bo", 0)
  })
}

test "voiding a run that took from a sold tub leaves it sold" with scenarios {
  play(() => {
    shop = beef_sold()
    expect void_call(shop, 2) fails e
      and e.message == "No. 2 can't be voided while some of it is in No. 4."
    shop.ruth.send(void_call(shop, 4))
    expect standing_of(shop, 2) == ("Ann", 0)
    shop.bo.send(Server.sales.unmark(2))
    expect standing_of(shop, 2) == ("", 8)
  })
}

test "a sold batch that's voided and put back is still sold" with scenarios {
  play(() => {
    shop = beef_sold()
    for number in [4, 2] { shop.ruth.send(void_call(shop, number)) }
    expect standing_of(shop, 2) == ("Ann", none)
    expect shop.ruth.send(correction(shop, 2, shop.big, run_of("Mince", shop.beef, 8))) == 5
    expect standing_of(shop, 5) == ("Ann", 0)
  })
}

test "a recall still counts meat that's been sold" with scenarios {
  play(() => {
    shop = beef_sold()
    shop.bo.send(Server.sales.mark(4))
    found = shop.ruth.send(Server.tracing.of_lot(shop.beef)).trace
    expect found.batches.map(it => (it.line.number, it.left)) == [(2, 3), (4, 7)]
    expect found.total.weight == 10
  })
}

test "if two people mark a tub at once, each is shown the same name" with scenarios {
  play(() => {
    shop = beef_in_a_burger()
    names = simulate(only: [], () => tasks.map_index(2, i => {
      person = if i == 0 { shop.ann } else { shop.bo }
      person.send(Server.sales.mark(2))
      standing_of(shop, 2).0
    }))

    expect names == ["Ann", "Ann"] or names == ["Bo", "Bo"]
  })
}

// ## New runs

test "a sold tub is neither offered nor taken from, until its mark is off" with scenarios {
  play(() => {
    shop = beef_sold()
    expect offered(shop, none) == ["4: 7.00", "1: 10.00"]
    expect offered(shop, 4) == ["2: 8.00", "1: 10.00"]
    for run in [regrind(2, 0.01), regrind(2, 4), burger(shop, 1)] {
      expect refusal(shop, run) == "Tub No. 2 is sold."
    }

    shop.bo.send(Server.sales.unmark(2))
    expect offered(shop, none) == ["4: 7.00", "2: 3.00", "1: 10.00"]
    expect refusal(shop, regrind(2, 3)) == ""
  })
}

test "a correction's number doesn't get a run past the mark" with scenarios {
  play(() => {
    shop = beef_sold()
    expect shop.ruth.send(correction(shop, 2, shop.big, run_of("Mince", shop.beef, 9))) == 5
    expect refusal(shop, regrind(each(2, 5), 1)) == "Tub No. 2 is sold."
  })
}

test "a run that's sent as its tub is marked is saved before the mark, or not at all"
    with scenarios {
  set_time_limit(3m)
  first = each(0, 1)
  play(() => {
    shop = beef_in_a_burger()
    logging = shop.logging(shop.seen(shop.big), regrind(2, 1))
    seen = simulate(only: [], () => tasks.map_index(2, i => {
      if i == first {
        shop.bo.send(Server.sales.mark(2))
      } else {
        _ = shop.ann.send(logging) catch e { expect e.message == "Tub No. 2 is sold." }
      }

      shop.bo.send(Server.logbook.sheet(2))
    }))

    // Nothing more went into a run once the mark had been made.
    expect seen[first] == shop.bo.send(Server.logbook.sheet(2))
    expect standing_of(shop, 2) == ("Bo", 0)
  })
}
