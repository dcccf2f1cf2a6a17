// These scenes call the server directly, as anyone could.
import tasks
import server/scenarios { anonymous, kill, start, wait }
import ./lots
import ./main { play }
import ./shop { clean_down, correction, lot_of, open_shop, run_of }
import ./tracing

test "carryover ends at a clean-down of that same grinder, and at nothing else" with scenarios {
  play(() => {
    shop = open_shop()
    shop.grind(shop.big, run_of("Sausage", shop.pork, 10, [shop.rusk]))
    shop.grind(shop.small, run_of("Kofta", shop.lamb, 3))
    shop.grind(shop.big, run_of("Mince", shop.beef, 5))
    shop.clean(shop.small)
    shop.ann.send(Server.lots.set_used_up(shop.pork, true))
    shop.ruth.send(Server.seasonings.set_retired(shop.rusk, true))
    shop.ruth.send(Server.seasonings.declare(shop.rusk, [:soya]))
    kill()
    wait(72h)
    start([])
    expect shop.held_by(shop.big) == "Beef Pork P1 B1 Gluten Soya"
    expect shop.held_by(shop.small) == ""

    shop.clean(shop.big)
    shop.grind(shop.big, run_of("Mince", shop.beef, 5))
    expect shop.held_by(shop.big) == "Beef B1"
  })
}

test "nothing is saved from a form that hasn't seen a colleague's run" with scenarios {
  play(() => {
    shop = open_shop()
    mince = run_of("Mince", shop.beef, 5)
    shop.grind(shop.big, mince)
    (on_big, on_small) = (shop.seen(shop.big), shop.seen(shop.small))
    shop.grind(shop.big, mince)
    expect shop.bo.send(shop.logging(on_big, mince)) fails e and e.code == "changed_elsewhere"
    expect shop.bo.send(clean_down(on_big)) fails e and e.code == "changed_elsewhere"
    expect shop.bo.send(shop.logging(on_small, mince)) == 3
  })
}

test "a form is also stopped by a late allergen, a query or a corrected weight" with scenarios {
  play(() => {
    shop = open_shop()
    sausage = run_of("Sausage", shop.pork, 10, [shop.rusk])
    shop.grind(shop.big, sausage)
    (on_big, on_small) = (shop.seen(shop.big), shop.seen(shop.small))
    match each(0..3) {
      0 => shop.ruth.send(Server.seasonings.declare(shop.rusk, [:soya]))
      1 => shop.ruth.send(Server.tracing.set_queried(shop.pork, true))
      else => _ =
        shop.ruth.send(correction(shop, 1, shop.big, run_of("Sausage", shop.pork, 11, [shop.rusk])))
    }

    expect shop.bo.send(shop.logging(on_big, sausage)) fails e and e.code == "changed_elsewhere"
    expect shop.bo.send(clean_down(on_big)) fails e and e.code == "changed_elsewhere"
    expect shop.bo.send(shop.logging(on_small, sausage)) succeeds
  })
}

test "of three people who save on one grinder at once, just one gets through" with scenarios {
  play(() => {
    shop = open_shop()
    (seen, people) = (shop.seen(shop.big), [shop.ann, shop.bo, shop.ruth])
    entries = [
      shop.logging(seen, run_of("Mince", shop.beef, 5)),
      shop.logging(seen, run_of("Kofta", shop.lamb, 3)),
      clean_down(seen),
    ]
    simulate(only: [], () => {
      replies = tasks.map_index(3, i => people[i].post_call(entries[i]))
      expect replies.count(reply => reply.status() == 200) == 1
    })
  })
}

test "a run is saved once, even if the server crashes or its disk fails" with scenarios {
  set_time_limit(3m)
  play(() => {
    shop = open_shop()
    logging = shop.logging(shop.seen(shop.big), run_of("Mince", shop.beef, 5))
    same_call = shop.ann.with_header("idempotency-key", "first-run")
    _ = simulate(() => same_call.post_call(logging))
    expect same_call.send(logging) == 1
    expect shop.seen(shop.big).batches.size == 1
  })
}

test "a run that makes no sense is refused, with the reason" with scenarios {
  play(() => {
    shop = open_shop()
    (seen, mince) = (shop.seen(shop.big), run_of("Mince", shop.beef, 5))
    for (run, reason) in [
      (Run { ..mince, meats: [] }, "A run takes from 1 to 12 lots or tubs of meat."),
      (
        Run { ..mince, meats: mince.meats + mince.meats },
        "That lot is listed twice. Add its weights together.",
      ),
      (run_of("Mince", "unknown", 5), "Choose a lot."),
      (Run { ..mince, seasoning_ids: ["unknown"] }, "There's no such seasoning."),
      (Run { ..mince, seasoning_ids: [shop.rusk, shop.rusk] }, "A seasoning is listed twice."),
    ] {
      expect shop.ann.send(shop.logging(seen, run)) fails e and e.message == reason
    }

    elsewhere = panels.Carryover { ..seen, grinder_id: "unknown" }
    expect shop.ann.send(clean_down(elsewhere)) fails e and e.message == "There's no such grinder."
    expect anonymous().send(clean_down(seen)) fails e and e.kind is :signed_out
  })
}

test "a retired grinder takes no runs, and keeps its panel until it's cleaned" with scenarios {
  play(() => {
    shop = open_shop()
    shop.grind(shop.big, run_of("Mince", shop.beef, 5))
    shop.ruth.send(Server.grinders.set_retired(shop.big, true))
    expect shop.grind(shop.big, run_of("Mince", shop.beef, 5)) fails e
      and e.message.contains("retired")
    expect shop.ann.send(Server.panels.all()).size == 2
    shop.clean(shop.big)
    expect shop.ann.send(Server.panels.all()).map(it => it.grinder.id) == [shop.small]
  })
}

test "a lot's details are fixed once it's in the log" with scenarios {
  play(() => {
    shop = open_shop()
    shop.grind(shop.big, run_of("Sausage", shop.pork, 10))
    change = calls.Edit.of(lot_of("P1", :pork), lot_of("P1", :beef))
    expect shop.ruth.send(Server.lots.update(shop.pork, change)) fails e
      and e.message.contains("in the log")
  })
}
