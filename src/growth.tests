// A grinder may go any number of runs without a logged clean-down, so no call's work should grow
// faster than they do. Work is measured in bytes allocated, which doesn't depend on the machine.
import calls { Seen }
import sim
import extra/data_table { Query }
import server/saved_state
import server/scenarios
import ./bare_state { broken_rule, tx_of }
import ./entry { Entry, Signature }
import ./lots
import ./main { play }
import ./shop {
  clean_down, correction, lot_of, open_shop, plus_tub, regrind, run_of, Shop, void_call,
}
import ./state { Grinder, GrinderDetails, State }
import ./stock { Lot, Seasoning }
import ./block
import ./logbook
import ./panels
import ./tracing
import ./tub_picks
import ./voiding

type Call = panels | log_run | list | sheet | trace | trace_seasoning | void | correct | regrind

test "four times the runs since a clean-down take about four times the work" {
  (call, has_tubs) = (each(Call.all), each(false, true))
  expect work_of(call, 400, has_tubs) < work_of(call, 100, has_tubs) * 6
}

// A request's size is limited, so one that grows with the log will be refused in the end.
test "no save's request grows with what its form showed" with scenarios {
  play(() => {
    shop = open_shop()
    shop.grind(shop.big, run_of("Mince", shop.beef, 1))
    shop.clean(shop.big)
    at_first = request_sizes(shop)
    for number in 0..30 {
      lot = shop.ann.send(Server.lots.book_in(lot_of("G{number}", :goat)))
      shop.grind(shop.big, run_of("Sausage", lot, 1, [shop.rusk, shop.dijon]))
    }

    expect request_sizes(shop) == at_first
  })
}

fn request_sizes(shop: Shop) -> List<Int> {
  for _ in 0..12 { shop.grind(shop.big, run_of("Mince", shop.beef, 1)) }
  tub_number = shop.seen(shop.big).batches.reversed()[1].number
  (seen, pie) = (shop.seen(shop.big), run_of("Pie", shop.pork, 1))
  [
    shop.logging(seen, pie).body.size,
    clean_down(seen).body.size,
    void_call(shop, 1).body.size,
    void_call(shop, 2).body.size,
    correction(shop, 1, shop.big, pie).body.size,
    shop.logging(seen, regrind(tub_number, 1)).body.size,
    correction(shop, tub_number + 1, shop.big, regrind(tub_number, 1)).body.size,
  ]
}

fn work_of(call: Call, runs: Int, has_tubs: Bool) -> Int {
  before = never_cleaned(runs, has_tubs)
  var db = copy before, tx = tx_of("ruth")
  sim.bytes_allocated(() => {
    make(call, edit db, edit tx)
    expect broken_rule(before, db, edit tx) == ""
  })
}

fn make(call: Call, edit db: State, edit tx: saved_state.Tx) {
  pie = run_of("Pie", "3", 1)
  picks = Seen.of(block.picks_for(db, pie))
  match call {
    :panels => _ = panels.all(db)
    :log_run => {
      seen = Seen.of(panels.one(db, "big").carryover.fingerprint)
      _ = block.log_run(edit db, edit tx, "big", seen, pie, picks, "")
    }
    :regrind => {
      run = regrind(db.next_number() - 1, 1)
      seen = Seen.of(panels.one(db, "big").carryover.fingerprint)
      tubs_seen = Seen.of(tub_picks.fingerprints_for(db, run.tubs))
      _ = block.log_run(edit db, edit tx, "big", seen, run, Seen.of([]), "", fillings: tubs_seen)
    }
    :list => _ = logbook.list(db, Query {})
    :sheet => _ = logbook.sheet(db, db.next_number() - 1)
    :trace => _ = tracing.trace_of(db, :lot("1"))
    :trace_seasoning => _ = tracing.trace_of(db, :seasoning("salt"))
    :void =>
      voiding.void(edit db, edit tx, 1, Seen.of(voiding.preview_of(db, 1).fingerprint), "A slip")
    :correct => _ = voiding.correct(
      edit db,
      edit tx,
      Seen.of(voiding.original_of(db, 2)),
      pie,
      picks,
      "big",
      "A slip",
    )
  }
}

// Each run has a lot of its own, and may have some of the two tubs before it. No. 1's is left
// alone.
fn never_cleaned(runs: Int, has_tubs: Bool) -> State {
  var db = State {}
  db.grinders.insert("big", Grinder { details: GrinderDetails { name: "Big", model: :mixer } })
  db.seasonings.insert("salt", Seasoning { name: "Salt", allergens: [] })
  for number in 1..=runs {
    db.lots.insert("{number}", Lot { details: lot_of("B{number}", :beef) })
    var run = run_of("Mince", "{number}", 1, ["salt"])
    if has_tubs and number > 3 {
      run = plus_tub(plus_tub(run, number - 2, 0.5), number - 1, 0.5)
    }

    db.entries.insert(number, Entry {
      grinder_id: "big",
      place: number,
      work: :run(run),
      note: "",
      signed: Signature { user_id: "ann", at: Moment.epoch() },
    })
  }

  db
}
