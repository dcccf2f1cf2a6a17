import calls { Seen }
import server/access_test { Customer }
import server/scenarios { TestClient, anonymous }
import server/two_worlds
import ./account { cutter, head_butcher }
import ./lots
import ./main { play }
import ./people { id_of }
import ./shop { clean_down, lot_of, open_shop, picked_by, run_of }
import ./state { GrinderDetails }
import ./block
import ./grinders
import ./panels
import ./voiding

// This finds each export by itself. The whole shop shares one log, so what it tests is that
// visitors and leavers are kept out, and that cutters are kept from the head butcher's work.
test "each route refuses those who may not use it" with scenarios {
  set_time_limit(5m)
  access_test.run(play, set_up_users, [
    :shared("/*"),
    :untested("/_calls/sample/load"),  // It needs an empty shop, so sample.tests tries it.
  ])
}

// This plays a scene twice, changing only a secret, and fails if any route then sends an outsider
// something different.
test "only the head butcher can tell who has been invited" with scenarios {
  set_time_limit(5m)
  two_worlds.run(play, worlds => {
    (ruth, bo) = (head_butcher(), cutter("Bo"))
    do_some_work(ruth, bo, "Big")
    _ = worlds.secretly_either(
      owner: ruth,
      outsiders: [bo, anonymous()],
      () => ruth.post_call(Server.people.invite("Ann")),
      () => ruth.post_call(Server.people.invite("Amy")),
    )
  })
}

test "a visitor can't tell what's in the log" with scenarios {
  set_time_limit(5m)
  two_worlds.run(play, worlds => {
    shop = open_shop()
    logging = shop.logging(shop.seen(shop.big), run_of("Mince", shop.beef, 5))
    _ = worlds.secretly(
      owner: shop.ann,
      outsiders: [anonymous()],
      () => shop.ann.post_call(logging),
    )
  })
}

// What a cutter may use follows `except`, so that a route that's added later is refused too.
const only_for_the_head_butcher: List<Text> = [
  "/_calls/people/*",
  "/_calls/sample/load",
  "/_calls/tracing/*",
  "/_calls/voiding/*",
  "/_calls/grinders/* except /_calls/grinders/list",
  "/_calls/recipes/* except /_calls/recipes/list",
  "/_calls/seasonings/* except /_calls/seasonings/list",
]

// This is called for each of two users, on one server.
fn set_up_users(name: Str) -> Customer {
  (user, signed_out, leaver) = (cutter(name), cutter("old-{name}"), cutter("left-{name}"))
  ruth = head_butcher()
  expect signed_out.post("/_calls/sign_out", "").status() == 204
  do_some_work(ruth, user, name)
  Customer {
    people: [user],
    staff: [copy ruth],
    staff_only: only_for_the_head_butcher,
    refused: [(signed_out, "/_calls/account/me")],
    leavers: [(leaver, ruth.new_call(Server.people.set_disabled(id_of("left-{name}"), true)))],
  }
}

// These calls only work with what their sender has seen, so the tests can't guess them.
fn do_some_work(ruth: TestClient, user: TestClient, name: Str) {
  grinder = ruth.send(Server.grinders.add(GrinderDetails { name, model: :bench }))
  lot = user.send(Server.lots.book_in(lot_of(name, :beef)))
  _ = user.send(clean_down(user.send(Server.panels.one(grinder)).carryover))

  seen = Seen.of(user.send(Server.panels.one(grinder)).carryover.fingerprint)
  picks = picked_by(user, run_of(name, lot, 5))
  wrong = user.send(Server.block.log_run(grinder, seen, run_of(name, lot, 5), picks, ""))
  original = Seen.of(ruth.send(Server.voiding.original(wrong)))
  right = ruth.send(Server.voiding.correct(original, run_of(name, lot, 6), picks, grinder, name))
  preview = ruth.send(Server.voiding.preview(right))
  ruth.send(Server.voiding.void(right, Seen.of(preview.fingerprint), name))
}
