import server/access_test { Customer }
import server/scenarios { anonymous }
import server/two_worlds
import ./account { cutter, head_butcher }
import ./main { play }
import ./people { id_of }

// This finds each export by itself. The whole shop shares one log, so what it tests is that
// visitors and leavers are kept out, and that cutters are kept from the head butcher's work.
test "each route refuses those who may not use it" with scenarios {
  set_time_limit(5m)
  access_test.run(play, set_up_users, [:shared("/*")])
}

// This plays a scene twice, changing only a secret, and fails if any route then sends an outsider
// something different.
test "only the head butcher can tell who has been invited" with scenarios {
  set_time_limit(5m)
  two_worlds.run(play, worlds => {
    (ruth, bo) = (head_butcher(), cutter("Bo"))
    _ = worlds.secretly_either(
      owner: ruth,
      outsiders: [bo, anonymous()],
      () => ruth.post_call(Server.people.invite("Ann")),
      () => ruth.post_call(Server.people.invite("Amy")),
    )
  })
}

// What a cutter may use follows `except`, so that a route that's added later is refused too.
const only_for_the_head_butcher: List<Text> = [
  "/_calls/people/*",
  "/_calls/sample/load",
  "/_calls/tracing/*",
  "/_calls/voiding/*",
  "/_calls/grinders/* except /_calls/grinders/list",
  "/_calls/recipes/* except /_calls/recipes/list",
  "/_calls/seasonings/* except /_calls/seasonings/list",
]

// This is called for each of two users, on one server.
fn set_up_users(name: Str) -> Customer {
  (user, signed_out, leaver) = (cutter(name), cutter("old-{name}"), cutter("left-{name}"))
  ruth = head_butcher()
  expect signed_out.post("/_calls/sign_out", "").status() == 204
  Customer {
    people: [user],
    staff: [copy ruth],
    staff_only: only_for_the_head_butcher,
    refused: [(signed_out, "/_calls/account/me")],
    leavers: [(leaver, ruth.new_call(Server.people.set_disabled(id_of("left-{name}"), true)))],
  }
}
