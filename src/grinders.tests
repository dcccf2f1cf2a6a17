import test_tabs
import server/scenarios { anonymous }
import ./account { cutter }
import ./main { play }

test "a new shop has no grinders, and a visitor can't ask" with scenarios, test_tabs {
  play(() => {
    expect cutter("Ann").open_tab("/").is_visible("There are no grinders yet.")
    expect anonymous().send(Server.grinders.list()) fails e and e.kind is :signed_out
  })
}
