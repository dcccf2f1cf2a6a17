import test_tabs { css }
import server/scenarios { anonymous }
import ./account { cutter, head_butcher }
import ./main { play }

test "a new shop has no grinders, and a visitor can't ask" with scenarios, test_tabs {
  play(() => {
    expect cutter("Ann").open_tab("/").is_visible("There are no grinders yet.")
    expect anonymous().send(Server.grinders.list()) fails e and e.kind is :signed_out
  })
}

test "the head butcher adds, edits and retires a grinder" with scenarios, test_tabs {
  play(() => {
    tab = head_butcher().open_tab("/machines")
    tab.click("Add a grinder")
    tab.type("Name", "Big")
    tab.type("Kind", "mixer")
    tab.click("Add grinder")
    expect tab.attribute(css("article svg"), "aria-label") == "Floor mixer-grinder, empty"

    tab.click("Edit Big")
    tab.type("Name", "Bertha")
    tab.click("Save")
    tab.click("Retire Bertha")
    expect tab.texts(css("article h2")) == ["Bertha"] and tab.is_visible("Retired")
  })
}

test "no two grinders share a name, and a cutter can't change any" with scenarios, test_tabs {
  play(() => {
    (ruth, ann, big) =
      (head_butcher(), cutter("Ann"), GrinderDetails { name: "Big", model: :mixer })
    id = ruth.send(Server.grinders.add(big))
    expect ruth.send(Server.grinders.add(GrinderDetails { ..big, name: " big" })) fails e
      and e.message == "Another grinder has that name."

    expect not ann.open_tab("/machines").is_visible("Edit Big")
    expect ann.send(Server.grinders.add(big)) fails e
      and e.message == "Only the head butcher can change the grinders."
    expect ann.send(Server.grinders.update(id, Edit.of(big, big))) fails e and e.kind is :forbidden
    expect ann.send(Server.grinders.set_retired(id, true)) fails e and e.kind is :forbidden
  })
}
