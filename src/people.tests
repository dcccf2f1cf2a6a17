import test_tabs { css, open_tab }
import server/scenarios { anonymous }
import ./account { cutter, head_butcher, sign_in_by_form, signed_in }
import ./main { play }

pub fn id_of(name: Str) -> Text {
  everyone = head_butcher().send(Server.people.list())
  copy (everyone.first_where(it => it.name == name) else panic("not listed")).id
}

test "a new cutter chooses a password with the code that they're handed" with scenarios, test_tabs {
  play(() => {
    office = head_butcher().open_tab("/staff")
    office.type("Their name", "Ann Lee")
    office.click("Add cutter")

    block = open_tab("/welcome", browser: "block")
    block.type("Code", office.texts(css(".handover-code"))[0])
    block.type("New password", "her-own-password")
    block.click("Set password")
    block.click("Sign in with it")
    sign_in_by_form(block, "Ann Lee", "her-own-password")
    expect block.is_visible("Ann Lee") and not block.is_visible("Staff")
  })
}

test "a new code replaces a forgotten password" with scenarios {
  play(() => {
    ann = cutter("Ann")
    code = head_butcher().send(Server.people.renew_code(id_of("Ann")))
    expect ann.send(Server.account.me()) fails e and e.kind is :signed_out
    anonymous().send(Server.account.use_code(code, "another-password"))
    expect anonymous().send(Server.account.sign_in("Ann", "a-password")) fails _
    anonymous().send(Server.account.sign_in("Ann", "another-password"))
  })
}

test "two people can't have the same name" with scenarios {
  play(() => {
    _ = cutter("Ann")
    expect head_butcher().send(Server.people.invite("ann")) fails e and e.kind is :invalid
  })
}

test "a name is taken even while its owner has only a code, which goes on working" with scenarios {
  play(() => {
    (ruth, _) = (head_butcher(), cutter("Ann"))
    anns_code = ruth.send(Server.people.renew_code(id_of("Ann")))
    cys_code = ruth.send(Server.people.invite("Cy"))
    for name in ["Ann", "ann", "cy"] {
      expect ruth.send(Server.people.invite(name)) fails e and e.code == "taken"
    }

    for (name, code) in [("Ann", anns_code), ("Cy", cys_code)] {
      anonymous().send(Server.account.use_code(code, "a-password"))
      expect signed_in(name).send(Server.account.me()).name == name
    }
  })
}

test "the head butcher promotes someone, demotes them, and disables them"
    with scenarios, test_tabs {
  play(() => {
    (ann, office) = (cutter("Ann"), head_butcher().open_tab("/staff"))
    office.click("Make Ann head butcher")
    office.click("Promote")
    expect ann.send(Server.people.list()).size == 2
    office.click("Make Ann cutter")
    expect ann.send(Server.people.list()) fails e and e.kind is :forbidden
    office.click("Disable Ann")
    expect ann.send(Server.people.list()) fails e and e.kind is :signed_out
  })
}

test "a head butcher can disable another, even the first, but not themselves" with scenarios {
  play(() => {
    (ann, ruth) = (cutter("Ann"), head_butcher())
    (ann_id, ruth_id) = (id_of("Ann"), id_of("Ruth"))
    ruth.send(Server.people.set_role(ann_id, :head_butcher))
    ann.send(Server.people.set_disabled(ruth_id, true))
    expect ruth.send(Server.people.list()) fails e and e.kind is :signed_out
    expect ann.send(Server.people.set_disabled(ann_id, true)) fails e and e.kind is :forbidden
  })
}
