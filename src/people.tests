import random
import test_tabs { css, open_tab }
import server/scenarios { anonymous }
import ./account { cutter, head_butcher, sign_in_by_form, signed_in }
import ./main { play }

pub fn id_of(name: Str) -> Text {
  everyone = head_butcher().send(Server.people.list())
  copy (everyone.first_where(it => it.name == name) else panic("not listed")).id
}

test "a new cutter chooses a password with the code that they're handed" with scenarios, test_tabs {
  play(() => {
    office = head_butcher().open_tab("/staff")
    office.type("Their name", "Ann Lee")
    office.click("Add cutter")

    block = open_tab("/welcome", browser: "block")
    block.type("Code", office.texts(css(".handover-code"))[0])
    block.type("New password", "her-own-password")
    block.click("Set password")
    block.click("Sign in with it")
    sign_in_by_form(block, "Ann Lee", "her-own-password")
    expect block.is_visible("Ann Lee") and not block.is_visible("Staff")
  })
}

test "a new code replaces a forgotten password" with scenarios {
  play(() => {
    ann = cutter("Ann")
    code = head_butcher().send(Server.people.renew_code(id_of("Ann")))
    expect ann.send(Server.account.me()) fails e and e.kind is :signed_out
    anonymous().send(Server.account.use_code(code, "another-password"))
    expect anonymous().send(Server.account.sign_in("Ann", "a-password")) fails _
    anonymous().send(Server.account.sign_in("Ann", "another-password"))
  })
}

test "two people can't have the same name" with scenarios {
  play(() => {
    _ = cutter("Ann")
    expect head_butcher().send(Server.people.invite("ann")) fails e and e.kind is :invalid
  })
}

test "a name is taken even while its owner has only a code, which goes on working" with scenarios {
  play(() => {
    (ruth, _) = (head_butcher(), cutter("Ann"))
    anns_code = ruth.send(Server.people.renew_code(id_of("Ann")))
    cys_code = ruth.send(Server.people.invite("Cy"))
    for name in ["Ann", "ann", "cy"] {
      expect ruth.send(Server.people.invite(name)) fails e and e.code == "taken"
    }

    for (name, code) in [("Ann", anns_code), ("Cy", cys_code)] {
      anonymous().send(Server.account.use_code(code, "a-password"))
      expect signed_in(name).send(Server.account.me()).name == name
    }
  })
}

test "the head butcher promotes someone, demotes them, and disables them"
    with scenarios, test_tabs {
  play(() => {
    (ann, office) = (cutter("Ann"), head_butcher().open_tab("/staff"))
    office.click("Make Ann head butcher")
    office.click("Promote")
    expect ann.send(Server.people.list()).size == 2
    office.click("Make Ann cutter")
    expect ann.send(Server.people.list()) fails e and e.kind is :forbidden
    office.click("Disable Ann")
    expect ann.send(Server.people.list()) fails e and e.kind is :signed_out
  })
}

test "a head butcher can disable another, even the first, but not themselves" with scenarios {
  play(() => {
    (ann, ruth) = (cutter("Ann"), head_butcher())
    (ann_id, ruth_id) = (id_of("Ann"), id_of("Ruth"))
    ruth.send(Server.people.set_role(ann_id, :head_butcher))
    ann.send(Server.people.set_disabled(ruth_id, true))
    expect ruth.send(Server.people.list()) fails e and e.kind is :signed_out
    expect ann.send(Server.people.set_disabled(ann_id, true)) fails e and e.kind is :forbidden
  })
}

// ## Adding cutters at random

// Each row is one name, in the ways that it might be typed.
const spellings: List<List<Text>> = [
  ["Ann Lee", "ann lee", " ANN \u{a0}LEE"],
  ["Zoë", "ZOE\u{308}", "Zo\u{200b}ë"],
  ["Strauß", "STRAUSS", "strauss"],
  ["Cy", "cy", "C\u{ad}y"],
]

data Account { id: Text, name: Text, code: Text?, is_disabled: Bool = false }

// Checks that the account's code, if it has one, sets its password.
fn Account.try_code(edit self) {
  code = @code.take() else return
  anonymous().send(Server.account.use_code(code, "a-password"))
  expect signed_in(@name).send(Server.account.me()).name == @name
}

test "whoever is on the staff, adding a cutter changes nobody else's account or code"
    with scenarios {
  set_time_limit(3m)
  var dice = random.new(each(0..6))
  play(() => {
    ruth = head_butcher()
    var accounts = Map<Int, Account>()
    for _ in 0..40 {
      (who, step) = (dice.below(spellings.size), dice.below(6))
      before = ruth.send(Server.people.list())
      adding = Server.people.invite(spellings[who][dice.below(3)])
      if edit accounts.get(who) is some(account) {
        match step {
          0 => account.try_code()
          1 => if not account.is_disabled {
            account.code = ruth.send(Server.people.renew_code(account.id))
          }
          2 => {
            account.try_code()
            account.is_disabled = not account.is_disabled
            ruth.send(Server.people.set_disabled(account.id, account.is_disabled))
          }
          else => {
            expect ruth.send(adding) fails e and e.code == "taken"
            expect ruth.send(Server.people.list()) == before
          }
        }
      } else {
        code = ruth.send(adding)
        after = ruth.send(Server.people.list())
        added = after.filter(it => not before.has(it))
        expect added.size == 1 and after.size == before.size + 1
        accounts[who] = Account { id: added[0].id, name: added[0].name, code }
      }
    }

    for _, edit account in accounts { account.try_code() }
  })
}

test "of two head butchers who add one name at once, one gets a code that works"
    with scenarios, test_tabs {
  play(() => {
    (ruth, ann) = (head_butcher(), cutter("Ann"))
    ruth.send(Server.people.set_role(id_of("Ann"), :head_butcher))
    slow = ruth.open_tab("/staff")
    slow.type("Their name", "cy")
    slow.set_network(:late_request(1s))
    slow.click("Add cutter")
    code = ann.send(Server.people.invite("Cy"))
    scenarios.wait(5s)
    expect slow.count(css(".handover-code")) == 0
      and slow.has_text(css("form"), "already has an account")
    anonymous().send(Server.account.use_code(code, "a-password"))
    expect signed_in("Cy").send(Server.account.me()).name == "Cy"
  })
}
