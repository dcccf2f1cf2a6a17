// Scenes get their people from `head_butcher` and `cutter`.
import test_tabs { BrowserTab, open_tab }
import server/scenarios { TestClient, anonymous, as_user }
import ./main { play }
import ./people

pub fn head_butcher() -> TestClient { signed_in("Ruth") }

// Adds a cutter, and signs them in.
pub fn cutter(name: Str) -> TestClient {
  code = head_butcher().send(Server.people.invite(name))
  anonymous().send(Server.account.use_code(code, "a-password"))
  signed_in(name)
}

pub fn signed_in(name: Str) -> TestClient {
  as_user(name).with_login(anonymous().post_call(Server.account.sign_in(name, "a-password")))
}

pub fn sign_in_by_form(tab: BrowserTab, name: Str, password: Str) {
  tab.type("Name", name)
  tab.type("Password", password)
  tab.click("Sign in")
}

test "signing in takes the right password, which its owner can change" with scenarios, test_tabs {
  play(() => {
    (_, tab) = (cutter("Ann Lee"), open_tab("/"))
    sign_in_by_form(tab, "Ann Lee", "a-wrong-one")
    expect tab.is_visible("Those details don't match an account.")
    sign_in_by_form(tab, "ann lee ", "a-password")
    tab.visit("/account")
    tab.type("Current password", "a-password")
    tab.type("New password", "another-password")
    tab.click("Change password")
    expect tab.is_visible("Your password has been changed.")
    tab.click("Sign out")
    expect tab.is_visible("Sign in")
  })
}

test "a code works once, and a guessed one never" with scenarios {
  play(() => {
    code = head_butcher().send(Server.people.invite("Ann"))
    expect anonymous().send(Server.account.use_code("k7qm-2x9d-ht4b-c8wn", "a-password")) fails _
    anonymous().send(Server.account.use_code(code, "a-password"))
    expect anonymous().send(Server.account.use_code(code, "another-password")) fails _
  })
}
