import test_tabs { css }
import server/scenarios
import ./account { cutter, head_butcher, signed_in }
import ./main { play }
import ./shop { open_shop }

test "the head butcher loads the sample, and its cutters can sign in" with scenarios, test_tabs {
  play(() => {
    tab = head_butcher().open_tab("/")
    tab.type("A password for the sample cutters", "a-password")
    tab.click("Load the sample shop")
    expect tab.texts(css(".stamp")) == ["Carrying over", "Carrying over", "Clean"]

    tab.visit("/lots")
    tab.click("Trace OP-2291")
    expect tab.texts(css(".kilos")) == ["81.20 kg", "25.10 kg", "106.30 kg"]
    expect tab.texts(css("tr:has(a[href='/log/19']) .brought-by")) == ["From tub No. 14"]
    expect tab.is_visible("Still in Big Bertha and Counter 22")

    voided = signed_in("Marta Kowal").open_tab("/log/11")
    expect voided.texts(css(".gained .tag")) == ["Sesame", "Tree nuts", "Lamb", "HB-0398", "FF-118"]
  })
}

test "a cutter can't load the sample, and nobody can once a shop is set up"
    with scenarios, test_tabs {
  play(() => {
    (cy, loading) = (cutter("Cy"), Server.sample.load("a-password"))
    expect not cy.open_tab("/").is_visible("Load the sample shop")
    expect scenarios.anonymous().send(loading) fails e and e.kind is :signed_out
    expect cy.send(loading) fails e and e.kind is :forbidden
    expect open_shop().ruth.send(loading) fails e
      and e.message == "The sample only goes into an empty shop."
  })
}

test "each screen is reached by its links, and every link has an address"
    with scenarios, test_tabs {
  play(() => {
    head_butcher().send(Server.sample.load("a-password"))
    tab = head_butcher().open_tab("/")
    for (link, heading) in [
      ("Log a run on Granddad", "Log a run on Granddad"),
      ("Carryover", "Since the last clean-down"),
      ("Log a clean-down of Big Bertha", "Clean down Big Bertha"),
      ("No. 18", "Meatballs"),
      ("Correct", "Correct No. 18"),
      ("Log", "The log"),
      ("Lots & trace", "Supplier lots"),
      ("Trace OP-2291", "Lot OP-2291"),
      ("Recipes", "Recipes"),
      ("Machines", "Machines"),
      ("Staff", "Staff"),
      ("Grinder Log", "Since the last clean-down"),
      ("Ruth", "Your account"),
    ] {
      tab.click(link)
      expect tab.texts(css("h1")) == [heading]
      expect tab.texts(css("a")) == tab.texts(css("a[href]"))
    }
  })
}
