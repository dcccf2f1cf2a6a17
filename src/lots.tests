import test_tabs { css }
import server/scenarios
import ./account { cutter }
import ./forms { book_in_by_form }
import ./main { play }
import ./shop { lot_of }

test "a cutter books a lot in, mends its code, and marks it used up" with scenarios, test_tabs {
  play(() => {
    tab = cutter("Ann").open_tab("/lots")
    expect tab.is_visible("No lots have been booked in yet.")
    tab.click("Book in a lot")
    book_in_by_form(tab, "P7", :pork)
    tab.click("Edit P7")
    tab.type("Lot code", "P1")
    tab.click("Save")
    tab.click("Mark P1 used up")
    expect tab.texts(css("tbody td"))[..4] == ["P1", "Hill Farm", "Pork, trim", "Used up"]
  })
}

test "a lot isn't booked in twice, but another supplier may use its code" with scenarios {
  play(() => {
    (ann, pork) = (cutter("Ann"), lot_of("P1", :pork))
    _ = ann.send(Server.lots.book_in(pork))
    expect ann.send(Server.lots.book_in(lot_of(" p1", :pork))) fails e
      and e.message == "That lot has already been booked in."

    other = LotDetails { ..pork, supplier: "Dale Farm" }
    id = ann.send(Server.lots.book_in(other))
    expect ann.send(Server.lots.update(id, Edit.of(other, pork))) fails e and e.field == "code"
  })
}

test "a stray space doesn't book a lot in twice" with scenarios {
  play(() => {
    (ann, pork) = (cutter("Ann"), lot_of("P1", :pork))
    _ = ann.send(Server.lots.book_in(pork))
    expect ann.send(Server.lots.book_in(LotDetails { ..pork, supplier: "Hill  Farm" })) fails e
      and e.message == "That lot has already been booked in."
  })
}

test "lots are listed newest first, and can be searched" with scenarios, test_tabs {
  play(() => {
    ann = cutter("Ann")
    for lot in [lot_of("P1", :pork), lot_of("B1", :beef), lot_of("P2", :pork)] {
      _ = ann.send(Server.lots.book_in(lot))
    }

    expect ann.open_tab("/lots").texts(css("tbody .code")) == ["P2", "B1", "P1"]
    expect ann.open_tab("/lots?search=hill+pork").texts(css("tbody .code")) == ["P2", "P1"]
  })
}

test "a run's form offers every lot but those that are old and used up" with scenarios {
  play(() => {
    ann = cutter("Ann")
    for number in 1..=22 {
      id = ann.send(Server.lots.book_in(lot_of("B{number}", :beef)))
      if number > 1 { ann.send(Server.lots.set_used_up(id, true)) }
    }

    codes = ann.send(Server.lots.choices(:recent)).map(lot => lot.details.code)
    expect codes.size == 21 and not codes.has("B2")
    expect ann.send(Server.lots.choices(:every_lot)).size == 22
  })
}
