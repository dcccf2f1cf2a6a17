// Whatever people pick out by its name must not have a twin that reads the same on a screen.
import server/scenarios { TestClient }
import ./account { cutter, head_butcher, signed_in }
import ./lots { lot_of }
import ./main { play }
import ./shop { open_shop }
import ./state { GrinderDetails, Name }
import ./stock { LotDetails, RecipeDetails }
import ./grinders
import ./recipes
import ./seasonings
import ./people
import ./tracing

type Named = supplier | lot_code | grinder | seasoning | recipe | person

fn add(ruth: TestClient, kind: Named, name: Name) {
  match kind {
    :supplier =>
      _ = ruth.send(Server.lots.book_in(LotDetails { ..lot_of("P1", :pork), supplier: name }))
    :lot_code => _ = ruth.send(Server.lots.book_in(lot_of(name, :pork)))
    :grinder => _ = ruth.send(Server.grinders.add(GrinderDetails { name, model: :bench }))
    :seasoning => _ = ruth.send(Server.seasonings.add(name, []))
    :recipe => ruth.send(Server.recipes.add(RecipeDetails { name, seasoning_ids: [] }))
    :person => _ = cutter(name)
  }
}

test "names that read the same are the same, and others aren't" with scenarios {
  play(() => {
    (ruth, kind) = (head_butcher(), each(Named.all))
    add(ruth, kind, "Zoë Hill")
    for first in ["Zoë", " ZOË", "Zoe\u{308}", "Zo\u{ad}ë"] {
      for gap in [" ", "  ", "\t", "\u{a0}", " \u{200b}"] {
        expect add(ruth, kind, "{first}{gap}Hill{gap}") fails e
          and (e.message.contains("already") or e.message.contains("has that name"))
      }
    }

    for other in ["Zoe Hill", "ZoëHill", "Zoë Hill 2"] { expect add(ruth, kind, other) succeeds }
  })
}

test "someone signs in with their name as it reads, however it was typed for them" with scenarios {
  play(() => {
    code = head_butcher().send(Server.people.invite("Ann  Lee"))
    scenarios.anonymous().send(Server.account.use_code(code, "a-password"))
    expect signed_in("Ann Lee").send(Server.account.me()).name == "Ann Lee"
  })
}

// ## Hyphens in lots

test "a look-alike hyphen doesn't book a lot in twice, or hide it from a trace" with scenarios {
  play(() => {
    shop = open_shop()
    first = shop.ann.send(Server.lots.book_in(lot_of("HB-0412", :beef)))
    for code in ["HB\u{2011}0412", "HB\u{2013}0412", "HB\u{2212}0412"] {
      expect shop.ann.send(Server.lots.book_in(lot_of(code, :beef))) fails e
        and e.message == "That lot has already been booked in."
    }

    for code in ["HB 0412", "HB0412"] {
      _ = shop.ann.send(Server.lots.book_in(lot_of(code, :beef)))
    }

    oak = LotDetails { ..lot_of("HB\u{2011}0412", :beef), supplier: "Oak Farm" }
    other = shop.ann.send(Server.lots.book_in(oak))
    expect shop.ruth.send(Server.tracing.of_lot(first)).namesakes.map(it => it.id) == [other]
  })
}
