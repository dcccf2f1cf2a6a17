// Whatever people pick out by its name must not have a twin that reads the same on a screen.
import server/scenarios { TestClient }
import ./account { cutter, head_butcher, signed_in }
import ./lots { lot_of }
import ./main { play }
import ./state { GrinderDetails, Name }
import ./stock { LotDetails, RecipeDetails }
import ./grinders
import ./recipes
import ./seasonings
import ./people

type Named = supplier | lot_code | grinder | seasoning | recipe | person

fn add(ruth: TestClient, kind: Named, name: Name) {
  match kind {
    :supplier =>
      _ = ruth.send(Server.lots.book_in(LotDetails { ..lot_of("P1", :pork), supplier: name }))
    :lot_code => _ = ruth.send(Server.lots.book_in(lot_of(name, :pork)))
    :grinder => _ = ruth.send(Server.grinders.add(GrinderDetails { name, model: :bench }))
    :seasoning => _ = ruth.send(Server.seasonings.add(name, []))
    :recipe => ruth.send(Server.recipes.add(RecipeDetails { name, seasoning_ids: [] }))
    :person => _ = cutter(name)
  }
}

test "names that read the same are the same, and others aren't" with scenarios {
  play(() => {
    (ruth, kind) = (head_butcher(), each(Named.all))
    add(ruth, kind, "Zoë Hill")
    for first in ["Zoë", " ZOË", "Zoe\u{308}", "Zo\u{ad}ë"] {
      for gap in [" ", "  ", "\t", "\u{a0}", " \u{200b}"] {
        expect add(ruth, kind, "{first}{gap}Hill{gap}") fails e
          and (e.message.contains("already") or e.message.contains("has that name"))
      }
    }

    for other in ["Zoe Hill", "ZoëHill", "Zoë Hill 2"] { expect add(ruth, kind, other) succeeds }
  })
}

test "someone signs in with their name as it reads, however it was typed for them" with scenarios {
  play(() => {
    code = head_butcher().send(Server.people.invite("Ann  Lee"))
    scenarios.anonymous().send(Server.account.use_code(code, "a-password"))
    expect signed_in("Ann Lee").send(Server.account.me()).name == "Ann Lee"
  })
}
