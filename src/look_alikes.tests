// Whatever people pick out by its name must not have a twin that reads the same on a screen.
import calls { Edit }
import random
import extra/data_table { Query }
import server/scenarios { TestClient }
import ./account { cutter, head_butcher, signed_in }
import ./lots
import ./main { play }
import ./shop { lot_of, open_shop, regrind, run_of }
import ./state { GrinderDetails, Name }
import ./stock { LotDetails, RecipeDetails, Species }
import ./grinders
import ./logbook
import ./recipes
import ./seasonings
import ./people
import ./tracing

type Named = supplier | lot_code | grinder | seasoning | recipe | person

fn add(ruth: TestClient, kind: Named, name: Name) {
  match kind {
    :supplier =>
      _ = ruth.send(Server.lots.book_in(LotDetails { ..lot_of("P1", :pork), supplier: name }))
    :lot_code => _ = ruth.send(Server.lots.book_in(lot_of(name, :pork)))
    :grinder => _ = ruth.send(Server.grinders.add(GrinderDetails { name, model: :bench }))
    :seasoning => _ = ruth.send(Server.seasonings.add(name, []))
    :recipe => ruth.send(Server.recipes.add(RecipeDetails { name, seasoning_ids: [] }))
    :person => _ = cutter(name)
  }
}

test "names that read the same are the same, and others aren't" with scenarios {
  play(() => {
    (ruth, kind) = (head_butcher(), each(Named.all))
    add(ruth, kind, "Zoë Hill")
    for first in ["Zoë", " ZOË", "Zoe\u{308}", "Zo\u{ad}ë"] {
      for gap in [" ", "  ", "\t", "\u{a0}", " \u{200b}"] {
        expect add(ruth, kind, "{first}{gap}Hill{gap}") fails e
          and (e.message.contains("already") or e.message.contains("has that name"))
      }
    }

    for other in ["Zoe Hill", "ZoëHill", "Zoë Hill 2"] { expect add(ruth, kind, other) succeeds }
  })
}

test "a grinder or a recipe may be renamed to its own name, and not to another's" with scenarios {
  play(() => {
    shop = open_shop()
    small = GrinderDetails { name: "Small", model: :bench }
    to_big = Edit.of(small, GrinderDetails { ..small, name: "big" })
    expect shop.ruth.send(Server.grinders.update(shop.small, to_big)) fails e
      and e.message == "Another grinder has that name."
    louder = Edit.of(small, GrinderDetails { ..small, name: "SMALL" })
    expect shop.ruth.send(Server.grinders.update(shop.small, louder)).name == "SMALL"

    for name in ["Banger", "Plain mince"] { add(shop.ruth, :recipe, name) }
    expect rename_banger(shop.ruth, "plain mince") fails e
      and e.message == "Another recipe has that name."
    expect rename_banger(shop.ruth, "BANGER") == "BANGER"
  })
}

fn rename_banger(ruth: TestClient, name: Name) -> Text {
  banger = ruth.send(Server.recipes.list())[0]
  change = Edit.of(banger.details, RecipeDetails { ..banger.details, name })
  ruth.send(Server.recipes.update(banger.id, change)).name
}

test "in a person's name, a dash isn't a hyphen" with scenarios {
  play(() => {
    for name in ["Mary-Ann", "Mary\u{2011}Ann"] {
      expect cutter(name).send(Server.account.me()).name == name
    }
  })
}

test "someone signs in with their name as it reads, however it was typed for them" with scenarios {
  play(() => {
    code = head_butcher().send(Server.people.invite("Ann  Lee"))
    scenarios.anonymous().send(Server.account.use_code(code, "a-password"))
    expect signed_in("Ann Lee").send(Server.account.me()).name == "Ann Lee"
  })
}

// ## Hyphens in lots

test "a look-alike hyphen doesn't book a lot in twice, or hide it from a trace" with scenarios {
  play(() => {
    shop = open_shop()
    first = shop.ann.send(Server.lots.book_in(lot_of("HB-0412", :beef)))
    for code in ["HB\u{2011}0412", "HB\u{2013}0412", "HB\u{2212}0412"] {
      expect shop.ann.send(Server.lots.book_in(lot_of(code, :beef))) fails e
        and e.message == "That lot has already been booked in."
    }

    for code in ["HB 0412", "HB0412"] {
      _ = shop.ann.send(Server.lots.book_in(lot_of(code, :beef)))
    }

    oak = LotDetails { ..lot_of("HB\u{2011}0412", :beef), supplier: "Oak Farm" }
    other = shop.ann.send(Server.lots.book_in(oak))
    expect shop.ruth.send(Server.tracing.of_lot(first)).namesakes.map(it => it.id) == [other]
  })
}

// The plain hyphen, U+2010 to U+2015, and the minus sign.
const hyphens: List<Text> = [
  "-",
  "\u{2010}",
  "\u{2011}",
  "\u{2012}",
  "\u{2013}",
  "\u{2014}",
  "\u{2015}",
  "\u{2212}",
]

// What may stand between the parts of a code or a supplier. Only the hyphens read alike.
const joints: List<Text> = hyphens + [" ", "", "--", "_", "\u{2016}", "\u{2213}"]

fn read_alike(a: Str, b: Str) -> Bool { a == b or (hyphens.has(a) and hyphens.has(b)) }

data Label { in_code: Text, in_supplier: Text, species: Species }

fn Label.is_twin_of(self, other: Label) -> Bool {
  read_alike(@in_code, other.in_code)
    and read_alike(@in_supplier, other.in_supplier)
    and @species == other.species
}

fn Label.details(self) -> LotDetails {
  LotDetails {
    supplier: "Hill{@in_supplier}Farm",
    code: "HB{@in_code}04{@in_code}12",
    species: @species,
    cut: "trim",
  }
}

test "however lots are hyphenated, those that read alike are refused, named and found"
    with scenarios {
  play(() => {
    ruth = head_butcher()
    var booked = Map<Text, Label>(), dice = random.new(1)
    for _ in 0..200 {
      label = Label {
        in_code: joints[dice.below(joints.size)],
        in_supplier: joints[dice.below(joints.size)],
        species: Species.all[dice.below(2)],
      }

      booking = Server.lots.book_in(label.details())
      if booked.any((_, it) => it.is_twin_of(label)) {
        expect ruth.send(booking) fails e and e.field == "code"
      } else {
        booked[ruth.send(booking)] = label
      }
    }

    for id, label in booked {
      alike = booked.keys().filter(it => read_alike(booked[it].in_code, label.in_code))
      namesakes = ruth.send(Server.tracing.of_lot(id)).namesakes
      expect Set.of(namesakes.map(it => it.id)) == Set.of(alike.filter(it => it != id))

      found = ruth.send(Server.lots.list(Query { search: label.details().code, page_size: 200 }))
      expect alike.all(other => found.rows.any(it => it.id == other))
    }
  })
}

test "the log's search finds a lot by any hyphen, even through a tub" with scenarios {
  play(() => {
    shop = open_shop()
    for at, hyphen in hyphens {
      lot = shop.ann.send(Server.lots.book_in(lot_of("HB{hyphen}{at}", :beef)))
      shop.grind(shop.big, run_of("Mince", lot, 5))
      shop.grind(shop.big, regrind(2 * at + 1, 5))
    }

    for hyphen in hyphens {
      expect shop.ann.send(Server.logbook.list(Query { search: "HB{hyphen}" })).total
        == 2 * hyphens.size
    }
  })
}
