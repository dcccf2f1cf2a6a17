// Loads the made-up shop, for trying the app out. Its rows go by their names in sample_data.stet.
import calls { Seen }
import server/backend { After, Password, Tx, User }
import server/members { PasswordHash }
import ./access
import ./entry { Entry, Meat, Run, Scoop, Signature, Work }
import ./meaning { are_tubs_covered }
import ./sample_data { Cutter, Delivery, Job, Machine, Product, Spice }
import ./soundness { is_sound }
import ./state { database, Grinder, GrinderDetails, State }
import ./stock { Lot, LotDetails, Recipe, RecipeDetails, Seasoning }
import ./tubs
import ./voiding
import ./weights

export query can_load(db: State) -> Bool { db.is_empty_shop() }

// The head butcher chooses the sample cutters' password, so that no server has a well-known one.
// Hashing it can't be done in a transaction, so Loading's `save` is the transaction.
export mutation load(user: User, password: Password) -> After<Loading, ()> {
  access.permit(user.role, :load_sample)
  After(Loading { password: backend.hash_password(password, database) })
}

data Loading { password: PasswordHash }

Loading is backend.Change {
  fn save(self, _user: User, edit db: State, edit tx: Tx) {
    access.permit(tx.role, :load_sample)
    if not db.is_empty_shop() {
      fail calls.invalid("The sample only goes into an empty shop.")
    }

    var cutter_ids = List<Text>()
    for cutter in Cutter.all {
      member = members.add_account(edit tx, cutter.full_name, @password, database)
      db.names.insert(member.id, cutter.full_name)
      cutter_ids.push(member.id)
    }

    fit_out(edit db)
    write_log(edit db, cutter_ids, tx.now)
    skimped = sample_data.skimped_clean_down
    seen = Seen.of(voiding.preview_of(db, skimped).fingerprint)
    voiding.void(edit db, edit tx, skimped, seen, "Only rinsed. The worm was never taken out.")
  }
}

spec fn has_machines(db: State) -> Bool {
  every machine: Machine { db.grinders.row(machine.name) is not none }
}

fn fit_out(edit db: State) {
  claim has_machines(db)

  for it in Machine.all {
    db.grinders.insert(it.name, Grinder {
      details: GrinderDetails { name: it.title, model: it.model },
    })
  }

  for it in Delivery.all {
    details = LotDetails { supplier: it.supplier, code: it.code, species: it.species, cut: it.cut }
    db.lots.insert(lot_id(it), Lot {
      details,
      is_used_up: it is :old_chuck,
      is_queried: it is :shoulder,
    })
  }

  for it in Spice.all {
    db.seasonings.insert(it.name, Seasoning { name: it.title, allergens: it.allergens })
  }

  for it in Product.all {
    db.recipes.insert(it.name, Recipe { details: recipe_for(it) })
  }
}

// Lots are listed in the order of their ids, and these sort before any that the server makes.
fn lot_id(delivery: Delivery) -> Text { "00{Int(delivery)}" }

fn recipe_for(product: Product) -> RecipeDetails {
  RecipeDetails { name: product.title, seasoning_ids: product.spices.map(it => Text(it.name)) }
}

fn write_log(edit db: State, cutter_ids: [Text], now: Moment) {
  spec is_ready = is_sound(old db) and has_machines(old db)
  claim identical(db, State { ..old db, entries: db.entries })
  claim only_adds_plain_entries(old db, db)
  claim if is_ready { is_sound(db) }
  claim if is_ready and are_tubs_covered(old db) { are_tubs_covered(db) }

  for event in sample_data.events {
    invariant only_adds_plain_entries(old db, db)
    invariant if is_ready { is_sound(db) }
    invariant if is_ready and are_tubs_covered(old db) { are_tubs_covered(db) }

    (number, work) = (db.next_number(), work_for(event.job))
    if work is :run(run) { tubs.check_scoops(db, run.tubs, number) }
    spec before = db
    db.entries.insert(number, Entry {
      grinder_id: event.machine.name,
      place: number,
      work,
      note: "Sample entry",
      signed: Signature { user_id: cutter_ids[Int(event.cutter)], at: now - event.ago },
    })

    proof if is_ready and are_tubs_covered(old db) {
      weights.a_checked_save_keeps_tubs_covered(before, db, 0)
    }
  }
}

// What the proofs of `State.rules` need to know about write_log's loop.
spec fn only_adds_plain_entries(before: State, after: State) -> Bool {
  after.entries.size() >= before.entries.size() and every number: Int {
    if before.entries.row(number) is none and after.entries.row(number) is some(added) {
      number > before.entries.size()
        and added.place == number
        and added.void is none
        and added.corrects is none
    } else {
      identical(after.entries.row(number), before.entries.row(number))
    }
  }
}

fn work_for(job: Job) -> Work {
  match job {
    :grind(product, portions) => :run(Run {
      ..run_for(product),
      meats: portions.map(((delivery, weight)) => Meat { lot_id: lot_id(delivery), weight }),
    })
    :regrind(product, tub_number, weight) =>
      :run(Run { ..run_for(product), tubs: [Scoop { tub_number, weight }] })
    :clean => :clean_down
  }
}

fn run_for(product: Product) -> Run {
  recipe = recipe_for(product)
  Run { product: recipe.name, meats: [], seasoning_ids: recipe.seasoning_ids }
}
