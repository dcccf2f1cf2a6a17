// The tubs that a form offers, and what it shows of one that's picked. A correction's form gives
// the number of the run that it's `correcting`.
import calls { Seen }
import json { Json }
import ../share/run_limits { max_rows }
import ./carryover { Residue }
import ./contents { Contents }
import ./entry { Kg, Scoop }
import ./fingerprint
import ./history { Mix }
import ./logbook
import ./meaning
import ./soundness { is_sound }
import ./state { State }
import ./stock { Allergen, Species }
import ./tubs

pub data Offer { key tub_number: Int, product: Text, left: Kg }

// What's in a tub. A form sends back the fingerprint, and is refused if that has changed.
pub data Filling { tub_number: Int, made_with: Contents, picked_up: Contents, fingerprint: Text }

// It lists just what the batch in that tub is made with, and just what it picked up.
pub spec fn Filling.is_right(self, db: State) -> Bool {
  @fingerprint == fingerprint_of(@tub_number, @made_with, @picked_up) and any number: Int {
    db.entries.row(number) is some(batch)
      and meaning.is_batch(batch)
      and batch.place == @tub_number
      and every residue: Residue {
        @made_with.lists(residue) == meaning.is_made_with(db, batch, residue)
          and @picked_up.lists(residue) == meaning.picks_up(db, batch, residue)
      }
  }
}

// Neither the order of a tub's lots nor a flag on one is a change to what's in it.
data Label {
  tub_number: Int,
  species: List<Species>,
  lot_ids: List<Text>,
  allergens: List<Allergen>,
}

Label is Json

fn fingerprint_of(tub_number: Int, made_with: Contents, picked_up: Contents) -> Text {
  fingerprint.of([made_with, picked_up].map(it => Label {
    tub_number,
    species: it.species,
    lot_ids: it.lots.map(lot => lot.id).sorted(),
    allergens: it.allergens,
  }))
}

pub fn filling_of(db: State, tub_number: Int) -> Filling? {
  claim if is_sound(db) and result is some(it) { it.tub_number == tub_number and it.is_right(db) }

  batch = db.entries.get(try tubs.batch_in(db, tub_number)) else panic("it was just found")
  mix = Mix(db, batch)
  made_with = contents.describe(db, mix.made_with)
  picked_up = contents.describe(db, mix.picked_up)
  Filling {
    tub_number,
    made_with,
    picked_up,
    fingerprint: fingerprint_of(tub_number, made_with, picked_up),
  }
}

pub fn fingerprints_for(db: State, scoops: [Scoop]) -> List<Text> {
  claim if is_sound(db) { were_shown(db, scoops, result) }

  fillings = scoops.map(it => filling_of(db, it.tub_number) else panic("its tub was checked"))
  prove every at in 0..scoops.size {
    if is_sound(db) {
      fillings[at].tub_number == scoops[at].tub_number and fillings[at].is_right(db)
    }
  }

  fillings.map(it => it.fingerprint)
}

// Each fingerprint is that of a true list of what's now in its tub.
pub spec fn were_shown(db: State, scoops: [Scoop], tubs_seen: [Text]) -> Bool {
  tubs_seen.size == scoops.size and every at in 0..scoops.size {
    any shown: Filling {
      shown.tub_number == scoops[at].tub_number
        and shown.fingerprint == tubs_seen[at]
        and shown.is_right(db)
    }
  }
}

pub fn check_unchanged(db: State, scoops: [Scoop], tubs_seen: Seen<List<Text>>) {
  claim succeeds == (tubs_seen.value == fingerprints_for(db, scoops))
  claim if succeeds and is_sound(db) { were_shown(db, scoops, tubs_seen.value) }

  tubs_seen.check_unchanged(
    fingerprints_for(db, scoops),
    "What's in a tub had changed, so this wasn't saved. Look it over, and save again.",
  )
}

fn place_for(db: State, correcting: Int?) -> Int {
  if correcting is some(number) { logbook.find(db, number).place } else { db.next_number() }
}

fn offer_of(db: State, tub_number: Int, place: Int) -> Offer? {
  :run(run) = try db.entries.get(try tubs.batch_in(db, tub_number))?.work else return none
  Offer { tub_number, product: run.product, left: tubs.left_for(db, tub_number, place) }
}

const most_offers = 20

// Gives the newest tubs that have meat left, with the newest first.
export query choices(db: State, correcting: Int?) -> List<Offer> {
  claim if succeeds and correcting is none {
    every it in result { not meaning.is_sold(db, it.tub_number) }
  }

  place = place_for(db, correcting)
  var offers = List<Offer>()
  for tub_number in reverse 1..place {
    if tubs.is_sold_for(db, tub_number, place) { continue }
    if offer_of(db, tub_number, place) is some(offer) and offer.left > 0 { offers.push(offer) }
    if offers.size == most_offers { break }
  }

  offers
}

pub data Tub { offer: Offer, filling: Filling }
pub type Answer = found(Tub) | refused(Text)
pub data Lookup { number: Int, answer: Answer }

spec fn is_found(db: State, number: Int, tub: Tub) -> Bool {
  tub.filling.tub_number == (db.entries.row(number)?.place else number) and tub.filling.is_right(db)
}

// Looks up the numbers that were entered in a form's rows.
export query look_up(db: State, numbers: List<Int>, correcting: Int?) -> List<Lookup> {
  claim if succeeds and is_sound(db) {
    every it in result {
      if it.answer is :found(tub) { is_found(db, it.number, tub) }
    }
  }

  if numbers.size > max_rows { fail calls.invalid("A run takes {max_rows} tubs at most.") }
  place = place_for(db, correcting)
  numbers.map(number => Lookup { number, answer: answer_for(db, number, place) })
}

fn answer_for(db: State, number: Int, place: Int) -> Answer {
  claim if is_sound(db) and result is :found(tub) { is_found(db, number, tub) }

  tub_number = tubs.tub_number_of(db, number)
  if tubs.refusal_of(db, tub_number, place) is some(why) { return :refused(why) }
  :found(Tub {
    offer: offer_of(db, tub_number, place) else panic("it wasn't refused"),
    filling: filling_of(db, tub_number) else panic("it wasn't refused"),
  })
}

// Gives what's now in each standing tub of a logged run, for its correction to start from.
export query in_run(db: State, number: Int) -> List<Filling> {
  logbook.find(db, number).scoops().filter_map(it => filling_of(db, it.tub_number))
}
