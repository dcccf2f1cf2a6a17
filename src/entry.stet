// The saved form of an entry in the log. Entries are numbered from 1, across the whole shop, and a
// run's number is its batch number.
import server/store
import ../share/run_limits { max_kilos }
import ./carryover { Residue }
import ./state { Name }

pub type Kg = Decimal(2)
pub type Weight = Kg where 0.01 <= it <= max_kilos, "Enter a weight from 0.01 to 500 kg."
pub type Note = Text where it.char_count() <= 300, "Keep the note to 300 characters."

pub type Reason = Text
  where not it.is_blank() and it.char_count() <= 300, "Say why, in up to 300 characters."

pub data Meat { lot_id: Text, weight: Weight }

// Some of an earlier batch. The number on its tub is that batch's `place`.
pub data Scoop { tub_number: Int, weight: Weight }

pub data Run { product: Name, meats: List<Meat>, seasoning_ids: List<Text>, tubs: List<Scoop> = [] }

pub fn Run.weight(self) -> Kg {
  @meats.sum(meat => Kg(meat.weight)) + @tubs.sum(scoop => Kg(scoop.weight))
}

pub spec fn Run.names_tub(self, tub_number: Int) -> Bool {
  any scoop in @tubs { scoop.tub_number == tub_number }
}

pub spec fn Run.names(self, lot_id: Text) -> Bool {
  any meat in @meats { meat.lot_id == lot_id }
}

// What can be traced, by its id. A seasoning isn't a Residue, since panels list only its allergens.
pub type Ingredient = lot(Text) | seasoning(Text)

pub type Work = run(Run) | clean_down

pub data Signature { user_id: Text, at: Moment }
pub data Void { signed: Signature, reason: Reason }
pub data Correction { number: Int, reason: Reason }

pub data Entry {
  grinder_id: Text,
  place: Int,  // Entries happened in this order, whatever the server's clock said.
  work: Work,
  note: Note,
  signed: Signature,
  void: Void? = none,
  corrects: Correction? = none,  // A correction has the same place as the run that it replaces.
}

pub spec fn Entry.names(self, lot_id: Text) -> Bool { @work is :run(run) and run.names(lot_id) }

pub spec fn Entry.names_tub(self, tub_number: Int) -> Bool {
  @work is :run(run) and run.names_tub(tub_number)
}

pub spec fn Entry.takes_only_earlier(self) -> Bool {
  every tub_number: Int {
    if @names_tub(tub_number) { tub_number < @place }
  }
}

pub fn Entry.scoops(self) -> List<Scoop> {
  if @work is :run(run) { run.tubs } else { [] }
}

pub data EntryIndexes {
  grinder: store.Index<(Text, Int)>,
  lot: store.Index<Text>,
  place: store.Index<Int>,
  standing: store.Index<Int>,
  tub: store.Index<Int>,
}

pub EntryIndexes is store.Indexes<Int, Entry> {
  fn add_keys(edit self, _number: Int, entry: Entry) {
    @grinder.add((entry.grinder_id, entry.place))
    @place.add(entry.place)

    // A run and its correction never both count.
    if entry.void is none { @standing.add_unique(entry.place) }
    if entry.work is :run(run) {
      add_lots(edit @lot, run)
      add_tubs(edit @tub, run)
    }
  }
}

// If this loop were in add_keys, proofs would know nothing of a walk by any of the indexes.
fn add_lots(edit index: store.Index<Text>, run: Run) {
  claim every id: Text { index.has(id) == ((old index).has(id) or run.names(id)) }

  for meat in run.meats { index.add(meat.lot_id) }
}

fn add_tubs(edit index: store.Index<Int>, run: Run) {
  claim every number: Int {
    index.has(number) == ((old index).has(number) or run.names_tub(number))
  }

  for scoop in run.tubs { index.add(scoop.tub_number) }
}

// A difference in one batch. `gained` and `lost` are about what it picks up.
pub data Change {
  batch: Int,
  gained: List<Residue>,
  lost: List<Residue>,
  now_made_with: List<Residue> = [],
  no_longer_made_with: List<Residue> = [],
}

// A record of a change, so that the shop knows what to relabel. `cause` is the number of the voided
// entry, or of the correction.
pub data Retrace { cause: Int, at: Moment, change: Change }

pub data RetraceIndexes { entry: store.Index<Int> }

pub RetraceIndexes is store.Indexes<Text, Retrace> {
  fn add_keys(edit self, _id: Text, retrace: Retrace) {
    @entry.add(retrace.cause)
    @entry.add(retrace.change.batch)
  }
}
