// The saved form of an entry in the log. Entries are numbered from 1, across the whole shop, and a
// run's number is its batch number.
import server/store
import ./state { Name }

pub type Kg = Decimal(2)
pub type Weight = Kg where 0.01 <= it <= 500, "Enter a weight from 0.01 to 500 kg."
pub type Note = Text where it.char_count() <= 300, "Keep the note to 300 characters."

pub data Meat { lot_id: Text, weight: Weight }
pub data Run { product: Name, meats: List<Meat>, seasoning_ids: List<Text> }

pub const max_meats = 12

pub fn Run.weight(self) -> Kg { @meats.sum(meat => Kg(meat.weight)) }

pub type Work = run(Run) | clean_down

pub data Signature { user_id: Text, at: Moment }

pub data Entry {
  grinder_id: Text,
  place: Int,  // Entries happened in this order, whatever the server's clock said.
  work: Work,
  note: Note,
  signed: Signature,
}

pub data EntryIndexes { grinder: store.Index<(Text, Int)>, lot: store.Index<Text> }

pub EntryIndexes is store.Indexes<Int, Entry> {
  fn add_keys(edit self, _number: Int, entry: Entry) {
    @grinder.add((entry.grinder_id, entry.place))
    if entry.work is :run(run) {
      for meat in run.meats { @lot.add(meat.lot_id) }
    }
  }
}
