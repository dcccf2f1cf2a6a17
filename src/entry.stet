// The saved form of an entry in the log. Entries are numbered from 1, across the whole shop, and a
// run's number is its batch number.
import server/store
import ./carryover { Residue }
import ./state { Name }

pub type Kg = Decimal(2)
pub type Weight = Kg where 0.01 <= it <= 500, "Enter a weight from 0.01 to 500 kg."
pub type Note = Text where it.char_count() <= 300, "Keep the note to 300 characters."

pub type Reason = Text
  where not it.is_blank() and it.char_count() <= 300, "Say why, in up to 300 characters."

pub data Meat { lot_id: Text, weight: Weight }
pub data Run { product: Name, meats: List<Meat>, seasoning_ids: List<Text> }

pub const max_meats = 12

pub fn Run.weight(self) -> Kg { @meats.sum(meat => Kg(meat.weight)) }

pub type Work = run(Run) | clean_down

pub data Signature { user_id: Text, at: Moment }
pub data Void { signed: Signature, reason: Reason }

pub data Entry {
  grinder_id: Text,
  place: Int,  // Entries happened in this order, whatever the server's clock said.
  work: Work,
  note: Note,
  signed: Signature,
  void: Void? = none,
}

pub data EntryIndexes { grinder: store.Index<(Text, Int)>, lot: store.Index<Text> }

pub EntryIndexes is store.Indexes<Int, Entry> {
  fn add_keys(edit self, _number: Int, entry: Entry) {
    @grinder.add((entry.grinder_id, entry.place))
    if entry.work is :run(run) {
      for meat in run.meats { @lot.add(meat.lot_id) }
    }
  }
}

// A difference in what one batch picks up.
pub data Change { batch: Int, gained: List<Residue>, lost: List<Residue> }

// A record that voiding the entry `cause` changed a batch, so that the shop knows what to relabel.
pub data Retrace { cause: Int, at: Moment, change: Change }

pub data RetraceIndexes { entry: store.Index<Int> }

pub RetraceIndexes is store.Indexes<Text, Retrace> {
  fn add_keys(edit self, _id: Text, retrace: Retrace) {
    @entry.add(retrace.cause)
    @entry.add(retrace.change.batch)
  }
}
