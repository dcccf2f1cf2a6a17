// What each grinder has handled since it was last cleaned down.
import ./contents { Contents }
import ./entry { Kg, Signature }
import ./grinders { Grinder }
import ./history
import ./state { State }

// A signature, with the person's name in place of their id.
pub data Signed { by: Text, at: Moment }

pub fn Signed.new(db: State, signature: Signature) -> Signed {
  Signed { by: db.name_of(signature.user_id), at: signature.at }
}

pub data Batch { key number: Int, product: Text, weight: Kg, by: Text }

// A form sends this back with its entry, which is refused if any of it has changed. It lists the
// batches so that a colleague's run always counts as a change, even one that adds nothing new.
pub data Carryover { grinder_id: Text, cleaned: Signed?, batches: List<Batch>, contents: Contents }

pub data Panel { grinder: Grinder, carryover: Carryover }

pub fn carryover_of(db: State, grinder_id: Text) -> Carryover {
  carryover_at(db, grinder_id, db.next_number())
}

// Returns the carryover as it was just before a place in the log.
pub fn carryover_at(db: State, grinder_id: Text, place: Int) -> Carryover {
  var cleaned: Signed? = none, batches = List<Batch>()
  for found in history.leading_up_to(db, grinder_id, place) {
    if found.entry.void is not none { continue }
    signed = Signed(db, found.entry.signed)
    match found.entry.work {
      :clean_down => cleaned = signed
      :run(run) => batches.push(Batch {
        number: found.number,
        product: run.product,
        weight: run.weight(),
        by: signed.by,
      })
    }
  }

  residues = history.carried_to(db, grinder_id, place)
  Carryover { grinder_id, cleaned, batches, contents: contents.describe(db, residues) }
}

fn panel_of(db: State, id: Text) -> Panel {
  Panel { grinder: grinders.find(db, id), carryover: carryover_of(db, id) }
}

export query one(db: State, id: Text) -> Panel { panel_of(db, id) }

// Retiring a grinder doesn't clean it, so it keeps its panel for as long as it has carryover.
export query all(db: State) -> List<Panel> {
  panels = db.grinders.all().keys().map(id => panel_of(db, id))
  panels.filter(it => not it.grinder.is_retired or not it.carryover.batches.is_empty())
}
