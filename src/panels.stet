// What each grinder has handled since it was last cleaned down.
import json { Json }
import ./carryover { Residue }
import ./contents { Contents }
import ./entry { Entry, Kg, Signature }
import ./fingerprint
import ./grinders { Grinder }
import ./history
import ./meaning { carries_to, holds }
import ./soundness { is_sound }
import ./state { State }
import ./stretches

// A signature, with the person's name in place of their id.
pub data Signed { by: Text, at: Moment }

pub fn Signed.new(db: State, signature: Signature) -> Signed {
  Signed { by: db.name_of(signature.user_id), at: signature.at }
}

pub data Batch { key number: Int, tub_number: Int, product: Text, weight: Kg, by: Text }

// A form sends this one's fingerprint with its entry, which is refused if any of it has changed. It
// lists the batches so that a colleague's run always counts as a change, even one that adds nothing
// new.
pub data Carryover {
  grinder_id: Text,
  cleaned: Signed?,
  batches: List<Batch>,
  contents: Contents,
  fingerprint: Text = "",  // of all the rest
}

Carryover is Json

pub data Panel { grinder: Grinder, carryover: Carryover }

// It lists just the batches that no clean-down of this grinder had followed by `place`, and just
// the species, lots and allergens that were in them.
pub spec fn Carryover.is_right(self, db: State, grinder_id: Text, place: Int) -> Bool {
  @grinder_id == grinder_id
    and @fingerprint == fingerprint.of(Carryover { ..self, fingerprint: "" })
    and (every residue: Residue {
      @contents.lists(residue) == holds(db, grinder_id, place, residue)
    })
    and every number: Int {
      has_batch(@batches, number)
        == (db.entries.row(number) is some(entry) and carries_to(db, entry, grinder_id, place))
    }
}

spec fn has_batch(batches: [Batch], number: Int) -> Bool {
  any batch in batches { batch.number == number }
}

spec fn Panel.is_right(self, db: State) -> Bool {
  @carryover.is_right(db, @grinder.id, db.next_number())
}

pub fn carryover_of(db: State, grinder_id: Text) -> Carryover {
  carryover_at(db, grinder_id, db.next_number())
}

// Returns the carryover as it was just before a place in the log.
pub fn carryover_at(db: State, grinder_id: Text, place: Int) -> Carryover {
  claim if is_sound(db) { result.is_right(db, grinder_id, place) }

  since = stretches.since_clean_down(db, grinder_id, place)
  batches =
    List.filled_by(since.numbers.size, at => batch_of(db, since.numbers[at], since.batches[at]))
  prove every number: Int { has_batch(batches, number) == since.numbers.has(number) }

  var shown = Carryover {
    grinder_id,
    cleaned: since.cleaned.map(it => Signed(db, it)),
    batches,
    contents: contents.describe(db, history.left_by(db, since)),
  }

  shown.fingerprint = fingerprint.of(shown)
  shown
}

fn batch_of(db: State, number: Int, entry: Entry) -> Batch {
  :run(run) = entry.work else panic("a batch is a run")
  Batch {
    number,
    tub_number: entry.place,
    product: run.product,
    weight: run.weight(),
    by: db.name_of(entry.signed.user_id),
  }
}

fn panel_of(db: State, id: Text) -> Panel {
  claim if succeeds {
    result.grinder.id == id and result.grinder.is_retired == db.grinders.row(id)?.is_retired
  }

  claim if succeeds and is_sound(db) { result.is_right(db) }

  Panel { grinder: grinders.find(db, id), carryover: carryover_of(db, id) }
}

export query one(db: State, id: Text) -> Panel {
  claim succeeds == (db.grinders.row(id) is not none)
  claim if succeeds and is_sound(db) { result.grinder.id == id and result.is_right(db) }

  panel_of(db, id)
}

// Retiring a grinder doesn't clean it, so it keeps its panel for as long as it has carryover.
export query all(db: State) -> List<Panel> {
  claim if succeeds and is_sound(db) {
    every panel in result { panel.is_right(db) }
  }

  // Whatever has gone through a grinder is on show, until that same grinder is cleaned down.
  claim if succeeds and is_sound(db) {
    every number: Int {
      if db.entries.row(number) is some(entry) and meaning.is_batch(entry) {
        is_cleaned_after(db, entry) or any panel in result { panel.shows_all_of(db, entry) }
      }
    }
  }

  panels = db.grinders.all().keys().map(id => panel_of(db, id))
  prove every panel in panels {
    if is_sound(db) { panel.is_right(db) }
  }

  prove every id: Text {
    if db.grinders.row(id) is not none {
      any panel in panels { panel.grinder.id == id }
    }
  }

  prove every panel in panels {
    every number: Int {
      if is_sound(db)
          and db.entries.row(number) is some(entry)
          and meaning.is_batch(entry)
          and entry.grinder_id == panel.grinder.id
          and not is_cleaned_after(db, entry) {
        has_batch(panel.carryover.batches, number) and panel.shows_all_of(db, entry)
      }
    }
  }

  panels.filter(it => not it.grinder.is_retired or not it.carryover.batches.is_empty())
}

spec fn is_cleaned_after(db: State, entry: Entry) -> Bool {
  any number: Int {
    db.entries.row(number) is some(later)
      and later.work is :clean_down
      and later.void is none
      and later.grinder_id == entry.grinder_id
      and later.place > entry.place
  }
}

spec fn Panel.shows_all_of(self, db: State, entry: Entry) -> Bool {
  @grinder.id == entry.grinder_id and every residue: Residue {
    if meaning.has(db, entry, :residue(residue), :any_way) { @carryover.contents.lists(residue) }
  }
}
