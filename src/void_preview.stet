// What a void does to the batches and the panels, as its dialog shows it.
import json { Json }
import ./carryover { Residue }
import ./changed_batches { ChangedBatch }
import ./contents { Contents }
import ./entry { Change }
import ./fingerprint
import ./history
import ./logbook
import ./meaning { holds }
import ./soundness { is_sound }
import ./state { State }
import ./stretches

// What voiding an entry would do. The page sends back its fingerprint, so nobody voids on an
// outdated one.
pub data Preview {
  number: Int,
  batches: List<ChangedBatch>,
  panel: PanelChange,
  other_panels: List<OtherPanel>,  // only those that change
  fingerprint: Text = "",          // of all the rest
}

Preview is Json

// `is_clean` says whether the grinder will then show as Clean.
pub data PanelChange { gained: Contents, lost: Contents, is_clean: Bool }

pub data OtherPanel { key grinder_id: Text, name: Text, change: PanelChange }

spec fn PanelChange.is_right(self, before: State, after: State, grinder_id: Text) -> Bool {
  every residue: Residue {
    was = holds(before, grinder_id, before.next_number(), residue)
    now = holds(after, grinder_id, after.next_number(), residue)
    @gained.lists(residue) == (now and not was)
      and @lost.lists(residue) == (was and not now)
      and not (@is_clean and now)
  }
}

spec fn shifts(before: State, after: State, grinder_id: Text, residue: Residue) -> Bool {
  holds(before, grinder_id, before.next_number(), residue)
    != holds(after, grinder_id, after.next_number(), residue)
}

// Each grinder that gains or loses anything is there, unless it's `own_id`, with just what it does.
spec fn are_the_other_panels(
  before: State,
  after: State,
  own_id: Text,
  panels: [OtherPanel],
) -> Bool {
  (every it in panels { it.change.is_right(before, after, it.grinder_id) }) and every id: Text {
    every residue: Residue {
      if id != own_id and shifts(before, after, id, residue) {
        any it in panels { it.grinder_id == id }
      }
    }
  }
}

// It has every batch that's affected, and just what each grinder gains and loses.
pub spec fn Preview.is_right(self, before: State, after: State) -> Bool {
  entry = before.entries.row(@number) else return false
  @fingerprint == fingerprint.of(Preview { ..self, fingerprint: "" })
    and @panel.is_right(before, after, entry.grinder_id)
    and are_the_other_panels(before, after, entry.grinder_id, @other_panels)
    and every batch: Int {
      if meaning.is_affected(before, after, batch) {
        any shown in @batches { shown.number == batch }
      }
    }
}

pub fn describe(before: State, after: State, number: Int, changes: [Change]) -> Preview {
  grinder_id = logbook.find(before, number).grinder_id
  var shown = Preview {
    number,
    batches: changes.map(it => changed_batches.describe(before, it)),
    panel: panel_change(before, after, grinder_id),
    other_panels: other_panels(before, after, grinder_id),
  }

  shown.fingerprint = fingerprint.of(shown)
  shown
}

fn other_panels(before: State, after: State, own_id: Text) -> List<OtherPanel> {
  spec is_ready =
    is_sound(before) and is_sound(after) and identical(before.grinders, after.grinders)
  claim if is_ready { are_the_other_panels(before, after, own_id, result) }

  var changed = List<OtherPanel>()
  all = before.grinders.all().to_list()
  for at, (id, grinder) in all {
    invariant if is_ready {
      every it in changed { it.change.is_right(before, after, it.grinder_id) }
    }

    invariant every i in 0..at {
      every residue: Residue {
        if is_ready and all[i].0 != own_id and shifts(before, after, all[i].0, residue) {
          any it in changed { it.grinder_id == all[i].0 }
        }
      }
    }

    if id == own_id { continue }
    change = panel_change(before, after, id)

    // Nothing is both gained and lost, so these are only equal if there's no change.
    if change.gained != change.lost {
      changed.push(OtherPanel { grinder_id: id, name: grinder.details.name, change })
    }
  }

  changed
}

fn panel_change(before: State, after: State, grinder_id: Text) -> PanelChange {
  claim if is_sound(before) and is_sound(after) { result.is_right(before, after, grinder_id) }

  was = history.carried_to(before, grinder_id, before.next_number())
  now = history.carried_to(after, grinder_id, after.next_number())
  PanelChange {
    gained: contents.describe(before, now.difference(was)),
    lost: contents.describe(before, was.difference(now)),
    is_clean: now.size == 0 and stretches.last_cleaned(after, grinder_id, after.next_number()) > 0,
  }
}
