// The checks that tie a void or a correction to its retraces. They work out the changes in one pass
// of their own, and not with retrace.stet, so that one slip can't change both.
import server/saved_state { Tx }
import ./carryover { Residue, Route }
import ./entry { Change, Entry }
import ./history
import ./lineage
import ./state { State }
import ./tubs

// Whether a save has voided this entry, or added it as a correction.
pub fn is_amendment(was: Entry?, now: Entry?) -> Bool {
  (was?.void is none and now?.void is not none) or (was is none and now?.corrects is not none)
}

pub spec fn amends_the_log(before: State, after: State) -> Bool {
  any number: Int {
    is_amendment(before.entries.row(number), after.entries.row(number))
  }
}

pub fn retraces_have_causes(before: State, after: State, tx: Tx) -> Bool {
  after.retraces.all_changes(before.retraces, (_, was, now) => {
    (none, some(added)) = (was, now) else return true
    added.at == tx.now
      and is_amendment(before.entries.get(added.cause), after.entries.get(added.cause))
  })
}

data Shift { gained: Set<Residue>, lost: Set<Residue> }

fn Shift.new(was: Set<Residue>, now: Set<Residue>) -> Shift {
  Shift { gained: now.difference(was), lost: was.difference(now) }
}

data Difference { made_with: Shift, picked_up: Shift }

// What a batch is made with, and that together with what it picked up.
data Load { made_with: Set<Residue>, all: Set<Residue> }

fn difference(was: Load, now: Load) -> Difference? {
  if was == now { return none }
  Difference {
    made_with: Shift(was.made_with, now.made_with),
    picked_up: Shift(was.all.difference(was.made_with), now.all.difference(now.made_with)),
  }
}

pub fn amendments_are_retraced(before: State, after: State) -> Bool {
  // The sample's batches come in the same save as its void, so there's nothing to compare them
  // with.
  if before.is_empty_shop() { return true }

  var due = Map<Int, Difference>(), amended = List<Entry>(), recorded = List<Change>()
  _ = after.entries.all_changes(before.entries, (number, was, now) => {
    if is_amendment(was, now) and now is some(entry) {
      amended.push(entry)
      if was is none and own_difference(before, after, entry) is some(own) { due[number] = own }
    }

    true
  })

  add_differences(before, after, amended, edit due)
  _ = after.retraces.all_changes(before.retraces, (_, _, now) => {
    if now is some(retrace) { recorded.push(retrace.change) }
    true
  })

  recorded.size == due.size
    and due == Map.of(
      recorded,
      it => (
        it.batch,
        Difference {
          made_with: Shift {
            gained: Set.of(it.now_made_with),
            lost: Set.of(it.no_longer_made_with),
          },
          picked_up: Shift { gained: Set.of(it.gained), lost: Set.of(it.lost) },
        },
      ),
    )
}

// Puts a correction's run through the grinder that it was first logged on, and through its own.
fn own_difference(before: State, after: State, correction: Entry) -> Difference? {
  replaced = try before.entries.get(try correction.corrects?.number)
  unmoved = Entry { ..correction, grinder_id: replaced.grinder_id }
  made_with = history.residues_in(after, correction, :by_tub)
  difference(
    Load { made_with, all: history.residues_in(before, unmoved, :any_way) },
    Load { made_with, all: history.residues_in(after, correction, :any_way) },
  )
}

// Plays part of the log again, on every grinder and in both logs at once.
fn add_differences(before: State, after: State, amended: [Entry], edit due: Map<Int, Difference>) {
  (first, last) = span_of(before, after, amended) else return
  start = amended.map(it => it.place).min() else return
  watched = passed_on_differently(before, after, amended)
  var old_shop = Replay {}, new_shop = Replay {}
  for number in after.entries.all_by(it => it.place).from(first).through(last).keys() {
    was = old_shop.play(before, number, watched)
    now = new_shop.play(after, number, watched)
    entry = after.entries.get(number) else panic("it was just found")
    if entry.place > start and (was, now) is (some(old_meat), some(new_meat)) {
      old_load = Load { made_with: old_meat, all: old_shop.grinders[entry.grinder_id] }
      new_load = Load { made_with: new_meat, all: new_shop.grinders[entry.grinder_id] }
      if difference(old_load, new_load) is some(found) { due[number] = found }
    }
  }
}

// Returns the first place that feeds any batch that the amendments reach, and the last such
// batch's.
fn span_of(before: State, after: State, amended: [Entry]) -> (Int, Int)? {
  starts = amended.flat_map(it => lineage.followers_of(after, it.grinder_id, it.place, :any_way))
  reached =
    lineage.walk(after, starts, :onward, :any_way).keys().filter(it => before.entries.has(it))
  sources = lineage.walk(before, reached, :back, :any_way)
    .union(lineage.walk(after, reached, :back, :any_way))
  places = sources.filter_map(number => after.entries.get(number)?.place)
  (try places.min(), try places.max())
}

// To follow every lot as well would take too much memory on a grinder that's seldom cleaned.
fn passed_on_differently(before: State, after: State, amended: [Entry]) -> Set<Residue> {
  var shifts = List<Shift>()
  for entry in amended {
    (id, place) = (entry.grinder_id, entry.place)
    shifts.push(
      Shift(history.carried_to(before, id, place + 1), history.carried_to(after, id, place + 1))
    )
    if tubs.taken_from(after, place) == 0 { continue }
    for route in Route.all {
      shifts.push(Shift(history.in_tub(before, place, route), history.in_tub(after, place, route)))
    }
  }

  Set.of(shifts.flat_map(it => it.gained.keys() + it.lost.keys()))
}

data Replay { grinders: Map<Text, Set<Residue>> = Map(), tubs: Map<Int, Load> = Map() }

// Returns what the entry is made with, if it's a batch in this log.
fn Replay.play(edit self, db: State, number: Int, watched: Set<Residue>) -> Set<Residue>? {
  entry = try db.entries.get(number)
  if entry.void is not none { return none }
  edit held = @grinders.get_or_insert(entry.grinder_id, Set())
  :run(run) = entry.work else {
    held.clear()
    return none
  }

  var made_with = Set.of(history.residues_of(db, run).filter(it => watched.has(it)))
  for scoop in run.tubs {
    // A tub from before the span only goes into batches that no amendment reaches.
    tub = @tubs.get(scoop.tub_number) else continue
    made_with.add_all(tub.made_with)
    held.add_all(tub.all)
  }

  held.add_all(made_with)
  if tubs.was_ever_taken_from(db, number) { @tubs[entry.place] = Load { made_with, all: held } }
  made_with
}
