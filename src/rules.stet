// The checks that `State.rules` and `State.invariants` make of every change.
import server/saved_state { Tx }
import ./entry { Entry, Signature }
import ./roles { Role }
import ./state { State }
import ./stock { Lot, LotDetails }
import ./tubs

fn is_head_butcher(tx: Tx) -> Bool { tx.role >= Role.head_butcher.rank() }

fn is_own(signature: Signature, tx: Tx) -> Bool {
  signature.user_id == tx.user_id and signature.at == tx.now
}

// ## The log

// All that can happen to an entry is that it gains a void.
pub fn entries_stay(before: State, after: State) -> Bool {
  after.entries.all_changes(before.entries, (_, old_entry, new_entry) => {
    was = old_entry else return true
    new_entry is some(now) and (now == was or Entry { ..now, void: none } == was)
  })
}

pub fn head_butcher_voids(before: State, after: State, tx: Tx) -> Bool {
  after.entries.all_new_values(
    before.entries,
    it => it.void,
    void => {
      signature = void?.signed else return true
      is_head_butcher(tx) and is_own(signature, tx)
    },
  )
}

pub fn entries_are_signed(before: State, after: State, tx: Tx) -> Bool {
  is_the_sample = is_head_butcher(tx) and before.is_empty_shop()
  is_the_sample
    or after.entries.all_new_values(before.entries, it => it.signed, it => is_own(it, tx))
}

pub fn nothing_is_backdated(before: State, after: State, tx: Tx) -> Bool {
  after.entries.all_changes(before.entries, (number, old_entry, new_entry) => {
    (none, some(added)) = (old_entry, new_entry) else return true
    if added.corrects is some(corrects) {
      is_head_butcher(tx)
        and after.entries.get(corrects.number) is some(wrong)
        and replaces(added, wrong)
    } else {
      number > before.entries.size() and added.place == number
    }
  })
}

fn replaces(right: Entry, wrong: Entry) -> Bool {
  right.work is :run(_)
    and wrong.work is :run(_)
    and wrong.void is not none
    and right.place == wrong.place
}

pub fn entries_can_be_traced(before: State, after: State) -> Bool {
  after.entries.all_changes(before.entries, (_, old_entry, new_entry) => {
    (none, some(added)) = (old_entry, new_entry) else return true
    if not after.grinders.has(added.grinder_id) { return false }
    :run(run) = added.work else return true
    run.meats.size + run.tubs.size > 0
      and run.meats.all(meat => after.lots.has(meat.lot_id))
      and run.seasoning_ids.all(id => after.seasonings.has(id))
  })
}

pub fn entries_are_numbered(before: State, after: State) -> Bool {
  after.entries.all_changes(before.entries, (number, _, now) => {
    entry = now else return true
    1 <= entry.place <= number <= after.entries.size()
  })
}

// A tub with no standing batch weighs nothing, so nothing can be taken from it.
pub fn tubs_cover_what_is_taken(before: State, after: State) -> Bool {
  var touched = Set<Int>()
  are_earlier = after.entries.all_changes(before.entries, (_, _, now) => {
    entry = now else return true
    touched.extend([entry.place] + entry.scoops().map(it => it.tub_number))
    entry.scoops().all(it => it.tub_number < entry.place)
  })

  are_earlier and touched.all(tub_number => tubs.left_in(after, tub_number) >= 0)
}

// ## Sold tubs

pub fn marks_are_signed(before: State, after: State, tx: Tx) -> Bool {
  after.sold.all_changes(before.sold, (_, old_mark, new_mark) => {
    mark = new_mark else return true
    if old_mark is some(was) { mark == was } else { is_own(mark, tx) }
  })
}

// A correction says what went through at the time, so it may take from one.
pub fn sold_tubs_are_left_alone(before: State, after: State) -> Bool {
  after.entries.all_changes(before.entries, (_, old_entry, new_entry) => {
    (none, some(added)) = (old_entry, new_entry) else return true
    added.corrects is not none
      or added.scoops()
        .all(it => not before.sold.has(it.tub_number) and not after.sold.has(it.tub_number))
  })
}

// ## What the log refers to
// Entries go by these rows' ids, so editing one could rewrite the log.

pub fn names_stay(before: State, after: State, tx: Tx) -> Bool {
  after.names.all_changes(
    before.names,
    (_, old_name, _) => is_head_butcher(tx) and old_name is none,
  )
}

pub fn grinders_stay(before: State, after: State, tx: Tx) -> Bool {
  after.grinders.all_changes(
    before.grinders,
    (_, _, now) => is_head_butcher(tx) and now is not none,
  )
}

pub fn logged_lots_stay(before: State, after: State) -> Bool {
  after.lots.all_changes(before.lots, (id, old_lot, new_lot) => {
    was = old_lot else return true
    new_lot is some(now) and (now.details == was.details or not before.is_lot_logged(id))
  })
}

pub fn lots_are_booked_in_once(before: State, after: State) -> Bool {
  after.lots.all_new_values(
    before.lots,
    lot => lot.details.identity(),
    identity => after.lots.count_by(it => it.identity, identity) == 1,
  )
}

pub fn head_butcher_flags_lots(before: State, after: State, tx: Tx) -> Bool {
  after.lots.all_changes(before.lots, (_, was, now) => {
    is_head_butcher(tx) or queried_delivery(was) == queried_delivery(now)
  })
}

// A query is on a delivery, so editing a flagged lot would move it to another.
fn queried_delivery(lot: Lot?) -> LotDetails? {
  if lot is some(it) and it.is_queried { it.details } else { none }
}

pub fn head_butcher_keeps_recipes(before: State, after: State, tx: Tx) -> Bool {
  after.seasonings.all_changes(before.seasonings, (_, _, _) => is_head_butcher(tx))
    and after.recipes.all_changes(before.recipes, (_, _, _) => is_head_butcher(tx))
}

pub fn allergens_stay(before: State, after: State) -> Bool {
  after.seasonings.all_changes(before.seasonings, (_, old_row, new_row) => {
    was = old_row else return true
    new_row is some(now) and now.name == was.name and was.allergens.all(it => now.allergens.has(it))
  })
}
