// Lemmas about what's been taken from a tub, which meaning.stet adds up over the whole log.
import ./entry { Kg, Scoop }
import ./meaning { are_tubs_covered, is_batch, share_in, share_of, taken_by, taken_from, weight_of }
import ./soundness { is_sound }
import ./state { State }

// It's enough to add up the runs that an index finds.
pub proof fn only_takers_count(db: State, numbers: [Int], last: Int, tub_number: Int) {
  require numbers.all_distinct(it => it)
  require every number in numbers { 1 <= number <= last }
  require every number in 1..=last {
    numbers.has(number) or share_of(db.entries, number, tub_number) == 0
  }

  decreases last
  claim numbers.sum(it => share_of(db.entries, it, tub_number))
    == taken_by(db.entries, last, tub_number)

  if last > 0 {
    if numbers.find(last) is some(at) {
      sum_without(numbers, at, it => share_of(db.entries, it, tub_number).units)
      only_takers_count(db, numbers.without(at), last - 1, tub_number)
    } else {
      only_takers_count(db, numbers, last - 1, tub_number)
    }
  }
}

pub proof fn a_share_is_one_scoop(scoops: [Scoop], tub_number: Int) {
  require scoops.all_distinct(it => it.tub_number)
  claim share_in(scoops, tub_number) == 0 or any it in scoops {
    it.tub_number == tub_number and share_in(scoops, tub_number) == it.weight
  }

  if scoops.size > 0 { a_share_is_one_scoop(scoops[..scoops.size - 1], tub_number) }
}

// A save may void the entry `struck`, and may add one after the last.
pub spec fn is_one_save(before: State, after: State, struck: Int) -> Bool {
  is_sound(before)
    and is_sound(after)
    and struck < before.next_number()
    and before.next_number() <= after.next_number() <= before.next_number() + 1
    and every number: Int {
      number == struck
        or number == before.next_number()
        or after.entries.row(number) == before.entries.row(number)
    }
}

proof fn shares_move(before: State, after: State, struck: Int, last: Int, tub_number: Int) {
  require is_one_save(before, after, struck), last < before.next_number()
  decreases last
  claim taken_by(after.entries, last, tub_number)
    == taken_by(before.entries, last, tub_number)
      + if struck <= last {
        share_of(after.entries, struck, tub_number) - share_of(before.entries, struck, tub_number)
      } else {
        0
      }

  if last > 0 { shares_move(before, after, struck, last - 1, tub_number) }
}

// `struck` is voided, or is 0 if nothing is. Any new entry takes its place, or else goes last.
pub proof fn a_checked_save_keeps_tubs_covered(before: State, after: State, struck: Int) {
  require is_one_save(before, after, struck), are_tubs_covered(before)
  require not (after.entries.row(struck) is some(it) and is_batch(it))
  require if before.entries.row(struck) is some(was) and is_batch(was) {
    taken_from(before, was.place) == 0
      or (after.entries.row(before.next_number()) is some(added)
        and is_batch(added)
        and added.place == was.place
        and taken_from(before, was.place) <= weight_of(after, before.next_number()))
  }

  require if after.entries.row(before.next_number()) is some(added) and added.work is :run(run) {
    meaning.may_take(before, run.tubs, added.place)
      and (every number: Int {
        if before.entries.row(number) is some(it) and is_batch(it) and it.place == added.place {
          number == struck
        }
      })
      and (before.entries.row(struck)?.place else added.place) == added.place
  }

  claim are_tubs_covered(after)

  prove every tub_number: Int { meaning.is_covered(after, tub_number) } by {
    shares_move(before, after, struck, before.next_number() - 1, tub_number)
    prove taken_from(after, tub_number)
      == taken_from(before, tub_number)
        - share_of(before.entries, struck, tub_number)
        + share_of(after.entries, before.next_number(), tub_number)
    if after.entries.row(before.next_number()) is some(added) and added.work is :run(run) {
      a_share_is_one_scoop(run.tubs, tub_number)
    }

    prove meaning.is_covered(before, tub_number)
  }
}
