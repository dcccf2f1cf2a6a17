// Finds where a batch's contents came from, and where they went. A batch leads to the runs that
// took from its tub, and to the next one on its grinder, unless a clean-down came first. A walk
// visits each batch once, however many ways lead to it.
import ./carryover { Route }
import ./entry { Entry }
import ./links { is_batch_number, is_step }
import ./meaning
import ./soundness { is_sound }
import ./state { State }
import ./stretches { is_within, Numbered, place_of }
import ./tubs

pub type Direction = back | onward

// Returns the numbers of these batches, and of all that they lead to, or come from.
pub fn walk(db: State, starts: [Int], direction: Direction, route: Route) -> Set<Int> {
  spec is_ready = is_sound(db) and every number in starts { is_batch_number(db, number) }
  claim if is_ready { links.is_walk(db, starts, direction, route, result) }

  var met = Set.of(starts), waiting = met.keys()
  while not waiting.is_empty() {
    invariant if is_ready {
      links.is_under_way(db, starts, direction, route, met, waiting)
    }

    spec (had, was_waiting) = (met, waiting)
    from = waiting.pop() else panic("it isn't empty")
    next = steps_from(db, from, direction, route)
    waiting.append(next.filter(to => not met.has(to)))
    met.extend(next)
    prove every number in was_waiting { number == from or waiting.has(number) }
    prove every number: Int { met.has(number) == (had.has(number) or next.has(number)) }
  }

  met
}

fn steps_from(db: State, from: Int, direction: Direction, route: Route) -> List<Int> {
  claim if is_sound(db) {
    every to: Int { result.has(to) == is_step(db, from, to, direction, route) }
  }

  entry = db.entries.get(from) else panic("an entry is never removed")
  match direction {
    :back => sources_of(db, entry, route)
    :onward => followers_of(db, entry.grinder_id, entry.place, route)
  }
}

// Returns these entries in the order that they were ground.
pub fn in_order(db: State, numbers: Set<Int>) -> List<Numbered> {
  claim result.all_distinct(it => it.number)
  claim every it in result { db.entries.row(it.number) == it.entry }
  claim every number: Int {
    numbers.has(number) == any it in result { it.number == number }
  }

  found = numbers.keys().map(number => Numbered {
    number,
    entry: db.entries.get(number) else panic("an entry is never removed"),
  })

  found.sorted_by(it => it.entry.place)
}

// Returns the batches that lead straight to this entry.
pub fn sources_of(db: State, entry: Entry, route: Route) -> List<Int> {
  claim if is_sound(db) and entry.takes_only_earlier() {
    every number: Int {
      result.has(number) == links.is_source(db, number, entry, route)
    }
  }

  var sources = tubs_in(db, entry)
  if route is :any_way and last_through(db, entry.grinder_id, entry.place) is some(last) {
    sources.push(last)
  }

  sources
}

pub fn tubs_in(db: State, entry: Entry) -> List<Int> {
  claim every number: Int {
    if is_sound(db) {
      result.has(number)
        == (db.entries.row(number) is some(it)
          and meaning.is_batch(it)
          and entry.names_tub(it.place))
    }
  }

  entry.scoops().filter_map(it => tubs.batch_in(db, it.tub_number))
}

// Returns the batches that one in this place leads straight to.
pub fn followers_of(db: State, grinder_id: Text, place: Int, route: Route) -> List<Int> {
  claim if is_sound(db) {
    every number: Int {
      result.has(number) == links.is_follower(db, number, grinder_id, place, route)
    }
  }

  var followers = tubs.takers_of(db, place)
  if route is :any_way and next_through(db, grinder_id, place) is some(next) {
    followers.push(next)
  }

  followers
}

// Returns the grinder's last batch before `place`, unless a clean-down came in between.
pub fn last_through(db: State, grinder_id: Text, place: Int) -> Int? {
  claim if is_sound(db) {
    every number: Int {
      (result == number) == links.is_last_through(db, number, grinder_id, place)
    }
  }

  // A proof doesn't know that a loop meets the nearest entry first, so that only narrows the range.
  near = last_used(db, grinder_id, place)
  number = try standing_between(db, grinder_id, near, place - 1).last()
  if is_run(db, number) { number } else { none }
}

// Returns the grinder's first batch after `place`, unless a clean-down came in between.
pub fn next_through(db: State, grinder_id: Text, place: Int) -> Int? {
  claim if is_sound(db) {
    every number: Int {
      (result == number) == links.is_next_through(db, number, grinder_id, place)
    }
  }

  near = next_used(db, grinder_id, place)
  number = try standing_between(db, grinder_id, place + 1, near).first()
  if is_run(db, number) { number } else { none }
}

fn is_run(db: State, number: Int) -> Bool { db.entries.get(number)?.work is some(:run(_)) }

spec fn stands_at(db: State, grinder_id: Text, place: Int) -> Bool {
  any number: Int {
    db.entries.row(number) is some(it)
      and it.void is none
      and it.grinder_id == grinder_id
      and it.place == place
  }
}

fn last_used(db: State, grinder_id: Text, place: Int) -> Int {
  claim result == 0 or (result < place and stands_at(db, grinder_id, result))

  for row in db.entries
      .all_by(it => it.grinder)
      .under(grinder_id)
      .before((grinder_id, place))
      .reversed() {
    if row.read(it => it.void is none) { return row.read(it => it.place) }
  }

  0
}

fn next_used(db: State, grinder_id: Text, place: Int) -> Int {
  claim result == db.next_number() or (result > place and stands_at(db, grinder_id, result))

  for row in db.entries.all_by(it => it.grinder).under(grinder_id).after((grinder_id, place)) {
    if row.read(it => it.void is none) { return row.read(it => it.place) }
  }

  db.next_number()
}

fn standing_between(db: State, grinder_id: Text, first: Int, last: Int) -> List<Int> {
  claim every number: Int {
    result.has(number)
      == (is_within(db, number, grinder_id, first, last) and db.entries.row(number)?.void is none)
  }

  claim every at in 0..result.size {
    every earlier in 0..at { place_of(db, result[earlier]) <= place_of(db, result[at]) }
  }

  stretches.numbers_between(db, grinder_id, first, last)
    .filter(it => db.entries.get(it)?.void is none)
}
