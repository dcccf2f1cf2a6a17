// Finds where a batch's contents came from, and where they went. A batch leads to the runs that
// took from its tub, and to the next one on its grinder, unless a clean-down came first. A walk
// visits each batch once, however many ways lead to it.
import ./carryover { Route }
import ./entry { Entry }
import ./history { Numbered }
import ./state { State }
import ./tubs

pub type Direction = back | onward

// Returns these batches and all that they lead to, or come from, in the order that they were
// ground.
pub fn walk(db: State, starts: [Int], direction: Direction, route: Route) -> List<Numbered> {
  var met = Set.of(starts), found = List<Numbered>()
  while found.size < met.size {
    number = copy met.key_at(found.size)
    entry = db.entries.get(number) else panic("an entry is never removed")
    met.extend(match direction {
      :back => sources_of(db, entry, route)
      :onward => followers_of(db, entry.grinder_id, entry.place, route)
    })

    found.push(Numbered { number, entry })
  }

  found.sort_by(it => it.entry.place)
  found
}

// Returns the batches that lead straight to this entry.
pub fn sources_of(db: State, entry: Entry, route: Route) -> List<Int> {
  var sources = entry.scoops().filter_map(it => tubs.batch_in(db, it.tub_number))
  if route is :any_way and last_through(db, entry.grinder_id, entry.place) is some(last) {
    sources.push(last)
  }

  sources
}

// Returns the batches that one in this place leads straight to.
pub fn followers_of(db: State, grinder_id: Text, place: Int, route: Route) -> List<Int> {
  var followers = tubs.takers_of(db, place)
  if route is :any_way and next_through(db, grinder_id, place) is some(next) {
    followers.push(next)
  }

  followers
}

// Returns the grinder's last batch before `place`, unless a clean-down came in between.
pub fn last_through(db: State, grinder_id: Text, place: Int) -> Int? {
  for row in db.entries
      .all_by(it => it.grinder)
      .under(grinder_id)
      .before((grinder_id, place))
      .reversed() {
    if row.read(it => it.void is none) {
      return if row.read(is_run) { row.key() } else { none }
    }
  }

  none
}

// Returns the grinder's first batch after `place`, unless a clean-down came in between.
pub fn next_through(db: State, grinder_id: Text, place: Int) -> Int? {
  for row in db.entries.all_by(it => it.grinder).under(grinder_id).after((grinder_id, place)) {
    if row.read(it => it.void is none) {
      return if row.read(is_run) { row.key() } else { none }
    }
  }

  none
}

fn is_run(entry: Entry) -> Bool { entry.work is :run(_) }
