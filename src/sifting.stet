// Finds which of a few residues are in each of many batches at once, for retrace.stet.
import ./carryover { Residue, Route }
import ./entry { Entry, Run }
import ./history { Mix }
import ./lineage
import ./links { batch_has }
import ./meaning { has }
import ./soundness { is_sound }
import ./state { State }
import ./stretches { Numbered }
import ./tubs

// Which of some residues each of some batches has, by number.
pub data Sifted { by_tub: Map<Int, Set<Residue>>, any_way: Map<Int, Set<Residue>> }

pub spec fn Sifted.is_right(self, db: State, wanted: Set<Residue>) -> Bool {
  is_sifted(db, :by_tub, wanted, @by_tub) and is_sifted(db, :any_way, wanted, @any_way)
}

pub fn Sifted.new(db: State, batches: [Int], wanted: Set<Residue>) -> Sifted {
  Sifted {
    by_tub: sift(db, batches, :by_tub, wanted),
    any_way: sift(db, batches, :any_way, wanted),
  }
}

pub fn Sifted.mix_of(self, number: Int) -> Mix {
  made_with = @by_tub.get(number) else panic("it was sifted")
  all = @any_way.get(number) else panic("it was sifted")
  Mix.of(made_with, all)
}

// Returns which of the `wanted` residues each of these batches has. It goes through their sources
// once, where calling `history.residues_in` for each batch would go through them again and again.
fn sift(db: State, batches: [Int], route: Route, wanted: Set<Residue>) -> Map<Int, Set<Residue>> {
  claim if is_sound(db) { is_sifted(db, route, wanted, result) }

  asked = Set.of(batches)
  var sifted = Map<Int, Set<Residue>>()
  for batch in lineage.in_order(db, lineage.walk(db, batches, :back, route)) {
    invariant if is_sound(db) { is_sifted(db, route, wanted, sifted) }

    found = sift_one(db, batch, route, wanted, asked, edit sifted)
    sifted[batch.number] = found
  }

  sifted
}

fn sift_one(
  db: State,
  batch: Numbered,
  route: Route,
  wanted: Set<Residue>,
  asked: Set<Int>,
  edit sifted: Map<Int, Set<Residue>>,
) -> Set<Residue> {
  spec is_ready = is_sound(db)
    and db.entries.row(batch.number) == batch.entry
    and is_sifted(db, route, wanted, old sifted)
  claim if is_ready { is_sifted(db, route, wanted, sifted) }
  claim if is_ready { is_sifted_from(db, batch.number, route, wanted, result) }

  :run(run) = batch.entry.work else panic("a walk only meets batches")
  sources = lineage.sources_of(db, batch.entry, route)
  proof if is_ready { sources_give_the_rest(db, batch.entry, route, sources) }
  var found = pool(db, sources, asked, edit sifted)
  prove every residue: Residue {
    if is_ready {
      found.has(residue)
        == (wanted.has(residue)
          and any source in sources { batch_has(db, source, :residue(residue), route) })
    }
  }

  found.extend(wanted_in(db, run, wanted))
  found
}

proof fn sources_give_the_rest(db: State, entry: Entry, route: Route, sources: [Int]) {
  require is_sound(db), entry.work is :run(_)
  require every number: Int {
    sources.has(number) == links.is_source(db, number, entry, route)
  }

  claim every residue: Residue {
    has(db, entry, :residue(residue), route)
      == (meaning.brings(db, entry, residue)
        or any number in sources { batch_has(db, number, :residue(residue), route) })
  } by {
    links.a_run_has_what_its_sources_had(db, entry, :residue(residue), route)
  }
}

fn wanted_in(db: State, run: Run, wanted: Set<Residue>) -> List<Residue> {
  claim every residue: Residue {
    result.has(residue) == (wanted.has(residue) and meaning.is_in_run(db, run, residue))
  }

  history.residues_of(db, run).filter(it => wanted.has(it))
}

// Returns all that was found in these sources. Any that nothing else needs is taken out of
// `sifted`, so that a long stretch hands one set along.
fn pool(
  db: State,
  sources: [Int],
  asked: Set<Int>,
  edit sifted: Map<Int, Set<Residue>>,
) -> Set<Residue> {
  claim every number: Int {
    sifted.get(number) is none or identical(sifted.get(number), (old sifted).get(number))
  }

  claim every source in sources { (old sifted).has(source) }
  claim every residue: Residue {
    result.has(residue)
      == any source in sources { (old sifted).get(source) is some(it) and it.has(residue) }
  }

  var found = Set<Residue>()
  for at, source in sources {
    invariant every number: Int {
      sifted.get(number) is none or identical(sifted.get(number), (old sifted).get(number))
    }

    invariant every i in 0..at { (old sifted).has(sources[i]) }
    invariant every residue: Residue {
      found.has(residue)
        == any i in 0..at { (old sifted).get(sources[i]) is some(it) and it.has(residue) }
    }

    if asked.has(source) or tubs.was_ever_taken_from(db, source) {
      found.add_all(sifted.get(source) else panic("a source comes first"))
    } else {
      found = (sifted.swap_remove(source) else panic("a source comes first")).union(found)
    }
  }

  found
}

spec fn is_sifted(
  db: State,
  route: Route,
  wanted: Set<Residue>,
  sifted: Map<Int, Set<Residue>>,
) -> Bool {
  every number: Int {
    if sifted.get(number) is some(found) { is_sifted_from(db, number, route, wanted, found) }
  }
}

spec fn is_sifted_from(
  db: State,
  number: Int,
  route: Route,
  wanted: Set<Residue>,
  found: Set<Residue>,
) -> Bool {
  db.entries.row(number) is some(entry) and every residue: Residue {
    found.has(residue) == (wanted.has(residue) and has(db, entry, :residue(residue), route))
  }
}
