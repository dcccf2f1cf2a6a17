// A plain model of the log, for history.tests. It's a clipboard, whose lines the head butcher can
// cross out or write between. It shares no code with the server, so one slip can't change both.
import ./carryover { Residue }
import ./entry { Kg, Weight }
import ./stock { Allergen, Species }

// One name begins with the other, so that a walk by prefix would mix them up.
pub type Machine = bench | bench_two

// Two lots share a species, and two spices share an allergen, so voiding one may leave the other's.
pub table Delivery | species: Species {
  chuck            | :beef
  shin             | :beef
  belly            | :pork
  neck             | :lamb
}

pub table Spice | allergens: List<Allergen> {
  rusk          | [:gluten]
  stock_cube    | [:celery, :gluten]
  salt          | []
}

pub table LateAllergen | allergen: Allergen {
  gluten               | :gluten
  soya                 | :soya
}

pub data Portion { lot: Delivery, weight: Weight }
pub data Grind { machine: Machine, meat: Portion, mixed_with: Portion?, shakes: (Spice?, Spice?) }

pub fn Grind.portions(self) -> List<Portion> {
  if @mixed_with is some(other) and other.lot != @meat.lot { [@meat, other] } else { [@meat] }
}

pub fn Grind.spices(self) -> List<Spice> {
  Spice.all.filter(it => @shakes.0 == it or @shakes.1 == it)
}

// `grind` is none for a clean-down, and `tub` is the number that a run was first logged under.
pub data Chalked {
  number: Int,
  tub: Int,
  at: Moment,
  machine: Machine,
  grind: Grind?,
  is_crossed_out: Bool = false,
}

pub fn Chalked.is_batch(self) -> Bool { @grind is not none and not @is_crossed_out }
pub fn Chalked.weight(self) -> Kg { @portions().sum(it => Kg(it.weight)) }

pub type Recalled = delivery(Delivery) | spice(Spice)

pub fn Chalked.uses(self, recalled: Recalled) -> Bool {
  match recalled {
    :delivery(lot) => @portions().any(it => it.lot == lot)
    :spice(spice) => @grind is some(grind) and grind.spices().has(spice)
  }
}

fn Chalked.portions(self) -> List<Portion> { @grind?.portions() else [] }

pub data Clipboard { lines: List<Chalked> = [], declared: List<(Spice, Allergen)> = [] }

pub fn Clipboard.next_number(self) -> Int { @lines.size + 1 }

pub fn Clipboard.ingredients(self, line: Chalked) -> Set<Residue> {
  var found = List<Residue>()
  for portion in line.portions() {
    found.push(:lot(portion.lot.name))
    found.push(:species(portion.lot.species))
  }

  for spice in line.grind?.spices() else [] {
    for it in Allergen.all {
      if spice.allergens.has(it) or @declared.has((spice, it)) { found.push(:allergen(it)) }
    }
  }

  Set.of(found)
}

// What a machine had been through, just before one line.
pub data Uncleaned { cleaned_at: Moment?, batches: List<Chalked>, residues: Set<Residue> }

pub fn Clipboard.uncleaned(self, machine: Machine, at: Int) -> Uncleaned {
  var found = Uncleaned { cleaned_at: none, batches: [], residues: Set() }
  for line in reverse @lines[..at] {
    if line.is_crossed_out or line.machine != machine { continue }
    if line.grind is none { return Uncleaned { ..found, cleaned_at: line.at } }
    found.batches.insert(0, line)
    for residue in @ingredients(line) { _ = found.residues.add(residue) }
  }

  found
}

pub fn Clipboard.picked_up(self, at: Int) -> Set<Residue> {
  @uncleaned(@lines[at].machine, at).residues.difference(@ingredients(@lines[at]))
}

pub data Relabel { batch: Int, gained: Set<Residue>, lost: Set<Residue> }

// Looks at every batch on every machine, and returns those that differ, by number. A new line is
// the same tub as the one that was amended.
pub fn Clipboard.relabels_since(self, earlier: Clipboard, amended_at: Int) -> List<Relabel> {
  var relabels = List<Relabel>()
  for at, line in @lines {
    earlier_at = earlier.lines.find_where(it => it.number == line.number) else amended_at
    held = earlier.uncleaned(earlier.lines[earlier_at].machine, earlier_at).residues
    (was, now) = (held.difference(@ingredients(line)), @picked_up(at))
    if line.is_batch() and was != now {
      relabels.push(Relabel {
        batch: line.number,
        gained: now.difference(was),
        lost: was.difference(now),
      })
    }
  }

  relabels.sorted_by(it => it.batch)
}

pub fn Clipboard.has_had(self, machine: Machine, at: Int, recalled: Recalled) -> Bool {
  @uncleaned(machine, at).batches.any(it => it.uses(recalled))
}

pub fn Clipboard.recall(self, recalled: Recalled) -> List<Chalked> {
  var affected = List<Chalked>()
  for at, line in @lines {
    if line.is_batch() and (line.uses(recalled) or @has_had(line.machine, at, recalled)) {
      affected.push(line)
    }
  }

  affected
}
