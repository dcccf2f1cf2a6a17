// A plain model of the log, for history.tests. It's a clipboard, whose lines the head butcher can
// cross out or write between. It shares no code with the server, so one slip can't change both.
import ./carryover { Residue }
import ./entry { Kg, Weight }
import ./stock { Allergen, Species }

// One name begins with the other, so that a walk by prefix would mix them up.
pub type Machine = bench | bench_two

// Two lots share a species, and two spices share an allergen, so voiding one may leave the other's.
pub table Delivery | species: Species {
  chuck            | :beef
  shin             | :beef
  belly            | :pork
  neck             | :lamb
}

pub table Spice | allergens: List<Allergen> {
  rusk          | [:gluten]
  stock_cube    | [:celery, :gluten]
  salt          | []
}

pub table LateAllergen | allergen: Allergen {
  gluten               | :gluten
  soya                 | :soya
}

pub data Portion { lot: Delivery, weight: Weight }

// How much of what's left in a tub is asked for.
pub type Helping = sliver | half | all | too_much

// `pick` usually chooses one of the batches so far, and otherwise any number at all.
pub data Dip { pick: u8, helping: Helping }

pub data Grind {
  machine: Machine,
  meat: Portion,
  mixed_with: Portion?,
  shakes: (Spice?, Spice?),
  dips: (Dip?, Dip?),
  is_tubs_alone: Bool,
}

pub fn Grind.portions(self) -> List<Portion> {
  if @is_tubs_alone and @dips.0 is not none { return [] }
  if @mixed_with is some(other) and other.lot != @meat.lot { [@meat, other] } else { [@meat] }
}

pub fn Grind.spices(self) -> List<Spice> {
  Spice.all.filter(it => @shakes.0 == it or @shakes.1 == it)
}

pub data Taken { tub: Int, weight: Weight }

// `grind` is none for a clean-down, and `tub` is the number that a run was first logged under.
pub data Chalked {
  number: Int,
  tub: Int,
  at: Moment,
  machine: Machine,
  grind: Grind?,
  taken: List<Taken> = [],
  is_crossed_out: Bool = false,
}

pub fn Chalked.is_batch(self) -> Bool { @grind is not none and not @is_crossed_out }

pub fn Chalked.weight(self) -> Kg {
  @portions().sum(it => Kg(it.weight)) + @taken.sum(it => Kg(it.weight))
}

pub type Recalled = delivery(Delivery) | spice(Spice)

fn Chalked.portions(self) -> List<Portion> { @grind?.portions() else [] }

// It goes on a tub that's sold.
pub data Sticker { tub: Int, by: Text, at: Moment }

pub data Clipboard {
  lines: List<Chalked> = [],
  declared: List<(Spice, Allergen)> = [],
  stickers: List<Sticker> = [],
}

pub fn Clipboard.next_number(self) -> Int { @lines.size + 1 }

// ## Tubs

pub fn Clipboard.tub(self, tub: Int) -> Int? {
  @lines.find_where(it => it.tub == tub and it.is_batch())
}

pub fn Clipboard.takers(self, tub: Int) -> List<Chalked> {
  @lines.filter(line => line.is_batch() and line.taken.any(it => it.tub == tub))
}

pub fn Clipboard.left(self, tub: Int) -> Kg {
  var left: Kg = if @tub(tub) is some(at) { @lines[at].weight() } else { 0 }
  for line in @takers(tub) {
    for it in line.taken {
      if it.tub == tub { left -= it.weight }
    }
  }

  left
}

pub fn Clipboard.sticker_on(self, tub: Int) -> Sticker? {
  @stickers.first_where(it => it.tub == tub)
}

// What a new run could still have.
pub fn Clipboard.to_hand(self, tub: Int) -> Kg {
  if @sticker_on(tub) is none { @left(tub) } else { 0 }
}

// Returns the number that's typed for each of a grind's tubs, and what that takes.
pub fn Clipboard.dip(self, grind: Grind) -> List<(Int, Taken)> {
  batches = @lines.filter(it => it.is_batch())
  [grind.dips.0, grind.dips.1].filter_map(dip => {
    Dip { pick, helping } = try dip
    is_wild = pick % 8 == 7 or batches.is_empty()
    number = if is_wild { Int(pick) / 8 } else { batches[Int(pick) % batches.size].number }
    tub = @lines.first_where(it => it.number == number)?.tub else number
    hundredths = match helping {
      :sliver => 1
      :half => @left(tub).units / 2
      :all => @left(tub).units
      :too_much => @left(tub).units + 1
    }

    (number, Taken { tub, weight: Weight.of(Kg.units(hundredths)) else 0.01 })
  })
}

// Whether standing runs only have meat that was there for them to take.
pub fn Clipboard.is_possible(self) -> Bool {
  every at, line in @lines {
    not line.is_batch()
      or (Set.of(line.taken.map(it => it.tub)).size == line.taken.size and every it in line.taken {
        @tub(it.tub) is some(source) and source < at and @left(it.tub) >= 0
      })
  }
}

// ## What travels

pub data Stuff { residues: Set<Residue> = Set(), recalls: Set<Recalled> = Set() }

fn Stuff.mix_in(edit self, other: Stuff) {
  @residues.add_all(other.residues)
  @recalls.add_all(other.recalls)
}

fn Stuff.less(self, other: Stuff) -> Stuff {
  Stuff {
    residues: @residues.difference(other.residues),
    recalls: @recalls.difference(other.recalls),
  }
}

fn Clipboard.ingredients(self, line: Chalked) -> Stuff {
  var found = Stuff {}
  for portion in line.portions() {
    found.residues.add(:lot(portion.lot.name))
    found.residues.add(:species(portion.lot.species))
    found.recalls.add(:delivery(portion.lot))
  }

  for spice in line.grind?.spices() else [] {
    found.recalls.add(:spice(spice))
    for it in Allergen.all {
      if spice.allergens.has(it) or @declared.has((spice, it)) { found.residues.add(:allergen(it)) }
    }
  }

  found
}

pub data Label { made_with: Stuff, picked_up: Stuff }

pub fn Label.has(self, recalled: Recalled) -> Bool {
  @made_with.recalls.has(recalled) or @picked_up.recalls.has(recalled)
}

// Returns a label for each line.
pub fn Clipboard.labels(self) -> List<Label> {
  var labels = List<Label>()
  for line in @lines { labels.push(@label_after(labels, line)) }
  labels
}

// Labels a line as if it came straight after those that have these labels.
fn Clipboard.label_after(self, labels: [Label], line: Chalked) -> Label {
  var made_with = @ingredients(line), met = @uncleaned(line.machine, labels).held
  for it in line.taken {
    source = @tub(it.tub) else continue
    made_with.mix_in(labels[source].made_with)
    met.mix_in(labels[source].picked_up)
  }

  Label { made_with, picked_up: met.less(made_with) }
}

pub data Uncleaned { cleaned_at: Moment?, batches: List<Chalked>, held: Stuff }

// What a machine had been through, after the lines that have these labels.
pub fn Clipboard.uncleaned(self, machine: Machine, labels: [Label]) -> Uncleaned {
  var found = Uncleaned { cleaned_at: none, batches: [], held: Stuff {} }
  for at, line in reverse @lines[..labels.size] {
    if line.is_crossed_out or line.machine != machine { continue }
    if line.grind is none { return Uncleaned { ..found, cleaned_at: line.at } }
    found.batches.insert(0, line)
    found.held.mix_in(labels[at].made_with)
    found.held.mix_in(labels[at].picked_up)
  }

  found
}

// Each pair is what was gained, and what was lost.
pub data Relabel {
  batch: Int,
  made_with: (Set<Residue>, Set<Residue>),
  picked_up: (Set<Residue>, Set<Residue>),
}

pub fn gains_and_losses(was: Stuff, now: Stuff) -> (Set<Residue>, Set<Residue>) {
  (now.less(was).residues, was.less(now).residues)
}

// Looks at every batch on every machine, and returns those that differ, by number. A new line is
// compared with itself, on the machine of the one that was amended.
pub fn Clipboard.relabels_since(self, earlier: Clipboard, amended_at: Int) -> List<Relabel> {
  (old_labels, labels) = (earlier.labels(), @labels())
  var relabels = List<Relabel>()
  for at, line in @lines {
    if not line.is_batch() { continue }
    was = match earlier.lines.find_where(it => it.number == line.number) {
      some(earlier_at) => old_labels[earlier_at]
      none => earlier.label_after(old_labels[..amended_at], Chalked {
        ..line,
        machine: earlier.lines[amended_at].machine,
      })
    }

    relabel = Relabel {
      batch: line.number,
      made_with: gains_and_losses(was.made_with, labels[at].made_with),
      picked_up: gains_and_losses(was.picked_up, labels[at].picked_up),
    }

    if relabel.made_with != (Set(), Set()) or relabel.picked_up != (Set(), Set()) {
      relabels.push(relabel)
    }
  }

  relabels.sorted_by(it => it.batch)
}

pub data Recall { line: Chalked, is_used: Bool, left: Kg, came_in: List<Int> }

pub fn Clipboard.recall(self, recalled: Recalled) -> List<Recall> {
  labels = @labels()
  var affected = List<Recall>()
  for at, line in @lines {
    if not line.is_batch() or not labels[at].has(recalled) { continue }
    affected.push(Recall {
      line,
      is_used: labels[at].made_with.recalls.has(recalled),
      left: @left(line.tub),
      came_in: line.taken
        .map(it => it.tub)
        .filter(tub => @tub(tub) is some(source) and labels[source].has(recalled)),
    })
  }

  affected
}
