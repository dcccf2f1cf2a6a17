// The log, as people read it.
import calls
import fields
import extra/data_table { Query, ServerPage }
import ../share/spelling
import ./carryover { Residue }
import ./changed_batches { Retraced }
import ./contents { Contents }
import ./entry { Entry, Kg, Run, Weight }
import ./grinders { Grinder }
import ./history { Mix }
import ./lots { Lot }
import ./meaning
import ./panels { Signed }
import ./seasonings { Seasoning }
import ./soundness { is_sound }
import ./state { State }
import ./tubs

pub data Portion { lot: Lot, weight: Weight }

pub data RunSheet { product: Text, weight: Kg, meats: List<Portion>, seasonings: List<Seasoning> }

pub data Voided { signed: Signed, reason: Text, replacement: Int? }
pub data Corrects { signed: Signed, reason: Text, number: Int }

// `run` is none for a clean-down. A correction is `signed` as the run was when it was first logged.
pub data Line {
  key number: Int,
  tub_number: Int,  // the number that it was first logged under, which is on the tub
  grinder: Grinder,
  signed: Signed,
  note: Text,
  run: RunSheet?,
  voided: Voided?,
  corrects: Corrects?,
  sold: Signed?,  // who marked its tub as sold
}

// `picked_up` is what was carried into a batch, apart from what it's made with. Finding those reads
// back through earlier batches, so they're kept out of a Line, of which a trace has many.
pub data Record { line: Line, made_with: Contents, picked_up: Contents }

pub Record is fields.Fields

pub fn find(db: State, number: Int) -> Entry {
  db.entries.get(number) else fail calls.not_found("There's no entry with that number.")
}

// It gives its entry's tub, grinder, product and weight, and says whether that's voided. If the tub
// is sold, it gives the name and the time on the mark.
pub spec fn Line.is_right(self, db: State) -> Bool {
  entry = db.entries.row(@number) else return false
  if @tub_number != entry.place or @grinder.id != entry.grinder_id { return false }
  if (@voided is none) != (entry.void is none) { return false }
  if @sold != db.sold.row(entry.place)
      .map(it => Signed { by: db.names.row(it.user_id) else "", at: it.at }) {
    return false
  }

  run = @run else return entry.work is :clean_down
  entry.work is :run(logged)
    and run.product == logged.product
    and run.weight == meaning.weight_of(db, @number)
}

spec fn Record.is_right(self, db: State) -> Bool {
  entry = db.entries.row(@line.number) else return false
  @line.is_right(db) and every residue: Residue {
    @made_with.lists(residue) == meaning.is_made_with(db, entry, residue)
      and @picked_up.lists(residue) == meaning.picks_up(db, entry, residue)
  }
}

fn record_of(db: State, number: Int) -> Record {
  claim if succeeds and is_sound(db) { result.line.number == number and result.is_right(db) }

  mix = Mix(db, find(db, number))
  Record {
    line: line_of(db, number),
    made_with: contents.describe(db, mix.made_with),
    picked_up: contents.describe(db, mix.picked_up),
  }
}

pub fn line_of(db: State, number: Int) -> Line {
  claim if succeeds { result.number == number and result.is_right(db) }

  entry = find(db, number)
  Line {
    number,
    tub_number: entry.place,
    grinder: grinders.find(db, entry.grinder_id),
    signed: first_signed(db, entry),
    note: entry.note,
    run: if entry.work is :run(run) { sheet_of(db, run) } else { none },
    voided: entry.void.map(void => Voided {
      signed: Signed(db, void.signed),
      reason: void.reason,
      replacement: replacement_of(db, number),
    }),
    corrects: entry.corrects.map(it => Corrects {
      signed: Signed(db, entry.signed),
      reason: it.reason,
      number: it.number,
    }),
    sold: db.sold.get(entry.place).map(it => Signed(db, it)),
  }
}

fn first_signed(db: State, entry: Entry) -> Signed { Signed(db, find(db, entry.place).signed) }

// Returns the number of the correction that now stands in this entry's place.
pub fn replacement_of(db: State, number: Int) -> Int? {
  (standing, _) = try db.entries.find(it => it.standing, find(db, number).place)
  if standing == number { none } else { standing }
}

fn sheet_of(db: State, run: Run) -> RunSheet {
  RunSheet {
    product: run.product,
    weight: run.weight(),
    meats: run.meats.map(meat => Portion { lot: lots.find(db, meat.lot_id), weight: meat.weight }),
    seasonings: run.seasoning_ids.map(id => seasonings.find(db, id)),
  }
}

// Some meat that went from one batch into another. The rest is about the batch at the other end.
pub data Transfer { key number: Int, tub_number: Int, product: Text, weight: Kg }

fn transfer_with(db: State, number: Int, weight: Kg) -> Transfer {
  entry = find(db, number)
  :run(run) = entry.work else panic("only a run has a tub, or takes from one")
  Transfer { number, tub_number: entry.place, product: run.product, weight }
}

// An entry, and the grinder's carryover just before it. Only a standing run has anything `left`.
pub data Sheet {
  record: Record,
  before: panels.Carryover,
  retraces: List<Retraced>,
  left: Kg?,
  made_from: List<Transfer>,
  made_into: List<Transfer>,
}

export query sheet(db: State, number: Int) -> Sheet {
  claim if succeeds and is_sound(db) and db.entries.row(number) is some(saved) {
    result.record.line.number == number
      and result.record.is_right(db)
      and result.before.is_right(db, saved.grinder_id, saved.place)
      and (if meaning.is_batch(saved) {
        result.left
          == some(if meaning.is_sold(db, saved.place) { 0 } else { meaning.left_of(db, number) })
      } else {
        result.left is none
      })
  }

  entry = find(db, number)
  has_tub = tubs.batch_in(db, entry.place) == number
  takers: List<Int> = if has_tub { tubs.takers_of(db, entry.place) } else { [] }
  left: Kg = if db.sold.has(entry.place) { 0 } else { tubs.left_in(db, entry.place) }
  Sheet {
    record: record_of(db, number),
    before: panels.carryover_at(db, entry.grinder_id, entry.place),
    retraces: changed_batches.retraces_of(db, number),
    left: if has_tub { left } else { none },

    // A voided run's tub may have been voided since, and then no batch stands in it.
    made_from: entry.scoops().map(it => {
      transfer_with(db, tubs.batch_in(db, it.tub_number) else it.tub_number, it.weight)
    }),
    made_into: takers.map(it => transfer_with(db, it, tubs.share_of(db, it, entry.place))),
  }
}

// Each row lists all that its batch picked up, which may be thousands of lots.
const max_page_size = 100

// Gives the newest first.
export query list(db: State, query: Query) -> ServerPage<Record> {
  claim if succeeds { result.rows.size <= 100 }

  (words, grinder_ids) = (query.search_words(), query.filter_values("grinder_id"))
  searches = words.map(word => Search { word, tubs: tubs_made_with(db, word) })
  var numbers = List<Int>()
  for row in db.entries.all_by(it => it.place).reversed() {
    if not grinder_ids.is_empty() and not grinder_ids.has(row.value().grinder_id) { continue }
    if words.is_empty() or has_words(db, row.key(), row.value(), searches) {
      numbers.push(row.key())
    }
  }

  page = Query { ..query, page_size: min(query.page_size, max_page_size) }.page_of(numbers)
  ServerPage {
    rows: page.rows.map(number => record_of(db, number)),
    total: page.total,
    query: page.query,
  }
}

data Search { word: Text, tubs: Set<Int> }

// Of the tubs that were ever taken from, returns those made with a lot that this word finds.
fn tubs_made_with(db: State, word: Str) -> Set<Int> {
  var found = Set<Int>()
  regrinds = Set.of(db.entries.all_by(it => it.tub).keys()).keys()
  taken = Set.of(regrinds.flat_map(it => find(db, it).scoops().map(scoop => scoop.tub_number)))
  for tub_number in taken.keys().sorted() {
    number = tubs.batch_in(db, tub_number) else continue
    :run(run) = find(db, number).work else panic("a batch is a run")
    if run.tubs.any(it => found.has(it.tub_number))
        or run.meats.any(it => spelling.has_word(lots.label_text(db, it.lot_id), word)) {
      found.add(tub_number)
    }
  }

  found
}

fn has_words(db: State, number: Int, entry: Entry, searches: [Search]) -> Bool {
  var text: Text = "{number} {entry.place} {first_signed(db, entry).by} {entry.note} "
  match entry.work {
    :clean_down => text.add("full clean-down")
    :run(run) => {
      text.add(run.product)
      for meat in run.meats { text.add(" {lots.label_text(db, meat.lot_id)}") }
    }
  }

  searches.all(it => {
    spelling.has_word(text, it.word) or entry.scoops().any(scoop => it.tubs.has(scoop.tub_number))
  })
}
