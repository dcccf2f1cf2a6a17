// This plays random days through the real mutations and rules, and compares what the real queries
// give with the plain model in clipboard.tests.
import calls { Seen }
import error
import server/saved_state { Tx }
import ./bare_state { broken_rule, tx_of }
import ./block { CleaningStep }
import ./changed_batches { ChangedBatch }
import ./clipboard {
  Chalked, Clipboard, Delivery, Grind, LateAllergen, Machine, Recall, Recalled, Relabel, Spice,
  Sticker, Uncleaned,
}
import ./contents { Contents }
import ./entry { Ingredient, Kg, Meat, Scoop }
import ./logbook
import ./panels { Carryover }
import ./sales
import ./seasonings
import ./state { Grinder, GrinderDetails, Name }
import ./stock { Lot, Seasoning }
import ./tracing { Tally }
import ./tub_picks
import ./void_preview { Preview }
import ./voiding
import ./shop { lot_of, regrind }

// A u8 picks one of the lines so far.
type Action =
  | grind(Grind)
  | clean(Machine)
  | void(u8)
  | correct(u8, Grind)
  | declare(Spice, LateAllergen)

type Marking = mark(u8) | unmark(u8)

data Noted { cause: Int, at: Moment, relabel: Relabel }

// `retraces` is what the model expects the server to have recorded.
data Trial { db: State, board: Clipboard = Clipboard {}, retraces: List<Noted> = [], turn: Int = 0 }

test "the log agrees with a clipboard" (days: List<(Grind, Action, Action, Marking?)>) {
  set_time_limit(3m)
  var trial = Trial { db: fitted_shop() }
  for (grind, second, third, marking) in days[..min(days.size, 10)] {
    for action in [Action.grind(grind), second, third] {
      trial.take_turn(action)
      trial.compare_panels()
    }

    if marking is some(it) { trial.mark(it) }
    trial.compare_offers()
  }

  for at in 0..trial.board.lines.size { trial.compare_sheet(at) }
  for lot in Delivery.all { trial.compare_trace(:lot(lot.name), :delivery(lot)) }
  for spice in Spice.all { trial.compare_trace(:seasoning(spice.name), :spice(spice)) }
}

test "a form is stopped just if what it showed has changed" (
  days: List<(Grind, Action)>,
  meanwhile: (Action, Action?),
  flagged: Delivery?,
) {
  set_time_limit(3m)
  var trial = Trial { db: fitted_shop() }
  if days.is_empty() { return }
  for (grind, second) in days[..min(days.size, 4)] {
    for action in [Action.grind(grind), second] { trial.take_turn(action) }
  }

  (earlier, old_board) = (copy trial.db, copy trial.board)
  trial.take_turn(meanwhile.0)
  if meanwhile.1 is some(action) { trial.take_turn(action) }
  if flagged is some(lot) {
    _ = trial.db.lots.update(lot.name, it => { it.is_queried = true })
  }

  for machine in Machine.all {
    shown = panels.one(earlier, machine.name).carryover
    now = panels.one(trial.db, machine.name).carryover
    has_changed = shown != Carryover { ..now, fingerprint: shown.fingerprint }
    run = run_for(Grind { ..days[0].0, is_tubs_alone: false }, "Mince", [])
    (seen, picks) = (Seen.of(shown.fingerprint), Seen.of(block.picks_for(earlier, run)))
    expect has_changed == is_stopped(
      trial.db,
      (db, tx) => _ = block.log_run(edit db, edit tx, machine.name, seen, run, picks, ""),
    )
    expect has_changed == is_stopped(
      trial.db,
      (db, tx) => _ =
        block.log_clean_down(edit db, edit tx, machine.name, seen, CleaningStep.all, ""),
    )
  }

  for line in trial.board.lines {
    if line.is_crossed_out or not earlier.entries.has(line.number) { continue }
    if [old_board, trial.board].any(it => not it.takers(line.tub).is_empty()) { continue }
    shown = voiding.preview_of(earlier, line.number)
    (seen, now) = (Seen.of(shown.fingerprint), voiding.preview_of(trial.db, line.number))
    expect (shown != Preview { ..now, fingerprint: shown.fingerprint }) == is_stopped(
      trial.db,
      (db, tx) => voiding.void(edit db, edit tx, line.number, seen, "A slip"),
    )
  }

  for line in old_board.lines {
    if not line.is_batch() or trial.board.left(line.tub) == 0 { continue }
    run = regrind(line.number, 0.01)
    seen = Seen.of(panels.one(trial.db, "bench").carryover.fingerprint)
    tubs_seen =
      Seen.of(tub_picks.fingerprints_for(earlier, [Scoop { tub_number: line.tub, weight: 1 }]))
    expect (label_on(old_board, line.tub) != label_on(trial.board, line.tub)) == is_stopped(
      trial.db,
      (db, tx) => _ =
        block.log_run(edit db, edit tx, "bench", seen, run, Seen.of([]), "", fillings: tubs_seen),
    )
  }
}

fn label_on(board: Clipboard, tub: Int) -> (Set<Residue>, Set<Residue>) {
  at = board.lines.find_where(it => it.tub == tub and it.is_batch()) else panic("it has meat left")
  labels = board.labels()
  (labels[at].made_with.residues, labels[at].picked_up.residues)
}

fn is_stopped(
  before: State,
  save: fn(edit State, edit Tx) fails calls.CallError | error.Error,
) -> Bool {
  var db = copy before, tx = tx_of("ruth")
  save(edit db, edit tx) catch calls.CallError(e) {
    expect e.code == "changed_elsewhere"
    return true
  }

  false
}

// ## Playing

fn fitted_shop() -> State {
  var db = State {}
  for name in ["Ann", "Bo"] { db.names.insert(name, name) }
  for it in Machine.all {
    db.grinders.insert(it.name, Grinder {
      details: GrinderDetails { name: it.name, model: :bench },
    })
  }

  for it in Delivery.all {
    db.lots.insert(it.name, Lot { details: lot_of(it.name, it.species) })
  }

  for it in Spice.all {
    db.seasonings.insert(it.name, Seasoning { name: it.name, allergens: it.allergens })
  }

  db
}

fn run_for(grind: Grind, product: Name, dips: [(Int, clipboard.Taken)]) -> Run {
  Run {
    product,
    meats: grind.portions().map(it => Meat { lot_id: it.lot.name, weight: it.weight }),
    seasoning_ids: grind.spices().map(it => Text(it.name)),
    tubs: dips.map(((typed, taken)) => Scoop { tub_number: typed, weight: taken.weight }),
  }
}

fn Trial.tubs_seen(self, run: Run) -> Seen<List<Text>> {
  scoops = tubs.with_tub_numbers(@db, run).tubs
  Seen.of(scoops.filter_map(it => tub_picks.filling_of(@db, it.tub_number)?.fingerprint))
}

fn Trial.take_turn(edit self, action: Action) {
  // The clock jumps back and forth by days, which must make no difference to the carryover.
  @turn += 1
  now = Moment.epoch() + 24h * (@turn * 37 % 101)
  var tx = tx_of("ruth", at: now)
  before = copy @db
  match action {
    // The log mustn't stay empty, so a run whose tubs are refused is logged without them.
    :grind(grind) => if not @log(edit tx, grind.machine, grind) {
      expect @log(edit tx, grind.machine, Grind { ..grind, dips: (none, none) })
    }
    :clean(machine) => expect @log(edit tx, machine, none)
    :void(pick) => @void(edit tx, Int(pick) % @board.lines.size)
    :correct(pick, grind) => @correct(edit tx, Int(pick) % @board.lines.size, grind)
    :declare(spice, late) => {
      seasonings.declare(edit @db, edit tx, spice.name, [late.allergen])
      @board.declared.push((spice, late.allergen))
    }
  }

  expect broken_rule(before, @db, edit tx) == ""
  expect @db.retraces.size() == @retraces.size
}

// Returns whether it was accepted.
fn Trial.log(edit self, edit tx: Tx, machine: Machine, grind: Grind?) -> Bool {
  seen = Seen.of(panels.one(@db, machine.name).carryover.fingerprint)
  dips = grind.map(it => @board.dip(it)) else []
  var board = copy @board
  number = board.next_number()
  board.lines.push(Chalked {
    number,
    tub: number,
    at: tx.now,
    machine,
    grind,
    taken: dips.map(it => it.1),
  })

  is_allowed = board.is_possible() and dips.all(it => board.sticker_on(it.1.tub) is none)
  if grind is some(it) {
    run = run_for(it, "Mince", dips)
    (picks, tubs_seen) = (Seen.of(block.picks_for(@db, run)), @tubs_seen(run))
    logged = block.log_run(
      edit @db,
      edit tx,
      machine.name,
      seen,
      run,
      picks,
      "",
      fillings: tubs_seen,
    ) catch calls.CallError(e) {
      expect e.kind is :invalid and not is_allowed
      return false
    }

    expect logged == number and is_allowed
  } else {
    expect block.log_clean_down(edit @db, edit tx, machine.name, seen, CleaningStep.all, "")
      == number
  }

  @board = board
  true
}

fn Trial.void(edit self, edit tx: Tx, at: Int) {
  earlier = copy @board
  line = earlier.lines[at]
  if not line.is_crossed_out and earlier.takers(line.tub).first() is some(taker) {
    expect voiding.void(
      edit @db,
      edit tx,
      line.number,
      Seen.of(""),
      "A slip",
    ) fails calls.CallError(e) and e.message.contains("No. {taker.number}")
    return
  }

  preview = voiding.preview_of(@db, line.number)
  seen = Seen.of(preview.fingerprint)
  if line.is_crossed_out {
    expect voiding.void(edit @db, edit tx, line.number, seen, "A slip") fails calls.CallError(e)
      and e.message.contains("already been voided")
    return
  }

  voiding.void(edit @db, edit tx, line.number, seen, "A slip")
  @board.lines[at].is_crossed_out = true
  relabels = @board.relabels_since(earlier, at)
  expect preview.batches.map(relabel_for).sorted_by(it => it.batch) == relabels
  compare_panel_changes(preview, line.machine, earlier, @board)
  @retraces += relabels.map(relabel => Noted { cause: line.number, at: tx.now, relabel })
}

fn Trial.correct(edit self, edit tx: Tx, at: Int, grind: Grind) {
  earlier = copy @board
  (wrong, number) = (earlier.lines[at], earlier.next_number())
  seen = Seen.of(voiding.original_of(@db, wrong.number)) catch _ {
    expect wrong.grind is none
    return
  }

  var board = copy earlier
  board.lines[at].is_crossed_out = true
  (dips, machine) = (board.dip(grind), grind.machine)
  last = earlier.lines.find_last_where(it => it.tub == wrong.tub) else panic("`wrong` is there")
  board.lines.insert(last + 1, Chalked {
    number,
    tub: wrong.tub,
    at: tx.now,
    machine,
    grind,
    taken: dips.map(it => it.1),
  })

  run = run_for(grind, "In place of {wrong.number}", dips)
  (picks, tubs_seen) = (Seen.of(block.picks_for(@db, run)), @tubs_seen(run))
  is_replaced =
    earlier.lines.any(it => it.tub == wrong.tub and it != wrong and not it.is_crossed_out)
  saved = voiding.correct(
    edit @db,
    edit tx,
    seen,
    run,
    picks,
    machine.name,
    "A slip",
    fillings: tubs_seen,
  ) catch calls.CallError(e) {
    expect if is_replaced {
      e.message.contains("already been corrected")
    } else {
      e.kind is :invalid and not board.is_possible()
    }

    return
  }

  expect saved == number and not is_replaced and board.is_possible()
  @board = board
  relabels = @board.relabels_since(earlier, at)
  @retraces += relabels.map(relabel => Noted { cause: number, at: tx.now, relabel })
}

fn Trial.mark(edit self, marking: Marking) {
  @turn += 1
  (by, at) = (if @turn % 2 == 0 { "Ann" } else { "Bo" }, Moment.epoch() + 1h * @turn)
  var tx = tx_of(by, at: at)
  before = copy @db
  match marking {
    :mark(pick) => {
      line = @board.lines[Int(pick) % @board.lines.size]
      if @board.tub(line.tub) is none {
        expect sales.mark(edit @db, edit tx, line.number) fails calls.CallError(_)
      } else {
        sales.mark(edit @db, edit tx, line.number)
        if @board.sticker_on(line.tub) is none {
          @board.stickers.push(Sticker { tub: line.tub, by, at })
        }
      }
    }
    :unmark(pick) => {
      line = @board.lines[Int(pick) % @board.lines.size]
      sales.unmark(edit @db, line.number)
      @board.stickers.retain(it => it.tub != line.tub)
    }
  }

  expect broken_rule(before, @db, edit tx) == ""
  expect panels.all(@db) == panels.all(before)
}

// ## Comparing

fn listed_in(contents: Contents) -> Set<Residue> {
  listed = contents.species.map(it => Residue.species(it))
    + contents.lots.map(it => Residue.lot(it.id))
    + contents.allergens.map(it => Residue.allergen(it))
  expect Set.of(listed).size == listed.size
  Set.of(listed)
}

fn relabel_for(batch: ChangedBatch) -> Relabel {
  Relabel {
    batch: batch.number,
    made_with: (listed_in(batch.now_made_with), listed_in(batch.no_longer_made_with)),
    picked_up: (listed_in(batch.gained), listed_in(batch.lost)),
  }
}

fn compare_panel_changes(preview: Preview, own: Machine, before: Clipboard, after: Clipboard) {
  for machine in Machine.all {
    (was, now) =
      (before.uncleaned(machine, before.labels()), after.uncleaned(machine, after.labels()))
    expected = clipboard.gains_and_losses(was.held, now.held)
    other = preview.other_panels.first_where(it => it.grinder_id == machine.name)
    expect (other is not none) == (machine != own and expected != (Set(), Set()))

    shown = if machine == own { preview.panel } else { other?.change else continue }
    expect (listed_in(shown.gained), listed_in(shown.lost)) == expected
    expect shown.is_clean == (now.batches.is_empty() and now.cleaned_at is not none)
  }
}

fn compare_carryover(shown: Carryover, expected: Uncleaned) {
  expect listed_in(shown.contents) == expected.held.residues
  expect shown.cleaned?.at == expected.cleaned_at
  expect shown.batches.map(it => (it.number, it.tub_number, it.weight))
    == expected.batches.map(it => (it.number, it.tub, it.weight()))
}

fn Trial.compare_panels(self) {
  (shown, labels) = (panels.all(@db), @board.labels())
  expect shown.map(it => it.grinder.id) == Machine.all.map(it => Text(it.name))
  for at, machine in Machine.all {
    compare_carryover(shown[at].carryover, @board.uncleaned(machine, labels))
  }
}

fn Trial.compare_offers(self) {
  expected = @board.lines.reversed().filter(it => it.is_batch() and @board.to_hand(it.tub) > 0)
  expect tub_picks.choices(@db, none).map(it => (it.tub_number, it.left))
    == expected[..min(expected.size, 20)].map(it => (it.tub, @board.to_hand(it.tub)))
}

fn Trial.compare_sheet(self, at: Int) {
  (line, labels) = (@board.lines[at], @board.labels())
  sheet = logbook.sheet(@db, line.number)
  expect sheet.record.line.tub_number == line.tub
    and sheet.record.line.grinder.id == line.machine.name
  expect (sheet.record.line.voided is not none) == line.is_crossed_out
  expect sheet.record.line.run.map(
    it => (it.weight, listed_in(sheet.record.made_with), listed_in(sheet.record.picked_up))
  )
    == line.grind.map(
      _ => (line.weight(), labels[at].made_with.residues, labels[at].picked_up.residues)
    )
  compare_carryover(sheet.before, @board.uncleaned(line.machine, labels[..at]))
  expect sheet.made_from.map(it => (it.tub_number, it.weight))
    == line.taken.map(it => (it.tub, Kg(it.weight)))
  expect sheet.record.line.sold.map(it => Sticker { tub: line.tub, by: it.by, at: it.at })
    == @board.sticker_on(line.tub)
  if line.is_batch() {
    expect sheet.left == @board.to_hand(line.tub)
    expect sheet.made_into.map(it => it.number)
      == @board.takers(line.tub).map(it => it.number).sorted()
  }

  shown =
    sheet.retraces.map(it => Noted { cause: it.cause, at: it.at, relabel: relabel_for(it.batch) })
  expected = @retraces.filter(it => it.cause == line.number or it.relabel.batch == line.number)
  expect shown.sorted_by(it => (it.at, it.relabel.batch))
    == expected.sorted_by(it => (it.at, it.relabel.batch))
}

fn Trial.compare_trace(self, ingredient: Ingredient, recalled: Recalled) {
  (found, affected) = (tracing.trace_of(@db, ingredient), @board.recall(recalled))
  expect found.batches.map(it => (it.line.number, it.exposure.name, it.left, it.brought_by))
    == affected.map(
      it => (it.line.number, if it.is_used { "used" } else { "followed" }, it.left, it.came_in)
    )
  expect found.total == tally_of(affected)
  expect found.used == tally_of(affected.filter(it => it.is_used))
  expect found.followed == tally_of(affected.filter(it => not it.is_used))

  labels = @board.labels()
  holding = Machine.all.filter(it => @board.uncleaned(it, labels).held.recalls.has(recalled))
  expect found.still_in == holding.map(it => Text(it.name))

  var crossed_out = List<Int>()
  for at, line in @board.lines {
    if line.is_crossed_out and labels[at].made_with.recalls.has(recalled) {
      crossed_out.push(line.number)
    }
  }

  expect found.voided.map(it => it.number) == crossed_out.sorted()
}

fn tally_of(batches: [Recall]) -> Tally {
  Tally { batches: batches.size, weight: batches.sum(it => it.left) }
}
