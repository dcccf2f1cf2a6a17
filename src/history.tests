// The proofs in carryover.stet don't cover reading the log, so this plays random days through the
// real mutations, and compares every panel, batch, retrace and trace with a plain model.
import calls { Seen }
import server/saved_state
import ./block { CleaningStep }
import ./contents { Contents }
import ./entry { Kg, Weight }
import ./logbook
import ./lots { lot_of }
import ./panels
import ./roles { Role }
import ./shop { run_of }
import ./state { Grinder, GrinderDetails }
import ./stock { Lot }
import ./tracing
import ./voiding

type Machine = big | small
type Delivery = first | second | third
data Grind { machine: Machine, lot: Delivery, weight: Weight }
type Action = grind(Grind) | clean(Machine) | void(u8) | correct(u8, Grind)

// ## The model
// It's a clipboard, whose lines the head butcher can cross out or write over.

data Chalked {
  number: Int,
  machine: Machine,
  lot: Delivery?,
  weight: Kg = 0,
  is_crossed_out: Bool = false,
}

fn chalk(number: Int, grind: Grind) -> Chalked {
  Chalked { number, machine: grind.machine, lot: grind.lot, weight: grind.weight }
}

fn holds(lines: [Chalked], machine: Machine, lot: Delivery) -> Bool {
  for line in reverse lines {
    if line.is_crossed_out or line.machine != machine { continue }
    if line.lot is none { return false }
    if line.lot == lot { return true }
  }

  false
}

fn picked_up(lines: [Chalked], at: Int) -> List<Delivery> {
  Delivery.all.filter(lot => lines[at].lot != lot and holds(lines[..at], lines[at].machine, lot))
}

fn Chalked.is_batch(self) -> Bool { @lot is not none and not @is_crossed_out }

// ## The comparison

test "the log agrees with a clipboard" (days: List<(Grind, Action, Action)>) {
  set_time_limit(3m)
  var db = fitted_shop(), lines = List<Chalked>()
  for (grind, second, third) in days[..min(days.size, 10)] {
    for action in [Action.grind(grind), second, third] {
      (before, old_lines) = (copy db, copy lines)
      now = Moment.epoch() + 1m * (db.entries.size() + db.retraces.size())
      var tx = saved_state.fake_tx("ruth", now, Role.head_butcher.rank())
      act(edit db, edit tx, edit lines, action)
      saved_state.run_rules(before, db, edit tx)
      expect tx.broken_rule is none

      recorded = db.retraces.all().to_list().filter(it => not before.retraces.has(it.0))
      expect recorded.map(it => it.1.change.batch).sorted() == changed_batches(old_lines, lines)
    }
  }

  compare_carryover(db, lines)
  for lot in Delivery.all { compare_trace(db, lines, lot) }
}

fn fitted_shop() -> State {
  var db = State {}
  for it in Machine.all {
    db.grinders.insert(it.name, Grinder {
      details: GrinderDetails { name: it.name, model: :bench },
    })
  }

  for it in Delivery.all {
    db.lots.insert(it.name, Lot { details: lot_of(it.name, :beef) })
  }

  db
}

fn Grind.run(self) -> Run { run_of("Mince", @lot.name, @weight) }

fn act(edit db: State, edit tx: saved_state.Tx, edit lines: List<Chalked>, action: Action) {
  match action {
    :grind(grind) => {
      seen = Seen.of(panels.carryover_of(db, grind.machine.name))
      lines.push(chalk(block.log_run(edit db, edit tx, seen, grind.run(), ""), grind))
    }
    :clean(machine) => {
      seen = Seen.of(panels.carryover_of(db, machine.name))
      number = block.log_clean_down(edit db, edit tx, seen, CleaningStep.all, "")
      lines.push(Chalked { number, machine, lot: none })
    }
    :void(pick) => {
      at = Int(pick) % lines.size
      if lines[at].is_crossed_out { return }
      seen = Seen.of(voiding.preview_of(db, lines[at].number))
      voiding.void(edit db, edit tx, seen, "A slip")
      lines[at].is_crossed_out = true
    }
    :correct(pick, grind) => {
      at = Int(pick) % lines.size
      if lines[at].lot is none { return }
      seen = Seen.of(voiding.original_of(db, lines[at].number))
      run = Run { ..grind.run(), product: "In place of {lines[at].number}" }
      lines[at] =
        chalk(voiding.correct(edit db, edit tx, seen, run, grind.machine.name, "A slip"), grind)
    }
  }
}

fn changed_batches(old_lines: [Chalked], lines: [Chalked]) -> List<Int> {
  var numbers = List<Int>()
  for at, line in old_lines {
    if line.is_batch() and line == lines[at] and picked_up(old_lines, at) != picked_up(lines, at) {
      numbers.push(line.number)
    }
  }

  numbers.sorted()
}

fn lots_in(contents: Contents) -> List<Delivery> {
  Delivery.all.filter(lot => contents.lots.any(it => it.id == lot.name))
}

fn compare_carryover(db: State, lines: [Chalked]) {
  for machine in Machine.all {
    expect lots_in(panels.carryover_of(db, machine.name).contents)
      == Delivery.all.filter(lot => holds(lines, machine, lot))
  }

  for at, line in lines {
    run = logbook.line_of(db, line.number).run
    expect run.map(it => lots_in(it.picked_up)) == line.lot.map(_ => picked_up(lines, at))
  }
}

fn compare_trace(db: State, lines: [Chalked], lot: Delivery) {
  var affected = List<Chalked>()
  for at, line in lines {
    if line.is_batch() and (line.lot == lot or picked_up(lines, at).has(lot)) {
      affected.push(line)
    }
  }

  found = tracing.trace_of(db, lot.name)
  expect found.batches.map(it => (it.line.number, it.exposure is :used))
    == affected.map(it => (it.number, it.lot == lot))
  expect found.total.weight == affected.sum(it => it.weight)
}
