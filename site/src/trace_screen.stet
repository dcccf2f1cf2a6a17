// The head butcher's answer to a supplier: every batch that a lot has touched.
import browser
import csv
import locale
import extra/data_table
import ../../src/carryover { Exposure }
import ../../src/logbook { Line }
import ../../src/lots { Lot }
import ../../src/tracing { LotTrace, Tally }
import ./layout { Heading, Shell }
import ./log_screen { LineCell, title_of }
import ./tags { kilos, lot_label, product_and_tub }

const columns = [
  data_table.column("entry", "Batch", cell_class: "wrap", has_data: false),
  data_table.column("exposure", "Contact", sortable: false),
  data_table.column("grinder_id", "Grinder", has_data: false),
  data_table.column("when", "When", has_data: false),
  data_table.column("weight", "Weight", numeric: true, has_data: false),
]

table contact(exposure: Exposure) -> Str {
  :used     => "Used it"
  :followed => "Followed it"
  :clear    => "None"
}

view TraceScreen(id: Text) at "/lots/{id}" in Shell {
  live found = await Server.tracing.of_lot(id)
  live lot = @found.lot.details

  // The rows are all on one page, so that a printout has every batch.
  var query = data_table.Query { page_size: 1_000_000 }
  live table = data_table.table(
    @found.trace.batches,
    batch => "{batch.line.number}",
    columns,
    @query,
    on.query: @query = value,
  )

  <Heading
    section="Trace · {@lot.supplier} · {@lot.species.label}, {@lot.cut}"
    title="Lot {@lot.code}"
  >
    <button on.click={Files.download(File([spreadsheet(@found)], "trace.csv"))}>"Download"</button>
    <button on.click={Window.print()}>"Print"</button>
    <button
      class.primary={not @found.lot.is_queried}
      on.click={await Server.tracing.set_queried(id, not @found.lot.is_queried)}
    >
      if @found.lot.is_queried { "Lift the query" } else { "Flag as queried" }
    </button>
  </Heading>
  if not @found.namesakes.is_empty() { <Namesakes lots={@found.namesakes}/> }
  <dl class="tallies">
    <TallyBox label="Used it" tally={@found.trace.used}/>
    <TallyBox label="Followed it" tally={@found.trace.followed}/>
    <TallyBox label="Total affected" tally={@found.trace.total}/>
  </dl>
  if not @found.trace.still_in.is_empty() {
    <div class="caution">
      <h3>"Still in {locale.list(@found.trace.still_in)}"</h3>
      <p>"Every batch ground there joins this list, until a clean-down is logged."</p>
    </div>
  }
  <data_table.Table
    class="ruled"
    table={@table}
    label="Affected batches"
    empty="No batch has used this lot."
  >
    view cell(batch, field) {
      if field == "exposure" {
        <span
          class="badge contact"
          class.danger={batch.exposure is :used}
          class.warning={batch.exposure is :followed}
        >
          {contact(batch.exposure)}
        </span>
      } else {
        <LineCell line={batch.line} field={field}/>
      }
    }
  </data_table.Table>
  if not @found.trace.voided.is_empty() { <VoidedRuns lines={@found.trace.voided}/> }
}

view Namesakes(lots: [Lot]) {
  <section class="caution namesakes">
    <h3>"Other lots have this code"</h3>
    <p>"They add nothing to this trace. If they're the same delivery, trace them too."</p>
    for lot in lots {
      <p><a href="/lots/{lot.id}">{lot_label(lot.details)}</a></p>
    }
  </section>
}

view TallyBox(label: Str, tally: Tally) {
  <div>
    <dt>{label}</dt>
    <dd class="kilos">{kilos(tally.weight)}</dd>
    <dd>{tally.batches.with_noun("batch", "batches")}</dd>
  </div>
}

view VoidedRuns(lines: [Line]) {
  <section class="not-counted">
    <h2>"Voided, and not counted"</h2>
    for line in lines {
      <p>
        <a href="/log/{line.number}">
          "No. {line.number} {product_and_tub(title_of(line), line.number, line.tub_number)}"
        </a>
        ": {line.voided?.reason else ""}"
      </p>
    }
  </section>
}

fn spreadsheet(found: LotTrace) -> Text {
  var sheet = csv.Writer.for_people(',', [:words, :codes])
  sheet.write_row([
    "Supplier", "Lot", "Batch", "Tub marked", "Product", "Contact", "Grinder", "When", "Cutter",
    "Weight (kg)",
  ])
  for batch in found.trace.batches {
    (lot, line) = (found.lot.details, batch.line)
    run = line.run else panic("only a run is traced")
    sheet.write_row([
      lot.supplier,
      lot.code,
      "{line.number}",
      "{line.tub_number}",
      run.product,
      contact(batch.exposure),
      line.grinder.details.name,
      locale.date_time(line.signed.at),
      line.signed.by,
      "{run.weight}",
    ])
  }

  "\u{feff}{sheet.take_text()}"  // Excel needs the byte-order mark.
}
