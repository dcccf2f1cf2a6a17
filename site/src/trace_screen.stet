// The head butcher's answer to a supplier: every batch that a lot or a seasoning has touched.
import browser
import csv
import locale
import extra/data_table
import ../../src/carryover { Exposure }
import ../../src/logbook { Line }
import ../../src/lots { Lot }
import ../../src/tracing { Tally, Trace }
import ./layout { Heading, Shell }
import ./log_screen { LineCell, title_of }
import ./tags { kilos, lot_label, product_and_tub }

const columns = [
  data_table.column("entry", "Batch", cell_class: "wrap", has_data: false),
  data_table.column("exposure", "Contact", sortable: false),
  data_table.column("grinder_id", "Grinder", has_data: false),
  data_table.column("when", "When", has_data: false),
  data_table.column("weight", "Weight", numeric: true, has_data: false),
  data_table.column("left", "Left", sortable: false, numeric: true),
]

table contact(exposure: Exposure) -> Str {
  :used     => "Used it"
  :followed => "Followed it"
  :clear    => "None"
}

view LotTraceScreen(id: Text) at "/lots/{id}" in Shell {
  live found = await Server.tracing.of_lot(id)
  live lot = @found.lot.details

  <Heading
    section="Trace · {@lot.supplier} · {@lot.species.label}, {@lot.cut}"
    title="Lot {@lot.code}"
  >
    <CopyButtons trace={@found.trace} subject={[("Supplier", @lot.supplier), ("Lot", @lot.code)]}/>
    <button
      class.primary={not @found.lot.is_queried}
      on.click={await Server.tracing.set_queried(id, not @found.lot.is_queried)}
    >
      if @found.lot.is_queried { "Lift the query" } else { "Flag as queried" }
    </button>
  </Heading>
  if not @found.namesakes.is_empty() { <Namesakes lots={@found.namesakes}/> }
  <Findings found={@found.trace} empty="No batch has used this lot."/>
}

view SeasoningTraceScreen(id: Text) at "/recipes/seasonings/{id}" in Shell {
  live found = await Server.tracing.of_seasoning(id)
  live name = @found.seasoning.name
  live labels = @found.seasoning.allergens.map(it => Text(it.label))
  live allergens: Text = if @labels.is_empty() { "None" } else { @labels.join(", ") }

  <Heading section="Trace · Seasoning · Allergens: {@allergens}" title={@name}>
    <CopyButtons trace={@found.trace} subject={[("Seasoning", @name), ("Allergens", @allergens)]}/>
  </Heading>
  <Findings found={@found.trace} empty="No batch has used this seasoning."/>
}

// `subject` has the heading and the value of each column that says what was traced.
view CopyButtons(trace: Trace, subject: List<(Text, Text)>) {
  <button on.click={Files.download(File([spreadsheet(trace, subject)], "trace.csv"))}>
    "Download"
  </button>
  <button on.click={Window.print()}>"Print"</button>
}

view Findings(found: Trace, empty: Str) {
  // The rows are all on one page, so that a printout has every batch.
  var query = data_table.Query { page_size: 1_000_000 }
  live table = data_table.table(
    found.batches,
    batch => "{batch.line.number}",
    columns,
    @query,
    on.query: @query = value,
  )

  <dl class="tallies">
    <TallyBox label="Used it" tally={found.used}/>
    <TallyBox label="Followed it" tally={found.followed}/>
    <TallyBox label="Total affected" tally={found.total}/>
  </dl>
  if found.batches.any(it => it.left != it.line.run?.weight) {
    <p class="muted">
      "These add up what's left of each batch, so meat that was ground again counts once."
    </p>
  }
  if found.batches.any(it => it.line.sold is not none) {
    <p class="muted">
      "Meat that's been sold still counts here, so Left is all that wasn't ground again."
    </p>
  }
  if not found.still_in.is_empty() {
    <div class="caution">
      <h3>"Still in {locale.list(found.still_in)}"</h3>
      <p>"Every batch ground there joins this list, until a clean-down is logged."</p>
    </div>
  }
  <data_table.Table class="ruled" table={@table} label="Affected batches" empty={empty}>
    view cell(batch, field) {
      if field == "exposure" {
        <span
          class="badge contact"
          class.danger={batch.exposure is :used}
          class.warning={batch.exposure is :followed}
        >
          {contact(batch.exposure)}
        </span>
        for tub in batch.brought_by { <small class="brought-by">"From tub No. {tub}"</small> }
      } else if field == "left" {
        <span class="left">{kilos(batch.left)}</span>
      } else {
        <LineCell line={batch.line} field={field}/>
      }
    }
  </data_table.Table>
  if not found.voided.is_empty() { <VoidedRuns lines={found.voided}/> }
}

view Namesakes(lots: [Lot]) {
  <section class="caution namesakes">
    <h3>"Other lots have this code"</h3>
    <p>"They add nothing to this trace. If they're the same delivery, trace them too."</p>
    for lot in lots {
      <p><a href="/lots/{lot.id}">{lot_label(lot.details)}</a></p>
    }
  </section>
}

view TallyBox(label: Str, tally: Tally) {
  <div>
    <dt>{label}</dt>
    <dd class="kilos">{kilos(tally.weight)}</dd>
    <dd>{tally.batches.with_noun("batch", "batches")}</dd>
  </div>
}

view VoidedRuns(lines: [Line]) {
  <section class="not-counted">
    <h2>"Voided, and not counted"</h2>
    for line in lines {
      <p>
        <a href="/log/{line.number}">
          "No. {line.number} {product_and_tub(title_of(line), line.number, line.tub_number)}"
        </a>
        ": {line.voided?.reason else ""}"
      </p>
    }
  </section>
}

fn spreadsheet(found: Trace, subject: [(Text, Text)]) -> Text {
  var sheet = csv.Writer.for_people(',', [:words, :codes])
  sheet.write_row(
    subject.map(it => it.0)
      + ["Batch", "Tub marked", "Product", "Contact", "Grinder", "When", "Cutter", "Weight (kg)"]
      + ["Left (kg)", "Came in", "Sold"]
  )
  for batch in found.batches {
    line = batch.line
    run = line.run else panic("only a run is traced")
    sheet.write_row(
      subject.map(it => it.1) + [
        "{line.number}",
        "{line.tub_number}",
        run.product,
        contact(batch.exposure),
        line.grinder.details.name,
        locale.date_time(line.signed.at),
        line.signed.by,
        "{run.weight}",
        "{batch.left}",
        batch.brought_by.map(it => Text("Tub No. {it}")).join(", "),
        if line.sold is none { "" } else { "Yes" },
      ]
    )
  }

  "\u{feff}{sheet.take_text()}"  // Excel needs the byte-order mark.
}
