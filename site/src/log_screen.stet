// The whole log, newest first.
import locale
import extra/data_table { FilterOption, Query }
import ../../src/grinders
import ../../src/logbook { Line }
import ./layout { Heading, Shell }
import ./sold_button { SoldButton }
import ./tags { ContentsTags, kilos }

view LogScreen(
  edit search: Text = "",
  edit filter: Text = "",
  edit page: Int = 1,
  edit page_size: Int = 25,
) at "/log" in Shell {
  live machines = await Server.grinders.list()
  live found = await Server.logbook.list(Query {
    search: @search,
    filter: @filter,
    page: @page,
    page_size: @page_size,
  })

  // The server may give smaller pages than were asked for, and the paging has to go by those.
  live query = Query {
    search: @search,
    filter: @filter,
    page: @page,
    page_size: @found.query.page_size,
  }

  live columns =
    columns_for(@machines.map(it => FilterOption { value: it.id, label: it.details.name }))
  live table = data_table.table(
    @found.rows,
    record => "{record.line.number}",
    @columns,
    @query,
    server_total: @found.total,
    is_loading: @found.query != @query,
    on.query: (@search, @filter, @page, @page_size) =
      (value.search, value.filter, value.page, value.page_size),
  )

  <Heading section="Section 2" title="The log"/>
  <div class="row">
    <data_table.Search table={@table} label="Product, lot or cutter"/>
    <data_table.Filter table={@table} field="grinder_id"/>
  </div>
  <data_table.Table
    class="ruled"
    table={@table}
    label="The log"
    empty="Nothing has been logged yet."
  >
    view cell(record, field) {
      match (field, record.line.run) {
        // In a column of its own, the button would be off the side of a tablet.
        ("entry", some(_)) => <div class="row with-button">
          <EntryLink line={record.line}/>
          <SoldButton line={record.line} is_small={true}/>
        </div>
        ("made_with", some(_)) => <span class="made-with">
          <ContentsTags contents={record.made_with}/>
        </span>
        ("picked_up", some(_)) => <span class="picked-up">
          <ContentsTags contents={record.picked_up}/>
        </span>
        else => <LineCell line={record.line} field={field}/>
      }
    }
  </data_table.Table>
  <data_table.Footer table={@table}/>
}

// The log's order is what it means, so it can't be sorted.
fn columns_for(machines: [FilterOption]) -> List<data_table.Column> {
  [
    data_table.column("entry", "Entry", sortable: false, cell_class: "wrap"),
    data_table.column("when", "When", sortable: false),
    data_table.column("grinder_id", "Grinder", sortable: false, options: machines),
    data_table.column("made_with", "Made with", sortable: false, cell_class: "wrap"),
    data_table.column("picked_up", "Picked up", sortable: false, cell_class: "wrap"),
    data_table.column("weight", "Weight", sortable: false, numeric: true),
  ]
}

pub view LineCell(line: Line, field: Str) {
  match (field, line.run) {
    ("entry", _) => <EntryLink line={line}/>
    ("when", _) => <span class="when">
      {locale.date_time(line.signed.at)}<small>{line.signed.by}</small>
    </span>
    ("grinder_id", _) => "{line.grinder.details.name}"
    ("weight", some(run)) => <span class="weight">{kilos(run.weight)}</span>
    else => {}
  }
}

view EntryLink(line: Line) {
  <a
    class="row-link entry"
    class.clean-down={line.run is none}
    class.voided={line.voided is not none}
    href="/log/{line.number}"
  >
    <span class="code">"No. {line.number} "</span>
    <span class="what">{title_of(line)}</span>
    if line.voided is not none { " " <span class="badge danger">"Void"</span> }
    if line.sold is not none { " " <span class="badge sold">"Sold"</span> }
    if line.corrects is not none {
      " " <span class="badge">"Corrected: tub No. {line.tub_number}"</span>
    }
  </a>
}

pub fn title_of(line: Line) -> Text { line.run?.product else "Full clean-down" }
