// Every lot that has been booked in.
import extra/data_table { Query }
import ../../src/lots { Lot }
import ./layout { HeadButcherOnly, Heading, Shell }
import ./lot_forms { LotEditor, NewLotDialog }

const columns = [
  data_table.column("code", "Lot", sortable: false),
  data_table.column("supplier", "From", sortable: false, cell_class: "wrap"),
  data_table.column("meat", "Meat", sortable: false, cell_class: "wrap"),
  data_table.column("status", "Status", sortable: false),
  data_table.actions_column("Actions", width: 290),
]

view LotsScreen(
  edit search: Text = "",
  edit page: Int = 1,
  edit page_size: Int = 25,
) at "/lots" in Shell {
  live query = Query { search: @search, page: @page, page_size: @page_size }
  live found = await Server.lots.list(Query { search: @search, page: @page, page_size: @page_size })
  live table = data_table.table(
    @found.rows,
    lot => lot.id,
    columns,
    @query,
    server_total: @found.total,
    is_loading: @found.query != @query,
    on.query: (@search, @page, @page_size) = (value.search, value.page, value.page_size),
  )
  var is_adding = false
  var edited_id: Text? = none

  <Heading section="Section 3" title="Supplier lots">
    <button class="primary" on.click={@is_adding = true}>"Book in a lot"</button>
  </Heading>
  <data_table.Search table={@table} label="Code, supplier or meat"/>
  <data_table.Table
    class="ruled"
    table={@table}
    label="Supplier lots"
    empty="No lots have been booked in yet."
  >
    view cell(lot, field) {
      match field {
        "code" => <span class="code">{lot.details.code}</span>
        "supplier" => "{lot.details.supplier}"
        "meat" => "{lot.details.species.label}, {lot.details.cut}"
        "status" => <LotStatus lot={lot}/>
        else => <LotButtons lot={lot} on.edit={@edited_id = lot.id}/>
      }
    }
  </data_table.Table>
  <data_table.Footer table={@table}/>

  if @is_adding { <NewLotDialog on.close={@is_adding = false}/> }
  for lot in @found.rows if lot.id == @edited_id {
    <LotEditor lot={lot} on.close={@edited_id = none}/>
  }
}

view LotStatus(lot: Lot) {
  <span class="tags">
    if lot.is_used_up { <span class="muted">"Used up"</span> } else { "In stock" }
    if lot.is_queried { <span class="badge danger">"Queried"</span> }
  </span>
}

view LotButtons(lot: Lot, on.edit) {
  live code = lot.details.code

  <div class="row row-buttons">
    if not lot.is_logged {
      if lot.is_queried {
        <HeadButcherOnly><EditButton code={@code} on.click={on.edit()}/></HeadButcherOnly>
      } else {
        <EditButton code={@code} on.click={on.edit()}/>
      }
    }
    status = if lot.is_used_up { "in stock" } else { "used up" }
    <button
      class="small"
      aria-label="Mark {@code} {status}"
      on.click={await Server.lots.set_used_up(lot.id, not lot.is_used_up)}
    >
      "Mark {status}"
    </button>
    <HeadButcherOnly>
      <a class="button small" href="/lots/{lot.id}" aria-label="Trace {@code}">"Trace"</a>
    </HeadButcherOnly>
  </div>
}

view EditButton(code: Str, ...button) {
  <button class="small" aria-label="Edit {code}" ...>"Edit"</button>
}
