// The fields that describe a run, and its rows of meat.
import editing { Draft }
import icons
import ../../share/run_limits { max_rows }
import ../../src/entry { Kg, Meat, Run, Weight }
import ../../src/lots { Lot }
import ../../src/tub_picks { Lookup, Tub }
import ./lot_stop
import ./recipe_ticks { ProductField, SeasoningFields }
import ./run_draft { Choices, RunDraft }
import ./tags { kilos, lot_label }
import ./tub_fields { TubFields }
import ./tub_stop

pub view RunFields(edit draft: Draft<RunDraft>, choices: Choices, lookups: [Lookup], on.book_in) {
  live rows = @draft.run.meats.size + @draft.run.tubs.size

  // Picking a lot in a second row doesn't accept an edit for the first.
  fn note_pick(id: Str) {
    lot = choices.stock.first_where(it => it.id == id) else return
    if lot_stop.rows_with(@draft.run, id) == 1 { lot_stop.accept(edit @draft.picks, lot) }
  }

  fn note_tub(at: Int, tub: Tub) {
    number = @draft.run.tubs[at].tub_number.value() else return
    if tub_stop.numbers_in(@draft.run).count(it => it == number) == 1 {
      tub_stop.accept(edit @draft.tubs_seen, number, tub.filling)
    }
  }

  // A form opens with a row for a lot, which tubs alone don't need.
  fn add_tub() {
    if @rows == 1 {
      @draft.run.meats.retain(it => it.lot_id.text() != "" or it.weight.text() != "")
    }

    _ = @draft.run.tubs.add()
  }

  <ProductField run={edit @draft.run} from_recipe={edit @draft.from_recipe} book={choices.book}/>
  <fieldset class="meats">
    <legend>"Meat, and its weight in kg"</legend>
    for at, _meat in @draft.run.meats key at {
      <div class="meat">
        <MeatFields
          meat={edit @draft.run.meats[at]}
          position={at + 1}
          stock={choices.stock}
          on.pick={note_pick(value)}
        />
        if @rows > 1 {
          <RemoveButton label="Remove lot {at + 1}" on.remove={_ = @draft.run.meats.remove(at)}/>
        }
      </div>
    }
    for at, _scoop in @draft.run.tubs key at {
      <TubFields
        scoop={edit @draft.run.tubs[at]}
        position={at + 1}
        offers={choices.offers}
        lookups={lookups}
        on.pick={note_tub(at, value)}
      >
        if @rows > 1 {
          <RemoveButton label="Remove tub {at + 1}" on.remove={_ = @draft.run.tubs.remove(at)}/>
        }
      </TubFields>
    }
    <div class="row">
      <button type="button" on.click={_ = @draft.run.meats.add()}>
        if @draft.run.meats.is_empty() { "Add a lot" } else { "Add another lot" }
      </button>
      <button type="button" disabled={@rows >= max_rows} on.click={add_tub()}>"Add a tub"</button>
      <button type="button" class="link" on.click={on.book_in()}>"Book in a new delivery"</button>
      <output class="end number">"Total {kilos(total_of(@draft.run))}"</output>
    </div>
  </fieldset>
  <SeasoningFields
    run={edit @draft.run}
    from_recipe={edit @draft.from_recipe}
    book={choices.book}
    shelf={choices.shelf}
    offers_retired={choices.correcting is not none}
  />
}

fn total_of(run: Draft<Run>) -> Kg {
  run.meats.sum(it => entered(it.weight)) + run.tubs.sum(it => entered(it.weight))
}

fn entered(weight: Draft<Weight>) -> Kg { Kg(weight.value() else return 0) }

view RemoveButton(label: Str, on.remove) {
  <button
    type="button"
    class="ghost"
    aria-label={label}
    on.click={
      // The next row moves up under the second press of a double one.
      if event.click_count <= 1 { on.remove() }
    }
  >
    <icons.Icon name={icons.x}/>
  </button>
}

view MeatFields(edit meat: Draft<Meat>, position: Int, stock: [Lot], on.pick: Text) {
  <div class="lot">
    <select
      aria-label="Lot {position}"
      value={edit @meat.lot_id}
      on.change={on.pick(@meat.lot_id.text())}
      required
    >
      <option value="">"Choose a supplier lot…"</option>
      for lot in stock if not lot.is_used_up { <option value={lot.id}>{label_of(lot)}</option> }
      for lot in stock if lot.is_used_up {
        <option value={lot.id}>"{label_of(lot)} (used up)"</option>
      }
    </select>
  </div>
  <div class="weight">
    <input
      aria-label="Kilos of lot {position}"
      placeholder="kg"
      inputmode="decimal"
      value={edit @meat.weight}
      required
    />
  </div>
}

fn label_of(lot: Lot) -> Text {
  lot_label(lot.details) + if lot.is_queried { " · QUERIED" } else { "" }
}
