// The fields that describe a run, and its rows of meat.
import editing { Draft }
import icons
import ../../src/block { Pick }
import ../../src/entry { Kg, Meat, Run, Weight }
import ../../src/lots { Lot }
import ../../src/recipes { Recipe }
import ../../src/seasonings { Seasoning }
import ../../src/tub_picks { Lookup, Offer, Tub }
import ./chosen_tubs { TubPick }
import ./edited_lots
import ./recipe_forms { SeasoningBoxes }
import ./recipe_ticks { ProductField, SeasoningFields }
import ./tags { kilos, lot_label }
import ./tub_fields { TubFields }

// `from_recipe` has the ticks that the last recipe made. It and the picks have to be in the same
// draft as `run`, so that it never comes back without them.
pub view RunFields(
  edit run: Draft<Run>,
  edit from_recipe: Draft<List<Text>>,
  edit picks: Draft<List<Pick>>,
  edit tubs_seen: Draft<List<TubPick>>,
  book: [Recipe],
  stock: [Lot],
  offers: [Offer],
  lookups: [Lookup],
  shelf: [Seasoning],
  offers_retired: Bool = false,
  on.book_in,
) {
  live rows = @run.meats.size + @run.tubs.size

  // Picking a lot in a second row doesn't accept an edit for the first.
  fn note_pick(id: Str) {
    lot = stock.first_where(it => it.id == id) else return
    if edited_lots.rows_with(@run, id) == 1 { edited_lots.accept(edit @picks, lot) }
  }

  fn note_tub(at: Int, tub: Tub) {
    number = @run.tubs[at].tub_number.value() else return
    if chosen_tubs.numbers_in(@run).count(it => it == number) == 1 {
      chosen_tubs.accept(edit @tubs_seen, number, tub.filling)
    }
  }

  // A form opens with a row for a lot, which tubs alone don't need.
  fn add_tub() {
    if @rows == 1 {
      @run.meats.retain(it => it.lot_id.text() != "" or it.weight.text() != "")
    }

    _ = @run.tubs.add()
  }

  <ProductField run={edit @run} from_recipe={edit @from_recipe} book={book}/>
  <fieldset class="meats">
    <legend>"Meat, and its weight in kg"</legend>
    for at, _meat in @run.meats key at {
      <div class="meat">
        <MeatFields
          meat={edit @run.meats[at]}
          position={at + 1}
          stock={stock}
          on.pick={note_pick(value)}
        />
        if @rows > 1 {
          <RemoveButton label="Remove lot {at + 1}" on.remove={_ = @run.meats.remove(at)}/>
        }
      </div>
    }
    for at, _scoop in @run.tubs key at {
      <TubFields
        scoop={edit @run.tubs[at]}
        position={at + 1}
        offers={offers}
        lookups={lookups}
        on.pick={note_tub(at, value)}
      >
        if @rows > 1 {
          <RemoveButton label="Remove tub {at + 1}" on.remove={_ = @run.tubs.remove(at)}/>
        }
      </TubFields>
    }
    <div class="row">
      <button type="button" on.click={_ = @run.meats.add()}>
        if @run.meats.is_empty() { "Add a lot" } else { "Add another lot" }
      </button>
      <button type="button" disabled={@rows >= 12} on.click={add_tub()}>"Add a tub"</button>
      <button type="button" class="link" on.click={on.book_in()}>"Book in a new delivery"</button>
      <output class="end number">
        "Total {kilos(@run.meats.sum(it => entered(it.weight)) + @run.tubs.sum(it => entered(it.weight)))}"
      </output>
    </div>
  </fieldset>
  <SeasoningFields
    run={edit @run}
    from_recipe={edit @from_recipe}
    book={book}
    shelf={shelf}
    offers_retired={offers_retired}
  />
}

fn entered(weight: Draft<Weight>) -> Kg { Kg(weight.value() else return 0) }

view RemoveButton(label: Str, on.remove) {
  <button
    type="button"
    class="ghost"
    aria-label={label}
    on.click={
      // The next row moves up under the second press of a double one.
      if event.click_count <= 1 { on.remove() }
    }
  >
    <icons.Icon name={icons.x}/>
  </button>
}

view MeatFields(edit meat: Draft<Meat>, position: Int, stock: [Lot], on.pick: Text) {
  <div class="lot">
    <select
      aria-label="Lot {position}"
      value={edit @meat.lot_id}
      on.change={on.pick(@meat.lot_id.text())}
      required
    >
      <option value="">"Choose a supplier lot…"</option>
      for lot in stock if not lot.is_used_up { <option value={lot.id}>{label_of(lot)}</option> }
      for lot in stock if lot.is_used_up {
        <option value={lot.id}>"{label_of(lot)} (used up)"</option>
      }
    </select>
  </div>
  <div class="weight">
    <input
      aria-label="Kilos of lot {position}"
      placeholder="kg"
      inputmode="decimal"
      value={edit @meat.weight}
      required
    />
  </div>
}

fn label_of(lot: Lot) -> Text {
  lot_label(lot.details) + if lot.is_queried { " · QUERIED" } else { "" }
}
