// A row of a run's form that takes from an earlier batch's tub.
import editing { Draft }
import ../../share/run_limits { max_kilos }
import ../../src/entry { Scoop, Weight }
import ../../src/tub_picks { Lookup, Offer, Tub }
import ./tags { kilos }
import ./tub_stop { FillingTags }

// A tub counts as picked once the row has shown what's in it. Its children follow the fields.
pub view TubFields(
  edit scoop: Draft<Scoop>,
  position: Int,
  offers: [Offer],
  lookups: [Lookup],
  on.pick: Tub,
  children: view(),
) {
  live number = @scoop.tub_number.value()
  live answer = tub_stop.answer_for(lookups, @number)

  // The number that the person has just entered, and what the weight's field had in it then.
  var awaited: (Int, Text)? = none

  fn await_answer() {
    @awaited = @scoop.tub_number.value().map(it => (it, Text(@scoop.weight.text())))
  }

  task fill_in {
    restart on @answer, @awaited

    (entered, weight) = @awaited else return
    if @answer is none { return }
    @awaited = none
    if entered != @number { return }
    some(:found(tub)) = @answer else return
    on.pick(tub)
    if @scoop.weight.text() != weight { return }

    // A tub may hold more than one row can take.
    if Weight.of(min(tub.offer.left, max_kilos)) is some(all) {
      @scoop.weight.set(all)
    } else {
      editing.enter(edit @scoop.weight, "")
    }
  }

  <div class="tub">
    <div class="fields">
      <div class="choice">
        <select
          aria-label="Tub {position}"
          value={@number else 0}
          on.change={
            editing.enter(edit @scoop.tub_number, if value == 0 { "" } else { "{value}" })
            await_answer()
          }
        >
          <option value={0}>"Choose a tub, or enter its number…"</option>
          if @number is some(other)
              and other != 0
              and not offers.any(it => it.tub_number == other) {
            <option value={other}>
              if @answer is some(:found(tub)) { {label_of(tub.offer)} } else { "No. {other}" }
            </option>
          }
          for offer in offers {
            <option value={offer.tub_number}>{label_of(offer)}</option>
          }
        </select>
      </div>
      <div class="short">
        <input
          aria-label="Number of tub {position}"
          placeholder="No."
          inputmode="numeric"
          autocomplete="off"
          value={edit @scoop.tub_number}
          on.input={await_answer()}
          required
        />
      </div>
      <div class="weight">
        <input
          aria-label="Kilos of tub {position}"
          placeholder="kg"
          inputmode="decimal"
          value={edit @scoop.weight}
          required
        />
      </div>
      children()
    </div>
    match @answer {
      some(:found(tub)) => <div class="filling"><FillingTags filling={tub.filling}/></div>
      some(:refused(why)) => <p class="alert danger" role="status">{why}</p>
      none => {}
    }
  </div>
}

fn label_of(offer: Offer) -> Text {
  "No. {offer.tub_number} {offer.product} · {kilos(offer.left)} left"
}
