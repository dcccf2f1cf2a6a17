// The stop if a tub in a form's rows no longer holds what it did when it was picked.
import calls { Seen }
import editing { Draft }
import ../../src/entry { Run }
import ../../src/tub_picks { Answer, Filling, Lookup, Tub }
import ./tags { ContentsTags }

// What a form showed of a tub. `number` is the one that was entered, which may be a correction's.
pub data TubSeen { number: Int, filling: Filling }

pub fn numbers_in(run: Draft<Run>) -> List<Int> {
  run.tubs.filter_map(scoop => scoop.tub_number.value())
}

pub fn answer_for(lookups: [Lookup], number: Int?) -> Answer? {
  lookups.first_where(it => it.number == number)?.answer
}

// `was` is none if the form was left before the tub had been shown.
pub data ChosenTub { key number: Int, now: Tub, was: Filling? }

pub fn find(
  run: Draft<Run>,
  tubs_seen: Draft<List<TubSeen>>,
  lookups: [Lookup],
) -> List<ChosenTub> {
  Set.of(numbers_in(run)).filter_map(number => {
    :found(now) = try answer_for(lookups, number) else return none
    ChosenTub { number, now, was: filling_of(kept(tubs_seen), number) }
  })
}

pub fn has_changed(tub: ChosenTub) -> Bool { tub.was?.fingerprint != tub.now.filling.fingerprint }

// Notes that the person has seen what's now in the tub.
pub fn accept(edit tubs_seen: Draft<List<TubSeen>>, number: Int, filling: Filling) {
  tubs_seen.set(kept(tubs_seen).filter(it => it.number != number) + [TubSeen { number, filling }])
}

// The server refuses these if a change hasn't reached this page yet.
pub fn to_send(run: Run, tubs_seen: [TubSeen]) -> Seen<List<Text>> {
  // allow(unchecked-edit): Only the person changes these, by picking a tub or accepting a change.
  Seen.of(run.tubs.filter_map(scoop => filling_of(tubs_seen, scoop.tub_number)?.fingerprint))
}

fn kept(tubs_seen: Draft<List<TubSeen>>) -> List<TubSeen> {
  tubs_seen.value() else panic("it's only set whole")
}

fn filling_of(tubs_seen: [TubSeen], number: Int) -> Filling? {
  tubs_seen.first_where(it => it.number == number)?.filling
}

pub view FillingTags(filling: Filling) {
  <p class="made-with">"Made with " <ContentsTags contents={filling.made_with}/></p>
  <p class="picked-up">"Picked up " <ContentsTags contents={filling.picked_up}/></p>
}

pub view TubStops(chosen: [ChosenTub], edit tubs_seen: Draft<List<TubSeen>>) {
  for tub in chosen if has_changed(tub) {
    name = "tub No. {tub.now.offer.tub_number}"
    <div class="caution changed changed-tub" role="alert">
      <h3>
        if tub.was is none { "Stop: check {name}" } else { "Stop: {name} has changed" }
      </h3>
      <dl class="key details">
        if tub.was is some(was) {
          <div><dt>"It had"</dt><dd class="had"><FillingTags filling={was}/></dd></div>
        }
        <div>
          <dt>"It now has"</dt><dd class="has"><FillingTags filling={tub.now.filling}/></dd>
        </div>
      </dl>
      <button
        type="button"
        aria-label="Accept the new contents of {name}"
        on.click={
          // The next stop moves up under the second press of a double one.
          if event.click_count <= 1 { accept(edit @tubs_seen, tub.number, tub.now.filling) }
        }
      >
        "Accept the new contents"
      </button>
    </div>
  }
}
