// Small labels for what's in a batch or a grinder, which look the same on every screen.
import locale
import ../../src/contents { Contents, LotTag }
import ../../src/entry { Kg }
import ../../src/stock { Allergen, LotDetails }
import ./mixing

pub view AllergenTags(allergens: [Allergen]) {
  <span class="tags">
    if allergens.is_empty() { <span class="muted">"None"</span> }
    for allergen in allergens key allergen { <span class="tag allergen">{allergen.label}</span> }
  </span>
}

pub fn lot_label(details: LotDetails) -> Text {
  "{details.species.label}, {details.cut} · {details.code} · {details.supplier}"
}

pub view LotCode(lot: LotTag) {
  <span class="tag lot code" class.queried={lot.is_queried} title={lot.supplier}>
    {lot.code}
    if lot.is_queried { " queried" }
  </span>
}

// Species, lots and allergens, each in a row. The numbers are those in a grinder's drawing.
pub view ContentsKey(contents: Contents, is_numbered: Bool = false) {
  <dl class="key" class.numbered={is_numbered}>
    <div>
      <dt>"Species"</dt>
      <dd class="tags">
        if contents.species.is_empty() { <span class="muted">"None"</span> }
        for species in contents.species key species { <span class="tag">{species.label}</span> }
      </dd>
    </div>
    <div>
      <dt>"Lots"</dt>
      <dd class="tags">
        if contents.lots.is_empty() { <span class="muted">"None"</span> }
        for lot in contents.lots { <LotCode lot={lot}/> }
      </dd>
    </div>
    <div><dt>"Allergens"</dt><dd><AllergenTags allergens={contents.allergens}/></dd></div>
  </dl>
}

// A corrected batch has a new number, but its tub doesn't.
pub fn product_and_tub(product: Str, number: Int, tub_number: Int) -> Text {
  if number == tub_number { product } else { "{product} (tub No. {tub_number})" }
}

pub fn kilos(weight: Kg) -> Text { "{locale.number(weight, decimals: 2)} kg" }

pub fn day_and_time(at: Moment) -> Text {
  "{locale.moment_date(at, :month_and_day)}, {locale.moment_time(at)}"
}

// Species, lots and allergens in one line, with the allergens first.
pub view ContentsTags(contents: Contents) {
  <span class="tags">
    if mixing.is_empty(contents) { <span class="muted">"Nothing"</span> }
    for allergen in contents.allergens key allergen {
      <span class="tag allergen">{allergen.label}</span>
    }
    for species in contents.species key species { <span class="tag">{species.label}</span> }
    for lot in contents.lots { <LotCode lot={lot}/> }
  </span>
}
