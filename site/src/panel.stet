// The parts of a grinder's live panel, which the forms show too.
import ../../src/panels { Carryover, Panel }
import ./drawings { GrinderDrawing }
import ./tags { kilos, product_and_tub }

pub view PanelFigure(panel: Panel, caption: Str, has_callouts: Bool = false) {
  live has_meat = not panel.carryover.batches.is_empty()

  <div class="title">
    <h2>{panel.grinder.details.name}</h2>
    if @has_meat {
      <span class="stamp">"Carrying over"</span>
    } else if panel.carryover.cleaned is none {
      <span class="stamp unused">"Nothing logged"</span>
    } else {
      <span class="stamp clean">"Clean"</span>
    }
  </div>
  <figure>
    <GrinderDrawing
      model={panel.grinder.details.model}
      has_meat={@has_meat}
      has_callouts={has_callouts}
    />
    <figcaption>"{caption} {panel.grinder.details.model.label}"</figcaption>
  </figure>
}

pub view SinceCleanDown(carryover: Carryover) {
  <div class="since">
    <p class="cleaned">
      if carryover.cleaned is some(cleaned) {
        "Cleaned down {tags.day_and_time(cleaned.at)} by {cleaned.by}"
      } else {
        "No clean-down has been logged"
      }
    </p>
    <ol>
      for batch in carryover.batches {
        <li>
          <a class="code" href="/log/{batch.number}">"No. {batch.number}"</a>
          <span class="product">
            {product_and_tub(batch.product, batch.number, batch.tub_number)}
          </span>
          <span class="number">{kilos(batch.weight)}</span>
        </li>
      }
    </ol>
  </div>
}
