// One entry in full. For a run, that's the batch's record.
import locale
import ../../src/changed_batches { Retraced }
import ../../src/logbook { RunSheet, Sheet, Transfer, Voided }
import ./layout { HeadButcherOnly, Heading, Shell }
import ./log_screen { title_of }
import ./panel { SinceCleanDown }
import ./sold_button { SoldButton }
import ./tags { AllergenTags, ContentsKey, ContentsTags, kilos, product_and_tub }
import ./void_dialog { BatchChange, VoidDialog }

view EntryScreen(number: Int) at "/log/{number}" in Shell {
  live sheet = await Server.logbook.sheet(number)
  live line = @sheet.record.line
  var is_voiding = false

  <Heading section="Entry No. {number}" title={title_of(@line)}>
    <button on.click={Window.print()}>"Print"</button>
    <SoldButton line={@line}/>
    <HeadButcherOnly>
      if @line.run is not none and @line.voided?.replacement is none {
        <a class="button" href="/log/{number}/correct">"Correct"</a>
      }
      if @line.voided is none {
        <button class="primary" on.click={@is_voiding = true}>"Void"</button>
      }
    </HeadButcherOnly>
  </Heading>
  if @is_voiding {
    <VoidDialog line={@line} on.close={@is_voiding = false}/>
  }
  if @line.voided is some(voided) { <VoidNotice voided={voided}/> }
  <div class="spread">
    <div class="stack">
      <Facts sheet={@sheet}/>
      if not @sheet.retraces.is_empty() { <Retraces retraces={@sheet.retraces}/> }
    </div>
    <aside class="card stack">
      <h2>"In the grinder before it"</h2>
      <ContentsKey contents={@sheet.before.contents}/>
      <SinceCleanDown carryover={@sheet.before}/>
    </aside>
  </div>
}

view Facts(sheet: Sheet) {
  line = sheet.record.line

  <dl class="key facts">
    <div><dt>"Grinder"</dt><dd>{line.grinder.details.name}</dd></div>
    <div><dt>"Logged"</dt><dd>"{locale.date_time(line.signed.at)} by {line.signed.by}"</dd></div>
    if line.corrects is some(corrects) {
      <div><dt>"Tub marked"</dt><dd>"No. {line.tub_number}"</dd></div>
      <div>
        <dt>"Corrected"</dt>
        <dd>
          "{locale.date_time(corrects.signed.at)} by {corrects.signed.by}, in place of "
          <a href="/log/{corrects.number}">"No. {corrects.number}"</a>
          ": {corrects.reason}"
        </dd>
      </div>
    }
    if line.run is some(run) { <RunFacts run={run} sheet={sheet}/> }
    if not line.note.is_blank() { <div><dt>"Note"</dt><dd>{line.note}</dd></div> }
  </dl>
}

view RunFacts(run: RunSheet, sheet: Sheet) {
  record = sheet.record

  <div>
    <dt>"Meat"</dt>
    <dd>
      for meat in run.meats key meat.lot.id {
        lot = meat.lot.details
        <p>
          "{kilos(meat.weight)} of {lot.species.name} {lot.cut}, {lot.supplier} lot "
          <span class="code">{lot.code}</span>
          if meat.lot.is_queried { " " <span class="badge danger">"Queried"</span> }
        </p>
      }
      for tub in sheet.made_from {
        <p class="made-from">"{kilos(tub.weight)} of " <BatchLink batch={tub}/></p>
      }
    </dd>
  </div>
  <div><dt>"Weight"</dt><dd>{kilos(run.weight)}</dd></div>
  <div>
    <dt>"Seasonings"</dt>
    <dd>
      if run.seasonings.is_empty() {
        if sheet.made_from.is_empty() { "None" } else { "None added" }
      } else {
        {run.seasonings.map(it => it.name).join(", ")}
      }
    </dd>
  </div>
  <div><dt>"Allergens"</dt><dd><AllergenTags allergens={record.made_with.allergens}/></dd></div>
  if not sheet.made_from.is_empty() {
    <div>
      <dt>"Made with"</dt><dd class="made-with"><ContentsTags contents={record.made_with}/></dd>
    </div>
  }
  <div>
    <dt>"May also contain"</dt>
    <dd class="picked-up"><ContentsTags contents={record.picked_up}/></dd>
  </div>
  if sheet.left is some(left) {
    <div><dt>"Left"</dt><dd class="left">{kilos(left)}</dd></div>
  }
  if record.line.sold is some(sold) {
    <div>
      <dt>"Sold"</dt><dd class="sold-by">"Marked {locale.date_time(sold.at)} by {sold.by}"</dd>
    </div>
  }
  if not sheet.made_into.is_empty() {
    <div>
      <dt>"Ground again"</dt>
      <dd>
        for taker in sheet.made_into {
          <p class="made-into">"{kilos(taker.weight)} went into " <BatchLink batch={taker}/></p>
        }
      </dd>
    </div>
  }
}

view BatchLink(batch: Transfer) {
  <a href="/log/{batch.number}">
    "No. {batch.number} {product_and_tub(batch.product, batch.number, batch.tub_number)}"
  </a>
}

view VoidNotice(voided: Voided) {
  <div class="void-notice">
    <span class="stamp">"Void"</span>
    <div>
      <strong>{voided.reason}</strong>
      <p>
        "{voided.signed.by} voided this on {locale.date_time(voided.signed.at)}. It no longer counts."
      </p>
      if voided.replacement is some(number) {
        <a href="/log/{number}">"See No. {number}, which replaces it."</a>
      }
    </div>
  </div>
}

view Retraces(retraces: [Retraced]) {
  <h2>"Retraced"</h2>
  <ul class="retraces">
    for at, retraced in retraces key at {
      <li>
        <BatchChange batch={retraced.batch}/>
        <small class="muted">
          "{locale.date_time(retraced.at)}, because of "
          <a href="/log/{retraced.cause}">"No. {retraced.cause}"</a>
        </small>
      </li>
    }
  </ul>
}
