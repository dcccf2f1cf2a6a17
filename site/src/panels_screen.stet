// The first screen, which has a live panel for each grinder.
import ../../src/panels { Panel }
import ./getting_started { GettingStarted }
import ./layout { HeadButcherOnly, Heading, Shell }
import ./panel { PanelFigure, SinceCleanDown }
import ./tags { ContentsKey }

view PanelsScreen() at "/" in Shell {
  live all_panels = await Server.panels.all()

  <Heading section="Section 1" title="Since the last clean-down"/>
  if @all_panels.is_empty() {
    <p>"There are no grinders yet."</p>
    <HeadButcherOnly><GettingStarted/></HeadButcherOnly>
  }
  <div class="plates">
    for at, shown in @all_panels key shown.grinder.id {
      <GrinderCard shown={shown} figure={at + 1}/>
    }
  </div>
}

view GrinderCard(shown: Panel, figure: Int) {
  live id = shown.grinder.id
  live name = shown.grinder.details.name

  <article class="card panel" aria-label={@name}>
    <PanelFigure panel={shown} caption="Fig. 1.{figure}" has_callouts={true}/>
    <ContentsKey contents={shown.carryover.contents} is_numbered={true}/>
    <div class="panel-buttons">
      if shown.grinder.is_retired {
        <span class="muted">"Retired"</span>
      } else {
        <a class="button primary" href="/grinders/{@id}/run" aria-label="Log a run on {@name}">
          "Log a run"
        </a>
      }
      <a class="button" href="/grinders/{@id}/clean-down" aria-label="Log a clean-down of {@name}">
        "Log a clean-down"
      </a>
    </div>
    <SinceCleanDown carryover={shown.carryover}/>
  </article>
}
