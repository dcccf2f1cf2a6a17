// The first screen, which has a panel for each grinder.
import ../../src/grinders
import ./layout { Heading, Shell }

view PanelsScreen() at "/" in Shell {
  live machines = await Server.grinders.list()

  <Heading section="Section 1" title="Carryover"/>
  if @machines.is_empty() { <p class="empty">"There are no grinders yet."</p> }
  for grinder in @machines { <h2>{grinder.details.name}</h2> }
}
