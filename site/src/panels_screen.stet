// The first screen, which has a panel for each grinder.
import ../../src/grinders
import ./layout { Layout }

view PanelsScreen() at "/" in Layout {
  live machines = await Server.grinders.list()

  <h1>"Grinders"</h1>
  if @machines.is_empty() { <p class="empty">"There are no grinders yet."</p> }
  for grinder in @machines { <h2>{grinder.details.name}</h2> }
  <button on.click={Server.sign_out("/")}>"Sign out"</button>
}
