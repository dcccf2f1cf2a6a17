// What the head butcher of a new shop sees in place of the panels.
import ../../src/sample
import ./layout { Field }

pub view GettingStarted() {
  live can_load = Server.sample.can_load()

  <div class="columns">
    <div class="card stack">
      <h2>"Set up your own shop"</h2>
      <ol>
        <li><a href="/machines">"Add your grinders"</a></li>
        <li><a href="/recipes">"List your seasonings and recipes"</a></li>
        <li><a href="/lots">"Book in the lots in your cold room"</a></li>
        <li><a href="/staff">"Add your cutters"</a></li>
      </ol>
    </div>
    if @can_load == true {
      <form class="card" on.submit={await Server.sample.load(form)}>
        <h2>"Or try the sample shop"</h2>
        <p>
          "It has three grinders, two days of entries, and three cutters to sign in as: Marta Kowal, Tom Adeyemi and Priya Nair. Entries are never removed, so don't load it into the log that you'll really keep."
        </p>
        <Field
          label="A password for the sample cutters"
          name="password"
          type="password"
          required
          autocomplete="new-password"
        />
        <button class="primary">"Load the sample shop"</button>
      </form>
    }
  </div>
}
