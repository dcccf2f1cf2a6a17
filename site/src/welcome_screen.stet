// Where someone chooses a password, with the code that the head butcher has handed them.
import ../../src/account
import ./layout { Cover, Field, Layout }

view WelcomeScreen() at "/welcome" in Layout {
  var is_set = false

  <title>"Choose a password"</title>
  <Cover>
    if @is_set {
      <p role="status">"Your password has been set."</p>
      // Someone else may be signed in on this browser.
      <button class="primary" autofocus on.click={Server.sign_out("/")}>"Sign in with it"</button>
    } else {
      <form
        on.submit={
          await Server.account.use_code(form)
          @is_set = true
        }
      >
        <h2>"Choose a password"</h2>
        <p class="muted">"Ask the head butcher for a code. It works once, within a week."</p>
        <Field label="Code" name="code" required autocomplete="one-time-code"/>
        <Field
          label="New password"
          name="password"
          type="password"
          required
          autocomplete="new-password"
        />
        <button class="primary">"Set password"</button>
        <a href="/">"Back to signing in"</a>
      </form>
    }
  </Cover>
}
