// The head butcher's list of accounts. For a cutter the query is refused.
import widgets/dialog
import ../../src/people { Person }
import ../../src/roles { Role }
import ../../src/state { Name }
import ./layout { Field, Heading, Shell }

data Handover { name: Text, code: Text }

view PeopleScreen() at "/staff" in Shell {
  live everyone = await Server.people.list()
  var handover: Handover? = none

  fn invite(name: Name) {
    code = await Server.people.invite(name)
    @handover = Handover { name, code }
  }

  <Heading section="Section 6" title="Staff"/>
  <div class="spread">
    <ul class="list">
      for person in @everyone { <PersonRow person={person} on.code={@handover = value}/> }
    </ul>
    <form
      class="card"
      on.submit={
        await invite(form)
        form.reset()
      }
    >
      <h2>"Add a cutter"</h2>
      <Field label="Their name" name="name" required autocomplete="off"/>
      <p class="muted">"They sign in with this name, and it goes on each entry that they log."</p>
      <button class="primary">"Add cutter"</button>
    </form>
  </div>
  if @handover is some(handover) {
    <HandoverDialog handover={handover} on.close={@handover = none}/>
  }
}

view PersonRow(person: Person, on.code: Handover) {
  fn renew_code() {
    question = "Give {person.name} a new code?"
    if await dialog.confirm(question, "Their password will stop working.", accept: "New code") {
      code = await Server.people.renew_code(person.id)
      await on.code(Handover { name: person.name, code })
    }
  }

  fn set_role(role: Role) {
    if role is :head_butcher {
      detail = "They'll be able to void entries, and to disable anyone, including you."
      if not await dialog.confirm("Make {person.name} a head butcher?", detail, accept: "Promote") {
        return
      }
    }

    await Server.people.set_role(person.id, role)
  }

  <li tabindex="-1">
    <div>
      <strong>{person.name}</strong>
      <small>
        {person.role.label}
        if person.is_disabled { ", disabled" } else if person.is_invited { ", no password yet" }
      </small>
    </div>
    if not person.is_me {
      if person.role is :cutter and not person.is_disabled {
        <button class="small" aria-label="New code for {person.name}" on.click={await renew_code()}>
          "New code"
        </button>
      }
      other_role = if person.role is :cutter { Role.head_butcher } else { Role.cutter }
      <button
        class="small"
        aria-label="Make {person.name} {other_role.label.lower_ascii()}"
        on.click={await set_role(other_role)}
      >
        "Make {other_role.label.lower_ascii()}"
      </button>
      verb = if person.is_disabled { "Enable" } else { "Disable" }
      <button
        class="small"
        aria-label="{verb} {person.name}"
        on.click={await Server.people.set_disabled(person.id, not person.is_disabled)}
      >
        {verb}
      </button>
    }
  </li>
}

view HandoverDialog(handover: Handover, on.close) {
  <dialog.AlertDialog aria-label="Code for {handover.name}" on.close={on.close()}>
    <div class="stack">
      <h2>"Hand this code to {handover.name}"</h2>
      <p class="handover-code">{handover.code}</p>
      <p>
        "They press “New here” on the sign-in screen, and choose a password with it. It works once, within a week, and won't be shown again."
      </p>
      <button class="primary" on.click={on.close()}>"Done"</button>
    </div>
  </dialog.AlertDialog>
}
