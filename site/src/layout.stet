// What the screens share.
import drafts
import icons
import router
import widgets/dialog
import widgets/toasts
import ../../src/account
import ./drawings { ExplodedHead }
import ./sign_in { SignInAgain }

// Goes around every screen, including those that a visitor sees.
pub view Layout(children: view()) {
  <title>"Grinder Log"</title>
  if Server.session_ended { <SignInAgain/> }

  // An invisible screen keeps its typing and its scroll position.
  <div class.signed-out={Server.session_ended}>children()</div>
  <dialog.ConfirmDialog/>
  <toasts.ToastList/>

  // The last title wins, and the screen's may be private.
  if Server.session_ended { <title>"Sign in again"</title> }
}

// Goes around the screens that need an account, and keeps them up to date.
pub view Shell(children: view()) in Layout {
  live me = await Server.account.me()

  task live { await Server.follow_changes() }

  <div class="shell">
    <header>
      <a class="brand" href="/">"Grinder Log"</a>
      <nav>
        <NavLink to="" icon={icons.gauge}>"Carryover"</NavLink>
        <NavLink to="log" icon={icons.clipboard_list}>"Log"</NavLink>
        <NavLink to="lots" icon={icons.tag}>
          if @me.role is :head_butcher { "Lots & trace" } else { "Lots" }
        </NavLink>
        <NavLink to="recipes" icon={icons.book_open}>"Recipes"</NavLink>
        if @me.role is :head_butcher {
          <NavLink to="machines" icon={icons.wrench}>"Machines"</NavLink>
          <NavLink to="staff" icon={icons.users}>"Staff"</NavLink>
        }
      </nav>
      <div class="row">
        <a class="who" href="/account">{@me.name}</a>
        <button class="small" on.click={Server.sign_out("/")}>"Sign out"</button>
      </div>
    </header>
    <main class="flow">
      children()
      <drafts.UnsavedDrafts/>
    </main>
  </div>
}

view NavLink(to: Str, icon: icons.Drawing, children: view()) {
  <a
    href={if to == "" { "/" } else { "/{to}" }}
    aria-current={if (router.segments().first() else "") == to { "page" }}
  >
    <icons.Icon name={icon}/>
    children()
  </a>
}

// The manual's front cover, for whatever is shown outside the shell.
pub view Cover(children: view()) {
  <main class="cover">
    <div class="cover-front">
      <p class="eyebrow">"Butcher's workshop manual"</p>
      <h1>"Grinder Log"</h1>
      <ExplodedHead/>
      <p>"Every run, every clean-down, and what carries over between them."</p>
    </div>
    <div class="cover-form stack">children()</div>
  </main>
}

// A screen's title and heading. Its children are the screen's buttons.
pub view Heading(section: Str, title: Str, children: view()) {
  <title>"{title} · Grinder Log"</title>
  <header class="heading">
    <div><p class="eyebrow">{section}</p><h1>{title}</h1></div>
    <div class="row">children()</div>
  </header>
}

// An input and its label. If what's typed is refused, Stet puts the reason after the label, inside
// the div.
pub view Field(label: Str, ...input) {<div><label>{label} <input .../></label></div>}

pub view FormButtons(save: Str, on.cancel) {
  <footer>
    <button type="button" on.click={on.cancel()}>"Cancel"</button>
    <button class="primary">{save}</button>
  </footer>
}

// Hides from a cutter what the server would refuse them.
pub view HeadButcherOnly(children: view()) {
  live me = Server.account.me()

  if @me?.role == :head_butcher { children() }
}
