// What the screens share.
import avatar { Avatar }
import icons { Icon }
import router
import widgets/dialog
import widgets/toasts
import ../../src/account
import ../../src/teams { Standing }
import ./sign_in { SignInAgain }

// Goes around every screen, including those for visitors.
pub view Layout(children: view()) {
  <title>"Dice Survey"</title>
  if Server.session_ended { <SignInAgain/> }

  // An invisible screen keeps its typing and its scroll position.
  <div class.signed-out={Server.session_ended}>children()</div>
  <dialog.ConfirmDialog/>
  <toasts.ToastList/>

  // The last title wins, and the screen's may be private.
  if Server.session_ended { <title>"Sign in again"</title> }
}

// Gives a screen the top bar, and keeps it up to date with what other people do.
pub view Shell(children: view()) in Layout {
  live name = await Server.account.name_if_signed_in()

  task live { await Server.follow_changes() }

  <div class="shell">
    <header>
      <a class="brand" href="/"><Icon name={icons.dices}/>"Dice Survey"</a>
      <nav>
        <a href="/" aria-current={if router.segments().is_empty() { "page" }}>
          <Icon name={icons.house}/>"Home"
        </a>
        <a
          href="/how-it-works"
          aria-current={if router.segments().first() == "how-it-works" { "page" }}
        >
          <Icon name={icons.lightbulb}/>"How it works"
        </a>
      </nav>
      if @name is some(name) {
        <div class="row">
          <a class="account-link" href="/account" aria-label="Your account">
            <Avatar name={name}/><span class="wide-only">{name}</span>
          </a>
          <button class="ghost small" on.click={Server.sign_out("/")}>"Sign out"</button>
        </div>
      }
    </header>
    <main class="flow">children()</main>
  </div>
}

// Goes around the screens for choosing a password.
pub view Plain(children: view()) in Layout {
  <main class="flow narrow">children()</main>
}

pub view BackLink(children: view(), ...a) {
  <a class="back" ...><Icon name={icons.arrow_left}/>children()</a>
}

// An input and its label. If what's typed is refused, Stet puts the reason after the label, inside
// the div.
pub view Field(label: Str, ...input) {<div><label>{label} <input .../></label></div>}

// A card with one thing to say.
pub view Notice(icon: icons.Drawing, title: Str, children: view()) {
  <div class="card notice">
    <span class="notice-icon"><Icon name={icon}/></span>
    <h2>{title}</h2>
    children()
  </div>
}

pub view StandingBadge(standing: Standing) {
  match standing {
    :coach => <span class="badge primary">"Coach"</span>
    :athlete => <span class="badge">"Athlete"</span>
    :waiting => <span class="badge warning">"Waiting to be let in"</span>
  }
}
