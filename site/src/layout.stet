// What the screens share.
import avatar { Avatar }
import icons { Icon }
import router
import widgets/dialog
import widgets/toasts
import ../../src/account
import ./sign_in { SignInAgain }

// Goes around every screen.
pub view Layout(children: view()) {
  <title>"Voice Sessions"</title>
  if Server.session_ended { <SignInAgain/> }

  // An invisible screen keeps its typing and its scroll position.
  <div class.signed-out={Server.session_ended}>children()</div>

  // The last title wins, and the screen's may be private.
  if Server.session_ended { <title>"Sign in again"</title> }
}

pub view VisitorLayout(children: view()) in Layout { <main class="flow narrow">children()</main> }

// Goes around the screens that need an account.
pub view Shell(children: view()) in Layout {
  live me = await Server.account.me()

  task live { await Server.follow_changes() }

  <div class="shell">
    <header class="dark">
      <a class="brand" href="/"><Icon name={icons.mic_vocal}/>"Voice Sessions"</a>
      <nav>
        if @me.allowed.has(:see_everything) {
          <a href="/" aria-current={current_at("") else current_at("cast")}>
            <Icon name={icons.gauge}/>"Overview"
          </a>
          <a href="/script" aria-current={current_at("script")}>
            <Icon name={icons.scroll_text}/>"Script"
          </a>
          <a href="/sessions" aria-current={current_at("sessions")}>
            <Icon name={icons.calendar_days}/>"Sessions"
          </a>
        } else {
          <a href="/" aria-current={current_at("")}>
            <Icon name={icons.calendar_days}/>"Your sessions"
          </a>
        }
        if @me.role is :producer {
          <a href="/people" aria-current={current_at("people")}>
            <Icon name={icons.users}/>"People"
          </a>
        }
      </nav>
      <div class="row">
        <a class="me" href="/account" aria-label="Your account">
          <Avatar name={@me.name}/>
          <span class="wide-only">{@me.name}</span>
        </a>
        <button class="ghost small" on.click={Server.sign_out("/")}>"Sign out"</button>
      </div>
    </header>
    <main class="flow">children()</main>
  </div>
  <dialog.ConfirmDialog/>
  <toasts.ToastList/>
}

fn current_at(section: Str) -> Literal? {
  if (router.segments().first() else "") == section { "page" } else { none }
}

// An input and its label. If what's typed is refused, Stet puts the reason after the label, inside
// the div.
pub view Field(label: Str, hint: Str = "", ...input) {
  <div class="field">
    <label>{label} <input .../></label>
    if not hint.is_empty() { <small class="muted">{hint}</small> }
  </div>
}

// The buttons at the end of a dialog's form.
pub view FormButtons(label: Str, on.cancel, children: view()) {
  <footer>
    children()
    <button class="primary">{label}</button>
    <button type="button" on.click={on.cancel()}>"Cancel"</button>
  </footer>
}
