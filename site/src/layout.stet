// What the screens share.
import avatar { Avatar }
import icons { Icon }
import router
import widgets/toasts
import widgets/tooltips
import ../../src/navigation
import ./sign_in { SignInAgain }

// Goes around every screen.
pub view Layout(children: view()) {
  <title>"Back to Zero"</title>
  if Server.session_ended { <SignInAgain/> }

  // An invisible screen keeps its typing and its scroll position.
  <div class.signed-out={Server.session_ended}>children()</div>
  <toasts.ToastList/>
  <tooltips.Tooltips/>

  // The last title wins, and the screen's may be private.
  if Server.session_ended { <title>"Sign in again"</title> }
}

// Goes around the screens that a visitor can use.
pub view Porch(children: view()) in Layout { <main class="flow narrow porch">children()</main> }

// Goes around the screens that need an account.
pub view Shell(children: view()) in Layout {
  live me = await Server.navigation.show()
  live section = current_section(@me.user_id)

  task live { await Server.follow_changes() }

  <div class="shell">
    <header>
      <a class="brand" href="/"><Icon name={icons.activity}/>"Back to Zero"</a>
      <nav>
        if @me.current_week is some(monday) {
          <a href="/" aria-current={if @section is :balance { "page" }}>
            <Icon name={icons.scale}/>"My balance"
          </a>
          <a href="/weeks/{@me.user_id}/{monday}" aria-current={if @section is :hours { "page" }}>
            <Icon name={icons.calendar_clock}/>"My hours"
          </a>
        }
        if @me.is_lead {
          <a href="/team" aria-current={if @section is :team { "page" }}>
            <Icon name={icons.inbox}/>"Team"
            if @me.weeks_waiting > 0 {
              <span class="badge primary">
                "{@me.weeks_waiting}"<span class="sr-only">" waiting"</span>
              </span>
            }
          </a>
          <a href="/people" aria-current={if @section is :people { "page" }}>
            <Icon name={icons.users}/>"People"
          </a>
        }
      </nav>
      <div class="row">
        <a class="account" href="/account" aria-label="Your account">
          <Avatar name={@me.name}/><span class="wide-only">{@me.name}</span>
        </a>
        <button class="ghost small" on.click={Server.sign_out("/")}>"Sign out"</button>
      </div>
    </header>
    <main class="flow">children()</main>
  </div>
}

type Section = balance | hours | team | people | other

fn current_section(user_id: Str) -> Section {
  match router.segments() {
    [] => :balance
    ["weeks", id, ..] if id == user_id => :hours
    ["weeks" | "team", ..] => :team
    ["people"] => :people
    else => :other
  }
}

// An input and its label. If what's typed is refused, Stet puts the reason after the label, inside
// the div.
pub view Field(label: Str, hint: Str = "", ...input) {
  <div class="field">
    <label>{label} <input .../></label>
    if not hint.is_empty() { <small class="muted">{hint}</small> }
  </div>
}
