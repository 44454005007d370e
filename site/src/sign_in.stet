// Signing in and joining. Either one loads the page afresh, at the same address.
import calls
import ../../share/joining { anyone_may_join }
import ../../src/account
import ./layout { Field }

pub view SignInForm() {
  var is_joining = false

  <div class="card stack sign-in">
    <Emblem/>
    <hgroup>
      <h1>"Back to Zero"</h1>
      <p>"Run ahead or behind, as long as your hours come back to zero in time."</p>
    </hgroup>
    if @is_joining {
      <JoinForm/>
    } else {
      <form on.submit={await Server.account.sign_in(form)}>
        <Field label="Email" name="email" type="email" required autocomplete="username"/>
        <Field
          label="Password"
          name="password"
          type="password"
          required
          autocomplete="current-password"
        />
        <button class="primary">"Sign in"</button>
        // This loads a new page, so that SignInAgain doesn't stay over it.
        <a href="/forgot-password" rel="external">"Forgot your password?"</a>
      </form>
    }
    if anyone_may_join {
      <button on.click={@is_joining = not @is_joining}>
        if @is_joining { "Back" } else { "Create an account" }
      </button>
    }
  </div>
}

// A balance that runs ahead, falls behind and comes back to zero.
view Emblem() {
  <svg class="emblem" viewBox="0 0 340 76" aria-hidden="true">
    <line x1="0" y1="42" x2="340" y2="42"/>
    <path class="surplus" d="M2 42 30 22 52 26 84 4 112 16 132 14 166 42"/>
    <path class="shortfall" d="M166 42 190 62 212 58 240 73 272 58 296 60 332 42"/>
    <circle cx="166" cy="42" r="4"/>
    <circle cx="332" cy="42" r="6"/>
  </svg>
}

// The server first answers by mailing a code. The form is then sent again with that.
view JoinForm() {
  var needs_code = false

  action join(name: account.UserName, email: Text, password: Text, code: Text?) {
    skip if running

    await Server.account.join(name, email, password, code) catch error {
      if error.kind is :uncertain and code is not none {
        fail calls.invalid("Your account may have been created. If you can't sign in, try again.")
      }

      fail error
    }

    if code is none { @needs_code = true }
  }

  <form on.submit={join(form)}>
    <Field
      label="Email"
      name="email"
      type="email"
      required
      readonly={@needs_code}
      autocomplete="username"
      autofocus
    />
    <Field label="Name" name="name" required autocomplete="name"/>
    <Field label="Password" name="password" type="password" required autocomplete="new-password"/>
    <fieldset name="code">
      if @needs_code {
        <p role="status">"We've emailed you a code."</p>
        <Field label="Code" name="code" required autocomplete="one-time-code" autofocus/>
      }
    </fieldset>
    <button class="primary">"Join"</button>
  </form>
}

// For a session that ends while a screen is open. The same member signs in with no reload.
pub view SignInAgain() {
  // Escape does nothing, since there's no screen to go back to.
  <dialog aria-label="Sign in again" class="sign-in-again" on.cancel={}>
    <SignInForm/>

    // This follows the form so that it doesn't get the focus, where a typed space would press it.
    <div class="row">
      <p>"Your session has ended."</p>
      <button class="end" on.click={Nav.reload()}>"Continue as a visitor"</button>
    </div>
  </dialog>
}
