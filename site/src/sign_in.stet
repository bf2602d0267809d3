// Signing in and joining. Either one loads the page afresh, at the same address.
import calls
import messages
import ../../share/joining { anyone_may_join }
import ../../src/account
import ./layout { Field }

table Say      | text: Literal? {
  title        | `The newsroom`
  for_readers  | `You need no account to read the stories.`
  email        | `Email`
  password     | `Password`
  sign_in      | `Sign in`
  forgot       | `Forgot your password?`
  back         | `Back`
  create       | `Create an account`
  uncertain    | `Your account may have been created. If you can’t sign in, try again.`
  your_name    | `Name`
  code_is_sent | `We’ve emailed you a code.`
  code         | `Code`
  join         | `Join`
  again        | `Sign in again`
  has_ended    | `Your session has ended.`
  as_visitor   | `Continue as a visitor`
}

Say is translated

pub view SignInForm() {
  var is_joining = false

  <div class="card stack sign-in">
    <hgroup><h1>{say(:title)}</h1><p>{say(:for_readers)}</p></hgroup>
    if @is_joining {
      <JoinForm/>
    } else {
      <form on.submit={await Server.account.sign_in(form)}>
        <Field label={say(:email)} name="email" type="email" required autocomplete="username"/>
        <Field
          label={say(:password)}
          name="password"
          type="password"
          required
          autocomplete="current-password"
        />
        <button class="primary">{say(:sign_in)}</button>
        // This loads a new page, so that SignInAgain doesn't stay over it.
        <a href="/forgot-password" rel="external">{say(:forgot)}</a>
      </form>
    }
    if anyone_may_join {
      <button on.click={@is_joining = not @is_joining}>
        if @is_joining { {say(:back)} } else { {say(:create)} }
      </button>
    }
  </div>
}

// The server first answers by mailing a code. The form is then sent again with that.
view JoinForm() {
  var needs_code = false

  action join(name: account.UserName, email: Text, password: Text, code: Text?) {
    skip if running

    await Server.account.join(name, email, password, code) catch error {
      if error.kind is :uncertain and code is not none { fail calls.invalid(say(:uncertain)) }

      fail error
    }

    if code is none { @needs_code = true }
  }

  <form on.submit={join(form)}>
    <Field
      label={say(:email)}
      name="email"
      type="email"
      required
      readonly={@needs_code}
      autocomplete="username"
      autofocus
    />
    <Field label={say(:your_name)} name="name" required autocomplete="name"/>
    <Field
      label={say(:password)}
      name="password"
      type="password"
      required
      autocomplete="new-password"
    />
    <fieldset name="code">
      if @needs_code {
        <p role="status">{say(:code_is_sent)}</p>
        <Field label={say(:code)} name="code" required autocomplete="one-time-code" autofocus/>
      }
    </fieldset>
    <button class="primary">{say(:join)}</button>
  </form>
}

// For a session that ends while a screen is open. The same member signs in with no reload.
pub view SignInAgain() {
  // Escape does nothing, since there's no screen to go back to.
  <dialog aria-label={say(:again)} class="sign-in-again" on.cancel={}>
    <SignInForm/>

    // This follows the form so that it doesn't get the focus, where a typed space would press it.
    <div class="row">
      <p>{say(:has_ended)}</p>
      <button class="end" on.click={Nav.reload()}>{say(:as_visitor)}</button>
    </div>
  </dialog>
}
