// A user's own account.
import messages
import ../../src/account
import ./layout { Field, Narrow }

table Say  | text: Literal? {
  title    | `Your account`
  people   | `People`
  sign_out | `Sign out`
  current  | `Current password`
  new      | `New password`
  change   | `Change password`
  changed  | `Your password has been changed.`
}

Say is translated

view AccountScreen() at "/account" in Narrow {
  live me = await Server.account.me()
  var is_changed = false

  <title>{say(:title)}</title>
  <header>
    <hgroup><h1>{say(:title)}</h1><p>{@me.name}</p></hgroup>
    if @me.is_editor { <a class="button" href="/people">{say(:people)}</a> }
    <button on.click={Server.sign_out("/")}>{say(:sign_out)}</button>
  </header>
  <form
    class="card"
    on.submit={
      @is_changed = false
      await Server.account.change_password(form)
      form.reset()
      @is_changed = true
    }
  >
    <Field
      label={say(:current)}
      name="old_password"
      type="password"
      required
      autocomplete="current-password"
    />
    <Field
      label={say(:new)}
      name="new_password"
      type="password"
      required
      autocomplete="new-password"
    />
    <button class="primary">{say(:change)}</button>
    <p role="status">
      if @is_changed { {say(:changed)} }
    </p>
  </form>
}
