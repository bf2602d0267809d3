// A user's own account.
import editing { Draft }
import messages
import ../../src/account { UserName }
import ./layout { Field, Narrow }

table Say  | text: Literal? {
  title    | `Your account`
  byline   | `Your name, as in a byline`
  rename   | `Save your name`
  people   | `People`
  sign_out | `Sign out`
  current  | `Current password`
  new      | `New password`
  change   | `Change password`
  changed  | `Your password has been changed.`
}

Say is translated

view AccountScreen() at "/account" in Narrow {
  live me = await Server.account.me()
  var is_changed = false

  <title>{say(:title)}</title>
  <header>
    <hgroup><h1>{say(:title)}</h1><p>{@me.name}</p></hgroup>
    if @me.is_editor { <a class="button" href="/people">{say(:people)}</a> }
    <button on.click={Server.sign_out("/")}>{say(:sign_out)}</button>
  </header>
  <NameForm saved={@me.name}/>
  <form
    class="card"
    on.submit={
      @is_changed = false
      await Server.account.change_password(form)
      form.reset()
      @is_changed = true
    }
  >
    <Field
      label={say(:current)}
      name="old_password"
      type="password"
      required
      autocomplete="current-password"
    />
    <Field
      label={say(:new)}
      name="new_password"
      type="password"
      required
      autocomplete="new-password"
    />
    <button class="primary">{say(:change)}</button>
    <p role="status">
      if @is_changed { {say(:changed)} }
    </p>
  </form>
}

view NameForm(saved: UserName) {
  var draft = Draft.of(saved)

  <form class="card" edits={edit @draft} key={1} on.submit={await Server.account.rename(form)}>
    <Field label={say(:byline)} value={edit @draft} required autocomplete="name"/>
    <button>{say(:rename)}</button>
  </form>
}
