// What the screens share.
import avatar { Avatar }
import drafts
import icons { Icon }
import locale
import messages
import router
import widgets/dialog
import widgets/toasts
import ../../src/account { Me }
import ./sign_in { SignInAgain }

table Say       | text: Literal? {
  stories       | `Stories`
  corrections   | `Corrections`
  desk          | `Desk`
  tables        | `Tables`
  sign_in       | `Newsroom sign-in`
  sign_in_again | `Sign in again`
}

Say is translated

// Goes around every screen.
pub view Layout(children: view()) {
  live me = await Server.account.me_if_signed_in()

  <title>"Cotejo"</title>
  if Server.session_ended { <SignInAgain/> }

  // An invisible screen keeps its typing and its scroll position.
  <div class="shell" class.signed-out={Server.session_ended}>
    <Header me={@me}/>
    children()
  </div>
  <dialog.ConfirmDialog/>
  <toasts.ToastList/>

  // The last title wins, and the screen's may be private.
  if Server.session_ended { <title>{say(:sign_in_again)}</title> }
}

// For a form, or for text to read.
pub view Narrow(children: view()) in Layout { <main class="flow narrow">children()</main> }

// For the screens where several people work at once.
pub view Newsroom(children: view()) in Layout {
  task live { await Server.follow_changes() }

  <main class="flow"><drafts.UnsavedDrafts/>children()</main>
}

view Header(me: Me?) {
  live section = Text(router.segments().first() else "stories")

  <header>
    <a class="brand" href="/"><Icon name={icons.anchor}/>"Cotejo"</a>
    <nav>
      <a href="/" aria-current={if @section == "stories" { "page" }}>
        <Icon name={icons.newspaper}/>{say(:stories)}
      </a>
      <a href="/corrections" aria-current={if @section == "corrections" { "page" }}>
        <Icon name={icons.history}/>{say(:corrections)}
      </a>
      if me?.is_journalist == true {
        <a href="/desk" aria-current={if @section == "desk" { "page" }}>
          <Icon name={icons.inbox}/>{say(:desk)}
        </a>
        <a href="/tables" aria-current={if @section == "tables" { "page" }}>
          <Icon name={icons.sheet}/>{say(:tables)}
        </a>
      }
    </nav>
    <div class="row">
      if locale.language().starts_with("es") {
        <a class="button ghost small" href="?lang=en" lang="en" aria-label="English">"EN"</a>
      } else {
        <a class="button ghost small" href="?lang=es-MX" lang="es" aria-label="Español">"ES"</a>
      }
      if me is some(user) {
        <a class="account-link" href="/account" aria-label={user.name}>
          <Avatar name={user.name}/><span class="wide-only">{user.name}</span>
        </a>
      } else {
        <a class="button small" href="/desk">{say(:sign_in)}</a>
      }
    </div>
  </header>
}

// An input and its label. If what's typed is refused, Stet puts the reason after the label, inside
// the div.
pub view Field(label: Str, ...input) {<div><label>{label} <input .../></label></div>}
