// The page. Each screen is a view with an address. To add one, write it in a file of its own and
// import that file here.
import calls { CallError }
import messages
import site
import ./layout { Narrow }
import ./account_screen
import ./desk_screen
import ./new_story_screen
import ./people_screen
import ./reader_screens
import ./reset_screens
import ./review_screen
import ./sign_in { SignInForm }
import ./story_editor
import ./table_editor
import ./table_screen
import ./tables_screen

table Say    | text: Literal? {
  front_page | `Go to the front page`
}

Say is translated

// The page's settings, which an ordinary app leaves as they are.
const config = site.Config {}

// This takes a screen's place if there's no such address, or if a query that the screen awaits is
// refused.
view ErrorPage(error: CallError) at else in Narrow {
  // If a session has just ended, the layout is already offering a sign-in.
  if error.kind is :signed_out and not Server.session_ended {
    <SignInForm/>
  } else {
    <h1>{error.message}</h1>
    <a href="/">{say(:front_page)}</a>
  }
}
