// The page. Each screen is a view with an address, in one of the files that's imported here.
import calls { CallError }
import site
import ./layout { Layout }
import ./account_screen
import ./contents_screen
import ./diary_screen
import ./family_screen
import ./meal_screen
import ./recipe_editor
import ./recipe_screen
import ./reset_screens
import ./shelf_screen
import ./welcome { Welcome }

const config = site.Config {}

// This takes a screen's place if there's no such address, or if a query that the screen awaits is
// refused.
view ErrorPage(error: CallError) at else in Layout {
  // If a session has just ended, the layout is already offering a sign-in.
  if error.kind is :signed_out and not Server.session_ended {
    <Welcome/>
  } else {
    <div class="stack refusal">
      <h1>{error.message}</h1>
      <a class="button" href="/">"Back to your recipes"</a>
    </div>
  }
}
