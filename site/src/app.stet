// The page. Each screen is a view with an address, in one of the files that's imported here.
import calls { CallError }
import site
import ./layout { Layout }
import ./account_screen
import ./cupboard_screen
import ./dinners_screen
import ./ingredient_form
import ./ingredients_screen
import ./list_screen
import ./people_screen
import ./recipe_form
import ./recipe_screen
import ./recipes_screen
import ./reset_screens
import ./saved_list_screen { LastOpenedList }
import ./saved_lists_screen
import ./sheet_screen
import ./sign_in { Welcome }

const config = site.Config {}

// This takes a screen's place if there's no such address, or if a query that the screen awaits is
// refused.
view ErrorPage(error: CallError) at else in Layout {
  // If a session has just ended, the layout is already offering a sign-in.
  if error.kind is :signed_out and not Server.session_ended {
    <Welcome/>
  } else if error.kind is :unreachable and saved_list_screen.last_opened_here is some(opened) {
    // She has come Back to her list with no signal, and still has to shop from it.
    <LastOpenedList opened={opened}/>
  } else {
    <main class="flow narrow">
      <h1>{error.message}</h1>
      <a href="/">"Back to the dinners"</a>
    </main>
  }
}
