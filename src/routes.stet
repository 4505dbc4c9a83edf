// The server's routes.
import server/backend
import server/http
import ./account
import ./account_mail
import ./answers
import ./basket
import ./ingredients
import ./menu
import ./people
import ./recipes
import ./remembered
import ./reset
import ./sample
import ./saved_lists
import ./sheet
import ./state { database }

// To keep one user from filling the server, add `calls_per_tenant` (`stet doc OVERLOAD`).
pub fn config() -> http.Config {
  http.Config {
    logged_params: ["id"],  // The log shows each mutation's id, so it mustn't be a secret.
  }
}

// A file's add_routes serves its queries and mutations.
pub fn add(edit router: backend.Router) {
  account.add_routes(edit router)
  answers.add_routes(edit router)
  basket.add_routes(edit router)
  ingredients.add_routes(edit router)
  menu.add_routes(edit router)
  people.add_routes(edit router)
  recipes.add_routes(edit router)
  remembered.add_routes(edit router)
  reset.add_routes(edit router)
  sample.add_routes(edit router)
  saved_lists.add_routes(edit router)
  sheet.add_routes(edit router)
  backend.add_sign_out(edit router, database)
  router.background(() => account_mail.send_codes(database))
  router.background(() => account_mail.send_links(database))
}

// Says who sent each request.
pub fn identify(request: backend.Credentials) -> backend.Identity {
  backend.identify(request, database.members())
}
