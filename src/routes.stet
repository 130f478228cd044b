// The server's routes.
import server/backend
import server/http
import ./account
import ./account_mail
import ./adjusting
import ./books
import ./cooking
import ./family
import ./invitation_mail
import ./invitations
import ./meals
import ./recipes
import ./reset
import ./rewriting
import ./settling
import ./state { database }

pub fn config() -> http.Config {
  http.Config {
    logged_params: ["id"],  // The log shows each mutation's id, so it mustn't be a secret.
  }
}

// A file's add_routes serves its queries and mutations.
pub fn add(edit router: backend.Router) {
  account.add_routes(edit router)
  adjusting.add_routes(edit router)
  books.add_routes(edit router)
  cooking.add_routes(edit router)
  family.add_routes(edit router)
  invitations.add_routes(edit router)
  meals.add_routes(edit router)
  recipes.add_routes(edit router)
  reset.add_routes(edit router)
  rewriting.add_routes(edit router)
  settling.add_routes(edit router)
  backend.add_sign_out(edit router, database)
  router.background(() => account_mail.send_codes(database))
  router.background(() => account_mail.send_links(database))
  router.background(() => invitation_mail.send_letters())
}

// Says who sent each request.
pub fn identify(request: backend.Credentials) -> backend.Identity {
  backend.identify(request, database.members())
}
