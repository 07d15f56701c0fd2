// The server's routes.
import server/backend
import server/http
import server/verbs { Verbs }
import ./account
import ./account_mail
import ./firings
import ./gallery
import ./glazes
import ./overview
import ./people
import ./photos
import ./pots
import ./ratings
import ./reset
import ./state { database }

pub fn config() -> http.Config {
  http.Config {
    logged_params: ["id"],  // The log shows each mutation's id, so it mustn't be a secret.
  }
}

// A file's add_routes serves its queries and mutations.
pub fn add(edit router: backend.Router) {
  account.add_routes(edit router)
  firings.add_routes(edit router)
  gallery.add_routes(edit router)
  glazes.add_routes(edit router)
  overview.add_routes(edit router)
  people.add_routes(edit router)
  photos.add_routes(edit router)
  pots.add_routes(edit router)
  ratings.add_routes(edit router)
  reset.add_routes(edit router)
  router.stream("GET /photos/:id", photos.send)
  backend.add_sign_out(edit router, database)
  router.background(() => account_mail.send_codes(database))
  router.background(() => account_mail.send_links(database))
}

// Says who sent each request.
pub fn identify(request: backend.Credentials) -> backend.Identity {
  backend.identify(request, database.members())
}
