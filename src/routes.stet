// The server's routes.
import server/backend
import server/http
import ./account
import ./account_mail
import ./catalog
import ./habitats
import ./logbook
import ./outings
import ./people
import ./progress
import ./records
import ./reset
import ./review
import ./sharing
import ./state { database }
import ./tidying

pub fn config() -> http.Config {
  http.Config {
    logged_params: ["id"],  // The log shows each mutation's id, so it mustn't be a secret.
  }
}

// A file's add_routes serves its queries and mutations.
pub fn add(edit router: backend.Router) {
  account.add_routes(edit router)
  catalog.add_routes(edit router)
  habitats.add_routes(edit router)
  logbook.add_routes(edit router)
  outings.add_routes(edit router)
  people.add_routes(edit router)
  progress.add_routes(edit router)
  reset.add_routes(edit router)
  review.add_routes(edit router)
  sharing.add_routes(edit router)
  tidying.add_routes(edit router)
  records.add_download(edit router)
  backend.add_sign_out(edit router, database)
  router.background(() => account_mail.send_codes(database))
  router.background(() => account_mail.send_links(database))
}

// Says who sent each request.
pub fn identify(request: backend.Credentials) -> backend.Identity {
  backend.identify(request, database.members())
}
