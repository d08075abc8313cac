// The server's routes.
import server/backend
import server/http
import ./account
import ./account_mail
import ./gate
import ./charges
import ./corrections
import ./customers
import ./logbook
import ./moved_cars
import ./people
import ./portal
import ./pulls
import ./requests
import ./reset
import ./state { database }
import ./tracks
import ./work
import ./yard

// To keep one user from filling the server, add `calls_per_tenant` (`stet doc OVERLOAD`).
pub fn config() -> http.Config {
  http.Config {
    logged_params: ["id"],  // The log shows each mutation's id, so it mustn't be a secret.
  }
}

// A file's add_routes serves its queries and mutations.
pub fn add(edit router: backend.Router) {
  account.add_routes(edit router)
  charges.add_routes(edit router)
  gate.add_routes(edit router)
  corrections.add_routes(edit router)
  customers.add_routes(edit router)
  logbook.add_routes(edit router)
  moved_cars.add_routes(edit router)
  people.add_routes(edit router)
  portal.add_routes(edit router)
  pulls.add_routes(edit router)
  requests.add_routes(edit router)
  reset.add_routes(edit router)
  tracks.add_routes(edit router)
  work.add_routes(edit router)
  yard.add_routes(edit router)
  backend.add_sign_out(edit router, database)
  router.background(() => account_mail.send_codes(database))
  router.background(() => account_mail.send_links(database))
}

// Says who sent each request.
pub fn identify(request: backend.Credentials) -> backend.Identity {
  backend.identify(request, database.members())
}
