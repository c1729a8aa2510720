// The server's routes.
import server/backend
import server/http
import ./account
import ./account_mail
import ./batches
import ./billing
import ./bookings
import ./cases
import ./catalog
import ./closing
import ./desk
import ./households
import ./overviews
import ./people
import ./planner
import ./readings
import ./requests
import ./reset
import ./rounds
import ./sample
import ./state { database }
import ./trips
import ./workshop

// To keep one user from filling the server, add `calls_per_tenant` (`stet doc OVERLOAD`).
pub fn config() -> http.Config {
  http.Config {
    logged_params: ["id"],  // The log shows each mutation's id, so it mustn't be a secret.
  }
}

// A file's add_routes serves its queries and mutations.
pub fn add(edit router: backend.Router) {
  account.add_routes(edit router)
  batches.add_routes(edit router)
  billing.add_routes(edit router)
  bookings.add_routes(edit router)
  cases.add_routes(edit router)
  catalog.add_routes(edit router)
  closing.add_routes(edit router)
  desk.add_routes(edit router)
  households.add_routes(edit router)
  overviews.add_routes(edit router)
  people.add_routes(edit router)
  planner.add_routes(edit router)
  readings.add_routes(edit router)
  requests.add_routes(edit router)
  reset.add_routes(edit router)
  rounds.add_routes(edit router)
  sample.add_routes(edit router)
  trips.add_routes(edit router)
  workshop.add_routes(edit router)
  backend.add_sign_out(edit router, database)
  router.background(() => account_mail.send_codes(database))
  router.background(() => account_mail.send_links(database))
}

// Says who sent each request.
pub fn identify(request: backend.Credentials) -> backend.Identity {
  backend.identify(request, database.members())
}
