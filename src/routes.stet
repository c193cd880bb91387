// The server's routes.
import server/backend
import server/http
import ./account
import ./account_mail
import ./agenda
import ./answers
import ./days
import ./forecasts
import ./forgetting
import ./group
import ./itineraries
import ./listing
import ./people
import ./plans
import ./reset
import ./rest_days
import ./state { database }
import ./trips

// To keep one user from filling the server, add `calls_per_tenant` (`stet doc OVERLOAD`).
pub fn config() -> http.Config {
  http.Config {
    max_body: 64 << 10,     // The largest request is an edit of a route, at under 40 KB.
    logged_params: ["id"],  // The log shows each mutation's id, so it mustn't be a secret.
  }
}

// A file's add_routes serves its queries and mutations.
pub fn add(edit router: backend.Router) {
  account.add_routes(edit router)
  agenda.add_routes(edit router)
  answers.add_routes(edit router)
  days.add_routes(edit router)
  forecasts.add_routes(edit router)
  group.add_routes(edit router)
  itineraries.add_routes(edit router)
  listing.add_routes(edit router)
  people.add_routes(edit router)
  plans.add_routes(edit router)
  reset.add_routes(edit router)
  rest_days.add_routes(edit router)
  trips.add_routes(edit router)
  backend.add_sign_out(edit router, database)
  router.background(() => account_mail.send_codes(database))
  router.background(() => account_mail.send_links(database))
  router.background(() => forgetting.forget_past_days())
}

// Says who sent each request.
pub fn identify(request: backend.Credentials) -> backend.Identity {
  backend.identify(request, database.members())
}
