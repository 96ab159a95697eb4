// The server's routes.
import server/backend
import server/http
import server/verbs { Verbs }
import ./account
import ./account_mail
import ./attempts
import ./beetles
import ./figures
import ./key_edits
import ./loans
import ./people
import ./reset
import ./results
import ./stages
import ./state { database }
import ./trials
import ./volunteers

// To keep one user from filling the server, add `calls_per_tenant` (`stet doc OVERLOAD`).
pub fn config() -> http.Config {
  http.Config {
    logged_params: ["id"],  // The log shows each mutation's id, so it mustn't be a secret.
  }
}

// A file's add_routes serves its queries and mutations.
pub fn add(edit router: backend.Router) {
  account.add_routes(edit router)
  attempts.add_routes(edit router)
  beetles.add_routes(edit router)
  figures.add_routes(edit router)
  key_edits.add_routes(edit router)
  loans.add_routes(edit router)
  people.add_routes(edit router)
  reset.add_routes(edit router)
  results.add_routes(edit router)
  stages.add_routes(edit router)
  trials.add_routes(edit router)
  volunteers.add_routes(edit router)
  router.stream("GET /figures/:id/:number", figures.send)
  backend.add_sign_out(edit router, database)
  router.background(() => account_mail.send_codes(database))
  router.background(() => account_mail.send_links(database))
}

// Says who sent each request.
pub fn identify(request: backend.Credentials) -> backend.Identity {
  backend.identify(request, database.members())
}
