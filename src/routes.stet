// The server's routes.
import server/backend
import server/http
import ./account
import ./account_mail
import ./course
import ./teams
import ./times
import ./standings
import ./sample
import ./desk
import ./splits
import ./queries
import ./jobs
import ./review
import ./closing
import ./results_sheet
import ./people
import ./races
import ./reset
import ./waves
import ./state { database }

// To keep one user from filling the server, add `calls_per_tenant` (`stet doc OVERLOAD`).
pub fn config() -> http.Config {
  http.Config {
    logged_params: ["id"],  // The log shows each mutation's id, so it mustn't be a secret.
  }
}

// A file's add_routes serves its queries and mutations.
pub fn add(edit router: backend.Router) {
  account.add_routes(edit router)
  closing.add_routes(edit router)
  course.add_routes(edit router)
  desk.add_routes(edit router)
  jobs.add_routes(edit router)
  people.add_routes(edit router)
  queries.add_routes(edit router)
  races.add_routes(edit router)
  reset.add_routes(edit router)
  results_sheet.add_routes(edit router)
  review.add_routes(edit router)
  sample.add_routes(edit router)
  splits.add_routes(edit router)
  standings.add_routes(edit router)
  teams.add_routes(edit router)
  times.add_routes(edit router)
  waves.add_routes(edit router)
  backend.add_sign_out(edit router, database)
  router.background(() => account_mail.send_codes(database))
  router.background(() => account_mail.send_links(database))
}

// Says who sent each request.
pub fn identify(request: backend.Credentials) -> backend.Identity {
  backend.identify(request, database.members())
}
