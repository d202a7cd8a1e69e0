// The server's routes.
import server/backend
import server/http
import ./account
import ./account_mail
import ./answers
import ./board
import ./crew
import ./districts
import ./drives
import ./firm_clock
import ./inbox
import ./jobs
import ./long_lifts
import ./my_day
import ./people
import ./reports
import ./requests
import ./reset
import ./shortlist
import ./state { database }
import ./update_mail

// To keep one user from filling the server, add `calls_per_tenant` (`stet doc OVERLOAD`).
pub fn config() -> http.Config {
  http.Config {
    logged_params: ["id"],  // The log shows each mutation's id, so it mustn't be a secret.
  }
}

// A file's add_routes serves its queries and mutations.
pub fn add(edit router: backend.Router) {
  account.add_routes(edit router)
  answers.add_routes(edit router)
  board.add_routes(edit router)
  crew.add_routes(edit router)
  districts.add_routes(edit router)
  drives.add_routes(edit router)
  firm_clock.add_routes(edit router)
  inbox.add_routes(edit router)
  jobs.add_routes(edit router)
  long_lifts.add_routes(edit router)
  my_day.add_routes(edit router)
  people.add_routes(edit router)
  reports.add_routes(edit router)
  requests.add_routes(edit router)
  reset.add_routes(edit router)
  shortlist.add_routes(edit router)
  backend.add_sign_out(edit router, database)
  router.background(() => account_mail.send_links(database))
  router.background(() => update_mail.send_all())
}

// Says who sent each request.
pub fn identify(request: backend.Credentials) -> backend.Identity {
  backend.identify(request, database.members())
}
