// The server's routes.
import server/backend
import server/http
import ./account
import ./account_mail
import ./apartments
import ./checks
import ./days
import ./days_off
import ./notice_mail
import ./notices
import ./office
import ./people
import ./pipes
import ./plans
import ./posting
import ./recording
import ./reset
import ./state { database }
import ./visits

pub fn config() -> http.Config {
  http.Config {
    logged_params: ["id"],  // The log shows each mutation's id, so it mustn't be a secret.
  }
}

// A file's add_routes serves its queries and mutations.
pub fn add(edit router: backend.Router) {
  account.add_routes(edit router)
  apartments.add_routes(edit router)
  checks.add_routes(edit router)
  days.add_routes(edit router)
  days_off.add_routes(edit router)
  notices.add_routes(edit router)
  office.add_routes(edit router)
  people.add_routes(edit router)
  pipes.add_routes(edit router)
  plans.add_routes(edit router)
  posting.add_routes(edit router)
  recording.add_routes(edit router)
  reset.add_routes(edit router)
  visits.add_routes(edit router)
  backend.add_sign_out(edit router, database)
  router.background(() => account_mail.send_links(database))
  router.background(() => notice_mail.send_queued())
}

// Says who sent each request.
pub fn identify(request: backend.Credentials) -> backend.Identity {
  backend.identify(request, database.members())
}
