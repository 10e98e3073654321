// The server's routes.
import server/backend
import server/http
import ./account
import ./account_mail
import ./backlog
import ./deciding
import ./forum
import ./patrol
import ./patrol_log
import ./people
import ./posting
import ./presence
import ./reporting
import ./reset
import ./state { database }
import ./threads

pub fn config() -> http.Config {
  http.Config {
    logged_params: ["id"],  // The log shows each mutation's id, so it mustn't be a secret.
  }
}

// A file's add_routes serves its queries and mutations.
pub fn add(edit router: backend.Router) {
  account.add_routes(edit router)
  backlog.add_routes(edit router)
  deciding.add_routes(edit router)
  forum.add_routes(edit router)
  patrol.add_routes(edit router)
  patrol_log.add_routes(edit router)
  people.add_routes(edit router)
  posting.add_routes(edit router)
  presence.add_routes(edit router)
  reporting.add_routes(edit router)
  reset.add_routes(edit router)
  threads.add_routes(edit router)
  backend.add_sign_out(edit router, database)
  router.background(() => account_mail.send_codes(database))
  router.background(() => account_mail.send_links(database))
}

// Says who sent each request.
pub fn identify(request: backend.Credentials) -> backend.Identity {
  backend.identify(request, database.members())
}
