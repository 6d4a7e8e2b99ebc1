// The server's routes.
import server/backend
import server/http
import ./account
import ./account_mail
import ./changes
import ./discussion
import ./handover
import ./hours
import ./mentions
import ./people
import ./posting
import ./reset
import ./state { database }
import ./stylebook
import ./terms
import ./voting

pub fn config() -> http.Config {
  http.Config {
    logged_params: ["id"],  // The log shows each mutation's id, so it mustn't be a secret.
  }
}

// A file's add_routes serves its queries and mutations.
pub fn add(edit router: backend.Router) {
  account.add_routes(edit router)
  changes.add_routes(edit router)
  discussion.add_routes(edit router)
  handover.add_routes(edit router)
  hours.add_routes(edit router)
  mentions.add_routes(edit router)
  people.add_routes(edit router)
  posting.add_routes(edit router)
  reset.add_routes(edit router)
  stylebook.add_routes(edit router)
  terms.add_routes(edit router)
  voting.add_routes(edit router)
  backend.add_sign_out(edit router, database)
  router.background(() => account_mail.send_links(database))
}

// Says who sent each request.
pub fn identify(request: backend.Credentials) -> backend.Identity {
  backend.identify(request, database.members())
}
