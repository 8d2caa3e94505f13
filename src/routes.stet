// The server's routes.
import server/backend
import server/http
import ./account
import ./account_mail
import ./answering
import ./classes
import ./deleting
import ./discussion
import ./drafts
import ./misunderstandings
import ./people
import ./planning
import ./progress
import ./projector
import ./reset
import ./roster
import ./rounds
import ./seating
import ./state { database }
import ./tables

// It sets no `calls_per_tenant`, so nothing limits how many requests one account sends at once.
pub fn config() -> http.Config {
  http.Config {
    logged_params: ["id"],  // The log shows each mutation's id, so it mustn't be a secret.
  }
}

// A file's add_routes serves its queries and mutations.
pub fn add(edit router: backend.Router) {
  account.add_routes(edit router)
  answering.add_routes(edit router)
  classes.add_routes(edit router)
  deleting.add_routes(edit router)
  discussion.add_routes(edit router)
  drafts.add_routes(edit router)
  misunderstandings.add_routes(edit router)
  people.add_routes(edit router)
  planning.add_routes(edit router)
  progress.add_routes(edit router)
  projector.add_routes(edit router)
  reset.add_routes(edit router)
  roster.add_routes(edit router)
  rounds.add_routes(edit router)
  seating.add_routes(edit router)
  tables.add_routes(edit router)
  backend.add_sign_out(edit router, database)
  router.background(() => account_mail.send_codes(database))
  router.background(() => account_mail.send_links(database))
}

// Says who sent each request.
pub fn identify(request: backend.Credentials) -> backend.Identity {
  backend.identify(request, database.members())
}
