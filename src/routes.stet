// The server's routes.
import server/backend
import server/http
import ./account
import ./account_mail
import ./answers
import ./closing
import ./counting
import ./history
import ./home
import ./invitations
import ./people
import ./reset
import ./roster
import ./state { database }
import ./surveys
import ./teams

// The store limits what one account saves in a day. Nothing here limits how often it calls.
pub fn config() -> http.Config {
  http.Config {
    logged_params: ["id"],  // The log shows each mutation's id, so it mustn't be a secret.
  }
}

// A file's add_routes serves its queries and mutations.
pub fn add(edit router: backend.Router) {
  account.add_routes(edit router)

  // Otherwise a hash of each request is saved with its caller, and a few yeses and noes are easy to
  // guess from their hash. traces.tests would notice.
  router.with(http.Options { sensitive: true }, group => answers.add_routes(edit group))
  closing.add_routes(edit router)
  history.add_routes(edit router)
  home.add_routes(edit router)
  invitations.add_routes(edit router)
  people.add_routes(edit router)
  reset.add_routes(edit router)
  roster.add_routes(edit router)
  surveys.add_routes(edit router)
  teams.add_routes(edit router)
  backend.add_sign_out(edit router, database)
  router.background(() => counting.close_at_deadlines())
  router.background(() => account_mail.send_codes(database))
  router.background(() => account_mail.send_links(database))
}

// Says who sent each request.
pub fn identify(request: backend.Credentials) -> backend.Identity {
  backend.identify(request, database.members())
}
