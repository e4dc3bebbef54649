// The server's routes.
import server/backend
import server/http
import ./account
import ./account_mail
import ./answering
import ./comments
import ./exercises
import ./home
import ./people
import ./progress
import ./reading
import ./requests
import ./reset
import ./squad
import ./state { database }
import ./terms
import ./usage

pub fn config() -> http.Config {
  http.Config {
    logged_params: ["id"],  // The log shows each mutation's id, so it mustn't be a secret.
  }
}

// A file's add_routes serves its queries and mutations.
pub fn add(edit router: backend.Router) {
  account.add_routes(edit router)
  answering.add_routes(edit router)
  comments.add_routes(edit router)
  exercises.add_routes(edit router)
  home.add_routes(edit router)
  people.add_routes(edit router)
  progress.add_routes(edit router)
  reading.add_routes(edit router)
  requests.add_routes(edit router)
  reset.add_routes(edit router)
  squad.add_routes(edit router)
  terms.add_routes(edit router)
  usage.add_routes(edit router)
  backend.add_sign_out(edit router, database)
  router.background(() => account_mail.send_codes(database))
  router.background(() => account_mail.send_links(database))
}

// Says who sent each request.
pub fn identify(request: backend.Credentials) -> backend.Identity {
  backend.identify(request, database.members())
}
