// The server's routes.
import server/backend
import server/http
import ./account
import ./account_mail
import ./board
import ./entries
import ./people
import ./prizes
import ./protests
import ./reset
import ./rulings
import ./seasons
import ./state { database }
import ./steward_mail
import ./stewards
import ./weighing
import ./weight_mail

pub fn config() -> http.Config {
  http.Config {
    logged_params: ["id"],  // The log shows each mutation's id, so it mustn't be a secret.
  }
}

// A file's add_routes serves its queries and mutations.
pub fn add(edit router: backend.Router) {
  account.add_routes(edit router)
  board.add_routes(edit router)
  entries.add_routes(edit router)
  people.add_routes(edit router)
  prizes.add_routes(edit router)
  protests.add_routes(edit router)
  reset.add_routes(edit router)
  rulings.add_routes(edit router)
  seasons.add_routes(edit router)
  stewards.add_routes(edit router)
  weighing.add_routes(edit router)
  backend.add_sign_out(edit router, database)
  router.background(() => account_mail.send_codes(database))
  router.background(() => account_mail.send_links(database))
  router.background(() => steward_mail.send_notices())
  router.background(() => weight_mail.send_notices())
}

// Says who sent each request.
pub fn identify(request: backend.Credentials) -> backend.Identity {
  backend.identify(request, database.members())
}
