// The server's routes.
import server/backend
import server/http
import ./account
import ./account_mail
import ./board
import ./collectors
import ./handovers
import ./history
import ./invitations
import ./people
import ./pupils
import ./reset
import ./rolls
import ./sightings
import ./sign_outs
import ./state { database }
import ./team
import ./trips

// Nothing here limits how much one user saves, since a quota could refuse a tick.
pub fn config() -> http.Config {
  http.Config {
    logged_params: ["id"],  // The log shows each mutation's id, so it mustn't be a secret.
  }
}

// A file's add_routes serves its queries and mutations.
pub fn add(edit router: backend.Router) {
  account.add_routes(edit router)
  board.add_routes(edit router)
  collectors.add_routes(edit router)
  handovers.add_routes(edit router)
  history.add_routes(edit router)
  invitations.add_routes(edit router)
  people.add_routes(edit router)
  pupils.add_routes(edit router)
  reset.add_routes(edit router)
  rolls.add_routes(edit router)
  sightings.add_routes(edit router)
  sign_outs.add_routes(edit router)
  team.add_routes(edit router)
  trips.add_routes(edit router)
  backend.add_sign_out(edit router, database)
  router.background(() => account_mail.send_codes(database))
  router.background(() => account_mail.send_links(database))
}

// Says who sent each request.
pub fn identify(request: backend.Credentials) -> backend.Identity {
  backend.identify(request, database.members())
}
