// The server's routes.
import server/backend
import server/http
import ./account
import ./block
import ./grinders
import ./logbook
import ./lots
import ./panels
import ./people
import ./recipes
import ./sales
import ./sample
import ./seasonings
import ./state { database }
import ./tracing
import ./tub_picks
import ./voiding

pub fn config() -> http.Config {
  http.Config {
    logged_params: ["id"],  // The log shows each mutation's id, so it mustn't be a secret.
  }
}

// A file's add_routes serves its queries and mutations.
pub fn add(edit router: backend.Router) {
  account.add_routes(edit router)
  block.add_routes(edit router)
  grinders.add_routes(edit router)
  logbook.add_routes(edit router)
  lots.add_routes(edit router)
  panels.add_routes(edit router)
  people.add_routes(edit router)
  recipes.add_routes(edit router)
  sales.add_routes(edit router)
  sample.add_routes(edit router)
  seasonings.add_routes(edit router)
  tracing.add_routes(edit router)
  tub_picks.add_routes(edit router)
  voiding.add_routes(edit router)
  backend.add_sign_out(edit router, database)
}

// Says who sent each request.
pub fn identify(request: backend.Credentials) -> backend.Identity {
  backend.identify(request, database.members())
}
