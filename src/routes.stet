// The server's routes.
import server/backend
import server/http
import ./account
import ./account_mail
import ./appearances
import ./board
import ./desk
import ./duplicates
import ./extensions
import ./files
import ./intake
import ./likeness
import ./no_paper
import ./people
import ./printings
import ./records
import ./register
import ./reset
import ./rulings
import ./setup
import ./state { database }

// To keep one user from filling the server, add `calls_per_tenant` (`stet doc OVERLOAD`).
pub fn config() -> http.Config {
  http.Config {
    logged_params: ["id"],  // The log shows each mutation's id, so it mustn't be a secret.
  }
}

// A file's add_routes serves its queries and mutations.
pub fn add(edit router: backend.Router) {
  account.add_routes(edit router)
  appearances.add_routes(edit router)
  board.add_routes(edit router)
  desk.add_routes(edit router)
  duplicates.add_routes(edit router)
  extensions.add_routes(edit router)
  files.add_routes(edit router)
  intake.add_routes(edit router)
  likeness.add_routes(edit router)
  no_paper.add_routes(edit router)
  people.add_routes(edit router)
  printings.add_routes(edit router)
  records.add_routes(edit router)
  register.add_routes(edit router)
  reset.add_routes(edit router)
  rulings.add_routes(edit router)
  setup.add_routes(edit router)
  backend.add_sign_out(edit router, database)
  router.background(() => account_mail.send_links(database))
}

// Says who sent each request.
pub fn identify(request: backend.Credentials) -> backend.Identity {
  backend.identify(request, database.members())
}
