// The server's routes.
import server/backend
import server/http
import ./account
import ./amending
import ./amendment_reports
import ./browsing
import ./corrections
import ./desk
import ./entries
import ./people
import ./pile
import ./proposing
import ./reports
import ./scale
import ./state { database }
import ./statements
import ./witnessing

// To keep one user from filling the server, add `calls_per_tenant` (`stet doc OVERLOAD`).
pub fn config() -> http.Config {
  http.Config {
    logged_params: ["id"],  // The log shows each mutation's id, so it mustn't be a secret.
  }
}

// A file's add_routes serves its queries and mutations.
pub fn add(edit router: backend.Router) {
  account.add_routes(edit router)
  amending.add_routes(edit router)
  amendment_reports.add_routes(edit router)
  browsing.add_routes(edit router)
  browsing.add_download(edit router)
  corrections.add_routes(edit router)
  desk.add_routes(edit router)
  entries.add_routes(edit router)
  people.add_routes(edit router)
  pile.add_routes(edit router)
  proposing.add_routes(edit router)
  reports.add_routes(edit router)
  scale.add_routes(edit router)
  statements.add_routes(edit router)
  witnessing.add_routes(edit router)
  backend.add_sign_out(edit router, database)
}

// Says who sent each request.
pub fn identify(request: backend.Credentials) -> backend.Identity {
  backend.identify(request, database.members())
}
