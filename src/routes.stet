// The server's routes.
import server/backend
import server/http
import ./account
import ./account_mail
import ./bare
import ./coverage
import ./credit
import ./history
import ./labs
import ./lists
import ./people
import ./queue
import ./register
import ./reset
import ./review
import ./sheets
import ./state { database }
import ./synonym_edits
import ./synonym_uses
import ./synonyms
import ./tree
import ./tree_edits

// To keep one user from filling the server, add `calls_per_tenant`.
pub fn config() -> http.Config {
  http.Config {
    max_body: 8_000_000,    // Enough for a full list, with a long reason on every line.
    logged_params: ["id"],  // The log shows each mutation's id, so it mustn't be a secret.
  }
}

// A file's add_routes serves its queries and mutations.
pub fn add(edit router: backend.Router) {
  account.add_routes(edit router)
  bare.add_routes(edit router)
  coverage.add_routes(edit router)
  credit.add_routes(edit router)
  history.add_routes(edit router)
  labs.add_routes(edit router)
  lists.add_routes(edit router)
  people.add_routes(edit router)
  queue.add_routes(edit router)
  register.add_routes(edit router)
  reset.add_routes(edit router)
  review.add_routes(edit router)
  sheets.add_routes(edit router)
  synonym_edits.add_routes(edit router)
  synonym_uses.add_routes(edit router)
  synonyms.add_routes(edit router)
  tree.add_routes(edit router)
  tree_edits.add_routes(edit router)
  backend.add_sign_out(edit router, database)
  router.background(() => account_mail.send_codes(database))
  router.background(() => account_mail.send_links(database))
}

// Says who sent each request.
pub fn identify(request: backend.Credentials) -> backend.Identity {
  backend.identify(request, database.members())
}
