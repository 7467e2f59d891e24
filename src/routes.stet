// The server's routes.
import server/backend
import server/http
import server/verbs { Verbs }
import ../share/list_limit { max_confirmation_bytes }
import ./account
import ./account_mail
import ./batches
import ./claims
import ./decisions
import ./flags
import ./groups
import ./joins
import ./ledger
import ./payments
import ./people
import ./representatives
import ./reset
import ./seats
import ./state { database }
import ./statements
import ./terms
import ./timetable
import ./topics
import ./worksheets

// To keep one user from filling the server, add `calls_per_tenant` (`stet doc OVERLOAD`).
pub fn config() -> http.Config {
  http.Config {
    logged_params: ["id"],  // The log shows each mutation's id, so it mustn't be a secret.
  }
}

// A file's add_routes serves its queries and mutations.
pub fn add(edit router: backend.Router) {
  account.add_routes(edit router)
  claims.add_routes(edit router)
  flags.add_routes(edit router)
  groups.add_routes(edit router)
  joins.add_routes(edit router)
  ledger.add_routes(edit router)
  payments.add_routes(edit router)
  people.add_routes(edit router)
  representatives.add_routes(edit router)
  reset.add_routes(edit router)
  seats.add_routes(edit router)
  statements.add_routes(edit router)
  terms.add_routes(edit router)
  timetable.add_routes(edit router)
  topics.add_routes(edit router)
  worksheets.add_routes(edit router)

  // These are sent back all the minutes that the registrar was shown, so they need more room.
  router.with(http.Options { max_body: max_confirmation_bytes }, group => {
    batches.add_routes(edit group)
    decisions.add_routes(edit group)
  })

  router.read("GET /accepted-claims.csv", ledger.accepted_sheet)
  router.read("GET /runs/:number/payments.csv", payments.run_sheet)
  backend.add_sign_out(edit router, database)
  router.background(() => account_mail.send_codes(database))
  router.background(() => account_mail.send_links(database))
}

// Says who sent each request.
pub fn identify(request: backend.Credentials) -> backend.Identity {
  backend.identify(request, database.members())
}
