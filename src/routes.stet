// The server's routes.
import server/backend
import server/http
import ./account
import ./account_mail
import ./costs
import ./fee_list
import ./houses
import ./movements
import ./overview
import ./owner_mail
import ./payouts
import ./people
import ./receipts
import ./repairs
import ./reset
import ./state { database }

// To keep one user from filling the server, add `calls_per_tenant` (`stet doc OVERLOAD`).
pub fn config() -> http.Config {
  http.Config {
    logged_params: ["id"],  // The log shows each mutation's id, so it mustn't be a secret.
  }
}

// A file's add_routes serves its queries and mutations.
pub fn add(edit router: backend.Router) {
  account.add_routes(edit router)
  costs.add_routes(edit router)
  fee_list.add_routes(edit router)
  houses.add_routes(edit router)
  movements.add_routes(edit router)
  overview.add_routes(edit router)
  payouts.add_routes(edit router)
  people.add_routes(edit router)
  receipts.add_routes(edit router)
  repairs.add_routes(edit router)
  reset.add_routes(edit router)
  backend.add_sign_out(edit router, database)
  router.background(() => account_mail.send_links(database))
  router.background(() => owner_mail.send_all())
}

// Says who sent each request.
pub fn identify(request: backend.Credentials) -> backend.Identity {
  backend.identify(request, database.members())
}
