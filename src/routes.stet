// The server's routes.
import server/backend
import server/http
import ./account
import ./account_mail
import ./board
import ./calendars
import ./closing
import ./cover
import ./gaps
import ./hires
import ./notices
import ./people
import ./picking
import ./pool
import ./requests
import ./reset
import ./schedule
import ./state { database }
import ./time_off

// To keep one user from filling the server, add `calls_per_tenant` (`stet doc OVERLOAD`).
pub fn config() -> http.Config {
  http.Config {
    logged_params: ["id"],  // The log shows each mutation's id, so it mustn't be a secret.
  }
}

// A file's add_routes serves its queries and mutations.
pub fn add(edit router: backend.Router) {
  account.add_routes(edit router)
  board.add_routes(edit router)
  calendars.add_routes(edit router)
  closing.add_routes(edit router)
  cover.add_routes(edit router)
  gaps.add_routes(edit router)
  hires.add_routes(edit router)
  people.add_routes(edit router)
  picking.add_routes(edit router)
  pool.add_routes(edit router)
  requests.add_routes(edit router)
  reset.add_routes(edit router)
  schedule.add_routes(edit router)
  time_off.add_routes(edit router)
  backend.add_sign_out(edit router, database)
  router.background(() => account_mail.send_codes(database))
  router.background(() => account_mail.send_links(database))
  router.background(() => notices.send_queued())
}

// Says who sent each request.
pub fn identify(request: backend.Credentials) -> backend.Identity {
  backend.identify(request, database.members())
}
