// The server's routes.
import server/backend
import server/http
import ./account
import ./account_mail
import ./alarms
import ./arrangements
import ./call
import ./crew
import ./fairs
import ./ledger
import ./list_mail
import ./lists
import ./outlook
import ./people
import ./reminder_mail
import ./reset
import ./state { database }
import ./turnover

pub fn config() -> http.Config {
  http.Config {
    logged_params: ["id"],  // The log shows each mutation's id, so it mustn't be a secret.
  }
}

// A file's add_routes serves its queries and mutations.
pub fn add(edit router: backend.Router) {
  account.add_routes(edit router)
  arrangements.add_routes(edit router)
  call.add_routes(edit router)
  crew.add_routes(edit router)
  fairs.add_routes(edit router)
  ledger.add_routes(edit router)
  lists.add_routes(edit router)
  outlook.add_routes(edit router)
  people.add_routes(edit router)
  reset.add_routes(edit router)
  turnover.add_routes(edit router)
  backend.add_sign_out(edit router, database)
  router.background(() => account_mail.send_codes(database))
  router.background(() => account_mail.send_links(database))
  router.background(() => list_mail.send_queued())
  router.background(() => alarms.reset_missing_or_undated())
  router.background(() => alarms.reset_when_clock_goes_back())
  router.background(() => alarms.ring_when_due())
  router.background(() => reminder_mail.send_queued())
}

// Says who sent each request.
pub fn identify(request: backend.Credentials) -> backend.Identity {
  backend.identify(request, database.members())
}
