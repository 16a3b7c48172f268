// The server's routes.
import server/backend
import server/http
import ./account
import ./account_mail
import ./answering
import ./asking
import ./buildings
import ./campus
import ./duty_mail
import ./events
import ./history
import ./items
import ./people
import ./plan
import ./releasing
import ./reminder_mail
import ./reset
import ./roll_call
import ./state { database }
import ./still_off
import ./switch_on_mail

// To keep one user from filling the server, add `calls_per_tenant` (`stet doc OVERLOAD`).
pub fn config() -> http.Config {
  http.Config {
    logged_params: ["id"],  // The log shows each mutation's id, so it mustn't be a secret.
  }
}

// A file's add_routes serves its queries and mutations.
pub fn add(edit router: backend.Router) {
  account.add_routes(edit router)
  buildings.add_routes(edit router)
  items.add_routes(edit router)
  campus.add_routes(edit router)
  events.add_routes(edit router)
  answering.add_routes(edit router)
  asking.add_routes(edit router)
  releasing.add_routes(edit router)
  roll_call.add_routes(edit router)
  plan.add_routes(edit router)
  still_off.add_routes(edit router)
  history.add_routes(edit router)
  people.add_routes(edit router)
  reset.add_routes(edit router)
  backend.add_sign_out(edit router, database)
  router.background(() => account_mail.send_codes(database))
  router.background(() => account_mail.send_links(database))
  router.background(() => duty_mail.send_queued())
  router.background(() => switch_on_mail.send_queued())
  router.background(() => switch_on_mail.run_due_timers())
  router.background(() => reminder_mail.send_queued())
  router.background(() => reminder_mail.run_reminder_timers())
}

// Says who sent each request.
pub fn identify(request: backend.Credentials) -> backend.Identity {
  backend.identify(request, database.members())
}
