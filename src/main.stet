// Honeymoon deposits and deadlines: an HTTP service on Postgres, which any number of copies can
// share. NOTES.md lists what must always hold, and README.md says what makes sure of it.

import cores
import keys
import settings
import system
import server/config
import server/db { Db }
import server/http
import ./access { Role }
import ./calendar
import ./database
import ./routes/accounts
import ./routes/cancellation
import ./routes/changes
import ./routes/confirmations
import ./routes/itineraries
import ./routes/money
import ./routes/renames
import ./storage

// So whatever is done to a saved itinerary keeps the claims in src/rules/history.stet.
claim never uses Db.write except [
  storage.add,
  storage.change,
  accounts.add_account,
  accounts.replace_token,
]

// An itinerary starts with nothing recorded, and with a schedule that runs from today.
claim before storage.add(_, _, _, _, trip) inside db.change {
  last calendar.today() returned today
    and trip.scheduled_on == today
    and trip.fallen_due.is_empty()
    and trip.bookings.is_empty()
    and trip.payments.is_empty()
    and not trip.is_canceled()
}

fn add_routes(edit router: http.Router<Text>) {
  accounts.add_routes(edit router)
  itineraries.add_routes(edit router)
  confirmations.add_routes(edit router)
  money.add_routes(edit router)
  changes.add_routes(edit router)
  renames.add_routes(edit router)
  cancellation.add_routes(edit router)
  router.health("/healthz", () => true)
}

// HOSTS lists the names that the server answers to, and DATABASE_URL names the database.
fn main() {
  system.private_file_modes()  // so that this machine's other users can't read what it saves
  host = settings.host("HOST") else "127.0.0.1"
  port = settings.port("PORT") else 8080
  admin_token = Keys.get("ADMIN_TOKEN") else fail config.invalid("ADMIN_TOKEN", "it isn't set")
  if not keys.has_min_size(admin_token, 16) {
    fail config.invalid("ADMIN_TOKEN", "it's under 16 bytes, so it could be guessed")
  }

  // These leave room for the largest itinerary, which test/largest.py sends.
  http_config = http.Config { max_body: 524_288, cpu: 2s, staff_role: Int(Role.staff) }

  // Check the settings first, since a migration can't be undone.
  http_config.validate(host)

  // Transactions behave as if they ran one at a time, across all copies of the server. So what a
  // handler has checked is still true when it commits.
  var opened = db.open_from_settings(db.all_serializable())
  opened.migrate<database.Migrations>()

  // Up to four cores serve requests. They share what's created above, and the database's
  // connections. Each has its own copy of anything that's created inside this call.
  cores.each(config.core_count(port), _ => {
    with Db = opened {
      http.serve(
        host,
        port,
        http_config,
        request => access.sign_in(request, admin_token),
        http.json_errors,
        add_routes,
      )
    }
  })
}
