// Port Call Accounts: settles port agents' estimates against their bills, and divides each cost
// between the shipowner and the charterer. Any number of copies can share the database.
//
// NOTES.md lists what must always hold, and README.md says what checks each of those rules.

import cores
import keys
import settings
import system
import server/config
import server/db { Db, Tx }
import server/http
import ./access { Identity, Role }
import ./accounts
import ./assignments
import ./bills
import ./charges
import ./database
import ./invoices
import ./logs
import ./moves
import ./payments
import ./port_calls
import ./receipts
import ./register
import ./reports
import ./reviews
import ./voyages

fn add_routes(edit router: http.Router<Identity>) {
  accounts.add_routes(edit router)
  register.add_routes(edit router)
  voyages.add_routes(edit router)
  port_calls.add_routes(edit router)
  moves.add_routes(edit router)
  payments.add_routes(edit router)
  logs.add_routes(edit router)
  bills.add_routes(edit router)
  charges.add_routes(edit router)
  reviews.add_routes(edit router)
  assignments.add_routes(edit router)
  receipts.add_routes(edit router)
  reports.add_routes(edit router)
  invoices.add_routes(edit router)
  router.health("/healthz", () => true)
}

// HOSTS lists the names that the server answers to, and DATABASE_URL names the database.
pub fn main() {
  system.private_file_modes()  // so that this machine's other users can't read what it saves
  host = settings.host("HOST") else "127.0.0.1"
  port = settings.port("PORT") else 8080
  admin_token = Keys.get("ADMIN_TOKEN") else fail config.invalid("ADMIN_TOKEN", "it isn't set")
  if not keys.has_min_size(admin_token, 16) {
    fail config.invalid("ADMIN_TOKEN", "it's under 16 bytes, so it could be guessed")
  }

  // A body has room for a bill with the most lines, each with the longest description.
  http_config = http.Config { max_body: 2 << 20, staff_role: Int(Role.accountant) }

  // Check the settings first, since a migration can't be undone.
  http_config.validate(host)

  // Transactions behave as if they ran one at a time, across all copies of the server. So what a
  // handler has checked is still true when it commits.
  var opened = db.open_from_settings(db.all_serializable())
  opened.migrate<database.Migrations>()

  // Up to four cores serve requests. They share what's created above, and the database's
  // connections. Each has its own copy of anything that's created inside this call
  // (`stet doc SERVICE.cores`).
  cores.each(config.core_count(port), _ => {
    with Db = opened {
      http.serve(
        host,
        port,
        http_config,
        request => access.sign_in(request, admin_token),
        http.json_errors,
        add_routes,
      )
    }
  })
}
