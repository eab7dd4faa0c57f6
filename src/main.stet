// A dealership's service that works out who pays for each line of a repair order. Any number of
// copies can share the database. README.md and NOTES.md have the rules.

import cores
import keys
import settings
import system
import server/config
import server/db { Db, Tx }
import server/http
import ./access { Credential, Role }
import ./accounts
import ./closing
import ./contracts
import ./corrections
import ./database
import ./estimates
import ./faults
import ./odometer
import ./orders
import ./parts
import ./plans
import ./repair_lines
import ./vehicles

fn add_routes(edit router: http.Router<Credential>) {
  accounts.add_routes(edit router)
  parts.add_routes(edit router)
  plans.add_routes(edit router)
  vehicles.add_routes(edit router)
  odometer.add_routes(edit router)
  contracts.add_routes(edit router)
  faults.add_routes(edit router)
  orders.add_routes(edit router)
  corrections.add_routes(edit router)
  repair_lines.add_routes(edit router)
  estimates.add_routes(edit router)
  closing.add_routes(edit router)
  router.health("/healthz", () => true)
}

// HOSTS lists the names that the server answers to, and DATABASE_URL names the database.
fn main() {
  system.private_file_modes()  // so that this machine's other users can't read what it saves
  host = settings.host("HOST") else "127.0.0.1"
  port = settings.port("PORT") else 8080
  admin_token = Keys.get("ADMIN_TOKEN") else fail config.invalid("ADMIN_TOKEN", "it isn't set")
  if not keys.has_min_size(admin_token, 16) {
    fail config.invalid("ADMIN_TOKEN", "it's under 16 bytes, so it could be guessed")
  }

  http_config = http.Config { max_body: 262_144, staff_role: Int(Role.administrator) }

  // Check the settings first, since a migration can't be undone.
  http_config.validate(host)

  // Transactions behave as if they ran one at a time, across all copies of the server. So what a
  // handler has checked is still true when it commits.
  var opened = db.open_from_settings(db.all_serializable())
  opened.migrate<database.Migrations>()

  // Up to four cores serve requests. They share what's created above, and the database's
  // connections. Each has its own copy of anything that's created inside this call.
  cores.each(config.core_count(port), _ => {
    with Db = opened {
      http.serve(
        host,
        port,
        http_config,
        request => access.sign_in(request, admin_token),
        http.json_errors,
        add_routes,
      )
    }
  })
}
