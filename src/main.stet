// A service that tells an adopter which of their visitors a set of components serves, and which
// fallbacks to ship. Any number of copies can share the database. NOTES.md has the rules.

import cores
import keys
import settings
import system
import server/config
import server/db { Db, Tx }
import server/http
import server/slots
import ./access
import ./browsers
import ./components
import ./contributors
import ./database
import ./fallbacks
import ./features
import ./reports
import ./support_records

fn add_routes(edit router: http.Router<access.Identity>) {
  // Every route that writes, including any that's added later, takes a token.
  claim before http.Router.adds(_, route, _) {
    route.entry is :credential | :staff or not route.writes
  }

  // Records are put and deleted by name, so a write is safe to repeat without a key.
  router.ignore_idempotency_keys()
  features.add_routes(edit router)
  contributors.add_routes(edit router)
  browsers.add_routes(edit router)
  support_records.add_routes(edit router)
  components.add_routes(edit router)
  fallbacks.add_routes(edit router)
  reports.add_routes(edit router)
  router.health("/healthz", () => true)
}

// HOSTS lists the names that the server answers to, and DATABASE_URL names the database.
fn main() {
  system.private_file_modes()  // so that this machine's other users can't read what it saves
  host = settings.host("HOST") else "127.0.0.1"
  port = settings.port("PORT") else 8080
  admin_token = Keys.get("ADMIN_TOKEN") else fail config.invalid("ADMIN_TOKEN", "it isn't set")
  if not keys.has_min_size(admin_token, 16) {
    fail config.invalid("ADMIN_TOKEN", "it's under 16 bytes, so it could be guessed")
  }

  http_config = http.Config { max_body: 65_536, staff_role: access.maintainer_role }

  // Check the settings first, since a migration can't be undone.
  http_config.validate(host)

  // Transactions behave as if they ran one at a time, across all copies of the server. So what a
  // handler has checked is still true when it commits.
  var opened = db.open_from_settings(db.all_serializable())
  opened.migrate<database.Migrations>()

  // Up to four cores serve requests. They share what's created above, the database's
  // connections, and the limit on reports at once.
  with slots.Slots = slots.SlotTable.new() {
    cores.each(config.core_count(port), _ => {
      with Db = opened {
        http.serve(
          host,
          port,
          http_config,
          request => access.sign_in(request, admin_token),
          http.json_errors,
          add_routes,
        )
      }
    })
  }
}
