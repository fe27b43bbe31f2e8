// The arrears desk of a self-storage business. Any number of copies can share the database.
// NOTES.md lists the rules that must always hold, and README.md says what checks each.

import cores
import keys
import settings
import system
import tzdata
import server/config
import server/db { Db }
import server/http
import ./access { Identity, Role }
import ./accounts
import ./charges
import ./database
import ./leases
import ./payments
import ./policies
import ./rent_job
import ./steps
import ./tenants
import ./units

fn add_routes(edit router: http.Router<Identity>) {
  accounts.add_routes(edit router)
  tenants.add_routes(edit router)
  units.add_routes(edit router)
  policies.add_routes(edit router)
  leases.add_routes(edit router)
  charges.add_routes(edit router)
  router.background(rent_job.run)
  payments.add_routes(edit router)
  steps.add_routes(edit router)
  router.health("/healthz", () => true)
}

// HOSTS lists the names that the server answers to, and DATABASE_URL names the database.
pub fn main() {
  system.private_file_modes()
  host = settings.host("HOST") else "127.0.0.1"
  port = settings.port("PORT") else 8080
  owner_token = Keys.get("OWNER_TOKEN") else fail config.invalid("OWNER_TOKEN", "it isn't set")
  if not keys.has_min_size(owner_token, 16) {
    fail config.invalid("OWNER_TOKEN", "it's under 16 bytes, so it could be guessed")
  }

  local_zone = tzdata.load(Env.get("TIME_ZONE") else "UTC")
    else fail config.invalid("TIME_ZONE", "it isn't a name such as America/Chicago")

  http_config = http.Config { max_body: 65_536, staff_role: Int(Role.manager) }

  // Check the settings first, since a migration can't be undone.
  http_config.validate(host)

  var opened = db.open_from_settings(db.all_read_committed())
  opened.migrate<database.Migrations>()

  cores.each(config.core_count(port), _ => {
    with Db = opened, settings.Given = settings.give(local_zone) {
      http.serve(
        host,
        port,
        http_config,
        request => access.sign_in(request, owner_token),
        http.json_errors,
        add_routes,
      )
    }
  })
}
