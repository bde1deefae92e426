// An HTTP service that dates an excavation's layers, pits and phases by their pottery. Any number
// of copies can share the database. database.stet has the tables, access.stet says who may do what,
// contention.stet keeps writers apart, and NOTES.md lists the rules that must always hold.

import cores
import keys
import settings
import system
import server/config
import server/db { Db }
import server/http
import ./access { Role }
import ./accounts
import ./conflicts
import ./contention
import ./database
import ./dates
import ./finds
import ./flags
import ./layers
import ./phases
import ./pits
import ./pottery_types
import ./relations
import ./sign_in { Bearer }
import ./type_table
import ./vessels

fn add_routes(edit router: http.Router<Bearer>) {
  pottery_types.add_routes(edit router)
  accounts.add_routes(edit router)
  phases.add_routes(edit router)
  pits.add_routes(edit router)
  layers.add_routes(edit router)
  relations.add_routes(edit router)
  finds.add_routes(edit router)
  dates.add_routes(edit router)
  vessels.add_routes(edit router)
  flags.add_routes(edit router)
  type_table.add_routes(edit router)
  router.health("/healthz", database.is_reachable)
}

// HOSTS lists the names that the server answers to, and DATABASE_URL names the database.
pub fn main() {
  system.private_file_modes()  // so that this machine's other users can't read what it saves
  host = settings.host("HOST") else "127.0.0.1"
  port = settings.port("PORT") else 8080
  admin_token = Keys.get("ADMIN_TOKEN") else fail config.invalid("ADMIN_TOKEN", "it isn't set")
  if not keys.has_min_size(admin_token, 16) {
    fail config.invalid("ADMIN_TOKEN", "it's under 16 bytes, so it could be guessed")
  }

  http_config = http.Config { max_body: 65_536, staff_role: Int(Role.director) }

  // Check the settings first, since a migration can't be undone.
  http_config.validate(host)

  // Transactions behave as if they ran one at a time, across all copies of the server. So what a
  // handler has checked is still true when it commits.
  var opened = db.open_from_settings(db.all_serializable())
  opened.migrate<database.Migrations>()

  // Up to four cores serve requests. They share what's created above, and the database's
  // connections.
  cores.each(config.core_count(port), _ => {
    with Db = opened {
      http.serve(
        host,
        port,
        http_config,
        request => sign_in.by_token(request, admin_token),
        conflicts.respond,
        add_routes,
        order: contention.InLine { max_body: http_config.max_body },
      )
    }
  })
}
