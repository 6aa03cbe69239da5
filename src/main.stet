// Settles a touring band's merchandise each night, and plans its reprints. Any number of copies can
// share the database. database.stet has the tables, and access.stet says who may do what. NOTES.md
// lists what must always hold, and README.md says what makes sure of it.

import cores
import keys
import settings
import system
import server/config
import server/db { Db, Tx }
import server/http
import ./access { Role }
import ./accounts
import ./database
import ./forecasts
import ./items
import ./plans
import ./reprints
import ./settlements
import ./sheets
import ./stocktake
import ./stops
import ./tours
import ./van

fn add_routes(edit router: http.Router<Text>) {
  accounts.add_routes(edit router)
  tours.add_routes(edit router)
  items.add_routes(edit router)
  van.add_routes(edit router)
  stops.add_routes(edit router)
  sheets.add_routes(edit router)
  settlements.add_routes(edit router)
  reprints.add_routes(edit router)

  // For the tour in slow/full_tour.py, which is at all of its quotas, each of these takes up to
  // about 3 s. Most of that is in Postgres, but a forecast or a plan uses about 0.5 s of CPU here,
  // which is over the default limit.
  router.with(http.Options { cpu: 5s }, group => {
    stocktake.add_routes(edit group)
    forecasts.add_routes(edit group)
    plans.add_routes(edit group)
  })

  router.health("/healthz", () => true)
}

// HOSTS lists the names that the server answers to, and DATABASE_URL names the database.
fn main() {
  system.private_file_modes()  // so that this machine's other users can't read what it saves
  host = settings.host("HOST") else "127.0.0.1"
  port = settings.port("PORT") else 8080
  admin_token = Keys.get("ADMIN_TOKEN") else fail config.invalid("ADMIN_TOKEN", "it isn't set")
  if not keys.has_min_size(admin_token, 16) {
    fail config.invalid("ADMIN_TOKEN", "it's under 16 bytes, so it could be guessed")
  }

  http_config = http.Config { max_body: 1 << 20, staff_role: Int(Role.staff) }

  // Check the settings first, since a migration can't be undone.
  http_config.validate(host)

  // Admitting a crew member locks their tour, so its writes take turns across all copies of the
  // server, and what a handler has checked is still true when it commits.
  var opened = db.open_from_settings(db.all_read_committed())
  opened.migrate<database.Migrations>()

  // Up to four cores serve requests. They share what's created above, and the database's
  // connections. Each has its own copy of anything that's created inside this call
  // (`stet doc SERVICE.cores`).
  cores.each(config.core_count(port), _ => {
    with Db = opened {
      http.serve(
        host,
        port,
        http_config,
        request => access.sign_in(request, admin_token),
        http.json_errors,
        add_routes,
      )
    }
  })
}
