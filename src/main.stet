// A course service that copies parts of a class into a new term. Any number of servers can share
// the database. database.stet has the tables, and access.stet says who may reach which rows.

import cores
import keys
import settings
import system
import server/config
import server/db { Db, Tx }
import server/http
import ./access { Role }
import ./accounts
import ./assignments
import ./copies
import ./courses
import ./database
import ./long_writes
import ./modules
import ./outline
import ./rubrics
import ./submissions
import ./terms

fn add_routes(edit router: http.Router<Text>) {
  accounts.add_routes(edit router)
  terms.add_routes(edit router)
  courses.add_routes(edit router)
  modules.add_routes(edit router)
  outline.add_routes(edit router)
  rubrics.add_routes(edit router)
  assignments.add_routes(edit router)
  submissions.add_routes(edit router)
  copies.add_routes(edit router)
  router.health("/healthz", () => true)
}

// HOSTS lists the names that the server answers to, and DATABASE_URL names the database.
fn main() {
  system.private_file_modes()  // so that this machine's other users can't read what it saves
  host = settings.host("HOST") else "127.0.0.1"
  port = settings.port("PORT") else 8080
  registrar_token =
    Keys.get("REGISTRAR_TOKEN") else fail config.invalid("REGISTRAR_TOKEN", "it isn't set")
  if not keys.has_min_size(registrar_token, 16) {
    fail config.invalid("REGISTRAR_TOKEN", "it's under 16 bytes, so it could be guessed")
  }

  http_config = http.Config { max_body: 262_144, staff_role: Int(Role.registrar) }

  // Check the settings first, since a migration can't be undone.
  http_config.validate(host)

  // Transactions behave as if they ran one at a time, across all copies of the server. So what a
  // handler has checked is still true when it commits.
  var opened = db.open_from_settings(db.all_serializable())
  opened.max_write_pause = long_writes.max_pause
  opened.max_attempts = long_writes.max_attempts

  // Its transaction is idle while a copy computes.
  opened.idle_transaction_timeout = copies.max_cpu
  opened.migrate<database.Migrations>()

  cores.each(config.core_count(port), _ => {
    with Db = opened {
      http.serve(
        host,
        port,
        http_config,
        request => access.sign_in(request, registrar_token),
        http.json_errors,
        add_routes,
      )
    }
  })
}
