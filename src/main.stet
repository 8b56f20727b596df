// A service that turns a law firm's time entries into the tables for a fee request. Any number of
// copies can share the database. database.stet has the tables, and access.stet says who may do
// what. NOTES.md lists the rules that must always hold, and README.md says what checks each.

import cores
import keys
import settings
import system
import server/config
import server/db { Db }
import server/http
import ./access
import ./accounts
import ./database
import ./downloads
import ./filings
import ./itemized
import ./report
import ./chosen_cuts
import ./entry_routes
import ./tags
import ./people
import ./matters

fn add_routes(edit router: http.Router<Text>) {
  accounts.add_routes(edit router)
  matters.add_routes(edit router)
  people.add_routes(edit router)
  tags.add_routes(edit router)
  entry_routes.add_routes(edit router)
  chosen_cuts.add_routes(edit router)
  report.add_routes(edit router)
  itemized.add_routes(edit router)
  downloads.add_routes(edit router)
  filings.add_routes(edit router)
  router.health("/healthz", () => true)
}

// HOSTS lists the names that the server answers to, and DATABASE_URL names the database.
fn main() {
  system.private_file_modes()  // so that this machine's other users can't read what it saves
  host = settings.host("HOST") else "127.0.0.1"
  port = settings.port("PORT") else 8080
  admin_token = Keys.get("ADMIN_TOKEN") else fail config.invalid("ADMIN_TOKEN", "it isn't set")
  if not keys.has_min_size(admin_token, 16) {
    fail config.invalid("ADMIN_TOKEN", "it's under 16 bytes, so it could be guessed")
  }

  http_config = http.Config { max_body: 1 << 20, staff_role: access.admin_rank }

  // Check the settings first, since a migration can't be undone.
  http_config.validate(host)

  // A write locks its matter as its caller is admitted (access.stet), so what a handler has checked
  // is still true when it commits. Serializable transactions would also conflict across matters.
  var opened = db.open_from_settings(db.all_read_committed())

  // A filing works out its tables between two statements, which can take over the usual 3 s.
  opened.idle_transaction_timeout = 30s
  opened.migrate<database.Migrations>()

  // Up to four cores serve requests. They share what's created above, and the database's
  // connections.
  cores.each(config.core_count(port), _ => {
    with Db = opened {
      http.serve(
        host,
        port,
        http_config,
        request => access.sign_in(request, admin_token),
        http.json_errors,
        add_routes,
      )
    }
  })
}
