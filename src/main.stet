// An invoicing service on Postgres, in which managers request corrections and accountants issue
// them. Any number of copies can share the database. database.stet has the tables, and access.stet
// says who may do what.

import cores
import keys
import settings
import system
import server/config
import server/db { Db }
import server/http
import ./access { Role }
import ./accounts
import ./clients
import ./corrections
import ./database
import ./documents
import ./drafts
import ./imports
import ./invoice_views
import ./invoices
import ./projects
import ./reports
import ./requests

fn add_routes(edit router: access.Router) {
  accounts.add_routes(edit router)
  clients.add_routes(edit router)
  projects.add_routes(edit router)
  documents.add_routes(edit router)
  invoices.add_routes(edit router)
  invoice_views.add_routes(edit router)
  imports.add_routes(edit router)
  drafts.add_routes(edit router)
  requests.add_routes(edit router)
  corrections.add_routes(edit router)
  reports.add_routes(edit router)
  router.health("/healthz", () => true)
}

// HOSTS lists the names that the server answers to, and DATABASE_URL names the database.
fn main() {
  system.private_file_modes()  // so that this machine's other users can't read what it saves
  host = settings.host("HOST") else "127.0.0.1"
  port = settings.port("PORT") else 8080
  admin_token = Keys.get("ADMIN_TOKEN") else fail config.invalid("ADMIN_TOKEN", "it isn't set")
  if not keys.has_min_size(admin_token, 16) {
    fail config.invalid("ADMIN_TOKEN", "it's under 16 bytes, so it could be guessed")
  }

  http_config = http.Config { staff_role: Int(Role.admin) }

  // Check the settings first, since a migration can't be undone.
  http_config.validate(host)

  // Transactions behave as if they ran one at a time, across all copies of the server. So what a
  // handler has checked is still true when it commits.
  var opened = db.open_from_settings(db.all_serializable())
  opened.migrate<database.Migrations>()

  // A write that keeps losing its turn gets to run alone, unless a try has taken longer than this.
  // One that has waited behind the largest correction can outlast the default of 2 s.
  opened.max_write_pause = 8s

  // That isn't allowed again for a while after a slow write. A lost try costs little, so a write
  // goes on trying for as long as its request has.
  opened.max_attempts = 10_000

  // Up to four cores serve requests. They share what's created above, and the database's
  // connections. Each has its own copy of anything that's created inside this call
  // (`stet doc SERVICE.cores`).
  cores.each(config.core_count(port), _ => {
    with Db = opened {
      http.serve(
        host,
        port,
        http_config,
        request => access.sign_in(request, admin_token),
        http.json_errors,
        add_routes,
      )
    }
  })
}

// A write to the books takes its turn before it saves anything.
claim before access.documents_for(_) inside db.change { access.take_turn called }
claim before access.removals_for(_) inside db.change { access.take_turn called }
claim before access.draft_lines_for(_) inside db.change { access.take_turn called }
