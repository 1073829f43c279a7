// An agency's service that settles shared shoot costs against its clients' approved estimates. Any
// number of copies can share the database. database.stet has the tables, and access.stet says who
// may do what. NOTES.md lists the rules that must always hold.

import cores
import keys
import settings
import system
import server/config
import server/db { Db, Tx }
import server/http
import ./access { Role }
import ./accounts
import ./advances
import ./backup
import ./clients
import ./closing
import ./corrections
import ./costs
import ./estimates
import ./jobs
import ./orders
import ./overruns
import ./papers
import ./reports
import ./requests
import ./shoots
import ./upgrade

// Whichever route closes a job, it has just found that job's paperwork in order, in the same
// transaction.
claim before closing.set_status(_, _, job, status) inside db.change {
  status is :open
    or last closing.paperwork_of(_, _, job) returned found and closing.is_in_order(found)
}

// Whichever route enters a cost, the portions that it saves add up to that cost.
claim before costs.enter(_, _, entry, portions) {
  portions.sum(portion => portion.amount) == entry.amount
}

claim never uses access.editable_jobs except [jobs.add_job, closing.set_status]

fn add_routes(edit router: http.Router<Text>) {
  accounts.add_routes(edit router)
  clients.add_routes(edit router)
  jobs.add_routes(edit router)
  estimates.add_routes(edit router)
  overruns.add_routes(edit router)
  shoots.add_routes(edit router)
  costs.add_routes(edit router)
  orders.add_routes(edit router)
  papers.add_routes(edit router)
  corrections.add_routes(edit router)
  advances.add_routes(edit router)
  reports.add_routes(edit router)
  backup.add_routes(edit router)
  closing.add_routes(edit router)
  router.health("/healthz", () => true)
}

// HOSTS lists the names that the server answers to, and DATABASE_URL names the database.
fn main() {
  system.private_file_modes()  // so that this machine's other users can't read what it saves
  host = settings.host("HOST") else "127.0.0.1"
  port = settings.port("PORT") else 8080
  admin_token = Keys.get("ADMIN_TOKEN") else fail config.invalid("ADMIN_TOKEN", "it isn't set")
  if not keys.has_min_size(admin_token, 16) {
    fail config.invalid("ADMIN_TOKEN", "it's under 16 bytes, so it could be guessed")
  }

  // The largest body is an estimate of 500 lines, which can be over a megabyte in Arabic.
  http_config = http.Config { max_body: 2_000_000, staff_role: Int(Role.producer) }

  // Check the settings first, since a migration can't be undone.
  http_config.validate(host)

  // Transactions behave as if they ran one at a time, across all copies of the server. So what a
  // handler has checked is still true when it commits.
  var opened = db.open_from_settings(db.all_serializable())
  upgrade.run(edit opened)

  // Up to four cores serve requests. They share what's created above, and the database's
  // connections. Each has its own copy of anything that's created inside this call.
  cores.each(config.core_count(port), _ => {
    with Db = opened {
      http.serve(
        host,
        port,
        http_config,
        request => access.sign_in(request, admin_token),
        http.json_errors,
        add_routes,
        order: requests.KnownParameters {},
      )
    }
  })
}
