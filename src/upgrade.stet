// Brings the database up to date when the server starts, whichever build last served it.
//
// A bill is found by the keys that were saved with it, and an older build may have saved others. A
// migration can't mend them all, since it only runs once and SQL doesn't have `spelling.key`. So
// each start works them out again from what was typed.
import sql { Row }
import server/config
import server/db { Db }
import server/row
import ./access
import ./database
import ./spelling

pub fn run(edit opened: db.Database) {
  // `migrate` would wait for the database by itself, but the next step reads before that.
  wait_for_database(edit opened)

  // Only an old build can void a second copy of a bill, and it may not start once a migration has
  // run. So look for copies before anything is changed.
  with Db = opened {
    if has_cost_table() { refuse_copies(corrected_keys()) }
  }

  opened.migrate<database.Migrations>()

  // Keys are corrected last, since a migration adds the function that saves them. Older
  // migrations rewrite some keys, so they're worked out and checked afresh.
  with Db = opened {
    corrected = corrected_keys()
    refuse_copies(corrected)
    save_keys(corrected)
  }
}

// ## Waiting for the database

// Only `migrate` can tell a database that's down, which it waits for, from a wrong password. So
// this migrates a schema that has no steps, which leaves the agency's tables as they are. Once it's
// in, `migrate` may refuse the database for having steps that this schema lacks. That only says
// that the database is up, so the failure is dropped, and the real migration makes its own checks.
fn wait_for_database(edit opened: db.Database) {
  if is_up(opened) { return }
  opened.migrate<NoMigrations>() catch e {
    if not is_up(opened) { fail e }
  }
}

type NoMigrations {}

// The server never runs `existing`. It's for `stet test`, which checks a statement that names no
// table against every schema, and so has to find the function that `save_keys` calls in this one.
NoMigrations is db.Schema {
  steps = []
  existing = [database.create_set_cost_keys]
}

fn is_up(opened: db.Database) -> Bool {
  with Db = opened {
    _ = db.one<Int>("select 1") catch _ { return false }
  }

  true
}

// ## Bills' keys

data CostKeys is Row { id: Int, payee_key: Text, reference_key: Text }
data SavedBill is Row { payee: Text, reference: Text, keys: CostKeys }

fn has_cost_table() -> Bool {
  row.required(db.one<Bool>("select to_regclass('cost') is not null"))
}

// The right keys of each standing cost that has others. This only reads.
fn corrected_keys() -> List<CostKeys> {
  var corrected = List<CostKeys>()
  saved: sql.Statement<SavedBill> =
    "select id, payee, payee_key, reference, reference_key from {access.standing_costs()}"
  db.each_batch<SavedBill>(saved, bills => {
    for bill in bills {
      keys = CostKeys {
        id: bill.keys.id,
        payee_key: spelling.key(bill.payee),
        reference_key: spelling.key(bill.reference),
      }

      if keys != bill.keys { corrected.push(keys) }
    }
  })

  corrected
}

// Stops the server if these keys would make two bills the same, and logs which.
fn refuse_copies(corrected: [CostKeys]) {
  // The index `entered_once` already keeps the saved keys apart.
  if corrected.is_empty() { return }

  copies = copies_under(corrected)
  for ids in copies { Log.line("These costs are one bill: {ids}") }
  if not copies.is_empty() {
    fail config.invalid("DATABASE_URL", "it has a bill twice, so void one copy as README.md says")
  }
}

// The ids of each set of costs that would be one bill with these keys. A paper is named by its
// first line.
fn copies_under(corrected: [CostKeys]) -> List<Text> {
  (ids, payee_keys, reference_keys) = columns(corrected)
  db.all<Text>("""
    select coalesce(string_agg(cost.id::text, ' and ' order by cost.id), '')
    from {access.standing_costs()} cost
      left join unnest({ids}::bigint[], {payee_keys}::text[], {reference_keys}::text[])
        corrected (id, payee_key, reference_key) on corrected.id = cost.id
    where not cost.is_later_line
    group by coalesce(corrected.payee_key, cost.payee_key),
      coalesce(corrected.reference_key, cost.reference_key), cost.is_order
    having count(*) > 1 order by min(cost.id)
    """)
}

fn save_keys(corrected: [CostKeys]) {
  if corrected.is_empty() { return }

  (ids, payee_keys, reference_keys) = columns(corrected)
  _ = db.execute(
    "select set_cost_keys({ids}::bigint[], {payee_keys}::text[], {reference_keys}::text[])"
  )
}

fn columns(keys: [CostKeys]) -> (List<Int>, List<Text>, List<Text>) {
  (keys.map(row => row.id), keys.map(row => row.payee_key), keys.map(row => row.reference_key))
}
