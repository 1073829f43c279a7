// A bill is found by the keys that were saved with it, and an older build may have saved others. A
// migration can't mend them all, since it only runs once and SQL doesn't have `spelling.key`. So
// each start works them out again from what was typed.
import sql { Row }
import server/config
import server/db { Db }
import server/row
import ./access
import ./database
import ./spelling

data CostKeys is Row { id: Int, payee_key: Text, reference_key: Text }
data SavedBill is Row { payee: Text, reference: Text, keys: CostKeys }

// `stet test` checks a statement that names no table against every schema, hence `existing`.
type NoMigrations {}

NoMigrations is db.Schema {
  steps = []
  existing = [database.create_set_cost_keys]
}

// Only `migrate` can tell a database that's down, which it waits for, from a wrong password. Once
// it's in, it also refuses one that has migrations, which doesn't matter here.
pub fn wait_for_database(edit opened: db.Database) {
  if is_up(opened) { return }
  opened.migrate<NoMigrations>() catch e {
    if not is_up(opened) { fail e }
  }
}

fn is_up(opened: db.Database) -> Bool {
  with Db = opened {
    _ = db.one<Int>("select 1") catch _ { return false }
  }

  true
}

// Call this before migrating, since the old build has to void a copy, and won't start afterward.
pub fn refuse_copies() {
  has_costs = row.required(db.one<Bool>("select to_regclass('cost') is not null"))
  if has_costs { _ = corrected_keys() }
}

pub fn correct_keys() {
  corrected = corrected_keys()
  if corrected.is_empty() { return }

  (ids, payee_keys, reference_keys) = columns(corrected)
  _ = db.execute(
    "select set_cost_keys({ids}::bigint[], {payee_keys}::text[], {reference_keys}::text[])"
  )
}

// The right keys of each standing cost that has others. Fails if they'd make two bills the same.
fn corrected_keys() -> List<CostKeys> {
  var corrected = List<CostKeys>()
  saved: sql.Statement<SavedBill> =
    "select id, payee, payee_key, reference, reference_key from {access.standing_costs()}"
  db.each_batch<SavedBill>(saved, bills => {
    for bill in bills {
      keys = CostKeys {
        id: bill.keys.id,
        payee_key: spelling.key(bill.payee),
        reference_key: spelling.key(bill.reference),
      }

      if keys != bill.keys { corrected.push(keys) }
    }
  })

  // The index `entered_once` already keeps the saved keys apart.
  if corrected.is_empty() { return corrected }

  copies = copies_under(corrected)
  for ids in copies { Log.line("These costs are one bill: {ids}") }
  if not copies.is_empty() {
    fail config.invalid("DATABASE_URL", "it has a bill twice, so void one copy as README.md says")
  }

  corrected
}

// The ids of each set of costs that would be one bill with these keys. A paper is named by its
// first line.
fn copies_under(corrected: [CostKeys]) -> List<Text> {
  (ids, payee_keys, reference_keys) = columns(corrected)
  db.all<Text>("""
    select coalesce(string_agg(cost.id::text, ' and ' order by cost.id), '')
    from {access.standing_costs()} cost
      left join unnest({ids}::bigint[], {payee_keys}::text[], {reference_keys}::text[])
        corrected (id, payee_key, reference_key) on corrected.id = cost.id
    where not cost.is_later_line
    group by coalesce(corrected.payee_key, cost.payee_key),
      coalesce(corrected.reference_key, cost.reference_key), cost.is_order
    having count(*) > 1 order by min(cost.id)
    """)
}

fn columns(keys: [CostKeys]) -> (List<Int>, List<Text>, List<Text>) {
  (keys.map(row => row.id), keys.map(row => row.payee_key), keys.map(row => row.reference_key))
}
