// What older builds left in the database: how far they had migrated it, and the rows they saved.
import sql
import server/db { Schema }
import server/scenarios
import server/test_db
import ../database
import ../main
import ./steps { admin_token }

// ## Stages

// How many migrations had run, and the last of them, as database.stet and respelling.stet name it.
pub table Stage      | migrated: Size                 | last_step: Str? {
  oldest             | 26                             | "cost_change_needs_open_jobs"
  before_sent_at     | 27                             | "estimate_starts_pending"
  before_plain       | 52                             | "receipt_is_on_its_shoot"
  before_plain_check | 54                             | "key_papers_by_plain_spelling"
  before_everyday    | 55                             | "check_categories_by_plain_spelling"
  before_parts       | 60                             | "move_is_on_record"
  fully_migrated     | database.Migrations.steps.size | none
}

test "each stage ends with the step that it names" with scenarios {
  stage = each(Stage.all)
  name = stage.last_step else return
  (migrated, times_run) = each((stage.migrated - 1, 0), (stage.migrated, 1))
  test_db.run(main.main, database.Migrations.steps[..migrated], autostart: false, () => {
    expect test_db.rows("select name from st_step where name = {name}").size == times_run
  })
}

// The database starts at this stage with these rows, and no server is running.
pub fn with_old_database(stage: Stage, inserts: [Sql], scene: fn()) {
  test_db.run(
    main.main,
    database.Migrations.steps[..stage.migrated],
    autostart: false,
    settings: ["ADMIN_TOKEN={admin_token}", "PORT=8090"],
    inserts: inserts,
    scene,
  )
}

// Each migration takes about 0.3 s of the scene's time, and `autostart` only waits for 10 s.
pub fn start_upgraded() {
  server = scenarios.start_command("")
  expect scenarios.becomes_true(1m, () => server.stdout().contains("ready"))
}

pub fn with_upgraded_server(stage: Stage, inserts: [Sql], scene: fn()) {
  with_old_database(stage, inserts, () => {
    start_upgraded()
    scene()
  })
}

// ## Rows

pub fn old_jobs() -> List<Sql> {
  [
    "insert into client (name) values ('dairy')",
    "insert into job (client_id, name) values (1, 'Suhoor yoghurt'), (1, 'Iftar milk')",
    "insert into shoot (name) values ('Studio Misr'), ('Studio Misr')",
    "insert into shoot_share values (1, 1, 1), (2, 2, 1)",
  ]
}

// A crew bill on the job's own shoot.
pub fn old_bill(
  job: Int,
  payee: Str,
  reference: Str,
  category: Str = "crew",
  amount: Int = 10,
) -> Sql {
  keyed_bill(job, payee, reference, (payee.replace(" ", ""), reference), category, amount)
}

pub fn keyed_bill(
  job: Int,
  payee: Str,
  reference: Str,
  keys: (Str, Str),
  category: Str = "crew",
  amount: Int = 10,
) -> Sql {
  """
    with bill as (
      insert into cost (shoot_id, kind, status, payee, payee_key, reference, reference_key, amount,
        description, entered_by)
      values ({job}, 'crew_bill', 'actual', {payee}, {keys.0}, {reference}, {keys.1}, {amount}, '', 1)
      returning id)
    insert into portion select id, {job}, 1, {category}, {amount} from bill
    """
}

// The first job's approved estimate, with a line of this amount for each category and pricing.
pub fn old_estimate(lines: [(Str, Str)], amount: Int = 100) -> List<Sql> {
  rows: List<Sql> = lines.map(((category, pricing)) => "({category}::text, {pricing}::text)")
  [
    "insert into account (name, role, client_id) values ('Salma', 'client', 1)",
    """
      with sent as (insert into estimate (job_id) values (1) returning id)
      insert into estimate_line select id, row_number() over (), category, pricing, {amount}, ''
      from sent, (values {Sql.join(rows, ",")}) line (category, pricing)
      """,
    "update estimate set status = 'approved', decided_by = 2",
  ]
}

pub fn old_overrun(job: Int, category: Str, amount: Int) -> List<Sql> {
  [
    "insert into overrun (job_id, category, amount, reason) values ({job}, {category}, {amount}, '')",
    "update overrun set status = 'approved', decided_by = 2 where status = 'pending'",
  ]
}

pub fn crew_at_cost() -> List<Sql> {
  old_jobs() + old_estimate([("crew", "reimbursable")], 50_000)
}

// Two jobs share a shoot, 2 to 1. Order 1 has invoice 2, which job 2 has matched, and order 3 is
// open.
pub fn old_orders() -> List<Sql> {
  [
    "insert into client (name) values ('dairy')",
    "insert into account (name, role, client_id) values ('Salma', 'client', 1)",
    "insert into job (client_id, name) values (1, 'Suhoor yoghurt'), (1, 'Iftar milk')",
    "insert into shoot (name) values ('Studio Misr')",
    "insert into shoot_share values (1, 1, 2), (1, 2, 1)",
    """
      with sent as (insert into estimate (job_id) values (1), (2) returning id, job_id)
      insert into estimate_line
      select id, 0, case job_id when 1 then 'set' else 'decor' end, 'reimbursable', 100000, '' from sent
      """,
    "update estimate set status = 'approved', decided_by = 2",
    """
      with saved as (
        insert into cost (shoot_id, kind, status, payee, payee_key, reference, reference_key, amount,
          description, entered_by, order_id)
        values (1, 'purchase_order', 'invoiced', 'Ali', 'ali', '1', '1', 3000, '', 1, null),
          (1, 'invoice', 'actual', 'Ali', 'ali', '1', '1', 2700, '', 1, 1),
          (1, 'purchase_order', 'committed', 'Ali', 'ali', '2', '2', 600, '', 1, null))
      insert into portion values (1, 1, 2, 'set', 2000), (1, 2, 1, 'set', 1000),
        (2, 1, 2, 'set', 1800), (2, 2, 1, 'decor', 900), (3, 1, 2, 'set', 400), (3, 2, 1, 'set', 200)
      """,
  ]
}

pub const close_first_job: Sql = "update job set status = 'closed' where id = 1"

pub fn void_old_cost(id: Int) -> Sql {
  "update cost set status = 'void', voided_by = 1 where id = {id}"
}
