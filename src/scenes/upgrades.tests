// The server starts on rows that were saved before it compared text in its plain spelling.
import sql
import server/db { Schema }
import server/scenarios { start_command }
import server/test_db
import ../database
import ../main
import ./steps { finance, paper, refusal, with_upgraded_server }

with scenarios

const steps_before: Size = 52

fn old_jobs() -> List<Sql> {
  [
    "insert into client (name) values ('dairy')",
    "insert into job (client_id, name) values (1, 'Suhoor yoghurt'), (1, 'Iftar milk')",
    "insert into shoot (name) values ('Studio Misr'), ('Studio Misr')",
    "insert into shoot_share values (1, 1, 1), (2, 2, 1)",
  ]
}

// A crew bill of 10, on the job's own shoot.
fn old_bill(job: Int, payee: Str, reference: Str) -> Sql {
  """
    with bill as (
      insert into cost (shoot_id, kind, status, payee, payee_key, reference, reference_key, amount,
        description, entered_by)
      values ({job}, 'crew_bill', 'actual', {payee}, {payee}, {reference}, {reference}, 10, '', 1)
      returning id)
    insert into portion select id, {job}, 1, 'crew', 10 from bill
    """
}

const close_first_job: Sql = "update job set status = 'closed' where id = 1"

// Expects the server not to start on these rows, and to name the migration that stopped it.
fn expect_no_start(inserts: [Sql], step: Str) {
  test_db.run(
    main.main,
    database.Migrations.steps[..steps_before],
    autostart: false,
    settings: ["ADMIN_TOKEN=the-admin's-token-for-tests"],
    inserts: inserts,
    () => {
      since = scenarios.checkpoint()
      expect start_command("").wait_for_exit(1m) == 2
      expect since.was_logged("Migration step {step} was rejected with P0001")
    },
  )
}

test "an old bill is found in its saved spelling and its plain one, even on a closed job" {
  (payee, reference) = ("\u{fea3}\u{feb4}\u{fee6}\u{200f}", "\u{202a}№\u{6f1}\u{6f9}\u{202c}")
  rows = old_jobs() + [old_bill(1, payee, reference), close_first_job]
  with_upgraded_server(steps_before, rows, () => {
    for body in [
      paper(reference, "crew", 10, payee: payee),
      paper("No 19", "crew", 10, payee: "حسن"),
    ] {
      expect refusal(finance().post("/shoots/2/crew-bills", body)) == "409 duplicate"
    }

    // The database's rules are on again.
    expect finance().post("/costs/1/void", "").status() == 409
  })
}

test "the server doesn't start while a bill is counted twice" {
  bills = [old_bill(1, "حسن", "19"), old_bill(1, "حسن", "20"), old_bill(2, "حسن\u{200f}", "19")]
  expect_no_start(old_jobs() + bills, "key_papers_by_plain_spelling")
}

test "the server starts once the second copy is void" {
  bills = [old_bill(1, "حسن", "19"), old_bill(2, "حسن\u{200f}", "19")]
  void: Sql = "update cost set status = 'void', voided_by = 1 where id = 1"
  with_upgraded_server(steps_before, old_jobs() + bills + [void], () => {
    again = finance().post("/shoots/1/crew-bills", paper("19", "crew", 10, payee: "حسن"))
    expect again.text_at("error") == "That's already cost 2."
  })
}

// The first job's approved estimate, with a line of 100 for each category and pricing.
fn old_estimate(lines: [(Str, Str)]) -> List<Sql> {
  rows: List<Sql> = lines.map(((category, pricing)) => "({category}::text, {pricing}::text)")
  [
    "insert into account (name, role, client_id) values ('Salma', 'client', 1)",
    """
      with sent as (insert into estimate (job_id) values (1) returning id)
      insert into estimate_line select id, 0, category, pricing, 100, ''
      from sent, (values {Sql.join(rows, ",")}) line (category, pricing)
      """,
    "update estimate set status = 'approved', decided_by = 2",
  ]
}

test "an open job's old costs find their line, and a category that shows nothing is still read" {
  estimate = old_estimate([("crew \u{200f}", "reimbursable"), ("\u{200f}", "fixed")])
  with_upgraded_server(steps_before, old_jobs() + estimate + [old_bill(1, "حسن", "19")], () => {
    expect finance().get("/jobs/1/bill").json_at("total") == "110.00"
  })
}

test "the server doesn't start if that would move a closed job's figures" {
  estimate = old_estimate([("crew \u{200f}", "reimbursable")])
  expect_no_start(
    old_jobs() + estimate + [old_bill(1, "حسن", "19"), close_first_job],
    "check_categories_by_plain_spelling",
  )
}

test "a closed job that spells each category in one way keeps its bill" {
  estimate = old_estimate([("crew", "reimbursable"), ("set\u{200f}", "fixed")])
  rows = old_jobs() + estimate + [old_bill(1, "حسن", "19"), close_first_job]
  with_upgraded_server(steps_before, rows, () => {
    expect finance().get("/jobs/1/bill").json_at("total") == "110.00"
  })
}

test "the server doesn't start if a line at cost would become a fixed price" {
  estimate = old_estimate([("crew", "fixed"), ("crew\u{200f}", "reimbursable")])
  expect_no_start(old_jobs() + estimate, "check_categories_by_plain_spelling")
}
