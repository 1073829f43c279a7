// The server starts on rows that older builds saved.
import error
import sql
import server/db { Schema }
import server/scenarios { start_command }
import server/test_db
import ../database
import ../spelling
import ./steps {
  Sender, all_rows, backup_items, by_line, category_line, cost_of, created, finance, order_line,
  order_state, paper_of, refusal, run_sql, start_upgraded, with_agency, with_old_database,
  with_upgraded_server,
}

with scenarios

// How many migrations had run before each change of the rule.
const oldest: Size = 26
const before_plain: Size = 52
const before_everyday: Size = 55

fn old_jobs() -> List<Sql> {
  [
    "insert into client (name) values ('dairy')",
    "insert into job (client_id, name) values (1, 'Suhoor yoghurt'), (1, 'Iftar milk')",
    "insert into shoot (name) values ('Studio Misr'), ('Studio Misr')",
    "insert into shoot_share values (1, 1, 1), (2, 2, 1)",
  ]
}

// A crew bill on the job's own shoot.
fn old_bill(job: Int, payee: Str, reference: Str, category: Str = "crew", amount: Int = 10) -> Sql {
  keyed_bill(job, payee, reference, (payee.replace(" ", ""), reference), category, amount)
}

fn keyed_bill(
  job: Int,
  payee: Str,
  reference: Str,
  keys: (Str, Str),
  category: Str = "crew",
  amount: Int = 10,
) -> Sql {
  """
    with bill as (
      insert into cost (shoot_id, kind, status, payee, payee_key, reference, reference_key, amount,
        description, entered_by)
      values ({job}, 'crew_bill', 'actual', {payee}, {keys.0}, {reference}, {keys.1}, {amount}, '', 1)
      returning id)
    insert into portion select id, {job}, 1, {category}, {amount} from bill
    """
}

const close_first_job: Sql = "update job set status = 'closed' where id = 1"

// Expects the server not to start on these rows, and to log why.
fn expect_no_start(inserts: [Sql], why: Str, migrated: Size = before_plain) {
  with_old_database(migrated, inserts, () => {
    since = scenarios.checkpoint()
    expect start_command("").wait_for_exit(1m) == 2
    expect since.was_logged(why)
  })
}

fn rejected(step: Str) -> Text { "Migration step {step} was rejected with P0001" }
fn one_bill(one: Int, other: Int) -> Text { "These costs are one bill: \"{one} and {other}\"" }

test "an old bill is found in its saved spelling and its plain one, even on a closed job" {
  (payee, reference) = ("\u{fea3}\u{feb4}\u{fee6}\u{200f}", "\u{202a}№\u{6f1}\u{6f9}\u{202c}")
  rows = old_jobs() + [old_bill(1, payee, reference), close_first_job]
  with_upgraded_server(before_plain, rows, () => {
    for body in [
      cost_of(reference, "crew", 10, payee: payee),
      cost_of("No 19", "crew", 10, payee: "حسن"),
    ] {
      expect refusal(finance().add_bill(2, body)) == "409 duplicate"
    }

    // The database's rules are on again.
    expect finance().void(1).status() == 409
  })
}

test "the server doesn't start while a bill is counted twice" {
  bills = [old_bill(1, "حسن", "19"), old_bill(1, "حسن", "20"), old_bill(2, "حسن\u{200f}", "19")]
  expect_no_start(old_jobs() + bills, one_bill(1, 3))
}

test "the server starts once the second copy is void" {
  bills = [old_bill(1, "حسن", "19"), old_bill(2, "حسن\u{200f}", "19")]
  void: Sql = "update cost set status = 'void', voided_by = 1 where id = 1"
  with_upgraded_server(before_plain, old_jobs() + bills + [void], () => {
    again = finance().add_bill(1, cost_of("19", "crew", 10, payee: "حسن"))
    expect again.text_at("error") == "That's already cost 2."
  })
}

// The first job's approved estimate, with a line of this amount for each category and pricing.
fn old_estimate(lines: [(Str, Str)], amount: Int = 100) -> List<Sql> {
  rows: List<Sql> = lines.map(((category, pricing)) => "({category}::text, {pricing}::text)")
  [
    "insert into account (name, role, client_id) values ('Salma', 'client', 1)",
    """
      with sent as (insert into estimate (job_id) values (1) returning id)
      insert into estimate_line select id, row_number() over (), category, pricing, {amount}, ''
      from sent, (values {Sql.join(rows, ",")}) line (category, pricing)
      """,
    "update estimate set status = 'approved', decided_by = 2",
  ]
}

test "an open job's old costs find their line, and a category that shows nothing is still read" {
  estimate = old_estimate([("crew \u{200f}", "reimbursable"), ("\u{200f}", "fixed")])
  with_upgraded_server(before_plain, old_jobs() + estimate + [old_bill(1, "حسن", "19")], () => {
    expect finance().get("/jobs/1/bill").json_at("total") == "110.00"
  })
}

test "the server doesn't start if that would change a closed job's figures" {
  estimate = old_estimate([("crew \u{200f}", "reimbursable")])
  expect_no_start(
    old_jobs() + estimate + [old_bill(1, "حسن", "19"), close_first_job],
    rejected("check_categories_by_plain_spelling"),
  )
}

test "a closed job that spells each category in one way keeps its bill" {
  estimate = old_estimate([("crew", "reimbursable"), ("set\u{200f}", "fixed")])
  rows = old_jobs() + estimate + [old_bill(1, "حسن", "19"), close_first_job]
  with_upgraded_server(before_plain, rows, () => {
    expect finance().get("/jobs/1/bill").json_at("total") == "110.00"
  })
}

test "the server doesn't start if a line at cost would become a fixed price" {
  estimate = old_estimate([("crew", "fixed"), ("crew\u{200f}", "reimbursable")])
  expect_no_start(old_jobs() + estimate, rejected("check_categories_by_plain_spelling"))
}

// ## Rows from before everyday spellings counted as the same

fn expect_a_clash(inserts: [Sql]) {
  expect_no_start(old_jobs() + inserts, rejected("compare_everyday_spellings"), before_everyday)
}

// Both of each pair are as the old build saved them, and it took them to differ.
const newly_same: List<(Text, Text)> = [
  ("أإآٱىة", "اااايه"),
  ("م\u{640}\u{64b}\u{64c}\u{64d}\u{64e}\u{64f}\u{650}\u{651}\u{652}\u{670}ن", "من"),
  ("ا\u{640}\u{654}", "ا"),
  ("ى\u{654}", "ئ"),
  ("\u{640}", "\u{640}\u{640}"),
]

// It only ignored these in payees and references.
const newly_same_categories: List<(Text, Text)> = [
  ("art \t\u{2028}dept", "artdept"),
  ("unit \u{662}\u{6f0}\u{96f}", "unit 209"),
  ("cre w\u{200f}", "crew"),
]

test "old costs find their lines, and an old bill is found in another spelling" {
  rows = old_jobs()
    + old_estimate([("إضاءة", "reimbursable"), ("art dept", "reimbursable")], 1000)
    + [
      old_bill(1, "حسن", "1", "اضاءه", 900),
      old_bill(1, "حسن", "2", "art  dept", 200),
      old_bill(1, "حسن", "3", "artdept", 100),
      old_bill(2, "أحمد مصطفى", "41"),
    ]
  with_upgraded_server(each(before_plain, before_everyday), rows, () => {
    bill = finance().get("/jobs/1/bill")
    expect by_line(bill, "billable") == ["إضاءة 900.00", "art dept 300.00"]
    expect bill.json_at("total") == "1200.00"
    again = finance().add_bill(1, cost_of("41", "crew", 10, payee: "احمد مصطفي"))
    expect refusal(again) == "409 duplicate"
  })
}

test "old costs are each in the backup once, whatever spelling they were saved in" {
  rows = old_jobs()
    + old_estimate([("crew \u{200f}", "reimbursable"), ("crew", "reimbursable")])
    + [
      old_bill(1, "حسن", "1", "crew\u{200f}", 90),
      old_bill(1, "حسن", "2", "crew", 80),
      old_bill(1, "حسن", "3", "\u{ff43}rew", 70),
    ]
  with_upgraded_server(before_plain, rows, () => {
    expect backup_items(finance().get("/jobs/1/backup"))
      == ["crew, حسن, 1, 90.00", "crew, حسن, 2, 80.00", "crew, حسن, 3, 30.00"]
  })
}

test "an old bill on a closed job gets the key that a new one would" {
  (saved, typed) = each(newly_same)
  rows = old_jobs() + [old_bill(1, "x{saved}", "y{saved}"), close_first_job]
  with_upgraded_server(before_everyday, rows, () => {
    again = finance().add_bill(2, cost_of("y{typed}", "crew", 10, payee: "x{typed}"))
    expect refusal(again) == "409 duplicate"

    // The database's rules are on again.
    expect finance().void(1).status() == 409
  })
}

test "the server doesn't start while a bill is there in two everyday spellings" {
  (one, other) = each(newly_same)
  bills = [old_bill(1, one, "41"), old_bill(2, other, "41")]
  expect_no_start(old_jobs() + bills, one_bill(1, 2), before_everyday)
}

test "the server doesn't start if two of a closed job's lines would become one" {
  (one, other) = each(newly_same + newly_same_categories)
  expect_a_clash(
    old_estimate([(one, "reimbursable")]) + [old_bill(1, "حسن", "1", other), close_first_job]
  )
}

test "the server doesn't start if a fixed line and one at cost would become one" {
  (one, other) = each(newly_same + newly_same_categories)
  expect_a_clash(old_estimate([(one, "fixed"), (other, "reimbursable")]))
}

test "a void copy, a blank category and a closed job with no new clash don't stop it" {
  void: Sql = "update cost set status = 'void', voided_by = 1 where id = 1"
  lines = [("crew \u{200f}", "reimbursable"), ("مائة", "fixed"), ("\u{640}", "fixed")]
  rows = old_jobs()
    + old_estimate(lines)
    + [old_bill(1, "أحمد", "41"), old_bill(1, "احمد", "41"), old_bill(1, "\u{640}", "1", "ماية")]
    + [void, close_first_job]
  with_upgraded_server(before_everyday, rows, () => {
    expect finance().get("/jobs/1/bill").json_at("total") == "210.00"
  })
}

test "an old estimate's two lines of one pricing become one" {
  rows = old_jobs() + old_estimate([("إضاءة", "reimbursable"), ("اضاءه", "reimbursable")])
  with_upgraded_server(before_everyday, rows + [old_bill(1, "حسن", "1", "اضاءة", 250)], () => {
    expect by_line(finance().get("/jobs/1/bill"), "billable") == ["إضاءة 200.00"]
  })
}

test "an old portion's move is on record, however its category was saved" {
  rows = old_jobs() + [old_bill(1, "حسن", "1", "crew \u{200f}")]
  with_upgraded_server(before_everyday, rows, () => {
    for category in ["crew", "set"] {
      body = "\{\"job_id\":1,\"category\":\"{category}\"}"
      expect finance().post("/costs/1/match", body).status() == 200
    }

    moves = finance().get("/jobs/1/moves")
    expect moves.int_at("items.size") == 1 and moves.text_at("items.0.from") == "crew"
  })
}

// ## Bills that the migrations gave the wrong keys

const fully_migrated: Size = database.Migrations.steps.size

fn send_again(payee: Str, reference: Str) -> Text {
  reply = finance().add_bill(1, cost_of(reference, "crew", 900, payee: payee))
  if reply.status() == 201 { "201" } else { refusal(reply) }
}

fn crew_at_cost() -> List<Sql> {
  old_jobs() + old_estimate([("crew", "reimbursable")], 50_000)
}

// The refusal came after `key_papers_by_plain_spelling`, which doesn't run again.
test "a bill that the oldest build took after a refused upgrade is found" {
  (payee, reference) =
    each(("حسن", "\u{6f1}\u{6f9}"), ("حسن\u{200f}", "19"), ("\u{fea3}\u{feb4}\u{fee6}", "19"))
  void: Sql = "update cost set status = 'void', voided_by = 1 where id = 2"
  bills = [
    old_bill(1, "أحمد", "41", amount: 900),
    old_bill(1, "احمد", "41", amount: 900),
    void,
    old_bill(1, payee, reference, amount: 900),
  ]
  with_upgraded_server(before_everyday, crew_at_cost() + bills, () => {
    expect send_again(payee, reference) == "409 duplicate"
    expect finance().get("/jobs/1/bill").json_at("total") == "1800.00"
  })
}

test "the server doesn't start on a copy that the oldest build took after a refused upgrade" {
  bills = [
    keyed_bill(1, "حسن", "\u{6f1}\u{6f9}", ("حسن", "19")),
    old_bill(1, "حسن", "\u{6f1}\u{6f9}"),
  ]
  expect_no_start(crew_at_cost() + bills, one_bill(1, 2), each(before_everyday, fully_migrated))
}

test "an old bill in Devanagari digits is found, even if the database was already upgraded" {
  rows = crew_at_cost() + [old_bill(1, "१२", "7", amount: 900)]
  with_upgraded_server(each(before_plain, fully_migrated), rows, () => {
    expect send_again("१२", "7") == "409 duplicate"
    expect finance().get("/jobs/1/bill").json_at("total") == "900.00"
  })
}

// An upgrade can stop after any migration, and an old build can then save more bills. So these
// tests take nothing for granted about a saved key, and go by what was typed.
const stages: List<Size> = [
  oldest,
  before_plain,
  before_plain + 2,
  before_everyday,
  before_parts,
  fully_migrated,
]

// Each pair is one word, and no two pairs are the same word.
const same_words: List<(Text, Text)> = [
  ("حسن\u{200f}", "\u{fea3}\u{feb4}\u{fee6}"),
  ("أحمد", "احمد"),
  ("\u{6f1}\u{6f9}", "19"),
  ("१२", "12"),
  ("\u{3d2}", "υ"),
  ("\u{33c0}", "kω"),
  ("Straße", "STRASSE"),
  ("a\u{2028}b", "A B"),
]

test "each old bill is found in any spelling, whatever key it was saved with" {
  // Each has the keys that the next one should have, or else ones that nothing should.
  has_others_keys = each(true, false)
  bills = List.filled_by(same_words.size, i => {
    key = if has_others_keys {
      spelling.key(same_words[(i + 1) % same_words.size].0)
    } else {
      "?{i}"
    }

    keyed_bill(1, same_words[i].0, same_words[i].0, (key, key))
  })

  with_upgraded_server(each(stages), old_jobs() + bills + [close_first_job], () => {
    for i, (saved, other) in same_words {
      for word in [saved, other] {
        again = finance().add_bill(2, cost_of(word, "crew", 10, payee: word))
        expect again.body.contains("That's already cost {i + 1}.")
      }
    }

    expect test_db.rows("select tgname from pg_trigger where tgenabled <> 'O'") == []
  })
}

fn rows_and_migrations() -> List<List<Text?>> {
  all_rows() + test_db.rows("select count(*) from st_step")
}

// With no migration run, the old build can still start, and void them.
test "two copies of a bill stop the server before it changes anything, whatever their keys" {
  bills = List.filled_by(2 * same_words.size, i => {
    (one, other) = same_words[i / 2]
    word = if i % 2 == 0 { one } else { other }
    keyed_bill(1 + i % 2, word, word, ("?{i}", "?{i}"))
  })

  with_old_database(each(stages), old_jobs() + bills, () => {
    before = rows_and_migrations()
    since = scenarios.checkpoint()
    expect start_command("").wait_for_exit(1m) == 2
    for i in 0..same_words.size { expect since.was_logged(one_bill(2 * i + 1, 2 * i + 2)) }
    expect rows_and_migrations() == before

    run_sql("update cost set status = 'void', voided_by = 1 where id % 2 = 1")
    start_upgraded()
    expect finance().get("/jobs/2/actuals").json_at("totals.actual") == "80.00"
  })
}

// Gives every cost keys that no text has, but keeps a paper's lines together.
const spoil_keys: Sql = """
  do $$ begin
    alter table cost disable trigger user;
    update cost set payee_key = '?' || payee_key;
    alter table cost enable trigger user;
  end $$
  """

test "a paper's lines aren't copies of each other or of their order, but a bill can be one" {
  with_agency(agency => {
    shoot = created(agency.add_shoot([(1, 1)]))
    order = created(agency.add_order(shoot, cost_of("7", "set", 10)))
    body = paper_of("7", 20, [category_line("crew", 10), order_line(order, 10)])
    _ = created(agency.add_paper(shoot, body))
    run_sql(spoil_keys)
    copied = created(agency.add_bill(shoot, cost_of("7", "crew", 20)))

    since = scenarios.checkpoint()
    expect start_command("PORT=9001").wait_for_exit(1m) == 2
    expect since.was_logged(one_bill(2, copied))

    expect agency.void(copied).status() == 200
    scenarios.kill()
    scenarios.start([])
    expect agency.add_paper(shoot, body).text_at("error") == "That's already paper 1."
    expect refusal(agency.add_order(shoot, cost_of("7", "set", 10))) == "409 duplicate"
    expect agency.void_paper(1).status() == 200
  })
}

test "copies of the server that start together wait for the database, and correct its keys" {
  rows = crew_at_cost() + [old_bill(1, "१२", "7")]
  with_old_database(each(before_plain, fully_migrated), rows, () => {
    scenarios.set_peer("sql", :down)
    servers = [8090, 9001, 9002].map(port => start_command("PORT={port}"))
    scenarios.wait(2m)
    scenarios.set_peer("sql", :ok)
    expect scenarios.becomes_true(
      2m,
      () => servers.all(server => server.stdout().contains("ready")),
    )
    expect send_again("12", "7") == "409 duplicate"
  })
}

// ## README.md's way to rename an approved line

const readme: Str = embed "../../README.md"

// As it's written, it gives line 2 of estimate 1 the name `lamps`.
fn rename_as_readme_says() {
  (_, rest) = readme.cut_text("```sql\n")
  (statement, _) = (rest else panic("README.md gives no statement")).cut_text("```")
  run_sql(sql.any_sql(statement))
}

test "the server starts once an approved line is renamed, and the line is final again" {
  lines = [("إضاءة", "fixed"), ("اضاءه", "reimbursable")]
  with_old_database(oldest, old_jobs() + old_estimate(lines, 1000), () => {
    expect start_command("").wait_for_exit(1m) == 2
    rename_as_readme_says()
    start_upgraded()

    _ = created(finance().add_bill(1, cost_of("1", "lamps", 200)))
    expect finance().get("/jobs/1/bill").json_at("total") == "1200.00"
    expect run_sql(
      "update estimate_line set category = 'set' where category = 'lamps'"
    ) fails error.Error { cause: :rejected, .. }
  })
}

fn old_overrun(job: Int, category: Str, amount: Int) -> List<Sql> {
  [
    "insert into overrun (job_id, category, amount, reason) values ({job}, {category}, {amount}, '')",
    "update overrun set status = 'approved', decided_by = 2 where status = 'pending'",
  ]
}

// What stayed behind would join the other line, where an overrun raises a fixed price.
test "renaming a line changes no figure and no other job, and leaves every rule in force" {
  (kept, renamed) = each(("إضاءة", "اضاءه"), ("art dept", "artdept"), ("crew", "crew\u{200f}"))
  is_fixed = each(true, false)
  pricings = if is_fixed { ["reimbursable", "fixed"] } else { ["fixed", "reimbursable"] }
  rows = old_jobs()
    + old_estimate([(kept, pricings[0]), (renamed, pricings[1])])
    + old_overrun(1, kept, 1)
    + old_overrun(1, renamed, 2)
    + old_overrun(2, renamed, 4)
    + [
      old_bill(1, "حسن", "1", kept, 10),
      old_bill(1, "حسن", "2", renamed, 20),
      old_bill(2, "حسن", "3", renamed, 40),
    ]
  with_old_database(oldest, rows, () => {
    expect start_command("").wait_for_exit(1m) == 2
    rename_as_readme_says()
    expect test_db.rows("select tgname from pg_trigger where tgenabled <> 'O'") == []

    start_upgraded()
    billed = if is_fixed {
      ["{kept} 10.00", "lamps 102.00"]
    } else {
      ["{kept} 101.00", "lamps 20.00"]
    }

    expect by_line(finance().get("/jobs/1/bill"), "billable") == billed
    expect by_line(finance().get("/jobs/1/actuals"), "actual") == ["{kept} 10.00", "lamps 20.00"]
    expect by_line(finance().get("/jobs/2/actuals"), "actual")
      == ["{spelling.plain(renamed)} 40.00"]
  })
}

// ## Rows from before orders were invoiced in parts

const before_parts: Size = 60

// Two jobs share a shoot, 2 to 1. Order 1 has invoice 2, which job 2 has matched, and order 3 is
// open.
fn old_orders() -> List<Sql> {
  [
    "insert into client (name) values ('dairy')",
    "insert into account (name, role, client_id) values ('Salma', 'client', 1)",
    "insert into job (client_id, name) values (1, 'Suhoor yoghurt'), (1, 'Iftar milk')",
    "insert into shoot (name) values ('Studio Misr')",
    "insert into shoot_share values (1, 1, 2), (1, 2, 1)",
    """
      with sent as (insert into estimate (job_id) values (1), (2) returning id, job_id)
      insert into estimate_line
      select id, 0, case job_id when 1 then 'set' else 'decor' end, 'reimbursable', 100000, '' from sent
      """,
    "update estimate set status = 'approved', decided_by = 2",
    """
      with saved as (
        insert into cost (shoot_id, kind, status, payee, payee_key, reference, reference_key, amount,
          description, entered_by, order_id)
        values (1, 'purchase_order', 'invoiced', 'Ali', 'ali', '1', '1', 3000, '', 1, null),
          (1, 'invoice', 'actual', 'Ali', 'ali', '1', '1', 2700, '', 1, 1),
          (1, 'purchase_order', 'committed', 'Ali', 'ali', '2', '2', 600, '', 1, null))
      insert into portion values (1, 1, 2, 'set', 2000), (1, 2, 1, 'set', 1000),
        (2, 1, 2, 'set', 1800), (2, 2, 1, 'decor', 900), (3, 1, 2, 'set', 400), (3, 2, 1, 'set', 200)
      """,
  ]
}

fn figures(figure: Str) -> List<Text> {
  [1, 2].flat_map(job => by_line(finance().get("/jobs/{job}/actuals"), figure))
}

test "an old invoice is final, no figure changes, and a new part follows the old match" {
  with_upgraded_server(before_parts, old_orders(), () => {
    expect figures("actual") == ["set 1800.00", "decor 900.00", "set 0.00"]
    expect figures("committed") == ["set 400.00", "decor 0.00", "set 200.00"]
    expect finance().get("/costs/2").json_at("final") == "true"
    expect order_state(1) == "invoiced 0.00" and order_state(3) == "committed 600.00"

    part = finance().add_invoice(1, "3", 300, is_final: false)
    expect part.status() == 201
    expect figures("billable") == ["set 2000.00", "decor 1000.00", "set 0.00"]

    expect finance().void(2).status() == 200
    expect figures("committed") == ["set 2200.00", "decor 900.00", "set 200.00"]
  })
}
