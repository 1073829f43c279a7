// The server starts on rows that older builds saved. Each section tests one rule of an upgrade.
import error
import sql
import server/scenarios { start_command }
import server/test_db
import ../spelling
import ./old_builds {
  Stage, close_first_job, crew_at_cost, keyed_bill, old_bill, old_estimate, old_jobs, old_orders,
  old_overrun, start_upgraded, void_old_cost, with_old_database, with_upgraded_server,
}
import ./steps {
  Sender, add_account, all_rows, backup_items, by_line, category_line, cost_of, created, finance,
  objection, order_line, order_state, paper_of, refusal, run_sql, with_agency,
}

with scenarios

// An upgrade can stop after any migration, and an old build can then save more bills. So the tests
// that try all of these take nothing for granted about a saved key, and go by what was typed.
const stages: List<Stage> = [
  :oldest,
  :before_plain,
  :before_plain_check,
  :before_everyday,
  :before_parts,
  :fully_migrated,
]

// Each pair is one word, and no two pairs are the same word.
const same_words: List<(Text, Text)> = [
  ("حسن\u{200f}", "\u{fea3}\u{feb4}\u{fee6}"),
  ("أحمد", "احمد"),
  ("\u{6f1}\u{6f9}", "19"),
  ("१२", "12"),
  ("\u{3d2}", "υ"),
  ("\u{33c0}", "kω"),
  ("Straße", "STRASSE"),
  ("a\u{2028}b", "A B"),
]

// The build before everyday spellings saved both of each pair as they are, and took them to differ.
const newly_same: List<(Text, Text)> = [
  ("أإآٱىة", "اااايه"),
  ("م\u{640}\u{64b}\u{64c}\u{64d}\u{64e}\u{64f}\u{650}\u{651}\u{652}\u{670}ن", "من"),
  ("ا\u{640}\u{654}", "ا"),
  ("ى\u{654}", "ئ"),
  ("\u{640}", "\u{640}\u{640}"),
]

// That build ignored these differences in payees and references, but not in categories.
const newly_same_categories: List<(Text, Text)> = [
  ("art \t\u{2028}dept", "artdept"),
  ("unit \u{662}\u{6f0}\u{96f}", "unit 209"),
  ("cre w\u{200f}", "crew"),
]

// Expects the server not to start on these rows, and to log why.
fn expect_no_start(inserts: [Sql], why: Str, stage: Stage = :before_plain) {
  with_old_database(stage, inserts, () => {
    since = scenarios.checkpoint()
    expect start_command("").wait_for_exit(1m) == 2
    expect since.was_logged(why)
  })
}

// ## An old bill is found, so it isn't taken again

fn send_again(payee: Str, reference: Str) -> Text {
  reply = finance().add_bill(1, cost_of(reference, "crew", 900, payee: payee))
  if reply.status() == 201 { "201" } else { refusal(reply) }
}

test "an old bill is found in its saved spelling and its plain one, even on a closed job" {
  (payee, reference) = ("\u{fea3}\u{feb4}\u{fee6}\u{200f}", "\u{202a}№\u{6f1}\u{6f9}\u{202c}")
  rows = old_jobs() + [old_bill(1, payee, reference), close_first_job]
  with_upgraded_server(:before_plain, rows, () => {
    for body in [
      cost_of(reference, "crew", 10, payee: payee),
      cost_of("No 19", "crew", 10, payee: "حسن"),
    ] {
      expect refusal(finance().add_bill(2, body)) == "409 duplicate"
    }

    // The database's rules are on again.
    expect finance().void(1).status() == 409
  })
}

test "an old bill on a closed job gets the key that a new one would" {
  (saved, typed) = each(newly_same)
  rows = old_jobs() + [old_bill(1, "x{saved}", "y{saved}"), close_first_job]
  with_upgraded_server(:before_everyday, rows, () => {
    again = finance().add_bill(2, cost_of("y{typed}", "crew", 10, payee: "x{typed}"))
    expect refusal(again) == "409 duplicate"

    // The database's rules are on again.
    expect finance().void(1).status() == 409
  })
}

// The refusal came after `key_papers_by_plain_spelling`, which doesn't run again.
test "a bill that the oldest build took after a refused upgrade is found" {
  (payee, reference) =
    each(("حسن", "\u{6f1}\u{6f9}"), ("حسن\u{200f}", "19"), ("\u{fea3}\u{feb4}\u{fee6}", "19"))
  bills = [
    old_bill(1, "أحمد", "41", amount: 900),
    old_bill(1, "احمد", "41", amount: 900),
    void_old_cost(2),
    old_bill(1, payee, reference, amount: 900),
  ]
  with_upgraded_server(:before_everyday, crew_at_cost() + bills, () => {
    expect send_again(payee, reference) == "409 duplicate"
    expect finance().get("/jobs/1/bill").json_at("total") == "1800.00"
  })
}

test "an old bill in Devanagari digits is found, even if the database was already upgraded" {
  rows = crew_at_cost() + [old_bill(1, "१२", "7", amount: 900)]
  with_upgraded_server(each(Stage.before_plain, Stage.fully_migrated), rows, () => {
    expect send_again("१२", "7") == "409 duplicate"
    expect finance().get("/jobs/1/bill").json_at("total") == "900.00"
  })
}

test "each old bill is found in any spelling, whatever key it was saved with" {
  // Each has the keys that the next one should have, or else ones that nothing should.
  has_others_keys = each(true, false)
  bills = List.filled_by(same_words.size, i => {
    key = if has_others_keys {
      spelling.key(same_words[(i + 1) % same_words.size].0)
    } else {
      "?{i}"
    }

    keyed_bill(1, same_words[i].0, same_words[i].0, (key, key))
  })

  with_upgraded_server(each(stages), old_jobs() + bills + [close_first_job], () => {
    for i, (saved, other) in same_words {
      for word in [saved, other] {
        again = finance().add_bill(2, cost_of(word, "crew", 10, payee: word))
        expect again.body.contains("That's already cost {i + 1}.")
      }
    }

    expect test_db.rows("select tgname from pg_trigger where tgenabled <> 'O'") == []
  })
}

test "copies of the server that start together wait for the database, and correct its keys" {
  rows = crew_at_cost() + [old_bill(1, "१२", "7")]
  with_old_database(each(Stage.before_plain, Stage.fully_migrated), rows, () => {
    scenarios.set_peer("sql", :down)
    servers = [8090, 9001, 9002].map(port => start_command("PORT={port}"))
    scenarios.wait(2m)
    scenarios.set_peer("sql", :ok)
    expect scenarios.becomes_true(
      2m,
      () => servers.all(server => server.stdout().contains("ready")),
    )
    expect send_again("12", "7") == "409 duplicate"
  })
}

// ## Two copies of a bill stop the server, until one is void

fn one_bill(one: Int, other: Int) -> Text { "These costs are one bill: \"{one} and {other}\"" }

test "the server doesn't start while a bill is counted twice" {
  bills = [old_bill(1, "حسن", "19"), old_bill(1, "حسن", "20"), old_bill(2, "حسن\u{200f}", "19")]
  expect_no_start(old_jobs() + bills, one_bill(1, 3))
}

test "the server doesn't start while a bill is there in two everyday spellings" {
  (one, other) = each(newly_same)
  bills = [old_bill(1, one, "41"), old_bill(2, other, "41")]
  expect_no_start(old_jobs() + bills, one_bill(1, 2), :before_everyday)
}

test "the server doesn't start on a copy that the oldest build took after a refused upgrade" {
  bills = [
    keyed_bill(1, "حسن", "\u{6f1}\u{6f9}", ("حسن", "19")),
    old_bill(1, "حسن", "\u{6f1}\u{6f9}"),
  ]
  expect_no_start(
    crew_at_cost() + bills,
    one_bill(1, 2),
    each(Stage.before_everyday, Stage.fully_migrated),
  )
}

test "the server starts once the second copy is void" {
  bills = [old_bill(1, "حسن", "19"), old_bill(2, "حسن\u{200f}", "19")]
  with_upgraded_server(:before_plain, old_jobs() + bills + [void_old_cost(1)], () => {
    again = finance().add_bill(1, cost_of("19", "crew", 10, payee: "حسن"))
    expect again.text_at("error") == "That's already cost 2."
  })
}

fn rows_and_migrations() -> List<List<Text?>> {
  all_rows() + test_db.rows("select count(*) from st_step")
}

// With no migration run, the old build can still start, and void them.
test "two copies of a bill stop the server before it changes anything, whatever their keys" {
  bills = List.filled_by(2 * same_words.size, i => {
    (one, other) = same_words[i / 2]
    word = if i % 2 == 0 { one } else { other }
    keyed_bill(1 + i % 2, word, word, ("?{i}", "?{i}"))
  })

  with_old_database(each(stages), old_jobs() + bills, () => {
    before = rows_and_migrations()
    since = scenarios.checkpoint()
    expect start_command("").wait_for_exit(1m) == 2
    for i in 0..same_words.size { expect since.was_logged(one_bill(2 * i + 1, 2 * i + 2)) }
    expect rows_and_migrations() == before

    run_sql("update cost set status = 'void', voided_by = 1 where id % 2 = 1")
    start_upgraded()
    expect finance().get("/jobs/2/actuals").json_at("totals.actual") == "80.00"
  })
}

// Gives every cost keys that no text has, but keeps a paper's lines together.
const spoil_keys: Sql = """
  do $$ begin
    alter table cost disable trigger user;
    update cost set payee_key = '?' || payee_key;
    alter table cost enable trigger user;
  end $$
  """

test "a paper's lines aren't copies of each other or of their order, but a bill can be one" {
  with_agency(agency => {
    shoot = created(agency.add_shoot([(1, 1)]))
    order = created(agency.add_order(shoot, cost_of("7", "set", 10)))
    body = paper_of("7", 20, [category_line("crew", 10), order_line(order, 10)])
    _ = created(agency.add_paper(shoot, body))
    run_sql(spoil_keys)
    copied = created(agency.add_bill(shoot, cost_of("7", "crew", 20)))

    since = scenarios.checkpoint()
    expect start_command("PORT=9001").wait_for_exit(1m) == 2
    expect since.was_logged(one_bill(2, copied))

    expect agency.void(copied).status() == 200
    scenarios.kill()
    scenarios.start([])
    expect agency.add_paper(shoot, body).text_at("error") == "That's already paper 1."
    expect refusal(agency.add_order(shoot, cost_of("7", "set", 10))) == "409 duplicate"
    expect agency.void_paper(1).status() == 200
  })
}

// ## Old categories come under today's rule of spelling

test "an open job's old costs find their line, and a category that shows nothing is still read" {
  estimate = old_estimate([("crew \u{200f}", "reimbursable"), ("\u{200f}", "fixed")])
  with_upgraded_server(:before_plain, old_jobs() + estimate + [old_bill(1, "حسن", "19")], () => {
    expect finance().get("/jobs/1/bill").json_at("total") == "110.00"
  })
}

test "old costs find their lines, and an old bill is found in another spelling" {
  rows = old_jobs()
    + old_estimate([("إضاءة", "reimbursable"), ("art dept", "reimbursable")], 1000)
    + [
      old_bill(1, "حسن", "1", "اضاءه", 900),
      old_bill(1, "حسن", "2", "art  dept", 200),
      old_bill(1, "حسن", "3", "artdept", 100),
      old_bill(2, "أحمد مصطفى", "41"),
    ]
  with_upgraded_server(each(Stage.before_plain, Stage.before_everyday), rows, () => {
    bill = finance().get("/jobs/1/bill")
    expect by_line(bill, "billable") == ["إضاءة 900.00", "art dept 300.00"]
    expect bill.json_at("total") == "1200.00"
    again = finance().add_bill(1, cost_of("41", "crew", 10, payee: "احمد مصطفي"))
    expect refusal(again) == "409 duplicate"
  })
}

test "an old estimate's two lines of one pricing become one" {
  rows = old_jobs() + old_estimate([("إضاءة", "reimbursable"), ("اضاءه", "reimbursable")])
  with_upgraded_server(:before_everyday, rows + [old_bill(1, "حسن", "1", "اضاءة", 250)], () => {
    expect by_line(finance().get("/jobs/1/bill"), "billable") == ["إضاءة 200.00"]
  })
}

test "old costs are each in the backup once, whatever spelling they were saved in" {
  rows = old_jobs()
    + old_estimate([("crew \u{200f}", "reimbursable"), ("crew", "reimbursable")])
    + [
      old_bill(1, "حسن", "1", "crew\u{200f}", 90),
      old_bill(1, "حسن", "2", "crew", 80),
      old_bill(1, "حسن", "3", "\u{ff43}rew", 70),
    ]
  with_upgraded_server(:before_plain, rows, () => {
    expect backup_items(finance().get("/jobs/1/backup"))
      == ["crew, حسن, 1, 90.00", "crew, حسن, 2, 80.00", "crew, حسن, 3, 30.00"]
  })
}

test "an old portion's move is on record, however its category was saved" {
  rows = old_jobs() + [old_bill(1, "حسن", "1", "crew \u{200f}")]
  with_upgraded_server(:before_everyday, rows, () => {
    for category in ["crew", "set"] {
      body = "\{\"job_id\":1,\"category\":\"{category}\"}"
      expect finance().post("/costs/1/match", body).status() == 200
    }

    moves = finance().get("/jobs/1/moves")
    expect moves.int_at("items.size") == 1 and moves.text_at("items.0.from") == "crew"
  })
}

// ## That mustn't change a closed job, or make a fixed price of a line at cost

fn rejected(step: Str) -> Text { "Migration step {step} was rejected with P0001" }

fn expect_a_clash(inserts: [Sql]) {
  expect_no_start(old_jobs() + inserts, rejected("compare_everyday_spellings"), :before_everyday)
}

test "the server doesn't start if that would change a closed job's figures" {
  estimate = old_estimate([("crew \u{200f}", "reimbursable")])
  expect_no_start(
    old_jobs() + estimate + [old_bill(1, "حسن", "19"), close_first_job],
    rejected("check_categories_by_plain_spelling"),
  )
}

test "the server doesn't start if two of a closed job's lines would become one" {
  (one, other) = each(newly_same + newly_same_categories)
  expect_a_clash(
    old_estimate([(one, "reimbursable")]) + [old_bill(1, "حسن", "1", other), close_first_job]
  )
}

test "the server doesn't start if a line at cost would become a fixed price" {
  estimate = old_estimate([("crew", "fixed"), ("crew\u{200f}", "reimbursable")])
  expect_no_start(old_jobs() + estimate, rejected("check_categories_by_plain_spelling"))
}

test "the server doesn't start if a fixed line and one at cost would become one" {
  (one, other) = each(newly_same + newly_same_categories)
  expect_a_clash(old_estimate([(one, "fixed"), (other, "reimbursable")]))
}

test "a closed job that spells each category in one way keeps its bill" {
  estimate = old_estimate([("crew", "reimbursable"), ("set\u{200f}", "fixed")])
  rows = old_jobs() + estimate + [old_bill(1, "حسن", "19"), close_first_job]
  with_upgraded_server(:before_plain, rows, () => {
    expect finance().get("/jobs/1/bill").json_at("total") == "110.00"
  })
}

test "a void copy, a blank category and a closed job with no new clash don't stop it" {
  lines = [("crew \u{200f}", "reimbursable"), ("مائة", "fixed"), ("\u{640}", "fixed")]
  rows = old_jobs()
    + old_estimate(lines)
    + [old_bill(1, "أحمد", "41"), old_bill(1, "احمد", "41"), old_bill(1, "\u{640}", "1", "ماية")]
    + [void_old_cost(1), close_first_job]
  with_upgraded_server(:before_everyday, rows, () => {
    expect finance().get("/jobs/1/bill").json_at("total") == "210.00"
  })
}

// ## README.md's way to rename an approved line

const readme: Str = embed "../../README.md"

// As it's written, it gives line 2 of estimate 1 the name `lamps`.
fn rename_as_readme_says() {
  (_, rest) = readme.cut_text("```sql\n")
  (statement, _) = (rest else panic("README.md gives no statement")).cut_text("```")
  run_sql(sql.any_sql(statement))
}

test "the server starts once an approved line is renamed, and the line is final again" {
  lines = [("إضاءة", "fixed"), ("اضاءه", "reimbursable")]
  with_old_database(:oldest, old_jobs() + old_estimate(lines, 1000), () => {
    expect start_command("").wait_for_exit(1m) == 2
    rename_as_readme_says()
    start_upgraded()

    _ = created(finance().add_bill(1, cost_of("1", "lamps", 200)))
    expect finance().get("/jobs/1/bill").json_at("total") == "1200.00"
    expect run_sql(
      "update estimate_line set category = 'set' where category = 'lamps'"
    ) fails error.Error { cause: :rejected, .. }
  })
}

// What stayed behind would join the other line, where an overrun raises a fixed price.
test "renaming a line changes no figure and no other job, and leaves every rule in force" {
  (kept, renamed) = each(("إضاءة", "اضاءه"), ("art dept", "artdept"), ("crew", "crew\u{200f}"))
  is_fixed = each(true, false)
  pricings = if is_fixed { ["reimbursable", "fixed"] } else { ["fixed", "reimbursable"] }
  rows = old_jobs()
    + old_estimate([(kept, pricings[0]), (renamed, pricings[1])])
    + old_overrun(1, kept, 1)
    + old_overrun(1, renamed, 2)
    + old_overrun(2, renamed, 4)
    + [
      old_bill(1, "حسن", "1", kept, 10),
      old_bill(1, "حسن", "2", renamed, 20),
      old_bill(2, "حسن", "3", renamed, 40),
    ]
  with_old_database(:oldest, rows, () => {
    expect start_command("").wait_for_exit(1m) == 2
    rename_as_readme_says()
    expect test_db.rows("select tgname from pg_trigger where tgenabled <> 'O'") == []

    start_upgraded()
    billed = if is_fixed {
      ["{kept} 10.00", "lamps 102.00"]
    } else {
      ["{kept} 101.00", "lamps 20.00"]
    }

    expect by_line(finance().get("/jobs/1/bill"), "billable") == billed
    expect by_line(finance().get("/jobs/1/actuals"), "actual") == ["{kept} 10.00", "lamps 20.00"]
    expect by_line(finance().get("/jobs/2/actuals"), "actual")
      == ["{spelling.plain(renamed)} 40.00"]
  })
}

// ## Rows from before a column was added keep their meaning

test "an estimate from before `sent_at` can still be approved, and takes no more lines" {
  old_rows: List<Sql> = [
    "insert into client (name) values ('dairy')",
    "insert into job (client_id, name) values (1, 'Suhoor yoghurt')",
    "insert into estimate (job_id) values (1)",
    "insert into estimate_line values (1, 0, 'crew', 'fixed', 100, '')",
  ]

  with_upgraded_server(:before_sent_at, old_rows, () => {
    expect test_db.rows("select id from estimate where sent_at is null").size == 1
    expect objection("insert into estimate_line values (1, 1, 'drone', 'fixed', 7000, '')")
      == "line_comes_with_its_estimate"
    client = add_account("salma", "client", 1)
    expect client.post("/estimates/1/approve", "").status() == 200
    expect client.get("/jobs/1/bill").json_at("total") == "100.00"
  })
}

fn figures(figure: Str) -> List<Text> {
  [1, 2].flat_map(job => by_line(finance().get("/jobs/{job}/actuals"), figure))
}

test "an old invoice is final, no figure changes, and a new part follows the old match" {
  with_upgraded_server(:before_parts, old_orders(), () => {
    expect figures("actual") == ["set 1800.00", "decor 900.00", "set 0.00"]
    expect figures("committed") == ["set 400.00", "decor 0.00", "set 200.00"]
    expect finance().get("/costs/2").json_at("final") == "true"
    expect order_state(1) == "invoiced 0.00" and order_state(3) == "committed 600.00"

    part = finance().add_invoice(1, "3", 300, is_final: false)
    expect part.status() == 201
    expect figures("billable") == ["set 2000.00", "decor 1000.00", "set 0.00"]

    expect finance().void(2).status() == 200
    expect figures("committed") == ["set 2200.00", "decor 900.00", "set 200.00"]
  })
}
