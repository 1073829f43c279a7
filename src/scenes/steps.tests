// Helpers for the tests that run the real server beside an empty database.
import json
import sql
import server/db { Db, Schema }
import server/scenarios { Reply, TestClient, as_user }
import server/test_db
import ../database
import ../main
import ../money { Egp }

pub const admin_token: Str = "the-admin's-token-for-tests"

pub fn with_server(scene: fn()) {
  test_db.run(main.main, database.Migrations.steps, settings: ["ADMIN_TOKEN={admin_token}"], scene)
}

// Every row of every table but the library's. A scene can't call `test_db.read_rows`, since its
// database may then refuse connections.
pub fn all_rows() -> List<List<Text?>> {
  tables = test_db.rows(
    "select tablename from pg_tables where schemaname = 'public' and tablename !~ '^st_' order by 1"
  )
  tables.flat_map(found => {
    table = sql.any_name(found[0] else panic("a table has a name"))
    test_db.rows("select saved::text from {table} saved order by 1")
  })
}

// Writes to the scene's database directly, as another program would.
pub fn run_sql(statement: Sql) {
  with db.Pool = db.new_pool(), Db = test_db.of_scene() {
    db.transaction(tx => tx.execute(db.unchecked(statement)))
  }
}

// Returns the name of the rule that a statement breaks, or "" if the database takes it.
pub fn objection(statement: Sql) -> Text {
  run_sql(statement) catch e {
    if e.cause is :duplicate(name) | :foreign_key(name) { return name }
    if e.cause is not :rejected { fail e }
    return "{e.log_tag()}"
  }

  ""
}

fn with_token(name: Str, token: Str) -> TestClient {
  as_user(name).with_header("authorization", "Bearer {token}")
}

pub fn finance() -> TestClient { with_token("finance", admin_token) }

// The id of what a request has created.
pub fn created(reply: Reply) -> Int {
  expect reply.status() == 201
  reply.int_at("id")
}

pub fn add_client(name: Str) -> Int {
  created(finance().post("/clients", json.object().put("name", name).finish()))
}

pub fn add_account(name: Str, role: Str, client_id: Int? = none) -> TestClient {
  body = json.object().put("name", name).put("role", role).put("client_id", client_id).finish()
  id = created(finance().post("/accounts", body))
  with_token(name, finance().post("/accounts/{id}/token", "").text_at("token"))
}

// A commercial, and someone who works for its client.
pub data Commercial { id: Int, client: TestClient }

pub fn add_commercial(producer: TestClient, name: Str) -> Commercial {
  client_id = add_client(name)
  Commercial {
    id: created(producer.add_job(client_id, "{name} for Ramadan")),
    client: add_account(name, "client", client_id),
  }
}

// A producer, and three commercials for three clients, whose jobs are 1, 2 and 3.
pub data Agency { producer: TestClient, dairy: Commercial, bank: Commercial, phone: Commercial }

pub fn add_agency() -> Agency {
  producer = add_account("mona", "producer")
  dairy = add_commercial(producer, "dairy")
  bank = add_commercial(producer, "bank")
  phone = add_commercial(producer, "phone")
  Agency { producer, dairy, bank, phone }
}

pub fn with_agency(scene: fn(Agency)) { with_server(() => scene(add_agency())) }

// Who sends a producer's requests: an `Agency`'s own producer, or any client that's signed in.
pub trait Sender { caller(self) -> TestClient }

pub Agency is Sender {
  fn caller(self) -> TestClient { @producer }
}

pub TestClient is Sender {
  fn caller(self) -> TestClient { self }
}

pub fn Sender.add_job(self, client_id: Int, name: Str) -> Reply {
  @caller().post("/jobs", json.object().put("client_id", client_id).put("name", name).finish())
}

pub fn refusal(reply: Reply) -> Text { "{reply.status()} {reply.text_at("code")}" }

// A crew at a fixed 50,000, and up to 20,000 of catering at cost.
pub const usual_estimate: Str = `
  {"lines":[
  {"category":"crew","pricing":"fixed","amount":50000},
  {"category":"catering","pricing":"reimbursable","amount":20000}]}
  `

// Each line is a category, its pricing and its amount.
pub fn estimate_of(lines: [(Str, Str, Egp)]) -> Text {
  objects = lines.map(((category, pricing, amount)) => {
    json.object().put("category", category).put("pricing", pricing).put("amount", amount).finish()
  })

  "\{\"lines\":[{objects.join(",")}]}"
}

// An estimate that only repays one category, at cost.
pub fn one_line(category: Str, limit: Egp) -> Text {
  estimate_of([(category, "reimbursable", limit)])
}

pub fn Sender.send_estimate(self, job: Commercial, body: Str = usual_estimate) -> Reply {
  @caller().post("/jobs/{job.id}/estimates", body)
}

pub fn Sender.agree_estimate(self, job: Commercial, body: Str = usual_estimate) {
  id = created(@send_estimate(job, body))
  expect job.client.post("/estimates/{id}/approve", "").status() == 200
}

pub fn Sender.ask_overrun(
  self,
  job: Commercial,
  category: Str,
  amount: Egp,
  reason: Str = "A second night",
) -> Reply {
  body = json.object().put("category", category).put("amount", amount).put("reason", reason)
  @caller().post("/jobs/{job.id}/overruns", body.finish())
}

data Share is json.Json { job_id: Int, weight: Int }

// Each share is a job's id and its weight.
fn shares_of(shares: [(Int, Int)]) -> List<Share> {
  shares.map(((job_id, weight)) => Share { job_id, weight })
}

pub fn Sender.add_shoot(self, shares: [(Int, Int)]) -> Reply {
  @caller().post(
    "/shoots",
    json.object().put("name", "Studio Misr").put("shares", shares_of(shares)).finish(),
  )
}

// The body of a purchase order, a crew bill or a receipt.
pub fn cost_of(
  reference: Str,
  category: Str,
  amount: Egp,
  shares: [(Int, Int)] = [],
  payee: Str = "Hassan",
) -> Text {
  body = json.object()
    .put("payee", payee)
    .put("reference", reference)
    .put("category", category)
    .put("amount", amount)
  if shares.is_empty() { body.finish() } else { body.put("shares", shares_of(shares)).finish() }
}

pub fn Sender.add_bill(self, shoot: Int, body: Str) -> Reply {
  @caller().post("/shoots/{shoot}/crew-bills", body)
}

pub fn Sender.add_order(self, shoot: Int, body: Str) -> Reply {
  @caller().post("/shoots/{shoot}/purchase-orders", body)
}

// A final invoice doesn't say so, since that's the default.
pub fn Sender.add_invoice(
  self,
  order: Int,
  reference: Str,
  amount: Egp,
  is_final: Bool = true,
) -> Reply {
  body = json.object().put("reference", reference).put("amount", amount)
  @caller().post(
    "/costs/{order}/invoice",
    if is_final { body.finish() } else { body.put("final", false).finish() },
  )
}

// An order's status and what remains of it, as in "committed 60.00".
pub fn order_state(order: Int) -> Text {
  shown = finance().get("/costs/{order}")
  "{shown.text_at("status")} {shown.json_at("remaining")}"
}

// One of the totals of each job's actuals, as in "60.00 30.00".
pub fn totals_of(jobs: [Commercial], figure: Str) -> Text {
  jobs.map(job => finance().get("/jobs/{job.id}/actuals").json_at("totals.{figure}")).join(" ")
}

// The dairy and the bank share shoot 1, two parts to one, and have approved these estimates.
pub fn Agency.share_shoot(self, dairy_estimate: Str, bank_estimate: Str) -> List<Commercial> {
  @agree_estimate(@dairy, dairy_estimate)
  @agree_estimate(@bank, bank_estimate)
  _ = created(@add_shoot([(@dairy.id, 2), (@bank.id, 1)]))
  [@dairy, @bank]
}

// They share it as above, and each repays up to 100,000 of camera.
pub fn Agency.share_cameras(self) -> List<Commercial> {
  @share_shoot(one_line("camera", 100_000), one_line("camera", 100_000))
}

pub fn Sender.void(self, cost: Int) -> Reply { @caller().post("/costs/{cost}/void", "") }

// One of a paper's lines, under a category.
pub fn category_line(category: Str, amount: Egp, shares: [(Int, Int)] = []) -> Text {
  line = json.object().put("category", category).put("amount", amount)
  if shares.is_empty() { line.finish() } else { line.put("shares", shares_of(shares)).finish() }
}

pub fn order_line(order: Int, amount: Egp, is_final: Bool = true) -> Text {
  line = json.object().put("order_id", order).put("amount", amount)
  if is_final { line.finish() } else { line.put("final", false).finish() }
}

pub fn paper_of(
  reference: Str,
  total: Egp,
  lines: [Text],
  payee: Str = "Hassan",
  advance: Int? = none,
) -> Text {
  heading = json.object()
    .put("payee", payee)
    .put("reference", reference)
    .put("total", total)
    .put("advance_id", advance)
  "{heading.finish().trim_suffix("}")},\"lines\":[{lines.join(",")}]}"
}

pub fn Sender.add_paper(self, shoot: Int, body: Str) -> Reply {
  @caller().post("/shoots/{shoot}/papers", body)
}

pub fn Sender.void_paper(self, id: Int) -> Reply { @caller().post("/papers/{id}/void", "") }

pub fn Sender.rematch(self, cost: Int, job: Commercial, category: Str) -> Reply {
  body = json.object().put("job_id", job.id).put("category", category).finish()
  @caller().post("/costs/{cost}/match", body)
}

pub fn advance_cash(shoot: Int, amount: Egp) -> Reply {
  body = json.object().put("holder", "Karim").put("amount", amount).finish()
  finance().post("/shoots/{shoot}/advances", body)
}

// `way` is "returns" or "top-ups".
pub fn record_cash(advance: Int, way: Str, amount: Egp) -> Reply {
  finance().post("/advances/{advance}/{way}", json.object().put("amount", amount).finish())
}

pub fn Sender.add_receipt(self, advance: Int, body: Str) -> Reply {
  @caller().post("/advances/{advance}/receipts", body)
}

pub fn close(job: Commercial) -> Reply { finance().post("/jobs/{job.id}/close", "") }
pub fn reopen(job: Commercial) -> Reply { finance().post("/jobs/{job.id}/reopen", "") }

// ## Reading replies

// One item of a list in a reply. Its fields are read as a reply's are.
pub type Listed { reply: read Reply, path: Text }

pub fn items_at(reply: Reply, list: Str) -> List<Listed> {
  List.filled_by(reply.int_at("{list}.size"), i => Listed { reply, path: "{list}.{i}" })
}

pub fn Listed.text_at(self, field: Str) -> Text { @reply.text_at("{@path}.{field}") }
pub fn Listed.int_at(self, field: Str) -> Int { @reply.int_at("{@path}.{field}") }
pub fn Listed.json_at(self, field: Str) -> Text { @reply.json_at("{@path}.{field}") }

// Each item of a reply's list, as the JSON of these fields, as in `7 "crew" 60.00`.
pub fn listed(reply: Reply, list: Str, fields: [Text]) -> List<Text> {
  items_at(reply, list).map(item => fields.map(field => item.json_at(field)).join(" "))
}

// A cost's portions, as in "1: 60.00, 2: 40.00".
pub fn portions(cost: Reply) -> Text {
  items_at(cost, "portions")
    .map(portion => "{portion.int_at("job_id")}: {portion.json_at("amount")}")
    .join(", ")
}

// A page of a backup, with each item as in "camera, Hassan, 17, 600.00".
pub fn backup_items(page: Reply) -> List<Text> {
  items_at(page, "items").map(item => {
    texts = ["category", "payee", "reference"].map(field => item.text_at(field))
    "{texts.join(", ")}, {item.json_at("amount")}"
  })
}

// One figure from each line of a bill or of actuals, as in "crew 60.00".
pub fn by_line(report: Reply, figure: Str) -> List<Text> {
  items_at(report, "lines").map(line => "{line.text_at("category")} {line.json_at(figure)}")
}

// The names of a JSON object's fields in their order, as in "id name".
pub fn field_names(object: Str) -> Text {
  json.parse(object).root().entries().map(member => member.name).join(" ")
}
