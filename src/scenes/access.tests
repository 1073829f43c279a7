// These find each route by themselves, including any that's added later.
import sql
import server/access_test { Customer }
import server/request_search
import server/scenarios { TestClient }
import server/test_db
import ./steps {
  Commercial, Sender, add_account, add_client, advance_cash, category_line, cost_of, created,
  estimate_of, finance, order_line, paper_of, record_cash, with_server,
}

with scenarios

fn send_estimate(job: Commercial, name: Str) -> Int {
  lines = estimate_of([("{name} crew", "reimbursable", 20), ("{name} studio", "fixed", 20)])
  created(finance().send_estimate(job, lines))
}

// Leaves the client with something at each stage, and returns one of its people and a producer.
fn set_up(name: Str) -> (TestClient, TestClient) {
  client_id = add_client(name)

  // The access test replays the first request for a token to prepare other requests, and that signs
  // its account out. So the first account is one that nobody calls with.
  _ = add_account("{name} spare", "client", client_id)
  (client, producer) = (add_account(name, "client", client_id), add_account("producer", "producer"))
  job = Commercial { id: created(finance().add_job(client_id, name)), client }
  expect client.post("/estimates/{send_estimate(job, name)}/approve", "").status() == 200
  other_job = Commercial { id: created(finance().add_job(client_id, "{name} pending")), client }
  withdrawn = send_estimate(other_job, "{name} pending")
  expect producer.post("/estimates/{withdrawn}/withdraw", "").status() == 200
  expect client.post("/estimates/{send_estimate(other_job, name)}/decline", "").status() == 200
  _ = send_estimate(other_job, name)

  crew = "{name} crew"
  for _ in 0..4 {
    _ = created(producer.ask_overrun(job, crew, 5, reason: name))
  }

  shoot = created(producer.add_shoot([(job.id, 1)]))
  _ = created(producer.add_bill(shoot, cost_of("bill no. {job.id}", crew, 9)))
  order = created(producer.add_order(shoot, cost_of("order no. {job.id}", "unapproved drone", 9)))
  _ = created(producer.add_invoice(order, "invoice no. {job.id}", 8))
  advance = created(advance_cash(shoot, 6))
  _ = created(producer.add_receipt(advance, cost_of("receipt no. {job.id}", crew, 2)))
  _ = created(record_cash(advance, "returns", 1))

  lines = [category_line(crew, 1), order_line(order, 2, false)]
  _ = created(producer.add_paper(shoot, paper_of("paper no. {job.id}", 3, lines, advance: advance)))

  open_order = created(producer.add_order(shoot, cost_of("open order no. {job.id}", "set", 9)))
  expect producer.rematch(open_order, job, crew).status() == 200

  _ = created(producer.add_bill(shoot, cost_of("fixed no. {job.id}", "{name} studio", 9)))
  void = created(producer.add_bill(shoot, cost_of("void no. {job.id}", crew, 1)))
  expect producer.void(void).status() == 200

  for list in [
    "/jobs",
    "/jobs/{other_job.id}/estimates",
    "/jobs/{job.id}/overruns",
    "/jobs/{job.id}/backup",
  ] {
    expect client.get("{list}?after={client.get("{list}?limit=1").text_at("next")}").status() == 200
  }

  (client, producer)
}

// A backup only has the bills for the crew. One that the test voids was rightly shown until then,
// so this goes by the set-up's own void bill, and not by status.
const unrepaid_references: Sql = """
  select reference from cost except
  select reference from cost join portion on cost_id = id
  where kind <> 'purchase_order' and category like '% crew' and reference not like 'void no. %'
  """

fn set_up_client(name: Str) -> Customer {
  (client, producer) = set_up(name)
  Customer {
    people: [client],
    staff: [finance(), producer],
    staff_only: [
      "/accounts/*", "/clients/*", "/shoots/*", "/costs/*", "/papers/*", "/advances/*",
      "POST /jobs/*", "/jobs/:id/actuals", "/jobs/:id/paperwork", "/jobs/:id/moves",
      "/estimates/:id/withdraw", "/overruns/:id/withdraw",
    ],
    never_sees: [
      ([client], unrepaid_references),
      ([client], "select name from shoot"),
      ([client], "select category from portion where category = 'unapproved drone'"),
    ],
    refused: [
      (producer, "/accounts/*"),
      (producer, "/jobs/:id/close"),
      (producer, "/jobs/:id/reopen"),
    ],
  }
}

test "each route keeps clients apart, and out of the agency's books" {
  set_time_limit(5m)
  access_test.run(with_server, set_up_client, read_rows: test_db.rows)
}

fn set_up_everyone(name: Str) -> Customer {
  (client, producer) = set_up(name)
  Customer { people: [finance(), producer, client] }
}

// A search takes about half a minute, so this keeps to a few seeds.
test "no request panics, or breaks one of the database's rules" {
  set_time_limit(5m)
  request_search.run(with_server, each(0, 1, 2), set_up_everyone)
}
