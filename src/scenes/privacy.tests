// Each test runs twice, with a secret that differs. Then the dairy calls every route, including any
// that's added later, and has to be sent the same bytes both times.
import server/scenarios { TestClient }
import server/two_worlds
import ./steps {
  Agency, Commercial, Sender, add_agency, advance_cash, close, cost_of, created, order_line,
  paper_of, with_server,
}

with scenarios

// The dairy has jobs 1 and 4, which share shoot 1 equally with the bank's job 2. Jobs 1 and 2 have
// approved estimates and two pending overruns each, and job 4 has a pending estimate.
fn start_shooting() -> Agency {
  agency = add_agency()
  for job in [agency.dairy, agency.bank] {
    agency.agree_estimate(job)
    for category in ["crew", "catering"] { _ = created(agency.ask_overrun(job, category, 1000)) }
  }

  id = created(agency.producer.post("/jobs", `{"client_id":1,"name":"Iftar labneh"}`))
  second_job = Commercial { ..agency.dairy, id }
  declined = created(agency.send_estimate(second_job))
  expect agency.dairy.client.post("/estimates/{declined}/decline", "").status() == 200
  _ = created(agency.send_estimate(second_job))
  _ = created(agency.add_shoot([(1, 1), (2, 1), (id, 1)]))
  agency
}

// These need arguments that two_worlds can't make up.
fn try_correcting(client: TestClient, cost: Int) {
  expect client.post("/costs/{cost}/invoice", `{"reference":"9","amount":9}`).status() == 403
  expect client.post("/costs/{cost}/match", `{"job_id":1,"category":"crew"}`).status() == 403
  expect client.post("/shoots/1/papers", paper_of("9", 9, [order_line(cost, 9)])).status() == 403
}

test "a client can't tell whether a fixed line made a saving or a loss" {
  set_time_limit(2m)
  two_worlds.run(with_server, worlds => {
    agency = start_shooting()
    bill = worlds.secretly_either(
      owner: agency.producer,
      outsiders: [agency.dairy.client],
      () => agency.add_bill(1, cost_of("1", "crew", 90_000)),
      () => agency.add_bill(1, cost_of("1", "crew", 240_000)),
    )
    try_correcting(agency.dairy.client, created(bill))
  })
}

test "a client can't tell what the agency absorbs, has ordered or has advanced" {
  set_time_limit(2m)
  two_worlds.run(with_server, worlds => {
    agency = start_shooting()

    // Each job's catering is at the most that its client could approve here.
    _ = created(agency.add_bill(1, cost_of("1", "catering", 63_000)))
    order = worlds.secretly(owner: agency.producer, outsiders: [agency.dairy.client], () => {
      _ = created(agency.add_bill(1, cost_of("2", "broken lens", 7000)))
      _ = created(
        agency.add_receipt(created(advance_cash(1, 9000)), cost_of("3", "catering", 6000))
      )
      expect agency.void(created(agency.add_bill(1, cost_of("4", "crew", 800)))).status() == 200
      agency.add_order(1, cost_of("5", "crew", 5000))
    })

    try_correcting(agency.dairy.client, created(order))
  })
}

test "a client can't tell how far a bill that it partly repays went over its limit" {
  set_time_limit(2m)
  two_worlds.run(with_server, worlds => {
    agency = start_shooting()
    _ = created(agency.add_bill(1, cost_of("1", "catering", 30_000)))
    bill = worlds.secretly_either(
      owner: agency.producer,
      outsiders: [agency.dairy.client],
      () => agency.add_bill(1, cost_of("2", "catering", 33_000)),
      () => agency.add_bill(1, cost_of("2", "catering", 90_000)),
    )
    try_correcting(agency.dairy.client, created(bill))
    expect agency.dairy.client.post("/estimates/4/withdraw", "").status() == 403
  })
}

test "a client can't tell how another's job on the same shoot is going" {
  set_time_limit(2m)
  two_worlds.run(with_server, worlds => {
    agency = start_shooting()
    bank = agency.bank
    _ = created(agency.add_bill(1, cost_of("1", "catering", 9000)))
    _ = worlds.secretly(owner: bank.client, outsiders: [agency.dairy.client], () => {
      _ = created(agency.add_bill(1, cost_of("2", "catering", 500, [(bank.id, 1)])))
      expect agency.rematch(1, bank, "crew").status() == 200
      for overrun in [3, 4, created(agency.ask_overrun(bank, "drone", 700))] {
        expect bank.client.post("/overruns/{overrun}/approve", "").status() == 200
      }

      expect close(bank).status() == 200
      agency.producer.post("/jobs", `{"client_id":2,"name":"Eid savings"}`)
    })
  })
}
