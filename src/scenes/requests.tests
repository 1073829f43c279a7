// A request that says more than its route takes is refused, and isn't carried out without that
// part.
import server/scenarios { as_user }
import server/test_db
import ./steps {
  Agency, add_account, category_line, close, created, finance, one_line, paper, paper_of, totals_of,
  with_agency,
}

with scenarios

// The dairy's camera has cost 2,000, and overrun 1 asks for the 1,000 that's over its limit.
fn Agency.overrun_camera(self) {
  @agree_estimate(@dairy, one_line("camera", 1000))
  _ = created(@add_bill(created(@add_shoot([(@dairy.id, 1)])), paper("1", "camera", 2000)))
  _ = created(@ask_overrun(@dairy, "camera", 1000))
}

test "a client who approves part of an overrun approves none of it" {
  with_agency(agency => {
    agency.overrun_camera()
    client = agency.dairy.client
    for body in [`{"amount": 400}`, `{"approve": false}`, "[]", "not json"] {
      expect client.post("/overruns/1/approve", body).status() == 400
    }

    expect client.get("/jobs/1/overruns").text_at("items.0.status") == "pending"
    expect client.get("/jobs/1/bill").json_at("total") == "1000.00"

    replies =
      [1, 99].map(id => agency.bank.client.post("/overruns/{id}/approve", `{"amount": 400}`))
    expect replies[0].status() == replies[1].status() and replies[0].body == replies[1].body

    expect client.post("/overruns/1/approve", "").status() == 200
    expect client.get("/jobs/1/bill").json_at("total") == "2000.00"
  })
}

test "a shared cost isn't voided for every job when one job is named" {
  with_agency(agency => {
    jobs = agency.share_shoot(one_line("camera", 100_000), one_line("camera", 100_000))
    _ = created(agency.add_bill(1, paper("1", "camera", 900)))
    expect agency.producer.post("/costs/1/void", `{"job_id": 1}`).status() == 400
    expect totals_of(jobs, "billable") == "600.00 300.00"

    expect agency.producer.post("/costs/1/void", `{}`).status() == 200
    expect totals_of(jobs, "billable") == "0.00 0.00"
  })
}
