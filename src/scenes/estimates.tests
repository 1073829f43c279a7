import tasks
import server/scenarios
import ./steps { Sender, created, estimate_of, finance, refusal, with_agency }

with scenarios

test "a client reads its own estimate, and nobody else's" {
  with_agency(agency => {
    sent = agency.send_estimate(agency.bank)
    id = created(sent)
    seen = agency.bank.client.get("/estimates/{id}")
    expect seen.body == sent.body and seen.text_at("status") == "pending"
    expect seen.json_at("lines.1")
      == `{"category":"catering","pricing":"reimbursable","amount":20000.00,"description":""}`
    expect agency.bank.client.get("/jobs/2/estimates").int_at("items.0.id") == id

    expect agency.dairy.client.get("/estimates/{id}").status() == 404
    expect agency.dairy.client.get("/jobs/2/estimates").status() == 404
    expect agency.dairy.client.get("/jobs/1/estimates").int_at("items.size") == 0
  })
}

test "a job has one estimate at a time" {
  with_agency(agency => {
    _ = created(agency.send_estimate(agency.dairy))
    expect refusal(agency.send_estimate(agency.dairy)) == "409 has_estimate"
  })
}

test "an estimate's lines have exact amounts, and a category each" {
  with_agency(agency => {
    for lines in [
      "",
      `{"category":"crew","pricing":"fixed","amount":-1}`,
      `{"category":"crew","pricing":"fixed","amount":0.001}`,
      `{"category":"crew","pricing":"fixed","amount":1000000000.01}`,
      `{"category":" ","pricing":"fixed","amount":1}`,
      `{"category":"crew","amount":1}`,
      `{"category":"crew","pricing":"fixed","amount":1},{"category":"Crew ","pricing":"fixed","amount":2}`,
    ] {
      expect agency.send_estimate(agency.dairy, "\{\"lines\":[{lines}]}").status() == 400
    }
  })
}

test "an estimate can't have two lines that spell one category differently" {
  with_agency(agency => {
    lines = estimate_of([("إضاءة", "reimbursable", 1000), ("اضاءة", "reimbursable", 500)])
    expect agency.send_estimate(agency.dairy, lines).status() == 400
  })
}

test "only the job's client approves its estimate, and that's final" {
  with_agency(agency => {
    path = "/estimates/{created(agency.send_estimate(agency.dairy))}"
    expect finance().post("{path}/approve", "").status() == 403
    expect agency.bank.client.post("{path}/approve", "").status() == 404
    expect agency.dairy.client.post("{path}/withdraw", "").status() == 403

    approved = agency.dairy.client.post("{path}/approve", "")
    expect approved.text_at("status") == "approved" and approved.int_at("decided_by") == 3
    expect refusal(agency.dairy.client.post("{path}/decline", "")) == "409 not_pending"
    expect refusal(agency.producer.post("{path}/withdraw", "")) == "409 not_pending"
    expect refusal(agency.send_estimate(agency.dairy)) == "409 has_estimate"
  })
}

test "an estimate that's declined or withdrawn makes way for another" {
  with_agency(agency => {
    client = agency.dairy.client
    first = created(agency.send_estimate(agency.dairy))
    expect client.post("/estimates/{first}/decline", "").text_at("status") == "declined"
    second = created(agency.send_estimate(agency.dairy))
    expect agency.producer.post("/estimates/{second}/withdraw", "").text_at("status") == "withdrawn"
    expect refusal(client.post("/estimates/{second}/approve", "")) == "409 not_pending"
    agency.agree_estimate(agency.dairy)
  })
}

test "when an approval races a withdrawal, just one of them counts" {
  with_agency(agency => {
    path = "/estimates/{created(agency.send_estimate(agency.dairy))}"
    (approval, withdrawal) = simulate(
      only: [],
      () => tasks.all(
        () => agency.dairy.client.post("{path}/approve", "").status(),
        () => agency.producer.post("{path}/withdraw", "").status(),
      ),
    )
    status = agency.producer.get(path).text_at("status")
    expect (approval, withdrawal, status) is (200, 409, "approved") | (409, 200, "withdrawn")
  })
}
