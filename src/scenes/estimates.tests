import server/scenarios
import ./steps { created, refusal, with_agency }

with scenarios

test "a client reads its own estimate, and nobody else's" {
  with_agency(agency => {
    sent = agency.send_estimate(agency.bank)
    id = created(sent)
    seen = agency.bank.client.get("/estimates/{id}")
    expect seen.body == sent.body and seen.text_at("status") == "pending"
    expect seen.json_at("lines.1")
      == `{"category":"catering","pricing":"reimbursable","amount":20000.00,"description":""}`
    expect agency.bank.client.get("/jobs/2/estimates").int_at("items.0.id") == id

    expect agency.dairy.client.get("/estimates/{id}").status() == 404
    expect agency.dairy.client.get("/jobs/2/estimates").status() == 404
    expect agency.dairy.client.get("/jobs/1/estimates").int_at("items.size") == 0
  })
}

test "a job has one estimate at a time" {
  with_agency(agency => {
    _ = created(agency.send_estimate(agency.dairy))
    expect refusal(agency.send_estimate(agency.dairy)) == "409 has_estimate"
  })
}

test "an estimate's lines have exact amounts, and a category each" {
  with_agency(agency => {
    for lines in [
      "",
      `{"category":"crew","pricing":"fixed","amount":-1}`,
      `{"category":"crew","pricing":"fixed","amount":0.001}`,
      `{"category":"crew","pricing":"fixed","amount":1000000000.01}`,
      `{"category":" ","pricing":"fixed","amount":1}`,
      `{"category":"crew","amount":1}`,
      `{"category":"crew","pricing":"fixed","amount":1},{"category":"Crew ","pricing":"fixed","amount":2}`,
    ] {
      expect agency.send_estimate(agency.dairy, "\{\"lines\":[{lines}]}").status() == 400
    }
  })
}
