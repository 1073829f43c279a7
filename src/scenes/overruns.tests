import server/scenarios
import ./steps { Sender, created, finance, refusal, with_agency }

with scenarios

test "an overrun needs an approved estimate, and an amount" {
  with_agency(agency => {
    id = created(agency.send_estimate(agency.dairy))
    expect refusal(agency.ask_overrun(agency.dairy, "catering", 500)) == "409 no_estimate"
    expect agency.dairy.client.post("/estimates/{id}/approve", "").status() == 200
    expect agency.ask_overrun(agency.dairy, "catering", 0).status() == 400
    expect agency.ask_overrun(agency.dairy, "catering", 500).text_at("status") == "pending"
  })
}

test "only the job's client answers an overrun, and only once" {
  with_agency(agency => {
    agency.agree_estimate(agency.dairy)
    client = agency.dairy.client
    for _ in 0..3 {
      _ = created(agency.ask_overrun(agency.dairy, "catering", 500))
    }

    expect finance().post("/overruns/1/approve", "").status() == 403
    expect agency.bank.client.post("/overruns/1/approve", "").status() == 404
    expect agency.bank.client.get("/jobs/1/overruns").status() == 404
    expect client.post("/overruns/1/approve", "").text_at("status") == "approved"
    expect client.post("/overruns/2/decline", "").text_at("status") == "declined"
    expect agency.producer.post("/overruns/3/withdraw", "").text_at("status") == "withdrawn"
    for id in 1..=3 {
      expect refusal(client.post("/overruns/{id}/approve", "")) == "409 not_pending"
    }

    expect client.get("/jobs/1/overruns").int_at("items.size") == 3
  })
}
