import server/scenarios
import ./steps { with_agency }

with scenarios

test "the agency sees every job, and a client only its own" {
  with_agency(agency => {
    expect agency.producer.get("/jobs").int_at("items.size") == 3
    expect agency.bank.client.get("/jobs").json_at("items")
      == `[{"id":2,"client_id":2,"name":"bank for Ramadan","status":"open"}]`
    expect agency.bank.client.get("/jobs/2").status() == 200
    expect agency.bank.client.get("/jobs/1").status() == 404
  })
}

test "only the agency adds a job, and only for a client that it has" {
  with_agency(agency => {
    expect agency.dairy.client.post("/jobs", `{"client_id":1,"name":"x"}`).status() == 403
    expect agency.producer.post("/jobs", `{"client_id":9,"name":"x"}`).status() == 404
  })
}
