import server/scenarios
import ./steps { Sender, created, with_agency }

with scenarios

test "a shoot keeps its jobs' weights, and no client sees it" {
  with_agency(agency => {
    id = created(agency.add_shoot([(2, 1), (1, 3)]))
    expect agency.producer.get("/shoots/{id}").json_at("shares")
      == `[{"job_id":1,"weight":3},{"job_id":2,"weight":1}]`
    expect agency.producer.get("/shoots").text_at("items.0.name") == "Studio Misr"
    expect agency.dairy.client.get("/shoots/{id}").status() == 403
  })
}

test "a shoot names real jobs, once each, with weights above 0" {
  with_agency(agency => {
    expect agency.add_shoot([]).status() == 400
    expect agency.add_shoot([(1, 1), (1, 2)]).status() == 400
    expect agency.add_shoot([(1, 0)]).status() == 400
    expect agency.add_shoot([(1, 1), (9, 1)]).status() == 404
  })
}
