import server/scenarios
import ./steps {
  Agency, Commercial, Sender, advance_cash, by_line, cost_of, created, estimate_of, one_line,
  with_agency,
}

with scenarios

fn totals(agency: Agency, job: Commercial) -> Text {
  actuals = agency.producer.get("/jobs/{job.id}/actuals")
  names = ["committed", "actual", "billable", "absorbed", "saved"]
  names.map(name => "{name} {actuals.json_at("totals.{name}")}").join(", ")
}

test "a shared shoot is settled against each client's own estimate" {
  with_agency(agency => {
    (dairy, bank) = (agency.dairy, agency.bank)
    agency.agree_estimate(dairy)
    agency.agree_estimate(bank)
    shoot = created(agency.add_shoot([(1, 3), (2, 1)]))
    _ = created(agency.add_bill(shoot, cost_of("1", "Crew", 80_000)))
    _ = created(
      agency.add_receipt(created(advance_cash(shoot, 40_000)), cost_of("2", "catering", 32_000))
    )

    expect totals(agency, dairy)
      == "committed 0.00, actual 84000.00, billable 70000.00, absorbed 14000.00, saved 0.00"
    expect totals(agency, bank)
      == "committed 0.00, actual 28000.00, billable 58000.00, absorbed 0.00, saved 30000.00"

    overrun = created(agency.ask_overrun(dairy, "catering", 3000))
    expect dairy.client.get("/jobs/1/bill").json_at("total") == "70000.00"
    expect dairy.client.post("/overruns/{overrun}/approve", "").status() == 200
    expect dairy.client.get("/jobs/1/bill").json_at("total") == "73000.00"
    expect bank.client.get("/jobs/2/bill").json_at("total") == "58000.00"

    expect agency.producer.get("/jobs/1/actuals").json_at("totals")
      == `{"estimate":70000.00,"overruns":3000.00,"committed":0.00,"actual":84000.00,`
        + `"billable":73000.00,"billable_overrun":3000.00,"absorbed":11000.00,"saved":0.00}`
  })
}

test "nothing is billed until the client approves the estimate" {
  with_agency(agency => {
    estimate = created(agency.send_estimate(agency.dairy))
    _ = created(agency.add_bill(created(agency.add_shoot([(1, 1)])), cost_of("1", "catering", 900)))
    expect totals(agency, agency.dairy)
      == "committed 0.00, actual 900.00, billable 0.00, absorbed 900.00, saved 0.00"
    expect agency.dairy.client.post("/estimates/{estimate}/approve", "").status() == 200
    expect agency.dairy.client.get("/jobs/1/bill").json_at("total") == "50900.00"
  })
}

test "an order is committed, and only its invoice is billed, once it's matched" {
  with_agency(agency => {
    agency.agree_estimate(agency.dairy)
    order =
      created(agency.add_order(created(agency.add_shoot([(1, 1)])), cost_of("1", "iftar", 900)))
    expect totals(agency, agency.dairy)
      == "committed 900.00, actual 0.00, billable 50000.00, absorbed 0.00, saved 50000.00"
    invoice = created(agency.add_invoice(order, "1", 950))
    expect totals(agency, agency.dairy)
      == "committed 0.00, actual 950.00, billable 50000.00, absorbed 950.00, saved 50000.00"
    expect agency.rematch(invoice, agency.dairy, "catering").status() == 200
    expect totals(agency, agency.dairy)
      == "committed 0.00, actual 950.00, billable 50950.00, absorbed 0.00, saved 50000.00"
  })
}

test "a cost is matched to a line whose category was pasted from a chat or a PDF" {
  pasted = each("شحن\u{200f}", "\u{feb7}\u{fea4}\u{fee6}")
  with_agency(agency => {
    agency.agree_estimate(agency.dairy, one_line(pasted, 5000))
    _ = created(agency.add_bill(created(agency.add_shoot([(1, 1)])), cost_of("1", "شحن", 900)))
    expect totals(agency, agency.dairy)
      == "committed 0.00, actual 900.00, billable 900.00, absorbed 0.00, saved 0.00"
  })
}

test "a cost finds its line in an everyday spelling, and the line keeps the estimate's" {
  with_agency(agency => {
    lines = estimate_of([("إضاءة", "reimbursable", 1000), ("art dept", "reimbursable", 500)])
    agency.agree_estimate(agency.dairy, lines)
    shoot = created(agency.add_shoot([(1, 1)]))
    _ = created(agency.add_bill(shoot, cost_of("1", "اضاءه", 900)))
    _ = created(agency.add_bill(shoot, cost_of("2", "art  dept", 200)))
    _ = created(agency.add_bill(shoot, cost_of("3", "ArtDept", 100)))

    actuals = agency.producer.get("/jobs/1/actuals")
    for report in [agency.dairy.client.get("/jobs/1/bill"), actuals] {
      expect by_line(report, "billable") == ["إضاءة 900.00", "art dept 300.00"]
    }

    expect actuals.json_at("totals.absorbed") == "0.00"
  })
}

test "a line that the estimate lacks is spelled as its first approved overrun or its first cost" {
  with_agency(agency => {
    (dairy, shoot) = (agency.dairy, created(agency.add_shoot([(1, 1)])))
    agency.agree_estimate(dairy, one_line("crew", 100))
    for number, category in ["ab c", "z", "abc", "a bc", "abc", "اضاءه"] {
      _ = created(agency.add_bill(shoot, cost_of("{number}", category, 10)))
    }

    for category in ["إضاءه", "إضاءة", "اضاءة", "y"] {
      _ = created(agency.ask_overrun(dairy, category, 10))
    }

    expect agency.void(1).status() == 200
    for path in ["1/decline", "3/approve", "2/approve", "4/approve"] {
      expect dairy.client.post("/overruns/{path}", "").status() == 200
    }

    expect by_line(dairy.client.get("/jobs/1/bill"), "overruns")
      == ["crew 0.00", "y 10.00", "إضاءة 20.00"]
    expect by_line(agency.producer.get("/jobs/1/actuals"), "actual")
      == ["crew 0.00", "y 0.00", "إضاءة 10.00", "abc 30.00", "z 10.00"]
  })
}

test "a client's bill doesn't show what a fixed line cost, or what the agency absorbs" {
  with_agency(agency => {
    agency.agree_estimate(agency.dairy)
    client = agency.dairy.client
    before = client.get("/jobs/1/bill")
    expect before.json_at("lines.0")
      == `{"category":"crew","treatment":"fixed","estimate":50000.00,"overruns":0.00,"billable":50000.00}`

    shoot = created(agency.add_shoot([(1, 1)]))
    _ = created(agency.add_bill(shoot, cost_of("1", "crew", 31_000)))
    _ = created(agency.add_bill(shoot, cost_of("2", "broken lens", 7000)))
    expect client.get("/jobs/1/bill").body == before.body
    expect client.get("/jobs/1/actuals").status() == 403
    expect agency.bank.client.get("/jobs/1/bill").status() == 404
  })
}
