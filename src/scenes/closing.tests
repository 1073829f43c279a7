import tasks
import server/scenarios
import ./steps {
  Sender, advance_cash, close, cost_of, created, record_cash, refusal, reopen, with_agency,
}

with scenarios

test "an advance holds up each job on its shoot, to the last piastre, and no other job" {
  with_agency(agency => {
    advance = created(advance_cash(created(agency.add_shoot([(1, 1), (2, 1)])), 500))
    _ = created(agency.add_receipt(advance, cost_of("1", "catering", 499.99, [(1, 1)])))
    paperwork = agency.producer.get("/jobs/2/paperwork")
    expect paperwork.json_at("unaccounted_advances.0.balance") == "0.01"
    expect paperwork.json_at("is_complete") == "false"
    expect refusal(close(agency.dairy)) == "409 unaccounted_advance"
    expect refusal(close(agency.bank)) == "409 unaccounted_advance"
    expect close(agency.phone).status() == 200

    _ = created(record_cash(advance, "returns", 0.01))
    expect agency.producer.get("/jobs/2/paperwork").body
      == `{"is_complete":true,"unaccounted_advances":[],"uninvoiced_orders":[],`
        + `"pending_estimate_id":null,"pending_overruns":[]}`
    expect agency.producer.post("/jobs/2/close", "").status() == 403
    expect close(agency.bank).text_at("status") == "closed"
    expect close(agency.bank).status() == 200
    expect agency.bank.client.get("/jobs/2").text_at("status") == "closed"
  })
}

test "one advance's overspend doesn't account for another's shortfall" {
  with_agency(agency => {
    shoot = created(agency.add_shoot([(1, 1)]))
    (over, short) = (created(advance_cash(shoot, 100)), created(advance_cash(shoot, 100)))
    _ = created(agency.add_receipt(over, cost_of("1", "catering", 200)))
    expect refusal(close(agency.dairy)) == "409 unaccounted_advance"
    _ = created(record_cash(short, "returns", 100))
    expect refusal(close(agency.dairy)) == "409 unaccounted_advance"
    _ = created(record_cash(over, "top-ups", 100))
    expect close(agency.dairy).status() == 200
  })
}

test "a job with advances on two shoots waits for both, whichever is settled first" {
  (first, second) = each((1, 2), (2, 1))
  with_agency(agency => {
    // The bank is on both shoots. Advance 1 is for shoot 2, and advance 2 for shoot 1.
    for shares in [[(1, 1), (2, 1)], [(2, 1), (3, 1)]] { _ = created(agency.add_shoot(shares)) }
    for shoot in [2, 1] { _ = created(advance_cash(shoot, 100)) }
    only_on = [agency.phone, agency.dairy]  // the other job that each advance holds up
    expect agency.producer.get("/jobs/2/paperwork").int_at("unaccounted_advances.size") == 2

    _ = created(record_cash(first, "returns", 100))
    paperwork = agency.producer.get("/jobs/2/paperwork")
    expect paperwork.int_at("unaccounted_advances.size") == 1
    expect paperwork.int_at("unaccounted_advances.0.id") == second
    expect refusal(close(agency.bank)) == "409 unaccounted_advance"
    expect refusal(close(only_on[second - 1])) == "409 unaccounted_advance"
    expect close(only_on[first - 1]).status() == 200

    _ = created(agency.add_receipt(second, cost_of("1", "catering", 100)))
    expect close(agency.bank).status() == 200
    for shoot in [1, 2] { expect advance_cash(shoot, 5).status() == 409 }
  })
}

test "an overspend on one shoot doesn't account for a shortfall on another" {
  with_agency(agency => {
    for _ in 0..2 {
      _ = created(advance_cash(created(agency.add_shoot([(1, 1)])), 100))
    }

    _ = created(agency.add_receipt(1, cost_of("1", "catering", 200)))
    expect refusal(close(agency.dairy)) == "409 unaccounted_advance"
  })
}

test "a job also waits for its invoices, and for its client's answers" {
  with_agency(agency => {
    dairy = agency.dairy
    estimate = created(agency.send_estimate(dairy))
    expect agency.producer.get("/jobs/1/paperwork").int_at("pending_estimate_id") == estimate
    expect refusal(close(dairy)) == "409 pending_estimate"
    expect dairy.client.post("/estimates/{estimate}/approve", "").status() == 200

    overrun = created(agency.ask_overrun(dairy, "crew", 5))
    order = created(agency.add_order(created(agency.add_shoot([(1, 1)])), cost_of("1", "crew", 9)))
    paperwork = agency.producer.get("/jobs/1/paperwork")
    expect paperwork.int_at("pending_overruns.0.id") == overrun
    expect paperwork.int_at("uninvoiced_orders.0.id") == order
    expect refusal(close(dairy)) == "409 uninvoiced_order"
    _ = created(agency.add_invoice(order, "1", 9))
    expect refusal(close(dairy)) == "409 pending_overrun"
    expect dairy.client.post("/overruns/{overrun}/decline", "").status() == 200
    expect close(dairy).status() == 200
  })
}

test "a job with no estimate closes with its costs absorbed, and then takes no match at all" {
  with_agency(agency => {
    _ = agency.share_cameras()
    phone = agency.phone
    shoot = created(agency.add_shoot([(phone.id, 1)]))
    cost = created(agency.add_bill(shoot, cost_of("1", "camera", 900)))
    expect reopen(phone).status() == 200
    expect agency.producer.get("/jobs/3/paperwork").json_at("is_complete") == "true"
    expect close(phone).text_at("status") == "closed"
    expect agency.producer.get("/jobs/3/actuals").json_at("totals.absorbed") == "900.00"

    bill = phone.client.get("/jobs/3/bill")
    expect bill.json_at("lines") == "[]" and bill.json_at("total") == "0.00"
    expect phone.client.get("/jobs/3/backup").json_at("items") == "[]"
    expect agency.rematch(cost, phone, "camera").status() == 409
    expect agency.producer.get("/jobs/3/moves").json_at("items") == "[]"
  })
}

test "a closed job's advance stays accounted for, even where only another job paid from it" {
  with_agency(agency => {
    shoot = created(agency.add_shoot([(1, 1), (2, 1)]))
    advance = created(advance_cash(shoot, 500))
    receipt = created(agency.add_receipt(advance, cost_of("1", "catering", 500, [(2, 1)])))
    expect close(agency.dairy).status() == 200

    expect agency.void(receipt).status() == 409
    expect agency.add_receipt(advance, cost_of("2", "catering", 5, [(2, 1)])).status() == 409
    expect record_cash(advance, "top-ups", 5).status() == 409
    expect advance_cash(shoot, 5).status() == 409

    expect reopen(agency.dairy).text_at("status") == "open"
    expect agency.void(receipt).status() == 200
  })
}

test "when closing races a new advance, just one of them happens" {
  with_agency(agency => {
    shoot = created(agency.add_shoot([(1, 1), (2, 1)]))
    statuses = simulate(only: [], () => {
      tasks.all(() => close(agency.dairy).status(), () => advance_cash(shoot, 500).status())
    })

    expect statuses is (200, 409) | (409, 201)
  })
}

test "nothing changes a closed job's figures until it's reopened" {
  with_agency(agency => {
    (dairy, bank) = (agency.dairy, agency.bank)
    agency.agree_estimate(dairy)
    shoot = created(agency.add_shoot([(1, 1), (2, 1)]))
    bill = created(agency.add_bill(shoot, cost_of("1", "catering", 900)))
    expect close(dairy).status() == 200 and close(agency.phone).status() == 200
    final = agency.producer.get("/jobs/1/actuals").body

    for reply in [
      agency.add_bill(shoot, cost_of("2", "catering", 10)),
      agency.add_order(shoot, cost_of("2", "catering", 10)),
      agency.void(bill),
      agency.rematch(bill, dairy, "crew"),
      agency.ask_overrun(dairy, "crew", 10),
      agency.send_estimate(agency.phone),
      agency.add_shoot([(1, 1)]),
    ] {
      expect reply.status() == 409 and reply.contains("closed job")
    }

    // The shoot's other job goes on.
    expect agency.rematch(bill, bank, "iftar").status() == 200
    _ = created(agency.add_bill(shoot, cost_of("3", "catering", 10, [(2, 1)])))
    expect agency.producer.get("/jobs/1/actuals").body == final

    expect reopen(dairy).status() == 200
    _ = created(agency.add_bill(shoot, cost_of("2", "catering", 10)))
    expect dairy.client.get("/jobs/1/bill").json_at("total") == "50455.00"
  })
}

test "when closing races a purchase order, just one of them happens" {
  with_agency(agency => {
    shoot = created(agency.add_shoot([(1, 1), (2, 1)]))
    statuses = simulate(
      only: [],
      () => tasks.all(
        () => close(agency.dairy).status(),
        () => agency.add_order(shoot, cost_of("1", "camera", 500)).status(),
      ),
    )
    expect statuses is (200, 409) | (409, 201)
  })
}
