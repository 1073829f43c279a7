// Orders that are invoiced in parts.
import tasks
import server/scenarios
import ./steps {
  Sender, close, cost_of, created, one_line, order_state, portions, refusal, totals_of, with_agency,
}

with scenarios

test "a deposit leaves the rest of its order committed, until a final invoice stands" {
  with_agency(agency => {
    jobs = agency.share_shoot(one_line("set", 100_000), one_line("set", 100_000))
    order = created(agency.add_order(1, cost_of("PO-1", "set", 90_000)))
    deposit = created(agency.add_invoice(order, "1", 30_000, is_final: false))
    expect order_state(order) == "committed 60000.00"
    expect portions(agency.producer.get("/costs/{order}")) == "1: 60000.00, 2: 30000.00"
    expect totals_of(jobs, "actual") == "20000.00 10000.00"
    expect totals_of(jobs, "committed") == "40000.00 20000.00"
    expect refusal(close(agency.dairy)) == "409 uninvoiced_order"
    expect refusal(agency.void(order)) == "409 invoiced"

    final = created(agency.add_invoice(order, "2", 63_000))
    expect totals_of(jobs, "billable") == "62000.00 31000.00"
    expect totals_of(jobs, "committed") == "0.00 0.00"
    expect refusal(agency.add_invoice(order, "3", 5)) == "409 not_open_order"

    expect agency.void(deposit).status() == 200
    expect order_state(order) == "invoiced 0.00"
    expect totals_of(jobs, "billable") == "42000.00 21000.00"
    _ = created(agency.add_invoice(order, "1", 30_000, is_final: false))
    expect totals_of(jobs, "billable") == "62000.00 31000.00"

    expect agency.void(final).status() == 200
    expect order_state(order) == "committed 60000.00"
    expect totals_of(jobs, "committed") == "40000.00 20000.00"
  })
}

test "what remains is divided as a bill would be, and an order with nothing left is still open" {
  with_agency(agency => {
    jobs = [agency.dairy, agency.bank, agency.phone]
    shoot = created(agency.add_shoot([(1, 1), (2, 1), (3, 1)]))
    order = created(agency.add_order(shoot, cost_of("PO-1", "set", 100)))
    _ = created(agency.add_invoice(order, "1", 50, is_final: false))
    expect totals_of(jobs, "actual") == "16.67 16.67 16.66"
    expect totals_of(jobs, "committed") == "16.67 16.67 16.66"
    _ = created(agency.add_invoice(order, "2", 50, is_final: false))
    expect totals_of(jobs, "actual") == "33.34 33.34 33.32"
    expect totals_of(jobs, "committed") == "0.00 0.00 0.00"

    _ = created(agency.add_invoice(order, "3", 10, is_final: false))
    for job in jobs {
      paperwork = agency.producer.get("/jobs/{job.id}/paperwork")
      expect paperwork.int_at("uninvoiced_orders.0.id") == order
      expect paperwork.json_at("uninvoiced_orders.0.remaining") == "0.00"
      expect refusal(close(job)) == "409 uninvoiced_order"
    }
  })
}

test "an order always shows what remains, an invoice whether it's final, and other costs neither" {
  with_agency(agency => {
    shoot = created(agency.add_shoot([(1, 1)]))
    expect agency.add_order(shoot, cost_of("PO-1", "set", 100)).json_at("remaining") == "100.00"
    expect agency.add_invoice(1, "1", 40, is_final: false).json_at("final") == "false"
    expect agency.add_invoice(1, "2", 40).json_at("final") == "true"
    expect agency.void(3).json_at("final") == "true"
    expect not agency.add_bill(shoot, cost_of("3", "set", 5)).contains("final")

    listed = agency.producer.get("/costs")
    expect listed.json_at("items.0.remaining") == "60.00" and listed.body.count("remaining") == 1
    expect listed.json_at("items.1.final") == "false" and listed.body.count("final") == 2

    expect agency.void(2).status() == 200
    expect agency.void(1).json_at("remaining") == "0.00"
    for cost in [1, 2, 4] {
      expect refusal(agency.add_invoice(cost, "4", 5, is_final: false)) == "409 not_open_order"
    }
  })
}

test "a part is a bill like any other, and a closed job takes none" {
  with_agency(agency => {
    order = created(agency.add_order(created(agency.add_shoot([(1, 1)])), cost_of("1", "set", 100)))
    deposit = created(agency.add_invoice(order, "1", 40, is_final: false))
    expect refusal(agency.add_invoice(order, "1", 40, is_final: false)) == "409 duplicate"
    expect refusal(agency.add_invoice(order, "1", 60)) == "409 duplicate"
    _ = created(agency.add_invoice(order, "2", 60))

    expect close(agency.dairy).status() == 200
    for reply in [agency.add_invoice(order, "3", 5, is_final: false), agency.void(deposit)] {
      expect reply.status() == 409 and reply.contains("closed job")
    }
  })
}

test "parts that arrive at once each come off what remains" {
  with_agency(agency => {
    order = created(agency.add_order(created(agency.add_shoot([(1, 1)])), cost_of("1", "set", 100)))
    statuses = simulate(only: [], () => {
      tasks.map_index(2, i => agency.add_invoice(order, "{i}", 30, is_final: false).status())
    })

    expect statuses == [201, 201] and totals_of([agency.dairy], "committed") == "40.00"
  })
}

test "when a part races the voiding of its order, just one of them happens" {
  with_agency(agency => {
    order = created(agency.add_order(created(agency.add_shoot([(1, 1)])), cost_of("1", "set", 100)))
    statuses = simulate(only: [], () => {
      tasks.all(
        () => agency.void(order).status(),
        () => agency.add_invoice(order, "1", 30, is_final: false).status(),
      )
    })

    expect statuses is (200, 409) | (409, 201)
  })
}
