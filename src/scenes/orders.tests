import tasks
import server/scenarios
import ./steps { Sender, cost_of, created, field_names, portions, refusal, with_agency }

with scenarios

test "an invoice takes its order's place, and is divided by the order's weights" {
  with_agency(agency => {
    shoot = created(agency.add_shoot([(1, 1), (2, 1), (3, 1)]))
    order = created(agency.add_order(shoot, cost_of("12", "camera", 900, [(1, 2), (3, 1)])))
    expect agency.producer.get("/costs/{order}").text_at("status") == "committed"

    // The supplier's number may happen to be the order's.
    invoice = agency.add_invoice(order, "12", 1200)
    expect portions(invoice) == "1: 800.00, 3: 400.00"
    expect invoice.text_at("status") == "actual" and invoice.int_at("order_id") == order
    expect invoice.text_at("portions.1.category") == "camera"
    expect agency.producer.get("/costs/{order}").text_at("status") == "invoiced"
    expect refusal(agency.add_invoice(created(invoice), "13", 5)) == "409 not_open_order"
  })
}

test "an invoice that was entered as a crew bill is refused, and its order stays open" {
  with_agency(agency => {
    shoot = created(agency.add_shoot([(1, 1)]))
    order = created(agency.add_order(shoot, cost_of("PO-1", "camera", 900)))
    _ = created(agency.add_bill(shoot, cost_of("77", "camera", 900)))
    expect refusal(agency.add_invoice(order, "77", 900)) == "409 duplicate"
    expect agency.producer.get("/costs/{order}").text_at("status") == "committed"
  })
}

test "of two invoices that arrive at once for an order, only one is taken" {
  with_agency(agency => {
    shoot = created(agency.add_shoot([(1, 1)]))
    order = created(agency.add_order(shoot, cost_of("PO-1", "camera", 900)))
    statuses = simulate(only: [], () => {
      tasks.map_index(2, i => agency.add_invoice(order, "{i}", 900).status())
    })

    expect statuses.sorted() == [201, 409]
  })
}

test "an order shows the same fields everywhere, and its invoice doesn't take its description" {
  with_agency(agency => {
    _ = agency.share_cameras()
    order = agency.add_order(
      1,
      `{"payee":"Hassan","reference":"1","category":"camera","amount":900,"description":"Two cameras"}`,
    )
    expect field_names(order.body)
      == "id shoot_id kind payee reference amount description status remaining entered_by "
        + "entered_at portions"
    expect order.text_at("description") == "Two cameras"
    expect order.json_at("portions")
      == `[{"job_id":1,"weight":2,"category":"camera","amount":600.00},`
        + `{"job_id":2,"weight":1,"category":"camera","amount":300.00}]`

    without_portions = order.body.cut_text(`,"portions":`).0 + "}"
    expect agency.producer.get("/costs").json_at("items") == "[{without_portions}]"
    expect agency.producer.get("/jobs/1/paperwork").json_at("uninvoiced_orders")
      == "[{without_portions}]"
    expect agency.add_invoice(created(order), "2", 300, is_final: false).text_at("description")
      == ""
  })
}
