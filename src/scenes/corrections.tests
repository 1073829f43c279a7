import random
import server/scenarios
import ../money { Egp }
import ./steps { Sender, by_line, cost_of, created, one_line, portions, refusal, with_agency }

with scenarios

test "a void bill stays on record, and can be entered again" {
  with_agency(agency => {
    shoot = created(agency.add_shoot([(1, 1)]))
    wrong = created(agency.add_bill(shoot, cost_of("7", "crew", 9000)))
    voided = agency.void(wrong)
    expect voided.text_at("status") == "void" and voided.int_at("voided_by") == 2
    expect refusal(agency.void(wrong)) == "409 void"
    expect refusal(agency.rematch(wrong, agency.dairy, "cast")) == "409 void"
    expect portions(agency.add_bill(shoot, cost_of("7", "crew", 900))) == "1: 900.00"
  })
}

test "voiding an invoice opens its order again" {
  with_agency(agency => {
    shoot = created(agency.add_shoot([(1, 1)]))
    order = created(agency.add_order(shoot, cost_of("PO-1", "camera", 900)))
    invoice = created(agency.add_invoice(order, "1", 9000))
    expect refusal(agency.void(order)) == "409 invoiced"
    expect agency.void(invoice).status() == 200
    expect agency.void(created(agency.add_invoice(order, "1", 900))).status() == 200
    expect agency.void(order).status() == 200
    expect refusal(agency.add_invoice(order, "1", 900)) == "409 not_open_order"
  })
}

test "one job's portion is matched to another line, and an invoice follows its order" {
  with_agency(agency => {
    shoot = created(agency.add_shoot([(1, 1), (2, 1)]))
    order = created(agency.add_order(shoot, cost_of("PO-1", "camera", 900)))
    expect agency.rematch(order, agency.bank, "Equipment").status() == 200
    expect agency.rematch(order, agency.phone, "equipment").status() == 404

    invoice = agency.add_invoice(order, "1", 800)
    expect invoice.text_at("portions.0.category") == "camera"
    expect invoice.text_at("portions.1.category") == "equipment"
  })
}

test "a corrected invoice keeps its matches" {
  with_agency(agency => {
    (dairy, bank) = (agency.dairy, agency.bank)
    agency.agree_estimate(dairy, one_line("set", 5000))
    agency.agree_estimate(bank, one_line("decor", 5000))
    shoot = created(agency.add_shoot([(1, 2), (2, 1)]))
    order = created(agency.add_order(shoot, cost_of("PO-1", "set", 3000)))
    invoice = created(agency.add_invoice(order, "1", 3300))
    expect agency.rematch(invoice, bank, "decor").status() == 200
    expect agency.void(invoice).status() == 200
    expect by_line(agency.producer.get("/jobs/2/actuals"), "committed") == ["decor 1000.00"]

    _ = created(agency.add_invoice(order, "1", 3600))
    for (job, line) in [(dairy, "set 2400.00"), (bank, "decor 1200.00")] {
      expect by_line(job.client.get("/jobs/{job.id}/bill"), "billable") == [line]
      expect agency.producer.get("/jobs/{job.id}/actuals").json_at("totals.absorbed") == "0.00"
    }
  })
}

test "voiding an invoice and entering it again changes no job's figures" (seed: Int) {
  with_agency(agency => {
    jobs = [agency.dairy, agency.bank, agency.phone]
    for job in jobs { agency.agree_estimate(job) }
    var rng = random.new(seed)
    shoot = created(agency.add_shoot(jobs.map(job => (job.id, 1 + rng.below(5)))))
    order = created(agency.add_order(shoot, cost_of("PO-1", "set", 900)))
    expect agency.rematch(order, jobs[rng.below(3)], "catering").status() == 200

    amount = Egp.units(1 + rng.below(9_000_000))
    var invoice = created(agency.add_invoice(order, "1", amount))
    for _ in 0..4 {
      for _ in 0..rng.below(4) {
        category = ["set", "crew", "catering", "drone"][rng.below(4)]
        expect agency.rematch(invoice, jobs[rng.below(3)], category).status() == 200
      }

      before = jobs.map(job => agency.producer.get("/jobs/{job.id}/actuals").body)
      expect agency.void(invoice).status() == 200
      expect agency.producer.get("/costs/{order}").json_at("amount") == "900.00"
      invoice = created(agency.add_invoice(order, "1", amount))
      expect jobs.map(job => agency.producer.get("/jobs/{job.id}/actuals").body) == before
    }
  })
}

test "any of an order's invoices, part or final, can be entered again with no change" (seed: Int) {
  with_agency(agency => {
    jobs = [agency.dairy, agency.bank, agency.phone]
    for job in jobs { agency.agree_estimate(job) }
    var rng = random.new(seed)
    shoot = created(agency.add_shoot(jobs.map(job => (job.id, 1 + rng.below(5)))))
    order = created(agency.add_order(shoot, cost_of("PO-1", "set", 900)))

    // There are three invoices, of which one may be final. They may come to more than the order.
    (amounts, final) = (List.filled_by(3, _ => Egp.units(1 + rng.below(50_000))), rng.below(5))
    var invoices = List.filled_by(3, at => {
      created(agency.add_invoice(order, "{at}", amounts[at], at == final))
    })

    for _ in 0..5 {
      category = ["set", "crew", "catering", "drone"][rng.below(4)]
      expect agency.rematch(invoices[rng.below(3)], jobs[rng.below(3)], category).status() == 200

      (at, before) =
        (rng.below(3), jobs.map(job => agency.producer.get("/jobs/{job.id}/actuals").body))
      expect agency.void(invoices[at]).status() == 200
      invoices[at] = created(agency.add_invoice(order, "{at}", amounts[at], at == final))
      expect jobs.map(job => agency.producer.get("/jobs/{job.id}/actuals").body) == before
    }
  })
}
