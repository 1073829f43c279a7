import server/scenarios { Reply, anonymous }
import ./steps {
  Agency, Commercial, Sender, advance_cash, backup_items, category_line, close, cost_of, created,
  estimate_of, finance, one_line, paper_of, with_agency,
}

with scenarios

// The dairy and the bank each repay up to 100,000 of camera, and as much of catering.
fn Agency.repay_at_cost(self) {
  lines = estimate_of([("camera", "reimbursable", 100_000), ("catering", "reimbursable", 100_000)])
  _ = @share_shoot(lines, lines)
}

// What the job's client is sent, which has to be just what a producer and finance are.
fn Agency.backup_page(self, job: Commercial, query: Str = "") -> Reply {
  path = "/jobs/{job.id}/backup{query}"
  page = job.client.get(path)
  expect @producer.get(path).body == page.body and finance().get(path).body == page.body
  page
}

fn Agency.backup(self, job: Commercial) -> List<Text> { backup_items(@backup_page(job)) }

test "each client is shown its own part of a crew bill and a receipt" {
  with_agency(agency => {
    agency.repay_at_cost()
    _ = created(agency.add_bill(1, cost_of("17", "camera", 900)))
    receipt = cost_of("882", "catering", 300, payee: "Abou Tarek")
    _ = created(agency.add_receipt(created(advance_cash(1, 300)), receipt))

    expect agency.backup_page(agency.dairy).body
      == `{"items":[{"cost_id":1,"category":"camera","payee":"Hassan","reference":"17","amount":600.00},`
        + `{"cost_id":2,"category":"catering","payee":"Abou Tarek","reference":"882","amount":200.00}]}`
    expect agency.backup(agency.bank)
      == ["camera, Hassan, 17, 300.00", "catering, Abou Tarek, 882, 100.00"]
  })
}

test "an order isn't listed, and its invoices are until they're void" {
  with_agency(agency => {
    agency.repay_at_cost()
    order = created(agency.add_order(1, cost_of("PO", "camera", 9000, payee: "Cairo Rental")))
    expect agency.backup(agency.dairy).is_empty()

    part = created(agency.add_invoice(order, "D1", 3000, is_final: false))
    _ = created(agency.add_invoice(order, "F1", 6300))
    expect agency.backup(agency.dairy)
      == ["camera, Cairo Rental, D1, 2000.00", "camera, Cairo Rental, F1, 4200.00"]
    expect agency.void(part).status() == 200
    expect agency.backup(agency.dairy) == ["camera, Cairo Rental, F1, 4200.00"]
  })
}

test "each line of a paper is an item, until the paper is void" {
  with_agency(agency => {
    agency.repay_at_cost()
    lines = [
      category_line("camera", 900),
      category_line("catering", 600),
      category_line("camera", 100, [(agency.bank.id, 1)]),
    ]
    id = created(agency.add_paper(1, paper_of("77", 1600, lines)))
    expect agency.backup(agency.dairy)
      == ["camera, Hassan, 77, 600.00", "catering, Hassan, 77, 400.00"]
    expect agency.backup(agency.bank) == [
      "camera, Hassan, 77, 300.00",
      "catering, Hassan, 77, 200.00",
      "camera, Hassan, 77, 100.00",
    ]

    expect agency.void_paper(id).status() == 200
    expect agency.backup(agency.dairy).is_empty() and agency.backup(agency.bank).is_empty()
  })
}

test "an item is spelled as on the bill, follows a match, and stays once its job is closed" {
  with_agency(agency => {
    agency.repay_at_cost()
    cost = created(agency.add_bill(1, cost_of("17", "CAM ERA", 900)))
    expect agency.backup(agency.dairy) == ["camera, Hassan, 17, 600.00"]
    expect agency.backup(agency.bank) == ["camera, Hassan, 17, 300.00"]

    expect agency.rematch(cost, agency.dairy, "catering").status() == 200
    expect agency.backup(agency.dairy) == ["catering, Hassan, 17, 600.00"]
    expect agency.backup(agency.bank) == ["camera, Hassan, 17, 300.00"]

    before = agency.backup_page(agency.dairy)
    expect close(agency.dairy).status() == 200
    expect agency.backup_page(agency.dairy).body == before.body
  })
}

test "a cost that comes to nothing for a client isn't listed" {
  with_agency(agency => {
    agency.repay_at_cost()
    _ = created(agency.add_bill(1, cost_of("17", "camera", 0.01)))
    expect agency.backup(agency.dairy) == ["camera, Hassan, 17, 0.01"]
    expect agency.backup(agency.bank).is_empty()
  })
}

test "a category that only an approved overrun names is listed" {
  with_agency(agency => {
    agency.repay_at_cost()
    overrun = created(agency.ask_overrun(agency.dairy, "transport", 5000))
    expect agency.dairy.client.post("/overruns/{overrun}/approve", "").status() == 200
    _ = created(agency.add_bill(1, cost_of("17", "transport", 900, [(agency.dairy.id, 1)])))
    expect agency.backup(agency.dairy) == ["transport, Hassan, 17, 900.00"]
  })
}

test "a backup comes in pages" {
  with_agency(agency => {
    agency.repay_at_cost()
    for number in 0..150 {
      _ = created(agency.add_bill(1, cost_of("{number}", "camera", 3)))
    }

    all = List.filled_by(150, number => "camera, Hassan, {number}, 2.00")
    first = agency.backup_page(agency.dairy)
    second = agency.backup_page(agency.dairy, "?after={first.text_at("next")}")
    expect backup_items(first) == all[..100] and backup_items(second) == all[100..]
    expect not second.contains("next")
  })
}

test "a backup is refused as its job's bill is" {
  with_agency(agency => {
    agency.repay_at_cost()
    bank = agency.bank.client
    expect bank.get("/jobs/1/backup").body == bank.get("/jobs/9/backup").body
    for (caller, job, status) in [(bank, 1, 404), (bank, 9, 404), (anonymous(), 1, 401)] {
      refused = caller.get("/jobs/{job}/backup")
      expect refused.status() == status and refused.body == caller.get("/jobs/{job}/bill").body
    }
  })
}

// ## What the client isn't charged for

test "a line's limit goes to its costs in order, and the rest is left out" {
  with_agency(agency => {
    _ = agency.share_shoot(one_line("camera", 1000), one_line("camera", 600))
    for number, category in ["camera", "cam era", "camera"] {
      _ = created(agency.add_bill(1, cost_of("{number + 1}", category, 900)))
    }

    (dairy, bank) = (agency.dairy, agency.bank)
    expect agency.backup(dairy) == ["camera, Hassan, 1, 600.00", "camera, Hassan, 2, 400.00"]
    expect agency.backup(bank) == ["camera, Hassan, 1, 300.00", "camera, Hassan, 2, 300.00"]

    // A later page counts the costs before it, and doesn't hint at those that the agency absorbs.
    next = agency.backup_page(dairy, "?limit=1").text_at("next")
    last = agency.backup_page(dairy, "?limit=1&after={next}")
    expect backup_items(last) == ["camera, Hassan, 2, 400.00"] and not last.contains("next")

    overrun = created(agency.ask_overrun(dairy, "camera", 200.01))
    expect agency.backup(dairy)[1..] == ["camera, Hassan, 2, 400.00"]
    expect dairy.client.post("/overruns/{overrun}/approve", "").status() == 200
    expect agency.backup(dairy)[1..] == ["camera, Hassan, 2, 600.00", "camera, Hassan, 3, 0.01"]

    expect agency.void(1).status() == 200
    expect agency.backup(dairy) == ["camera, Hassan, 2, 600.00", "camera, Hassan, 3, 600.00"]
  })
}

test "nothing is listed on a fixed line, even with an overrun, or before it's approved" {
  with_agency(agency => {
    (dairy, shoot) = (agency.dairy, created(agency.add_shoot([(1, 1)])))
    estimate = created(agency.send_estimate(dairy))
    for category in ["crew", "catering", "drone"] {
      _ = created(agency.add_bill(shoot, cost_of(category, category, 60_000)))
    }

    expect agency.backup(dairy).is_empty()
    expect dairy.client.post("/estimates/{estimate}/approve", "").status() == 200
    _ = created(agency.ask_overrun(dairy, "drone", 500))
    overrun = created(agency.ask_overrun(dairy, "crew", 20_000))
    expect dairy.client.post("/overruns/{overrun}/approve", "").status() == 200
    expect agency.backup(dairy) == ["catering, Hassan, catering, 20000.00"]
  })
}

test "a category that looks like part of a database's list is listed as it is" {
  category = each("null", `{"a",b}`, `it's \ 100%`)
  with_agency(agency => {
    _ = agency.share_shoot(one_line(category, 1000), one_line("camera", 1000))
    _ = created(agency.add_bill(1, cost_of("17", category, 900)))
    expect agency.backup(agency.dairy) == ["{category}, Hassan, 17, 600.00"]
  })
}
