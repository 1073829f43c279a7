import tasks
import server/scenarios { Reply }
import server/test_db
import ../money { Egp }
import ./steps {
  Agency, Commercial, Sender, advance_cash, category_line, close, cost_of, created, estimate_of,
  field_names, items_at, one_line, order_line, order_state, paper_of, portions, refusal, reopen,
  totals_of, with_agency,
}

with scenarios

fn Agency.hire_cameras(self) -> List<Commercial> {
  dairy_estimate = estimate_of([("camera", "reimbursable", 10_000), ("lighting", "fixed", 2000)])
  @share_shoot(dairy_estimate, one_line("camera", 3500))
}

fn rental(total: Egp = 13_000, payee: Str = "Cairo Rental") -> Text {
  lines = [
    category_line("camera", 9000),
    category_line("lighting", 3000),
    category_line("camera", 1000, [(2, 1)]),
  ]
  paper_of("77", total, lines, payee)
}

// One field of each of a paper's costs.
fn by_cost(reply: Reply, field: Str) -> List<Text> {
  items_at(reply, "costs").map(cost => cost.text_at(field))
}

fn count_costs() -> Int { test_db.rows("select id from cost").size }

test "a paper's lines are costs, which count as one bill and are voided together" {
  with_agency(agency => {
    jobs = agency.hire_cameras()
    entered = agency.add_paper(1, rental())
    id = created(entered)
    expect entered.body.starts_with(
      `{"id":1,"shoot_id":1,"payee":"Cairo Rental","reference":"77","total":13000.00,"status":"actual",`
    )
    expect agency.producer.get("/papers/{id}").body == entered.body
    expect by_cost(entered, "kind") == ["crew_bill", "crew_bill", "crew_bill"]
    for at, expected in ["1: 6000.00, 2: 3000.00", "1: 2000.00, 2: 1000.00", "2: 1000.00"] {
      cost = agency.producer.get("/costs/{at + 1}")
      expect cost.body == entered.json_at("costs.{at}")
      expect cost.int_at("paper_id") == id and portions(cost) == expected
    }

    expect totals_of(jobs, "billable") == "8000.00 3500.00"
    expect totals_of(jobs, "absorbed") == "0.00 1500.00"

    as_bill = cost_of("77", "camera", 5, payee: "cairo rental")
    expect refusal(agency.add_paper(1, rental(payee: "cairo rental"))) == "409 duplicate"
    expect refusal(agency.add_bill(1, as_bill)) == "409 duplicate"
    expect refusal(agency.void(2)) == "409 on_paper"

    voided = agency.void_paper(id)
    expect voided.text_at("status") == "void"
      and by_cost(voided, "status") == ["void", "void", "void"]
    expect agency.producer.get("/papers/{id}").body == voided.body
    expect refusal(agency.void_paper(id)) == "409 void"
    expect totals_of(jobs, "billable") == "2000.00 0.00"
    _ = created(agency.add_bill(1, as_bill))
    expect refusal(agency.add_paper(1, rental())) == "409 duplicate"
  })
}

test "a paper is the same bill as a receipt or an invoice, whichever came first, but not as an order" {
  with_agency(agency => {
    _ = agency.hire_cameras()
    advance = created(advance_cash(1, 100))
    bill = cost_of("77", "camera", 5, payee: "CairoRental")
    order = created(agency.add_order(1, bill))
    id = created(agency.add_paper(1, rental()))
    expect refusal(agency.add_receipt(advance, bill)) == "409 duplicate"
    expect refusal(agency.add_invoice(order, "٧٧", 5, is_final: false)) == "409 duplicate"

    expect agency.void_paper(id).status() == 200
    for is_receipt in [true, false] {
      first = if is_receipt {
        agency.add_receipt(advance, bill)
      } else {
        agency.add_invoice(order, "77", 5, is_final: false)
      }

      expect refusal(agency.add_paper(1, rental())) == "409 duplicate"
      expect agency.void(created(first)).status() == 200
    }

    _ = created(agency.add_paper(1, rental()))
  })
}

test "a paper that's refused adds no cost, and doesn't take its reference" {
  with_agency(agency => {
    _ = agency.hire_cameras()
    own = category_line("camera", 1, [(1, 1)])
    expect refusal(agency.add_paper(1, rental(13_000.01))) == "400 wrong_total"
    expect refusal(agency.add_paper(1, rental(12_999.99))) == "400 wrong_total"
    expect agency.add_paper(1, paper_of("77", 1, [])).status() == 400
    expect agency.add_paper(1, paper_of("77", 101, List.filled(101, own))).status() == 400
    expect agency.add_paper(1, paper_of("77", 1, [own, category_line("camera", 0)])).status() == 400
    expect refusal(agency.add_paper(1, paper_of("77", 2, [
      own,
      category_line("camera", 1, [(3, 1)]),
    ]))) == "400 not_on_shoot"
    expect agency.add_paper(9, rental()).status() == 404

    expect close(agency.bank).status() == 200
    late = agency.add_paper(1, paper_of("77", 2, [own, category_line("camera", 1)]))
    expect late.status() == 409 and late.contains("closed job")

    expect count_costs() == 0 and test_db.rows("select id from paper").is_empty()
    expect agency.add_paper(1, paper_of("77", 100, List.filled(100, own))).int_at("costs.size")
      == 100
  })
}

test "a paper's total is checked before its reference, and even its only line isn't voided alone" {
  with_agency(agency => {
    _ = agency.share_cameras()
    lines = [category_line("camera", 300)]
    id = created(agency.add_paper(1, paper_of("77", 300, lines)))
    expect refusal(agency.add_paper(1, paper_of("77", 301, lines))) == "400 wrong_total"
    expect refusal(agency.add_paper(1, paper_of("77", 300, lines))) == "409 duplicate"

    expect refusal(agency.void(1)) == "409 on_paper"
    expect agency.void_paper(id).status() == 200
    expect refusal(agency.void(1)) == "409 on_paper"
  })
}

test "a paper with a line on a closed job isn't voided at all" {
  with_agency(agency => {
    _ = agency.hire_cameras()
    lines = [category_line("camera", 1, [(1, 1)]), category_line("camera", 1)]
    entered = agency.add_paper(1, paper_of("77", 2, lines))
    expect close(agency.bank).status() == 200
    expect agency.void_paper(created(entered)).status() == 409
    expect agency.producer.get("/papers/1").body == entered.body
    expect reopen(agency.bank).status() == 200 and agency.void_paper(1).status() == 200
  })
}

test "a client can't enter, read or void a paper" {
  with_agency(agency => {
    _ = agency.hire_cameras()
    client = agency.dairy.client
    expect client.post("/shoots/1/papers", rental()).status() == 403
    for id in [created(agency.add_paper(1, rental())), 9] {
      expect client.get("/papers/{id}").status() == 403
      expect client.post("/papers/{id}/void", "").status() == 403
    }

    expect agency.producer.get("/papers/9").status() == 404 and agency.void_paper(9).status() == 404
  })
}

test "a paper that arrives at once with its copy, or with the same bill, counts once" {
  is_copy = each(true, false)
  with_agency(agency => {
    jobs = agency.hire_cameras()
    as_bill = cost_of("77", "camera", 13_000, [(1, 8), (2, 5)], "cairo rental")
    replies = simulate(only: [], () => tasks.map_index(2, i => {
      if i == 0 or is_copy { agency.add_paper(1, rental()) } else { agency.add_bill(1, as_bill) }
    }))

    expect replies.filter(reply => reply.status() != 201).map(refusal) == ["409 duplicate"]
    expect totals_of(jobs, "actual") == "8000.00 5000.00"
  })
}

test "a retry after a lost reply gets the paper that was saved" {
  with_agency(agency => {
    _ = agency.hire_cameras()
    producer = agency.producer.with_header("idempotency-key", "k")
    _ = simulate(only: [:lost_reply], () => producer.post("/shoots/1/papers", rental()))
    expect producer.post("/shoots/1/papers", rental()).int_at("costs.size") == 3
    expect count_costs() == 3
  })
}

// ## Orders and advances

test "a paper invoices two orders and is paid from an advance, until it's voided" {
  with_agency(agency => {
    jobs = agency.hire_cameras()
    advance = created(advance_cash(1, 10_000))
    props = created(agency.add_order(1, cost_of("PO-1", "props", 4000, payee: "أحمد")))
    set = created(agency.add_order(1, cost_of("PO-2", "set", 6000, payee: "أحمد")))
    lines = [order_line(props, 4200), order_line(set, 3000, false), category_line("transport", 300)]
    body = paper_of("9", 7500, lines, "احمد", advance)

    entered = agency.add_paper(1, body)
    expect entered.int_at("advance_id") == advance and entered.text_at("payee") == "احمد"
    expect by_cost(entered, "kind") == ["invoice", "invoice", "receipt"]
    expect by_cost(entered, "payee") == ["أحمد", "أحمد", "احمد"]
    expect by_cost(entered, "portions.1.category") == ["props", "set", "transport"]
    expect entered.json_at("costs.0.final") == "true"
      and entered.json_at("costs.1.final") == "false"
    expect agency.producer.get("/advances/{advance}").json_at("balance") == "2500.00"
    expect agency.producer.get("/costs?advance_id={advance}").int_at("items.size") == 3
    expect order_state(props) == "invoiced 0.00" and order_state(set) == "committed 3000.00"
    expect totals_of(jobs, "committed") == "2000.00 1000.00"
    expect refusal(agency.add_paper(1, body)) == "409 duplicate"
    expect refusal(agency.void(entered.int_at("costs.0.id"))) == "409 on_paper"

    expect agency.void_paper(created(entered)).status() == 200
    expect agency.producer.get("/advances/{advance}").json_at("balance") == "10000.00"
    expect order_state(props) == "committed 4000.00" and order_state(set) == "committed 6000.00"
    expect totals_of(jobs, "committed") == "6666.67 3333.33"
  })
}

test "a void paper and its line show their fields in order" {
  with_agency(agency => {
    _ = agency.share_cameras()
    advance = created(advance_cash(1, 500))
    order = created(agency.add_order(1, cost_of("1", "camera", 900)))
    body = paper_of("77", 300, [order_line(order, 300, false)], advance: advance)
    voided = agency.void_paper(created(agency.add_paper(1, body)))

    expect field_names(voided.body) == "id shoot_id payee reference total advance_id status costs"
    expect field_names(voided.json_at("costs.0"))
      == "id shoot_id kind payee reference amount description order_id final advance_id paper_id "
        + "status entered_by entered_at voided_by voided_at portions"
  })
}

test "a paper names only its own shoot's and payee's orders, once each, and its shoot's advance" {
  with_agency(agency => {
    _ = agency.hire_cameras()
    other_shoot = created(agency.add_shoot([(1, 2), (2, 1)]))
    order = created(agency.add_order(1, cost_of("1", "set", 10)))
    of_other_payee = created(agency.add_order(1, cost_of("2", "set", 10, payee: "Omar")))
    of_other_shoot = created(agency.add_order(other_shoot, cost_of("3", "set", 10)))
    bill = created(agency.add_bill(1, cost_of("4", "set", 10)))

    first = order_line(order, 1, false)
    for second in [
      order_line(order, 1),
      order_line(of_other_payee, 1),
      order_line(of_other_shoot, 1),
      order_line(bill, 1),
      order_line(99, 1),
    ] {
      expect agency.add_paper(1, paper_of("77", 2, [first, second])).status() == 400
    }

    for line in [
      `{"amount":1}`,
      `{"amount":1,"category":"set","order_id":1}`,
      `{"amount":1,"category":"set","final":true}`,
      `{"amount":1,"order_id":1,"shares":[{"job_id":1,"weight":1}]}`,
    ] {
      expect agency.add_paper(1, paper_of("77", 1, [line])).status() == 400
    }

    for advance in [created(advance_cash(other_shoot, 10)), 99] {
      expect agency.add_paper(1, paper_of("77", 1, [first], advance: advance)).status() == 400
    }

    expect agency.void(of_other_payee).status() == 200
    on_void = [category_line("set", 1), order_line(of_other_payee, 1, false)]
    expect refusal(agency.add_paper(1, paper_of("77", 2, on_void, "Omar"))) == "409 not_open_order"

    expect count_costs() == 4 and order_state(order) == "committed 10.00"
    _ = created(agency.add_paper(1, paper_of("77", 1, [first])))
  })
}

test "a closed job holds its shoot's advance against a paper for another job's order" {
  with_agency(agency => {
    _ = agency.hire_cameras()
    advance = created(advance_cash(1, 10))
    order = created(agency.add_order(1, cost_of("1", "camera", 50, [(1, 1)])))
    lines = [order_line(order, 10, false)]
    id = created(agency.add_paper(1, paper_of("1", 10, lines, advance: advance)))
    expect close(agency.bank).status() == 200

    expect agency.void_paper(id).status() == 409
    expect agency.add_paper(1, paper_of("2", 10, lines, advance: advance)).status() == 409
    _ = created(agency.add_paper(1, paper_of("2", 10, lines)))
    expect order_state(order) == "committed 30.00"
  })
}

test "a match moves one line of a paper with its order, and a corrected paper keeps that" {
  is_final = each(true, false)
  with_agency(agency => {
    jobs = agency.hire_cameras()
    order = created(agency.add_order(1, cost_of("1", "set", 900)))
    body = paper_of("1", 330, [order_line(order, 300, is_final), category_line("set", 30)])
    entered = agency.add_paper(1, body)
    expect agency.rematch(entered.int_at("costs.0.id"), agency.bank, "camera").status() == 200
    expect by_cost(agency.producer.get("/papers/1"), "portions.1.category") == ["camera", "set"]

    before = jobs.map(job => agency.producer.get("/jobs/{job.id}/actuals").body)
    expect agency.void_paper(created(entered)).status() == 200
    _ = created(agency.add_paper(1, body))
    expect jobs.map(job => agency.producer.get("/jobs/{job.id}/actuals").body) == before
  })
}

test "of two papers that end the same order at once, one is taken and the other adds nothing" {
  with_agency(agency => {
    _ = agency.hire_cameras()
    order = created(agency.add_order(1, cost_of("1", "set", 900)))
    lines = [category_line("camera", 30), order_line(order, 900)]
    replies = simulate(only: [], () => {
      tasks.map_index(2, i => agency.add_paper(1, paper_of("{i}", 930, lines)))
    })

    expect replies.filter(reply => reply.status() != 201).map(refusal) == ["409 not_open_order"]
    expect count_costs() == 3
  })
}
