import tasks
import server/scenarios
import ./steps {
  Agency, Commercial, Sender, by_line, close, cost_of, created, estimate_of, finance, items_at,
  one_line, refusal, with_agency,
}

with scenarios

// A job's moves, as in "cost 1: crew to catering, 400.00".
fn moves(job: Commercial) -> List<Text> {
  items_at(finance().get("/jobs/{job.id}/moves"), "items").map(move => {
    (left, joined) = (move.text_at("from"), move.text_at("to"))
    "cost {move.int_at("cost_id")}: {left} to {joined}, {move.json_at("amount")}"
  })
}

// Cost 1, which is all the dairy's.
fn Agency.add_one_bill(self, category: Str) {
  _ = created(@add_bill(created(@add_shoot([(1, 1)])), cost_of("1", category, 400)))
}

test "a move that raises a client's bill is on record, with who made it" {
  with_agency(agency => {
    dairy = agency.dairy
    lines = estimate_of([("crew", "fixed", 1000), ("catering", "reimbursable", 1000)])
    agency.agree_estimate(dairy, lines)
    agency.add_one_bill("crew")

    expect agency.rematch(1, dairy, "catering").status() == 200
    expect dairy.client.get("/jobs/1/bill").json_at("total") == "1400.00"
    listed = agency.producer.get("/jobs/1/moves")
    expect listed.json_at("items")
      == `[{"id":1,"cost_id":1,"from":"crew","to":"catering","amount":400.00,"moved_by":2,`
        + "\"moved_at\":{listed.json_at("items.0.moved_at")}}]"

    expect agency.rematch(1, dairy, "Catering").status() == 200
    expect moves(dairy).size == 1
    expect agency.rematch(1, dairy, "crew").status() == 200
    expect dairy.client.get("/jobs/1/bill").json_at("total") == "1000.00"

    expect close(dairy).status() == 200
    expect agency.rematch(1, dairy, "catering").status() == 409
    expect moves(dairy) == ["cost 1: crew to catering, 400.00", "cost 1: catering to crew, 400.00"]
    expect dairy.client.get("/jobs/1/moves").status() == 403
    expect finance().get("/jobs/9/moves").status() == 404
  })
}

test "a match to a portion's own category, in another spelling, changes nothing" {
  with_agency(agency => {
    agency.add_one_bill("إضاءة")
    before = agency.producer.get("/costs/1").body
    matched = agency.rematch(1, agency.dairy, "اضا ءه")
    expect matched.status() == 200 and matched.body == before
    expect moves(agency.dairy).is_empty()
  })
}

test "a move outlasts its invoice, and carrying its category on isn't another" {
  with_agency(agency => {
    shoot = created(agency.add_shoot([(1, 2), (2, 1)]))
    order = created(agency.add_order(shoot, cost_of("PO-1", "set", 3000)))
    invoice = created(agency.add_invoice(order, "1", 3300))
    expect agency.rematch(invoice, agency.bank, "decor").status() == 200
    expect agency.void(invoice).status() == 200
    _ = created(agency.add_invoice(order, "1", 3600))

    expect moves(agency.dairy).is_empty()
    expect moves(agency.bank) == ["cost {invoice}: set to decor, 1100.00"]
  })
}

test "moves are paged, oldest first" {
  with_agency(agency => {
    agency.add_one_bill("crew")
    for category in ["c", "b", "a"] {
      expect finance().rematch(1, agency.dairy, category).status() == 200
    }

    first = agency.producer.get("/jobs/1/moves?limit=2")
    expect first.int_at("items.size") == 2 and first.text_at("items.1.to") == "b"
    rest = agency.producer.get("/jobs/1/moves?after={first.text_at("next")}")
    expect rest.int_at("items.size") == 1 and rest.text_at("items.0.to") == "a"
    expect rest.int_at("items.0.moved_by") == 1
  })
}

test "matches that race are each on record once, and each starts where the last one ended" {
  with_agency(agency => {
    agency.add_one_bill("crew")
    wanted = ["set", "cast", "set"]
    statuses = simulate(only: [], () => {
      tasks.map_index(3, i => agency.rematch(1, agency.dairy, wanted[i]).status())
    })

    expect statuses == [200, 200, 200]
    last = agency.producer.get("/costs/1").text_at("portions.0.category")
    path: List<Text> = match (moves(agency.dairy).size, last == "set") {
      (3, true) => ["crew", "set", "cast", "set"]
      (_, true) => ["crew", "cast", "set"]
      (_, false) => ["crew", "set", "cast"]
    }

    expect moves(agency.dairy)
      == List.filled_by(path.size - 1, i => "cost 1: {path[i]} to {path[i + 1]}, 400.00")
  })
}

test "a match that's sent again after a lost reply is on record once" {
  with_agency(agency => {
    agency.add_one_bill("crew")
    _ = simulate(only: [:lost_reply], () => agency.rematch(1, agency.dairy, "set"))
    expect agency.rematch(1, agency.dairy, "set").status() == 200
    expect moves(agency.dairy) == ["cost 1: crew to set, 400.00"]
  })
}

test "a match on one part moves its order and its other parts, and later invoices follow" {
  with_agency(agency => {
    jobs = agency.share_shoot(one_line("set", 100_000), one_line("decor", 100_000))
    order = created(agency.add_order(1, cost_of("PO-1", "set", 90_000)))
    first = created(agency.add_invoice(order, "1", 30_000, is_final: false))
    _ = created(agency.add_invoice(order, "2", 15_000, is_final: false))
    expect agency.rematch(first, agency.bank, "decor").status() == 200

    actuals = agency.producer.get("/jobs/2/actuals")
    for figure in ["actual", "committed"] { expect by_line(actuals, figure) == ["decor 15000.00"] }
    expected: List<Text> = [
      "cost 1: set to decor, 15000.00",
      "cost 2: set to decor, 10000.00",
      "cost 3: set to decor, 5000.00",
    ]
    expect moves(agency.bank) == expected and moves(agency.dairy).is_empty()

    _ = created(agency.add_invoice(order, "3", 45_000))
    expect jobs.flat_map(job => by_line(job.client.get("/jobs/{job.id}/bill"), "billable"))
      == ["set 60000.00", "decor 30000.00"]
    expect moves(agency.bank) == expected
  })
}

test "an invoiced order and a void part get no move, and an order with nothing left gets one of 0" {
  with_agency(agency => {
    dairy = agency.dairy
    order = created(agency.add_order(created(agency.add_shoot([(1, 1)])), cost_of("1", "set", 100)))
    expect agency.void(created(agency.add_invoice(order, "1", 10, is_final: false))).status() == 200
    part = created(agency.add_invoice(order, "1", 100, is_final: false))
    final = created(agency.add_invoice(order, "2", 5))
    expect refusal(agency.rematch(order, dairy, "decor")) == "409 invoiced"
    expect agency.rematch(part, dairy, "decor").status() == 200
    expect agency.void(final).status() == 200
    expect agency.rematch(order, dairy, "props").status() == 200

    expect moves(dairy) == [
      "cost {part}: set to decor, 100.00",
      "cost {final}: set to decor, 5.00",
      "cost {order}: decor to props, 0.00",
      "cost {part}: decor to props, 100.00",
    ]
  })
}

test "a part that races a match ends up on its order's line" {
  with_agency(agency => {
    order = created(agency.add_order(created(agency.add_shoot([(1, 1)])), cost_of("1", "set", 100)))
    statuses = simulate(
      only: [],
      () => tasks.all(
        () => agency.rematch(order, agency.dairy, "decor").status(),
        () => agency.add_invoice(order, "1", 30, is_final: false).status(),
      ),
    )

    expect statuses == (200, 201)
    expect by_line(agency.producer.get("/jobs/1/actuals"), "actual") == ["decor 30.00"]
  })
}
