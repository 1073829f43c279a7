import tasks
import server/scenarios
import server/test_db
import ./steps { advance_cash, created, paper, portions, refusal, with_agency }

with scenarios

test "a crew bill is divided by its shoot's weights, to the piastre" {
  with_agency(agency => {
    shoot = created(agency.add_shoot([(1, 1), (2, 1), (3, 1)]))
    id = created(agency.add_bill(shoot, paper("7", "crew", 1000)))
    cost = agency.producer.get("/costs/{id}")
    expect portions(cost) == "1: 333.34, 2: 333.33, 3: 333.33"
    expect cost.text_at("status") == "actual" and cost.int_at("entered_by") == 2
    expect agency.dairy.client.get("/costs/{id}").status() == 403
  })
}

test "a bill may have its own shares, in any order, among the shoot's jobs" {
  with_agency(agency => {
    shoot = created(agency.add_shoot([(1, 5), (2, 1)]))
    expect portions(agency.add_bill(shoot, paper("1", "crew", 0.03, [(2, 1), (1, 1)])))
      == "1: 0.02, 2: 0.01"
    expect portions(agency.add_bill(shoot, paper("2", "crew", 90, [(2, 1)]))) == "2: 90.00"
    expect refusal(agency.add_bill(shoot, paper("3", "crew", 90, [(3, 1)]))) == "400 not_on_shoot"
    expect agency.add_bill(shoot, paper("3", "crew", 0)).status() == 400
    expect agency.add_bill(9, paper("3", "crew", 90)).status() == 404
  })
}

test "a bill that two producers enter at once, on different shoots, counts once" {
  with_agency(agency => {
    shoots = [created(agency.add_shoot([(1, 1)])), created(agency.add_shoot([(2, 1)]))]
    references = ["INV 12", "inv١٢"]
    statuses = simulate(only: [], () => tasks.map_index(2, i => {
      agency.add_bill(shoots[i], paper(references[i], "crew", 500)).status()
    }))

    expect statuses.sorted() == [201, 409]
    expect test_db.rows("select id from cost").size == 1
  })
}

test "a bill counts once when it's typed, and then pasted from a chat or a PDF" {
  (payee, reference) = each(
    ("حسن\u{200f}", "١٩"),               // with an invisible right-to-left mark
    ("حسن", "\u{202a}19\u{202c}"),       // with the marks that keep a number left to right
    ("\u{fea3}\u{feb4}\u{fee6}", "١٩"),  // with each letter in its joined shape
    ("حسن", "\u{6f1}\u{6f9}"),           // with Unicode's other Arabic digits, which look the same
  )

  with_agency(agency => {
    agency.agree_estimate(agency.dairy)
    shoot = created(agency.add_shoot([(1, 1)]))
    _ = created(agency.add_bill(shoot, paper("١٩", "catering", 900, payee: "حسن")))
    again = agency.add_bill(shoot, paper(reference, "catering", 900, payee: payee))
    expect agency.dairy.client.get("/jobs/1/bill").json_at("total") == "50900.00"
    expect refusal(again) == "409 duplicate"
  })
}

test "a payee or a reference that shows nothing is blank" {
  with_agency(agency => {
    shoot = created(agency.add_shoot([(1, 1)]))
    expect agency.add_bill(shoot, paper("\u{200f}", "crew", 900)).status() == 400
    expect agency.add_bill(shoot, paper("7", "crew", 900, payee: " \u{200b} ")).status() == 400
  })
}

test "a retry after a lost reply gets the bill that was saved" {
  with_agency(agency => {
    path = "/shoots/{created(agency.add_shoot([(1, 1), (2, 1)]))}/crew-bills"
    producer = agency.producer.with_header("idempotency-key", "k")
    _ = simulate(only: [:lost_reply], () => producer.post(path, paper("7", "crew", 500)))
    expect portions(producer.post(path, paper("7", "crew", 500))) == "1: 250.00, 2: 250.00"
    expect test_db.rows("select id from cost").size == 1
  })
}

test "costs are listed by shoot, job, advance and status" {
  with_agency(agency => {
    (both, alone) =
      (created(agency.add_shoot([(1, 1), (2, 1)])), created(agency.add_shoot([(2, 1)])))
    _ = created(agency.add_bill(both, paper("1", "crew", 10)))
    _ = created(agency.add_order(both, paper("2", "camera", 10, [(2, 1)])))
    _ = created(agency.add_receipt(created(advance_cash(alone, 50)), paper("3", "catering", 10)))

    for (query, expected) in [
      ("", "1 2 3"),
      ("shoot_id={both}", "1 2"),
      ("job_id=1", "1"),
      ("advance_id=1", "3"),
      ("job_id=2&status=actual", "1 3"),
    ] {
      page = agency.producer.get("/costs?{query}")
      ids = List.filled_by(page.int_at("items.size"), i => page.json_at("items.{i}.id"))
      expect ids.join(" ") == expected
    }
  })
}
