import json
import tasks
import server/scenarios
import server/test_db
import ./steps {
  Sender, advance_cash, cost_of, created, finance, listed, one_line, portions, refusal, with_agency,
}

with scenarios

test "a crew bill is divided by its shoot's weights, to the piastre" {
  with_agency(agency => {
    shoot = created(agency.add_shoot([(1, 1), (2, 1), (3, 1)]))
    id = created(agency.add_bill(shoot, cost_of("7", "crew", 1000)))
    cost = agency.producer.get("/costs/{id}")
    expect portions(cost) == "1: 333.34, 2: 333.33, 3: 333.33"
    expect cost.text_at("status") == "actual" and cost.int_at("entered_by") == 2
    expect agency.dairy.client.get("/costs/{id}").status() == 403
    expect agency.dairy.client.post("/shoots/{shoot}/crew-bills", cost_of("8", "crew", 5)).status()
      == 403
  })
}

test "a bill may have its own shares, in any order, among the shoot's jobs" {
  with_agency(agency => {
    shoot = created(agency.add_shoot([(1, 5), (2, 1)]))
    expect portions(agency.add_bill(shoot, cost_of("1", "crew", 0.03, [(2, 1), (1, 1)])))
      == "1: 0.02, 2: 0.01"
    expect portions(agency.add_bill(shoot, cost_of("2", "crew", 90, [(2, 1)]))) == "2: 90.00"
    expect refusal(agency.add_bill(shoot, cost_of("3", "crew", 90, [(3, 1)]))) == "400 not_on_shoot"
    expect agency.add_bill(shoot, cost_of("3", "crew", 0)).status() == 400
    expect agency.add_bill(9, cost_of("3", "crew", 90)).status() == 404
  })
}

test "a bill that two producers enter at once, on different shoots, counts once" {
  with_agency(agency => {
    shoots = [created(agency.add_shoot([(1, 1)])), created(agency.add_shoot([(2, 1)]))]
    references = ["INV 12", "inv١٢"]
    statuses = simulate(only: [], () => tasks.map_index(2, i => {
      agency.add_bill(shoots[i], cost_of(references[i], "crew", 500)).status()
    }))

    expect statuses.sorted() == [201, 409]
    expect test_db.rows("select id from cost").size == 1
  })
}

test "a bill counts once when it's typed, and then pasted from a chat or a PDF" {
  (payee, reference) = each(
    ("حسن\u{200f}", "١٩"),               // with an invisible right-to-left mark
    ("حسن", "\u{202a}19\u{202c}"),       // with the marks that keep a number left to right
    ("\u{fea3}\u{feb4}\u{fee6}", "١٩"),  // with each letter in its joined shape
    ("حسن", "\u{6f1}\u{6f9}"),           // with Unicode's other Arabic digits, which look the same
  )

  with_agency(agency => {
    agency.agree_estimate(agency.dairy)
    shoot = created(agency.add_shoot([(1, 1)]))
    _ = created(agency.add_bill(shoot, cost_of("١٩", "catering", 900, payee: "حسن")))
    again = agency.add_bill(shoot, cost_of(reference, "catering", 900, payee: payee))
    expect agency.dairy.client.get("/jobs/1/bill").json_at("total") == "50900.00"
    expect refusal(again) == "409 duplicate"
  })
}

test "a bill counts once in its payee's everyday spellings, by any route" {
  with_agency(agency => {
    agency.agree_estimate(agency.dairy, one_line("crew", 5000))
    shoot = created(agency.add_shoot([(1, 1)]))
    advance = created(advance_cash(shoot, 900))
    _ = created(agency.add_bill(shoot, cost_of("41", "crew", 900, payee: "أحمد مصطفى")))
    for number, payee in ["احمد مصطفي", "أَحْمـــد مصطفى"] {
      again = cost_of("41", "crew", 900, payee: payee)
      order = created(agency.add_order(shoot, cost_of("PO {number}", "crew", 900, payee: payee)))
      expect refusal(agency.add_bill(shoot, again)) == "409 duplicate"
      expect refusal(agency.add_receipt(advance, again)) == "409 duplicate"
      expect refusal(agency.add_invoice(order, "41", 900)) == "409 duplicate"
    }

    expect agency.dairy.client.get("/jobs/1/bill").json_at("total") == "900.00"
    _ = created(agency.add_bill(shoot, cost_of("7", "crew", 900, payee: "فاطمة")))
    expect refusal(agency.add_bill(shoot, cost_of("7", "crew", 900, payee: "فاطمه")))
      == "409 duplicate"
  })
}

test "bills that differ in anything else are all taken" {
  with_agency(agency => {
    shoot = created(agency.add_shoot([(1, 1)]))
    for (payee, reference) in [
      ("أحمد", "41"),
      ("أحمد", "42"),
      ("حمد", "41"),
      ("Ali", "INV-25"),
      ("Ali", "INV 25"),
      ("Ali", "026"),
      ("Ali", "26"),
    ] {
      _ = created(agency.add_bill(shoot, cost_of(reference, "crew", 900, payee: payee)))
    }
  })
}

test "a name, a reference or a category of only kashidas and vowel marks is blank" {
  blank = each("ـــ", "\u{64e} ـ\u{670}")
  with_agency(agency => {
    shoot = created(agency.add_shoot([(1, 1)]))
    expect agency.add_bill(shoot, cost_of("7", "crew", 900, payee: blank)).status() == 400
    expect agency.add_bill(shoot, cost_of(blank, "crew", 900)).status() == 400
    expect agency.add_bill(shoot, cost_of("7", blank, 900)).status() == 400
    expect finance().post("/clients", "\{\"name\":\"{blank}\"}").status() == 400
  })
}

test "a payee or a reference that shows nothing is blank" {
  with_agency(agency => {
    shoot = created(agency.add_shoot([(1, 1)]))
    expect agency.add_bill(shoot, cost_of("\u{200f}", "crew", 900)).status() == 400
    expect agency.add_bill(shoot, cost_of("7", "crew", 900, payee: " \u{200b} ")).status() == 400
  })
}

test "a ligature counts as its letters in a category or a payee, but not in a description" {
  with_agency(agency => {
    _ = agency.share_cameras()
    for (letter, most) in [("ß", 100), ("\u{fb01}", 50)] {
      _ = created(agency.add_bill(1, cost_of("{most}", letter.repeat(most), 900)))
      expect agency.add_bill(1, cost_of("1", letter.repeat(most + 1), 900)).status() == 400
    }

    for (size, status) in [(100, 201), (101, 400)] {
      body = cost_of("1", "camera", 900, payee: "\u{fb01}".repeat(size))
      expect agency.add_bill(1, body).status() == status
    }

    for (description, status) in [("\u{fb01}".repeat(500), 201), ("x".repeat(501), 400)] {
      body = json.object()
        .put("payee", "Hassan")
        .put("reference", "{status}")
        .put("category", "camera")
        .put("amount", 900)
        .put("description", description)
      expect agency.add_bill(1, body.finish()).status() == status
    }
  })
}

test "a key that's sent again gets the first bill, and can't be used for another" {
  with_agency(agency => {
    _ = agency.share_cameras()
    producer = agency.producer.with_header("idempotency-key", "k")
    (path, body) = ("/shoots/1/crew-bills", cost_of("7", "camera", 900, [(1, 1)]))
    first = created(producer.post(path, body))
    expect created(producer.post(path, body)) == first
    expect refusal(producer.post(path, cost_of("8", "camera", 900, [(1, 1)]))) == "409 key_reused"
    expect agency.dairy.client.get("/jobs/1/bill").json_at("total") == "900.00"
  })
}

test "a retry after a lost reply gets the bill that was saved" {
  with_agency(agency => {
    path = "/shoots/{created(agency.add_shoot([(1, 1), (2, 1)]))}/crew-bills"
    producer = agency.producer.with_header("idempotency-key", "k")
    _ = simulate(only: [:lost_reply], () => producer.post(path, cost_of("7", "crew", 500)))
    expect portions(producer.post(path, cost_of("7", "crew", 500))) == "1: 250.00, 2: 250.00"
    expect test_db.rows("select id from cost").size == 1
  })
}

test "costs are listed by shoot, job, advance and status" {
  with_agency(agency => {
    (both, alone) =
      (created(agency.add_shoot([(1, 1), (2, 1)])), created(agency.add_shoot([(2, 1)])))
    _ = created(agency.add_bill(both, cost_of("1", "crew", 10)))
    _ = created(agency.add_order(both, cost_of("2", "camera", 10, [(2, 1)])))
    _ = created(agency.add_receipt(created(advance_cash(alone, 50)), cost_of("3", "catering", 10)))

    for (query, expected) in [
      ("", "1 2 3"),
      ("shoot_id={both}", "1 2"),
      ("job_id=1", "1"),
      ("advance_id=1", "3"),
      ("job_id=2&status=actual", "1 3"),
    ] {
      expect listed(agency.producer.get("/costs?{query}"), "items", ["id"]).join(" ") == expected
    }
  })
}
