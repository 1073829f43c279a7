// A request that says more than its route takes is refused, and isn't carried out without that
// part.
import server/scenarios { Reply }
import ./steps {
  Agency, Sender, advance_cash, all_rows, category_line, cost_of, created, finance, one_line,
  paper_of, totals_of, with_agency,
}

with scenarios

// The dairy's camera has cost 2,000, and overrun 1 asks for the 1,000 that's over its limit.
fn Agency.overrun_camera(self) {
  @agree_estimate(@dairy, one_line("camera", 1000))
  _ = created(@add_bill(created(@add_shoot([(@dairy.id, 1)])), cost_of("1", "camera", 2000)))
  _ = created(@ask_overrun(@dairy, "camera", 1000))
}

test "a client who approves part of an overrun approves none of it" {
  with_agency(agency => {
    agency.overrun_camera()
    client = agency.dairy.client
    for body in [`{"amount": 400}`, `{"approve": false}`, "[]", "not json"] {
      expect client.post("/overruns/1/approve", body).status() == 400
    }

    expect client.post("/overruns/1/approve", `{"amount": 400}`).text_at("field") == "amount"
    expect agency.producer.post("/overruns/1/approve", `{"amount": 400}`).status() == 403
    expect client.get("/jobs/1/overruns").text_at("items.0.status") == "pending"
    expect client.get("/jobs/1/bill").json_at("total") == "1000.00"

    replies =
      [1, 99].map(id => agency.bank.client.post("/overruns/{id}/approve", `{"amount": 400}`))
    expect replies[0].status() == replies[1].status() and replies[0].body == replies[1].body

    expect client.post("/overruns/1/approve", "").status() == 200
    expect client.get("/jobs/1/bill").json_at("total") == "2000.00"
  })
}

test "a shared cost isn't voided for every job when one job is named" {
  with_agency(agency => {
    jobs = agency.share_cameras()
    _ = created(agency.add_bill(1, cost_of("1", "camera", 900)))
    expect agency.producer.post("/costs/1/void", `{"job_id": 1}`).status() == 400
    expect totals_of(jobs, "billable") == "600.00 300.00"

    expect agency.producer.post("/costs/1/void", `{}`).status() == 200
    expect totals_of(jobs, "billable") == "0.00 0.00"
  })
}

test "a mistyped filter lists nothing" {
  with_agency(agency => {
    agency.overrun_camera()
    for reference in ["2", "3"] {
      _ = created(agency.add_bill(1, cost_of(reference, "camera", 10)))
    }

    for (path, name) in [
      ("/costs?job=1", "job"),
      ("/costs?paper_id=9", "paper_id"),
      ("/jobs?client_id=1", "client_id"),
      ("/jobs/1/backup?category=camera", "category"),
    ] {
      reply = finance().get(path)
      expect reply.status() == 400
      expect reply.text_at("field") == name and reply.text_at("error").contains(name)
    }

    expect agency.dairy.client.post("/overruns/1/approve?amount=400", "").status() == 400
    expect finance().get("/jobs/1/overruns").text_at("items.0.status") == "pending"

    first = finance().get("/costs?job_id=1&limit=2")
    second = finance().get("/costs?job_id=1&limit=2&after={first.text_at("next")}")
    expect first.int_at("items.size") == 2 and second.int_at("items.0.id") == 3
    expect scenarios.anonymous().get("/healthz?x=1").status() == 200
  })
}

test "a limit or a filter that doesn't fit is refused by name" {
  with_agency(agency => {
    _ = agency.share_cameras()
    expect agency.producer.get("/costs?limit=100").status() == 200
    for query in ["limit=0", "limit=101", "job_id=x", "job_id=1&job_id=2", "status=paid"] {
      reply = agency.producer.get("/costs?{query}")
      expect reply.status() == 400 and reply.text_at("field") == query.cut('=').0
    }
  })
}

// ## Every route
// These find each route by themselves, including any that's added later.

// Gives each kind of row one whose id is 1.
fn Agency.fill_books(self) {
  @overrun_camera()
  _ = created(@add_paper(1, paper_of("2", 10, [category_line("camera", 10)])))
  _ = created(advance_cash(1, 100))
}

// Calls a route for id 1, as finance, or as the client if only the client may.
fn Agency.try_route(self, method: Str, pattern: Str, query: Str = "", body: Str = "") -> Reply {
  is_answer = pattern.ends_with("/approve") or pattern.ends_with("/decline")
  caller = if is_answer { @dairy.client } else { finance() }
  caller.call(method, pattern.replace(":id", "1") + query, body)
}

test "no write takes a field that it doesn't know, or a body that isn't an object" {
  with_agency(agency => {
    agency.fill_books()
    before = all_rows()
    writes = scenarios.served_routes().filter(((method, _)) => method != "GET")
    expect writes.has(("DELETE", "/accounts/:id/token"))

    var taken = Set<Text>()
    for (method, pattern) in writes {
      for body in [
        `{"x": 1}`,
        `{"x": null}`,
        `{"": {}}`,
        `{}{}`,
        "[]",
        "null",
        "0",
        `""`,
        " ",
        "x=1",
      ] {
        if agency.try_route(method, pattern, body: body).status() != 400 {
          taken.add("{method} {pattern}")
        }
      }
    }

    expect taken.keys() == []
    expect all_rows() == before
  })
}

test "a write that has no fields takes an empty body or an empty object" {
  body = each("", `{}`, " \{\n}\n")
  with_agency(agency => {
    agency.fill_books()
    (producer, bank) = (agency.producer, agency.bank)
    for (caller, verb) in [
      (producer, "withdraw"),
      (bank.client, "decline"),
      (bank.client, "approve"),
    ] {
      estimate = created(agency.send_estimate(bank))
      expect caller.post("/estimates/{estimate}/{verb}", body).status() == 200
      overrun = created(agency.ask_overrun(agency.dairy, "camera", 1))
      answerer = if verb == "withdraw" { producer } else { agency.dairy.client }
      expect answerer.post("/overruns/{overrun}/{verb}", body).status() == 200
    }

    for path in ["/costs/1/void", "/papers/1/void", "/jobs/2/close", "/jobs/2/reopen"] {
      expect finance().post(path, body).status() == 200
    }

    expect finance().post("/accounts/2/token", body).status() == 201
    expect finance().call("DELETE", "/accounts/2/token", body).status() == 204
  })
}

const filters: List<Text> = ["shoot_id=1", "job_id=1", "advance_id=1", "status=actual"]

// A route is a list if it replies with `items`.
test "a list takes its pages and its filters, and any other query parameter is refused by name" {
  with_agency(agency => {
    agency.fill_books()
    before = all_rows()
    var mistakes = List<Text>()
    for (method, pattern) in scenarios.served_routes() {
      if pattern == "/healthz" { continue }

      is_list = method == "GET" and agency.try_route(method, pattern).body.starts_with(`{"items":`)
      for pair in ["after=", "limit=1", "id=1", "x", "Limit=1", "limit[]=1"] + filters {
        is_taken =
          is_list and (pair is "after=" | "limit=1" or (pattern == "/costs" and filters.has(pair)))
        reply = agency.try_route(method, pattern, "?{pair}")
        is_right = if is_taken {
          reply.status() == 200
        } else {
          reply.status() == 400 and reply.body.contains("\"field\":\"{pair.cut('=').0}\"")
        }

        if not is_right { mistakes.push("{method} {pattern}?{pair}") }
      }
    }

    expect mistakes == []
    expect all_rows() == before
  })
}

test "a parameter's name is read as the route reads it, and only once the caller is let in" {
  with_agency(agency => {
    for query in ["?", "?&limit=1&", "?lim%69t=1"] {
      expect finance().get("/clients{query}").status() == 200
    }

    for query in ["?=1", "?%ff=1", "?limit+=1", "?limit=1&x", "?x=1;limit=1", "??limit=1"] {
      expect finance().get("/clients{query}").status() == 400
    }

    expect scenarios.anonymous().get("/clients?x=1").status() == 401
    expect agency.dairy.client.get("/clients?x=1").status() == 403
    expect finance().get("/nothing?x=1").status() == 404
  })
}
