import tasks
import server/scenarios
import ./steps {
  Sender, advance_cash, cost_of, created, finance, listed, portions, record_cash, refusal,
  with_agency,
}

with scenarios

fn balance(advance: Int) -> Text { finance().get("/advances/{advance}").json_at("balance") }

test "receipts and returned cash account for an advance" {
  with_agency(agency => {
    shoot = created(agency.add_shoot([(1, 3), (2, 1)]))
    (advance, other) = (created(advance_cash(shoot, 5000)), created(advance_cash(shoot, 70)))
    receipt = agency.add_receipt(advance, cost_of("1", "catering", 4000))
    expect portions(receipt) == "1: 3000.00, 2: 1000.00" and balance(advance) == "1000.00"

    expect refusal(record_cash(advance, "returns", 1000.01)) == "409 more_than_held"
    expect record_cash(advance, "returns", 1000).json_at("balance") == "0.00"
    expect agency.void(created(receipt)).status() == 200
    expect balance(advance) == "4000.00" and balance(other) == "70.00"
    expect agency.producer.get("/shoots/{shoot}/advances").json_at("items.1.balance") == "70.00"
    expect agency.producer.get("/advances/{advance}/cash").text_at("items.0.kind") == "cash_return"
  })
}

test "a holder who spent their own money is owed a top-up" {
  with_agency(agency => {
    advance = created(advance_cash(created(agency.add_shoot([(1, 1)])), 500))
    _ = created(agency.add_receipt(advance, cost_of("1", "transport", 620.50)))
    expect balance(advance) == "-120.50"
    expect refusal(record_cash(advance, "returns", 1)) == "409 more_than_held"
    expect record_cash(advance, "top-ups", 120.50).json_at("balance") == "0.00"
  })
}

test "an advance lists its cash in order, each with its note, and shows its totals" {
  with_agency(agency => {
    _ = agency.share_cameras()
    advance = created(advance_cash(1, 500))
    top_up = `{"amount":200,"note":"Second night"}`
    _ = created(finance().post("/advances/{advance}/top-ups", top_up))
    _ = created(record_cash(advance, "returns", 700))

    cash = agency.producer.get("/advances/{advance}/cash")
    expect listed(cash, "items", ["kind", "amount", "note"])
      == [`"top_up" 200.00 "Second night"`, `"cash_return" 700.00 ""`]

    shown = agency.producer.get("/advances/{advance}")
    expect ["amount", "topped_up", "spent", "returned", "balance"].map(name => shown.json_at(name))
      == ["500.00", "200.00", "0.00", "700.00", "0.00"]
  })
}

test "a producer can't record that cash changed hands" {
  with_agency(agency => {
    shoot = created(agency.add_shoot([(1, 1)]))
    path = "/advances/{created(advance_cash(shoot, 500))}"
    expect agency.producer.post("/shoots/{shoot}/advances", `{"holder":"me","amount":5}`).status()
      == 403
    expect agency.producer.post("{path}/returns", `{"amount":500}`).status() == 403
    expect agency.producer.post("{path}/top-ups", `{"amount":500}`).status() == 403
  })
}

test "the same cash isn't returned twice at once" {
  with_agency(agency => {
    advance = created(advance_cash(created(agency.add_shoot([(1, 1)])), 500))
    statuses = simulate(only: [], () => {
      tasks.map_index(2, _ => record_cash(advance, "returns", 500).status())
    })

    expect statuses.sorted() == [201, 409] and balance(advance) == "0.00"
  })
}
