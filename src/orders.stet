// A purchase order commits the agency to a cost, and the supplier's invoice then takes its place.
import error
import json { Json }
import server/db { Tx }
import server/http { Created }
import server/row_ids { Id }
import server/verbs { Verbs }
import ./access { Costs, Shoots, Staff }
import ./costs { Cost, Entry, NewCost, Portion }
import ./fields { Name, Note }
import ./money { PositiveAmount }
import ./shares { Share, Shares }

pub fn add_routes(edit router: http.Router<Text>) {
  router.change("POST /shoots/:id/purchase-orders", add_order)
  router.change("POST /costs/:id/invoice", add_invoice)
}

fn add_order(staff: Staff, edit tx: Tx, id: Id<Shoots>, new: NewCost) -> Created<Cost> {
  Created(costs.divide_and_enter(edit tx, staff, new, new.entry(id, :purchase_order)))
}

data NewInvoice is Json { reference: Name, amount: PositiveAmount, description: Note = "" }

// The invoice may be for more or less than the order, and is divided and matched as that was.
fn add_invoice(staff: Staff, edit tx: Tx, id: Id<Costs>, new: NewInvoice) -> Created<Cost> {
  order = costs.show_cost(staff, edit tx, id)
  if order.heading.value.status is not :committed {
    fail error.conflict(
      "That isn't a purchase order that awaits its invoice.",
      code: "not_open_order",
    )
  }

  split = Shares.of(order.portions.map(portion => Share {
    job_id: portion.job_id,
    weight: portion.weight,
  })) else panic("an order has a portion for each of its shares")

  amounts = shares.divide(new.amount, split)
  portions = List.filled_by(split.size, i => Portion { ..order.portions[i], amount: amounts[i] })
  entry = Entry {
    ..order.heading.value.entry.value,
    kind: :invoice,
    order_id: id,
    reference: new.reference,
    amount: new.amount,
    description: new.description,
  }

  tx.must_change("update {access.costs(staff)} set status = 'invoiced' where id = {id}")
  Created(costs.enter(edit tx, staff, entry, portions))
}
