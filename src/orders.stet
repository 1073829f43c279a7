// A purchase order commits the agency to a cost, and the supplier's invoices then take its place:
// any number of parts, such as a deposit, and one that's final.
import error
import json { Json }
import sql
import server/db { Tx }
import server/http { Created }
import server/row_ids { Id }
import server/verbs { Verbs }
import ./access { Advances, Costs, Portions, Shoots, Staff }
import ./costs { Cost, CostReply, CostStatus, Entry, NewCost, OnPaper, Portion }
import ./fields { Name, Note }
import ./money { Amount, PositiveAmount }
import ./shares { Share, Shares }

pub fn add_routes(edit router: http.Router<Text>) {
  router.change("POST /shoots/:id/purchase-orders", add_order)
  router.change("POST /costs/:id/invoice", add_invoice)
}

fn add_order(staff: Staff, edit tx: Tx, id: Id<Shoots>, new: NewCost) -> Created<CostReply> {
  Created(costs.divide_and_enter(edit tx, staff, id, :purchase_order, new))
}

pub data NewInvoice {
  reference: Name,
  amount: PositiveAmount,
  description: Note = "",
  is_final: Bool = true,
}

NewInvoice is Json { is_final as "final" }

fn add_invoice(staff: Staff, edit tx: Tx, id: Id<Costs>, new: NewInvoice) -> Created<CostReply> {
  invoice_id = enter_invoice(edit tx, staff, costs.find(edit tx, staff, id), new)
  Created(costs.show_cost(staff, edit tx, invoice_id))
}

// An invoice may be for more or less than its order, and takes that order's payee and weights. Only
// one that's on a paper can be paid from an advance.
pub fn enter_invoice(
  edit tx: Tx,
  staff: Staff,
  order: Cost,
  new: NewInvoice,
  on_paper: OnPaper? = none,
  advance_id: Id<Advances>? = none,
) -> Id<Costs> {
  if not takes_invoice(order.status, new.is_final) {
    fail error.conflict(
      "That isn't a purchase order that awaits its invoice.",
      code: "not_open_order",
    )
  }

  entry = Entry {
    shoot_id: order.shoot_id,
    kind: :invoice,
    payee: order.payee,
    reference: new.reference,
    amount: new.amount,
    description: new.description,
    order_id: order.id,
    is_final: new.is_final,
    advance_id,
    on_paper,
  }

  // Matches move an open order, but leave an invoiced one behind.
  matched_id = counted_costs(edit tx, staff, order.id).first() else order.id
  portions = divide_like(costs.portions_of(edit tx, staff, matched_id), new.amount)
  invoice_id = costs.enter(edit tx, staff, entry, portions)
  if new.is_final {
    tx.must_change("update {access.costs(staff)} set status = 'invoiced' where id = {order.id}")
  } else {
    divide_remaining(edit tx, staff, order.id)
  }

  invoice_id
}

// Only an order is ever committed or invoiced. An invoiced one may get a corrected deposit.
table takes_invoice(status: CostStatus, is_final: Bool) -> Bool {
  :committed | _     => true
  :invoiced  | false => true
  _          | _     => false
}

// The order if it's open, and then its standing invoices. For each job, they're all on one line.
pub fn counted_costs(edit tx: Tx, staff: Staff, id: Id<Costs>) -> List<Id<Costs>> {
  tx.all<Id<Costs>>("""
    select id from {access.costs(staff)}
    where (id = {id} or order_id = {id}) and status in ('committed', 'actual') order by id
    """)
}

// Divides an amount among the same jobs as these portions, by their weights and onto their lines.
fn divide_like(portions: [Portion], amount: Amount) -> List<Portion> {
  // All of it is charged, and to no other job or line.
  claim result.sum(portion => portion.amount) == amount
  claim result.size == portions.size
  claim every i in 0..portions.size {
    result[i].job_id == portions[i].job_id
      and result[i].category == portions[i].category
      and result[i].amount >= 0
  }

  split = Shares.of(portions.map(portion => Share {
    job_id: portion.job_id,
    weight: portion.weight,
  })) else panic("an order has a portion for each of its shares")

  amounts = shares.divide(amount, split)
  List.filled_by(split.size, i => Portion { ..portions[i], amount: amounts[i] })
}

// Saves what each job has committed on an order, if it's open. Call it once its invoices change.
pub fn divide_remaining(edit tx: Tx, staff: Staff, id: Id<Costs>) {
  order = costs.find(edit tx, staff, id)
  if order.status is not :committed { return }

  remaining = order.remaining else panic("every order has what remains of it")
  committed = divide_like(costs.portions_of(edit tx, staff, id), remaining)
  (job_ids, amounts) = (committed.map(share => share.job_id), committed.map(share => share.amount))
  share: sql.Fragment<Portions> =
    "({amounts}::numeric[])[array_position({job_ids}::bigint[], job_id)]"
  tx.execute("""
    update {access.portions(staff)} set remaining = {share}
    where cost_id = {id} and coalesce(remaining, amount) <> {share}
    """)
}
