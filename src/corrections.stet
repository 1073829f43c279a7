// A cost's amounts never change. A wrong one is voided and entered again, so both stay on record.
import error
import json { Json }
import server/db { Tx }
import server/http
import server/row_ids { Id }
import server/verbs { Verbs }
import ./access { Costs, Jobs, Staff }
import ./category { Category }
import ./costs { Cost }

pub fn add_routes(edit router: http.Router<Text>) {
  router.change("POST /costs/:id/void", void_cost)
  router.change("POST /costs/:id/match", match_portion)
}

fn find_correctable(edit tx: Tx, staff: Staff, id: Id<Costs>) -> Cost {
  cost = costs.show_cost(staff, edit tx, id)
  match cost.heading.value.status {
    :committed | :actual => cost
    :invoiced =>
      fail error.conflict("That order is invoiced, so correct its invoice.", code: "invoiced")
    :void => fail error.conflict("That cost is void.", code: "void")
  }
}

// Voiding an invoice leaves its order waiting for another.
fn void_cost(staff: Staff, edit tx: Tx, id: Id<Costs>) -> Cost {
  cost = find_correctable(edit tx, staff, id)
  tx.must_change("""
    update {access.costs(staff)}
    set status = 'void', voided_by = {access.account_id(staff.id)}, voided_at = now()
    where id = {id}
    """)
  if cost.heading.value.entry.value.order_id is some(order_id) {
    reopen_order(edit tx, staff, order_id, id)
  }

  costs.show_cost(staff, edit tx, id)
}

// The order takes the invoice's categories, so the next invoice keeps its matches.
fn reopen_order(edit tx: Tx, staff: Staff, order_id: Id<Costs>, invoice_id: Id<Costs>) {
  portions = access.portions(staff)
  tx.must_change("update {access.costs(staff)} set status = 'committed' where id = {order_id}")
  tx.execute("""
    update {portions} set category = (
      select billed.category from {portions} billed
      where billed.cost_id = {invoice_id} and billed.job_id = portion.job_id)
    where cost_id = {order_id} and (job_id, category) not in (
      select billed.job_id, billed.category from {portions} billed where billed.cost_id = {invoice_id})
    """)
}

data Match is Json { job_id: Id<Jobs>, category: Category }

// Clients' estimates may call the same thing by different names, so each portion has its own
// category.
fn match_portion(staff: Staff, edit tx: Tx, id: Id<Costs>, wanted: Match) -> Cost {
  _ = find_correctable(edit tx, staff, id)
  tx.must_change("""
    update {access.portions(staff)} set category = {wanted.category}
    where cost_id = {id} and job_id = {wanted.job_id}
    """)
  costs.show_cost(staff, edit tx, id)
}
