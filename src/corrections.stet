// A cost's amounts never change. A wrong one is voided and entered again, so both stay on record.
import error
import json { Json }
import sql { Row }
import server/db { Page, Tx }
import server/http
import server/row_ids { Id }
import server/verbs { Verbs }
import ./access { Accounts, Costs, Jobs, Moves, Staff }
import ./category { Category }
import ./costs { Cost, CostReply, CostStatus }
import ./fields { Paging }
import ./jobs
import ./money { Egp }
import ./orders
import ./requests { NoBody }

pub fn add_routes(edit router: http.Router<Text>) {
  router.query("GET /jobs/:id/moves", list_moves)
  router.change("POST /costs/:id/void", void_cost)
  router.change("POST /costs/:id/match", match_portion)
}

fn check_correctable(status: CostStatus) {
  match status {
    :committed | :actual => {}
    :invoiced =>
      fail error.conflict("That order is invoiced, so correct its invoice.", code: "invoiced")
    :void => fail error.conflict("That cost is void.", code: "void")
  }
}

fn void_cost(staff: Staff, edit tx: Tx, id: Id<Costs>, _: NoBody) -> CostReply {
  cost = costs.find(edit tx, staff, id)
  if cost.paper_id is some(paper_id) {
    fail error.conflict("That's a line of paper {paper_id}, so void all of it.", code: "on_paper")
  }

  check_correctable(cost.status)
  if cost.kind is :purchase_order and orders.counted_costs(edit tx, staff, id) != [id] {
    fail error.conflict("That order is partly invoiced, so void its parts first.", code: "invoiced")
  }

  void(edit tx, staff, cost)
  costs.show_cost(staff, edit tx, id)
}

// Voiding a final invoice leaves its order waiting for another.
pub fn void(edit tx: Tx, staff: Staff, cost: Cost) {
  tx.must_change("""
    update {access.costs(staff)}
    set status = 'void', voided_by = {access.account_id(staff.id)}, voided_at = now()
    where id = {cost.id}
    """)
  if cost.order_id is some(order_id) {
    if cost.is_final == true { reopen_order(edit tx, staff, order_id, cost.id) }
    orders.divide_remaining(edit tx, staff, order_id)
  }
}

// The order takes the invoice's categories, so the next invoice keeps its matches.
fn reopen_order(edit tx: Tx, staff: Staff, order_id: Id<Costs>, invoice_id: Id<Costs>) {
  portions = access.portions(staff)
  tx.must_change("update {access.costs(staff)} set status = 'committed' where id = {order_id}")
  tx.execute("""
    update {portions} set category = (
      select billed.category from {portions} billed
      where billed.cost_id = {invoice_id} and billed.job_id = portion.job_id)
    where cost_id = {order_id} and (job_id, category) not in (
      select billed.job_id, billed.category from {portions} billed where billed.cost_id = {invoice_id})
    """)
}

data Match is Json { job_id: Id<Jobs>, category: Category }

// Clients' estimates may call the same thing by different names, so each portion has its own
// category. An order and its invoices move together.
fn match_portion(staff: Staff, edit tx: Tx, id: Id<Costs>, wanted: Match) -> CostReply {
  cost = costs.find(edit tx, staff, id)
  check_correctable(cost.status)
  shared = costs.portions_of(edit tx, staff, id)
  portion = error.found(shared.first_where(portion => portion.job_id == wanted.job_id))
  is_move = portion.category.key != wanted.category.key
  order_id = if cost.kind is :purchase_order { id } else { cost.order_id }
  moved: List<Id<Costs>> = if order_id is some(order) {
    orders.counted_costs(edit tx, staff, order)
  } else {
    [id]
  }

  portions = access.portions(staff)
  if is_move {
    tx.execute("""
      insert into {access.moves(staff)} (cost_id, job_id, from_category, to_category, amount, moved_by)
      select cost_id, job_id, category, {wanted.category}, coalesce(remaining, amount),
        {access.account_id(staff.id)}
      from {portions} where cost_id = any({moved}) and job_id = {wanted.job_id} order by cost_id
      """)
  }

  // It's this update that a closed job refuses, even if it changes nothing.
  tx.must_change("""
    update {portions} set category = case when {is_move} then {wanted.category} else category end
    where cost_id = any({moved}) and job_id = {wanted.job_id}
    """)
  costs.show_cost(staff, edit tx, id)
}

// A match that changed a portion's category. The amount is that portion's, or for an order, the
// job's share of what remained.
data Move is Row {
  id: Id<Moves>,
  cost_id: Id<Costs>,
  from_category: Category,
  to_category: Category,
  amount: Egp,
  moved_by: Id<Accounts>,
  moved_at: Moment,
}

Move is Json {
  from_category as "from"
  to_category as "to"
}

fn list_moves(staff: Staff, edit tx: Tx, id: Id<Jobs>, paging: Paging) -> Page<Move> {
  job = jobs.find(edit tx, staff, id)
  tx.page<Move>(access.moves(staff).read_only().where("job_id = {job.id}"), "id", paging.page())
}
