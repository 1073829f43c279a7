// A cost is an order, a bill or one line of a paper, divided into a portion for each job that
// shares it.
import error
import format
import json { Json }
import sql { Row }
import server/db { Page, Tx }
import server/http { Created }
import server/row
import server/row_ids { Id }
import server/verbs { Verbs }
import ./access { Accounts, Advances, Costs, Jobs, Papers, Shoots, Staff }
import ./category { Category }
import ./fields { Name, Note, Paging }
import ./money { Amount, Egp, PositiveAmount }
import ./shares { Shares, Weight }
import ./shoots
import ./spelling

pub fn add_routes(edit router: http.Router<Text>) {
  router.query("GET /costs", list_costs)
  router.query("GET /costs/:id", show_cost)
  router.change("POST /shoots/:id/crew-bills", add_crew_bill)
}

pub type Kind = purchase_order | invoice | crew_bill | receipt
pub Kind is Json
pub Kind is Row

// Only an actual cost can be billed. A purchase order is `committed` until it's `invoiced`, and
// its invoices are the actual costs.
pub type CostStatus = committed | invoiced | actual | void
pub CostStatus is Json
pub CostStatus is Row

pub data Cost is Row {
  id: Id<Costs>,
  shoot_id: Id<Shoots>,
  kind: Kind,
  payee: Text,
  reference: Text,
  amount: PositiveAmount,
  description: Text,
  order_id: Id<Costs>?,       // of an invoice
  is_final: Bool?,            // of an invoice. One that isn't final is a part.
  advance_id: Id<Advances>?,  // of a receipt, or an invoice on a paper
  paper_id: Id<Papers>?,
  paper_line: Int?,
  status: CostStatus,
  remaining: Amount?,  // of an order
  entered_by: Id<Accounts>,
  entered_at: Moment,
  voided_by: Id<Accounts>?,
  voided_at: Moment?,
}

pub Cost is Json {
  is_final as "final"
  skip paper_line
}

pub Cost is row_ids.Searchable

pub data Portion is Json, Row { job_id: Id<Jobs>, weight: Weight, category: Category, amount: Egp }

// Only for replying. Other code works with a `Cost`, and reads its portions if it needs them.
pub data CostReply is Json { cost: format.Flat<Cost>, portions: List<Portion> }
pub CostReply is row_ids.Searchable { skip portions }

// ## Reading

pub fn with_remaining(staff: Staff) -> sql.Rows<Cost> {
  costs = access.costs(staff)
  """
    select cost.*,
      case when cost.kind = 'invoice' then not cost.is_part end as is_final,
      case
        when cost.status = 'committed' then greatest(0, cost.amount - (
          select coalesce(sum(invoice.amount), 0) from {costs} invoice
          where invoice.order_id = cost.id and invoice.status = 'actual'))
        when cost.kind = 'purchase_order' then 0
      end as remaining
    from {costs}
    """
}

pub fn find(edit tx: Tx, staff: Staff, id: Id<Costs>) -> Cost {
  error.found(tx.find<Cost>(with_remaining(staff), id))
}

pub fn portions_of(edit tx: Tx, staff: Staff, id: Id<Costs>) -> List<Portion> {
  tx.all<Portion>("select * from {access.portions(staff)} where cost_id = {id} order by job_id")
}

pub fn reply_for(edit tx: Tx, staff: Staff, cost: Cost) -> CostReply {
  CostReply { cost: format.Flat(cost), portions: portions_of(edit tx, staff, cost.id) }
}

pub fn show_cost(staff: Staff, edit tx: Tx, id: Id<Costs>) -> CostReply {
  reply_for(edit tx, staff, find(edit tx, staff, id))
}

data Filter is http.Query {
  shoot_id: Id<Shoots>?,
  job_id: Id<Jobs>?,
  advance_id: Id<Advances>?,
  status: CostStatus?,
}

fn list_costs(staff: Staff, edit tx: Tx, filter: Filter, paging: Paging) -> Page<Cost> {
  var rows = with_remaining(staff)
  if filter.shoot_id is some(id) { rows = rows.where("shoot_id = {id}") }
  if filter.advance_id is some(id) { rows = rows.where("advance_id = {id}") }
  if filter.status is some(status) { rows = rows.where("status = {status}") }
  if filter.job_id is some(id) {
    rows = rows.where(
      "id in (select portion.cost_id from {access.portions(staff)} where portion.job_id = {id})"
    )
  }

  tx.page<Cost>(rows, "id", paging.page())
}

// ## Entering

// A cost that's about to be saved. Its optional fields are for the same kinds as a `Cost`'s.
pub data Entry {
  shoot_id: Id<Shoots>,
  kind: Kind,
  payee: Text,
  reference: Text,
  amount: PositiveAmount,
  description: Text,
  order_id: Id<Costs>? = none,
  is_final: Bool? = none,
  advance_id: Id<Advances>? = none,
  on_paper: OnPaper? = none,
}

// Lines count from 1.
pub data OnPaper { paper_id: Id<Papers>, line: Int }

// With no shares of its own, a cost is divided by its shoot's.
pub data NewCost is Json {
  payee: Name,
  reference: Name,
  category: Category,
  amount: PositiveAmount,
  description: Note = "",
  shares: Shares?,
}

fn add_crew_bill(staff: Staff, edit tx: Tx, id: Id<Shoots>, new: NewCost) -> Created<CostReply> {
  Created(divide_and_enter(edit tx, staff, id, :crew_bill, new))
}

// Enters a purchase order, a crew bill, or a receipt for its advance.
pub fn divide_and_enter(
  edit tx: Tx,
  staff: Staff,
  shoot_id: Id<Shoots>,
  kind: Kind,
  new: NewCost,
  advance_id: Id<Advances>? = none,
) -> CostReply {
  NewCost { payee, reference, category, amount, description, shares: own } = new
  entry = Entry { shoot_id, kind, payee, reference, amount, description, advance_id }
  portions = divide(amount, category, shoots.shares_of(edit tx, staff, shoot_id), own)
  show_cost(staff, edit tx, enter(edit tx, staff, entry, portions))
}

pub fn divide(amount: Amount, category: Category, of_shoot: Shares, own: Shares?) -> List<Portion> {
  split = shares.chosen(of_shoot, own)
    else fail error.bad_request("Each share's job has to be on the shoot.", code: "not_on_shoot")
  amounts = shares.divide(amount, split)
  List.filled_by(split.size, i => {
    Portion { job_id: split[i].job_id, weight: split[i].weight, category, amount: amounts[i] }
  })
}

data Twin is Row { id: Id<Costs>, paper_id: Id<Papers>? }

pub fn refuse_duplicate(edit tx: Tx, staff: Staff, payee: Str, reference: Str, is_order: Bool) {
  twin = tx.one<Twin>("""
    select id, paper_id from {access.costs(staff)}
    where payee_key = {spelling.key(payee)} and reference_key = {spelling.key(reference)}
      and (kind = 'purchase_order') = {is_order} and status <> 'void' and coalesce(paper_line, 1) = 1
    """)
    else return
  if twin.paper_id is some(id) {
    fail error.conflict("That's already paper {id}.", code: "duplicate")
  }

  fail error.conflict("That's already cost {twin.id}.", code: "duplicate")
}

data PortionRow is Row { cost_id: Id<Costs>, portion: Portion }

// A paper is checked for being a duplicate once, before its lines are entered in their order.
pub fn enter(edit tx: Tx, staff: Staff, entry: Entry, portions: [Portion]) -> Id<Costs> {
  is_order = entry.kind is :purchase_order
  if entry.on_paper is none {
    refuse_duplicate(edit tx, staff, entry.payee, entry.reference, is_order)
  }

  costs = access.costs(staff)
  (payee_key, reference_key) = (spelling.key(entry.payee), spelling.key(entry.reference))
  status: CostStatus = if is_order { :committed } else { :actual }
  id = row.required(tx.execute_one<Id<Costs>>("""
    insert into {costs}
      (shoot_id, kind, status, payee, payee_key, reference, reference_key, amount, description,
       order_id, is_part, advance_id, paper_id, paper_line, entered_by)
    values
      ({entry.shoot_id}, {entry.kind}, {status}, {entry.payee}, {payee_key}, {entry.reference},
       {reference_key}, {entry.amount}, {entry.description}, {entry.order_id},
       {entry.is_final == false}, {entry.advance_id}, {entry.on_paper?.paper_id},
       {entry.on_paper?.line}, {access.account_id(staff.id)})
    returning id
    """))
  _ = tx.insert_all(
    access.portions(staff),
    portions.map(portion => PortionRow { cost_id: id, portion }),
  )
  id
}
