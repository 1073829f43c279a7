// A cost is one piece of paper, divided into a portion for each job that shares it.
import error
import format
import json { Json }
import sql { Row }
import server/db { Page, Tx }
import server/http { Created }
import server/row
import server/row_ids { Id }
import server/verbs { Verbs }
import ./access { Accounts, Advances, Costs, Jobs, Shoots, Staff }
import ./category { Category }
import ./fields { Name, Note, Paging }
import ./money { Amount, Egp, PositiveAmount }
import ./shares { Shares, Weight }
import ./shoots
import ./spelling

pub fn add_routes(edit router: http.Router<Text>) {
  router.query("GET /costs", list_costs)
  router.query("GET /costs/:id", show_cost)
  router.change("POST /shoots/:id/crew-bills", add_crew_bill)
}

pub type Kind = purchase_order | invoice | crew_bill | receipt
pub Kind is Json
pub Kind is Row

// Only an actual cost can be billed. A purchase order is `committed` until it's `invoiced`, and
// its invoices are the actual costs.
pub type CostStatus = committed | invoiced | actual | void
pub CostStatus is Json
pub CostStatus is Row

// What a producer enters.
pub data Entry is Row {
  shoot_id: Id<Shoots>,
  kind: Kind,
  payee: Text,
  reference: Text,
  amount: PositiveAmount,
  description: Text,
  order_id: Id<Costs>? = none,       // of an invoice
  is_final: Bool? = none,            // of an invoice. One that isn't final is a part.
  advance_id: Id<Advances>? = none,  // of a receipt
}

pub Entry is Json { is_final as "final" }

pub data Heading is Json, Row {
  id: Id<Costs>,
  entry: format.Flat<Entry>,
  status: CostStatus,
  remaining: Amount?,  // of an order
  entered_by: Id<Accounts>,
  entered_at: Moment,
  voided_by: Id<Accounts>?,
  voided_at: Moment?,
}

pub data Portion is Json, Row { job_id: Id<Jobs>, weight: Weight, category: Category, amount: Egp }

pub data Cost is Json { heading: format.Flat<Heading>, portions: List<Portion> }
pub Cost is row_ids.Searchable { skip portions }

pub fn headings(staff: Staff) -> sql.Rows<Heading> {
  costs = access.costs(staff)
  """
    select cost.*,
      case when cost.kind = 'invoice' then not cost.is_part end as is_final,
      case
        when cost.status = 'committed' then greatest(0, cost.amount - (
          select coalesce(sum(invoice.amount), 0) from {costs} invoice
          where invoice.order_id = cost.id and invoice.status = 'actual'))
        when cost.kind = 'purchase_order' then 0
      end as remaining
    from {costs}
    """
}

data Filter is http.Query {
  shoot_id: Id<Shoots>?,
  job_id: Id<Jobs>?,
  advance_id: Id<Advances>?,
  status: CostStatus?,
}

fn list_costs(staff: Staff, edit tx: Tx, filter: Filter, paging: Paging) -> Page<Heading> {
  var rows = headings(staff)
  if filter.shoot_id is some(id) { rows = rows.where("shoot_id = {id}") }
  if filter.advance_id is some(id) { rows = rows.where("advance_id = {id}") }
  if filter.status is some(status) { rows = rows.where("status = {status}") }
  if filter.job_id is some(id) {
    rows = rows.where(
      "id in (select portion.cost_id from {access.portions(staff)} where portion.job_id = {id})"
    )
  }

  tx.page<Heading>(rows, "id", paging.page())
}

pub fn show_cost(staff: Staff, edit tx: Tx, id: Id<Costs>) -> Cost {
  heading = error.found(tx.find<Heading>(headings(staff), id))
  portions =
    tx.all<Portion>("select * from {access.portions(staff)} where cost_id = {id} order by job_id")
  Cost { heading: format.Flat(heading), portions }
}

// With no shares of its own, a cost is divided by its shoot's.
pub data NewCost is Json {
  payee: Name,
  reference: Name,
  category: Category,
  amount: PositiveAmount,
  description: Note = "",
  shares: Shares?,
}

fn add_crew_bill(staff: Staff, edit tx: Tx, id: Id<Shoots>, new: NewCost) -> Created<Cost> {
  Created(divide_and_enter(edit tx, staff, new, new.entry(id, :crew_bill)))
}

pub fn NewCost.entry(self, shoot_id: Id<Shoots>, kind: Kind) -> Entry {
  Entry {
    shoot_id,
    kind,
    payee: @payee,
    reference: @reference,
    amount: @amount,
    description: @description,
  }
}

pub fn divide_and_enter(edit tx: Tx, staff: Staff, new: NewCost, entry: Entry) -> Cost {
  split = shares.chosen(shoots.shares_of(edit tx, staff, entry.shoot_id), new.shares)
    else fail error.bad_request("Each share's job has to be on the shoot.", code: "not_on_shoot")
  amounts = shares.divide(new.amount, split)
  portions = List.filled_by(split.size, i => {
    Portion {
      job_id: split[i].job_id,
      weight: split[i].weight,
      category: new.category,
      amount: amounts[i],
    }
  })

  enter(edit tx, staff, entry, portions)
}

data PortionRow is Row { cost_id: Id<Costs>, portion: Portion }

pub fn enter(edit tx: Tx, staff: Staff, entry: Entry, portions: [Portion]) -> Cost {
  costs = access.costs(staff)
  (payee_key, reference_key) = (spelling.key(entry.payee), spelling.key(entry.reference))
  is_order = entry.kind is :purchase_order
  twin = tx.one<Int>("""
    select id from {costs} where payee_key = {payee_key} and reference_key = {reference_key}
      and (kind = 'purchase_order') = {is_order} and status <> 'void'
    """)
  if twin is some(id) {
    fail error.conflict("That's already cost {id}.", code: "duplicate")
  }

  status: CostStatus = if is_order { :committed } else { :actual }
  id = row.required(tx.execute_one<Id<Costs>>("""
    insert into {costs}
      (shoot_id, kind, status, payee, payee_key, reference, reference_key, amount, description,
       order_id, is_part, advance_id, entered_by)
    values
      ({entry.shoot_id}, {entry.kind}, {status}, {entry.payee}, {payee_key}, {entry.reference},
       {reference_key}, {entry.amount}, {entry.description}, {entry.order_id},
       {entry.is_final == false}, {entry.advance_id}, {access.account_id(staff.id)})
    returning id
    """))
  _ = tx.insert_all(
    access.portions(staff),
    portions.map(portion => PortionRow { cost_id: id, portion }),
  )
  show_cost(staff, edit tx, id)
}
