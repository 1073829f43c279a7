// Finance hands someone cash for a shoot. They account for it with receipts, and return the rest.
import error
import format
import json { Json }
import sql { Row }
import server/db { Page, Tx }
import server/http { Created }
import server/row
import server/row_ids { Id }
import server/verbs { Verbs }
import ./access { Accounts, Advances, CashRecords, Finance, Shoots, Staff }
import ./costs { CostReply, NewCost }
import ./fields { Name, Note, Paging }
import ./money { Egp, PositiveAmount }
import ./shoots

pub fn add_routes(edit router: http.Router<Text>) {
  router.query("GET /shoots/:id/advances", list_advances)
  router.query("GET /advances/:id", show_advance)
  router.query("GET /advances/:id/cash", list_cash)
  router.change("POST /shoots/:id/advances", add_advance)
  router.change("POST /advances/:id/receipts", add_receipt)
  router.change("POST /advances/:id/returns", return_cash)
  router.change("POST /advances/:id/top-ups", top_up)
}

pub data Advance is Json, Row {
  id: Id<Advances>,
  shoot_id: Id<Shoots>,
  holder: Text,
  issued_by: Id<Accounts>,
  issued_at: Moment,
  amount: Egp,
  topped_up: Egp,
  spent: Egp,
  returned: Egp,
}

// The balance is the cash that the holder should still have. If it's negative, they spent their
// own, and the agency owes it to them.
pub data Standing is Json { advance: format.Flat<Advance>, balance: Egp }

pub fn Advance.balance(self) -> Egp { @amount + @topped_up - @spent - @returned }

pub fn Advance.standing(self) -> Standing {
  Standing { advance: format.Flat(self), balance: @balance() }
}

pub fn with_totals(staff: Staff) -> sql.Rows<Advance> {
  cash = access.cash_records(staff)
  """
    select advance.*,
      (select coalesce(sum(cash_move.amount), 0) from {cash}
        where cash_move.advance_id = advance.id and cash_move.kind = 'top_up') as topped_up,
      (select coalesce(sum(cost.amount), 0) from {access.costs(staff)}
        where cost.advance_id = advance.id and cost.status = 'actual') as spent,
      (select coalesce(sum(cash_move.amount), 0) from {cash}
        where cash_move.advance_id = advance.id and cash_move.kind = 'cash_return') as returned
    from {access.advances(staff)}
    """
}

fn find(edit tx: Tx, staff: Staff, id: Id<Advances>) -> Advance {
  error.found(tx.find<Advance>(with_totals(staff), id))
}

fn show_advance(staff: Staff, edit tx: Tx, id: Id<Advances>) -> Standing {
  find(edit tx, staff, id).standing()
}

fn list_advances(staff: Staff, edit tx: Tx, id: Id<Shoots>, paging: Paging) -> Page<Standing> {
  _ = shoots.shares_of(edit tx, staff, id)
  page = tx.page<Advance>(with_totals(staff).where("shoot_id = {id}"), "id", paging.page())
  Page { items: page.items.map(advance => advance.standing()), next: page.next }
}

data NewAdvance is Json { holder: Name, amount: PositiveAmount }

fn add_advance(
  finance: Finance,
  edit tx: Tx,
  id: Id<Shoots>,
  new: NewAdvance,
) -> Created<Standing> {
  _ = shoots.shares_of(edit tx, finance.staff, id)
  added = row.required(tx.execute_one<Id<Advances>>("""
    insert into {access.editable_advances(finance)} (shoot_id, holder, amount, issued_by)
    values ({id}, {new.holder}, {new.amount}, {finance.account_id}) returning id
    """))
  Created(show_advance(finance.staff, edit tx, added))
}

fn add_receipt(staff: Staff, edit tx: Tx, id: Id<Advances>, new: NewCost) -> Created<CostReply> {
  shoot_id =
    error.found(tx.one<Id<Shoots>>("select shoot_id from {access.advances(staff)} where id = {id}"))
  Created(costs.divide_and_enter(edit tx, staff, shoot_id, :receipt, new, advance_id: id))
}

// ## Cash that changes hands after the advance

type CashKind = cash_return | top_up
CashKind is Json
CashKind is Row

data NewCashRecord is Json { amount: PositiveAmount, note: Note = "" }

data CashRecord is Json, Row {
  id: Id<CashRecords>,
  kind: CashKind,
  amount: Egp,
  note: Text,
  recorded_by: Id<Accounts>,
  recorded_at: Moment,
}

fn list_cash(staff: Staff, edit tx: Tx, id: Id<Advances>, paging: Paging) -> Page<CashRecord> {
  advance = find(edit tx, staff, id)
  tx.page<CashRecord>(
    access.cash_records(staff).where("advance_id = {advance.id}"),
    "id",
    paging.page(),
  )
}

fn return_cash(
  finance: Finance,
  edit tx: Tx,
  id: Id<Advances>,
  new: NewCashRecord,
) -> Created<Standing> {
  advance = find(edit tx, finance.staff, id)
  if new.amount > advance.balance() {
    fail error.conflict("The advance's balance is {advance.balance()}.", code: "more_than_held")
  }

  Created(record_cash(edit tx, finance, advance, :cash_return, new))
}

fn top_up(
  finance: Finance,
  edit tx: Tx,
  id: Id<Advances>,
  new: NewCashRecord,
) -> Created<Standing> {
  advance = find(edit tx, finance.staff, id)
  Created(record_cash(edit tx, finance, advance, :top_up, new))
}

fn record_cash(
  edit tx: Tx,
  finance: Finance,
  advance: Advance,
  kind: CashKind,
  new: NewCashRecord,
) -> Standing {
  tx.execute("""
    insert into {access.editable_cash_records(finance)} (advance_id, kind, amount, note, recorded_by)
    values ({advance.id}, {kind}, {new.amount}, {new.note}, {finance.account_id})
    """)
  show_advance(finance.staff, edit tx, advance.id)
}
