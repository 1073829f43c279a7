// A paper is a supplier's bill with several lines. Each line is a cost, and they're entered and
// voided together.
import error
import format
import json { Json }
import sql { Row }
import server/db { Tx }
import server/http { Created }
import server/row
import server/row_ids { Id }
import server/verbs { Verbs }
import ./access { Advances, Costs, Papers, Shoots, Staff }
import ./category { Category }
import ./corrections
import ./costs { Cost, CostReply, CostStatus, Entry, OnPaper, Portion }
import ./fields { Name, Note }
import ./money { Egp, PositiveAmount }
import ./orders { NewInvoice }
import ./requests { NoBody }
import ./shares { Shares }
import ./shoots
import ./spelling

pub fn add_routes(edit router: http.Router<Text>) {
  router.query("GET /papers/:id", show_paper)
  router.change("POST /shoots/:id/papers", add_paper)
  router.change("POST /papers/:id/void", void_paper)
}

data Paper is Json, Row {
  id: Id<Papers>,
  shoot_id: Id<Shoots>,
  payee: Text,
  reference: Text,
  total: PositiveAmount,
  advance_id: Id<Advances>?,
}

data PaperReply is Json { paper: format.Flat<Paper>, status: CostStatus, costs: List<CostReply> }

fn find(edit tx: Tx, staff: Staff, id: Id<Papers>) -> Paper {
  error.found(tx.find<Paper>(access.papers(staff), id))
}

fn lines_of(edit tx: Tx, staff: Staff, paper: Paper) -> List<Cost> {
  tx.all<Cost>(
    "select * from {costs.with_remaining(staff)} where paper_id = {paper.id} order by paper_line"
  )
}

// A paper's status is that of its lines, which the database keeps the same.
fn status_of(lines: [Cost]) -> CostStatus {
  first = lines.first() else panic("a paper's lines add up to its total, which isn't 0")
  first.status
}

fn reply_for(edit tx: Tx, staff: Staff, paper: Paper) -> PaperReply {
  lines = lines_of(edit tx, staff, paper)
  PaperReply {
    paper: format.Flat(paper),
    status: status_of(lines),
    costs: lines.map(line => costs.reply_for(edit tx, staff, line)),
  }
}

fn show_paper(staff: Staff, edit tx: Tx, id: Id<Papers>) -> PaperReply {
  reply_for(edit tx, staff, find(edit tx, staff, id))
}

data NewLine {
  amount: PositiveAmount,
  description: Note = "",
  category: Category?,
  shares: Shares?,
  order_id: Id<Costs>?,
  is_final: Bool?,
}

NewLine is Json { is_final as "final" }

type NewLines = List<NewLine> where 1 <= it.size <= 100, "must have 1 to 100 lines"

data NewPaper is Json {
  payee: Name,
  reference: Name,
  total: PositiveAmount,
  advance_id: Id<Advances>?,
  lines: NewLines,
}

// A line is divided under its own category, or else as its order is.
type Division = own(List<Portion>) | by_order(Cost)

fn add_paper(staff: Staff, edit tx: Tx, id: Id<Shoots>, new: NewPaper) -> Created<PaperReply> {
  // No line is entered unless the lines add up to the total, and the paper was found to be new.
  claim before costs.enter(_, _, _, _) {
    new.lines.sum(line => Egp(line.amount)) == new.total
      and costs.refuse_duplicate(_, _, new.payee, new.reference, false) returned _
  }

  divisions = check_paper(edit tx, staff, id, new)
  costs.refuse_duplicate(edit tx, staff, new.payee, new.reference, is_order: false)

  paper = row.required(tx.execute_one<Paper>("""
    insert into {access.papers(staff)} (shoot_id, payee, reference, total, advance_id)
    values ({id}, {new.payee}, {new.reference}, {new.total}, {new.advance_id}) returning *
    """))
  for at, line in new.lines {
    NewLine { amount, description, .. } = line
    on_paper = OnPaper { paper_id: paper.id, line: at + 1 }
    match divisions[at] {
      :own(portions) => {
        entry = Entry {
          shoot_id: id,
          kind: if new.advance_id is none { :crew_bill } else { :receipt },
          payee: new.payee,
          reference: new.reference,
          amount,
          description,
          advance_id: new.advance_id,
          on_paper,
        }

        _ = costs.enter(edit tx, staff, entry, portions)
      }
      :by_order(order) => {
        is_final = line.is_final else true
        invoice = NewInvoice { reference: new.reference, amount, description, is_final }
        _ = orders.enter_invoice(edit tx, staff, order, invoice, on_paper, new.advance_id)
      }
    }
  }

  Created(reply_for(edit tx, staff, paper))
}

// Refuses a paper that could never be taken as it's written, or says how each line is divided.
fn check_paper(edit tx: Tx, staff: Staff, id: Id<Shoots>, new: NewPaper) -> List<Division> {
  claim if succeeds {
    result.size == new.lines.size and every at in 0..result.size {
      if result[at] is :own(portions) {
        portions.sum(portion => portion.amount) == new.lines[at].amount
      }
    }
  }

  of_shoot = shoots.shares_of(edit tx, staff, id)
  sum = new.lines.sum(line => Egp(line.amount))
  error.check(sum == new.total, "The lines add up to {sum}.", code: "wrong_total")

  order_ids = new.lines.filter_map(line => line.order_id)
  error.check(Set.of(order_ids).size == order_ids.size, "An order can only be named once.")
  if new.advance_id is some(advance_id) {
    shoot_id =
      tx.one<Id<Shoots>>("select shoot_id from {access.advances(staff)} where id = {advance_id}")
    error.check(shoot_id == id, "The advance has to be this shoot's.")
  }

  new.lines.map(line => match (line.category, line.order_id) {
    (some(category), none) if line.is_final is none =>
      Division.own(costs.divide(line.amount, category, of_shoot, line.shares))
    (none, some(order_id)) if line.shares is none =>
      Division.by_order(find_order(edit tx, staff, order_id, id, new.payee))
    else => fail error.bad_request(
      "A line has either `category` and any `shares`, or `order_id` and any `final`."
    )
  })
}

fn find_order(edit tx: Tx, staff: Staff, id: Id<Costs>, shoot_id: Id<Shoots>, payee: Str) -> Cost {
  ordered_from = tx.one<Text>("""
    select payee from {access.costs(staff)}
    where id = {id} and shoot_id = {shoot_id} and kind = 'purchase_order'
    """)
    else fail error.bad_request("Cost {id} isn't one of this shoot's orders.")
  error.check(spelling.key(ordered_from) == spelling.key(payee), "Order {id} is another payee's.")
  costs.find(edit tx, staff, id)
}

fn void_paper(staff: Staff, edit tx: Tx, id: Id<Papers>, _: NoBody) -> PaperReply {
  paper = find(edit tx, staff, id)
  lines = lines_of(edit tx, staff, paper)
  if status_of(lines) is :void { fail error.conflict("That paper is void.", code: "void") }
  for line in lines { corrections.void(edit tx, staff, line) }
  reply_for(edit tx, staff, paper)
}
