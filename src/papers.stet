// A paper is a supplier's bill with several lines. Each line is a cost, and they're entered and
// voided together.
import error
import format
import json { Json }
import sql { Row }
import server/db { Tx }
import server/http { Created }
import server/row
import server/row_ids { Id }
import server/verbs { Verbs }
import ./access { Papers, Shoots, Staff }
import ./category { Category }
import ./corrections
import ./costs { Cost, CostStatus, Entry }
import ./fields { Name, Note }
import ./money { Egp, PositiveAmount }
import ./shares { Shares }
import ./shoots

pub fn add_routes(edit router: http.Router<Text>) {
  router.query("GET /papers/:id", show_paper)
  router.change("POST /shoots/:id/papers", add_paper)
  router.change("POST /papers/:id/void", void_paper)
}

data Heading is Json, Row {
  id: Id<Papers>,
  shoot_id: Id<Shoots>,
  payee: Text,
  reference: Text,
  total: PositiveAmount,
}

data Paper is Json { heading: format.Flat<Heading>, status: CostStatus, costs: List<Cost> }

// A paper's status is that of its lines, which the database keeps the same.
fn with_lines(heading: Heading, lines: List<Cost>) -> Paper {
  first = lines.first() else panic("a paper's lines add up to its total, which isn't 0")
  Paper { heading: format.Flat(heading), status: first.heading.value.status, costs: lines }
}

fn show_paper(staff: Staff, edit tx: Tx, id: Id<Papers>) -> Paper {
  heading = error.found(tx.find<Heading>(access.papers(staff), id))
  with_lines(
    heading,
    costs.lines_of(edit tx, staff, id).map(line => costs.show_cost(staff, edit tx, line)),
  )
}

data NewLine is Json {
  amount: PositiveAmount,
  description: Note = "",
  category: Category,
  shares: Shares?,
}

type NewLines = List<NewLine> where 1 <= it.size <= 100, "must have 1 to 100 lines"

data NewPaper is Json { payee: Name, reference: Name, total: PositiveAmount, lines: NewLines }

fn add_paper(staff: Staff, edit tx: Tx, id: Id<Shoots>, new: NewPaper) -> Created<Paper> {
  of_shoot = shoots.shares_of(edit tx, staff, id)
  sum = new.lines.sum(line => Egp(line.amount))
  error.check(sum == new.total, "The lines add up to {sum}.", code: "wrong_total")
  divided = new.lines.map(line => costs.divide(line.amount, line.category, of_shoot, line.shares))
  costs.refuse_duplicate(edit tx, staff, new.payee, new.reference, is_order: false)

  heading = row.required(tx.execute_one<Heading>("""
    insert into {access.papers(staff)} (shoot_id, payee, reference, total)
    values ({id}, {new.payee}, {new.reference}, {new.total}) returning *
    """))
  var lines = List<Cost>()
  for at, line in new.lines {
    entry = Entry {
      shoot_id: id,
      kind: :crew_bill,
      payee: new.payee,
      reference: new.reference,
      amount: line.amount,
      description: line.description,
      paper_id: heading.id,
    }

    lines.push(costs.enter(edit tx, staff, entry, divided[at]))
  }

  Created(with_lines(heading, lines))
}

fn void_paper(staff: Staff, edit tx: Tx, id: Id<Papers>) -> Paper {
  paper = show_paper(staff, edit tx, id)
  if paper.status is :void { fail error.conflict("That paper is void.", code: "void") }
  for line in paper.costs { corrections.void(edit tx, staff, line.heading.value) }
  show_paper(staff, edit tx, id)
}
