// A job's backup lists the suppliers' bills behind the lines that its client repays at cost. It
// only divides what's on the client's bill among them, so it shows nothing that the agency absorbs.
import json { Json }
import sql { Row }
import server/db { Page, Tx }
import server/http
import server/row_ids { Id }
import server/verbs { Verbs }
import ./access { Costs, Jobs, Viewer }
import ./bills { BillLine }
import ./category { Category }
import ./fields { Paging }
import ./money { Egp }
import ./reports

pub fn add_routes(edit router: http.Router<Text>) {
  router.query("GET /jobs/:id/backup", list_backup)
}

// The amount is what the client is charged, which may be less than the job's portion.
pub data Item is Json, Row {
  cost_id: Id<Costs>,
  category: Text,
  payee: Text,
  reference: Text,
  amount: Egp,
}

// A portion's category, as it was saved and as it's read. Those differ in some old rows, and the
// database doesn't know which spellings count as the same.
pub data Spelling is Row { saved: Text, category: Category }

// The portions that were saved with this spelling are on this line of the bill.
pub data Repaid { spelling: Spelling, line: BillLine }

fn list_backup(viewer: Viewer, edit tx: Tx, id: Id<Jobs>, paging: Paging) -> Page<Item> {
  bill = reports.show_bill(viewer, edit tx, id)
  spellings = tx.all<Spelling>(access.spellings_to_match(viewer, id))
  items = access.repaid_costs(viewer, id, repaid_at_cost(bill.lines, spellings))
  tx.page<Item>(items, "cost_id", paging.page())
}

fn repaid_at_cost(lines: [BillLine], spellings: [Spelling]) -> List<Repaid> {
  // A spelling only goes to a line of its own category, and one that the client repays at cost.
  claim every repaid in result {
    lines.has(repaid.line)
      and repaid.line.treatment is :reimbursable
      and repaid.line.category.key == repaid.spelling.category.key
  }

  // No spelling is missed. A bill has only one line for each category.
  claim every spelling in spellings {
    key = spelling.category.key
    result.any(repaid => repaid.spelling == spelling)
      or lines.all(line => line.category.key != key)
      or lines.any(line => line.category.key == key and line.treatment is not :reimbursable)
  }

  spellings.filter_map(spelling => {
    line = try lines.first_where(line => line.category.key == spelling.category.key)
    if line.treatment is :reimbursable { Repaid { spelling, line } } else { none }
  })
}
