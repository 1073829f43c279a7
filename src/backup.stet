// A job's backup lists the suppliers' bills behind the lines that its client repays at cost. It
// only divides what's on the client's bill among them, so it shows nothing that the agency absorbs.
import json { Json }
import sql { Row }
import server/db { Page, Tx }
import server/http
import server/row_ids { Id }
import server/verbs { Verbs }
import ./access { Costs, Jobs, Viewer }
import ./bills { BillLine }
import ./category { Category }
import ./fields { Paging }
import ./money { Egp }
import ./reports

pub fn add_routes(edit router: http.Router<Text>) {
  router.query("GET /jobs/:id/backup", list_backup)
}

// The amount is what the client is charged, which may be less than the job's portion.
data Item is Json, Row {
  cost_id: Id<Costs>,
  category: Text,
  payee: Text,
  reference: Text,
  amount: Egp,
}

// A portion's category, as it was saved and as it's read. Those differ in some old rows, and the
// database doesn't know which spellings count as the same.
data Spelling is Row { saved: Text, category: Category }

// The portions that were saved with this spelling are on this line of the bill.
data Repaid { spelling: Spelling, line: BillLine }

fn list_backup(viewer: Viewer, edit tx: Tx, id: Id<Jobs>, paging: Paging) -> Page<Item> {
  bill = reports.show_bill(viewer, edit tx, id)
  spellings = tx.all<Spelling>(
    "select distinct category as saved, category from {access.saved_categories(viewer, id)}"
  )
  items = share_out(viewer, id, repaid_at_cost(bill.lines, spellings))
  tx.page<Item>(items, "cost_id", paging.page())
}

// What each of these lines bills goes to its costs, lowest id first, until none is left. The client
// may be shown these items, since the rest of what the line cost isn't in them.
fn share_out(viewer: Viewer, job_id: Id<Jobs>, repaid: [Repaid]) -> sql.Rows<Item> {
  saved = repaid.map(row => row.spelling.saved)
  shown = repaid.map(row => "{row.line.category}")
  billable = repaid.map(row => row.line.billable)
  """
    select cost_id, category, payee, reference, least(amount, left_to_bill) as amount
    from (
      select portion.cost_id, line.shown as category, portion.payee, portion.reference, portion.amount,
        line.billable + portion.amount
          - sum(portion.amount) over (partition by line.shown order by portion.cost_id) as left_to_bill
      from {access.spent_portions(viewer, job_id)} portion
        join unnest({saved}::text[], {shown}::text[], {billable}::numeric[]) line (saved, shown, billable)
          on line.saved = portion.category
      where portion.amount > 0) spent
    where left_to_bill > 0
    """
}

fn repaid_at_cost(lines: [BillLine], spellings: [Spelling]) -> List<Repaid> {
  // A spelling only goes to a line of its own category, and one that the client repays at cost.
  claim every repaid in result {
    lines.has(repaid.line)
      and repaid.line.treatment is :reimbursable
      and repaid.line.category.key == repaid.spelling.category.key
  }

  // No spelling is missed. A bill has only one line for each category.
  claim every spelling in spellings {
    key = spelling.category.key
    result.any(repaid => repaid.spelling == spelling)
      or lines.all(line => line.category.key != key)
      or lines.any(line => line.category.key == key and line.treatment is not :reimbursable)
  }

  spellings.filter_map(spelling => {
    line = try lines.first_where(line => line.category.key == spelling.category.key)
    if line.treatment is :reimbursable { Repaid { spelling, line } } else { none }
  })
}
