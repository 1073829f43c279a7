// A job's settlement as it stands: in full for the agency, and as a bill for its client.
import format
import json { Json }
import server/db { Tx }
import server/http
import server/row_ids { Id }
import server/verbs { Verbs }
import ./access { Estimates, Jobs, Staff, Viewer }
import ./category { Category }
import ./estimates { Line }
import ./jobs { Job }
import ./money { Egp }
import ./settlement { Books, Charge, Figures, Request, Settled, Treatment }

pub fn add_routes(edit router: http.Router<Text>) {
  router.query("GET /jobs/:id/actuals", show_actuals)
  router.query("GET /jobs/:id/bill", show_bill)
}

fn settle_job(edit tx: Tx, viewer: Viewer, job: Job) -> List<Settled> {
  lines = match estimates.approved_for(edit tx, viewer, job.id) {
    some(estimate_id) => estimates.lines_of(edit tx, viewer, estimate_id)
    none => List<Line>()
  }

  overruns = tx.all<Request>("""
    select category, status, sum(amount) as amount from {access.visible_overruns(viewer)}
    where job_id = {job.id} group by category, status order by category
    """)
  charges = tx.all<Charge>(access.charges_to_settle(viewer, job.id))
  settlement.settle(Books { lines, overruns, charges })
}

// ## For the agency

data ActualsLine is Json { category: Category, treatment: Treatment, figures: format.Flat<Figures> }
data Actuals is Json { job: Job, lines: List<ActualsLine>, totals: Figures }

fn show_actuals(staff: Staff, edit tx: Tx, id: Id<Jobs>) -> Actuals {
  job = jobs.find(edit tx, staff, id)
  settled = settle_job(edit tx, access.as_viewer(staff), job)
  lines = settled.map(line => ActualsLine {
    category: line.category,
    treatment: line.treatment,
    figures: format.Flat(line.figures),
  })

  Actuals { job, lines, totals: totals(settled) }
}

fn totals(lines: [Settled]) -> Figures {
  Figures {
    estimate: lines.sum(line => line.figures.estimate),
    overruns: lines.sum(line => line.figures.overruns),
    committed: lines.sum(line => line.figures.committed),
    actual: lines.sum(line => line.figures.actual),
    billable: lines.sum(line => line.figures.billable),
    billable_overrun: lines.sum(line => line.figures.billable_overrun),
    absorbed: lines.sum(line => line.figures.absorbed),
    saved: lines.sum(line => line.figures.saved),
  }
}

// ## For the client
// A bill has no field for what a line cost, and no line for a cost that the client didn't approve.

data BillLine is Json {
  category: Category,
  treatment: Treatment,
  estimate: Egp,
  overruns: Egp,
  billable: Egp,
}

data Bill is Json { job: Job, lines: List<BillLine>, total: Egp }

fn show_bill(viewer: Viewer, edit tx: Tx, id: Id<Jobs>) -> Bill {
  job = jobs.show_job(viewer, edit tx, id)
  lines =
    settle_job(edit tx, viewer, job).filter(line => line.treatment is not :unmatched).map(bill_line)
  total = lines.sum(line => line.billable)
  Bill { job, lines, total }
}

fn bill_line(line: Settled) -> BillLine {
  Figures { estimate, overruns, billable, .. } = line.figures
  BillLine { category: line.category, treatment: line.treatment, estimate, overruns, billable }
}
