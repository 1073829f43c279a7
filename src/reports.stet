// A job's settlement as it stands: in full for the agency, and as a bill for its client.
import format
import json { Json }
import server/db { Tx }
import server/http
import server/row_ids { Id }
import server/verbs { Verbs }
import ./access { Estimates, Jobs, Staff, Viewer }
import ./bills { Bill }
import ./category { Category }
import ./estimates { Line }
import ./jobs { Job }
import ./settlement { Books, Charge, Figures, OverrunSum, Settled, Treatment }

pub fn add_routes(edit router: http.Router<Text>) {
  router.query("GET /jobs/:id/actuals", show_actuals)
  router.query("GET /jobs/:id/bill", show_bill)
}

fn books_of(edit tx: Tx, viewer: Viewer, job: Job) -> Books {
  // It has no refusal of its own, which could give away what it read.
  claim if fails {
    estimates.approved_for failed _ or estimates.lines_of failed _ or Tx.all failed _
  }

  lines = match estimates.approved_for(edit tx, viewer, job.id) {
    some(estimate_id) => estimates.lines_of(edit tx, viewer, estimate_id)
    none => List<Line>()
  }

  overruns = tx.all<OverrunSum>("""
    select category, status, sum(amount) as amount, min(id) as first_id
    from {access.visible_overruns(viewer)}
    where job_id = {job.id} group by category, status order by category
    """)

  // An open order counts for what remains of it, which is all of it until a part is invoiced.
  charges = tx.all<Charge>("""
    select category, status, min(cost_id) as first_id,
      sum(case status when 'committed' then coalesce(remaining, amount) else amount end) as amount
    from {access.portions_to_settle(viewer, job.id)}
    group by category, status order by category
    """)
  Books { lines, overruns, charges }
}

// ## For the agency

data ActualsLine is Json { category: Category, treatment: Treatment, figures: format.Flat<Figures> }
data Actuals is Json { job: Job, lines: List<ActualsLine>, totals: Figures }

fn show_actuals(staff: Staff, edit tx: Tx, id: Id<Jobs>) -> Actuals {
  job = jobs.find(edit tx, staff, id)
  settled = settlement.settle(books_of(edit tx, access.as_viewer(staff), job))
  lines = settled.map(line => ActualsLine {
    category: line.category,
    treatment: line.treatment,
    figures: format.Flat(line.figures),
  })

  Actuals { job, lines, totals: totals(settled) }
}

fn totals(lines: [Settled]) -> Figures {
  Figures {
    estimate: lines.sum(line => line.figures.estimate),
    overruns: lines.sum(line => line.figures.overruns),
    committed: lines.sum(line => line.figures.committed),
    actual: lines.sum(line => line.figures.actual),
    billable: lines.sum(line => line.figures.billable),
    billable_overrun: lines.sum(line => line.figures.billable_overrun),
    absorbed: lines.sum(line => line.figures.absorbed),
    saved: lines.sum(line => line.figures.saved),
  }
}

// ## For the client

pub fn show_bill(viewer: Viewer, edit tx: Tx, id: Id<Jobs>) -> Bill {
  // Once it has read the books, it refuses nothing and replies with just their bill. So the reply
  // hides all that `bills.bill_hides_other_costs` says.
  claim fails == (jobs.show_job failed _ or books_of failed _)
  claim if succeeds {
    last jobs.show_job(viewer, _, id) returned job
      and last books_of(viewer: viewer, job: job) returned books
      and result == bills.bill_for(job, books)
  }

  job = jobs.show_job(viewer, edit tx, id)
  bills.bill_for(job, books_of(edit tx, viewer, job))
}
