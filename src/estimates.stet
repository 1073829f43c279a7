// The agency sends a job's estimate to its client. An estimate is never edited, so the client
// approves exactly what it read. To revise one, withdraw it and send another.
import error
import format
import json { Json }
import sql { Row }
import server/db { Page, Tx }
import server/http { Created }
import server/row
import server/row_ids { Id }
import server/verbs { Verbs }
import ./access { Accounts, Approver, Estimates, Jobs, Staff, Viewer }
import ./approvals { Approval }
import ./category { Category }
import ./fields { Note, Paging }
import ./jobs
import ./money { Amount }
import ./requests { NoBody }

pub fn add_routes(edit router: http.Router<Text>) {
  router.query("GET /jobs/:id/estimates", list_estimates)
  router.query("GET /estimates/:id", show_estimate)
  router.change("POST /jobs/:id/estimates", add_estimate)
  router.change("POST /estimates/:id/approve", approve)
  router.change("POST /estimates/:id/decline", decline)
  router.change("POST /estimates/:id/withdraw", withdraw)
}

pub type Pricing = fixed | reimbursable
pub Pricing is Json
pub Pricing is Row

// The amount is a fixed line's price, or the most that a reimbursable line may bill.
pub data Line is Json, Row {
  category: Category,
  pricing: Pricing,
  amount: Amount,
  description: Note = "",
}

data Heading is Json, Row {
  id: Id<Estimates>,
  job_id: Id<Jobs>,
  status: Approval,
  decided_by: Id<Accounts>?,
  decided_at: Moment?,
}

data Estimate is Json { heading: format.Flat<Heading>, lines: List<Line> }
Estimate is row_ids.Searchable { skip lines }

fn list_estimates(viewer: Viewer, edit tx: Tx, id: Id<Jobs>, paging: Paging) -> Page<Heading> {
  job = jobs.show_job(viewer, edit tx, id)
  tx.page<Heading>(access.visible_estimates(viewer).where("job_id = {job.id}"), "id", paging.page())
}

fn show_estimate(viewer: Viewer, edit tx: Tx, id: Id<Estimates>) -> Estimate {
  heading = error.found(tx.find<Heading>(access.visible_estimates(viewer), id))
  Estimate { heading: format.Flat(heading), lines: lines_of(edit tx, viewer, id) }
}

pub fn lines_of(edit tx: Tx, viewer: Viewer, id: Id<Estimates>) -> List<Line> {
  tx.all<Line>(
    "select * from {access.visible_lines(viewer)} where estimate_id = {id} order by position"
  )
}

pub fn approved_for(edit tx: Tx, viewer: Viewer, job_id: Id<Jobs>) -> Id<Estimates>? {
  estimates = access.visible_estimates(viewer)
  tx.one<Id<Estimates>>(
    "select id from {estimates} where job_id = {job_id} and status = 'approved'"
  )
}

type Lines = List<Line> where 1 <= it.size <= 500, "must have 1 to 500 lines"
data NewEstimate is Json { lines: Lines }
data LineRow is Row { estimate_id: Id<Estimates>, position: Int, line: Line }

fn add_estimate(staff: Staff, edit tx: Tx, id: Id<Jobs>, new: NewEstimate) -> Created<Estimate> {
  job = jobs.find(edit tx, staff, id)
  categories = Set.of(new.lines.map(line => line.category.key))
  error.check(categories.size == new.lines.size, "Each line needs a category of its own.")

  estimates = access.estimates(staff)
  standing = tx.one<Int>(
    "select id from {estimates} where job_id = {job.id} and status in ('pending', 'approved')"
  )
  if standing is some(other) {
    fail error.conflict("The job already has estimate {other}.", code: "has_estimate")
  }

  heading = row.required(
    tx.execute_one<Heading>("insert into {estimates} (job_id) values ({job.id}) returning *")
  )
  rows = List.filled_by(new.lines.size, position => {
    LineRow { estimate_id: heading.id, position, line: new.lines[position] }
  })

  _ = tx.insert_all(access.lines(staff), rows)
  Created(Estimate { heading: format.Flat(heading), lines: new.lines })
}

fn approve(approver: Approver, edit tx: Tx, id: Id<Estimates>, _: NoBody) -> Estimate {
  answer(approver, edit tx, id, :approved)
}

fn decline(approver: Approver, edit tx: Tx, id: Id<Estimates>, _: NoBody) -> Estimate {
  answer(approver, edit tx, id, :declined)
}

fn answer(approver: Approver, edit tx: Tx, id: Id<Estimates>, outcome: Approval) -> Estimate {
  estimates = access.answerable_estimates(approver)
  approvals.decide(edit tx, estimates, id.value, outcome, approver.account_id)
  show_estimate(approver.viewer, edit tx, id)
}

fn withdraw(staff: Staff, edit tx: Tx, id: Id<Estimates>, _: NoBody) -> Estimate {
  approvals.decide(
    edit tx,
    access.estimates(staff),
    id.value,
    :withdrawn,
    access.account_id(staff.id),
  )
  show_estimate(access.as_viewer(staff), edit tx, id)
}
