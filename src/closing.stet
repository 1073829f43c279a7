// The paperwork that a job is waiting for. It can be closed once there's none.
import error
import json { Json }
import server/db { Tx }
import server/http
import server/row_ids { Id }
import server/verbs { Verbs }
import ./access { Estimates, Finance, Jobs, Staff }
import ./advances { Advance, Standing }
import ./costs { Cost }
import ./jobs { Job }
import ./overruns { Overrun }
import ./requests { NoBody }

pub fn add_routes(edit router: http.Router<Text>) {
  router.query("GET /jobs/:id/paperwork", show_paperwork)
  router.change("POST /jobs/:id/close", close)
  router.change("POST /jobs/:id/reopen", reopen)
}

pub data Papers {
  advances: List<Advance>,  // for each of the job's shoots, whether or not they're accounted for
  uninvoiced_orders: List<Cost>,
  pending_estimate_id: Id<Estimates>?,
  pending_overruns: List<Overrun>,
}

table Obstacle        | message: Literal {
  unaccounted_advance | "A cash advance is unaccounted for."
  uninvoiced_order    | "A purchase order awaits its invoice."
  pending_estimate    | "The client hasn't answered the estimate."
  pending_overrun     | "The client hasn't answered an overrun."
}

// Each advance has to come out even by itself, so one's shortfall can't hide behind another's.
pub spec fn are_in_order(papers: Papers) -> Bool {
  papers.advances.all(cash => cash.spent + cash.returned == cash.amount + cash.topped_up)
    and papers.uninvoiced_orders.is_empty()
    and papers.pending_estimate_id is none
    and papers.pending_overruns.is_empty()
}

fn Papers.obstacle(self) -> Obstacle? {
  claim (result is none) == are_in_order(self)

  if @advances.any(is_unaccounted) { return :unaccounted_advance }
  if not @uninvoiced_orders.is_empty() { return :uninvoiced_order }
  if @pending_estimate_id is not none { return :pending_estimate }
  if not @pending_overruns.is_empty() { return :pending_overrun }
  none
}

fn is_unaccounted(advance: Advance) -> Bool { advance.balance() != 0 }

fn papers_of(edit tx: Tx, staff: Staff, job: Job) -> Papers {
  Papers {
    advances: tx.all<Advance>("""
      select * from {advances.with_totals(staff)} where shoot_id in (
        select shoot_share.shoot_id from {access.shoot_shares(staff)} where job_id = {job.id})
      order by id
      """),
    uninvoiced_orders: tx.all<Cost>("""
      select cost.* from {costs.with_remaining(staff)} cost
        join {access.portions(staff)} on portion.cost_id = cost.id
      where portion.job_id = {job.id} and cost.status = 'committed' order by cost.id
      """),
    pending_estimate_id: tx.one<Id<Estimates>>(
      "select id from {access.estimates(staff)} where job_id = {job.id} and status = 'pending'"
    ),
    pending_overruns: tx.all<Overrun>("""
      select * from {access.overruns(staff)} where job_id = {job.id} and status = 'pending'
      order by id
      """),
  }
}

data Paperwork {
  is_complete: Bool,
  unaccounted_advances: List<Standing>,
  uninvoiced_orders: List<Cost>,
  pending_estimate_id: Id<Estimates>?,
  pending_overruns: List<Overrun>,
}

Paperwork is Json { writes_null = true }

fn show_paperwork(staff: Staff, edit tx: Tx, id: Id<Jobs>) -> Paperwork {
  papers = papers_of(edit tx, staff, jobs.find(edit tx, staff, id))
  Paperwork {
    is_complete: papers.obstacle() is none,
    unaccounted_advances: papers.advances.filter(is_unaccounted).map(cash => cash.standing()),
    uninvoiced_orders: papers.uninvoiced_orders,
    pending_estimate_id: papers.pending_estimate_id,
    pending_overruns: papers.pending_overruns,
  }
}

fn close(finance: Finance, edit tx: Tx, id: Id<Jobs>, _: NoBody) -> Job {
  // It closes the job that was asked for. main.stet claims that its papers were in order.
  claim before set_status(_, _, job, status) {
    status is :closed and last jobs.find(_, _, id) returned found and found == job
  }

  claim if succeeds { set_status returned _ }

  // Papers that are in order never hold it up.
  claim after papers_of(_, _, _) returned papers {
    if are_in_order(papers) { set_status called }
  }

  job = jobs.find(edit tx, finance.staff, id)
  if papers_of(edit tx, finance.staff, job).obstacle() is some(obstacle) {
    fail error.conflict("{obstacle.message}", code: "{obstacle}")
  }

  set_status(edit tx, finance, job, :closed)
}

// This is how a late bill gets in.
fn reopen(finance: Finance, edit tx: Tx, id: Id<Jobs>, _: NoBody) -> Job {
  set_status(edit tx, finance, jobs.find(edit tx, finance.staff, id), :open)
}

fn set_status(edit tx: Tx, finance: Finance, job: Job, status: jobs.JobStatus) -> Job {
  changed = Job { ..job, status }
  tx.save(access.editable_jobs(finance.staff), job, changed)
  changed
}
