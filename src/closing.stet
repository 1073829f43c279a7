// The paperwork that a job is waiting for. It can be closed once there's none.
import error
import json { Json }
import server/db { Tx }
import server/http
import server/row_ids { Id }
import server/verbs { Verbs }
import ./access { Estimates, Finance, Jobs, Staff }
import ./advances { Advance, Standing }
import ./costs { Cost }
import ./jobs { Job }
import ./overruns { Overrun }
import ./requests { NoBody }

pub fn add_routes(edit router: http.Router<Text>) {
  router.query("GET /jobs/:id/paperwork", show_paperwork)
  router.change("POST /jobs/:id/close", close)
  router.change("POST /jobs/:id/reopen", reopen)
}

pub data Paperwork {
  advances: List<Advance>,  // for each of the job's shoots, whether or not they're accounted for
  uninvoiced_orders: List<Cost>,
  pending_estimate_id: Id<Estimates>?,
  pending_overruns: List<Overrun>,
}

table Obstacle        | message: Literal {
  unaccounted_advance | "A cash advance is unaccounted for."
  uninvoiced_order    | "A purchase order awaits its invoice."
  pending_estimate    | "The client hasn't answered the estimate."
  pending_overrun     | "The client hasn't answered an overrun."
}

spec fn comes_out_even(advance: Advance) -> Bool {
  advance.spent + advance.returned == advance.amount + advance.topped_up
}

// Each advance has to come out even by itself, so one's shortfall can't hide behind another's.
pub spec fn is_in_order(paperwork: Paperwork) -> Bool {
  paperwork.advances.all(advance => comes_out_even(advance))
    and paperwork.uninvoiced_orders.is_empty()
    and paperwork.pending_estimate_id is none
    and paperwork.pending_overruns.is_empty()
}

fn Paperwork.obstacle(self) -> Obstacle? {
  claim (result is none) == is_in_order(self)

  if @advances.any(is_unaccounted) { return :unaccounted_advance }
  if not @uninvoiced_orders.is_empty() { return :uninvoiced_order }
  if @pending_estimate_id is not none { return :pending_estimate }
  if not @pending_overruns.is_empty() { return :pending_overrun }
  none
}

fn is_unaccounted(advance: Advance) -> Bool { advance.balance() != 0 }

fn paperwork_of(edit tx: Tx, staff: Staff, job: Job) -> Paperwork {
  Paperwork {
    advances: tx.all<Advance>("""
      select * from {advances.with_totals(staff)} where shoot_id in (
        select shoot_share.shoot_id from {access.shoot_shares(staff)} where job_id = {job.id})
      order by id
      """),
    uninvoiced_orders: tx.all<Cost>("""
      select cost.* from {costs.with_remaining(staff)} cost
        join {access.portions(staff)} on portion.cost_id = cost.id
      where portion.job_id = {job.id} and cost.status = 'committed' order by cost.id
      """),
    pending_estimate_id: tx.one<Id<Estimates>>(
      "select id from {access.estimates(staff)} where job_id = {job.id} and status = 'pending'"
    ),
    pending_overruns: tx.all<Overrun>("""
      select * from {access.overruns(staff)} where job_id = {job.id} and status = 'pending'
      order by id
      """),
  }
}

data PaperworkReply {
  is_complete: Bool,
  unaccounted_advances: List<Standing>,
  uninvoiced_orders: List<Cost>,
  pending_estimate_id: Id<Estimates>?,
  pending_overruns: List<Overrun>,
}

PaperworkReply is Json { writes_null = true }

fn show_paperwork(staff: Staff, edit tx: Tx, id: Id<Jobs>) -> PaperworkReply {
  paperwork = paperwork_of(edit tx, staff, jobs.find(edit tx, staff, id))
  PaperworkReply {
    is_complete: paperwork.obstacle() is none,
    unaccounted_advances: paperwork.advances.filter(is_unaccounted)
      .map(advance => advance.standing()),
    uninvoiced_orders: paperwork.uninvoiced_orders,
    pending_estimate_id: paperwork.pending_estimate_id,
    pending_overruns: paperwork.pending_overruns,
  }
}

fn close(finance: Finance, edit tx: Tx, id: Id<Jobs>, _: NoBody) -> Job {
  // It closes the job that was asked for. main.stet claims that its paperwork was in order.
  claim before set_status(_, _, job, status) {
    status is :closed and last jobs.find(_, _, id) returned found and found == job
  }

  claim if succeeds { set_status returned _ }

  // Paperwork that's in order never holds it up.
  claim after paperwork_of(_, _, _) returned paperwork {
    if is_in_order(paperwork) { set_status called }
  }

  job = jobs.find(edit tx, finance.staff, id)
  if paperwork_of(edit tx, finance.staff, job).obstacle() is some(obstacle) {
    fail error.conflict("{obstacle.message}", code: "{obstacle}")
  }

  set_status(edit tx, finance, job, :closed)
}

// This is how a late bill gets in.
fn reopen(finance: Finance, edit tx: Tx, id: Id<Jobs>, _: NoBody) -> Job {
  set_status(edit tx, finance, jobs.find(edit tx, finance.staff, id), :open)
}

fn set_status(edit tx: Tx, finance: Finance, job: Job, status: jobs.JobStatus) -> Job {
  changed = Job { ..job, status }
  tx.save(access.editable_jobs(finance.staff), job, changed)
  changed
}
