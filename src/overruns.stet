// An overrun asks a client for more than its approved estimate allows in one category.
import error
import json { Json }
import sql { Row }
import server/db { Page, Tx }
import server/http { Created }
import server/row
import server/row_ids { Id }
import server/verbs { Verbs }
import ./access { Accounts, Approver, Jobs, Overruns, Staff, Viewer }
import ./approvals { Approval }
import ./category { Category }
import ./estimates
import ./fields { Note, Paging }
import ./jobs
import ./money { PositiveAmount }
import ./requests { NoBody }

pub fn add_routes(edit router: http.Router<Text>) {
  router.query("GET /jobs/:id/overruns", list_overruns)
  router.change("POST /jobs/:id/overruns", add_overrun)
  router.change("POST /overruns/:id/approve", approve)
  router.change("POST /overruns/:id/decline", decline)
  router.change("POST /overruns/:id/withdraw", withdraw)
}

pub data Overrun is Json, Row {
  id: Id<Overruns>,
  job_id: Id<Jobs>,
  category: Category,
  amount: PositiveAmount,
  reason: Text,
  status: Approval,
  decided_by: Id<Accounts>?,
  decided_at: Moment?,
}

fn list_overruns(viewer: Viewer, edit tx: Tx, id: Id<Jobs>, paging: Paging) -> Page<Overrun> {
  job = jobs.show_job(viewer, edit tx, id)
  tx.page<Overrun>(access.visible_overruns(viewer).where("job_id = {job.id}"), "id", paging.page())
}

data NewOverrun is Json { category: Category, amount: PositiveAmount, reason: Note }

fn add_overrun(staff: Staff, edit tx: Tx, id: Id<Jobs>, new: NewOverrun) -> Created<Overrun> {
  job = jobs.find(edit tx, staff, id)
  if estimates.approved_for(edit tx, access.as_viewer(staff), job.id) is none {
    fail error.conflict("The job has no approved estimate to overrun.", code: "no_estimate")
  }

  Created(row.required(tx.execute_one<Overrun>("""
    insert into {access.overruns(staff)} (job_id, category, amount, reason)
    values ({job.id}, {new.category}, {new.amount}, {new.reason}) returning *
    """)))
}

fn approve(approver: Approver, edit tx: Tx, id: Id<Overruns>, _: NoBody) -> Overrun {
  answer(approver, edit tx, id, :approved)
}

fn decline(approver: Approver, edit tx: Tx, id: Id<Overruns>, _: NoBody) -> Overrun {
  answer(approver, edit tx, id, :declined)
}

fn answer(approver: Approver, edit tx: Tx, id: Id<Overruns>, outcome: Approval) -> Overrun {
  overruns = access.answerable_overruns(approver)
  approvals.decide(edit tx, overruns, id.value, outcome, approver.account_id)
  row.required(tx.find<Overrun>(overruns, id))
}

fn withdraw(staff: Staff, edit tx: Tx, id: Id<Overruns>, _: NoBody) -> Overrun {
  overruns = access.overruns(staff)
  approvals.decide(edit tx, overruns, id.value, :withdrawn, access.account_id(staff.id))
  row.required(tx.find<Overrun>(overruns, id))
}
