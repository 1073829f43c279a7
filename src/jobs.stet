// A job is one commercial for one client.
import error
import json { Json }
import sql { Row }
import server/db { Page, Tx }
import server/http { Created }
import server/row
import server/row_ids { Id }
import server/verbs { Verbs }
import ./access { Clients, Jobs, Staff, Viewer }
import ./fields { Name, Paging }

pub fn add_routes(edit router: http.Router<Text>) {
  router.query("GET /jobs", list_jobs)
  router.query("GET /jobs/:id", show_job)
  router.change("POST /jobs", add_job)
}

pub type JobStatus = open | closed
pub JobStatus is Json
pub JobStatus is Row

pub data Job is Json, Row { id: Id<Jobs>, client_id: Id<Clients>, name: Text, status: JobStatus }

fn list_jobs(viewer: Viewer, edit tx: Tx, paging: Paging) -> Page<Job> {
  tx.page<Job>(access.visible_jobs(viewer), "id", paging.page())
}

// Another client's job gets 404, as if it didn't exist.
pub fn show_job(viewer: Viewer, edit tx: Tx, id: Id<Jobs>) -> Job {
  error.found(tx.find<Job>(access.visible_jobs(viewer), id))
}

pub fn find(edit tx: Tx, staff: Staff, id: Id<Jobs>) -> Job {
  error.found(tx.find<Job>(access.jobs(staff), id))
}

data NewJob is Json { client_id: Id<Clients>, name: Name }

fn add_job(staff: Staff, edit tx: Tx, new: NewJob) -> Created<Job> {
  _ = error.found(tx.one<Int>("select id from {access.clients(staff)} where id = {new.client_id}"))
  Created(row.required(tx.execute_one<Job>("""
    insert into {access.editable_jobs(staff)} (client_id, name) values ({new.client_id}, {new.name})
    returning *
    """)))
}
