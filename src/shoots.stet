// A shoot is a set that some jobs share, with the weights by which they split its costs. It never
// changes, so a cash advance for it always covers the same jobs.
import error
import format
import json { Json }
import sql { Row }
import server/db { Page, Tx }
import server/http { Created }
import server/row
import server/row_ids { Id }
import server/verbs { Verbs }
import ./access { Shoots, Staff }
import ./fields { Name, Paging }
import ./jobs
import ./shares { Share, Shares }

pub fn add_routes(edit router: http.Router<Text>) {
  router.query("GET /shoots", list_shoots)
  router.query("GET /shoots/:id", show_shoot)
  router.change("POST /shoots", add_shoot)
}

data Heading is Json, Row { id: Id<Shoots>, name: Text }
data Shoot is Json { heading: format.Flat<Heading>, shares: Shares }

fn list_shoots(staff: Staff, edit tx: Tx, paging: Paging) -> Page<Heading> {
  tx.page<Heading>(access.shoots(staff), "id", paging.page())
}

fn show_shoot(staff: Staff, edit tx: Tx, id: Id<Shoots>) -> Shoot {
  heading = error.found(tx.find<Heading>(access.shoots(staff), id))
  Shoot { heading: format.Flat(heading), shares: shares_of(edit tx, staff, id) }
}

// Fails with 404 if there's no such shoot.
pub fn shares_of(edit tx: Tx, staff: Staff, id: Id<Shoots>) -> Shares {
  found = tx.all<Share>(
    "select * from {access.shoot_shares(staff)} where shoot_id = {id} order by job_id"
  )
  if found.is_empty() { fail error.not_found() }
  Shares.of(found) else panic("a shoot's shares were checked when it was added")
}

data NewShoot is Json { name: Name, shares: Shares }
data ShareRow is Row { shoot_id: Id<Shoots>, share: Share }

fn add_shoot(staff: Staff, edit tx: Tx, new: NewShoot) -> Created<Shoot> {
  for share in new.shares { _ = jobs.find(edit tx, staff, share.job_id) }

  id = row.required(
    tx.execute_one<Id<Shoots>>(
      "insert into {access.shoots(staff)} (name) values ({new.name}) returning id"
    )
  )
  rows = new.shares.map(share => ShareRow { shoot_id: id, share })
  _ = tx.insert_all(access.shoot_shares(staff), rows)
  Created(show_shoot(staff, edit tx, id))
}
