// An estimate or an overrun is pending until its client answers it, or the agency withdraws it.
// Either is final.
import error
import json { Json }
import sql { Everyone, Row, Writable }
import server/db { Tx }
import server/row_ids { Id }
import ./access { Accounts }

pub type Approval = pending | approved | declined | withdrawn
pub Approval is Json
pub Approval is Row

pub fn decide<T: sql.Named>(
  edit tx: Tx,
  rows: Writable<T, Everyone>,
  id: Int,
  outcome: Approval,
  by: Id<Accounts>,
) {
  status = error.found(tx.one<Approval>("select status from {rows} where id = {id}"))
  if status is not :pending {
    fail error.conflict("It's already {status}.", code: "not_pending")
  }

  tx.must_change(
    "update {rows} set status = {outcome}, decided_by = {by}, decided_at = now() where id = {id}"
  )
}
