// How a cost is divided among jobs.
import json { Json }
import sql { Row }
import server/row_ids { Id }
import ./access { Jobs }
import ./money { Amount, Egp }

// A weight is in whatever unit the producers choose, such as hours on set or percent.
pub type Weight = Int where 1 <= it <= 1_000_000
pub data Share is Json, Row { job_id: Id<Jobs>, weight: Weight }

pub type Shares = List<Share>
  where 1 <= it.size <= 100 and has_each_job_once(it), "must name 1 to 100 jobs, each of them once"

fn has_each_job_once(shares: [Share]) -> Bool {
  shares.all(share => shares.count(other => other.job_id == share.job_id) == 1)
}

// Returns a cost's own shares in order of job, or else its shoot's. It's none if the cost names a
// job that isn't on the shoot.
pub fn chosen(of_shoot: Shares, own: Shares?) -> Shares? {
  given = own else return of_shoot
  if not given.all(share => of_shoot.any(other => other.job_id == share.job_id)) { return none }
  Shares.of(given.sorted_by(share => share.job_id)) else panic("sorting keeps the same shares")
}

// The piastres that don't divide evenly go to the jobs that rounding cost the most. A tie goes to
// the earlier share, so callers pass them in order of job.
pub fn divide(bill: Amount, shares: Shares) -> List<Egp> {
  claim result.size == shares.size
  claim result.sum() == bill

  // No job is paid for taking part, or carries a whole piastre more or less than its exact share.
  claim every portion in result { portion >= 0 }
  claim every i in 0..shares.size {
    whole = shares.sum(share => share.weight)
    -whole < result[i].units * whole - bill.units * shares[i].weight < whole
  }

  Egp(bill).split_by_weights(shares.map(share => Int(share.weight)))
    else panic("weights are positive")
}
