// How a cost is divided among jobs.
import json { Json }
import sql { Row }
import server/row_ids { Id }
import ./access { Jobs }
import ./money { Amount, Egp }

// A weight is in whatever unit the producers choose, such as hours on set or percent.
pub type Weight = Int where 1 <= it <= 1_000_000
pub data Share is Json, Row { job_id: Id<Jobs>, weight: Weight }

pub type Shares = List<Share>
  where 1 <= it.size <= 100 and has_each_job_once(it), "must name 1 to 100 jobs, each of them once"

fn has_each_job_once(shares: [Share]) -> Bool {
  shares.all(share => shares.count(other => other.job_id == share.job_id) == 1)
}

// The piastres that don't divide evenly go to the jobs that rounding cost the most. A tie goes to
// the earlier share, so callers pass them in order of job.
pub fn divide(bill: Amount, shares: Shares) -> List<Egp> {
  claim result.size == shares.size
  claim result.sum() == bill

  // No job is paid for taking part, or carries a whole piastre more or less than its exact share.
  claim every portion in result { portion >= 0 }
  claim every i in 0..shares.size {
    whole = shares.sum(share => share.weight)
    -whole < result[i].units * whole - bill.units * shares[i].weight < whole
  }

  Egp(bill).split_by_weights(shares.map(share => Int(share.weight)))
    else panic("weights are positive")
}
