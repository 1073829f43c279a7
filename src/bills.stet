// What a client is shown of its job's settlement. A bill has no field for what a line cost, and no
// line for a cost that the client didn't approve.
import json { Json }
import ./category { Category, CategoryKey }
import ./jobs { Job }
import ./money { Egp }
import ./settlement {
  Books, Settled, Treatment, Figures, agreed, all_approved, approved, authorized, estimated,
  is_fixed, spelling_of, spent, treatment_of,
}

pub data BillLine is Json {
  category: Category,
  treatment: Treatment,
  estimate: Egp,
  overruns: Egp,
  billable: Egp,
}

pub data Bill is Json { job: Job, lines: List<BillLine>, total: Egp }

// What the client owes in one category: a fixed price, or else the cost up to its approved limit.
spec fn owed(books: Books, key: CategoryKey) -> Egp {
  limit = approved(books, key)
  if is_fixed(books.lines, key) { limit } else { min(spent(books.charges, key), limit) }
}

pub fn bill_for(job: Job, books: Books) -> Bill {
  claim result.job == job

  // It has a line for each category that the client approved, and no other.
  claim result.lines.map(line => line.category.key) == agreed(books.lines, books.overruns)
  claim every line in result.lines {
    line.treatment == treatment_of(books.lines, books.overruns, line.category.key)
      and line.estimate == estimated(books.lines, line.category.key)
      and line.overruns == authorized(books.overruns, line.category.key)
      and line.billable == owed(books, line.category.key)
  }

  // Each is spelled as the client approved it, however its costs were.
  claim every line in result.lines {
    spelling_of(Books { ..books, charges: [] }, line.category.key) == line.category
  }

  // Its total is that of its lines, and is never more than the client approved.
  claim result.total == result.lines.sum(line => line.billable)
  claim 0 <= result.total <= all_approved(books.lines, books.overruns)

  settled = settlement.settle(books)

  // The approved categories come first, and no category repeats, so the rest are unmatched.
  spec shown = agreed(books.lines, books.overruns)
  prove every i in 0..shown.size { settled[i].category.key == shown[i] }
  prove every line in settled[..shown.size] { line.treatment is not :unmatched }
  prove every i in shown.size..settled.size { not shown.has(settled[i].category.key) }
  prove every line in settled[shown.size..] { line.treatment is :unmatched }
  proof filter_join(
    settled[..shown.size],
    settled[shown.size..],
    line => line.treatment is not :unmatched,
  )
  proof filter_all(settled[..shown.size], line => line.treatment is not :unmatched)
  proof filter_none(settled[shown.size..], line => line.treatment is not :unmatched)
  prove settled.filter(line => line.treatment is not :unmatched) == settled[..shown.size]

  lines = settled.filter(line => line.treatment is not :unmatched).map(bill_line)
  total = lines.sum(line => line.billable)
  Bill { job, lines, total }
}

fn bill_line(line: Settled) -> BillLine {
  Figures { estimate, overruns, billable, .. } = line.figures
  BillLine { category: line.category, treatment: line.treatment, estimate, overruns, billable }
}

// Two jobs with the same approvals get the same bill if they repay the same costs. They may differ
// in any way in what their fixed lines cost, in what's spent over a limit or with no approval, and
// in their orders and void costs.
pub proof fn bill_hides_other_costs(job: Job, a: Books, b: Books) {
  require a.lines == b.lines and a.overruns == b.overruns
  require every key: CategoryKey {
    limit = approved(a, key)
    is_fixed(a.lines, key) or min(spent(a.charges, key), limit) == min(spent(b.charges, key), limit)
  }

  claim bill_for(job, a) == bill_for(job, b)
}
