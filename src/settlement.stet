// Matches a job's costs to its estimate, and works out who pays for them.
import json { Json }
import sql { Row }
import ./approvals { Approval }
import ./category { Category, CategoryKey }
import ./costs { CostStatus }
import ./estimates { Line }
import ./money { Egp, Total }

// Each adds up a job's overruns or costs that have one spelling and status. `first_id` is the
// lowest of their ids. An open order counts for the job's share of what remains of it.
pub data OverrunSum is Row { category: Category, status: Approval, amount: Total, first_id: Int }
pub data Charge is Row { category: Category, status: CostStatus, amount: Total, first_id: Int }

// All that a job's settlement depends on. Until an estimate is approved, there are no lines.
pub data Books { lines: List<Line>, overruns: List<OverrunSum>, charges: List<Charge> }

// A category is unmatched if the client has approved nothing for it.
pub type Treatment = fixed | reimbursable | unmatched
pub Treatment is Json

pub data Figures is Json {
  estimate: Total,
  overruns: Total,   // that the client approved
  committed: Total,  // in what remains of open orders
  actual: Total,
  billable: Total,
  billable_overrun: Total,  // the part of `billable` that's above the estimate
  absorbed: Total,          // cost that the client doesn't pay for
  saved: Total,             // what the agency keeps of a fixed price
}

pub data Settled { category: Category, treatment: Treatment, figures: Figures }

// ## The terms that the claims use

pub spec fn is_fixed(lines: [Line], key: CategoryKey) -> Bool {
  lines.any(line => line.category.key == key and line.pricing is :fixed)
}

pub spec fn estimated(lines: [Line], key: CategoryKey) -> Egp {
  lines.sum(line => if line.category.key == key { line.amount } else { 0 })
}

pub spec fn authorized(overruns: [OverrunSum], key: CategoryKey) -> Egp {
  overruns.sum(overrun => if overrun.category.key == key and overrun.status is :approved {
    overrun.amount
  } else {
    0
  })
}

pub spec fn spent(charges: [Charge], key: CategoryKey) -> Egp {
  charges.sum(charge => if charge.category.key == key and charge.status is :actual {
    charge.amount
  } else {
    0
  })
}

spec fn ordered(charges: [Charge], key: CategoryKey) -> Egp {
  charges.sum(charge => if charge.category.key == key and charge.status is :committed {
    charge.amount
  } else {
    0
  })
}

// Says that the client has approved a line or an overrun in this category.
spec fn is_agreed(lines: [Line], overruns: [OverrunSum], key: CategoryKey) -> Bool {
  lines.any(line => line.category.key == key)
    or overruns.any(overrun => overrun.category.key == key and overrun.status is :approved)
}

spec fn with_key(keys: [CategoryKey], key: CategoryKey) -> [CategoryKey] {
  if keys.has(key) { keys } else { keys + [key] }
}

// The estimate's categories in their order, and then those that only an approved overrun names.
pub spec fn agreed(lines: [Line], overruns: [OverrunSum]) -> [CategoryKey] {
  decreases lines.size + overruns.size
  claim every key: CategoryKey { result.has(key) == is_agreed(lines, overruns, key) }

  if overruns.last() is some(overrun) {
    earlier = agreed(lines, overruns[..overruns.size - 1])
    return if overrun.status is :approved {
      with_key(earlier, overrun.category.key)
    } else {
      earlier
    }
  }

  line = lines.last() else return []
  with_key(agreed(lines[..lines.size - 1], overruns), line.category.key)
}

spec fn is_charged(charges: [Charge], key: CategoryKey) -> Bool {
  charges.any(charge => charge.category.key == key and charge.status is :actual | :committed)
}

pub spec fn treatment_of(lines: [Line], overruns: [OverrunSum], key: CategoryKey) -> Treatment {
  if is_fixed(lines, key) { return :fixed }
  if is_agreed(lines, overruns, key) { :reimbursable } else { :unmatched }
}

pub spec fn approved(books: Books, key: CategoryKey) -> Egp {
  estimated(books.lines, key) + authorized(books.overruns, key)
}

pub spec fn all_approved(lines: [Line], overruns: [OverrunSum]) -> Egp {
  lines.sum(line => line.amount)
    + overruns.sum(overrun => if overrun.status is :approved { overrun.amount } else { 0 })
}

spec fn all_spent(charges: [Charge]) -> Egp {
  charges.sum(charge => if charge.status is :actual { charge.amount } else { 0 })
}

spec fn first_spelling(
  lines: [Line],
  overruns: [OverrunSum],
  charges: [Charge],
  key: CategoryKey,
) -> Category? {
  line = lines.first_where(row => row.category.key == key)
  overrun = overruns.first_where(row => row.category.key == key and row.status is :approved)
  charge =
    charges.first_where(row => row.category.key == key and row.status is :actual | :committed)
  line?.category else overrun?.category else charge?.category
}

// How the estimate spells a category, or else its first approved overrun, or else its first cost.
pub spec fn spelling_of(books: Books, key: CategoryKey) -> Category? {
  first_spelling(books.lines, overruns_by_id(books.overruns), charges_by_id(books.charges), key)
}

// ## Settling

// Returns the estimate's lines in their order, and then any other category that has money in it.
pub fn settle(books: Books) -> List<Settled> {
  // A fixed price is what the client approved, whatever was spent.
  claim every line in result {
    if is_fixed(books.lines, line.category.key) {
      line.figures.billable == approved(books, line.category.key)
    }
  }

  // Anything else is repaid at cost, up to what the client approved.
  claim every line in result {
    is_fixed(books.lines, line.category.key)
      or line.figures.billable
        == min(spent(books.charges, line.category.key), approved(books, line.category.key))
  }

  // Each line shows what the books have in its category, and nothing from any other.
  claim every line in result {
    line.treatment == treatment_of(books.lines, books.overruns, line.category.key)
      and line.figures.estimate == estimated(books.lines, line.category.key)
      and line.figures.overruns == authorized(books.overruns, line.category.key)
      and line.figures.committed == ordered(books.charges, line.category.key)
      and line.figures.actual == spent(books.charges, line.category.key)
  }

  // The agency absorbs what's spent beyond the approved amount, and keeps only what's left of a
  // fixed price.
  claim every line in result {
    left = approved(books, line.category.key) - spent(books.charges, line.category.key)
    line.figures.absorbed == max(-left, 0)
      and line.figures.saved
        == if is_fixed(books.lines, line.category.key) { max(left, 0) } else { 0 }
  }

  // What's billed above the estimate is called an overrun, and the client has approved all of it.
  claim every line in result {
    Figures { estimate, overruns, billable, billable_overrun, .. } = line.figures
    billable_overrun == max(billable - estimate, 0) and billable_overrun <= overruns
  }

  // An unmatched cost is never billed, so a client's bill can leave it out.
  claim every line in result {
    line.treatment is not :unmatched or line.figures.billable == 0
  }

  // In all, the client is never billed for more than it approved.
  claim result.sum(line => line.figures.billable) <= all_approved(books.lines, books.overruns)

  // No cost is lost or counted twice: the client pays it, or the agency absorbs it.
  claim result.sum(line => line.figures.billable - line.figures.saved + line.figures.absorbed)
    == all_spent(books.charges)

  // There's one line for each category that was approved or charged, and none for any other.
  claim every i in 0..result.size {
    every j in 0..i { result[i].category.key != result[j].category.key }
  }

  claim every key: CategoryKey {
    result.any(line => line.category.key == key)
      == (is_agreed(books.lines, books.overruns, key) or is_charged(books.charges, key))
  }

  // What the client approved comes first, in an order that no cost can change.
  claim agreed(books.lines, books.overruns).is_prefix_of(result.map(line => line.category.key))

  // Each line is spelled as it was first approved or charged, and never as its key.
  claim every line in result { spelling_of(books, line.category.key) == line.category }

  spellings = first_spellings(books)
  match_up(books).map((key, tally) => Settled {
    category: spellings[key],
    treatment: tally.treatment,
    figures: tally.figures(),
  })
}

// The client's own spellings come first, so its bill never shows one that's only on a cost.
fn first_spellings(books: Books) -> Map<CategoryKey, Category> {
  claim every key: CategoryKey { result.get(key) == spelling_of(books, key) }

  var spellings = Map<CategoryKey, Category>()
  for at, line in books.lines {
    invariant every key: CategoryKey {
      spellings.get(key) == first_spelling(books.lines[..at], [], [], key)
    }

    _ = spellings.get_or_insert(line.category.key, line.category)
  }

  overruns = overruns_by_id(books.overruns)
  for at, overrun in overruns {
    invariant every key: CategoryKey {
      spellings.get(key) == first_spelling(books.lines, overruns[..at], [], key)
    }

    if overrun.status is not :approved { continue }
    _ = spellings.get_or_insert(overrun.category.key, overrun.category)
  }

  charges = charges_by_id(books.charges)
  for at, charge in charges {
    invariant every key: CategoryKey {
      spellings.get(key) == first_spelling(books.lines, overruns, charges[..at], key)
    }

    if charge.status is :invoiced | :void { continue }
    _ = spellings.get_or_insert(charge.category.key, charge.category)
  }

  spellings
}

fn overruns_by_id(rows: [OverrunSum]) -> List<OverrunSum> {
  claim is_permutation(result, rows) and result.sorted((a, b) => a.first_id < b.first_id)

  rows.sorted_by(row => row.first_id)
}

fn charges_by_id(rows: [Charge]) -> List<Charge> {
  claim is_permutation(result, rows) and result.sorted((a, b) => a.first_id < b.first_id)

  rows.sorted_by(row => row.first_id)
}

data Tally {
  treatment: Treatment = :unmatched,
  estimate: Total = 0,
  overruns: Total = 0,
  committed: Total = 0,
  actual: Total = 0,
}

spec fn tally_of(tallies: Map<CategoryKey, Tally>, key: CategoryKey) -> Tally {
  tallies.get(key) else Tally {}
}

// Says that each category's tally has all of these rows that are in that category, and no others.
spec fn has_counted(
  tallies: Map<CategoryKey, Tally>,
  lines: [Line],
  overruns: [OverrunSum],
  charges: [Charge],
) -> Bool {
  every key: CategoryKey {
    tally = tally_of(tallies, key)
    tallies.has(key) == (is_agreed(lines, overruns, key) or is_charged(charges, key))
      and tally.treatment == treatment_of(lines, overruns, key)
      and tally.estimate == estimated(lines, key)
      and tally.overruns == authorized(overruns, key)
      and tally.committed == ordered(charges, key)
      and tally.actual == spent(charges, key)
      and (tally.treatment is not :unmatched or tally.estimate + tally.overruns == 0)
  }
    and tallies.values().sum(tally => tally.estimate + tally.overruns)
      == all_approved(lines, overruns)
    and tallies.values().sum(tally => tally.actual) == all_spent(charges)
}

fn match_up(books: Books) -> Map<CategoryKey, Tally> {
  claim has_counted(result, books.lines, books.overruns, books.charges)
  claim agreed(books.lines, books.overruns).is_prefix_of(result.keys())

  var tallies = Map<CategoryKey, Tally>()
  for at, line in books.lines {
    invariant has_counted(tallies, books.lines[..at], [], [])
    invariant tallies.keys() == agreed(books.lines[..at], [])

    edit tally = tallies.get_or_insert(line.category.key, Tally {})
    tally.estimate += line.amount
    if tally.treatment is not :fixed {
      tally.treatment = match line.pricing {
        :fixed => :fixed
        :reimbursable => :reimbursable
      }
    }
  }

  for at, overrun in books.overruns {
    invariant has_counted(tallies, books.lines, books.overruns[..at], [])
    invariant tallies.keys() == agreed(books.lines, books.overruns[..at])

    if overrun.status is not :approved { continue }
    edit tally = tallies.get_or_insert(overrun.category.key, Tally {})
    tally.overruns += overrun.amount
    if tally.treatment is :unmatched { tally.treatment = :reimbursable }
  }

  for at, charge in books.charges {
    invariant has_counted(tallies, books.lines, books.overruns, books.charges[..at])
    invariant agreed(books.lines, books.overruns).is_prefix_of(tallies.keys())

    match charge.status {
      :actual => tallies.get_or_insert(charge.category.key, Tally {}).actual += charge.amount
      :committed => tallies.get_or_insert(charge.category.key, Tally {}).committed += charge.amount
      :invoiced | :void => {}
    }
  }

  tallies
}

fn Tally.figures(self) -> Figures {
  // The agency absorbs only what's spent beyond the limit, and keeps nothing of a line at cost.
  claim result.absorbed == max(@actual - @estimate - @overruns, 0)
  claim @treatment is :fixed or result.saved == 0

  limit = @estimate + @overruns
  billable = if @treatment is :fixed { limit } else { min(@actual, limit) }
  Figures {
    estimate: @estimate,
    overruns: @overruns,
    committed: @committed,
    actual: @actual,
    billable,
    billable_overrun: max(billable - @estimate, 0),
    absorbed: max(@actual - billable, 0),
    saved: max(billable - @actual, 0),
  }
}
