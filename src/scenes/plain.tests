// A plain model of the spec and NOTES.md. It counts in piastres, and calls none of the program's
// code. It knows things by their positions in its lists, and only keeps ids for the server.

pub type Job = Int where 0 <= it < 3
pub type Shoot = Int where 0 <= it < 3
pub type Item = crew | catering | set | drone
pub type Piastres = Int where 1 <= it <= 30

// A number for each job. A job whose weight is 0 has no share.
pub type PerJob = [Int; 3]

// The second job is on every shoot.
pub const shoot_weights: [PerJob; 3] = [[2, 1, 0], [0, 1, 1], [3, 5, 3]]

pub type Status = pending | approved | declined | withdrawn
pub type Price = absent | fixed(Piastres) | at_cost(Piastres)

// An estimate may price any item but the drone.
pub data Estimate { id: Int, job: Job, prices: [Price; 3], status: Status = :pending }
pub data Overrun { id: Int, job: Job, item: Item, amount: Int, status: Status = :pending }
pub data Advance { id: Int, shoot: Shoot, given: Int }  // less what was returned

pub type State = ordered | replaced | spent | void

pub data Cost {
  id: Int,
  shoot: Shoot,
  reference: Int,
  is_order: Bool,
  amount: Int,
  weights: PerJob,
  items: [Item; 3],  // for each job
  state: State,
  order: Int? = none,
  is_final: Bool = false,
  paper: Int? = none,  // its id
  advance: Int? = none,
}

pub data Move { cost: Int, job: Job, left: Item, joined: Item, amount: Int }

pub data Model {
  estimates: List<Estimate> = [],
  overruns: List<Overrun> = [],
  advances: List<Advance> = [],
  costs: List<Cost> = [],
  moves: List<Move> = [],
  is_closed: [Bool; 3] = [false; 3],
}

// Rounds each part down, and then gives a piastre at a time to the job that's furthest short.
pub fn Cost.parts(self) -> PerJob {
  whole = @weights.sum()
  var parts: PerJob = [0; 3]
  for job, weight in @weights { parts[job] = @amount * weight / whole }
  while parts.sum() < @amount {
    short = [0, 1, 2].map(job => @amount * @weights[job] - parts[job] * whole)
    parts[short.find(short.max() else 0) else panic("the largest is in the list")] += 1
  }

  parts
}

pub fn Model.standing_invoices(self, order: Int) -> List<Cost> {
  @costs.filter(cost => cost.order == order and cost.state is :spent)
}

pub fn Model.remaining(self, order: Int) -> Int {
  if @costs[order].state is not :ordered { return 0 }
  max(@costs[order].amount - @standing_invoices(order).sum(invoice => invoice.amount), 0)
}

// What a cost counts for on a job's line. An order counts as a bill for what remains of it would.
pub fn Model.counted(self, at: Int, job: Job) -> Int {
  cost = @costs[at]
  Cost { ..cost, amount: if cost.is_order { @remaining(at) } else { cost.amount } }.parts()[job]
}

pub fn Model.has_bill(self, reference: Int) -> Bool {
  @costs.any(cost => cost.reference == reference and not cost.is_order and cost.state is not :void)
}

// Says that each job is open that shares this cost, or that its advance holds up.
pub fn Model.may_change(self, cost: Cost) -> Bool {
  advance = cost.advance else return @are_open(cost.weights)
  @are_open(shoot_weights[@advances[advance].shoot])
}

pub fn Model.takes_invoice(self, at: Int, is_final: Bool) -> Bool {
  order = @costs[at]
  order.is_order
    and order.state is not :void
    and @are_open(order.weights)
    and not (is_final and @standing_invoices(at).any(invoice => invoice.is_final))
}

pub fn Model.are_open(self, weights: PerJob) -> Bool {
  [0, 1, 2].all(job => weights[job] == 0 or not @is_closed[job])
}

pub fn Model.has_estimate(self, job: Job, status: Status) -> Bool {
  @estimates.any(estimate => estimate.job == job and estimate.status == status)
}

pub fn Model.cash_held(self, advance: Int) -> Int {
  receipts = @costs.filter(cost => cost.advance == advance and cost.state is :spent)
  @advances[advance].given - receipts.sum(cost => cost.amount)
}

// ## What a job is waiting for

pub data Waiting {
  advances: List<Int>,
  orders: List<Int>,
  estimates: List<Int>,
  overruns: List<Int>,
}

pub fn positions(size: Int, is_wanted: fn(Int) -> Bool) -> List<Int> {
  List.filled_by(size, at => at).filter(is_wanted)
}

pub fn Model.waiting(self, job: Job) -> Waiting {
  Waiting {
    advances: positions(
      @advances.size,
      at => shoot_weights[@advances[at].shoot][job] > 0 and @cash_held(at) != 0,
    ),
    orders: positions(
      @costs.size,
      at => @costs[at].weights[job] > 0 and @costs[at].state is :ordered,
    ),
    estimates: positions(
      @estimates.size,
      at => @estimates[at].job == job and @estimates[at].status is :pending,
    ),
    overruns: positions(
      @overruns.size,
      at => @overruns[at].job == job and @overruns[at].status is :pending,
    ),
  }
}

pub fn Waiting.is_nothing(self) -> Bool {
  @advances.size + @orders.size + @estimates.size + @overruns.size == 0
}

// ## What a job comes to

// The figures go by the names that README.md gives them.
pub data Line { item: Item, treatment: Text, figures: Map<Text, Int> }

pub fn Model.lines(self, job: Job) -> List<Line> { Item.all.filter_map(item => @line(job, item)) }

fn Model.line(self, job: Job, item: Item) -> Line? {
  approved =
    @estimates.first_where(estimate => estimate.job == job and estimate.status is :approved)
  price = approved?.prices.get(Int(item)) else Price.absent
  estimate = if price is :fixed(amount) | :at_cost(amount) { Int(amount) } else { 0 }
  overruns = @overruns
    .filter(overrun => overrun.job == job and overrun.item == item and overrun.status is :approved)
    .sum(overrun => overrun.amount)
  limit = estimate + overruns

  on_line =
    positions(@costs.size, at => @costs[at].weights[job] > 0 and @costs[at].items[job] == item)
  ordered = on_line.filter(at => @costs[at].state is :ordered)
  spent = on_line.filter(at => @costs[at].state is :spent)
  if limit == 0 and ordered.is_empty() and spent.is_empty() { return none }
  (committed, actual) = (ordered.sum(at => @counted(at, job)), spent.sum(at => @counted(at, job)))

  billable = if price is :fixed(_) or actual > limit { limit } else { actual }
  Line {
    item,
    treatment: if price is :fixed(_) {
      "fixed"
    } else if limit > 0 {
      "reimbursable"
    } else {
      "unmatched"
    },
    figures: Map.of_pairs([
      ("estimate", estimate),
      ("overruns", overruns),
      ("committed", committed),
      ("actual", actual),
      ("billable", billable),
      ("billable_overrun", if billable > estimate { billable - estimate } else { 0 }),
      ("absorbed", if actual > limit { actual - limit } else { 0 }),
      ("saved", if price is :fixed(_) and actual < limit { limit - actual } else { 0 }),
    ]),
  }
}

// ## What a job's client repays

pub data Repayment { cost: Cost, item: Item, amount: Int }

// A cost is repaid for as much as it adds to a line at cost, once the earlier ones are on the bill.
pub fn Model.backup(self, job: Job) -> List<Repayment> {
  var repaid = List<Repayment>()
  for cost in @costs {
    item = cost.items[job]
    line = @line(job, item) else continue
    if cost.state is not :spent or line.treatment != "reimbursable" { continue }

    earlier = repaid.filter(other => other.item == item).sum(other => other.amount)
    amount = min(cost.parts()[job], line.figures["estimate"] + line.figures["overruns"] - earlier)
    if amount > 0 { repaid.push(Repayment { cost, item, amount }) }
  }

  repaid
}
