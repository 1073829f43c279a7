// Takes random steps on the real server, and on a plain model of the spec that counts in piastres
// and calls none of the program's code. Jobs 1 and 2 share one shoot, two parts to one.
import server/scenarios { Reply }
import ../money { Egp }
import ./steps {
  Agency, Commercial, advance_cash, close, created, move_cash, paper, reopen, with_agency,
}

with scenarios

// Each estimate has the crew at a fixed 0.20, catering at cost up to 0.10, and no drone.
type Item = crew | catering | drone
type Payers = both | first | second
type Piastres = Int where 1 <= it <= 30
type Job = Int where 0 <= it <= 1
type Pick = Int where 0 <= it < 8

type Step =
  | bill(Item, Piastres, Payers)
  | order(Item, Piastres, Payers)
  | receipt(Item, Piastres, Payers)
  | invoice(Pick, Piastres)
  | void(Pick)
  | overrun(Job, Item, Piastres, Bool)
  | settle_cash
  | close(Job)
  | reopen(Job)

type State = ordered | replaced | spent | void

data Paper {
  id: Int,
  item: Item,
  amount: Int,
  payers: Payers,
  state: State,
  is_cash: Bool = false,
  order_at: Int? = none,
}

data Model {
  papers: List<Paper> = [],
  overruns: List<(Job, Item, Int)> = [],
  cash_given: Int = 25,
  is_closed: [Bool; 2] = [false, false],
}

fn Payers.has(self, job: Int) -> Bool { self is :both or (self is :first) == (job == 0) }

fn Paper.part(self, job: Int) -> Int {
  if not @payers.has(job) { return 0 }
  if @payers is not :both { return @amount }
  nearest_third = (@amount + 1) / 3
  if job == 1 { nearest_third } else { @amount - nearest_third }
}

fn Model.is_open(self, payers: Payers) -> Bool {
  [0, 1].all(job => not (payers.has(job) and @is_closed[job]))
}

fn Model.cash_held(self) -> Int {
  @cash_given
    - @papers.filter(paper => paper.is_cash and paper.state is :spent).sum(paper => paper.amount)
}

// What the job's client pays, and what the agency absorbs.
fn Model.outcome(self, job: Int) -> (Int, Int) {
  var billed = 0, absorbed = 0
  for (item, estimate) in [(Item.crew, 20), (Item.catering, 10), (Item.drone, 0)] {
    limit =
      estimate + @overruns.filter(each => each.0 == job and each.1 == item).sum(each => each.2)
    cost = @papers
      .filter(paper => paper.item == item and paper.state is :spent)
      .sum(paper => paper.part(job))
    billed += if item is :crew or cost > limit { limit } else { cost }
    if cost > limit { absorbed += cost - limit }
  }

  (billed, absorbed)
}

// Checks that the server took a step just if the model allows it, and returns whether it did.
fn agrees(reply: Reply, is_allowed: Bool) -> Bool {
  expect if is_allowed { reply.status() is 200 | 201 } else { reply.status() == 409 }
  is_allowed
}

fn body(number: Int, item: Item, amount: Int, payers: Payers) -> Text {
  shares: List<(Int, Int)> = match payers {
    :both => []
    :first => [(1, 1)]
    :second => [(2, 1)]
  }

  paper("{number}", item.name, Egp.units(amount), shares)
}

fn Model.play(edit self, agency: Agency, jobs: [Commercial], number: Int, step: Step) {
  match step {
    :bill(item, amount, payers) => {
      reply = agency.add_bill(1, body(number, item, amount, payers))
      if not agrees(reply, @is_open(payers)) { return }
      @papers.push(Paper { id: created(reply), item, amount, payers, state: :spent })
    }
    :order(item, amount, payers) => {
      reply = agency.add_order(1, body(number, item, amount, payers))
      if not agrees(reply, @is_open(payers)) { return }
      @papers.push(Paper { id: created(reply), item, amount, payers, state: :ordered })
    }
    :receipt(item, amount, payers) => {
      reply = agency.add_receipt(1, body(number, item, amount, payers))
      if not agrees(reply, @is_open(:both)) { return }
      @papers.push(Paper { id: created(reply), item, amount, payers, state: :spent, is_cash: true })
    }
    :invoice(pick, amount) => {
      if @papers.is_empty() { return }
      at = pick % @papers.size
      reply = agency.add_invoice(@papers[at].id, "{number}", Egp.units(amount))
      if not agrees(reply, @papers[at].state is :ordered) { return }
      @papers[at].state = :replaced
      @papers.push(Paper { ..@papers[at], id: created(reply), amount, state: :spent, order_at: at })
    }
    :void(pick) => {
      if @papers.is_empty() { return }
      at = pick % @papers.size
      wrong = @papers[at]
      is_open = @is_open(if wrong.is_cash { :both } else { wrong.payers })
      if not agrees(agency.void(wrong.id), is_open and wrong.state is :ordered | :spent) { return }
      if wrong.order_at is some(order_at) { @papers[order_at].state = :ordered }
      @papers[at].state = :void
    }
    :overrun(job, item, amount, is_approved) => {
      reply = agency.ask_overrun(jobs[job], item.name, Egp.units(amount))
      if not agrees(reply, not @is_closed[job]) { return }
      answer = if is_approved { "approve" } else { "decline" }
      expect jobs[job].client.post("/overruns/{created(reply)}/{answer}", "").status() == 200
      if is_approved { @overruns.push((job, item, amount)) }
    }
    :settle_cash => {
      held = @cash_held()
      if held == 0 { return }
      _ = created(move_cash(1, if held > 0 { "returns" } else { "top-ups" }, Egp.units(held.abs())))
      @cash_given -= held
    }
    :close(job) => {
      has_order = @papers.any(paper => paper.state is :ordered and paper.payers.has(job))
      if agrees(close(jobs[job]), @cash_held() == 0 and not has_order) { @is_closed[job] = true }
    }
    :reopen(job) => {
      expect reopen(jobs[job]).status() == 200
      @is_closed[job] = false
    }
  }
}

const small_estimate: Str = `
  {"lines":[
  {"category":"crew","pricing":"fixed","amount":0.20},
  {"category":"catering","pricing":"reimbursable","amount":0.10}]}
  `

test "the server settles as a plain model does" (steps: [Step; 40]) {
  set_time_limit(2m)
  with_agency(agency => {
    jobs = [agency.dairy, agency.bank]
    for job in jobs { agency.agree_estimate(job, small_estimate) }
    _ = created(advance_cash(created(agency.add_shoot([(1, 2), (2, 1)])), 0.25))

    var model = Model {}
    for number, step in steps {
      model.play(agency, jobs, number, step)
      if number % 10 != 9 { continue }
      for at, job in jobs {
        (billed, absorbed) = model.outcome(at)
        expect job.client.get("/jobs/{job.id}/bill").json_at("total") == "{Egp.units(billed)}"
        expect agency.producer.get("/jobs/{job.id}/actuals").json_at("totals.absorbed")
          == "{Egp.units(absorbed)}"
      }
    }
  })
}
