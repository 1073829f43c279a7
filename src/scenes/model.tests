// Takes random steps on the real server and on the model in plain.tests, and compares every figure.
import json
import server/scenarios { Reply }
import ../money { Egp }
import ./plain {
  Advance, Estimate, Item, Job, Line, Model, Move, Overrun, Cost, PerJob, Piastres, Price, Shoot,
  Status, positions, shoot_weights,
}
import ./steps {
  Agency, Commercial, Sender, advance_cash, category_line, close, cost_of, created, items_at,
  listed, order_line, paper_of, portions, record_cash, reopen, with_agency,
}

with scenarios

type Weight = Int where 0 <= it <= 4
type Answer = approve | decline | withdraw

// What's written for a cost. If its weights name no job on the shoot, it takes the shoot's.
data Sheet { item: Item, amount: Piastres, weights: [Weight; 3]? }

// One of several invoices on an order, which may be matched before the next arrives.
data Instalment { amount: Piastres, is_final: Bool, moved: (Job, Item)? }

// A line of a paper. One for an order is left out if the shoot has none, or it's already named.
type Row = under(Sheet) | on_order(Pick, Piastres, Bool)

// A paper may be paid from one of its shoot's advances, and may repeat an earlier reference.
data Paper { shoot: Shoot, rows: [Row; 3], advance: Pick?, repeats: Pick? }

// Counts back from the latest cost, advance, estimate or overrun, and starts again at the end.
type Pick = Int where 0 <= it < 8

type Step =
  | estimate(Job, [Price; 3])
  | answer_estimate(Pick, Answer)
  | overrun(Job, Item, Piastres, Answer?)
  | answer_overrun(Pick, Answer)
  | bill(Shoot, Sheet)
  | order(Shoot, Sheet)
  | receipt(Pick, Sheet)
  | bill_again(Pick, Shoot, Sheet)
  | invoice(Pick, Piastres, Bool)
  | instalments(Pick, [Instalment; 3])
  | paper(Paper)
  | void(Pick)
  | rematch(Pick, Job, Item)
  | advance(Shoot, Piastres)
  | return_cash(Pick, Piastres)
  | top_up(Pick, Piastres)
  | close(Job)
  | finish_and_close(Job)
  | reopen(Job)

data Run { agency: Agency, jobs: [Commercial; 3], model: Model = Model {}, references: Int = 0 }

fn picked(pick: Pick, size: Int) -> Int? {
  if size == 0 { none } else { size - 1 - pick % size }
}

// Checks that the server took a step just if the model allows it, and returns whether it did.
fn agrees(reply: Reply, is_allowed: Bool) -> Bool {
  expect if is_allowed { reply.status() is 200 | 201 } else { reply.status() == 409 }
  is_allowed
}

fn Run.play(edit self, step: Step) {
  (estimates, overruns) = (@model.estimates.size, @model.overruns.size)
  (costs, advances) = (@model.costs.size, @model.advances.size)
  match step {
    :estimate(job, prices) => @send_estimate(job, prices)
    :answer_estimate(pick, answer) => @answer_estimate(picked(pick, estimates) else return, answer)
    :overrun(job, item, amount, answer) => {
      if @ask_overrun(job, item, amount) and answer is some(given) {
        @answer_overrun(overruns, given)
      }
    }
    :answer_overrun(pick, answer) => @answer_overrun(picked(pick, overruns) else return, answer)
    :bill(shoot, sheet) => @enter(shoot, :bill, sheet, @new_reference())
    :order(shoot, sheet) => @enter(shoot, :order, sheet, @new_reference())
    :receipt(pick, sheet) => {
      advance = picked(pick, advances) else return
      @enter(@model.advances[advance].shoot, :receipt(advance), sheet, @new_reference())
    }
    :bill_again(pick, shoot, sheet) => {
      @enter(shoot, :bill, sheet, @model.costs[picked(pick, costs) else return].reference)
    }
    :invoice(pick, amount, is_final) => @invoice(picked(pick, costs) else return, amount, is_final)
    :instalments(pick, instalments) => {
      orders = positions(costs, at => @model.costs[at].is_order)
      order = orders[picked(pick, orders.size) else return]
      for next in instalments {
        @invoice(order, next.amount, next.is_final)
        if next.moved is some((job, item)) { @rematch(@model.costs.size - 1, job, item) }
      }
    }
    :paper(new) => @enter_paper(new)
    :void(pick) => @void(picked(pick, costs) else return)
    :rematch(pick, job, item) => @rematch(picked(pick, costs) else return, job, item)
    :advance(shoot, amount) => {
      reply = advance_cash(shoot + 1, Egp.units(amount))
      if agrees(reply, @model.are_open(shoot_weights[shoot])) {
        @model.advances.push(Advance { id: created(reply), shoot, given: amount })
      }
    }
    :return_cash(pick, amount) => @record_cash(picked(pick, advances) else return, -amount)
    :top_up(pick, amount) => @record_cash(picked(pick, advances) else return, amount)
    :close(job) => @close(job)
    :finish_and_close(job) => @finish_and_close(job)
    :reopen(job) => {
      expect reopen(@jobs[job]).status() == 200
      @model.is_closed[job] = false
    }
  }
}

// ## Estimates and overruns

data OfferedLine is json.Json { category: Text, pricing: Text, amount: Egp }

fn Run.send_estimate(edit self, job: Job, prices: [Price; 3]) {
  var lines = List<OfferedLine>()
  for at, price in prices {
    if price is :fixed(amount) | :at_cost(amount) {
      pricing = if price is :fixed(_) { "fixed" } else { "reimbursable" }
      lines.push(OfferedLine { category: Item.all[at].name, pricing, amount: Egp.units(amount) })
    }
  }

  if lines.is_empty() { return }
  reply = @agency.send_estimate(@jobs[job], json.object().put("lines", lines).finish())
  has_one = @model.has_estimate(job, :pending) or @model.has_estimate(job, :approved)
  if agrees(reply, not has_one and not @model.is_closed[job]) {
    @model.estimates.push(Estimate { id: created(reply), job, prices })
  }
}

fn Run.ask_overrun(edit self, job: Job, item: Item, amount: Piastres) -> Bool {
  reply = @agency.ask_overrun(@jobs[job], item.name, Egp.units(amount))
  is_asked = agrees(reply, @model.has_estimate(job, :approved) and not @model.is_closed[job])
  if is_asked {
    @model.overruns.push(Overrun { id: created(reply), job, item, amount })
  }

  is_asked
}

// Returns the status that the estimate or the overrun is left with.
fn Run.answer(self, path: Str, job: Job, status: Status, answer: Answer) -> Status {
  caller = if answer is :withdraw { @agency.producer } else { @jobs[job].client }
  if not agrees(caller.post("{path}/{answer}", ""), status is :pending) { return status }
  match answer {
    :approve => :approved
    :decline => :declined
    :withdraw => :withdrawn
  }
}

fn Run.answer_estimate(edit self, at: Int, answer: Answer) {
  Estimate { id, job, status, .. } = @model.estimates[at]
  @model.estimates[at].status = @answer("/estimates/{id}", job, status, answer)
}

fn Run.answer_overrun(edit self, at: Int, answer: Answer) {
  Overrun { id, job, status, .. } = @model.overruns[at]
  @model.overruns[at].status = @answer("/overruns/{id}", job, status, answer)
}

// ## Costs

type Kind = bill | order | receipt(Int)

fn Run.new_reference(edit self) -> Int {
  @references += 1
  @references
}

fn Sheet.own_weights(self, shoot: Shoot) -> PerJob {
  var own: PerJob = [0; 3]
  for job, weight in @weights else [0; 3] {
    if shoot_weights[shoot][job] > 0 { own[job] = weight }
  }

  own
}

fn Run.enter(edit self, shoot: Shoot, kind: Kind, sheet: Sheet, reference: Int) {
  (usual, own) = (shoot_weights[shoot], sheet.own_weights(shoot))
  weights = if own.sum() > 0 { own } else { usual }
  body = cost_of("{reference}", sheet.item.name, Egp.units(sheet.amount), shares(own).reversed())
  reply = match kind {
    :bill => @agency.add_bill(shoot + 1, body)
    :order => @agency.add_order(shoot + 1, body)
    :receipt(advance) => @agency.add_receipt(@model.advances[advance].id, body)
  }

  is_order = kind is :order
  is_new = not @model.costs.any(other => {
    other.reference == reference and other.is_order == is_order and other.state is not :void
  })

  if not agrees(
    reply,
    is_new and @model.are_open(if kind is :receipt(_) { usual } else { weights }),
  ) {
    return
  }

  @record(reply, Cost {
    id: created(reply),
    shoot,
    reference,
    is_order,
    amount: sheet.amount,
    weights,
    items: [sheet.item; 3],
    state: if is_order { :ordered } else { :spent },
    advance: if kind is :receipt(advance) { advance } else { none },
  })
}

fn shares(weights: PerJob) -> List<(Int, Int)> {
  [0, 1, 2].filter(job => weights[job] > 0).map(job => (job + 1, weights[job]))
}

fn Run.record(edit self, reply: Reply, new: Cost) {
  expected = shares(new.weights).map(((id, _)) => "{id}: {Egp.units(new.parts()[id - 1])}")
  expect portions(reply) == expected.join(", ")
  @model.costs.push(new)
}

fn Run.invoice(edit self, at: Int, amount: Piastres, is_final: Bool) {
  reference = @new_reference()
  order = @model.costs[at]
  reply = @agency.add_invoice(order.id, "{reference}", Egp.units(amount), is_final)
  if not agrees(reply, @model.takes_invoice(at, is_final)) { return }
  if is_final { @model.costs[at].state = :replaced }
  @record(reply, Cost {
    ..order,
    id: created(reply),
    reference,
    is_order: false,
    amount,
    state: :spent,
    order: at,
    is_final,
  })
}

// Returns what a row is sent as, and the cost that it would become.
fn Run.line(self, row: Row, shoot: Shoot) -> (Text, Cost)? {
  match row {
    :under(sheet) => {
      Sheet { item, amount, .. } = sheet
      own = sheet.own_weights(shoot)
      weights = if own.sum() > 0 { own } else { shoot_weights[shoot] }
      cost = Cost {
        id: 0,
        shoot,
        reference: 0,
        is_order: false,
        amount,
        weights,
        items: [item; 3],
        state: :spent,
      }

      (category_line(item.name, Egp.units(amount), shares(own)), cost)
    }
    :on_order(pick, amount, is_final) => {
      orders = positions(
        @model.costs.size,
        at => @model.costs[at].is_order and @model.costs[at].shoot == shoot,
      )
      at = orders[try picked(pick, orders.size)]
      order = @model.costs[at]
      cost = Cost { ..order, is_order: false, amount, state: :spent, order: at, is_final }
      (order_line(order.id, Egp.units(amount), is_final), cost)
    }
  }
}

fn Run.enter_paper(edit self, new: Paper) {
  advances = positions(@model.advances.size, at => @model.advances[at].shoot == new.shoot)
  advance: Int? = if new.advance is some(pick) and picked(pick, advances.size) is some(at) {
    advances[at]
  } else {
    none
  }

  reference = if new.repeats is some(pick) and picked(pick, @model.costs.size) is some(at) {
    @model.costs[at].reference
  } else {
    @new_reference()
  }

  var sent = List<Text>(), lines = List<Cost>()
  for row in new.rows {
    (text, cost) = @line(row, new.shoot) else continue
    if cost.order is not none and lines.any(line => line.order == cost.order) { continue }
    sent.push(text)
    lines.push(Cost { ..cost, reference, advance })
  }

  if lines.is_empty() { return }
  total = Egp.units(lines.sum(line => line.amount))
  body = paper_of("{reference}", total, sent, advance: advance.map(at => @model.advances[at].id))
  reply = @agency.add_paper(new.shoot + 1, body)
  are_taken = lines.all(line => {
    @model.may_change(line)
      and (line.order.map(at => @model.takes_invoice(at, line.is_final)) else true)
  })

  if not agrees(reply, are_taken and not @model.has_bill(reference)) { return }
  for number, line in lines {
    if line.order is some(order) and line.is_final { @model.costs[order].state = :replaced }
    id = reply.int_at("costs.{number}.id")
    @record(@agency.producer.get("/costs/{id}"), Cost { ..line, id, paper: created(reply) })
  }
}

// A line is only voided along with the rest of its paper.
fn Run.void(edit self, at: Int) {
  wrong = @model.costs[at]
  var reply = @agency.void(wrong.id), voided: List<Int> = [at]
  if wrong.paper is some(id) {
    expect reply.status() == 409
    reply = @agency.void_paper(id)
    voided = positions(@model.costs.size, i => @model.costs[i].paper == id)
  }

  is_voidable = wrong.state is not :void and @model.standing_invoices(at).is_empty()
  if not agrees(reply, is_voidable and voided.all(i => @model.may_change(@model.costs[i]))) {
    return
  }

  for i in voided {
    Cost { order, is_final, .. } = @model.costs[i]
    if order is some(reopened) and is_final { @model.costs[reopened].state = :ordered }
    @model.costs[i].state = :void
  }
}

// The model moves an order with its invoices even while it's invoiced, and just doesn't record
// that.
fn Run.rematch(edit self, at: Int, job: Job, item: Item) {
  Cost { id, state, weights, items, order, .. } = @model.costs[at]
  reply = @agency.rematch(id, @jobs[job], item.name)
  is_live = state is :ordered | :spent
  if is_live and weights[job] == 0 {
    expect reply.status() == 404
  } else if agrees(reply, is_live and not @model.is_closed[job]) and items[job] != item {
    first = order else at
    for moved in positions(@model.costs.size, i => i == first or @model.costs[i].order == first) {
      @model.costs[moved].items[job] = item
      if @model.costs[moved].state is :ordered | :spent {
        amount = @model.counted(moved, job)
        @model.moves.push(Move { cost: moved, job, left: items[job], joined: item, amount })
      }
    }
  }
}

// ## Cash and closing

// A negative amount is returned, and a positive one is a top-up.
fn Run.record_cash(edit self, at: Int, amount: Int) {
  Advance { id, shoot, .. } = @model.advances[at]
  reply = record_cash(id, if amount < 0 { "returns" } else { "top-ups" }, Egp.units(amount.abs()))
  is_held = amount > 0 or -amount <= @model.cash_held(at)
  if agrees(reply, is_held and @model.are_open(shoot_weights[shoot])) {
    @model.advances[at].given += amount
  }
}

fn Run.close(edit self, job: Job) {
  if agrees(close(@jobs[job]), @model.waiting(job).is_nothing()) { @model.is_closed[job] = true }
}

// Single steps would seldom leave a job with nothing to wait for. This tries to close it after
// each.
fn Run.finish_and_close(edit self, job: Job) {
  waiting = @model.waiting(job)
  for at in waiting.estimates {
    @close(job)
    @answer_estimate(at, :approve)
  }

  for at in waiting.overruns {
    @close(job)
    @answer_overrun(at, :approve)
  }

  for at in waiting.orders {
    @close(job)
    @invoice(at, 7, true)
  }

  for at in waiting.advances {
    @close(job)
    @record_cash(at, -@model.cash_held(at))
  }

  @close(job)
  expect @model.is_closed[job]
}

// ## Comparing

const figure_names: List<Text> = [
  "estimate", "overruns", "committed", "actual", "billable", "billable_overrun", "absorbed",
  "saved",
]

fn expect_lines(reply: Reply, lines: [Line], names: List<Text>) {
  expected = lines.map(line => {
    figures = names.map(name => "{Egp.units(line.figures[name])}")
    "\"{line.item}\" \"{line.treatment}\" {figures.join(" ")}"
  })

  expect listed(reply, "lines", ["category", "treatment"] + names).sorted() == expected.sorted()
}

fn total(lines: [Line], name: Str) -> Text { "{Egp.units(lines.sum(line => line.figures[name]))}" }

fn Run.compare(self, job: Job) {
  (path, lines) = ("/jobs/{@jobs[job].id}", @model.lines(job))
  actuals = @agency.producer.get("{path}/actuals")
  expect_lines(actuals, lines, figure_names)
  for name in figure_names {
    expect actuals.json_at("totals.{name}") == total(lines, name)
  }

  expect (actuals.text_at("job.status") == "closed") == @model.is_closed[job]

  bill = @jobs[job].client.get("{path}/bill")
  expect_lines(bill, lines.filter(line => line.treatment != "unmatched"), [
    "estimate", "overruns", "billable",
  ])
  expect bill.json_at("total") == total(lines, "billable")
  @compare_backup(job, lines)

  expect listed(@agency.producer.get("{path}/moves"), "items", ["cost_id", "from", "to", "amount"])
    == @model.moves.filter(move => move.job == job).map(move => {
      moved = @model.costs[move.cost]
      "{moved.id} \"{move.left}\" \"{move.joined}\" {Egp.units(move.amount)}"
    })

  (paperwork, waiting) = (@agency.producer.get("{path}/paperwork"), @model.waiting(job))
  expect paperwork.json_at("is_complete") == "{waiting.is_nothing()}"
  expect listed(paperwork, "unaccounted_advances", ["id", "balance"])
    == waiting.advances.map(at => "{@model.advances[at].id} {Egp.units(@model.cash_held(at))}")
  expect listed(paperwork, "uninvoiced_orders", ["id", "remaining"])
    == waiting.orders.map(at => "{@model.costs[at].id} {Egp.units(@model.remaining(at))}")
  expect listed(paperwork, "pending_overruns", ["id"])
    == waiting.overruns.map(at => "{@model.overruns[at].id}")
  expect paperwork.json_at("pending_estimate_id")
    == if waiting.estimates is [at] { "{@model.estimates[at].id}" } else { "null" }
}

// Reads it in small pages, as the client and as the agency.
fn Run.compare_backup(self, job: Job, lines: [Line]) {
  var items = List<Text>(), ids = Set<Int>(), charged = Map<Text, Egp>(), after = ""
  loop {
    path = "/jobs/{@jobs[job].id}/backup?limit=3&after={after}"
    page = @jobs[job].client.get(path)
    expect @agency.producer.get(path).body == page.body
    items += listed(page, "items", ["cost_id", "category", "reference", "amount"])
    for item in items_at(page, "items") {
      expect ids.add(item.int_at("cost_id"))
      charged.get_or_insert(item.text_at("category"), 0) += json.decode<Egp>(item.json_at("amount"))
    }

    if not page.contains("next") { break }
    after = page.text_at("next")
  }

  expect items == @model.backup(job).map(repaid => {
    "{repaid.cost.id} \"{repaid.item}\" \"{repaid.cost.reference}\" {Egp.units(repaid.amount)}"
  })

  // However a limit is shared out, the items come to just what's billed at cost.
  at_cost = lines.filter(line => line.treatment == "reimbursable" and line.figures["billable"] > 0)
  expect charged == Map.of(at_cost, line => ("{line.item}", Egp.units(line.figures["billable"])))
}

// A job with first prices starts with an approved estimate.
test "the server settles as a plain model does" (
  first_prices: [[Price; 3]?; 3],
  steps: [Step; 60],
) {
  set_time_limit(2m)
  with_agency(agency => {
    var run = Run { agency, jobs: [agency.dairy, agency.bank, agency.phone] }
    for weights in shoot_weights { _ = created(agency.add_shoot(shares(weights))) }
    for job in 0..3 {
      run.send_estimate(job, first_prices[job] else continue)
      for at in run.model.waiting(job).estimates { run.answer_estimate(at, :approve) }
    }

    for number, step in steps {
      run.play(step)
      if number % 10 == 9 {
        for job in 0..3 { run.compare(job) }
      }
    }
  })
}
