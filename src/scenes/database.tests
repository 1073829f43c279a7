// No route sends these statements. They show that the database would stop a new one that did.
import sql
import server/scenarios
import ../money { Egp }
import ./steps {
  Sender, advance_cash, category_line, close, cost_of, created, objection, paper_of, record_cash,
  reopen, with_agency,
}

with scenarios

test "the database keeps portions adding up, and amounts as they were entered" {
  with_agency(agency => {
    _ = created(
      agency.add_bill(created(agency.add_shoot([(1, 1), (2, 1)])), cost_of("1", "crew", 10))
    )
    expect objection("update portion set category = 'crew'") == ""
    expect objection("update portion set amount = 5.01 where job_id = 1") == "portions_add_up"
    expect objection("delete from portion") == "portions_add_up"
    expect objection("""
      with doubled as (update portion set amount = amount * 2) update cost set amount = amount * 2
      """)
      == "amount_is_final"
  })
}

// Moves cost 1 to cast, and records a move between these two categories.
fn recorded_move(left: Str, joined: Str) -> Sql {
  """
    with moved as (update portion set category = 'cast' where cost_id = 1)
    insert into portion_move (cost_id, job_id, from_category, to_category, amount, moved_by)
    values (1, 1, {left}, {joined}, 10, 2)
    """
}

test "the database lets no portion change its line unless that's on record" {
  with_agency(agency => {
    shoot = created(agency.add_shoot([(1, 1)]))
    _ = created(agency.add_bill(shoot, cost_of("1", "crew", 10)))
    order = created(agency.add_order(shoot, cost_of("2", "crew", 10)))
    invoice = created(agency.add_invoice(order, "2", 10))

    // An earlier move doesn't stand for a later one, and an order only follows a voided invoice.
    for category in ["cast", "crew"] {
      expect agency.rematch(1, agency.dairy, category).status() == 200
    }

    expect agency.rematch(invoice, agency.dairy, "cast").status() == 200
    for (cost, category) in [(1, "cast"), (order, "cast"), (invoice, "crew")] {
      expect objection("update portion set category = {category} where cost_id = {cost}")
        == "each_move_is_on_record"
    }

    expect objection(recorded_move("crew", "set")) == "each_move_is_on_record"
    expect objection(recorded_move("set", "cast")) == "each_move_is_on_record"
    expect objection(recorded_move("crew", "cast")) == ""
    expect objection("update portion_move set moved_by = 1") == "move_is_final"
    expect objection("delete from portion_move") == "move_is_kept"
  })
}

test "the database won't close a job with cash outstanding" {
  with_agency(agency => {
    _ = created(advance_cash(created(agency.add_shoot([(1, 1), (2, 1)])), 10))
    expect objection("update job set status = 'closed' where id = 3") == ""
    expect objection("update job set status = 'closed' where id = 2") == "closed_job_has_its_cash"
  })
}

test "the database takes an answer only from the job's client, and only once" {
  with_agency(agency => {
    agency.agree_estimate(agency.dairy)
    _ = created(agency.send_estimate(agency.bank))
    _ = created(agency.ask_overrun(agency.dairy, "crew", 10))

    // Account 2 is the producer's, 3 is the dairy's, and 4 is the bank's.
    for account in [2, 3] {
      expect objection(
        "update estimate set status = 'approved', decided_by = {account} where id = 2"
      ) == "only_client_answers_estimate"
    }

    expect objection("update overrun set status = 'approved', decided_by = 4")
      == "only_client_answers_overrun"
    expect objection("update overrun set status = 'approved', decided_by = 3") == ""
    expect objection("update overrun set amount = 99") == "overrun_is_decided_once"
    expect objection("update estimate set status = 'withdrawn' where id = 1")
      == "estimate_is_decided_once"
    expect objection("update estimate_line set amount = 1") == "line_is_final"
  })
}

test "the database takes no estimate or overrun that's already answered" {
  with_agency(agency => {
    agency.agree_estimate(agency.dairy)

    // Account 1 is in finance, 3 is the dairy's, and 4 is the bank's.
    for account in [1, 3, 4] {
      expect objection("""
        insert into overrun (job_id, category, amount, reason, status, decided_by)
        values (1, 'crew', 50, '', 'approved', {account})
        """)
        == "overrun_starts_pending"
      expect objection(
        "insert into estimate (job_id, status, decided_by) values (2, 'approved', {account})"
      ) == "estimate_starts_pending"
    }

    expect objection(
      "insert into overrun (job_id, category, amount, reason) values (1, 'crew', 50, '')"
    ) == ""
    expect agency.dairy.client.get("/jobs/1/bill").json_at("total") == "50000.00"
  })
}

test "the database adds no line to an estimate that has been sent" {
  with_agency(agency => {
    agency.agree_estimate(agency.dairy)
    expect close(agency.dairy).status() == 200
    agency.agree_estimate(agency.bank)
    _ = created(agency.send_estimate(agency.phone))

    for estimate in [1, 2, 3] {
      expect objection(
        "insert into estimate_line values ({estimate}, 2, 'drone', 'fixed', 7000, '')"
      ) == "line_comes_with_its_estimate"
    }
  })
}

test "the database lets an answer change nothing else, and keeps it with the client who gave it" {
  with_agency(agency => {
    agency.agree_estimate(agency.dairy)
    _ = created(agency.send_estimate(agency.bank))
    _ = created(agency.ask_overrun(agency.dairy, "crew", 10))

    // Account 3 is the dairy's, 4 is the bank's, and 5 is the phone company's.
    changes: List<Sql> = [
      "decided_by = 3, amount = 99",
      "decided_by = 3, category = 'drone'",
      "decided_by = 3, reason = 'Rain'",
      "decided_by = 4, job_id = 2",
    ]
    for change in changes {
      expect objection("update overrun set status = 'approved', {change}")
        == "overrun_is_answered_as_sent"
    }

    expect objection(
      "update estimate set status = 'approved', decided_by = 5, job_id = 3 where id = 2"
    ) == "estimate_is_answered_as_sent"
    expect objection(
      "update estimate set status = 'approved', decided_by = 4, sent_at = now() where id = 2"
    ) == "estimate_is_answered_as_sent"
    expect objection("update job set client_id = 2 where id = 1") == "job_keeps_its_client"
    expect objection("update account set client_id = 1 where id = 4") == "account_keeps_its_client"
    expect objection("update account set role = 'client', client_id = 1 where id = 2")
      == "account_keeps_its_client"
  })
}

// Enters a bill of 1,000 on shoot 1. Each portion is a job's id, its weight and its amount.
fn bill_with(reference: Str, portions: [(Int, Int, Egp)]) -> Sql {
  rows: List<Sql> = portions.map(((job, weight, amount)) => {
    "({job}::bigint, {weight}::bigint, {amount}::numeric)"
  })

  """
    with bill as (
      insert into cost (shoot_id, kind, status, payee, payee_key, reference, reference_key, amount,
        description, entered_by)
      values (1, 'crew_bill', 'actual', 'Hassan', 'hassan', {reference}, {reference}, 1000, '', 2)
      returning id)
    insert into portion select bill.id, job_id, weight, 'crew', amount
    from bill, (values {Sql.join(rows, ",")}) part (job_id, weight, amount)
    """
}

test "the database takes a bill only if it's divided by its weights, among its shoot's jobs" {
  with_agency(agency => {
    _ = created(agency.add_shoot([(1, 1), (2, 1)]))
    expect objection(bill_with("1", [(1, 1, 500), (2, 1, 500)])) == ""
    expect objection(bill_with("2", [(1, 2, 666.67), (2, 1, 333.33)])) == ""
    expect objection(bill_with("3", [(1, 1, 900), (2, 1, 100)])) == "portions_follow_shares"
    expect objection(bill_with("3", [(1, 1, 500.01), (2, 1, 499.99)])) == "portions_follow_shares"
    expect objection(bill_with("3", [(1, 2, 666.67), (2, 1, 333.34)])) == "portions_add_up"
    expect objection(bill_with("3", [(1, 2, 666.66), (2, 1, 333.33)])) == "portions_add_up"
    expect objection(bill_with("3", [(1, 1, 500), (3, 1, 500)])) == "portions_follow_shares"
  })
}

test "the database lets no money shift between a bill's jobs" {
  with_agency(agency => {
    shoot = created(agency.add_shoot([(1, 1), (2, 1), (3, 1)]))
    _ = created(agency.add_bill(shoot, cost_of("1", "crew", 1000, [(1, 500), (2, 500)])))
    expect close(agency.dairy).status() == 200
    expect objection("update portion set job_id = 3 where job_id = 1")
      == "portion_changes_only_category"

    expect reopen(agency.dairy).status() == 200
    expect objection("update portion set amount = case job_id when 1 then 900 else 100 end")
      == "portions_follow_shares"
    expect objection("""
      update portion set
        amount = case job_id when 1 then 900 else 100 end, weight = case job_id when 1 then 9 else 1 end
      """)
      == "portion_changes_only_category"
    expect objection("update portion set weight = 1000000") == "portion_changes_only_category"

    // A portion of nothing would still give its job a part of an order's invoice.
    order = created(agency.add_order(shoot, cost_of("2", "crew", 100, [(1, 1)])))
    expect objection("insert into portion values ({order}, 2, 1, 'crew', 0)")
      == "portions_follow_shares"
  })
}

test "the database deletes nothing from the books, whether the job is open or closed" {
  with_agency(agency => {
    dairy = agency.dairy
    agency.agree_estimate(dairy)
    overrun = created(agency.ask_overrun(dairy, "crew", 10))
    expect dairy.client.post("/overruns/{overrun}/approve", "").status() == 200
    _ = created(agency.add_bill(created(agency.add_shoot([(1, 1)])), cost_of("1", "catering", 150)))

    for is_closed in [false, true] {
      if is_closed { expect close(dairy).status() == 200 }
      expect objection("with gone as (delete from portion) delete from cost") == "cost_is_kept"
      expect objection("""
        with gone as (delete from portion returning *)
        insert into portion select cost_id, job_id, weight, 'crew', amount from gone
        """)
        == if is_closed { "portion_needs_open_job" } else { "portion_is_kept" }
      expect objection("with gone as (delete from estimate_line) delete from estimate")
        == "estimate_is_kept"
      expect objection("delete from estimate_line where category = 'crew'") == "line_is_kept"
      expect objection("delete from overrun") == "overrun_is_kept"
    }

    expect dairy.client.get("/jobs/1/bill").json_at("total") == "50160.00"
  })
}

test "the database won't let missing cash be written off" {
  with_agency(agency => {
    shoot = created(agency.add_shoot([(1, 1)]))
    _ = created(agency.add_shoot([(2, 1)]))
    advance = created(advance_cash(shoot, 100))
    _ = created(record_cash(advance, "returns", 60))

    expect objection("update advance set amount = 60") == "advance_is_final"
    expect objection("update advance set shoot_id = 2") == "advance_is_final"
    expect objection("update cash_move set amount = 100") == "cash_move_is_final"
    expect objection("update shoot_share set job_id = 3 where job_id = 1") == "share_is_final"
    expect objection("delete from shoot_share") == "share_is_kept"
    expect objection("delete from cash_move") == "cash_move_is_kept"
    expect objection("with gone as (delete from cash_move) delete from advance")
      == "advance_is_kept"
  })
}

test "the database lets nothing of a cost change but its status" {
  with_agency(agency => {
    shoot = created(agency.add_shoot([(1, 1)]))
    _ = created(agency.add_shoot([(1, 1)]))
    for _ in 0..2 { _ = created(advance_cash(shoot, 100)) }
    _ = created(agency.add_receipt(1, cost_of("1", "catering", 100)))
    for reference in ["2", "3"] {
      _ = created(agency.add_order(shoot, cost_of(reference, "crew", 9)))
    }

    _ = created(agency.add_invoice(2, "4", 9))

    changes: List<Sql> = [
      "shoot_id = 2 where id = 3",
      "advance_id = 2 where id = 1",
      "payee = 'Omar' where id = 1",
      "payee_key = 'omar' where id = 1",
      "reference = '9' where id = 1",
      "reference_key = '9' where id = 1",
      "description = 'Tea' where id = 1",
      "entered_by = 1 where id = 1",
      "entered_at = entered_at - interval '1 day' where id = 1",
      "kind = 'crew_bill', status = 'actual' where id = 3",
      "order_id = 3 where id = 4",
    ]
    for change in changes {
      expect objection("update cost set {change}") == "cost_changes_only_status"
    }

    expect objection("update cost set status = 'void', voided_by = 2 where id = 1") == ""
    expect objection("update cost set status = 'actual', voided_by = null where id = 1")
      == "amount_is_final"
  })
}

test "the database takes no answer for a closed job" {
  with_agency(agency => {
    agency.agree_estimate(agency.dairy)
    _ = created(agency.ask_overrun(agency.dairy, "crew", 10))
    _ = created(agency.send_estimate(agency.bank))
    expect objection("update job set status = 'closed'") == ""

    expect objection("update overrun set status = 'approved', decided_by = 3")
      == "overrun_answer_needs_open_job"
    expect objection("update estimate set status = 'approved', decided_by = 4 where id = 2")
      == "estimate_answer_needs_open_job"
  })
}

// Enters a cost again with its portions, on this shoot and under this reference.
fn copy_of(cost: Int, shoot: Int, reference: Str) -> Sql {
  """
    with twin as (
      insert into cost (shoot_id, kind, status, payee, payee_key, reference, reference_key, amount,
        description, entered_by, order_id, advance_id)
      select {shoot}, kind, status, payee, payee_key, {reference}, {reference}, amount,
        description, entered_by, order_id, advance_id
      from cost where id = {cost} returning id)
    insert into portion select twin.id, job_id, weight, category, amount
    from twin, portion where cost_id = {cost}
    """
}

test "the database takes each bill once, and a receipt only on its advance's shoot" {
  with_agency(agency => {
    for _ in 0..2 { _ = created(agency.add_shoot([(1, 1)])) }
    receipt =
      created(agency.add_receipt(created(advance_cash(1, 100)), cost_of("1", "catering", 9)))
    invoice =
      created(agency.add_invoice(created(agency.add_order(1, cost_of("2", "set", 9))), "2", 9))

    expect objection(copy_of(receipt, 1, "1")) == "entered_once"
    expect objection(copy_of(invoice, 1, "3")) == "invoiced_once"
    expect objection(copy_of(receipt, 2, "3")) == "receipt_is_on_its_shoot"
    expect objection(copy_of(receipt, 1, "3")) == ""
  })
}

test "the database keeps an order's status and its jobs' commitments in step with its invoices" {
  with_agency(agency => {
    shoot = created(agency.add_shoot([(1, 1), (2, 1)]))
    open = created(agency.add_order(shoot, cost_of("1", "set", 100)))
    part = created(agency.add_invoice(open, "1", 40, is_final: false))
    invoiced = created(agency.add_order(shoot, cost_of("2", "set", 100)))
    final = created(agency.add_invoice(invoiced, "2", 40))

    changes: List<Sql> = [
      "update portion set remaining = null where cost_id = {open}",
      "update portion set remaining = 30.01 where cost_id = {open} and job_id = 1",
      "update cost set status = 'invoiced' where id = {open}",
      "update cost set status = 'void', voided_by = 2 where id = {open}",
      "update cost set status = 'void', voided_by = 2 where id = {part}",
      "update cost set status = 'committed' where id = {invoiced}",
      "update cost set status = 'void', voided_by = 2 where id = {final}",
    ]
    for change in changes { expect objection(change) == "order_follows_its_invoices" }
    expect objection("update cost set is_part = true where id = {final}") == "part_stays_a_part"
  })
}

// Saves a paper of 30 whose lines are each a number, a reference and an amount.
fn paper_with(lines: [(Int, Str, Egp)]) -> Sql {
  rows: List<Sql> = lines.map(((number, reference, amount)) => {
    "({number}::bigint, {reference}::text, {amount}::numeric)"
  })

  """
    with sheet as (
      insert into paper (shoot_id, payee, reference, total) values (1, 'Hassan', '', 30) returning id),
    saved as (
      insert into cost (shoot_id, kind, status, payee, payee_key, reference, reference_key, amount,
        description, entered_by, paper_id, paper_line)
      select 1, 'crew_bill', 'actual', 'Hassan', 'hassan', reference, reference, amount, '', 2,
        sheet.id, number
      from sheet, (values {Sql.join(rows, ",")}) line (number, reference, amount)
      returning id, amount)
    insert into portion select id, 1, 1, 'crew', amount from saved
    """
}

test "the database counts a paper whole and once, or not at all" {
  with_agency(agency => {
    shoot = created(agency.add_shoot([(1, 1)]))
    lines = [category_line("crew", 10), category_line("set", 20)]
    _ = created(agency.add_paper(shoot, paper_of("1", 30, lines)))

    expect objection("update cost set status = 'void', voided_by = 2 where id = 2")
      == "paper_is_whole"
    expect objection("update cost set paper_line = 3 where id = 2") == "line_stays_on_its_paper"
    expect objection("update paper set reference = '2'") == "paper_is_final"
    expect objection("delete from paper") == "cost_paper_id_fkey"
    expect objection(copy_of(2, 1, "1")) == "entered_once"
    expect objection(paper_with([(1, "1", 10), (2, "1", 20)])) == "entered_once"
    expect objection(paper_with([(2, "1", 10), (3, "1", 20)])) == "paper_is_whole"
    expect objection(paper_with([(1, "2", 10), (2, "1", 20)])) == "paper_is_whole"
    expect objection(paper_with([(1, "2", 10), (2, "2", 20.01)])) == "paper_is_whole"
    expect objection(paper_with([(1, "2", 10), (2, "2", 20)])) == ""
  })
}
