// No route sends these statements. They show that the database would stop a new one that did.
import sql
import server/db { Db }
import server/scenarios
import server/test_db
import ../money { Egp }
import ./steps { advance_cash, close, created, paper, reopen, with_agency }

with scenarios

// Returns the name of the rule that a statement breaks, or "" if the database takes it.
fn objection(statement: Sql) -> Text {
  with db.Pool = db.new_pool(), Db = test_db.of_scene() {
    db.transaction(tx => tx.execute(db.unchecked(statement))) catch e {
      if e.cause is not :rejected { fail e }
      return "{e.log_tag()}"
    }
  }

  ""
}

test "the database keeps portions adding up, and amounts as they were entered" {
  with_agency(agency => {
    _ = created(
      agency.add_bill(created(agency.add_shoot([(1, 1), (2, 1)])), paper("1", "crew", 10))
    )
    expect objection("update portion set category = 'cast'") == ""
    expect objection("update portion set amount = 5.01 where job_id = 1") == "portions_add_up"
    expect objection("delete from portion") == "portions_add_up"
    expect objection("""
      with doubled as (update portion set amount = amount * 2) update cost set amount = amount * 2
      """)
      == "amount_is_final"
  })
}

test "the database won't close a job with cash outstanding" {
  with_agency(agency => {
    _ = created(advance_cash(created(agency.add_shoot([(1, 1), (2, 1)])), 10))
    expect objection("update job set status = 'closed' where id = 3") == ""
    expect objection("update job set status = 'closed' where id = 2") == "closed_job_has_its_cash"
  })
}

test "the database takes an answer only from the job's client, and only once" {
  with_agency(agency => {
    agency.agree_estimate(agency.dairy)
    _ = created(agency.send_estimate(agency.bank))
    _ = created(agency.ask_overrun(agency.dairy, "crew", 10))

    // Account 2 is the producer's, 3 is the dairy's, and 4 is the bank's.
    for account in [2, 3] {
      expect objection(
        "update estimate set status = 'approved', decided_by = {account} where id = 2"
      ) == "only_client_answers_estimate"
    }

    expect objection("update overrun set status = 'approved', decided_by = 4")
      == "only_client_answers_overrun"
    expect objection("update overrun set status = 'approved', decided_by = 3") == ""
    expect objection("update overrun set amount = 99") == "overrun_is_decided_once"
    expect objection("update estimate set status = 'withdrawn' where id = 1")
      == "estimate_is_decided_once"
    expect objection("update estimate_line set amount = 1") == "line_is_final"
  })
}

test "the database takes no estimate or overrun that's already answered" {
  with_agency(agency => {
    agency.agree_estimate(agency.dairy)

    // Account 1 is in finance, 3 is the dairy's, and 4 is the bank's.
    for account in [1, 3, 4] {
      expect objection("""
        insert into overrun (job_id, category, amount, reason, status, decided_by)
        values (1, 'crew', 50, '', 'approved', {account})
        """)
        == "overrun_starts_pending"
      expect objection(
        "insert into estimate (job_id, status, decided_by) values (2, 'approved', {account})"
      ) == "estimate_starts_pending"
    }

    expect objection(
      "insert into overrun (job_id, category, amount, reason) values (1, 'crew', 50, '')"
    ) == ""
    expect agency.dairy.client.get("/jobs/1/bill").json_at("total") == "50000.00"
  })
}

test "the database adds no line to an estimate that has been sent" {
  with_agency(agency => {
    agency.agree_estimate(agency.dairy)
    expect close(agency.dairy).status() == 200
    agency.agree_estimate(agency.bank)
    _ = created(agency.send_estimate(agency.phone))

    for estimate in [1, 2, 3] {
      expect objection(
        "insert into estimate_line values ({estimate}, 2, 'drone', 'fixed', 7000, '')"
      ) == "line_comes_with_its_estimate"
    }
  })
}

test "the database lets an answer change nothing else, and keeps it with the client who gave it" {
  with_agency(agency => {
    agency.agree_estimate(agency.dairy)
    _ = created(agency.send_estimate(agency.bank))
    _ = created(agency.ask_overrun(agency.dairy, "crew", 10))

    // Account 3 is the dairy's, 4 is the bank's, and 5 is the phone company's.
    changes: List<Sql> = [
      "decided_by = 3, amount = 99",
      "decided_by = 3, category = 'drone'",
      "decided_by = 3, reason = 'Rain'",
      "decided_by = 4, job_id = 2",
    ]
    for change in changes {
      expect objection("update overrun set status = 'approved', {change}")
        == "overrun_is_answered_as_sent"
    }

    expect objection(
      "update estimate set status = 'approved', decided_by = 5, job_id = 3 where id = 2"
    ) == "estimate_is_answered_as_sent"
    expect objection(
      "update estimate set status = 'approved', decided_by = 4, sent_at = now() where id = 2"
    ) == "estimate_is_answered_as_sent"
    expect objection("update job set client_id = 2 where id = 1") == "job_keeps_its_client"
    expect objection("update account set client_id = 1 where id = 4") == "account_keeps_its_client"
    expect objection("update account set role = 'client', client_id = 1 where id = 2")
      == "account_keeps_its_client"
  })
}

// Enters a bill of 1,000 on shoot 1. Each portion is a job's id, its weight and its amount.
fn bill_with(reference: Str, portions: [(Int, Int, Egp)]) -> Sql {
  rows: List<Sql> = portions.map(((job, weight, amount)) => {
    "({job}::bigint, {weight}::bigint, {amount}::numeric)"
  })

  """
    with bill as (
      insert into cost (shoot_id, kind, status, payee, payee_key, reference, reference_key, amount,
        description, entered_by)
      values (1, 'crew_bill', 'actual', 'Hassan', 'hassan', {reference}, {reference}, 1000, '', 2)
      returning id)
    insert into portion select bill.id, job_id, weight, 'crew', amount
    from bill, (values {Sql.join(rows, ",")}) part (job_id, weight, amount)
    """
}

test "the database takes a bill only if it's divided by its weights, among its shoot's jobs" {
  with_agency(agency => {
    _ = created(agency.add_shoot([(1, 1), (2, 1)]))
    expect objection(bill_with("1", [(1, 1, 500), (2, 1, 500)])) == ""
    expect objection(bill_with("2", [(1, 2, 666.67), (2, 1, 333.33)])) == ""
    expect objection(bill_with("3", [(1, 1, 900), (2, 1, 100)])) == "portions_follow_shares"
    expect objection(bill_with("3", [(1, 1, 500.01), (2, 1, 499.99)])) == "portions_follow_shares"
    expect objection(bill_with("3", [(1, 2, 666.67), (2, 1, 333.34)])) == "portions_add_up"
    expect objection(bill_with("3", [(1, 2, 666.66), (2, 1, 333.33)])) == "portions_add_up"
    expect objection(bill_with("3", [(1, 1, 500), (3, 1, 500)])) == "portions_follow_shares"
  })
}

test "the database lets no money move between a bill's jobs" {
  with_agency(agency => {
    shoot = created(agency.add_shoot([(1, 1), (2, 1), (3, 1)]))
    _ = created(agency.add_bill(shoot, paper("1", "crew", 1000, [(1, 500), (2, 500)])))
    expect close(agency.dairy).status() == 200
    expect objection("update portion set job_id = 3 where job_id = 1")
      == "portion_changes_only_category"

    expect reopen(agency.dairy).status() == 200
    expect objection("update portion set amount = case job_id when 1 then 900 else 100 end")
      == "portions_follow_shares"
    expect objection("""
      update portion set
        amount = case job_id when 1 then 900 else 100 end, weight = case job_id when 1 then 9 else 1 end
      """)
      == "portion_changes_only_category"
    expect objection("update portion set weight = 1000000") == "portion_changes_only_category"

    // A portion of nothing would still give its job a part of an order's invoice.
    order = created(agency.add_order(shoot, paper("2", "crew", 100, [(1, 1)])))
    expect objection("insert into portion values ({order}, 2, 1, 'crew', 0)")
      == "portions_follow_shares"
  })
}
