// No route sends these statements. They show that the database would stop a new one that did.
import sql
import server/db { Db }
import server/scenarios
import server/test_db
import ./steps { advance_cash, created, paper, with_agency }

with scenarios

// Returns the name of the rule that a statement breaks, or "" if the database takes it.
fn objection(statement: Sql) -> Text {
  with db.Pool = db.new_pool(), Db = test_db.of_scene() {
    db.transaction(tx => tx.execute(db.unchecked(statement))) catch e {
      if e.cause is not :rejected { fail e }
      return "{e.log_tag()}"
    }
  }

  ""
}

test "the database keeps portions adding up, and amounts as they were entered" {
  with_agency(agency => {
    _ = created(
      agency.add_bill(created(agency.add_shoot([(1, 1), (2, 1)])), paper("1", "crew", 10))
    )
    expect objection("update portion set category = 'cast'") == ""
    expect objection("update portion set amount = 5.01 where job_id = 1") == "portions_add_up"
    expect objection("delete from portion") == "portions_add_up"
    expect objection("""
      with doubled as (update portion set amount = amount * 2) update cost set amount = amount * 2
      """)
      == "amount_is_final"
  })
}

test "the database won't close a job with cash outstanding" {
  with_agency(agency => {
    _ = created(advance_cash(created(agency.add_shoot([(1, 1), (2, 1)])), 10))
    expect objection("update job set status = 'closed' where id = 3") == ""
    expect objection("update job set status = 'closed' where id = 2") == "closed_job_has_its_cash"
  })
}

test "the database takes an answer only from the job's client, and only once" {
  with_agency(agency => {
    agency.agree_estimate(agency.dairy)
    _ = created(agency.send_estimate(agency.bank))
    _ = created(agency.ask_overrun(agency.dairy, "crew", 10))

    // Account 2 is the producer's, 3 is the dairy's, and 4 is the bank's.
    for account in [2, 3] {
      expect objection(
        "update estimate set status = 'approved', decided_by = {account} where id = 2"
      ) == "only_client_answers_estimate"
    }

    expect objection("update overrun set status = 'approved', decided_by = 4")
      == "only_client_answers_overrun"
    expect objection("update overrun set status = 'approved', decided_by = 3") == ""
    expect objection("update overrun set amount = 99") == "overrun_is_decided_once"
    expect objection("update estimate set status = 'withdrawn' where id = 1")
      == "estimate_is_decided_once"
    expect objection("update estimate_line set amount = 1") == "line_is_final"
  })
}
