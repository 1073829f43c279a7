// The tables, and the rules that the database checks before each commit.
// A step that has run keeps its words, so the table `cash_move` holds the code's cash records.
import sql
import server/db
import server/db_rules
import server/idempotency_sql
import ./respelling

// These are part of the steps that use them, so they can't be edited either.
const job_is_open: Literal =
  "exists (select 1 from job where job.id = new.job_id and job.status = 'open')"

const job_is_closed: Literal = "That would change a closed job. Finance can reopen it."

pub type Migrations {}

// At startup the server runs any of these that it hasn't run before. To change a table, add a step
// at the end, and never edit one that has run. For a rule that spans rows, such as a total, add a
// step from server/db_rules.
pub Migrations is db.Schema {
  steps = [
    // Another app has another id, so neither starts on the other's database. Only change it if you
    // copy this project to begin a new app.
    db.app_id("f631aa5c02f665a5"),
    idempotency_sql.create_table,
    db.step("create_client", "create table client (id bigserial primary key, name text not null)"),
    db.step(
      "create_account",
      """
        create table account (
          id bigserial primary key,
          name text not null,
          role text not null check (role in ('client', 'producer', 'finance')),
          client_id bigint references client,
          token_hash bytea unique,
          check ((role = 'client') = (client_id is not null)));
        insert into account (name, role) values ('admin', 'finance')
        """,
    ),
    db.step(
      "create_job",
      """
        create table job (
          id bigserial primary key,
          client_id bigint not null references client,
          name text not null,
          status text not null default 'open' check (status in ('open', 'closed')));
        create index job_by_client on job (client_id, id)
        """,
    ),
    db.step(
      "create_estimate",
      """
        create table estimate (
          id bigserial primary key,
          job_id bigint not null references job,
          status text not null default 'pending'
            check (status in ('pending', 'approved', 'declined', 'withdrawn')),
          decided_by bigint references account,
          decided_at timestamptz,
          check ((status = 'pending') = (decided_by is null)));
        create index estimate_by_job on estimate (job_id, id);
        create unique index one_standing_estimate on estimate (job_id)
          where status in ('pending', 'approved');
        create table estimate_line (
          estimate_id bigint not null references estimate,
          position integer not null,
          category text not null,
          pricing text not null check (pricing in ('fixed', 'reimbursable')),
          amount numeric(12, 2) not null check (amount >= 0),
          description text not null,
          primary key (estimate_id, category))
        """,
    ),
    db_rules.on_update("line_is_final", "estimate_line", "false"),
    db_rules.on_update("estimate_is_decided_once", "estimate", "old.status = 'pending'"),
    db_rules.on_update(
      "only_client_answers_estimate",
      "estimate",
      """
        new.status = 'withdrawn' or exists (
          select 1 from account join job on job.client_id = account.client_id
          where account.id = new.decided_by and job.id = new.job_id)
        """,
    ),
    db.step(
      "create_overrun",
      """
        create table overrun (
          id bigserial primary key,
          job_id bigint not null references job,
          category text not null,
          amount numeric(12, 2) not null check (amount > 0),
          reason text not null,
          status text not null default 'pending'
            check (status in ('pending', 'approved', 'declined', 'withdrawn')),
          decided_by bigint references account,
          decided_at timestamptz,
          check ((status = 'pending') = (decided_by is null)));
        create index overrun_by_job on overrun (job_id, id)
        """,
    ),
    db_rules.on_update("overrun_is_decided_once", "overrun", "old.status = 'pending'"),
    db_rules.on_update(
      "only_client_answers_overrun",
      "overrun",
      """
        new.status = 'withdrawn' or exists (
          select 1 from account join job on job.client_id = account.client_id
          where account.id = new.decided_by and job.id = new.job_id)
        """,
    ),
    db.step(
      "create_shoot",
      """
        create table shoot (id bigserial primary key, name text not null);
        create table shoot_share (
          shoot_id bigint not null references shoot,
          job_id bigint not null references job,
          weight integer not null check (weight > 0),
          primary key (shoot_id, job_id));
        create index shoot_share_by_job on shoot_share (job_id)
        """,
    ),
    db.step(
      "create_cost",
      """
        create table cost (
          id bigserial primary key,
          shoot_id bigint not null references shoot,
          kind text not null,
          status text not null,
          payee text not null,
          payee_key text not null,
          reference text not null,
          reference_key text not null,
          amount numeric(12, 2) not null check (amount > 0),
          description text not null,
          entered_by bigint not null references account,
          entered_at timestamptz not null default now(),
          check (
            kind = 'purchase_order' and status in ('committed', 'invoiced', 'void')
            or kind in ('invoice', 'crew_bill', 'receipt') and status in ('actual', 'void')));
        create index cost_by_shoot on cost (shoot_id, id);
        create unique index entered_once
          on cost (payee_key, reference_key, (kind = 'purchase_order')) where status <> 'void';
        create table portion (
          cost_id bigint not null references cost,
          job_id bigint not null references job,
          weight integer not null check (weight > 0),
          category text not null,
          amount numeric(12, 2) not null check (amount >= 0),
          primary key (cost_id, job_id));
        create index portion_by_job on portion (job_id, cost_id)
        """,
    ),
    db_rules.always(
      "portions_add_up",
      "cost",
      "amount = (select sum(portion.amount) from portion where portion.cost_id = cost.id)",
    ),
    db.step(
      "add_invoices",
      """
        alter table cost
          add order_id bigint references cost,
          add check ((kind = 'invoice') = (order_id is not null));
        create unique index invoiced_once on cost (order_id)
          where order_id is not null and status <> 'void'
        """,
    ),
    db.step(
      "add_voiding",
      """
        alter table cost
          add voided_by bigint references account,
          add voided_at timestamptz,
          add check ((status = 'void') = (voided_by is not null))
        """,
    ),
    db_rules.on_update(
      "amount_is_final",
      "cost",
      "old.status <> 'void' and new.amount = old.amount",
    ),
    db.step(
      "create_advance",
      """
        create table advance (
          id bigserial primary key,
          shoot_id bigint not null references shoot,
          holder text not null,
          amount numeric(12, 2) not null check (amount > 0),
          issued_by bigint not null references account,
          issued_at timestamptz not null default now());
        create index advance_by_shoot on advance (shoot_id, id);
        create table cash_move (
          id bigserial primary key,
          advance_id bigint not null references advance,
          kind text not null check (kind in ('cash_return', 'top_up')),
          amount numeric(12, 2) not null check (amount > 0),
          note text not null,
          recorded_by bigint not null references account,
          recorded_at timestamptz not null default now());
        create index cash_move_by_advance on cash_move (advance_id, id);
        alter table cost
          add advance_id bigint references advance,
          add check ((kind = 'receipt') = (advance_id is not null));
        create index cost_by_advance on cost (advance_id, id) where advance_id is not null
        """,
    ),
    db_rules.always(
      "closed_job_has_its_cash",
      "job",
      """
        status = 'open' or not exists (
          select 1 from shoot_share join advance on advance.shoot_id = shoot_share.shoot_id
          where shoot_share.job_id = job.id and advance.amount <>
            (select coalesce(sum(cost.amount), 0) from cost
              where cost.advance_id = advance.id and cost.status = 'actual')
            + (select coalesce(sum(case cash_move.kind
                when 'top_up' then -cash_move.amount else cash_move.amount end), 0)
              from cash_move where cash_move.advance_id = advance.id))
        """,
      message: "A job on that shoot is closed, so its cash advances can't change.",
    ),

    // A closed job's figures don't change, whichever route tries.
    db_rules.on_insert("estimate_needs_open_job", "estimate", job_is_open, message: job_is_closed),
    db_rules.on_insert("overrun_needs_open_job", "overrun", job_is_open, message: job_is_closed),
    db_rules.on_insert("shoot_needs_open_jobs", "shoot_share", job_is_open, message: job_is_closed),
    db_rules.on_insert("portion_needs_open_job", "portion", job_is_open, message: job_is_closed),
    db_rules.on_update("match_needs_open_job", "portion", job_is_open, message: job_is_closed),
    db_rules.on_update(
      "cost_change_needs_open_jobs",
      "cost",
      """
        not exists (
          select 1 from portion join job on job.id = portion.job_id
          where portion.cost_id = new.id and job.status = 'closed')
        """,
      message: job_is_closed,
    ),

    // A client is billed only for what it was sent, and then approved. A step is `ignorable` if an
    // older build's routes already keep its rule.
    db_rules.on_insert("estimate_starts_pending", "estimate", "new.status = 'pending'").ignorable(),
    db_rules.on_insert("overrun_starts_pending", "overrun", "new.status = 'pending'").ignorable(),
    db.step(
      "add_sent_at",
      "alter table estimate add sent_at timestamptz; alter table estimate alter sent_at set default now()",
    ).ignorable(),

    // now() is when the transaction began, so only the one that sent an estimate can add lines.
    db_rules.on_insert(
      "line_comes_with_its_estimate",
      "estimate_line",
      """
        exists (
          select 1 from estimate where estimate.id = new.estimate_id and estimate.sent_at = now())
        """,
    ).ignorable(),
    db_rules.on_update(
      "estimate_is_answered_as_sent",
      "estimate",
      "(new.job_id, new.sent_at) is not distinct from (old.job_id, old.sent_at)",
    ).ignorable(),
    db_rules.on_update(
      "overrun_is_answered_as_sent",
      "overrun",
      """
        (new.job_id, new.category, new.amount, new.reason)
          = (old.job_id, old.category, old.amount, old.reason)
        """,
    ).ignorable(),
    db_rules.on_update("job_keeps_its_client", "job", "new.client_id = old.client_id").ignorable(),
    db_rules.on_update(
      "account_keeps_its_client",
      "account",
      "new.client_id is not distinct from old.client_id",
    ).ignorable(),

    // Each portion is for a job on the cost's shoot, and is within a piastre of its exact share.
    // That's one rule and not two, since each that reads the portions slows down entering a cost.
    db_rules.always(
      "portions_follow_shares",
      "cost",
      """
        not exists (
          select 1 from portion where portion.cost_id = cost.id and (
            not exists (
              select 1 from shoot_share
              where shoot_share.shoot_id = cost.shoot_id and shoot_share.job_id = portion.job_id)
            or (
              select abs(portion.amount * sum(part.weight) - cost.amount * portion.weight)
                >= 0.01 * sum(part.weight)
              from portion part where part.cost_id = cost.id)))
        """,
    ).ignorable(),
    db_rules.on_update(
      "portion_changes_only_category",
      "portion",
      """
        (new.cost_id, new.job_id, new.weight, new.amount)
          = (old.cost_id, old.job_id, old.weight, old.amount)
        """,
    ).ignorable(),

    // The books only grow. A wrong entry is voided, withdrawn or offset, and stays on record.
    db_rules.on_delete("estimate_is_kept", "estimate", "false").ignorable(),
    db_rules.on_delete("line_is_kept", "estimate_line", "false").ignorable(),
    db_rules.on_delete("overrun_is_kept", "overrun", "false").ignorable(),
    db_rules.on_delete("share_is_kept", "shoot_share", "false").ignorable(),
    db_rules.on_delete("cost_is_kept", "cost", "false").ignorable(),
    db_rules.on_delete("portion_is_kept", "portion", "false").ignorable(),
    db_rules.on_delete("advance_is_kept", "advance", "false").ignorable(),
    db_rules.on_delete("cash_move_is_kept", "cash_move", "false").ignorable(),
    db_rules.on_update("share_is_final", "shoot_share", "false").ignorable(),
    db_rules.on_update("advance_is_final", "advance", "false").ignorable(),
    db_rules.on_update("cash_move_is_final", "cash_move", "false").ignorable(),
    db_rules.on_update(
      "cost_changes_only_status",
      "cost",
      """
        (new.shoot_id, new.kind, new.payee, new.payee_key, new.reference, new.reference_key,
          new.description, new.entered_by, new.entered_at, new.order_id, new.advance_id)
        is not distinct from
        (old.shoot_id, old.kind, old.payee, old.payee_key, old.reference, old.reference_key,
          old.description, old.entered_by, old.entered_at, old.order_id, old.advance_id)
        """,
    ).ignorable(),

    // `close` waits for the client's answers, but another writer might not.
    db_rules.on_update("estimate_answer_needs_open_job", "estimate", job_is_open).ignorable(),
    db_rules.on_update("overrun_answer_needs_open_job", "overrun", job_is_open).ignorable(),

    // So an advance holds up each job that its receipts are charged to.
    db.step("key_advance_by_shoot", "alter table advance add unique (id, shoot_id)").ignorable(),
    db.step(
      "receipt_is_on_its_shoot",
      """
        alter table cost add constraint receipt_is_on_its_shoot
          foreign key (advance_id, shoot_id) references advance (id, shoot_id)
        """,
    ).ignorable(),

    // These brought older builds' rows under later rules of spelling, and add no table or rule.
    respelling.create_plain_spelling,
    respelling.key_bills_by_plain_spelling,
    respelling.check_categories_by_plain_spelling,
    respelling.compare_everyday_spellings,

    db.step(
      "create_portion_move",
      """
        create table portion_move (
          id bigserial primary key,
          cost_id bigint not null,
          job_id bigint not null,
          from_category text not null,
          to_category text not null,
          amount numeric(12, 2) not null,
          moved_by bigint not null references account,
          moved_at timestamptz not null default now(),
          foreign key (cost_id, job_id) references portion);
        create index portion_move_by_job on portion_move (job_id, id);
        create index portion_move_by_portion on portion_move (cost_id, job_id, moved_at);
        create index cost_by_order on cost (order_id) where order_id is not null
        """,
    ),
    db_rules.on_update("move_is_final", "portion_move", "false"),
    db_rules.on_delete("move_is_kept", "portion_move", "false"),

    // The transaction that changes a portion's category has to record the move, unless it's voiding
    // an invoice and handing that invoice's category back to its order.
    db_rules.on_update(
      "move_is_on_record",
      "portion",
      """
        new.category = old.category
        or exists (
          select 1 from portion_move
          where cost_id = new.cost_id and job_id = new.job_id and moved_at = now()
            and from_category = old.category and to_category = new.category and amount = new.amount)
        or exists (
          select 1 from cost invoice join portion billed on billed.cost_id = invoice.id
          where invoice.order_id = new.cost_id and invoice.voided_at = now()
            and billed.job_id = new.job_id and billed.category = new.category)
        """,
    ),

    // Saved invoices are final. An older build would commit the whole of an order that has parts.
    db.step(
      "invoice_orders_in_parts",
      """
        alter table cost
          add is_part boolean not null default false,
          add constraint part_is_an_invoice check (not is_part or kind = 'invoice');
        drop index invoiced_once;
        create unique index invoiced_once on cost (order_id)
          where order_id is not null and status <> 'void' and not is_part;

        -- A job's share of what remains of an open order. If it's null, that's the whole portion.
        alter table portion add remaining numeric(12, 2) check (remaining >= 0)
        """,
    ).block_rollback(),
    db_rules.on_update("part_stays_a_part", "cost", "new.is_part = old.is_part"),

    // An order is invoiced just while a final invoice stands, and is void only if none does. While
    // it's open, its jobs have committed just what remains of it.
    db_rules.always(
      "order_follows_its_invoices",
      "cost",
      """
        kind <> 'purchase_order' or (
          select case cost.status
            when 'void' then count(*) = 0
            when 'invoiced' then bool_or(not invoice.is_part)
            else coalesce(bool_and(invoice.is_part), true)
              and greatest(cost.amount - coalesce(sum(invoice.amount), 0), 0) = (
                select sum(coalesce(portion.remaining, portion.amount))
                from portion where portion.cost_id = cost.id)
            end
          from cost invoice where invoice.order_id = cost.id and invoice.status = 'actual')
        """,
    ),

    // As before, but an order's move is for the job's share of what remains.
    db_rules.drop("move_is_on_record"),
    db_rules.on_update(
      "each_move_is_on_record",
      "portion",
      """
        new.category = old.category
        or exists (
          select 1 from portion_move
          where cost_id = new.cost_id and job_id = new.job_id and moved_at = now()
            and from_category = old.category and to_category = new.category
            and amount = coalesce(new.remaining, new.amount))
        or exists (
          select 1 from cost invoice join portion billed on billed.cost_id = invoice.id
          where invoice.order_id = new.cost_id and invoice.voided_at = now()
            and billed.job_id = new.job_id and billed.category = new.category)
        """,
    ),

    // A paper's first line holds its reference against every other bill. An older build would void
    // one line of a paper.
    db.step(
      "create_paper",
      """
        create table paper (
          id bigserial primary key,
          shoot_id bigint not null references shoot,
          payee text not null,
          reference text not null,
          total numeric(12, 2) not null check (total > 0),
          advance_id bigint references advance);
        alter table cost
          add paper_id bigint references paper,
          add paper_line integer check (paper_line > 0),
          add constraint line_has_its_number check ((paper_id is null) = (paper_line is null)),
          add constraint order_is_not_a_line check (paper_id is null or kind <> 'purchase_order');
        create unique index cost_by_paper on cost (paper_id, paper_line) where paper_id is not null;
        drop index entered_once;
        create unique index entered_once on cost (payee_key, reference_key, (kind = 'purchase_order'))
          where status <> 'void' and coalesce(paper_line, 1) = 1
        """,
    ).block_rollback(),
    db_rules.on_update("paper_is_final", "paper", "false"),
    db_rules.on_update(
      "line_stays_on_its_paper",
      "cost",
      "(new.paper_id, new.paper_line) is not distinct from (old.paper_id, old.paper_line)",
    ),

    // A paper's lines add up to its total, and are one bill that counts whole or not at all.
    db_rules.always(
      "paper_is_whole",
      "paper",
      """
        (select sum(cost.amount) = paper.total and min(cost.paper_line) = 1
            and count(distinct (cost.status, cost.payee_key, cost.reference_key)) = 1
            and bool_and(
              cost.shoot_id = paper.shoot_id and cost.advance_id is not distinct from paper.advance_id)
          from cost where cost.paper_id = paper.id)
        """,
    ),

    // An invoice is paid from an advance if its paper is.
    db.step(
      "pay_invoices_from_advances",
      """
        alter table cost
          drop constraint cost_check3,
          add constraint cost_check3 check (
            (kind = 'receipt') = (advance_id is not null) or kind = 'invoice' and paper_id is not null)
        """,
    ),
    db.step("create_set_cost_keys", create_set_cost_keys).ignorable(),
  ]
}

// For upgrade.stet. No figure changes, so the rules are off while it runs, which only the table's
// owner can do. One cost's new key may be another's old one, so each first gets a key with a space,
// which no other has.
pub const create_set_cost_keys: Sql = """
  create function set_cost_keys(ids bigint[], payee_keys text[], reference_keys text[])
  returns void language plpgsql as $$
    begin
      alter table cost disable trigger user;
      update cost set payee_key = ' ' || id where id = any(ids);
      update cost set payee_key = corrected.payee_key, reference_key = corrected.reference_key
      from unnest(ids, payee_keys, reference_keys) corrected (id, payee_key, reference_key)
      where corrected.id = cost.id;
      alter table cost enable trigger user;
    end
  $$
  """
