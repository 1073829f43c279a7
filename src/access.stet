// Who is calling, and which rows they may reach. A statement takes each table from one of these
// functions, and each of them asks for the kind of caller that may use it.

import error
import json { Json }
import keys
import sql { Everyone, Row, Rows, Writable }
import server/auth
import server/db { Tx }
import server/http { SignedIn }
import server/row
import server/row_ids { Id }
import server/tables
import server/verbs
import ./category { Category }
import ./costs { CostStatus }
import ./money { Egp }

// ## Callers

// In order of rank, since the library knows a role by its number.
pub type Role = client | producer | finance
pub Role is Json
pub Role is Row

// Anyone who works for the agency, as a producer or in finance.
pub type Staff = http.Staff<Text>

// Someone in finance, who may also do all that a producer may.
pub check Finance { pub staff: Staff, pub account_id: Id<Accounts> }

pub Finance is verbs.Caller<Text> {
  checks = ["finance"]
  role = Int(Role.finance)

  fn admit(take by: Staff, _given: (), edit _tx: verbs.NoDatabase) -> Finance {
    Finance { account_id: account_id(by.id), staff: by }
  }
}

type Side = agency | client(Id<Clients>)

// Anyone who is signed in. The agency sees every job, and a client's people only their own.
pub check Viewer { side: Side }

pub Viewer is verbs.Caller<Text> {
  checks = []

  fn admit(take by: SignedIn<Text>, _given: (), edit tx: Tx) -> Viewer {
    if by.role != Int(Role.client) { return Viewer { side: :agency } }
    Viewer { side: :client(client_of(edit tx, by)) }
  }
}

// Someone who works for a client. Nobody at the agency can answer for one.
pub check Approver { pub viewer: Viewer, pub account_id: Id<Accounts> }

pub Approver is verbs.Caller<Text> {
  checks = ["client"]

  fn admit(take by: SignedIn<Text>, _given: (), edit tx: Tx) -> Approver {
    if by.role != Int(Role.client) { fail error.forbidden("Only the client can answer this.") }
    Approver {
      viewer: Viewer { side: :client(client_of(edit tx, by)) },
      account_id: account_id(by.id),
    }
  }
}

pub fn as_viewer(_: Staff) -> Viewer { Viewer { side: :agency } }

pub fn account_id(caller_id: Str) -> Id<Accounts> {
  Id(caller_id.to_int() else panic("sign_in gives each caller their account's id"))
}

fn client_of(edit tx: Tx, caller: SignedIn<Text>) -> Id<Clients> {
  row.required(tx.one<Id<Clients>>("""
    select client_id from {Accounts.rows()} where id = {account_id(caller.id)} and client_id is not null
    """))
}

// The first migration adds this account, which is in finance.
pub const admin_id: Str = "1"

data TokenOwner is Row { id: Int, role: Role }

// The admin's token is a setting. Every other is stored, as its hash.
pub fn sign_in(request: http.SignInRequest, admin_token: keys.Key) -> auth.SignIn<Text> {
  proof = auth.verify_key("ADMIN_TOKEN", request.bearer(), admin_token) catch e {
    return auth.key_unavailable(e)
  }

  if proof is not none {
    return auth.by_proof_lookup(proof, _ => :found(copy admin_id, Int(Role.finance)))
  }

  auth.by_hash(request.bearer(), hash => {
    owner = Accounts.whole().find_by_token<TokenOwner>("token_hash", hash) else return :unknown
    :found("{owner.id}", Int(owner.role))
  })
}

// ## Accounts and clients

pub type Accounts {}
Accounts is tables.Shared { name = "account" }

pub Accounts is row_ids.Table {
  Key = Int
  fn column() -> row_ids.Column { Accounts.whole().ids_in("id") }
}

pub fn accounts(_: Finance) -> Writable<Accounts, Everyone> { Accounts.rows() }

pub type Clients {}
Clients is tables.Shared { name = "client" }

pub Clients is row_ids.Table {
  Key = Int
  fn column() -> row_ids.Column { Clients.whole().ids_in("id") }
}

pub fn clients(_: Staff) -> Rows<Clients> { Clients.rows().read_only() }
pub fn editable_clients(_: Finance) -> Writable<Clients, Everyone> { Clients.rows() }

// ## Jobs

pub type Jobs {}
Jobs is tables.Shared { name = "job" }

pub Jobs is row_ids.Table {
  Key = Int
  fn column() -> row_ids.Column { Jobs.whole().ids_in("id") }
}

pub fn jobs(_: Staff) -> Rows<Jobs> { Jobs.rows().read_only() }
pub fn editable_jobs(_: Staff) -> Writable<Jobs, Everyone> { Jobs.rows() }

pub fn visible_jobs(viewer: Viewer) -> Rows<Jobs> {
  match viewer.side {
    :agency => Jobs.rows().read_only()
    :client(client_id) => Jobs.rows().where("client_id = {client_id}").read_only()
  }
}

// ## Estimates

pub type Estimates {}
Estimates is tables.Shared { name = "estimate" }

pub Estimates is row_ids.Table {
  Key = Int
  fn column() -> row_ids.Column { Estimates.whole().ids_in("id") }
}

pub type Lines {}
Lines is tables.Shared { name = "estimate_line" }

pub fn estimates(_: Staff) -> Writable<Estimates, Everyone> { Estimates.rows() }
pub fn lines(_: Staff) -> Writable<Lines, Everyone> { Lines.rows() }

pub fn visible_estimates(viewer: Viewer) -> Rows<Estimates> {
  Estimates.rows().where("job_id in (select job.id from {visible_jobs(viewer)})").read_only()
}

pub fn visible_lines(viewer: Viewer) -> Rows<Lines> {
  Lines.rows()
    .where("estimate_id in (select estimate.id from {visible_estimates(viewer)})")
    .read_only()
}

pub fn answerable_estimates(approver: Approver) -> Writable<Estimates, Everyone> {
  Estimates.rows().where("job_id in (select job.id from {visible_jobs(approver.viewer)})")
}

// ## Overruns

pub type Overruns {}
Overruns is tables.Shared { name = "overrun" }

pub Overruns is row_ids.Table {
  Key = Int
  fn column() -> row_ids.Column { Overruns.whole().ids_in("id") }
}

pub fn overruns(_: Staff) -> Writable<Overruns, Everyone> { Overruns.rows() }

pub fn visible_overruns(viewer: Viewer) -> Rows<Overruns> {
  Overruns.rows().where("job_id in (select job.id from {visible_jobs(viewer)})").read_only()
}

pub fn answerable_overruns(approver: Approver) -> Writable<Overruns, Everyone> {
  Overruns.rows().where("job_id in (select job.id from {visible_jobs(approver.viewer)})")
}

// ## Shoots and what they cost
// These name several clients' jobs, so these functions are only for the agency. The last two
// sections of this file have the only other ways to reach costs and portions.

pub type Shoots {}
Shoots is tables.Shared { name = "shoot" }

pub Shoots is row_ids.Table {
  Key = Int
  fn column() -> row_ids.Column { Shoots.whole().ids_in("id") }
}

pub type ShootShares {}
ShootShares is tables.Shared { name = "shoot_share" }

pub fn shoots(_: Staff) -> Writable<Shoots, Everyone> { Shoots.rows() }
pub fn shoot_shares(_: Staff) -> Writable<ShootShares, Everyone> { ShootShares.rows() }

pub type Costs {}
Costs is tables.Shared { name = "cost" }

pub Costs is row_ids.Table {
  Key = Int
  fn column() -> row_ids.Column { Costs.whole().ids_in("id") }
}

pub type Papers {}
Papers is tables.Shared { name = "paper" }

pub Papers is row_ids.Table {
  Key = Int
  fn column() -> row_ids.Column { Papers.whole().ids_in("id") }
}

pub type Portions {}
Portions is tables.Shared { name = "portion" }

pub type Moves {}
Moves is tables.Shared { name = "portion_move" }

pub Moves is row_ids.Table {
  Key = Int
  fn column() -> row_ids.Column { Moves.whole().ids_in("id") }
}

pub fn costs(_: Staff) -> Writable<Costs, Everyone> { Costs.rows() }
pub fn papers(_: Staff) -> Writable<Papers, Everyone> { Papers.rows() }
pub fn portions(_: Staff) -> Writable<Portions, Everyone> { Portions.rows() }
pub fn moves(_: Staff) -> Writable<Moves, Everyone> { Moves.rows() }

// ## Cash advances
// Producers enter the receipts, but only finance records that cash changed hands.

pub type Advances {}
Advances is tables.Shared { name = "advance" }

pub Advances is row_ids.Table {
  Key = Int
  fn column() -> row_ids.Column { Advances.whole().ids_in("id") }
}

pub type CashRecords {}
CashRecords is tables.Shared { name = "cash_move" }

pub CashRecords is row_ids.Table {
  Key = Int
  fn column() -> row_ids.Column { CashRecords.whole().ids_in("id") }
}

pub fn advances(_: Staff) -> Rows<Advances> { Advances.rows().read_only() }
pub fn cash_records(_: Staff) -> Rows<CashRecords> { CashRecords.rows().read_only() }
pub fn editable_advances(_: Finance) -> Writable<Advances, Everyone> { Advances.rows() }
pub fn editable_cash_records(_: Finance) -> Writable<CashRecords, Everyone> { CashRecords.rows() }

// ## What a job's bill and backup are worked out from
// These reach one job's portions for anyone who can see that job. A client mustn't be shown the
// rows themselves, since they say what a fixed-price line cost and what the agency absorbs. So each
// has just the columns that one module needs, and package.stet keeps it to that module.

fn job_portions(viewer: Viewer, job_id: Id<Jobs>) -> Rows<Portions> {
  Portions.rows()
    .where("job_id = {job_id} and job_id in (select job.id from {visible_jobs(viewer)})")
    .read_only()
}

pub data PortionToSettle is Row {
  cost_id: Id<Costs>,
  category: Category,
  status: CostStatus,
  amount: Egp,
  remaining: Egp?,
}

pub fn portions_to_settle(viewer: Viewer, job_id: Id<Jobs>) -> Rows<PortionToSettle> {
  """
    select portion.cost_id, portion.category, cost.status, portion.amount, portion.remaining
    from {job_portions(viewer, job_id)} join {Costs.rows()} on cost.id = portion.cost_id
    """
}

pub data SavedCategory is Row { category: Text }

pub fn saved_categories(viewer: Viewer, job_id: Id<Jobs>) -> Rows<SavedCategory> {
  "select category from {job_portions(viewer, job_id)}"
}

pub data SpentPortion is Row {
  cost_id: Id<Costs>,
  category: Text,
  payee: Text,
  reference: Text,
  amount: Egp,
}

pub fn spent_portions(viewer: Viewer, job_id: Id<Jobs>) -> Rows<SpentPortion> {
  """
    select portion.cost_id, portion.category, cost.payee, cost.reference, portion.amount
    from {job_portions(viewer, job_id)} join {Costs.rows()} on cost.id = portion.cost_id
    where cost.status = 'actual'
    """
}

// ## What the upgrade reads
// It runs at startup, for no caller, so package.stet keeps this to upgrade.stet.

pub data StandingCost is Row {
  id: Int,
  payee: Text,
  payee_key: Text,
  reference: Text,
  reference_key: Text,
  is_order: Bool,
  is_later_line: Bool,  // of a paper
}

// The table may be as any older build left it, and one from before papers has no `paper_line`.
pub fn standing_costs() -> Rows<StandingCost> {
  """
    select id, payee, payee_key, reference, reference_key, kind = 'purchase_order' as is_order,
      coalesce(to_jsonb(cost) ->> 'paper_line', '1') <> '1' as is_later_line
    from {Costs.rows()} where status <> 'void'
    """
}
