// Who is calling, and which rows they may reach. A statement takes each table from one of these
// functions, and each of them asks for a caller who may use it.

import error
import json { Json }
import keys
import sql { Row }
import server/auth
import server/db { Tx }
import server/http { MaybeStaff, SignedIn, Staff }
import server/row_ids { Id }
import server/tables
import server/verbs

// ## Callers

// In order of rank, since the library knows a role by its number.
pub type Role = captain | accountant | admin
pub Role is Json
pub Role is Row

// Who signed in, and with which stored token. ADMIN_TOKEN isn't stored, so it has no hash.
pub type Identity { pub readonly account_id: Int, token_hash: [u8; 32]? }

// An accountant or an admin.
pub type Office = Staff<Identity>

pub fn is_admin(office: Office) -> Bool { office.role >= Int(Role.admin) }

// An admin whose token is good until their write commits.
pub check Admin { pub staff: Office }

pub Admin is verbs.Caller<Identity> {
  checks = ["admin"]
  role = Int(Role.admin)

  // The token may have ended since `sign_in`. The lock makes a revocation wait for this write,
  // which could otherwise be saved after that was answered.
  fn admit(take by: Office, _given: (), edit tx: Tx) -> Admin {
    if by.id.token_hash is some(hash) {
      holder = tx.one<Int>(
        "select id from {Accounts.whole().for_staff(by)} where token_hash = {hash} for no key update"
      )

      if holder is none { fail error.new(401, code: "token_ended") }
    }

    Admin { staff: by }
  }
}

// A read can't take that lock, and doesn't need it.
pub check ReadingAdmin { staff: Office }

pub ReadingAdmin is verbs.Caller<Identity> {
  checks = ["admin"]
  role = Int(Role.admin)
  may_write = false
  fn admit(take by: Office, _given: (), edit _tx: verbs.NoDatabase) -> ReadingAdmin {
    ReadingAdmin { staff: by }
  }
}

// The first migration adds this account, which is an admin.
pub const admin_id = 1

data TokenOwner is Row { id: Int, role: Role }

// The admin's token is a setting. Every other is stored, as its hash.
pub fn sign_in(request: http.SignInRequest, admin_token: keys.Key) -> auth.SignIn<Identity> {
  proof = auth.verify_key("ADMIN_TOKEN", request.bearer(), admin_token) catch e {
    return auth.key_unavailable(e)
  }

  if proof is not none {
    first_admin = Identity { account_id: admin_id, token_hash: none }
    return auth.by_proof_lookup_with_id(
      proof,
      _ => :found(first_admin, Int(Role.admin)),
      account_key,
    )
  }

  auth.by_hash_with_id(request.bearer(), hash => {
    owner = Accounts.whole().find_by_token<TokenOwner>("token_hash", hash) else return :unknown
    if awaits_body(request) { return :down }
    :found(Identity { account_id: owner.id, token_hash: hash }, Int(owner.role))
  }, account_key)
}

// Answering :down has the server read the body and call `sign_in` again. Without that, a token that
// ends during a body of over 3 s would get the library's 503, and not 401.
fn awaits_body(request: http.SignInRequest) -> Bool {
  request.without_body().path.starts_with("/accounts") and request.with_body() is none
}

// An account keeps its rows and its idempotency keys when its token is replaced.
fn account_key(identity: Identity) -> Text { "{identity.account_id}" }

// ## Tables
// The office shares all of its books, so no row has an owner.

pub type Accounts {}

Accounts is tables.OfMember {
  name = "account"
  member_column = "id"
}

pub fn accounts(admin: Admin) -> sql.Writable<Accounts, sql.Everyone> {
  Accounts.whole().for_staff(admin.staff)
}

pub fn accounts_to_read(admin: ReadingAdmin) -> sql.Rows<Accounts> {
  Accounts.whole().for_staff(admin.staff).read_only()
}

pub type Agents {}
Agents is tables.Shared { name = "agent" }

pub Agents is row_ids.Table {
  Key = Int
  fn column() -> row_ids.Column { Agents.whole().ids_in("id") }
}

pub fn agents(_: Office) -> sql.Writable<Agents, sql.Everyone> { Agents.rows() }

pub type Vessels {}
Vessels is tables.Shared { name = "vessel" }

pub Vessels is row_ids.Table {
  Key = Int
  fn column() -> row_ids.Column { Vessels.whole().ids_in("id") }
}

pub fn vessels(_: Office) -> sql.Writable<Vessels, sql.Everyone> { Vessels.rows() }

pub type Charterers {}
Charterers is tables.Shared { name = "charterer" }

pub Charterers is row_ids.Table {
  Key = Int
  fn column() -> row_ids.Column { Charterers.whole().ids_in("id") }
}

pub fn charterers(_: Office) -> sql.Writable<Charterers, sql.Everyone> { Charterers.rows() }

pub type Voyages {}
Voyages is tables.Shared { name = "voyage" }

pub Voyages is row_ids.Table {
  Key = Int
  fn column() -> row_ids.Column { Voyages.whole().ids_in("id") }
}

pub fn voyages(_: Office) -> sql.Writable<Voyages, sql.Everyone> { Voyages.rows() }

pub type PortCalls {}
PortCalls is tables.Shared { name = "port_call" }

pub PortCalls is row_ids.Table {
  Key = Int
  fn column() -> row_ids.Column { PortCalls.whole().ids_in("id") }
}

pub fn port_calls(_: Office) -> sql.Writable<PortCalls, sql.Everyone> { PortCalls.rows() }

// The office sees every call, and a captain only those of their own vessel.
pub fn visible_port_calls(user: MaybeStaff<Identity>) -> sql.Rows<PortCalls> {
  if user.staff is not none { return PortCalls.rows().read_only() }
  PortCalls.rows().read_only().where("""
    voyage_id in (
      select voyage.id from {Voyages.rows()} where voyage.vessel_id in (
        select account.vessel_id from {Accounts.readable(user.caller.owner())}))
    """)
}

pub type EstimateLines {}
EstimateLines is tables.Shared { name = "estimate_line" }

pub fn estimate_lines(_: Office) -> sql.Writable<EstimateLines, sql.Everyone> {
  EstimateLines.rows()
}

pub type Payments {}
Payments is tables.Shared { name = "payment" }

pub Payments is row_ids.Table {
  Key = Int
  fn column() -> row_ids.Column { Payments.whole().ids_in("id") }
}

pub fn payments(_: Office) -> sql.Writable<Payments, sql.Everyone> { Payments.rows() }

pub type Logs {}
Logs is tables.Shared { name = "captains_log" }

// Nothing can be read or added here unless the user can see the call.
pub fn logs_of(user: MaybeStaff<Identity>, port_call_id: Int) -> sql.Writable<Logs, sql.Everyone> {
  Logs.rows().restrict_to("""
    port_call_id = {port_call_id}
    and exists (select 1 from {visible_port_calls(user)} where port_call.id = {port_call_id})
    """)
}

pub type Bills {}
Bills is tables.Shared { name = "bill" }

pub Bills is row_ids.Table {
  Key = Int
  fn column() -> row_ids.Column { Bills.whole().ids_in("id") }
}

pub fn bills(_: Office) -> sql.Writable<Bills, sql.Everyone> { Bills.rows() }

pub type Charges {}
Charges is tables.Shared { name = "charge" }

pub Charges is row_ids.Table {
  Key = Int
  fn column() -> row_ids.Column { Charges.whole().ids_in("id") }
}

pub fn charges(_: Office) -> sql.Writable<Charges, sql.Everyone> { Charges.rows() }

pub type Reviews {}
Reviews is tables.Shared { name = "review" }

pub fn reviews(_: Office) -> sql.Writable<Reviews, sql.Everyone> { Reviews.rows() }

pub type Assignments {}
Assignments is tables.Shared { name = "assignment" }

pub fn assignments(_: Office) -> sql.Writable<Assignments, sql.Everyone> { Assignments.rows() }

pub type Receipts {}
Receipts is tables.Shared { name = "receipt" }

pub Receipts is row_ids.Table {
  Key = Int
  fn column() -> row_ids.Column { Receipts.whole().ids_in("id") }
}

pub fn receipts(_: Office) -> sql.Writable<Receipts, sql.Everyone> { Receipts.rows() }

pub type Invoices {}
Invoices is tables.Shared { name = "invoice" }

pub fn invoices(_: Office) -> sql.Writable<Invoices, sql.Everyone> { Invoices.rows() }

pub type InvoiceLines {}
InvoiceLines is tables.Shared { name = "invoice_line" }

pub fn invoice_lines(_: Office) -> sql.Writable<InvoiceLines, sql.Everyone> { InvoiceLines.rows() }

pub type CreditsDue {}
CreditsDue is tables.Shared { name = "credit_due" }

pub fn credits_due(_: Office) -> sql.Writable<CreditsDue, sql.Everyone> { CreditsDue.rows() }

pub data Books {
  voyages: sql.Rows<Voyages>,
  port_calls: sql.Rows<PortCalls>,
  logs: sql.Rows<Logs>,
  bills: sql.Rows<Bills>,
  charges: sql.Writable<Charges, sql.Everyone>,
}

// This asks for no caller, since a captain's log can release a charge that they may not see.
// package.stet lets only settlement.stet call it.
pub fn books_to_settle() -> Books {
  Books {
    voyages: Voyages.rows().read_only(),
    port_calls: PortCalls.rows().read_only(),
    logs: Logs.rows().read_only(),
    bills: Bills.rows().read_only(),
    charges: Charges.rows(),
  }
}
