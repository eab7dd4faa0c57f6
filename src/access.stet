// Who is calling, and which rows they may reach. A statement takes each table from one of these
// functions. Everyone at the dealership may read everything but the accounts, and what only
// administrators may change is handed out only for an Admin.

import error
import json { Json }
import keys
import sql { Row }
import server/auth
import server/db { Tx }
import server/http { SignedIn, Staff }
import server/tables
import server/verbs

// ## Callers
// A handler's first parameter is an Employee for any account, or an Admin for an administrator.

// In order of rank, since the library knows a role by its number.
pub type Role = adviser | administrator
pub Role is Json
pub Role is Row

// The first migration adds this account, which is an administrator.
pub const admin_id = 1

// What a caller signed in with. There's no hash for the admin's token.
pub type Credential { account_id: Int, token_hash: [u8; 32]? }

data TokenOwner is Row { id: Int, role: Role }

// The admin's token is a setting. Every other is stored, as its hash.
pub fn sign_in(request: http.SignInRequest, admin_token: keys.Key) -> auth.SignIn<Credential> {
  proof = auth.verify_key("ADMIN_TOKEN", request.bearer(), admin_token) catch e {
    return auth.key_unavailable(e)
  }

  if proof is not none {
    return auth.by_proof_lookup_with_id(
      proof,
      _ => :found(Credential { account_id: admin_id, token_hash: none }, Int(Role.administrator)),
      found => "{found.account_id}",
    )
  }

  auth.by_hash_with_id(
    request.bearer(),
    hash => {
      owner = Accounts.whole().find_by_token<TokenOwner>("token_hash", hash) else return :unknown
      :found(Credential { account_id: owner.id, token_hash: hash }, Int(owner.role))
    },
    found => "{found.account_id}",
  )
}

// A token can be replaced while its request's body is still coming. So it's checked again in the
// handler's own transaction.
fn check_token(edit tx: Tx, me: auth.Owner, credential: Credential) {
  hash = credential.token_hash else return
  if tx.one<Int>("select id from {Accounts.readable(me)} where token_hash = {hash}") is none {
    fail error.new(401, code: "token_ended")
  }
}

pub check Employee { pub readonly account_id: Int }

pub Employee is verbs.Caller<Credential> {
  checks = ["current token"]

  fn admit(take by: SignedIn<Credential>, _given: (), edit tx: Tx) -> Employee {
    check_token(edit tx, by.owner(), by.id)
    Employee { account_id: by.id.account_id }
  }
}

pub check Admin { staff: Staff<Credential> }

pub Admin is verbs.Caller<Credential> {
  checks = ["current token"]

  fn admit(take by: Staff<Credential>, _given: (), edit tx: Tx) -> Admin {
    check_token(edit tx, http.caller_of_staff(by).owner(), by.id)
    Admin { staff: by }
  }
}

// ## Tables

pub type Accounts {}

Accounts is tables.OfMember {
  name = "account"
  member_column = "id"
}

pub fn accounts_for_admin(admin: Admin) -> sql.Writable<Accounts, sql.Everyone> {
  Accounts.whole().for_staff(admin.staff)
}

pub type Parts {}
Parts is tables.Shared { name = "part" }

pub fn parts() -> sql.Rows<Parts> { Parts.rows().read_only() }
pub fn parts_for_admin(_: Admin) -> sql.Writable<Parts, sql.Everyone> { Parts.rows() }

pub type Plans {}
Plans is tables.Shared { name = "plan" }

pub fn plans() -> sql.Rows<Plans> { Plans.rows().read_only() }
pub fn plans_for_admin(_: Admin) -> sql.Writable<Plans, sql.Everyone> { Plans.rows() }

pub type Vehicles {}
Vehicles is tables.Shared { name = "vehicle" }

pub fn vehicles() -> sql.Writable<Vehicles, sql.Everyone> { Vehicles.rows() }

pub type Sales {}
Sales is tables.Shared { name = "sale" }

pub fn sales() -> sql.Writable<Sales, sql.Everyone> { Sales.rows() }

pub type Readings {}
Readings is tables.Shared { name = "reading" }

pub fn readings() -> sql.Writable<Readings, sql.Everyone> { Readings.rows() }

pub type Coverages {}
Coverages is tables.Shared { name = "coverage" }

pub fn coverages() -> sql.Rows<Coverages> { Coverages.rows().read_only() }

pub fn coverages_for_admin(_: Admin) -> sql.Writable<Coverages, sql.Everyone> { Coverages.rows() }

// An adviser's only way to give coverage is to close an order.
pub fn guarantees_of(order_id: Int) -> sql.Writable<Coverages, sql.Everyone> {
  Coverages.rows().restrict_to("order_id = {order_id}")
}

pub type Faults {}
Faults is tables.Shared { name = "fault" }

pub fn faults() -> sql.Writable<Faults, sql.Everyone> { Faults.rows() }

pub type Orders {}
Orders is tables.Shared { name = "repair_order" }

pub fn orders() -> sql.Writable<Orders, sql.Everyone> { Orders.rows() }

pub type Lines {}
Lines is tables.Shared { name = "line" }

pub fn lines() -> sql.Writable<Lines, sql.Everyone> { Lines.rows() }

pub type Judgments {}
Judgments is tables.Shared { name = "judgment" }

pub fn judgments() -> sql.Writable<Judgments, sql.Everyone> { Judgments.rows() }
