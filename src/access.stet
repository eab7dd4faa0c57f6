// Who is calling, and which rows they may reach. A statement takes each table from one of these
// functions. Everyone at the dealership may read everything but the accounts, and what only
// administrators may change is handed out only for a Staff.

import json { Json }
import keys
import sql { Row }
import server/auth
import server/http { SignedIn, Staff }
import server/tables

// ## Callers
// A handler's first parameter is a SignedIn for any employee, or a Staff for an administrator.

// In order of rank, since the library knows a role by its number.
pub type Role = adviser | administrator
pub Role is Json
pub Role is Row

// The first migration adds this account, which is an administrator.
const admin_id: Str = "1"

data TokenOwner is Row { id: Int, role: Role }

// The admin's token is a setting. Every other is stored, as its hash.
pub fn sign_in(request: http.SignInRequest, admin_token: keys.Key) -> auth.SignIn<Text> {
  proof = auth.verify_key("ADMIN_TOKEN", request.bearer(), admin_token) catch e {
    return auth.key_unavailable(e)
  }

  if proof is not none {
    return auth.by_proof_lookup(proof, _ => :found(copy admin_id, Int(Role.administrator)))
  }

  auth.by_hash(request.bearer(), hash => {
    owner = Accounts.whole().find_by_token<TokenOwner>("token_hash", hash) else return :unknown
    :found("{owner.id}", Int(owner.role))
  })
}

pub fn account_id(caller: SignedIn<Text>) -> Int {
  caller.id.to_int() else panic("sign_in only gives out accounts' ids")
}

// ## Tables

pub type Accounts {}

Accounts is tables.OfMember {
  name = "account"
  member_column = "id"
}

pub fn accounts_for_admin(admin: Staff<Text>) -> sql.Writable<Accounts, sql.Everyone> {
  Accounts.whole().for_staff(admin)
}

pub type Parts {}
Parts is tables.Shared { name = "part" }

pub fn parts() -> sql.Rows<Parts> { Parts.rows().read_only() }
pub fn parts_for_admin(_: Staff<Text>) -> sql.Writable<Parts, sql.Everyone> { Parts.rows() }

pub type Plans {}
Plans is tables.Shared { name = "plan" }

pub fn plans() -> sql.Rows<Plans> { Plans.rows().read_only() }
pub fn plans_for_admin(_: Staff<Text>) -> sql.Writable<Plans, sql.Everyone> { Plans.rows() }

pub type Vehicles {}
Vehicles is tables.Shared { name = "vehicle" }

pub fn vehicles() -> sql.Writable<Vehicles, sql.Everyone> { Vehicles.rows() }

pub type Sales {}
Sales is tables.Shared { name = "sale" }

pub fn sales() -> sql.Writable<Sales, sql.Everyone> { Sales.rows() }

pub type Readings {}
Readings is tables.Shared { name = "reading" }

pub fn readings() -> sql.Writable<Readings, sql.Everyone> { Readings.rows() }

pub type Coverages {}
Coverages is tables.Shared { name = "coverage" }

pub fn coverages() -> sql.Rows<Coverages> { Coverages.rows().read_only() }

pub fn coverages_for_admin(_: Staff<Text>) -> sql.Writable<Coverages, sql.Everyone> {
  Coverages.rows()
}

// An adviser's only way to give coverage is to close an order.
pub fn guarantees_of(order_id: Int) -> sql.Writable<Coverages, sql.Everyone> {
  Coverages.rows().restrict_to("order_id = {order_id}")
}

pub type Faults {}
Faults is tables.Shared { name = "fault" }

pub fn faults() -> sql.Writable<Faults, sql.Everyone> { Faults.rows() }

pub type Orders {}
Orders is tables.Shared { name = "repair_order" }

pub fn orders() -> sql.Writable<Orders, sql.Everyone> { Orders.rows() }

pub type Lines {}
Lines is tables.Shared { name = "line" }

pub fn lines() -> sql.Writable<Lines, sql.Everyone> { Lines.rows() }
