// The plans that administrators record: what each covers, for how long, and its deductible.
import error
import json { Json }
import sql { Row }
import server/db { Page, Tx }
import server/http { Created }
import server/row
import server/verbs { Verbs }
import ./access { Admin, Credential, Employee }
import ./coverage { Cents, Kind }
import ./fields { Added, Miles, Name, Paging }
import ./parts { PartCodes }

pub fn add_routes(edit router: http.Router<Credential>) {
  router.read("GET /plans", list_plans)
  router.query("GET /plans/:id", show_plan)
  router.change("POST /plans", add_plan)
  router.change("PATCH /plans/:id", change_plan)
}

pub type Months = Int where 1 <= it <= 1200

// What may be corrected later. A change applies to every order that's still open.
pub data Terms is Json, Row { name: Name, deductible_cents: Cents, parts: PartCodes }

pub data PlanRow {
  id: Int,
  name: Name,
  kind: Kind,
  months: Months?,
  miles: Miles?,
  is_transferable: Bool,
  deductible_cents: Cents,
  parts: PartCodes,
}

pub PlanRow is Row
pub PlanRow is Json { writes_null = true }

fn list_plans(_: Employee, paging: Paging) -> Page<PlanRow> {
  db.page<PlanRow>(access.plans(), "id", paging.page())
}

fn show_plan(_: Employee, edit tx: Tx, id: Int) -> PlanRow {
  error.found(tx.find<PlanRow>(access.plans(), id))
}

data NewPlan is Json {
  name: Name,
  kind: Kind,
  months: Months? = none,
  miles: Miles? = none,
  is_transferable: Bool,
  deductible_cents: Cents,
  parts: PartCodes,
}

fn add_plan(admin: Admin, edit tx: Tx, new: NewPlan) -> Created<Added> {
  if new.months is none and new.miles is none {
    fail error.bad_request("A plan needs a limit in months, in miles or in both.", code: "no_limit")
  }

  parts.check_known(edit tx, "parts", new.parts)
  Created(row.required(tx.execute_one<Added>("""
    insert into {access.plans_for_admin(admin)}
      (name, kind, months, miles, is_transferable, deductible_cents, parts)
    values ({new.name}, {new.kind}, {new.months}, {new.miles}, {new.is_transferable},
      {new.deductible_cents}, {new.parts}::text[])
    returning id
    """)))
}

data Editable is Row { id: Int, terms: Terms }

fn change_plan(admin: Admin, edit tx: Tx, id: Int, patch: http.Patch<Terms>) {
  plans = access.plans_for_admin(admin)
  before = error.found(tx.find<Editable>(plans, id))
  terms = patch.applied_to(before.terms)
  parts.check_known(edit tx, "parts", terms.parts)
  tx.save(plans, before, Editable { id, terms })
}
