// The coverages that each car has. A coverage takes its limits from its plan when it's recorded.
import error
import json { Json }
import sql { Row }
import time { Date }
import server/db { Page, Tx }
import server/http { Created }
import server/row
import server/verbs { Verbs }
import ./access { Admin, Credential, Employee }
import ./coverage { Cents, Coverage, Kind, Plan, Repair }
import ./fields { Added, Day, Miles, Paging }
import ./orders { Order }
import ./parts { PartCodes }
import ./plans { PlanRow }
import ./repair_lines { Line }
import ./vehicles { Vin }

pub fn add_routes(edit router: http.Router<Credential>) {
  router.query("GET /vehicles/:vin/coverages", list_coverages)
  router.change("POST /vehicles/:vin/coverages", add_coverage)
  router.change("DELETE /vehicles/:vin/coverages/:id", remove_coverage)
}

// An estimate explains every coverage for every line, so there's a limit on those that are given by
// hand.
const max_coverages = 100

// A plan's miles are counted from `start_miles`, which is 0 for a plan that counts from new. Only a
// repair guarantee has `parts`, which are those that were repaired.
data NewCoverage is Json {
  plan_id: Int,
  starts_on: Day,
  start_miles: Miles,
  bought_on: Day? = none,
  parts: PartCodes = [],
}

data Limits { last_day: Date?, last_mile: Int? }

fn limits_of(plan: PlanRow, starts_on: Day, start_miles: Miles) -> Limits {
  claim (result.last_day is none) == (plan.months is none)
  claim if plan.months is some(months) { result.last_day == starts_on.plus_months(months) }
  claim result.last_mile == plan.miles.map(miles => start_miles + miles)

  Limits {
    last_day: plan.months.map(
      months => starts_on.plus_months(months) else panic("it's before 3100")
    ),
    last_mile: plan.miles.map(miles => start_miles + miles),
  }
}

fn add_coverage(admin: Admin, edit tx: Tx, vin: Vin, new: NewCoverage) -> Created<Added> {
  vehicles.check_known(edit tx, vin)
  plan = error.check_field("plan_id", tx.find<PlanRow>(access.plans(), new.plan_id), "isn't a plan")
  if (plan.kind is :repair_guarantee) == new.parts.is_empty() {
    refusal = error.bad_request("A repair guarantee needs its parts, and other kinds take none.")
    fail error.with_field(refusal, "parts")
  }

  parts.check_known(edit tx, "parts", new.parts)
  if new.bought_on is some(day) { fields.check_not_future(edit tx, day, "bought_on") }

  count = row.required(
    tx.one<Int>("select count(*) from {access.coverages()} where vin = {vin} and order_id is null")
  )

  if count >= max_coverages {
    fail error.conflict("A car can be given {max_coverages} coverages.", code: "too_many_coverages")
  }

  limits = limits_of(plan, new.starts_on, new.start_miles)
  Created(row.required(tx.execute_one<Added>("""
    insert into {access.coverages_for_admin(admin)}
      (vin, plan_id, starts_on, bought_on, last_day, last_mile, repaired_parts)
    values ({vin}, {plan.id}, {new.starts_on}, {new.bought_on}, {limits.last_day},
      {limits.last_mile}, {new.parts}::text[])
    returning id
    """)))
}

// Gives the car a coverage under each guarantee plan that lists any of the repaired parts. It runs
// from the day of closing, and from the mileage on arrival.
pub fn guarantee(edit tx: Tx, order: Order, lines: [Line], closed_on: Day) {
  repaired = Set.of(lines.filter(line => line.work is :repair).map(line => line.part))
  start_miles = Miles.of(order.arrived.miles) else panic("a reading was in range when it came in")
  for plan in tx.all<PlanRow>(
    "select * from {access.plans()} where kind = 'repair_guarantee' order by id"
  ) {
    guaranteed = plan.parts.filter(part => repaired.has(part))
    if guaranteed.is_empty() { continue }
    limits = limits_of(plan, closed_on, start_miles)
    tx.execute("""
      insert into {access.guarantees_of(order.id)}
        (vin, plan_id, order_id, starts_on, last_day, last_mile, repaired_parts)
      values ({order.vin}, {plan.id}, {order.id}, {closed_on}, {limits.last_day},
        {limits.last_mile}, {guaranteed}::text[])
      """)
  }
}

fn remove_coverage(admin: Admin, edit tx: Tx, vin: Vin, id: Int) {
  tx.must_change("delete from {access.coverages_for_admin(admin)} where vin = {vin} and id = {id}")
}

// A coverage, with its plan's terms as they are now.
data Contract {
  id: Int,
  plan_id: Int,
  order_id: Int?,  // the order whose repair it guarantees
  name: Text,
  kind: Kind,
  deductible_cents: Cents,
  is_transferable: Bool,
  parts: List<Text>,
  starts_on: Date,
  bought_on: Date,
  last_day: Date?,
  last_mile: Int?,
}

Contract is Row
Contract is Json { writes_null = true }

// A guarantee from a closing counts as bought on its order's day of arrival. Any other coverage was
// bought on the day that it starts, unless a day was given.
fn contracts_of(vin: Vin) -> sql.Rows<Contract> {
  """
    select coverage.id, plan_id, order_id, name, kind, deductible_cents, is_transferable,
      case when kind = 'repair_guarantee' then repaired_parts else plan.parts end as parts,
      starts_on, coalesce(bought_on, arrived_on, starts_on) as bought_on, last_day, last_mile
    from {access.coverages()}
      join {access.plans()} on plan.id = coverage.plan_id
      left join {access.orders()} on repair_order.id = coverage.order_id
    where coverage.vin = {vin}
    """
}

fn list_coverages(_: Employee, edit tx: Tx, vin: Vin, paging: Paging) -> Page<Contract> {
  vehicles.check_known(edit tx, vin)
  tx.page<Contract>(contracts_of(vin), "id", paging.page())
}

// A coverage without its plan's name, kind and deductible, which are loaded once for each plan.
data Loaded is Row {
  id: Int,
  plan_id: Int,
  is_transferable: Bool,
  parts: List<Text>,
  starts_on: Date,
  bought_on: Date,
  last_day: Date?,
  last_mile: Int?,
}

// `handovers` are the days when the car changed hands, which leave out a sale to its own owner.
fn with_terms(rows: [Loaded], terms: [Plan], handovers: [Date]) -> List<Coverage> {
  require every at in 1..rows.size { rows[at - 1].id < rows[at].id }
  claim coverage.agree_on_terms(result) and coverage.are_in_recorded_order(result)

  // Each row becomes one coverage, with its own plan and limits.
  claim result.size == rows.size
  claim every at, loaded in rows {
    each = result[at]
    each.id == loaded.id
      and each.plan.id == loaded.plan_id
      and terms.has(each.plan)
      and each.parts == loaded.parts
      and each.starts_on == loaded.starts_on
      and each.bought_on == loaded.bought_on
      and each.last_day == loaded.last_day
      and each.last_mile == loaded.last_mile
  }

  // Only a plan that isn't transferable ends at a handover, and at the first since it was bought.
  claim every at, loaded in rows {
    match result[at].ended_by_sale_on {
      none => loaded.is_transferable or every day in handovers { day <= loaded.bought_on }
      some(sold) => not loaded.is_transferable
        and handovers.has(sold)
        and sold > loaded.bought_on
        and every day in handovers { day <= loaded.bought_on or sold <= day }
    }
  }

  // Such a plan covers no fault that's first reported once the car has passed from its holder.
  claim every at, loaded in rows {
    every repair: Repair {
      has_passed = any day in handovers { loaded.bought_on < day <= repair.first_reported.day }
      if has_passed and not loaded.is_transferable { not coverage.covers(result[at], repair) }
    }
  }

  rows.map(each => Coverage {
    id: each.id,
    plan: terms.first_where(plan => plan.id == each.plan_id) else panic("its plan was loaded"),
    parts: each.parts,
    starts_on: each.starts_on,
    bought_on: each.bought_on,
    last_day: each.last_day,
    last_mile: each.last_mile,
    ended_by_sale_on: if each.is_transferable {
      none
    } else {
      coverage.first_handover_after(each.bought_on, handovers)
    },
  })
}

// Returns all of the car's coverages, including those that have ended, for the rules to judge.
pub fn coverages_of(edit tx: Tx, vin: Vin) -> List<Coverage> {
  claim if succeeds {
    coverage.agree_on_terms(result) and coverage.are_in_recorded_order(result)
  }

  rows = tx.all<Loaded>("select * from {contracts_of(vin)} order by id")
  plan_ids = rows.map(each => each.plan_id)
  terms = tx.all<Plan>(
    "select id, name, kind, deductible_cents from {access.plans()} where id = any({plan_ids})"
  )

  with_terms(rows, terms, vehicles.handovers(edit tx, vin))
}
