// Reports of faults. One is open until it's repaired or dismissed, and reports.stet has their
// rules.
import error
import json { Json }
import sql { Row }
import time { Date }
import server/db { Page, Tx }
import server/http { Created }
import server/row
import server/verbs { Verbs }
import ./access { Credential, Employee }
import ./earlier_builds
import ./fields { Added, Day, Description, Miles, Paging, PartCode }
import ./odometer { NewReading }
import ./parts
import ./reports { Report, State }
import ./vehicles { Vin }

pub fn add_routes(edit router: http.Router<Credential>) {
  router.query("GET /vehicles/:vin/faults", list_faults)
  router.change("POST /vehicles/:vin/faults", report_fault)
  router.change("DELETE /vehicles/:vin/faults/:id", remove_fault)
  router.change("POST /vehicles/:vin/faults/:id/dismiss", dismiss_fault)
}

// A report can be backdated, and that decides who pays. So it shows who entered it, and when.
pub data Fault is Row {
  id: Int,
  part: Text?,
  description: Text,
  day: Date,
  miles: Int,
  entered_by: Int,
  entered_at: Moment,
  dismissed_by: Int?,
  is_repaired: Bool,
}

pub Fault is Json { writes_null = true }

pub data WithState is Row { fault: Fault, state: State }

// The car's reports. Only this decides whether one is open. `offset 0` has Postgres work a state
// out once, and not again at each place where a statement uses it.
pub fn faults_of(vin: Str) -> sql.Rows<WithState> {
  """
    select fault.id, fault.part, description, day, miles, entered_by, entered_at, dismissed_by,
      state, state = 'repaired' as is_repaired
    from {access.faults()}
      join {access.readings()} on reading.id = fault.reading_id
      cross join lateral (
        select case
          when fault.repaired_in is not null then 'repaired'
          when fault.dismissed_by is not null then 'dismissed'
          when fault.id in (select fault_id from {earlier_builds.repaired_reports(vin)})
            then 'repaired'
          else 'open'
        end as state offset 0) stated
    where fault.vin = {vin}
    """
}

pub fn find(edit tx: Tx, vin: Str, id: Int) -> Report? {
  tx.one<Report>("select id, part, day, miles, state from {faults_of(vin)} where id = {id}")
}

pub fn check_open(report: Report) {
  match report.state {
    :open => {}
    :repaired =>
      fail error.conflict("That fault was repaired on an earlier visit.", code: "already_repaired")
    :dismissed =>
      fail error.conflict("That fault's report was dismissed.", code: "already_dismissed")
  }
}

fn list_faults(_: Employee, edit tx: Tx, vin: Vin, paging: Paging) -> Page<Fault> {
  vehicles.check_known(edit tx, vin)
  tx.page<Fault>(faults_of(vin), "id", paging.page())
}

pub data NewFault is Json {
  part: PartCode? = none,
  description: Description,
  day: Day,
  miles: Miles,
}

// `entered_in` is the order whose closing enters the report, if it isn't entered by hand.
pub fn enter(caller: Employee, edit tx: Tx, vin: Vin, new: NewFault, entered_in: Int?) -> Added {
  reading = odometer.record(edit tx, vin, NewReading { day: new.day, miles: new.miles })
  if new.part is some(part) { parts.check_known(edit tx, "part", [part]) }

  row.required(tx.execute_one<Added>("""
    insert into {access.faults()} (vin, reading_id, part, description, entered_by, entered_in)
    values ({vin}, {reading.id}, {new.part}, {new.description}, {caller.account_id}, {entered_in})
    returning id
    """))
}

fn report_fault(caller: Employee, edit tx: Tx, vin: Vin, new: NewFault) -> Created<Added> {
  Created(enter(caller, edit tx, vin, new, entered_in: none))
}

pub fn remove(edit tx: Tx, vin: Vin, id: Int) {
  reading_id = error.found(
    tx.execute_one<Int>(
      "delete from {access.faults()} where vin = {vin} and id = {id} returning reading_id"
    )
  )
  odometer.remove(edit tx, vin, reading_id)
}

fn remove_fault(_: Employee, edit tx: Tx, vin: Vin, id: Int) { remove(edit tx, vin, id) }

// Ends the report of a fault that went away, or was fixed elsewhere.
fn dismiss_fault(caller: Employee, edit tx: Tx, vin: Vin, id: Int) {
  check_open(error.found(find(edit tx, vin, id)))
  tx.must_change("update {access.faults()} set dismissed_by = {caller.account_id} where id = {id}")
}
