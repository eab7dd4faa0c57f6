// Reports of faults. A repair line that names one is judged by the day and mileage of that report.
import error
import json { Json }
import sql { Row }
import time { Date }
import server/db { Page, Tx }
import server/http { Created }
import server/row
import server/verbs { Verbs }
import ./access { Credential, Employee }
import ./fields { Added, Day, Description, Miles, Paging, PartCode }
import ./odometer { NewReading }
import ./parts
import ./vehicles { Vin }

pub fn add_routes(edit router: http.Router<Credential>) {
  router.query("GET /vehicles/:vin/faults", list_faults)
  router.change("POST /vehicles/:vin/faults", report_fault)
  router.change("DELETE /vehicles/:vin/faults/:id", remove_fault)
  router.change("POST /vehicles/:vin/faults/:id/dismiss", dismiss_fault)
}

// A report can be backdated, and that decides who pays. So it shows who entered it, and when.
pub data Fault is Row {
  id: Int,
  part: Text?,
  description: Text,
  day: Date,
  miles: Int,
  entered_by: Int,
  entered_at: Moment,
  dismissed_by: Int?,
  is_repaired: Bool,  // whether an order with a line for it was closed while it was open
}

pub Fault is Json { writes_null = true }

pub fn faults_of(vin: Str) -> sql.Rows<Fault> {
  """
    select fault.id, fault.part, description, day, miles, entered_by, entered_at, dismissed_by,
      dismissed_by is null and exists (
        select 1 from {access.lines()} join {access.orders()} on repair_order.id = line.order_id
        where line.fault_id = fault.id and repair_order.closed_on is not null) as is_repaired
    from {access.faults()} join {access.readings()} on reading.id = fault.reading_id
    where fault.vin = {vin}
    """
}

pub fn Fault.check_open(self) {
  if @is_repaired {
    fail error.conflict("That fault was repaired on an earlier visit.", code: "already_repaired")
  }

  if @dismissed_by is not none {
    fail error.conflict("That fault's report was dismissed.", code: "already_dismissed")
  }
}

fn list_faults(_: Employee, edit tx: Tx, vin: Vin, paging: Paging) -> Page<Fault> {
  vehicles.check_known(edit tx, vin)
  tx.page<Fault>(faults_of(vin), "id", paging.page())
}

data NewFault is Json { part: PartCode? = none, description: Description, day: Day, miles: Miles }

fn report_fault(caller: Employee, edit tx: Tx, vin: Vin, new: NewFault) -> Created<Added> {
  reading = odometer.record(edit tx, vin, NewReading { day: new.day, miles: new.miles })
  if new.part is some(part) { parts.check_known(edit tx, "part", [part]) }

  Created(row.required(tx.execute_one<Added>("""
    insert into {access.faults()} (vin, reading_id, part, description, entered_by)
    values ({vin}, {reading.id}, {new.part}, {new.description}, {caller.account_id})
    returning id
    """)))
}

fn remove_fault(_: Employee, edit tx: Tx, vin: Vin, id: Int) {
  reading_id = error.found(
    tx.execute_one<Int>(
      "delete from {access.faults()} where vin = {vin} and id = {id} returning reading_id"
    )
  )
  odometer.remove(edit tx, vin, reading_id)
}

// Ends the report of a fault that went away, or was fixed elsewhere.
fn dismiss_fault(caller: Employee, edit tx: Tx, vin: Vin, id: Int) {
  error.found(tx.find<Fault>(faults_of(vin), id)).check_open()
  tx.must_change("update {access.faults()} set dismissed_by = {caller.account_id} where id = {id}")
}
