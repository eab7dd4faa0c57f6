// Repair orders. An order is one visit.
import error
import format
import json { Json }
import sql { Row }
import time { Date }
import server/db { Page, Tx }
import server/http { Created }
import server/row
import server/verbs { Verbs }
import ./access { Credential, Employee }
import ./coverage { Reading }
import ./faults { Fault }
import ./fields { Added, Paging }
import ./odometer { NewReading }
import ./order_reports
import ./repair_lines { ShownLine }
import ./reports
import ./vehicles { Vin }

pub fn add_routes(edit router: http.Router<Credential>) {
  router.query("GET /vehicles/:vin/repair-orders", list_orders)
  router.change("POST /vehicles/:vin/repair-orders", open_order)
  router.query("GET /repair-orders/:id", show_order)
  router.change("DELETE /repair-orders/:id", remove_order)
}

pub data Order is Row { id: Int, vin: Vin, arrived: Reading, closed_on: Date? }
Order is Json { writes_null = true }

fn all_orders() -> sql.Rows<Order> {
  """
    select repair_order.id, repair_order.vin, day, miles, closed_on
    from {access.orders()} join {access.readings()} on reading.id = repair_order.reading_id
    """
}

pub fn find(edit tx: Tx, id: Int) -> Order { error.found(tx.find<Order>(all_orders(), id)) }

// Every change to an order starts here.
pub fn find_open(edit tx: Tx, id: Int) -> Order {
  order = find(edit tx, id)
  if order.closed_on is not none {
    fail error.conflict("That order is closed.", code: "order_closed")
  }

  order
}

fn list_orders(_: Employee, edit tx: Tx, vin: Vin, paging: Paging) -> Page<Order> {
  vehicles.check_known(edit tx, vin)
  tx.page<Order>(all_orders().where("vin = {vin}"), "id", paging.page())
}

pub fn latest_order(edit tx: Tx, vin: Str) -> Order? {
  tx.one<Order>("select * from {all_orders()} where vin = {vin} order by day desc limit 1")
}

// A second order for the same visit would charge its deductibles again.
fn check_new_visit(last: Order, day: Date) {
  closed_on = last.closed_on else fail error.conflict(
    "Add the lines to order {last.id}, which is still open.",
    code: "order_open",
  )
  if day <= last.arrived.day or day < closed_on {
    fail error.conflict(
      "A new visit has to begin after order {last.id} began, and not before it closed.",
      code: "overlaps_visit",
    )
  }
}

fn open_order(_: Employee, edit tx: Tx, vin: Vin, arrived: NewReading) -> Created<Added> {
  if latest_order(edit tx, vin) is some(last) { check_new_visit(last, arrived.day) }

  reading = odometer.record(edit tx, vin, arrived)
  Created(row.required(tx.execute_one<Added>("""
    insert into {access.orders()} (vin, reading_id, arrived_on)
    values ({vin}, {reading.id}, {arrived.day})
    returning id
    """)))
}

pub fn Order.arrived_with(self, reported: Reading) -> Bool {
  reports.is_as_early(reported, @arrived)
}

// `other_faults` reminds the adviser of reports that a line could name and none does. It leaves out
// those for the lines' parts, which count without being named.
data OrderView { order: format.Flat<Order>, lines: List<ShownLine>, other_faults: List<Fault> }
OrderView is Json { writes_null = true }

fn show_order(_: Employee, edit tx: Tx, id: Int) -> OrderView {
  order = find(edit tx, id)
  other_faults = order_reports.unused(edit tx, order)
  OrderView { order: format.Flat(order), lines: repair_lines.show(edit tx, order), other_faults }
}

fn remove_order(_: Employee, edit tx: Tx, id: Int) {
  order = find_open(edit tx, id)
  tx.execute("delete from {access.lines()} where order_id = {id}")
  reading_id = row.required(
    tx.execute_one<Int>("delete from {access.orders()} where id = {id} returning reading_id")
  )
  odometer.remove(edit tx, order.vin, reading_id)
}
