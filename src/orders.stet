// Repair orders and their lines. An order is one visit.
import error
import format
import json { Json }
import sql { Row }
import time { Date }
import server/db { Page, Tx }
import server/http { Created }
import server/row
import server/verbs { Verbs }
import ./access { Credential, Employee }
import ./coverage { Cents, Reading }
import ./faults { Fault }
import ./fields { Added, Description, Miles, Paging, PartCode }
import ./odometer { NewReading }
import ./vehicles { Vin }
import ./parts
import ./reports

pub fn add_routes(edit router: http.Router<Credential>) {
  router.query("GET /vehicles/:vin/repair-orders", list_orders)
  router.change("POST /vehicles/:vin/repair-orders", open_order)
  router.query("GET /repair-orders/:id", show_order)
  router.change("PATCH /repair-orders/:id", correct_order)
  router.change("DELETE /repair-orders/:id", remove_order)
  router.change("POST /repair-orders/:id/lines", add_line)
  router.change("PATCH /repair-orders/:id/lines/:line_id", change_line)
  router.change("DELETE /repair-orders/:id/lines/:line_id", remove_line)
}

const max_lines = 200

// ## Orders

pub data Order is Row { id: Int, vin: Vin, arrived: Reading, closed_on: Date? }
Order is Json { writes_null = true }

fn all_orders() -> sql.Rows<Order> {
  """
    select repair_order.id, repair_order.vin, day, miles, closed_on
    from {access.orders()} join {access.readings()} on reading.id = repair_order.reading_id
    """
}

pub fn find(edit tx: Tx, id: Int) -> Order { error.found(tx.find<Order>(all_orders(), id)) }

// Every change to an order starts here.
pub fn find_open(edit tx: Tx, id: Int) -> Order {
  order = find(edit tx, id)
  if order.closed_on is not none {
    fail error.conflict("That order is closed.", code: "order_closed")
  }

  order
}

fn list_orders(_: Employee, edit tx: Tx, vin: Vin, paging: Paging) -> Page<Order> {
  vehicles.check_known(edit tx, vin)
  tx.page<Order>(all_orders().where("vin = {vin}"), "id", paging.page())
}

pub fn latest_order(edit tx: Tx, vin: Str) -> Order? {
  tx.one<Order>("select * from {all_orders()} where vin = {vin} order by day desc limit 1")
}

// A second order for the same visit would charge its deductibles again.
fn check_new_visit(last: Order, day: Date) {
  closed_on = last.closed_on else fail error.conflict(
    "Add the lines to order {last.id}, which is still open.",
    code: "order_open",
  )
  if day <= last.arrived.day or day < closed_on {
    fail error.conflict(
      "A new visit has to begin after order {last.id} began, and not before it closed.",
      code: "overlaps_visit",
    )
  }
}

fn open_order(_: Employee, edit tx: Tx, vin: Vin, arrived: NewReading) -> Created<Added> {
  if latest_order(edit tx, vin) is some(last) { check_new_visit(last, arrived.day) }

  reading = odometer.record(edit tx, vin, arrived)
  Created(row.required(tx.execute_one<Added>("""
    insert into {access.orders()} (vin, reading_id, arrived_on)
    values ({vin}, {reading.id}, {arrived.day})
    returning id
    """)))
}

fn Order.arrived_with(self, fault: Fault) -> Bool {
  reports.is_as_early(Reading { day: fault.day, miles: fault.miles }, @arrived)
}

// `other_faults` reminds the adviser of reports that a line could name and none does. It leaves out
// those for the lines' parts, which count without being named.
data OrderView { order: format.Flat<Order>, lines: List<Line>, other_faults: List<Fault> }
OrderView is Json { writes_null = true }

fn show_order(_: Employee, edit tx: Tx, id: Int) -> OrderView {
  order = find(edit tx, id)
  unnamed = tx.all<Fault>("""
    select * from {faults.faults_of(order.vin)}
    where not is_repaired and dismissed_by is null and id not in (
      select line.fault_id from {access.lines()}
      where line.order_id = {id} and line.fault_id is not null)
      and (part is null or part not in (
        select line.part from {access.lines()} where line.order_id = {id}))
    order by id
    """)
  other_faults = unnamed.filter(fault => order.arrived_with(fault))
  OrderView { order: format.Flat(order), lines: lines_of(edit tx, order), other_faults }
}

// A Sentence takes numbers but no text, so it can't use Int.with_commas.
fn with_commas(miles: Int) -> error.Sentence {
  claim terminates

  if miles < 1000 { return "{miles}" }

  // allow(deep-input): each call takes off three digits, and an Int has 19.
  "{with_commas(miles / 1000)},{miles / 100 % 10}{miles / 10 % 10}{miles % 10}"
}

// Refuses miles that would put a report which the car arrived with after its arrival, if that
// report is open or a line names it.
fn check_reports_kept(edit tx: Tx, order: Order, miles: Miles) {
  above = tx.all<Fault>("""
    select * from {faults.faults_of(order.vin)}
    where miles > {miles} and ((not is_repaired and dismissed_by is null)
      or id in (select line.fault_id from {access.lines()} where line.order_id = {order.id}))
    order by id
    """)
  stranded = above.first_where(fault => order.arrived_with(fault)) else return
  which: error.Sentence = "report {stranded.id}, at {with_commas(stranded.miles)} miles"
  fail error.conflict(
    "The car arrived with {which}. If that was mistyped too, remove it first.",
    code: "reported_after_arrival",
  )
}

data Correction is Json { miles: Miles }

// An open order's miles are stored only in its reading, so all that depends on them follows.
fn correct_order(_: Employee, edit tx: Tx, id: Int, correction: Correction) {
  order = find_open(edit tx, id)

  // The database refuses an odometer that runs backward only at the commit, but that comes first.
  if not odometer.was_above(edit tx, order.vin, correction.miles, before: order.arrived.day) {
    check_reports_kept(edit tx, order, correction.miles)
  }

  tx.must_change("""
    update {access.readings()} set miles = {correction.miles}
    where id = (select reading_id from {access.orders()} where repair_order.id = {id})
    """)
}

fn remove_order(_: Employee, edit tx: Tx, id: Int) {
  order = find_open(edit tx, id)
  tx.execute("delete from {access.lines()} where order_id = {id}")
  reading_id = row.required(
    tx.execute_one<Int>("delete from {access.orders()} where id = {id} returning reading_id")
  )
  odometer.remove(edit tx, order.vin, reading_id)
}

// ## Lines

// A diagnosis is paid for as a repair is, but repairs nothing. Deferred work is only quoted.
pub type Work = repair | diagnosis | deferred
pub Work is Json, Row

// `fault_id` is the report that it names. `first_reported` is that of the report that it's judged
// by, or with none, the car's arrival.
pub data Line is Row {
  id: Int,
  part: PartCode,
  description: Text,
  cents: Cents,
  work: Work,
  fault_id: Int?,
  judged_by: Int? = none,
  first_reported: Reading,
}

Line is Json {
  writes_null = true
  skip judged_by
}

// A closed order's lines are as they were judged on closing, and an open one's follow the reports.
pub fn lines_of(edit tx: Tx, order: Order) -> List<Line> {
  loaded = tx.all<Line>("""
    select line.id, line.part, line.description, cents, work,
      line.fault_id, fault.id as judged_by, day, miles
    from {access.lines()}
      join {access.orders()} on repair_order.id = line.order_id
      left join {access.judgments()} on judgment.line_id = line.id
      left join {access.faults()} on fault.id = coalesce(judgment.fault_id, line.fault_id)
      join {access.readings()} on reading.id = coalesce(fault.reading_id, repair_order.reading_id)
    where line.order_id = {order.id}
    order by line.id
    """)
  stored = loaded.map(line => reports.without_later_report(line, order.arrived))
  if order.closed_on is not none { return stored }

  open = faults.open_reports_for(edit tx, order)
  stored.map(line => reports.judge(line, stored, open, order.arrived))
}

fn check_fault(edit tx: Tx, order: Order, part: PartCode, fault_id: Int) {
  found = tx.find<Fault>(faults.faults_of(order.vin), fault_id)
  fault = error.check_field("fault_id", found, "isn't a fault of this car")
  fault.check_open()
  if not order.arrived_with(fault) {
    advice: Literal = if fault.part == some(part) {
      "Leave fault_id out, since a repair of its part ends its report anyway."
    } else {
      "To repair it on this visit, remove its report and leave fault_id out."
    }

    fail error.conflict(
      "That fault was reported after the car arrived. {advice}",
      code: "reported_after_arrival",
    )
  }
}

data NewLine is Json {
  part: PartCode,
  description: Description,
  cents: Cents,
  work: Work = :repair,
  fault_id: Int? = none,
}

fn add_line(_: Employee, edit tx: Tx, id: Int, new: NewLine) -> Created<Added> {
  order = find_open(edit tx, id)
  parts.check_known(edit tx, "part", [new.part])
  if new.fault_id is some(fault_id) { check_fault(edit tx, order, new.part, fault_id) }

  count = row.required(tx.one<Int>("select count(*) from {access.lines()} where order_id = {id}"))
  if count >= max_lines {
    fail error.conflict("An order can have {max_lines} lines.", code: "too_many_lines")
  }

  Created(row.required(tx.execute_one<Added>("""
    insert into {access.lines()} (order_id, part, description, cents, work, fault_id)
    values ({id}, {new.part}, {new.description}, {new.cents}, {new.work}, {new.fault_id})
    returning id
    """)))
}

data LineChange is Json { work: Work }

fn change_line(_: Employee, edit tx: Tx, id: Int, line_id: Int, change: LineChange) {
  _ = find_open(edit tx, id)
  tx.must_change(
    "update {access.lines()} set work = {change.work} where order_id = {id} and id = {line_id}"
  )
}

fn remove_line(_: Employee, edit tx: Tx, id: Int, line_id: Int) {
  _ = find_open(edit tx, id)
  tx.must_change("delete from {access.lines()} where order_id = {id} and id = {line_id}")
}
