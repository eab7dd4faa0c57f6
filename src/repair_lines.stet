// The lines of a repair order.
import error
import format
import json { Json }
import sql { Row }
import server/db { Tx }
import server/http { Created }
import server/row
import server/verbs { Verbs }
import ./access { Credential, Employee }
import ./coverage { Cents, Reading }
import ./earlier_builds
import ./faults
import ./fields { Added, Description, PartCode }
import ./order_reports
import ./orders { Order }
import ./parts
import ./reports { Judged }

pub fn add_routes(edit router: http.Router<Credential>) {
  router.change("POST /repair-orders/:id/lines", add_line)
  router.change("PATCH /repair-orders/:id/lines/:line_id", change_line)
  router.change("DELETE /repair-orders/:id/lines/:line_id", remove_line)
}

const max_lines = 200

// A diagnosis is paid for as a repair is, but repairs nothing. Deferred work is only quoted.
pub type Work = repair | diagnosis | deferred
pub Work is Json, Row

// A line as it was entered. `fault_id` is the report that it names.
pub data Line is Row {
  id: Int,
  part: PartCode,
  description: Text,
  cents: Cents,
  work: Work,
  fault_id: Int?,
}

Line is Json { writes_null = true }

pub fn lines_of(edit tx: Tx, order: Order) -> List<Line> {
  tx.all<Line>("select * from {access.lines()} where order_id = {order.id} order by id")
}

// Judges an open order's lines by the reports as they are now.
pub fn judge_now(edit tx: Tx, order: Order) -> List<Judged> {
  lines = lines_of(edit tx, order)
  reports.judge_all(lines, order_reports.for_lines(edit tx, order), order.arrived)
}

// ## Showing them

pub data ShownLine is Json { line: format.Flat<Line>, first_reported: Reading }

// An open order's lines follow the reports, and a closed one's are as they were judged on closing.
pub fn show(edit tx: Tx, order: Order) -> List<ShownLine> {
  if order.closed_on is not none { return show_as_closed(edit tx, order) }

  judge_now(edit tx, order).map(judged => {
    ShownLine { line: format.Flat(judged.line), first_reported: judged.first_reported }
  })
}

data ClosedLine is Row { line: Line, reported: Reading }

fn show_as_closed(edit tx: Tx, order: Order) -> List<ShownLine> {
  closed = tx.all<ClosedLine>("""
    select line.id, line.part, line.description, cents, work, line.fault_id,
      coalesce(day, {order.arrived.day}) as day, coalesce(miles, {order.arrived.miles}) as miles
    from {access.lines()}
      left join {access.judgments()} on judgment.line_id = line.id
      left join {access.faults()}
        on fault.id = coalesce(judgment.fault_id, {earlier_builds.unsaved_judgment})
      left join {access.readings()} on reading.id = fault.reading_id
    where line.order_id = {order.id}
    order by line.id
    """)
  closed.map(each => ShownLine {
    line: format.Flat(each.line),
    first_reported: earlier_builds.without_later_report(each.reported, order.arrived),
  })
}

// ## Changing them

fn check_fault(edit tx: Tx, order: Order, part: PartCode, fault_id: Int) {
  found = faults.find(edit tx, order.vin, fault_id)
  report = error.check_field("fault_id", found, "isn't a fault of this car")
  faults.check_open(report)
  if not order.arrived_with(report.reported) {
    advice: Literal = if report.part == some(part) {
      "Leave fault_id out, since a repair of its part ends its report anyway."
    } else {
      "To repair it on this visit, remove its report and leave fault_id out."
    }

    fail error.conflict(
      "That fault was reported after the car arrived. {advice}",
      code: "reported_after_arrival",
    )
  }
}

data NewLine is Json {
  part: PartCode,
  description: Description,
  cents: Cents,
  work: Work = :repair,
  fault_id: Int? = none,
}

fn add_line(_: Employee, edit tx: Tx, id: Int, new: NewLine) -> Created<Added> {
  order = orders.find_open(edit tx, id)
  parts.check_known(edit tx, "part", [new.part])
  if new.fault_id is some(fault_id) { check_fault(edit tx, order, new.part, fault_id) }

  count = row.required(tx.one<Int>("select count(*) from {access.lines()} where order_id = {id}"))
  if count >= max_lines {
    fail error.conflict("An order can have {max_lines} lines.", code: "too_many_lines")
  }

  Created(row.required(tx.execute_one<Added>("""
    insert into {access.lines()} (order_id, part, description, cents, work, fault_id)
    values ({id}, {new.part}, {new.description}, {new.cents}, {new.work}, {new.fault_id})
    returning id
    """)))
}

data LineChange is Json { work: Work }

fn change_line(_: Employee, edit tx: Tx, id: Int, line_id: Int, change: LineChange) {
  _ = orders.find_open(edit tx, id)
  tx.must_change(
    "update {access.lines()} set work = {change.work} where order_id = {id} and id = {line_id}"
  )
}

fn remove_line(_: Employee, edit tx: Tx, id: Int, line_id: Int) {
  _ = orders.find_open(edit tx, id)
  tx.must_change("delete from {access.lines()} where order_id = {id} and id = {line_id}")
}
