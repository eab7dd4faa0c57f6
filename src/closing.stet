// Closing an order, which fixes its estimate as the bill, settles the car's reports and guarantees
// the repair.
import error
import json { Json }
import sql
import time { Date }
import server/db { Tx }
import server/http
import server/row
import server/verbs { Verbs }
import ./access { Admin, Credential, Employee }
import ./contracts
import ./coverage { Reading }
import ./estimates
import ./faults { NewFault }
import ./fields { Day }
import ./order_reports
import ./orders { Order }
import ./repair_lines
import ./reports { Judged, Kept, Settlement }

pub fn add_routes(edit router: http.Router<Credential>) {
  router.with(estimates.options, group => group.change("POST /repair-orders/:id/close", close))
  router.change("POST /repair-orders/:id/reopen", reopen)
}

data Closing is Json { day: Day }
data Closed is Json { total_cents: Int, customer_cents: Int }

fn close(caller: Employee, edit tx: Tx, id: Int, closing: Closing) -> Closed {
  order = orders.find_open(edit tx, id)
  fields.check_not_future(edit tx, closing.day)
  if closing.day < order.arrived.day {
    refusal = error.bad_request("The car hadn't arrived yet.", code: "closed_before_arrival")
    fail error.with_field(refusal, "day")
  }

  lines = repair_lines.lines_of(edit tx, order)
  related = order_reports.for_lines(edit tx, order)
  judged = reports.judge_all(lines, related, order.arrived)
  final = estimates.work_out(edit tx, Order { ..order, closed_on: closing.day }, judged)
  save_judgments(edit tx, judged)

  open = related.filter(report => report.state is :open)
  earliest_closing = find_earliest_closing(edit tx, id, closing.day)
  save_settlement(caller, edit tx, order, reports.settle(judged, open, earliest_closing))
  tx.must_change("""
    update {access.orders()} set closed_on = {closing.day}, bill = {json.encode(final)}
    where id = {id}
    """)

  // This comes after the bill, or a guarantee could pay for the repair that it guarantees.
  contracts.guarantee(edit tx, order, lines, closing.day)
  Closed { total_cents: final.total_cents, customer_cents: final.customer.cents }
}

// Undoes a closing. Only the car's latest order can be reopened, since a later one may rely on its
// guarantees.
fn reopen(_: Admin, edit tx: Tx, id: Int) {
  order = orders.find(edit tx, id)
  if order.closed_on is none {
    fail error.conflict("That order is open.", code: "order_open")
  }

  if orders.latest_order(edit tx, order.vin)?.id != some(id) {
    fail error.conflict("The car has a later order.", code: "not_latest")
  }

  tx.execute("delete from {access.guarantees_of(id)} where order_id = {id}")
  unsettle_reports(edit tx, order)
  mark_open(edit tx, id)
}

// ## An order's earliest closing
// This is the earliest day that the order has ever been closed with. A reopening clears
// `closed_on`, so the column `once_closed_on` keeps the earliest of the closings that were undone.

fn mark_open(edit tx: Tx, id: Int) {
  tx.must_change("""
    update {access.orders()}
    set once_closed_on = least(once_closed_on, closed_on), closed_on = null, bill = null
    where id = {id}
    """)
}

// Counts the closing that's under way, which has this day.
fn find_earliest_closing(edit tx: Tx, id: Int, day: Day) -> Date {
  row.required(
    tx.one<Date>("select least(once_closed_on, {day}) from {access.orders()} where id = {id}")
  )
}

// ## The car's reports

data Judgment is sql.Row { line_id: Int, fault_id: Int }

// A foreign key then keeps those reports from being removed.
fn save_judgments(edit tx: Tx, judged: [Judged]) {
  judgments =
    judged.filter_map(each => Judgment { line_id: each.line.id, fault_id: try each.judged_by?.id })
  _ = tx.insert_all(access.judgments(), judgments)
}

fn save_settlement(caller: Employee, edit tx: Tx, order: Order, settlement: Settlement) {
  Settlement { repaired, kept } = settlement
  tx.execute("update {access.faults()} set repaired_in = {order.id} where id = any({repaired})")
  for Kept { judged, report_id } in kept {
    line = judged.line
    if report_id is some(id) {
      tx.must_change(
        "update {access.faults()} set part = {line.part}, part_given_in = {order.id} where id = {id}"
      )
    } else {
      Reading { day, miles } = judged.first_reported
      new = NewFault { part: line.part, description: line.description, day, miles }
      _ = faults.enter(caller, edit tx, order.vin, new, entered_in: order.id)
    }
  }
}

// No dismissal is undone, so a report that the closing entered stays if it has been dismissed.
fn unsettle_reports(edit tx: Tx, order: Order) {
  (id, all) = (order.id, access.faults())
  tx.execute("""
    delete from {access.judgments()}
    where line_id in (select line.id from {access.lines()} where line.order_id = {id})
    """)
  tx.execute("update {all} set repaired_in = null where repaired_in = {id}")
  tx.execute("update {all} set part = null, part_given_in = null where part_given_in = {id}")
  for fault_id in tx.all<Int>(
    "select id from {all} where entered_in = {id} and dismissed_by is null"
  ) {
    faults.remove(edit tx, order.vin, fault_id)
  }

  tx.execute("update {all} set entered_in = null where entered_in = {id}")
}
