// Correcting the miles on arrival of an open order.
import error
import json { Json }
import server/db { Tx }
import server/http
import server/verbs { Verbs }
import ./access { Credential, Employee }
import ./fields { Miles }
import ./odometer
import ./order_reports
import ./orders { Order }

pub fn add_routes(edit router: http.Router<Credential>) {
  router.change("PATCH /repair-orders/:id", correct_order)
}

data Correction is Json { miles: Miles }

// An open order's miles are stored only in its reading, so all that depends on them follows.
fn correct_order(_: Employee, edit tx: Tx, id: Int, correction: Correction) {
  order = orders.find_open(edit tx, id)

  // The odometer's refusal comes before the one for a report, and the database only gives it at the
  // commit. So the half of its rule that's about earlier days is checked here first. The other half
  // can wait, since only lowering the miles strands a report, and that passes no later reading.
  odometer.check_not_below_earlier(edit tx, order.vin, order.arrived.day, correction.miles)
  check_reports_kept(edit tx, order, correction.miles)

  tx.must_change("""
    update {access.readings()} set miles = {correction.miles}
    where id = (select reading_id from {access.orders()} where repair_order.id = {id})
    """)
}

// Refuses miles that would put a report which the car arrived with after its arrival, if that
// report is open or a line names it.
fn check_reports_kept(edit tx: Tx, order: Order, miles: Miles) {
  stranded = order_reports.first_stranded_by(edit tx, order, miles) else return
  which: error.Sentence = "report {stranded.id}, at {with_commas(stranded.reported.miles)} miles"
  fail error.conflict(
    "The car arrived with {which}. If that was mistyped too, remove it first.",
    code: "reported_after_arrival",
  )
}

// A Sentence takes numbers but no text, so it can't use Int.with_commas.
fn with_commas(miles: Int) -> error.Sentence {
  claim terminates

  if miles < 1000 { return "{miles}" }

  // allow(deep-input): each call takes off three digits, and an Int has 19.
  "{with_commas(miles / 1000)},{miles / 100 % 10}{miles / 10 % 10}{miles % 10}"
}
