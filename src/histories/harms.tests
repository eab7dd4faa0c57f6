// Checks for harm in the service's own replies. They ask the model only what has happened so far,
// and never for the right answer, so they still hold if it shares a mistake with the code.
import json { Json }
import time { Date }
import server/scenarios { Reply, TestClient }
import ../model { Car, Estimate, Point }
import ./drawing { three_cars }
import ./service { ShownLine, list_faults }

// ## After every step

// An open order's line is judged by no repaired report, and by nothing later than the arrival, or
// than an open report that has its part or is named for it.
pub fn check_first_reports(adviser: TestClient, car: Car) {
  order = car.orders.first_where(each => each.bill is none) else return
  estimate = json.decode<Estimate>(adviser.get("/repair-orders/{order.id}/estimate").body)
  expect estimate.quotes().all(line => line.first_reported.miles <= estimate.arrived.miles)
  for fault in list_faults(adviser, car) {
    named_for = order.lines.filter(line => line.fault_id == some(fault.id)).map(line => line.part)
    for line in estimate.quotes() {
      is_for_part = fault.part == some(line.part) or named_for.has(line.part)
      if fault.is_repaired {
        expect line.fault_id != some(fault.id)
      } else if fault.dismissed_by is none and is_for_part {
        expect line.first_reported.day <= fault.day and line.first_reported.miles <= fault.miles
      }
    }
  }
}

// ## After a closing

// A closed order leaves open no report that it names for a part that it repairs.
pub fn check_named_reports(adviser: TestClient, car: Car) {
  open =
    list_faults(adviser, car).filter(each => not each.is_repaired and each.dismissed_by is none)
  for order in car.orders.filter(each => each.bill is not none) {
    repaired = order.lines.filter(line => line.work == "repair").map(line => line.part)
    for line in order.lines.filter(each => repaired.has(each.part)) {
      expect not open.any(fault => line.fault_id == some(fault.id))
    }
  }
}

// Each report that closing an order entered is for a line that no dismissed one judges.
// The car is as it was before the closing.
pub fn check_entered_reports(adviser: TestClient, car: Car, order_id: Int) {
  bill = json.decode<Estimate>(adviser.get("/repair-orders/{order_id}/estimate").body)
  faults = list_faults(adviser, car)
  dismissed = faults.filter(each => each.dismissed_by is not none).map(each => some(each.id))
  for entered in faults[car.faults.size..] {
    expect bill.quotes().any(line => {
      entered.part == some(line.part)
        and line.first_reported == Point { day: entered.day, miles: entered.miles }
        and not dismissed.has(line.fault_id)
    })
  }
}

// A closing repairs no report that's dated after any earlier closing of its order. The
// car is as it was before the closing.
pub fn check_repaired_reports(adviser: TestClient, car: Car) {
  order = car.orders.last() else panic("it has the order that was closed")
  for fault in list_faults(adviser, car) {
    if fault.is_repaired and not car.is_repaired(fault.id) {
      expect order.closings.all(day => fault.day <= day)
    }
  }
}

// ## Around a correction

data ListedReading is Json { id: Int, day: Date, miles: Int }

// Returns the readings of all of the cars, by their ids.
fn list_readings(adviser: TestClient) -> List<ListedReading> {
  three_cars()
    .flat_map(car => {
      json.decode<List<ListedReading>>(adviser.get("/vehicles/{car.vin}/readings").json_at("items"))
    })
    .sorted_by(reading => reading.id)
}

data ShownOrder is Json { arrived: Point, lines: List<ShownLine> }

// Returns the ids of the open or named reports that the service shows the car as arriving with.
fn reports_on_arrival(adviser: TestClient, car: Car, order_id: Int) -> Set<Int> {
  order = json.decode<ShownOrder>(adviser.get("/repair-orders/{order_id}").body)
  Set.of(
    list_faults(adviser, car)
      .filter(fault => {
        is_open = not fault.is_repaired and fault.dismissed_by is none
        is_named = order.lines.any(line => line.fault_id == some(fault.id))
        (is_open or is_named)
          and fault.day <= order.arrived.day
          and fault.miles <= order.arrived.miles
      })
      .map(fault => fault.id)
  )
}

// Calls `send` for a correction, which may change at most one reading, and only that one's miles.
// It mustn't put any report that the car arrived with after the arrival, if that's open or named.
pub fn watch_correction(
  adviser: TestClient,
  car: Car,
  order_id: Int,
  miles: Int,
  send: fn() -> Reply,
) -> Reply {
  (before, arrived_with) = (list_readings(adviser), reports_on_arrival(adviser, car, order_id))
  reply = send()
  expect reports_on_arrival(adviser, car, order_id).has_all(arrived_with)
  after = list_readings(adviser)
  expect after.map(each => (each.id, each.day)) == before.map(each => (each.id, each.day))
  changed = after.filter(each => not before.has(each)).map(each => each.miles)
  expect changed == [] or (changed == [miles] and reply.status() == 204)
  reply
}
