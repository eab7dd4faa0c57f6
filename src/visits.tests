// Three visits of a car, for the scenes about reports. A is within Basic's limits, B is past its
// miles, and C is past its date too.
import server/scenarios { TestClient }
import ./helpers { close_order, enter_line, new_order }

// Each closes on the day that the car arrives.
pub table Visit | day: Str     | miles: Int {
  a             | "2024-03-01" | 35_800
  b             | "2024-03-20" | 36_500
  c             | "2025-06-01" | 50_000
}

pub fn begin(ann: TestClient, visit: Visit) -> Text { new_order(ann, visit.day, visit.miles) }

pub fn close(ann: TestClient, order: Str) {
  expect close_order(ann, order, ann.get(order).text_at("arrived.day")).status() == 200
}

// Adds a line of $900 for the pump or $300 for the radio, and returns its id.
pub fn add(
  ann: TestClient,
  order: Str,
  part: Str,
  fault_id: Int? = none,
  work: Str? = none,
) -> Int {
  enter_line(ann, order, part, if part == "pump" { 900_00 } else { 300_00 }, fault_id, work)
    .int_at("id")
}
