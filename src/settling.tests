// What closing an order does to the car's reports, and what reopening undoes.
import json
import keys
import tasks
import server/scenarios { TestClient }
import ./helpers {
  admin, basic, car, change_work, close_order, dismiss, enter_line, new_order, offer_guarantee,
  on_record, plus, pump_order, reopen, report, set_up, set_up_with, shares, with_server,
}
import ./visits { Visit, add, begin, close }

with scenarios
with keys.Keys, KeyChecks = helpers.server_keys()

data Covered is json.Json { kind: Text, parts: List<Text> }

fn guaranteed_parts(ann: TestClient) -> List<Text> {
  json.decode<List<Covered>>(ann.get("{car}/coverages").json_at("items"))
    .filter(each => each.kind == "repair_guarantee")
    .flat_map(each => each.parts)
}

// ## Repairs, and closing again

test "a repair ends only its part's open reports up to the closing, and reopening opens them" {
  with_server(() => {
    ann = set_up_with(basic)
    offer_guarantee()
    order = begin(ann, :a)
    _ = add(ann, order, "pump")
    _ = report(ann, "2024-03-01", 35_810, part: "pump")
    _ = report(ann, "2024-03-02", 35_810, part: "pump")
    _ = report(ann, "2024-03-01", 35_800, part: "radio")
    _ = report(ann, "2024-03-01", 35_800)
    _ = dismiss(ann, report(ann, "2024-03-01", 35_800, part: "pump").int_at("id"))
    before = on_record(ann)

    close(ann, order)
    expect on_record(ann) == ["pump, 2024-03-01, 35810, repaired"] + before[1..]
    reopen(order)
    expect on_record(ann) == before
    expect ann.delete("{car}/faults/1").status() == 204 and ann.delete(order).status() == 204
  })
}

test "closing an old order again doesn't repair a fault that has come back since" {
  with_server(() => {
    ann = set_up()
    offer_guarantee()
    order = pump_order(ann, "2024-03-01", 35_000)
    close(ann, order)
    _ = report(ann, "2025-02-01", 45_000, part: "pump")
    for _ in 0..2 {
      reopen(order)
      expect close_order(ann, order, "2025-02-10").status() == 200
      expect on_record(ann) == ["pump, 2025-02-01, 45000, open"]
    }

    coverages = ann.get("{car}/coverages")
    expect coverages.int_at("items.size") == 1
    expect coverages.text_at("items.0.last_day") == "2026-02-10"
    expect coverages.int_at("items.0.last_mile") == 47_000

    later = pump_order(ann, "2025-03-20", 48_000)
    expect shares(ann, later) == ["Shop 90000", "Ada 0"]
  })
}

test "closing again repairs the reports up to the first closing, whenever they were entered" {
  with_server(() => {
    ann = set_up_with(basic)
    order = pump_order(ann, "2024-03-01", 36_500)
    _ = report(ann, "2024-03-02", 36_510, part: "radio")
    expect close_order(ann, order, "2024-03-03").int_at("customer_cents") == 900_00

    _ = report(ann, "2024-02-20", 35_500, part: "pump")
    reopen(order)
    _ = add(ann, order, "radio")
    expect close_order(ann, order, "2024-04-01").status() == 200
    expect shares(ann, order) == ["Basic 90000", "Ada 30000"]
    expect on_record(ann)
      == ["radio, 2024-03-02, 36510, repaired", "pump, 2024-02-20, 35500, repaired"]
  })
}

test "it's the earliest day of closing that counts, and not the first or the last" {
  with_server(() => {
    ann = set_up_with(basic)
    order = begin(ann, :a)
    _ = add(ann, order, "pump")
    for day in 2..=5 { _ = report(ann, "2024-03-0{day}", 35_810, part: "pump") }
    for (day, repaired) in [(4, 3), (5, 3), (2, 1), (3, 1), (5, 1)] {
      expect close_order(ann, order, "2024-03-0{day}").status() == 200
      expect on_record(ann).map(each => each.ends_with("repaired"))
        == List.filled_by(4, at => at < repaired)
      reopen(order)
    }
  })
}

// ## Diagnoses

// Returns visit A, which is open, with a $150 diagnosis of the pump that names report 1.
fn diagnose_leak(ann: TestClient) -> Text {
  expect report(ann, "2024-03-01", 35_800).int_at("id") == 1
  order = begin(ann, :a)
  _ = enter_line(ann, order, "pump", 150_00, 1, "diagnosis")
  order
}

test "a diagnosis is paid for, but repairs nothing, and each visit has its own deductible" {
  with_server(() => {
    ann = set_up_with(plus)
    offer_guarantee()
    id = report(ann, "2024-02-20", 35_500, part: "pump").int_at("id")
    order = begin(ann, :a)
    _ = enter_line(
      ann,
      order,
      "pump",
      150_00,
      if each(false, true) { id } else { none },
      "diagnosis",
    )
    expect shares(ann, order) == ["Plus 5000", "Ada 10000"]
    expect ann.get("{order}/estimate").text_at("lines.0.work") == "diagnosis"

    close(ann, order)
    expect on_record(ann) == ["pump, 2024-02-20, 35500, open"] and guaranteed_parts(ann) == []
    expect ann.delete("{car}/faults/{id}").status() == 409  // The closed order was judged by it.
    later = begin(ann, :b)
    _ = add(ann, later, "pump")
    expect shares(ann, later) == ["Plus 80000", "Ada 10000"]
  })
}

test "a diagnosis gives its part to the report, which then serves the repair" {
  with_server(() => {
    ann = set_up_with(basic)
    offer_guarantee()
    order = diagnose_leak(ann)
    expect shares(ann, order) == ["Basic 15000", "Ada 0"]
    close(ann, order)
    expect on_record(ann) == ["pump, 2024-03-01, 35800, open"] and guaranteed_parts(ann) == []

    later = begin(ann, :b)
    _ = add(ann, later, "pump", if each(false, true) { 1 } else { none })
    expect shares(ann, later) == ["Basic 90000", "Ada 0"]
  })
}

test "reopening takes back the part that a diagnosis gave" {
  with_server(() => {
    ann = set_up_with(basic)
    offer_guarantee()
    order = diagnose_leak(ann)
    close(ann, order)
    reopen(order)
    expect on_record(ann) == ["no part, 2024-03-01, 35800, open"]
  })
}

test "a diagnosis leaves no report if the order repaired its part, or the report that it names" {
  with_server(() => {
    ann = set_up_with(basic)
    offer_guarantee()
    order = diagnose_leak(ann)
    (part, named, state) =
      each(("radio", some(1), "repaired"), ("pump", none, "repaired"), ("pump", none, "dismissed"))
    _ = add(ann, order, part, named)
    if state == "dismissed" { expect dismiss(ann, 1).status() == 204 }
    close(ann, order)
    expect on_record(ann) == ["no part, 2024-03-01, 35800, {state}"]
  })
}

// ## Work that's put off

test "work that's put off leaves the bill, and comes back in its place" {
  with_server(() => {
    ann = set_up_with(plus)
    offer_guarantee()
    order = begin(ann, :a)
    pump = add(ann, order, "pump")
    _ = enter_line(ann, order, "radio", 60_00)
    expect shares(ann, order) == ["Plus 86000", "Ada 10000"]
    first = ann.get("{order}/estimate").body

    expect change_work(ann, order, pump, "deferred").status() == 204
    estimate = ann.get("{order}/estimate")
    expect estimate.int_at("total_cents") == 60_00 and estimate.int_at("lines.size") == 1
    expect shares(ann, order) == ["Plus 0", "Ada 6000"]
    expect estimate.json_at("deferred")
      == `[{"id":1,"part":"pump","description":"Replace","cents":90000,"fault_id":null,"first_reported":{"day":"2024-03-01","miles":35800}}]`

    close(ann, order)
    expect on_record(ann) == ["pump, 2024-03-01, 35800, open"]
      and guaranteed_parts(ann) == ["radio"]
    entered = ann.get("{car}/faults")
    expect entered.text_at("items.0.description") == "Replace"
      and entered.int_at("items.0.entered_by") == 2
    expect change_work(ann, order, pump, "repair").text_at("code") == "order_closed"

    reopen(order)
    expect on_record(ann) == [] and ann.get("{car}/readings").int_at("items.size") == 1
    expect change_work(ann, order, pump, "repair").status() == 204
    expect ann.get("{order}/estimate").body == first
  })
}

test "work that's put off twice keeps its first day and mileage" {
  with_server(() => {
    ann = set_up_with(basic)
    offer_guarantee()
    for visit in [Visit.a, Visit.b] {
      order = begin(ann, visit)
      _ = add(ann, order, "pump", work: "deferred")
      expect close_order(ann, order, visit.day).body == `{"total_cents":0,"customer_cents":0}`
      expect on_record(ann) == ["pump, 2024-03-01, 35800, open"] and guaranteed_parts(ann) == []
    }

    last = begin(ann, :c)
    _ = add(ann, last, "pump")
    expect shares(ann, last) == ["Basic 90000", "Ada 0"]
  })
}

test "a deferred line keeps the day of a report that another line repairs" {
  with_server(() => {
    ann = set_up_with(basic)
    offer_guarantee()
    id = report(ann, "2024-02-20", 35_500).int_at("id")
    order = begin(ann, :a)
    _ = add(ann, order, "pump", id)
    _ = add(ann, order, "radio", id, "deferred")
    close(ann, order)
    expect on_record(ann)
      == ["no part, 2024-02-20, 35500, repaired", "radio, 2024-02-20, 35500, open"]

    later = begin(ann, :b)
    _ = add(ann, later, "radio")
    _ = add(ann, later, "pump")
    expect shares(ann, later) == ["Basic 30000", "Shop 90000", "Ada 0"]
    expect ann.get("{later}/estimate").json_at("lines.1.fault_id") == "null"
  })
}

test "deferred lines leave their reports in order, and reopening undoes no dismissal" {
  with_server(() => {
    ann = set_up_with(basic)
    offer_guarantee()
    id = report(ann, "2024-02-20", 35_500).int_at("id")
    order = begin(ann, :a)
    for part in ["pump", "tire"] { _ = add(ann, order, part, work: "deferred") }
    for part in ["pump", "radio", "radio"] { _ = add(ann, order, part, id, "deferred") }
    close(ann, order)
    expect on_record(ann) == [
      "pump, 2024-02-20, 35500, open",
      "tire, 2024-03-01, 35800, open",
      "radio, 2024-02-20, 35500, open",
    ]

    for dismissed in [1, 2] { expect dismiss(ann, dismissed).status() == 204 }
    reopen(order)
    expect on_record(ann)
      == ["no part, 2024-02-20, 35500, dismissed", "tire, 2024-03-01, 35800, dismissed"]
    expect ann.delete(order).status() == 204
  })
}

// ## Dismissed reports

// Returns an open order whose $150 line for the pump may name a report, which is then dismissed.
fn find_nothing(ann: TestClient, part: Str?, work: Str, is_named: Bool) -> Text {
  id = report(ann, "2024-02-01", 35_000, part: part).int_at("id")
  order = new_order(ann, "2024-03-01", 35_500)
  expect enter_line(ann, order, "pump", 150_00, if is_named { id } else { none }, work).status()
    == 201
  expect dismiss(ann, id).status() == 204
  order
}

test "closing doesn't bring back a dismissed fault, though its report still says who pays" {
  with_server(() => {
    ann = set_up_with(basic)
    (part, work) = (each(some("pump"), none), each("diagnosis", "deferred"))
    order = find_nothing(ann, part, work, is_named: true)
    close(ann, order)
    expect shares(ann, order)
      == if work == "deferred" { ["Ada 0"] } else { ["Basic 15000", "Ada 0"] }
    expect on_record(ann) == ["{part else "no part"}, 2024-02-01, 35000, dismissed"]

    later = pump_order(ann, "2026-12-01", 90_000)
    expect shares(ann, later) == ["Ada 90000"]
  })
}

test "another part that's put off beside a dismissed fault still leaves its report" {
  with_server(() => {
    ann = set_up_with(basic)
    order = find_nothing(ann, "pump", "diagnosis", is_named: true)
    _ = add(ann, order, "radio", work: "deferred")
    close(ann, order)
    expect on_record(ann)
      == ["pump, 2024-02-01, 35000, dismissed", "radio, 2024-03-01, 35500, open"]
  })
}

test "a diagnosis that doesn't name the dismissed report still leaves one of its own" {
  with_server(() => {
    ann = set_up_with(basic)
    close(ann, find_nothing(ann, "pump", "diagnosis", is_named: false))
    expect on_record(ann) == ["pump, 2024-02-01, 35000, dismissed", "pump, 2024-03-01, 35500, open"]
  })
}

test "of two deferred lines for a part, only the one that no dismissed report judges leaves one" {
  with_server(() => {
    ann = set_up_with(basic)
    offer_guarantee()
    id = report(ann, "2024-02-20", 35_500).int_at("id")
    order = begin(ann, :a)
    _ = add(ann, order, "pump", work: "deferred")
    _ = add(ann, order, "pump", id, "deferred")
    expect dismiss(ann, id).status() == 204
    close(ann, order)
    expect on_record(ann)
      == ["no part, 2024-02-20, 35500, dismissed", "pump, 2024-03-01, 35800, open"]
  })
}

// ## Races and failures

test "a report that's dismissed or removed as its order closes agrees with the bill" {
  with_server(() => {
    ann = set_up_with(basic)
    offer_guarantee()
    id = report(ann, "2024-02-20", 35_500, part: "pump").int_at("id")
    order = begin(ann, :b)
    _ = add(ann, order, "pump")
    lag = each(0s, 1s)  // Closing takes more statements, so it only wins with a head start.
    statuses = simulate(only: [], () => tasks.map_index(3, i => {
      if i > 0 { scenarios.wait(lag) }
      match i {
        0 => close_order(ann, order, Visit.b.day).status()
        1 => dismiss(ann, id).status()
        else => ann.delete("{car}/faults/{id}").status()
      }
    }))

    if statuses == [200, 409, 409] {
      expect shares(ann, order) == ["Basic 90000", "Ada 0"]
      expect on_record(ann) == ["pump, 2024-02-20, 35500, repaired"]
    } else {
      expect statuses == [200, 204, 204] or statuses == [200, 404, 204]
      expect shares(ann, order) == ["Ada 90000"] and on_record(ann) == []
    }
  })
}

test "a line that's put off as its order closes is either billed or kept on record" {
  with_server(() => {
    ann = set_up_with(basic)
    offer_guarantee()
    order = begin(ann, :b)
    pump = add(ann, order, "pump")
    lag = each(0s, 1s)
    statuses = simulate(only: [], () => tasks.map_index(2, i => {
      if i > 0 { scenarios.wait(lag) }
      if i == 0 {
        close_order(ann, order, Visit.b.day).status()
      } else {
        change_work(ann, order, pump, "deferred").status()
      }
    }))

    if statuses == [200, 204] {
      expect shares(ann, order) == ["Ada 0"] and on_record(ann) == ["pump, 2024-03-20, 36500, open"]
    } else {
      expect statuses == [200, 409]
      expect shares(ann, order) == ["Ada 90000"] and on_record(ann) == []
    }
  })
}

test "whatever fails, an order's reports are settled exactly when it has a bill" {
  with_server(() => {
    ann = set_up_with(basic)
    offer_guarantee()
    order = diagnose_leak(ann)
    _ = report(ann, "2024-02-20", 35_500, part: "radio")
    _ = add(ann, order, "radio")
    _ = add(ann, order, "tire", work: "deferred")
    before = on_record(ann)
    is_reopening = each(false, true)
    if is_reopening { close(ann, order) }
    _ = simulate(() => if is_reopening {
      admin().post("{order}/reopen", "")
    } else {
      close_order(ann, order, Visit.a.day)
    })

    expect on_record(ann)
      == if ann.get(order).json_at("closed_on") == "null" {
        before
      } else {
        [
          "pump, 2024-03-01, 35800, open",
          "radio, 2024-02-20, 35500, repaired",
          "tire, 2024-03-01, 35800, open",
        ]
      }
  })
}
