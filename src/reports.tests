// Which report a line is judged by. settling.tests has what closing does to the reports.
import keys
import server/scenarios { TestClient }
import ./examples
import ./helpers {
  add_plan, basic, car, close_order, cover, dismiss, enter_line, offer_guarantee, on_record, plus,
  reopen, report, set_up, set_up_with, shares, with_server,
}
import ./visits { Visit, add, begin, close }

with scenarios
with keys.Keys, KeyChecks = helpers.server_keys()

// ## The open reports for a line's part

test "a line is judged by its part's first report, even if it names another or none" {
  with_server(() => {
    ann = set_up_with(basic)
    offer_guarantee()
    first = report(ann, "2024-02-20", 35_500, part: "pump").int_at("id")
    second = report(ann, "2024-03-01", 35_800, part: "pump").int_at("id")
    order = begin(ann, :b)
    _ = add(ann, order, "pump", if each(false, true) { second } else { none })
    _ = add(ann, order, "radio")

    estimate = ann.get("{order}/estimate")
    expect estimate.int_at("lines.0.fault_id") == first
    expect estimate.json_at("lines.1.fault_id") == "null"
    expect estimate.text_at("lines.1.passed_over.0.reason") == "past_mileage_limit"
    expect shares(ann, order) == ["Basic 90000", "Ada 30000"]
    expect ann.get(order).int_at("other_faults.size") == 0

    close(ann, order)
    expect on_record(ann)
      == ["pump, 2024-02-20, 35500, repaired", "pump, 2024-03-01, 35800, repaired"]
    for id in [first, second] { expect ann.delete("{car}/faults/{id}").status() == 409 }
    later = begin(ann, :c)
    _ = add(ann, later, "pump")
    expect shares(ann, later) == ["Ada 90000"]
  })
}

test "an open order follows the reports, by day, miles and id, and a closed one doesn't" {
  with_server(() => {
    ann = set_up_with(basic)
    offer_guarantee()
    order = begin(ann, :b)
    _ = add(ann, order, "pump")
    for (day, miles, first) in [
      ("2024-03-20", 36_500, 1),
      ("2024-03-01", 35_800, 2),
      ("2024-03-01", 35_799, 3),
      ("2024-03-01", 35_799, 3),
      ("2024-02-29", 35_799, 5),
    ] {
      _ = report(ann, day, miles, part: "pump")
      expect ann.get("{order}/estimate").int_at("lines.0.fault_id") == first
    }

    expect ann.delete("{car}/faults/5").status() == 204
    expect dismiss(ann, 3).status() == 204
    expect ann.get("{order}/estimate").int_at("lines.0.fault_id") == 4

    close(ann, order)
    _ = report(ann, "2024-01-01", 30_000, part: "pump")
    expect ann.get("{order}/estimate").int_at("lines.0.fault_id") == 4
    expect ann.get(order).int_at("lines.0.first_reported.miles") == 35_799
  })
}

test "a line goes by the arrival if the report that it names is from after that" {
  reported = Reading { day: examples.day("2024-03-01"), miles: 36_100 }
  named = Report { id: 7, part: none, reported, state: :open }
  line = Line {
    id: 1,
    part: "pump",
    description: "Replace",
    cents: 900_00,
    work: :repair,
    fault_id: 7,
  }

  expect judge(line, [line], [named], reported)
    == Judged { line, judged_by: named, first_reported: reported }
  arrived = Reading { ..reported, miles: 36_099 }
  expect judge(line, [line], [named], arrived)
    == Judged { line, judged_by: none, first_reported: arrived }
}

test "a report from during the visit doesn't judge its repair, but is repaired by it" {
  with_server(() => {
    ann = set_up_with(basic)
    offer_guarantee()
    order = begin(ann, :a)
    id = report(ann, "2024-03-02", 35_810, part: "pump").int_at("id")
    refused = enter_line(ann, order, "pump", 900_00, id)
    expect refused.text_at("code") == "reported_after_arrival"
    expect refused.text_at("error").contains("Leave fault_id out")
    _ = add(ann, order, "pump")
    expect ann.get("{order}/estimate").json_at("lines.0.first_reported")
      == `{"day":"2024-03-01","miles":35800}`
    expect close_order(ann, order, "2024-03-03").status() == 200
    expect on_record(ann) == ["pump, 2024-03-02, 35810, repaired"]
    expect ann.delete("{car}/faults/{id}").status() == 409

    later = begin(ann, :c)
    expect enter_line(ann, later, "pump", 900_00, id).text_at("code") == "already_repaired"
    _ = add(ann, later, "pump")
    expect shares(ann, later) == ["Ada 90000"]
  })
}

test "an extended plan doesn't pay for work that was put off before it, unless that's dismissed" {
  with_server(() => {
    ann = set_up()
    offer_guarantee()
    first = begin(ann, :a)
    _ = add(ann, first, "pump", work: "deferred")
    close(ann, first)
    _ = cover(add_plan(plus), "2024-03-10", 36_000)

    order = begin(ann, :b)
    _ = add(ann, order, "pump")
    estimate = ann.get("{order}/estimate")
    expect estimate.text_at("lines.0.passed_over.0.reason") == "reported_before_plan"
    expect shares(ann, order) == ["Ada 90000"]

    id = estimate.int_at("lines.0.fault_id")
    expect dismiss(ann, id).status() == 204
    expect ann.get("{car}/faults").int_at("items.0.dismissed_by") == 2
    expect ann.get("{order}/estimate").json_at("lines.0.fault_id") == "null"
    expect shares(ann, order) == ["Plus 80000", "Ada 10000"]
    for refused in [enter_line(ann, order, "pump", 900_00, id), dismiss(ann, id)] {
      expect refused.text_at("code") == "already_dismissed"
    }
  })
}

// ## A report that the order names for a part

// The id of the report that `arrive_with_leak` enters.
const leak = 1

// Reports a leak within Basic's limit, and returns visit B, which is past it.
fn arrive_with_leak(ann: TestClient, part: Str? = none) -> Text {
  expect report(ann, "2024-03-01", 35_800, part: part).int_at("id") == leak
  begin(ann, :b)
}

// Adds a $150 diagnosis of the pump that names the leak, and a $900 repair of it that doesn't.
fn find_and_fix(ann: TestClient, order: Str) {
  _ = enter_line(ann, order, "pump", 150_00, leak, "diagnosis")
  _ = add(ann, order, "pump")
}

// Lists the `fault_id` of each line of an order or an estimate.
fn fault_ids(ann: TestClient, path: Str) -> List<Int?> {
  reply = ann.get(path)
  List.filled_by(reply.int_at("lines.size"), at => reply.json_at("lines.{at}.fault_id").to_int())
}

test "a repair is judged by the report that its diagnosis names, and repairs it" {
  with_server(() => {
    ann = set_up_with(basic)
    order = arrive_with_leak(ann)
    find_and_fix(ann, order)
    _ = add(ann, order, "radio")
    expect shares(ann, order) == ["Basic 105000", "Ada 30000"]
    expect fault_ids(ann, "{order}/estimate") == [leak, leak, none]
    expect fault_ids(ann, order) == [leak, none, none]

    close(ann, order)
    expect on_record(ann) == ["no part, 2024-03-01, 35800, repaired"]
    if each(false, true) {
      reopen(order)
      expect on_record(ann) == ["no part, 2024-03-01, 35800, open"]
    } else {
      later = begin(ann, :c)
      expect enter_line(ann, later, "pump", 900_00, leak).text_at("code") == "already_repaired"
      _ = add(ann, later, "pump")
      expect shares(ann, later) == ["Ada 90000"]
    }
  })
}

test "a report that a later line names serves an earlier one, until that line is removed" {
  with_server(() => {
    ann = set_up_with(basic)
    order = arrive_with_leak(ann)
    _ = enter_line(ann, order, "pump", 400_00)
    second = enter_line(ann, order, "pump", 500_00, leak).int_at("id")
    expect shares(ann, order) == ["Basic 90000", "Ada 0"]

    expect ann.delete("{order}/lines/{second}").status() == 204
    expect shares(ann, order) == ["Ada 40000"]
    expect ann.get(order).int_at("other_faults.0.id") == leak
  })
}

test "a named report counts for the line's part, even if it has another" {
  with_server(() => {
    ann = set_up_with(basic)
    order = arrive_with_leak(ann, "radio")
    find_and_fix(ann, order)
    expect shares(ann, order) == ["Basic 105000", "Ada 0"]
    close(ann, order)
    expect on_record(ann) == ["radio, 2024-03-01, 35800, repaired"]
  })
}

test "a deferred line is judged by the report that a diagnosis names, and gives it its part" {
  with_server(() => {
    ann = set_up_with(basic)
    order = arrive_with_leak(ann)
    _ = add(ann, order, "pump", work: "deferred")
    _ = enter_line(ann, order, "pump", 150_00, leak, "diagnosis")
    estimate = ann.get("{order}/estimate")
    expect estimate.json_at("deferred.0.fault_id") == "{leak}"
    expect estimate.int_at("total_cents") == 150_00
    expect shares(ann, order) == ["Basic 15000", "Ada 0"]

    close(ann, order)
    expect on_record(ann) == ["pump, 2024-03-01, 35800, open"]
    later = begin(ann, :c)
    _ = add(ann, later, "pump")
    expect shares(ann, later) == ["Basic 90000", "Ada 0"]
  })
}

test "a dismissed report counts only for the lines that name it" {
  with_server(() => {
    ann = set_up_with(basic)
    order = arrive_with_leak(ann)
    find_and_fix(ann, order)
    expect dismiss(ann, leak).status() == 204
    expect shares(ann, order) == ["Basic 15000", "Ada 90000"]
    expect fault_ids(ann, "{order}/estimate") == [leak, none]
    close(ann, order)
    expect on_record(ann) == ["no part, 2024-03-01, 35800, dismissed"]
  })
}

test "an extended plan doesn't pay for a repair whose diagnosis names a report from before it" {
  with_server(() => {
    ann = set_up()
    _ = cover(add_plan(plus), "2024-03-10", 36_000)
    order = arrive_with_leak(ann)
    find_and_fix(ann, order)
    expect shares(ann, order) == ["Ada 105000"]
    estimate = ann.get("{order}/estimate")
    for at in 0..2 {
      expect estimate.text_at("lines.{at}.passed_over.0.reason") == "reported_before_plan"
    }
  })
}
