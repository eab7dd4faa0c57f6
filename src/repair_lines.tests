import keys
import server/scenarios
import ./helpers { add_car, car, change_work, enter_line, new_order, report, set_up, with_server }

with scenarios
with keys.Keys, KeyChecks = helpers.server_keys()

test "a line's fault was first reported on arrival, unless it names a report that has no part" {
  with_server(() => {
    ann = set_up()
    fault_id = report(ann, "2026-01-01", 20_000).int_at("id")
    order = new_order(ann, "2027-02-01", 40_000)
    expect enter_line(ann, order, "tire", 90_00).status() == 201
    expect ann.get(order).int_at("other_faults.0.id") == fault_id
    expect enter_line(ann, order, "pump", 500_00, fault_id).status() == 201

    shown = ann.get(order)
    expect shown.json_at("lines.0.first_reported") == `{"day":"2027-02-01","miles":40000}`
    expect shown.json_at("lines.1.first_reported") == `{"day":"2026-01-01","miles":20000}`
    expect shown.int_at("other_faults.size") == 0
    expect ann.delete("{car}/faults/{fault_id}").status() == 409
  })
}

test "a line needs a known part, a price, and a fault that this car arrived with" {
  with_server(() => {
    ann = set_up()
    add_car(ann, "/vehicles/OTHER")
    order = new_order(ann, "2027-02-01", 40_000)
    expect enter_line(ann, order, "pmup", 1).text_at("code") == "unknown_part"
    expect enter_line(ann, order, "pump", -1).status() == 400
    expect enter_line(ann, "/repair-orders/99", "pump", 1).status() == 404

    another_cars = report(ann, "2025-01-01", 10, "/vehicles/OTHER").int_at("id")
    expect enter_line(ann, order, "pump", 1, another_cars).text_at("field") == "fault_id"
    for (day, miles) in [("2027-02-02", 40_000), ("2027-02-01", 40_001)] {
      later = report(ann, day, miles).int_at("id")
      expect enter_line(ann, order, "pump", 1, later).text_at("code") == "reported_after_arrival"
      expect ann.delete("{car}/faults/{later}").status() == 204
    }
  })
}

test "a line is a repair unless it says otherwise, and keeps its id and place when that's changed" {
  with_server(() => {
    ann = set_up()
    closed = new_order(ann, "2027-01-01", 39_000)
    billed = enter_line(ann, closed, "tire", 90_00).int_at("id")
    _ = helpers.close_order(ann, closed, "2027-01-01")
    order = new_order(ann, "2027-02-01", 40_000)
    id = enter_line(ann, order, "tire", 90_00).int_at("id")
    _ = enter_line(ann, order, "pump", 150_00, work: "diagnosis")
    expect ann.get(order).text_at("lines.0.work") == "repair"

    for refused in [
      enter_line(ann, order, "pump", 1, work: "later"),
      change_work(ann, order, id, "later"),
    ] {
      expect refused.status() == 400 and refused.text_at("field") == "work"
    }

    expect change_work(ann, order, billed, "deferred").status() == 404
    expect change_work(ann, closed, billed, "deferred").text_at("code") == "order_closed"
    expect change_work(ann, order, id, "deferred").status() == 204
    shown = ann.get(order)
    expect shown.int_at("lines.0.id") == id
    expect [0, 1].map(at => shown.text_at("lines.{at}.work")) == ["deferred", "diagnosis"]
  })
}

test "a retry doesn't add a line twice, even if a reply is lost" {
  with_server(() => {
    ann = set_up()
    order = new_order(ann, "2027-02-01", 40_000)
    retrying = ann.with_header("idempotency-key", "k")
    _ = simulate(only: [:lost_reply], () => enter_line(retrying, order, "pump", 500_00))
    expect enter_line(retrying, order, "pump", 500_00).status() == 201
    expect ann.get(order).int_at("lines.size") == 1
  })
}

test "following the advice on a fault from this visit leaves no report for a later visit to name" {
  with_server(() => {
    ann = set_up()
    order = new_order(ann, "2021-01-01", 100)
    fault_id = report(ann, "2021-01-02", 105).int_at("id")
    advice = enter_line(ann, order, "pump", 500_00, fault_id).text_at("error")
    expect advice.contains("remove its report and leave fault_id out")
    expect ann.delete("{car}/faults/{fault_id}").status() == 204
    expect enter_line(ann, order, "pump", 500_00).status() == 201
    expect helpers.close_order(ann, order, "2021-01-03").status() == 200
    expect ann.get(new_order(ann, "2026-12-01", 150_000)).int_at("other_faults.size") == 0
  })
}
