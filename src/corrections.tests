import keys
import tasks
import server/scenarios { Reply, TestClient, anonymous }
import ./helpers {
  basic, car, close_order, correct, dismiss, enter_line, offer_guarantee, on_record, pump_order,
  reading, reopen, report, set_up_with, shares, with_server,
}

with scenarios
with keys.Keys, KeyChecks = helpers.server_keys()

// The day that each order arrives and closes.
const day: Str = "2024-03-01"

// Returns all that the service shows of the order and its car.
fn records(ann: TestClient, order: Str) -> List<Text> {
  lists = ["readings", "faults", "coverages", "repair-orders"].map(list => "{car}/{list}")
  (lists + ["{order}", "{order}/estimate"]).map(path => ann.get(path).body)
}

test "a correction changes the miles of the order and its reading, and keeps their ids" {
  with_server(() => {
    ann = set_up_with(basic)
    order = pump_order(ann, day, 358_000)
    expect shares(ann, order) == ["Ada 90000"]
    (shown, readings) = (ann.get(order).body, ann.get("{car}/readings").body)

    expect correct(ann, order, 35_800).status() == 204
    expect ann.get(order).json_at("arrived") == `{"day":"2024-03-01","miles":35800}`
    expect ann.get(order).body == shown.replace("358000", "35800")
    expect shares(ann, order) == ["Basic 90000", "Ada 0"]
    expect ann.get("{car}/readings").int_at("items.size") == 1
    expect ann.get("{car}/readings").body == readings.replace("358000", "35800")
  })
}

test "the estimate follows each correction, and the same miles again change nothing" {
  with_server(() => {
    ann = set_up_with(basic)
    order = pump_order(ann, day, 3_600)
    expect correct(ann, order, 36_000).status() == 204
    expect shares(ann, order) == ["Basic 90000", "Ada 0"]

    expect correct(ann, order, 36_001).status() == 204
    expect shares(ann, order) == ["Ada 90000"]
    estimate = ann.get("{order}/estimate")
    expect estimate.text_at("lines.0.passed_over.0.reason") == "past_mileage_limit"
    expect estimate.text_at("lines.0.passed_over.0.explanation").contains("36,001")

    before = records(ann, order)
    expect correct(ann, order, 36_001).status() == 204
    expect records(ann, order) == before
  })
}

test "a report keeps its own miles, and its line is still judged by them" {
  with_server(() => {
    ann = set_up_with(basic)
    _ = report(ann, "2024-02-20", 35_500, part: "pump")
    order = pump_order(ann, day, 35_900)
    _ = enter_line(ann, order, "radio", 300_00)
    expect shares(ann, order) == ["Basic 120000", "Ada 0"]

    expect correct(ann, order, 36_500).status() == 204
    expect shares(ann, order) == ["Basic 90000", "Ada 30000"]
    expect on_record(ann) == ["pump, 2024-02-20, 35500, open"]
  })
}

test "closing gives its guarantees and enters its reports by the corrected miles" {
  with_server(() => {
    ann = set_up_with(basic)
    offer_guarantee()
    order = pump_order(ann, day, 358_000)
    _ = enter_line(ann, order, "radio", 300_00, work: "deferred")
    expect correct(ann, order, 35_800).status() == 204
    expect close_order(ann, order, day).status() == 200

    coverages = ann.get("{car}/coverages")
    expect coverages.json_at("items.1.parts") == `["pump"]`
    expect coverages.int_at("items.1.last_mile") == 47_800
    expect on_record(ann) == ["radio, 2024-03-01, 35800, open"]
  })
}

test "a closed order can be corrected only once it's reopened" {
  with_server(() => {
    ann = set_up_with(basic)
    order = pump_order(ann, day, 36_800)
    expect close_order(ann, order, day).int_at("customer_cents") == 900_00
    before = records(ann, order)
    for miles in [35_800, 36_800] {
      refused = correct(ann, order, miles)
      expect refused.status() == 409 and refused.text_at("code") == "order_closed"
    }

    expect records(ann, order) == before

    reopen(order)
    expect correct(ann, order, 35_800).status() == 204
    expect close_order(ann, order, day).int_at("customer_cents") == 0
  })
}

test "a correction needs a token, a known order, and miles in range with nothing else" {
  with_server(() => {
    ann = set_up_with(basic)
    order = pump_order(ann, day, 35_800)
    before = records(ann, order)
    for body in [
      `{}`,
      `{"miles":null}`,
      `{"miles":-1}`,
      `{"miles":1.5}`,
      `{"miles":10000000}`,
      `{"miles":35900,"day":"2024-03-01"}`,
    ] {
      expect ann.patch(order, body).status() == 400
    }

    expect correct(anonymous(), order, 35_900).status() == 401
    expect correct(ann, "/repair-orders/99", 35_900).status() == 404
    expect records(ann, order) == before

    for miles in [0, 9_999_999] {
      expect correct(ann, order, miles).status() == 204
      expect ann.get(order).int_at("arrived.miles") == miles
    }
  })
}

test "a correction has to fit between the car's earlier and later readings" {
  with_server(() => {
    ann = set_up_with(basic)
    _ = report(ann, "2024-02-20", 35_500)
    order = pump_order(ann, day, 35_800)
    expect ann.post("{car}/readings", reading(day, 35_800).finish()).status() == 201
    expect ann.post("{car}/readings", reading("2024-03-02", 36_200).finish()).status() == 201
    before = records(ann, order)
    (too_low, too_high) = (correct(ann, order, 35_499), correct(ann, order, 36_201))
    for refused in [too_low, too_high] {
      expect refused.status() == 409 and refused.text_at("error").contains("day's reading")
    }

    expect too_low.body == too_high.body  // The route refuses one, and the database the other.
    expect records(ann, order) == before
    for miles in [35_500, 36_200] { expect correct(ann, order, miles).status() == 204 }
  })
}

fn expect_stranding(refused: Reply, fault_id: Int, miles: Str) {
  expect refused.status() == 409 and refused.text_at("code") == "reported_after_arrival"
  expect refused.text_at("error").contains("report {fault_id}, at {miles} miles")
}

test "a report that was mistyped with its order has to be removed before the correction" {
  with_server(() => {
    ann = set_up_with(basic)
    id = report(ann, day, 358_000, part: "pump").int_at("id")
    order = pump_order(ann, day, 358_000)
    before = records(ann, order)
    expect_stranding(correct(ann, order, 35_800), id, "358,000")
    expect records(ann, order) == before

    expect ann.delete("{car}/faults/{id}").status() == 204
    expect correct(ann, order, 35_800).status() == 204
    expect shares(ann, order) == ["Basic 90000", "Ada 0"]
    expect close_order(ann, order, day).status() == 200
    expect helpers.arrive(ann, "2024-06-01", 38_000).status() == 201
  })
}

test "a correction can't go below a report that a line names, even a dismissed one" {
  with_server(() => {
    ann = set_up_with(basic)
    id = report(ann, day, 35_900, part: "pump").int_at("id")
    order = pump_order(ann, day, 358_000)
    line_id = enter_line(ann, order, "radio", 50_00, id, "diagnosis").int_at("id")
    expect_stranding(correct(ann, order, 35_800), id, "35,900")
    expect correct(ann, order, 35_900).status() == 204

    expect dismiss(ann, id).status() == 204
    expect_stranding(correct(ann, order, 35_800), id, "35,900")
    expect ann.delete("{order}/lines/{line_id}").status() == 204
    expect correct(ann, order, 35_800).status() == 204
  })
}

test "a report from after the arrival doesn't stop a correction" {
  with_server(() => {
    ann = set_up_with(basic)
    order = pump_order(ann, day, 35_800)
    _ = report(ann, day, 35_810, part: "pump")
    _ = report(ann, "2024-03-02", 35_810, part: "pump")
    expect correct(ann, order, 35_700).status() == 204
  })
}

test "a correction's refusal gives the lowest id in its way, whatever that report's part" {
  with_server(() => {
    ann = set_up_with(basic)
    order = pump_order(ann, day, 36_000)
    _ = report(ann, day, 36_001, part: "pump")
    _ = dismiss(ann, report(ann, day, 35_900, part: "pump").int_at("id"))
    _ = report(ann, day, 35_800, part: "pump")
    lowest = report(ann, day, 35_900, part: each(none, some("tire"))).int_at("id")
    for miles in [35_801, 36_000] { _ = report(ann, day, miles, part: "pump") }
    expect_stranding(correct(ann, order, 35_800), lowest, "35,900")
  })
}

test "a correction's refusal writes a report's miles as an estimate does" {
  with_server(() => {
    ann = set_up_with(basic)
    order = pump_order(ann, day, 9_999_999)
    for miles in [1, 999, 1000, 40_050, 1_002_003, 9_999_999] {
      id = report(ann, day, miles).int_at("id")
      expect_stranding(correct(ann, order, miles - 1), id, miles.with_commas())
    }
  })
}

test "a correction's other refusals come before the one for a report" {
  with_server(() => {
    ann = set_up_with(basic)
    expect ann.post("{car}/readings", reading("2024-02-20", 35_500).finish()).status() == 201
    id = report(ann, day, 35_800).int_at("id")
    order = pump_order(ann, day, 35_800)
    expect correct(ann, order, -1).status() == 400
    refused = correct(ann, order, 35_499)
    expect refused.status() == 409 and refused.text_at("error").contains("day's reading")
    expect_stranding(correct(ann, order, 35_500), id, "35,800")

    expect close_order(ann, order, day).status() == 200
    expect correct(ann, order, 35_500).text_at("code") == "order_closed"
  })
}

test "a report from the day of arrival counts once the miles are corrected up to it" {
  with_server(() => {
    ann = set_up_with(basic)
    order = pump_order(ann, day, 3_610)
    _ = report(ann, day, 35_990, part: "pump")
    expect correct(ann, order, 36_100).status() == 204
    expect ann.get(order).int_at("lines.0.first_reported.miles") == 35_990
    expect shares(ann, order) == ["Basic 90000", "Ada 0"]
  })
}

test "a correction that races the closing is either in all that it leaves, or refused" {
  with_server(() => {
    ann = set_up_with(basic)
    offer_guarantee()
    order = pump_order(ann, day, 36_800)
    _ = enter_line(ann, order, "radio", 300_00, work: "deferred")
    lag = each(0s, 1s)  // Closing takes more statements, so it only wins with a head start.
    statuses = simulate(only: [], () => tasks.map_index(2, i => {
      if i == 0 { return close_order(ann, order, day).status() }
      scenarios.wait(lag)
      correct(ann, order, 35_800).status()
    }))

    is_corrected = statuses[1] == 204
    expect statuses == if is_corrected { [200, 204] } else { [200, 409] }
    miles = if is_corrected { 35_800 } else { 36_800 }
    expect ann.get(order).int_at("arrived.miles") == miles
    expect ann.get("{order}/estimate").int_at("customer.cents")
      == if is_corrected { 0 } else { 900_00 }
    expect ann.get("{car}/coverages").int_at("items.1.last_mile") == miles + 12_000
    expect on_record(ann) == ["radio, 2024-03-01, {miles}, open"]
  })
}

test "of a correction and a reading at once that contradict each other, one is refused" {
  with_server(() => {
    (ann, bo) = (set_up_with(basic), helpers.add_adviser("bo"))
    order = pump_order(ann, day, 35_800)
    statuses = simulate(only: [], () => tasks.map_index(2, i => {
      if i == 0 { return correct(ann, order, 36_500).status() }
      bo.post("{car}/readings", reading("2024-03-02", 36_000).finish()).status()
    }))

    is_corrected = statuses[0] == 204
    expect statuses == if is_corrected { [204, 409] } else { [409, 201] }
    expect ann.get(order).int_at("arrived.miles") == if is_corrected { 36_500 } else { 35_800 }
    expect ann.get("{car}/readings").int_at("items.size") == if is_corrected { 1 } else { 2 }
  })
}

test "of a correction and a line that names a report as it's dismissed, at most one is accepted" {
  with_server(() => {
    ann = set_up_with(basic)
    id = report(ann, day, 35_900).int_at("id")
    order = pump_order(ann, day, 36_000)
    lag = each(0s, 1s)  // The correction only wins if the line is late.
    statuses = simulate(only: [], () => tasks.map_index(2, i => {
      if i == 0 {
        expect dismiss(ann, id).status() == 204
        return correct(ann, order, 35_800).status()
      }

      scenarios.wait(lag)
      enter_line(ann, order, "radio", 50_00, id).status()
    }))

    is_corrected = statuses[0] == 204
    expect statuses == if is_corrected { [204, 409] } else { [409, 201] }
    shown = ann.get(order)
    expect shown.int_at("arrived.miles") == if is_corrected { 35_800 } else { 36_000 }
    expect shown.int_at("lines.size") == if is_corrected { 1 } else { 2 }
  })
}

test "whatever fails, a correction changes the miles everywhere or changes nothing" {
  with_server(() => {
    ann = set_up_with(basic)
    _ = report(ann, "2024-02-20", 35_500, part: "pump")
    order = pump_order(ann, day, 35_900)
    before = records(ann, order)
    corrected = before.map(body => body.replace("35900", "35800"))
    reply = simulate(() => correct(ann, order, 35_800))

    after = records(ann, order)
    expect after == corrected or (after == before and reply.end is not :status(204))
  })
}
