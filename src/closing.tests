import keys
import tasks
import server/scenarios { TestClient }
import ./helpers {
  SamplePlan, add_plan, admin, arrive, car, close_order, cover, enter_line, new_order,
  offer_guarantee, plus, pump_order, report, sell, set_up, set_up_with, with_server,
}

with scenarios
with keys.Keys, KeyChecks = helpers.server_keys()

test "a closed order's bill outlasts later changes, and a restart" {
  with_server(() => {
    ann = set_up()
    plan_id = add_plan(SamplePlan { deductible_cents: 50_00 })
    coverage_id = cover(plan_id, "2024-01-15")
    order = new_order(ann, "2025-03-01", 10_000)
    line_id = enter_line(ann, order, "pump", 500_00).int_at("id")
    estimate = ann.get("{order}/estimate").body
    expect close_order(ann, order, "2025-03-02").body
      == `{"total_cents":50000,"customer_cents":5000}`

    expect admin().patch("/plans/{plan_id}", `{"deductible_cents":0}`).status() == 204
    expect admin().delete("{car}/coverages/{coverage_id}").status() == 204
    expect sell(ann, "2025-01-01", "Bo").status() == 201
    for refused in [
      enter_line(ann, order, "radio", 1),
      ann.delete("{order}/lines/{line_id}"),
      ann.delete(order),
      close_order(ann, order, "2025-03-03"),
    ] {
      expect refused.text_at("code") == "order_closed"
    }

    scenarios.kill()
    scenarios.start([])
    expect ann.get("{order}/estimate").body
      == estimate.replace(`"closed_on":null`, `"closed_on":"2025-03-02"`)
  })
}

test "a visit can't be split into two orders" {
  with_server(() => {
    ann = set_up()
    order = new_order(ann, "2025-03-01", 10_000)
    expect arrive(ann, "2025-03-02", 10_000).text_at("code") == "order_open"
    expect close_order(ann, order, "2025-02-28").text_at("code") == "closed_before_arrival"
    expect close_order(ann, order, "2028-01-01").text_at("code") == "future_day"
    expect close_order(ann, order, "2025-03-03").status() == 200
    for day in ["2025-02-01", "2025-03-01", "2025-03-02"] {
      expect arrive(ann, day, 10_000).text_at("code") == "overlaps_visit"
    }

    expect close_order(ann, new_order(ann, "2025-03-03", 10_000), "2025-03-03").status() == 200
    expect arrive(ann, "2025-03-03", 10_000).text_at("code") == "overlaps_visit"
  })
}

test "a fault's report serves one repair" {
  with_server(() => {
    ann = set_up()
    fault_id = report(ann, "2025-01-01", 9_000).int_at("id")
    first = new_order(ann, "2025-03-01", 10_000)
    _ = enter_line(ann, first, "pump", 500_00, fault_id)
    _ = close_order(ann, first, "2025-03-01")
    expect ann.get("{car}/faults").json_at("items.0.is_repaired") == "true"

    second = new_order(ann, "2027-02-01", 50_000)
    expect ann.get(second).int_at("other_faults.size") == 0
    expect enter_line(ann, second, "pump", 500_00, fault_id).text_at("code") == "already_repaired"
  })
}

test "a line that races the closing is either on the bill or refused" {
  with_server(() => {
    ann = set_up()
    order = new_order(ann, "2025-03-01", 10_000)
    statuses = simulate(only: [], () => tasks.map_index(3, i => {
      if i == 1 {
        close_order(ann, order, "2025-03-01").status()
      } else {
        enter_line(ann, order, "pump", 1_00).status()
      }
    }))

    expect statuses[1] == 200 and statuses.count(status => status is 201 | 409) == 2
    added = statuses.count(status => status == 201)
    expect ann.get(order).int_at("lines.size") == added
    expect ann.get("{order}/estimate").int_at("total_cents") == added * 1_00
  })
}

test "a reopened order takes a forgotten line without a second deductible" {
  with_server(() => {
    ann = set_up_with(plus)
    offer_guarantee()
    fault_id = report(ann, "2025-01-01", 9_000).int_at("id")
    order = new_order(ann, "2025-03-01", 10_000)
    _ = enter_line(ann, order, "pump", 500_00, fault_id)
    expect admin().post("{order}/reopen", "").text_at("code") == "order_open"
    _ = close_order(ann, order, "2025-03-01")

    expect ann.post("{order}/reopen", "").status() == 403
    helpers.reopen(order)
    expect ann.get("{car}/coverages").int_at("items.size") == 1  // Its guarantee is withdrawn.
    expect enter_line(ann, order, "radio", 300_00, fault_id).status() == 201
    expect close_order(ann, order, "2025-03-01").body
      == `{"total_cents":80000,"customer_cents":10000}`
    expect ann.get("{car}/coverages").json_at("items.1.parts") == `["pump","radio"]`

    _ = new_order(ann, "2025-04-01", 11_000)
    expect admin().post("{order}/reopen", "").text_at("code") == "not_latest"
  })
}

fn count_guarantees(ann: TestClient) -> Int { ann.get("{car}/coverages").int_at("items.size") - 1 }

test "whatever fails, an order has a guarantee exactly when it has a bill" {
  with_server(() => {
    ann = set_up_with(plus)
    offer_guarantee()
    order = pump_order(ann, "2025-03-01", 10_000)
    is_reopening = each(false, true)
    if is_reopening { _ = close_order(ann, order, "2025-03-01") }
    reply = simulate(() => if is_reopening {
      admin().post("{order}/reopen", "")
    } else {
      close_order(ann, order, "2025-03-01")
    })

    estimate = ann.get("{order}/estimate")
    is_closed = estimate.json_at("closed_on") != "null"
    if reply.end is :status(200 | 204) { expect is_closed != is_reopening }
    expect count_guarantees(ann) == if is_closed { 1 } else { 0 }
    expect estimate.int_at("customer.cents") == 100_00  // Its own guarantee never pays for it.
  })
}

test "a reopening that races the next visit leaves one open order" {
  with_server(() => {
    ann = set_up_with(plus)
    offer_guarantee()
    order = pump_order(ann, "2025-03-01", 10_000)
    _ = close_order(ann, order, "2025-03-01")
    replies = simulate(only: [], () => tasks.map_index(2, i => {
      if i == 0 { admin().post("{order}/reopen", "") } else { arrive(ann, "2025-04-01", 11_000) }
    }))

    is_reopened = replies[0].status() == 204
    expect replies.map(reply => reply.status()) == if is_reopened { [204, 409] } else { [409, 201] }
    expect ann.get("{car}/repair-orders").int_at("items.size") == if is_reopened { 1 } else { 2 }
    expect count_guarantees(ann) == if is_reopened { 0 } else { 1 }
  })
}
