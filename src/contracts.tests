import keys
import tasks
import server/scenarios
import ./helpers {
  SamplePlan, add_adviser, add_car, add_plan, admin, basic, car, close_order, cover, enter_line,
  new_order, with_server,
}

with scenarios
with keys.Keys, KeyChecks = helpers.server_keys()

test "a coverage's limits are counted from its own start" {
  with_server(() => {
    helpers.add_parts()
    add_car(admin())
    _ = cover(add_plan(basic), "2024-01-15")
    _ = cover(add_plan(SamplePlan { months: 12, miles: 12_000 }), "2024-02-29", 30_500)
    _ = cover(add_plan(SamplePlan { months: none }), "2024-01-15")
    _ = cover(add_plan(SamplePlan { months: 1200, miles: none }), "2999-12-31")

    listed = admin().get("{car}/coverages")
    limits = [0, 1, 2, 3].map(at => {
      "{listed.json_at("items.{at}.last_day")} {listed.json_at("items.{at}.last_mile")}"
    })

    expect limits == [`"2027-01-15" 36000`, `"2025-02-28" 42500`, "null 36000", `"3099-12-31" null`]
  })
}

test "a coverage shows the day that it was bought, which is its start unless one is given" {
  with_server(() => {
    _ = helpers.set_up()
    plan_id = add_plan(basic)
    _ = cover(plan_id, "2025-01-15", bought_on: "2022-01-15")
    _ = cover(plan_id, "2022-01-15", bought_on: "2027-03-01")  // That's today.
    _ = cover(plan_id, "2025-01-15")
    _ = cover(plan_id, "2999-01-01")

    listed = admin().get("{car}/coverages")
    expect [0, 1, 2, 3].map(at => listed.text_at("items.{at}.bought_on"))
      == ["2022-01-15", "2027-03-01", "2025-01-15", "2999-01-01"]
  })
}

test "a day of purchase that hasn't come, or doesn't exist, is refused" {
  with_server(() => {
    _ = helpers.set_up()
    plan_id = add_plan(basic)
    for day in ["2027-03-02", "2999-01-01", "2024-02-30"] {
      refused = helpers.enter_coverage(plan_id, "2022-01-15", 0, day)
      expect refused.status() == 400 and refused.text_at("field") == "bought_on"
    }

    expect admin().get("{car}/coverages").int_at("items.size") == 0
  })
}

test "only administrators give and remove coverage" {
  with_server(() => {
    helpers.add_parts()
    ann = add_adviser("ann")
    add_car(ann)
    id = cover(add_plan(basic), "2024-01-15")
    body = `{"plan_id":1,"starts_on":"2024-01-15","start_miles":0}`
    expect ann.post("{car}/coverages", body).status() == 403
    expect ann.delete("{car}/coverages/{id}").status() == 403
    expect admin().delete("/vehicles/OTHER/coverages/{id}").status() == 404
    expect admin().delete("{car}/coverages/{id}").status() == 204
    expect ann.get("{car}/coverages").int_at("items.size") == 0
  })
}

test "a guarantee of an old repair names its parts, and no other coverage does" {
  with_server(() => {
    helpers.add_parts()
    add_car(admin())
    (warranty, guarantee) = (add_plan(basic), add_plan(helpers.shop))
    for (plan_id, parts, status) in [
      (warranty, `["pump"]`, 400),
      (guarantee, "[]", 400),
      (guarantee, `["pmup"]`, 400),
      (99, "[]", 400),
      (guarantee, `["pump"]`, 201),
    ] {
      body =
        "\{\"plan_id\":{plan_id},\"starts_on\":\"2024-01-15\",\"start_miles\":0,\"parts\":{parts}}"
      expect admin().post("{car}/coverages", body).status() == status
    }

    expect admin().get("{car}/coverages").json_at("items.0.parts") == `["pump"]`
  })
}

test "closing an order guarantees its parts, and two guarantees share one deductible" {
  with_server(() => {
    ann = helpers.set_up()
    _ = add_plan(SamplePlan { name: "Never given to this car" })
    _ = add_plan(SamplePlan { ..helpers.shop, name: "Shop 25", deductible_cents: 25_00 })

    first = new_order(ann, "2025-03-01", 10_000)
    for part in ["pump", "pump", "tire"] { _ = enter_line(ann, first, part, 100_00) }
    expect close_order(ann, first, "2025-03-03").int_at("customer_cents") == 300_00
    listed = ann.get("{car}/coverages")
    expect listed.int_at("items.size") == 1 and listed.int_at("items.0.order_id") == 1
    expect listed.json_at("items.0.parts") == `["pump"]`
    expect listed.text_at("items.0.bought_on") == "2025-03-01"
    expect listed.text_at("items.0.last_day") == "2026-03-03"
    expect listed.int_at("items.0.last_mile") == 22_000

    second = new_order(ann, "2025-06-01", 15_000)
    _ = enter_line(ann, second, "radio", 100_00)
    expect close_order(ann, second, "2025-06-01").int_at("customer_cents") == 100_00

    third = new_order(ann, "2026-03-03", 22_000)
    for part in ["pump", "radio"] { _ = enter_line(ann, third, part, 100_00) }
    estimate = ann.get("{third}/estimate")
    expect [0, 1].map(at => estimate.int_at("lines.{at}.payer.coverage_id")) == [1, 2]
    expect estimate.int_at("customer.cents") == 25_00 and estimate.int_at("plans.size") == 1
  })
}

test "an order that's closed twice at once is guaranteed once" {
  with_server(() => {
    ann = helpers.set_up()
    _ = add_plan(SamplePlan { kind: :repair_guarantee })
    order = new_order(ann, "2025-03-01", 10_000)
    _ = enter_line(ann, order, "pump", 100_00)
    expect tasks.map_index(2, _ => close_order(ann, order, "2025-03-01").status()).sorted()
      == [200, 409]
    expect ann.get("{car}/coverages").int_at("items.size") == 1
  })
}
