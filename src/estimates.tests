import keys
import server/scenarios { Reply, TestClient }
import ./helpers {
  SamplePlan, add_plan, admin, basic, close_order, cover, enter_line, new_order, plus, pump_order,
  report, sell, set_up, set_up_with, shares, shop, with_server,
}

with scenarios
with keys.Keys, KeyChecks = helpers.server_keys()

fn reasons(reply: Reply, line: Int) -> List<Text> {
  path = "lines.{line}.passed_over"
  List.filled_by(reply.int_at("{path}.size"), at => {
    "{reply.text_at("{path}.{at}.plan")} {reply.text_at("{path}.{at}.reason")}"
  })
}

test "an order is divided among two plans and the customer, honoring an early report" {
  with_server(() => {
    ann = set_up()
    basic_id = cover(add_plan(basic), "2024-01-15")
    _ = cover(add_plan(plus), "2024-01-15")
    fault_id = report(ann, "2026-11-01", 36_000).int_at("id")

    order = new_order(ann, "2027-01-10", 38_000)
    _ = enter_line(ann, order, "pump", 640_10, fault_id)
    for (part, cents) in [("radio", 60_00), ("radio", 300_33), ("tire", 90_00)] {
      _ = enter_line(ann, order, part, cents)
    }

    reply = ann.get("{order}/estimate")
    expect reply.int_at("total_cents") == 1090_43
    expect reply.json_at("customer") == `{"name":"Ada","cents":19000}`
    expect [0, 1].map(at => reply.int_at("plans.{at}.cents")) == [640_10, 260_33]
    expect reply.int_at("plans.1.deductible_charged_cents") == 100_00
    expect [0, 1, 2, 3].map(at => reply.int_at("lines.{at}.customer_cents"))
      == [0, 60_00, 40_00, 90_00]

    expect reply.int_at("lines.0.payer.coverage_id") == basic_id
    expect reasons(reply, 0) == ["Plus outranked"]
    expect reply.text_at("lines.1.payer.plan") == "Plus"
    expect reasons(reply, 1) == ["Basic past_mileage_limit"]
    expect reply.json_at("lines.3.payer") == "null"
    expect reasons(reply, 3) == ["Basic part_not_covered", "Plus part_not_covered"]
  })
}

test "a sale ends the plans that aren't transferable, apart from faults reported before it" {
  with_server(() => {
    ann = set_up()
    _ = cover(add_plan(SamplePlan { name: "Ada's", is_transferable: false }), "2024-01-15")
    _ = cover(
      add_plan(SamplePlan { name: "Bo's", kind: :factory_powertrain, is_transferable: false }),
      "2025-03-01",
    )
    _ = cover(add_plan(SamplePlan { name: "Car's", kind: :extended }), "2024-01-15")
    fault_id = report(ann, "2025-02-28", 10_000).int_at("id")
    _ = sell(ann, "2025-03-01", "Bo")
    _ = sell(ann, "2026-03-01", "Cy")

    order = new_order(ann, "2025-03-01", 10_000)
    _ = enter_line(ann, order, "pump", 500_00, fault_id)
    _ = enter_line(ann, order, "radio", 300_00)

    reply = ann.get("{order}/estimate")
    expect reply.text_at("customer.name") == "Bo"
    expect reply.text_at("lines.0.payer.plan") == "Ada's"
    expect reasons(reply, 1) == ["Ada's car_sold", "Car's outranked"]
  })
}

test "an open order follows corrections to its plan, and ignores other cars' coverage" {
  with_server(() => {
    ann = set_up()
    plan_id = add_plan(basic)
    helpers.add_car(ann, "/vehicles/OTHER")
    body = `{"plan_id":1,"starts_on":"2024-01-15","start_miles":0}`
    expect admin().post("/vehicles/OTHER/coverages", body).status() == 201

    order = new_order(ann, "2025-03-01", 10_000)
    _ = enter_line(ann, order, "tire", 90_00)
    expect reasons(ann.get("{order}/estimate"), 0).is_empty()

    _ = cover(plan_id, "2024-01-15")
    expect ann.get("{order}/estimate").int_at("customer.cents") == 90_00
    _ = admin().patch("/plans/{plan_id}", `{"parts":["tire"],"deductible_cents":500}`)
    expect ann.get("{order}/estimate").int_at("customer.cents") == 5_00
  })
}

// ## Who pays for a $900 pump

// Unlike Shop, this guarantee has a deductible, and ends when the car is sold.
const shop_100 = SamplePlan {
  ..shop,
  name: "Shop 100",
  is_transferable: false,
  deductible_cents: 100_00,
}

// Lists each share in cents, and then why each other plan was passed over.
fn outcome(ann: TestClient, order: Str) -> List<Text> {
  shares(ann, order) + reasons(ann.get("{order}/estimate"), 0)
}

test "a buyer's own plan serves him, even if it counts from new" {
  with_server(() => {
    ann = set_up()
    _ = sell(ann, "2024-06-01", "Ben")
    is_bens = each(true, false)
    _ = cover(add_plan(plus), "2022-01-15", 0, if is_bens { "2024-06-01" } else { "2024-05-31" })
    expect outcome(ann, pump_order(ann, "2025-03-01", 50_000))
      == if is_bens { ["Plus 80000", "Ben 10000"] } else { ["Ben 90000", "Plus car_sold"] }
  })
}

test "a seller's plan doesn't serve the buyer, even if it starts after the sale" {
  with_server(() => {
    ann = set_up()
    _ = sell(ann, "2024-06-01", "Ben")
    is_adas = each(true, false)
    _ = cover(add_plan(plus), "2025-01-15", 36_000, if is_adas { "2022-01-15" } else { none })
    expect outcome(ann, pump_order(ann, "2025-03-01", 50_000))
      == if is_adas { ["Ben 90000", "Plus car_sold"] } else { ["Plus 80000", "Ben 10000"] }
  })
}

test "a repair's guarantee is for whoever owned the car as it arrived" {
  with_server(() => {
    ann = set_up()
    _ = add_plan(shop_100)
    first = pump_order(ann, "2025-05-30", 50_000)
    is_adas = each(true, false)
    _ = sell(ann, if is_adas { "2025-06-01" } else { "2025-05-30" }, "Ben")
    _ = close_order(ann, first, "2025-06-02")
    expect ann.get("{helpers.car}/coverages").text_at("items.0.bought_on") == "2025-05-30"
    expect outcome(ann, pump_order(ann, "2025-08-01", 52_000))
      == if is_adas { ["Ben 90000", "Shop 100 car_sold"] } else { ["Shop 100 80000", "Ben 10000"] }
  })
}

fn first_sentence(ann: TestClient, order: Str) -> Text {
  ann.get("{order}/estimate").text_at("lines.0.passed_over.0.explanation")
}

test "an extended plan pays only for a fault that's first reported once it has begun" {
  with_server(() => {
    ann = set_up()
    if each(true, false) {
      _ = cover(add_plan(plus), "2022-01-15", 0, "2024-06-01")
    } else {
      _ = cover(add_plan(plus), "2024-06-01", 40_000)
    }

    is_older = each(true, false)
    fault_id = report(ann, if is_older { "2024-05-31" } else { "2024-06-01" }, 40_000).int_at("id")
    order = pump_order(ann, "2024-07-01", 41_000, fault_id)
    if is_older {
      expect outcome(ann, order) == ["Ada 90000", "Plus reported_before_plan"]
      expect first_sentence(ann, order)
        == "The fault was first reported on 2024-05-31, before the plan began on 2024-06-01."
    } else {
      expect outcome(ann, order) == ["Plus 80000", "Ada 10000"]
    }
  })
}

test "a factory warranty pays for a fault that's older than it" {
  with_server(() => {
    ann = set_up_with(basic)
    fault_id = report(ann, "2022-01-10", 5).int_at("id")
    expect outcome(ann, pump_order(ann, "2022-02-01", 300, fault_id)) == ["Basic 90000", "Ada 0"]
  })
}

test "a plan that's bought while the car is in the shop doesn't pay for that visit" {
  with_server(() => {
    ann = set_up()
    order = pump_order(ann, "2024-05-20", 40_000)
    _ = cover(add_plan(plus), "2022-01-15", 0, "2024-06-01")
    expect outcome(ann, order) == ["Ada 90000", "Plus not_started"]
    expect first_sentence(ann, order) == "It starts on 2024-06-01, after the car arrived."
  })
}

// Returns the order for a pump that fails again under Shop 100, on a car with these plans.
fn repeat_repair(ann: TestClient, plans: [SamplePlan]) -> Text {
  for plan in plans { _ = cover(add_plan(plan), "2022-01-15") }
  _ = add_plan(shop_100)
  _ = close_order(ann, pump_order(ann, "2023-03-01", 15_000), "2023-03-01")
  pump_order(ann, "2023-06-01", 18_000)
}

const basic_50 = SamplePlan { name: "Basic 50", deductible_cents: 50_00 }

test "a free warranty pays before a guarantee that has a deductible" {
  with_server(() => {
    ann = set_up()
    order = repeat_repair(ann, [basic])
    expect outcome(ann, order) == ["Basic 90000", "Ada 0", "Shop 100 outranked"]
    expect first_sentence(ann, order)
      == "It covers this line too, but Basic pays, because it has no deductible and this plan has one."
  })
}

test "a free powertrain warranty pays before a basic one that has a deductible" {
  with_server(() => {
    ann = set_up()
    power = SamplePlan { name: "Power", kind: :factory_powertrain, months: 60, miles: 60_000 }
    expect outcome(ann, repeat_repair(ann, [basic_50, power]))
      == ["Power 90000", "Ada 0", "Basic 50 outranked", "Shop 100 outranked"]
  })
}

test "an extended plan is last, even a free one" {
  with_server(() => {
    ann = set_up()
    free = SamplePlan { name: "Free", kind: :extended, months: 84, miles: 100_000 }
    expect outcome(ann, repeat_repair(ann, [basic_50, free]))
      == ["Shop 100 80000", "Ada 10000", "Basic 50 outranked", "Free outranked"]
  })
}
