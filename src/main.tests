// Tests of every route at once. Each module's own tests are beside it.
import keys
import server/access_test { Customer }
import server/request_search
import server/scenarios
import ./helpers { SamplePlan, add_adviser, add_plan, admin, enter_line, reading, with_server }

with scenarios
with keys.Keys, KeyChecks = helpers.server_keys()

// Takes a car of its own through every kind of record, and leaves it with an open order.
fn set_up_adviser(name: Str) -> Customer {
  adviser = add_adviser(name)
  car = "/vehicles/{name.upper_ascii()}"
  helpers.add_parts()
  helpers.add_car(adviser, car)
  _ = add_plan(SamplePlan { kind: :repair_guarantee })
  plan_id = add_plan(SamplePlan { deductible_cents: 2 })
  _ = admin().patch("/plans/{plan_id}", `{"name":"Renamed"}`)
  _ = admin().post(
    "{car}/coverages",
    "\{\"plan_id\":{plan_id},\"starts_on\":\"2024-01-15\",\"start_miles\":0}",
  )
  _ = adviser.post("{car}/ownership-changes", `{"day":"2024-06-01","owner":"Bo"}`)
  _ = adviser.post("{car}/readings", reading("2024-06-01", 1).finish())
  mistyped = adviser.post("{car}/readings", reading("2024-06-02", 900).finish()).int_at("id")
  _ = adviser.delete("{car}/readings/{mistyped}")
  fault_id = helpers.report(adviser, "2025-01-01", 2, car).int_at("id")
  _ = helpers.dismiss(
    adviser,
    helpers.report(adviser, "2025-01-01", 2, car, "tire").int_at("id"),
    car,
  )

  for day in ["2025-03-01", "2025-04-01"] {
    order =
      "/repair-orders/{adviser.post("{car}/repair-orders", reading(day, 3).finish()).int_at("id")}"
    _ = enter_line(adviser, order, "pump", 3)
    _ = helpers.close_order(adviser, order, day)
    if day == "2025-04-01" {
      _ = admin().post("{order}/reopen", "")
      line_id = enter_line(adviser, order, "radio", 3, fault_id).int_at("id")
      _ = helpers.change_work(adviser, order, line_id, "deferred")
      _ = helpers.correct(adviser, order, 4)
    }
  }

  Customer {
    people: [adviser],
    staff: [admin()],
    refused: [
      (
        adviser,
        "POST PUT PATCH DELETE /accounts/* /parts/* /plans/* /vehicles/:vin/coverages/* /repair-orders/:id/reopen",
      ),
      (adviser, "GET /accounts"),
    ],
  }
}

// Everyone at the dealership shares its records, so this tests only signing in and roles.
test "each route keeps to its role" {
  set_time_limit(5m)
  access_test.run(with_server, set_up_adviser, [:shared("/*")])
}

// Each search takes about half a minute.
type Seed = u8 where it < 8

test "no sequence of requests breaks a rule or gets a 500" (seed: Seed) {
  set_time_limit(5m)
  request_search.run(with_server, seed, set_up_adviser, requests: 200)
}
