// What the scenes share. A scene runs the real server beside an empty database, on a simulated
// network and a clock that starts on 2027-03-01.
import json { Json }
import keys { FakeKeys }
import server/db { Schema }
import server/scenarios { Reply, TestClient, as_user }
import server/test_db
import ./coverage { Kind }
import ./database
import ./main

const admin_token: Str = "the admin's token for tests"

// The test database accepts any client, so its password is empty.
pub fn server_keys() -> FakeKeys {
  FakeKeys.with_keys([("DATABASE_URL", "".bytes), ("ADMIN_TOKEN", admin_token.bytes)])
}

pub fn with_token(name: Str, token: Str) -> TestClient {
  as_user(name).with_header("authorization", "Bearer {token}")
}

pub fn admin() -> TestClient { with_token("admin", admin_token) }

pub fn hire(name: Str, role: Str) -> Int {
  admin().post("/accounts", json.object().put("name", name).put("role", role).finish()).int_at("id")
}

// Replaces the account's token, and returns a client who has the new one.
pub fn new_token(name: Str, id: Int) -> TestClient {
  with_token(name, admin().post("/accounts/{id}/token", "").text_at("token"))
}

pub fn add_adviser(name: Str) -> TestClient { new_token(name, hire(name, "adviser")) }

pub fn with_server(scene: fn()) { test_db.run(main.main, database.Migrations.steps, scene) }

pub fn add_parts() {
  for code in ["pump", "radio", "tire"] {
    expect admin().put("/parts/{code}", `{"name":"A part"}`).status() == 204
  }
}

// The body of a request for a new plan.
pub data SamplePlan is Json {
  name: Text = "Basic",
  kind: Kind = :factory_basic,
  months: Int? = 36,
  miles: Int? = 36_000,
  is_transferable: Bool = true,
  deductible_cents: Int = 0,
  parts: List<Text> = ["pump", "radio"],
}

// Basic, Plus and Shop have these terms in every scene. One with other terms needs another name.
pub const basic = SamplePlan {}

pub const plus = SamplePlan {
  name: "Plus",
  kind: :extended,
  months: 84,
  miles: 100_000,
  is_transferable: false,
  deductible_cents: 100_00,
}

pub const shop = SamplePlan { name: "Shop", kind: :repair_guarantee, months: 12, miles: 12_000 }

pub fn add_plan(plan: SamplePlan) -> Int { admin().post("/plans", json.encode(plan)).int_at("id") }

// From now on, closing an order guarantees its repairs under Shop.
pub fn offer_guarantee() { _ = add_plan(shop) }

// The path of the car that most scenes are about.
pub const car: Str = "/vehicles/1HGCM82633A004352"

pub fn add_car(client: TestClient, path: Str = car) {
  expect client.put(path, `{"description":"2024 sedan","first_owner":"Ada"}`).status() == 204
}

pub fn sell(client: TestClient, day: Str, owner: Str, path: Str = car) -> Reply {
  client.post(
    "{path}/ownership-changes",
    json.object().put("day", day).put("owner", owner).finish(),
  )
}

// The start of a body that has an odometer reading.
pub fn reading(day: Str, miles: Int) -> json.Writer {
  json.object().put("day", day).put("miles", miles)
}

data SampleCoverage is Json { plan_id: Int, starts_on: Text, start_miles: Int, bought_on: Text? }

pub fn enter_coverage(plan_id: Int, starts_on: Str, start_miles: Int, bought_on: Str?) -> Reply {
  body = SampleCoverage { plan_id, starts_on, start_miles, bought_on }
  admin().post("{car}/coverages", json.encode(body))
}

// Gives the car a coverage, and returns its id.
pub fn cover(plan_id: Int, starts_on: Str, start_miles: Int = 0, bought_on: Str? = none) -> Int {
  enter_coverage(plan_id, starts_on, start_miles, bought_on).int_at("id")
}

data SampleFault is Json { part: Text?, description: Text, day: Text, miles: Int }

pub fn report(
  client: TestClient,
  day: Str,
  miles: Int,
  path: Str = car,
  part: Str? = none,
) -> Reply {
  client.post("{path}/faults", json.encode(SampleFault {
    part,
    description: "It leaks",
    day,
    miles,
  }))
}

pub fn dismiss(client: TestClient, fault_id: Int, path: Str = car) -> Reply {
  client.post("{path}/faults/{fault_id}/dismiss", "")
}

pub fn arrive(client: TestClient, day: Str, miles: Int) -> Reply {
  client.post("{car}/repair-orders", reading(day, miles).finish())
}

// Returns the new order's path.
pub fn new_order(client: TestClient, day: Str, miles: Int) -> Text {
  "/repair-orders/{arrive(client, day, miles).int_at("id")}"
}

pub fn correct(client: TestClient, order: Str, miles: Int) -> Reply {
  client.patch(order, json.object().put("miles", miles).finish())
}

data SampleLine is Json { part: Text, description: Text, cents: Int, fault_id: Int?, work: Text? }

pub fn enter_line(
  client: TestClient,
  order: Str,
  part: Str,
  cents: Int,
  fault_id: Int? = none,
  work: Str? = none,
) -> Reply {
  client.post("{order}/lines", json.encode(SampleLine {
    part,
    description: "Replace",
    cents,
    fault_id,
    work,
  }))
}

// Opens an order that has a $900 repair of the pump, and returns its path.
pub fn pump_order(client: TestClient, day: Str, miles: Int, fault_id: Int? = none) -> Text {
  order = new_order(client, day, miles)
  expect enter_line(client, order, "pump", 900_00, fault_id).status() == 201
  order
}

pub fn change_work(client: TestClient, order: Str, line_id: Int, work: Str) -> Reply {
  client.patch("{order}/lines/{line_id}", json.object().put("work", work).finish())
}

// Adds the parts, the car and an adviser, whom it returns.
pub fn set_up() -> TestClient {
  add_parts()
  ann = add_adviser("ann")
  add_car(ann)
  ann
}

// Like `set_up`, and gives the car this plan from 2022-01-15 at mile 0. No guarantee is offered.
pub fn set_up_with(plan: SamplePlan) -> TestClient {
  ann = set_up()
  _ = cover(add_plan(plan), "2022-01-15")
  ann
}

pub fn close_order(client: TestClient, order: Str, day: Str) -> Reply {
  client.post("{order}/close", json.object().put("day", day).finish())
}

pub fn reopen(order: Str) { expect admin().post("{order}/reopen", "").status() == 204 }

// Lists each plan's share in cents, and then the customer's.
pub fn shares(client: TestClient, order: Str) -> List<Text> {
  reply = client.get("{order}/estimate")
  plans = List.filled_by(reply.int_at("plans.size"), at => {
    "{reply.text_at("plans.{at}.plan.name")} {reply.int_at("plans.{at}.cents")}"
  })

  plans + ["{reply.text_at("customer.name")} {reply.int_at("customer.cents")}"]
}

data Shown is Json { part: Text?, day: Text, miles: Int, is_repaired: Bool, dismissed_by: Int? }

// Describes each of the car's reports.
pub fn on_record(client: TestClient) -> List<Text> {
  json.decode<List<Shown>>(client.get("{car}/faults").json_at("items")).map(each => {
    state = match (each.is_repaired, each.dismissed_by) {
      (false, none) => "open"
      (true, none) => "repaired"
      (false, some(_)) => "dismissed"
      (true, some(_)) => "repaired and dismissed"
    }

    "{each.part else "no part"}, {each.day}, {each.miles}, {state}"
  })
}
