// The service's side of a history: it sends each step, and compares the records with the model's.
import json { Json }
import time { Date }
import server/scenarios { Reply, TestClient }
import ../books { Step }
import ../helpers { admin }
import ../model { Car, Estimate, Fault, Listed, Order, Plan, Point, Terms }

// ## Sending a step

data NewPlan is Json {
  name: Text,
  kind: Text,
  months: Int?,
  miles: Int?,
  is_transferable: Bool,
  deductible_cents: Int,
  parts: List<Text>,
}

data NewCover is Json {
  plan_id: Int,
  starts_on: Date,
  start_miles: Int,
  bought_on: Date?,
  parts: List<Text>,
}

pub fn send(adviser: TestClient, vin: Str, step: Step) -> Reply {
  car = "/vehicles/{vin}"
  match step {
    :add_plan(Plan { kind, months, miles, is_transferable, terms, .. }) => {
      Terms { name, deductible_cents, parts: codes } = terms
      admin().post("/plans", json.encode(NewPlan {
        name,
        kind,
        months,
        miles,
        is_transferable,
        deductible_cents,
        parts: codes,
      }))
    }
    :change_plan(id, terms) => admin().patch("/plans/{id}", json.encode(terms))
    :cover(cover) => admin().post("{car}/coverages", json.encode(NewCover {
      plan_id: cover.plan_id,
      starts_on: cover.start.day,
      start_miles: cover.start.miles,
      bought_on: cover.bought_on,
      parts: cover.parts,
    }))
    :remove_cover(id) => admin().delete("{car}/coverages/{id}")
    :sell(sale) => helpers.sell(adviser, "{sale.day}", sale.owner, car)
    :remove_sale(id) => adviser.delete("{car}/ownership-changes/{id}")
    :read_odometer(at) => adviser.post("{car}/readings", json.encode(at))
    :report(Fault { reported, part, .. }) =>
      helpers.report(adviser, "{reported.day}", reported.miles, car, part)
    :remove_fault(id) => adviser.delete("{car}/faults/{id}")
    :dismiss(id) => helpers.dismiss(adviser, id, car)
    :arrive(at) => adviser.post("{car}/repair-orders", json.encode(at))
    :correct_miles(id, miles) => helpers.correct(adviser, "/repair-orders/{id}", miles)
    :remove_order(id) => adviser.delete("/repair-orders/{id}")
    :add_line(id, line) => helpers.enter_line(
      adviser,
      "/repair-orders/{id}",
      line.part,
      line.cents,
      line.fault_id,
      line.work,
    )
    :change_work(id, line_id, work) =>
      helpers.change_work(adviser, "/repair-orders/{id}", line_id, work)
    :remove_line(id, line_id) => adviser.delete("/repair-orders/{id}/lines/{line_id}")
    :close(id, day) => helpers.close_order(adviser, "/repair-orders/{id}", "{day}")
    :reopen(id) => admin().post("/repair-orders/{id}/reopen", "")
  }
}

pub table status_when_done(step: Step) -> Int {
  :add_plan(_) or :cover(_) or :sell(_) or :read_odometer(_) or :report(_) or :arrive(_) or :add_line(_, _) => 201
  :close(_, _) => 200
  else         => 204
}

// ## Reading the service's records, and comparing them with the model's

data Identified is Json { id: Int }
pub data ShownLine is Json { id: Int, work: Text, fault_id: Int?, first_reported: Point }

// Returns the id of the first record that the step added, or 0. Closing doesn't say what ids it
// gave its reports, so they're looked up.
pub fn first_new_id(adviser: TestClient, car: Car, step: Step, reply: Reply) -> Int {
  if reply.status() == 201 { return reply.int_at("id") }
  if step is not :close(_, _) { return 0 }

  listed = json.decode<List<Identified>>(adviser.get("/vehicles/{car.vin}/faults").json_at("items"))
  listed.get(car.faults.size)?.id else 0
}

pub data ListedFault is Json {
  id: Int,
  part: Text?,
  day: Date,
  miles: Int,
  dismissed_by: Int?,
  is_repaired: Bool,
}

pub fn list_faults(adviser: TestClient, car: Car) -> List<ListedFault> {
  json.decode<List<ListedFault>>(adviser.get("/vehicles/{car.vin}/faults").json_at("items"))
}

fn compare_faults(adviser: TestClient, car: Car) {
  expect list_faults(adviser, car) == car.faults.map(fault => ListedFault {
    id: fault.id,
    part: fault.part,
    day: fault.reported.day,
    miles: fault.reported.miles,
    dismissed_by: if fault.is_dismissed { 2 } else { none },
    is_repaired: car.is_repaired(fault.id),
  })
}

// Compares the car's coverages and reports, and these of its orders.
pub fn compare(adviser: TestClient, plans: [Plan], car: Car, orders: [Order]) {
  listed = adviser.get("/vehicles/{car.vin}/coverages").json_at("items")
  expect json.decode<List<Listed>>(listed) == car.covers.map(cover => cover.listed(plans))
  compare_faults(adviser, car)
  for order in orders {
    path = "/repair-orders/{order.id}"
    (estimate, shown) = (car.estimate(plans, order), adviser.get(path))
    expect json.decode<Estimate>(adviser.get("{path}/estimate").body) == estimate
    expect json.decode<List<ShownLine>>(shown.json_at("lines")) == order.lines.map(line => {
      ShownLine {
        id: line.id,
        work: line.work,
        fault_id: line.fault_id,
        first_reported: estimate.quote_of(line.id).first_reported,
      }
    })

    reminded = json.decode<List<Identified>>(shown.json_at("other_faults"))
    expect reminded.map(fault => fault.id) == books.other_faults(car, order)
  }
}
