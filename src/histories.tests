// Takes drawn histories of three cars through the routes, and compares the service with the model.
import json { Json }
import keys
import random { Rng }
import time { Date }
import server/scenarios { Reply, TestClient }
import ./books { Books, Refused, Step }
import ./helpers { admin }
import ./model { Car, Cover, Estimate, Fault, Line, Listed, Order, Plan, Point, Sale, Terms }

// ## Drawing a history
// Days and miles are drawn from beside the car's limits, since those are where a slip shows.

const parts: List<Text> = ["pump", "radio", "tire"]
const works: List<Text> = ["repair", "repair", "repair", "diagnosis", "deferred"]

fn pick<T: Copy>(edit rng: Rng, items: [T]) -> T {
  rng.choice(items) else panic("there's no choice")
}

fn draw_parts(edit rng: Rng) -> List<Text> { rng.sample(parts, pick(edit rng, [1, 2, 3, 3])) }

fn draw_terms(edit rng: Rng) -> Terms {
  Terms {
    name: "Plan {rng.below(4)}",
    deductible_cents: pick(edit rng, [0, 50_00, 50_00, 100_01]),
    parts: if rng.chance(0.1) { [] } else { draw_parts(edit rng) },
  }
}

fn draw_plan(edit rng: Rng, kind: Str) -> Plan {
  months = if rng.chance(0.8) { rng.choice([1, 3, 12]) } else { none }
  miles = if months is none or rng.chance(0.8) { rng.choice([500, 3000, 12_000]) } else { none }
  Plan { kind, months, miles, is_transferable: rng.chance(0.5), terms: draw_terms(edit rng) }
}

// Returns one of the nearest values from `now` on, or sometimes one from just before it.
fn draw_near(edit rng: Rng, edges: [Int], now: Int) -> Int {
  values = Set.of(edges.flat_map(edge => [edge - 1, edge, edge + 1])).keys().sorted()
  ahead = values.partition_point(value => value < now)
  pick(edit rng, values[max(ahead - if rng.chance(0.25) { 4 } else { 0 }, 0)..].first_items(8))
}

fn draw_point(edit rng: Rng, car: Car, plans: [Plan]) -> Point {
  readings = books.odometer(car)
  now = readings.max_by(each => (each.day, each.miles)) else model.point("2000-01-30", 100)
  covers = car.covers.map(cover => cover.listed(plans))
  days = [now.day]
    + covers.flat_map(each => [each.starts_on, each.bought_on])
    + covers.filter_map(each => each.last_day)
    + car.sales.map(sale => sale.day)
    + car.orders.filter_map(order => order.bill?.closed_on)
  today = Int(now.day.day_number())
  day = Date.from_day_number(
    draw_near(edit rng, days.map(each => Int(each.day_number())) + [today + 30], today)
  )

  // Most readings are made to fit the odometer.
  miles = draw_near(
    edit rng,
    covers.filter_map(each => each.last_mile) + [now.miles, now.miles + 200],
    now.miles,
  )
  if rng.chance(0.1) { return Point { day, miles: max(miles, 0) } }
  least = readings.filter(each => each.day < day).map(each => each.miles).max() else 0
  most =
    readings.filter(each => each.day > day).map(each => each.miles).min() else max(miles, least)
  Point { day, miles: miles.clamp(least, most) }
}

// Some plans come with the car, and some are sold at the counter as it arrives for a repair.
fn draw_cover(edit rng: Rng, car: Car, plans: [Plan], at: Point) -> Cover {
  plan = pick(edit rng, plans)
  repaired = if plan.kind == "repair_guarantee" { draw_parts(edit rng) } else { [] }
  start = if rng.chance(0.3) { car.orders.last()?.arrived else at } else { at }
  bought_on: Date? = match rng.below(5) {
    0..=1 => none
    2 => car.sales.map(sale => sale.day).max()
    else => draw_point(edit rng, car, plans).day
  }

  Cover { plan_id: plan.id, start, bought_on, parts: repaired }
}

// Returns miles from beside a limit, the order's own, or a reading that it could cross.
fn draw_correction(edit rng: Rng, car: Car, plans: [Plan], order: Order) -> Int {
  edges = [order.arrived.miles]
    + books.odometer(car).map(each => each.miles).sorted().last_items(3)
    + car.covers.filter_map(cover => cover.listed(plans).last_mile).last_items(3)
  max(pick(edit rng, edges) + pick(edit rng, [-1, -1, 0, 1]), 0)
}

// Reports a part just after the order that repaired it first closed, or else closes that again.
fn draw_comeback(edit rng: Rng, car: Car, order: Order) -> Step? {
  first = try order.closings.first()
  day = first.plus_days(1 + rng.below(2)) else panic("it's in range")
  part = (try order.lines.first_where(line => line.work == "repair")).part
  if not car.faults.any(fault => fault.part == some(part) and fault.reported.day > first) {
    if not rng.chance(0.04) { return none }
    return :report(Fault { reported: Point { day, miles: order.arrived.miles }, part })
  }

  if order.closings.size > 2 or not rng.chance(0.4) { return none }
  if order.bill is none { :close(order.id, day) } else { :reopen(order.id) }
}

// Returns none if the step that's drawn has no record to act on. Some steps name another car's
// record, or an order that's closed, and have to be refused.
fn draw_step(edit rng: Rng, all: Books, car: Car) -> Step? {
  at = draw_point(edit rng, car, all.plans)
  owner = if rng.chance(0.1) { pick(edit rng, all.cars) } else { copy car }
  order = if rng.chance(0.1) { rng.choice(car.orders) } else { car.orders.last() }

  // A closing that left reports is often undone, and sometimes after one of them is dismissed.
  if order is some(closed)
      and rng.choice(closed.given_parts + closed.entered) is some(id)
      and rng.chance(0.25) {
    return if rng.chance(0.5) { :dismiss(id) } else { :reopen(closed.id) }
  }

  if order is some(repair) and draw_comeback(edit rng, car, repair) is some(step) { return step }

  // An open order is sometimes corrected to either side of a report from its day of arrival, or has
  // a report that it names dismissed.
  if order is some(open) and open.bill is none {
    same_day = car.faults.filter(fault => fault.reported.day == open.arrived.day)
    if rng.choice(same_day) is some(fault) {
      odds = if open.parts_naming(fault).is_empty() { 0.15 } else { 0.4 }
      if rng.chance(odds) {
        return :correct_miles(open.id, max(fault.reported.miles - rng.below(2), 0))
      }
    }

    if rng.choice(open.lines)?.fault_id is some(id) and rng.chance(0.05) { return :dismiss(id) }
  }

  match rng.below(46) {
    0 => :add_plan(draw_plan(edit rng, pick(edit rng, model.kinds)))
    1..=2 => :change_plan((try rng.choice(all.plans)).id, draw_terms(edit rng))
    3..=7 => :cover(draw_cover(edit rng, car, all.plans, at))
    8 => :remove_cover((try rng.choice(owner.covers)).id)
    9..=11 => :sell(Sale { day: at.day, owner: pick(edit rng, [car.first_owner, "Bo", "Cy"]) })
    12 => :remove_sale((try rng.choice(owner.sales)).id)
    13 => :read_odometer(at)
    14..=17 =>
      :report(Fault { reported: at, part: if rng.chance(0.6) { rng.choice(parts) } else { none } })
    18 => :remove_fault((try rng.choice(owner.faults)).id)
    19 => :remove_order((try order).id)
    20 => :remove_line((try order).id, (try rng.choice((try owner.orders.last()).lines)).id)
    21..=22 => :reopen((try order).id)
    23 => :dismiss((try rng.choice(owner.faults.last_items(3))).id)
    24 => {
      line = try rng.choice((try owner.orders.last()).lines)
      :change_work((try order).id, line.id, pick(edit rng, works))
    }
    25..=28 => :correct_miles((try order).id, draw_correction(edit rng, car, all.plans, try order))
    else => draw_visit_step(edit rng, order, at, owner)
  }
}

// Mostly takes a visit forward: the car arrives, gets some lines, and the order is closed.
fn draw_visit_step(edit rng: Rng, latest: Order?, at: Point, owner: Car) -> Step {
  order = latest else return :arrive(at)
  if rng.chance(if order.bill is none { 0.05 } else { 0.85 }) { return :arrive(at) }
  if rng.chance(if order.lines.size < 2 { 0.1 } else { 0.5 }) {
    return :close(
      order.id,
      order.arrived.day.plus_days(pick(edit rng, [-1, 0, 0, 0, 1, 3, 3]))
        else panic("it's in range"),
    )
  }

  without_part = owner.faults.filter(fault => fault.part is none and owner.is_open(fault))
  named = if rng.chance(0.5) {
    rng.choice(owner.faults.last_items(3))
  } else {
    rng.choice(without_part)
  }

  :add_line(order.id, Line {
    part: pick(edit rng, parts),
    cents: pick(edit rng, [0, 30_00, 50_00, 70_01, 640_10, 1_000_000_000]),
    work: pick(edit rng, works),
    fault_id: if rng.chance(0.6) { named?.id } else { none },
  })
}

fn three_cars() -> List<Car> {
  ["A", "B", "C"].map(vin => Car { vin, first_owner: "First of {vin}" })
}

// Draws a history, and has `take_step` apply each of its steps to the books, which it returns.
fn run_history(seed: Int, take_step: fn(edit Books, Int, Step)) -> Books {
  var rng = random.new(seed), all = Books { cars: three_cars() }
  for kind in model.kinds { take_step(edit all, 0, :add_plan(draw_plan(edit rng, kind))) }
  for _ in 0..264 {
    car_at = pick(edit rng, [0, 0, 0, 1, 1, 2])
    if draw_step(edit rng, all, all.cars[car_at]) is some(step) {
      take_step(edit all, car_at, step)
    }
  }

  all
}

// ## The service's side

data NewPlan is Json {
  name: Text,
  kind: Text,
  months: Int?,
  miles: Int?,
  is_transferable: Bool,
  deductible_cents: Int,
  parts: List<Text>,
}

data NewCover is Json {
  plan_id: Int,
  starts_on: Date,
  start_miles: Int,
  bought_on: Date?,
  parts: List<Text>,
}

fn send(adviser: TestClient, vin: Str, step: Step) -> Reply {
  car = "/vehicles/{vin}"
  match step {
    :add_plan(Plan { kind, months, miles, is_transferable, terms, .. }) => {
      Terms { name, deductible_cents, parts: codes } = terms
      admin().post("/plans", json.encode(NewPlan {
        name,
        kind,
        months,
        miles,
        is_transferable,
        deductible_cents,
        parts: codes,
      }))
    }
    :change_plan(id, terms) => admin().patch("/plans/{id}", json.encode(terms))
    :cover(cover) => admin().post("{car}/coverages", json.encode(NewCover {
      plan_id: cover.plan_id,
      starts_on: cover.start.day,
      start_miles: cover.start.miles,
      bought_on: cover.bought_on,
      parts: cover.parts,
    }))
    :remove_cover(id) => admin().delete("{car}/coverages/{id}")
    :sell(sale) => helpers.sell(adviser, "{sale.day}", sale.owner, car)
    :remove_sale(id) => adviser.delete("{car}/ownership-changes/{id}")
    :read_odometer(at) => adviser.post("{car}/readings", json.encode(at))
    :report(Fault { reported, part, .. }) =>
      helpers.report(adviser, "{reported.day}", reported.miles, car, part)
    :remove_fault(id) => adviser.delete("{car}/faults/{id}")
    :dismiss(id) => helpers.dismiss(adviser, id, car)
    :arrive(at) => adviser.post("{car}/repair-orders", json.encode(at))
    :correct_miles(id, miles) => helpers.correct(adviser, "/repair-orders/{id}", miles)
    :remove_order(id) => adviser.delete("/repair-orders/{id}")
    :add_line(id, line) => helpers.enter_line(
      adviser,
      "/repair-orders/{id}",
      line.part,
      line.cents,
      line.fault_id,
      line.work,
    )
    :change_work(id, line_id, work) =>
      helpers.change_work(adviser, "/repair-orders/{id}", line_id, work)
    :remove_line(id, line_id) => adviser.delete("/repair-orders/{id}/lines/{line_id}")
    :close(id, day) => helpers.close_order(adviser, "/repair-orders/{id}", "{day}")
    :reopen(id) => admin().post("/repair-orders/{id}/reopen", "")
  }
}

table status_when_done(step: Step) -> Int {
  :add_plan(_) or :cover(_) or :sell(_) or :read_odometer(_) or :report(_) or :arrive(_) or :add_line(_, _) => 201
  :close(_, _) => 200
  else         => 204
}

data Identified is Json { id: Int }
data ShownLine is Json { id: Int, work: Text, fault_id: Int?, first_reported: Point }

// Returns the id of the first record that the step added, or 0. Closing doesn't say what ids it
// gave its reports, so they're looked up.
fn first_new_id(adviser: TestClient, car: Car, step: Step, reply: Reply) -> Int {
  if reply.status() == 201 { return reply.int_at("id") }
  if step is not :close(_, _) { return 0 }

  listed = json.decode<List<Identified>>(adviser.get("/vehicles/{car.vin}/faults").json_at("items"))
  listed.get(car.faults.size)?.id else 0
}

data ListedFault is Json {
  id: Int,
  part: Text?,
  day: Date,
  miles: Int,
  dismissed_by: Int?,
  is_repaired: Bool,
}

fn list_faults(adviser: TestClient, car: Car) -> List<ListedFault> {
  json.decode<List<ListedFault>>(adviser.get("/vehicles/{car.vin}/faults").json_at("items"))
}

fn compare_faults(adviser: TestClient, car: Car) {
  expect list_faults(adviser, car) == car.faults.map(fault => ListedFault {
    id: fault.id,
    part: fault.part,
    day: fault.reported.day,
    miles: fault.reported.miles,
    dismissed_by: if fault.is_dismissed { 2 } else { none },
    is_repaired: car.is_repaired(fault.id),
  })
}

// Compares the car's coverages and reports, and these of its orders.
fn compare(adviser: TestClient, plans: [Plan], car: Car, orders: [Order]) {
  listed = adviser.get("/vehicles/{car.vin}/coverages").json_at("items")
  expect json.decode<List<Listed>>(listed) == car.covers.map(cover => cover.listed(plans))
  compare_faults(adviser, car)
  for order in orders {
    path = "/repair-orders/{order.id}"
    (estimate, shown) = (car.estimate(plans, order), adviser.get(path))
    expect json.decode<Estimate>(adviser.get("{path}/estimate").body) == estimate
    expect json.decode<List<ShownLine>>(shown.json_at("lines")) == order.lines.map(line => {
      ShownLine {
        id: line.id,
        work: line.work,
        fault_id: line.fault_id,
        first_reported: estimate.quote_of(line.id).first_reported,
      }
    })

    reminded = json.decode<List<Identified>>(shown.json_at("other_faults"))
    expect reminded.map(fault => fault.id) == books.other_faults(car, order)
  }
}

// Checks the service's own replies for harm, without the model: an open order's line is judged by
// no repaired report, and by nothing later than the arrival, or than an open report that has its
// part or is named for it.
fn check_first_reports(adviser: TestClient, car: Car) {
  order = car.orders.first_where(each => each.bill is none) else return
  estimate = json.decode<Estimate>(adviser.get("/repair-orders/{order.id}/estimate").body)
  expect estimate.quotes().all(line => line.first_reported.miles <= estimate.arrived.miles)
  for fault in list_faults(adviser, car) {
    named_for = order.lines.filter(line => line.fault_id == some(fault.id)).map(line => line.part)
    for line in estimate.quotes() {
      is_for_part = fault.part == some(line.part) or named_for.has(line.part)
      if fault.is_repaired {
        expect line.fault_id != some(fault.id)
      } else if fault.dismissed_by is none and is_for_part {
        expect line.first_reported.day <= fault.day and line.first_reported.miles <= fault.miles
      }
    }
  }
}

// Likewise: a closed order leaves open no report that it names for a part that it repairs.
fn check_named_reports(adviser: TestClient, car: Car) {
  open =
    list_faults(adviser, car).filter(each => not each.is_repaired and each.dismissed_by is none)
  for order in car.orders.filter(each => each.bill is not none) {
    repaired = order.lines.filter(line => line.work == "repair").map(line => line.part)
    for line in order.lines.filter(each => repaired.has(each.part)) {
      expect not open.any(fault => line.fault_id == some(fault.id))
    }
  }
}

// Likewise: each report that closing an order entered is for a line that no dismissed one judges.
// The car is as it was before the closing.
fn check_entered_reports(adviser: TestClient, car: Car, order_id: Int) {
  bill = json.decode<Estimate>(adviser.get("/repair-orders/{order_id}/estimate").body)
  faults = list_faults(adviser, car)
  dismissed = faults.filter(each => each.dismissed_by is not none).map(each => some(each.id))
  for entered in faults[car.faults.size..] {
    expect bill.quotes().any(line => {
      entered.part == some(line.part)
        and line.first_reported == Point { day: entered.day, miles: entered.miles }
        and not dismissed.has(line.fault_id)
    })
  }
}

// Likewise: a closing repairs no report that's dated after any earlier closing of its order. The
// car is as it was before the closing.
fn check_repaired_reports(adviser: TestClient, car: Car) {
  order = car.orders.last() else panic("it has the order that was closed")
  for fault in list_faults(adviser, car) {
    if fault.is_repaired and not car.is_repaired(fault.id) {
      expect order.closings.all(day => fault.day <= day)
    }
  }
}

data ListedReading is Json { id: Int, day: Date, miles: Int }

// Returns the readings of all of the cars, by their ids.
fn list_readings(adviser: TestClient) -> List<ListedReading> {
  three_cars()
    .flat_map(car => {
      json.decode<List<ListedReading>>(adviser.get("/vehicles/{car.vin}/readings").json_at("items"))
    })
    .sorted_by(reading => reading.id)
}

data ShownOrder is Json { arrived: Point, lines: List<ShownLine> }

// Returns the ids of the open or named reports that the service shows the car as arriving with.
fn reports_on_arrival(adviser: TestClient, car: Car, order_id: Int) -> Set<Int> {
  order = json.decode<ShownOrder>(adviser.get("/repair-orders/{order_id}").body)
  Set.of(
    list_faults(adviser, car)
      .filter(fault => {
        is_open = not fault.is_repaired and fault.dismissed_by is none
        is_named = order.lines.any(line => line.fault_id == some(fault.id))
        (is_open or is_named)
          and fault.day <= order.arrived.day
          and fault.miles <= order.arrived.miles
      })
      .map(fault => fault.id)
  )
}

// Sends a correction, and checks that it changed at most one reading, and only that one's miles.
// It mustn't put any report that the car arrived with after the arrival, if that's open or named.
fn send_correction(adviser: TestClient, car: Car, order_id: Int, miles: Int) -> Reply {
  (before, arrived_with) = (list_readings(adviser), reports_on_arrival(adviser, car, order_id))
  reply = send(adviser, car.vin, :correct_miles(order_id, miles))
  expect reports_on_arrival(adviser, car, order_id).has_all(arrived_with)
  after = list_readings(adviser)
  expect after.map(each => (each.id, each.day)) == before.map(each => (each.id, each.day))
  changed = after.filter(each => not before.has(each)).map(each => each.miles)
  expect changed == [] or (changed == [miles] and reply.status() == 204)
  reply
}

// ## The tests

const seeds = 32

type Seed = Int where 0 <= it < seeds

test "the service agrees with the model through a drawn history" (seed: Seed)
    with scenarios, keys.Keys, KeyChecks = helpers.server_keys() {
  set_time_limit(5m)
  helpers.with_server(() => {
    helpers.add_parts()
    ann = helpers.add_adviser("ann")
    for car in three_cars() {
      details = json.object().put("description", "A car").put("first_owner", car.first_owner)
      expect ann.put("/vehicles/{car.vin}", details.finish()).status() == 204
    }

    final = run_history(seed, (all, car_at, step) => {
      reply = match step {
        :correct_miles(id, miles) => send_correction(ann, all.cars[car_at], id, miles)
        else => send(ann, all.cars[car_at].vin, step)
      }

      if step is :close(id, _) and reply.status() == 200 {
        check_entered_reports(ann, all.cars[car_at], id)
        check_repaired_reports(ann, all.cars[car_at])
      }

      var expected = status_when_done(step)
      new_id = first_new_id(ann, all.cars[car_at], step, reply)
      all.apply(car_at, step, new_id) catch refused { expected = refused.status }

      expect (step, reply.status()) == (step, expected)
      car = all.cars[car_at]
      if step is :close(id, _) and expected == 200 {
        bill = car.orders.last()?.bill else panic("order {id} was closed")
        expect reply.int_at("total_cents") == bill.total_cents
        expect reply.int_at("customer_cents") == bill.customer.cents
        check_named_reports(ann, car)
      }

      compare(ann, all.plans, car, car.orders.last_items(1))
      check_first_reports(ann, car)
    })

    // Every bill is still what it was on closing, whatever has been changed since.
    scenarios.kill()
    scenarios.start([])
    for car in final.cars { compare(ann, final.plans, car, car.orders) }
  })
}

// Names what's notable about a coverage that was passed over.
fn cases_in_passing(
  plans: [Plan],
  car: Car,
  order: Order,
  line: model.Priced,
  passed: model.Passed,
) -> List<Text> {
  cover = car.covers.first_where(each => each.id == passed.coverage_id) else panic("it's the car's")
  (limits, reported) = (cover.listed(plans), line.first_reported)
  var cases: List<Text> = [passed.reason]
  is_sold_since_start = car.sales.any(sale => limits.starts_on < sale.day <= reported.day)
  if passed.reason == "car_sold" and not is_sold_since_start {
    cases.push("sold before it started")
  }

  if passed.reason == "not_started" and limits.starts_on <= order.arrived.day {
    cases.push("bought since the arrival")
  }

  if passed.reason == "outranked" and line.payer is some(payer) {
    (own, other) = (model.plan_of(plans, passed.plan_id), model.plan_of(plans, payer.plan_id))
    if own.kind == "repair_guarantee" and other.kind != own.kind {
      cases.push("outranked by a free warranty")
    }

    if own.terms.deductible_cents == 0 and other.terms.deductible_cents > 0 {
      cases.push("free, but still last")
    }
  }

  cases
}

// Names what's notable about the car's open order, if it has one.
fn cases_in(plans: [Plan], car: Car) -> List<Text> {
  order = car.orders.first_where(each => each.bill is none) else return []
  estimate = car.estimate(plans, order)
  var cases = estimate.plans.map(share => "{share.plan.kind} pays")
  for fault in car.faults {
    if fault.reported.day == order.arrived.day and fault.reported.miles > order.arrived.miles {
      cases.push("reported later on the day of arrival")
    }
  }

  for line in estimate.lines {
    cases += line.passed_over.flat_map(passed => cases_in_passing(plans, car, order, line, passed))
    payer = car.covers.first_where(cover => some(cover.id) == line.payer?.coverage_id) else continue
    (limits, reported) = (payer.listed(plans), line.first_reported)
    plan = model.plan_of(plans, payer.plan_id)
    (is_personal, began) = (not plan.is_transferable, max(limits.starts_on, limits.bought_on))
    for (name, is_so) in [
      ("reported before it began", reported.day < began),
      ("reported as an extended plan began", plan.kind == "extended" and reported.day == began),
      ("reported on the last day", limits.last_day == some(reported.day)),
      ("reported at the last mile", limits.last_mile == some(reported.miles)),
      ("arrived after the last day", limits.last_day is some(last) and order.arrived.day > last),
      ("arrived past the last mile", limits.last_mile is some(last) and order.arrived.miles > last),
      ("started on the day of a sale", car.sales.any(sale => sale.day == limits.starts_on)),
      (
        "bought on the day of a sale",
        is_personal and car.sales.any(sale => sale.day == limits.bought_on),
      ),
      (
        "bought by a later owner than it started under",
        is_personal
          and car.sales.any(
            sale => limits.starts_on < sale.day <= min(limits.bought_on, reported.day)
          ),
      ),
      (
        "sold to its holder",
        is_personal and car.sales.any(sale => limits.bought_on < sale.day <= reported.day),
      ),
      (
        "sold since the report",
        car.sales.any(sale => reported.day < sale.day <= order.arrived.day),
      ),
      ("guaranteed by an earlier order", payer.order_id is not none),
      (
        "shares a deductible with another coverage",
        line.customer_cents > 0 and estimate.lines.any(other => {
          other.payer?.plan_id == some(payer.plan_id) and other.payer != line.payer
        }),
      ),
    ] {
      if is_so { cases.push(name) }
    }
  }

  cases
}

// Names what's notable about the reports that the car's last order is judged by, or has settled.
fn cases_in_reports(plans: [Plan], car: Car) -> List<Text> {
  order = car.orders.last() else return []
  estimate = car.estimate(plans, order)
  var cases = List<Text>()
  for line in order.lines {
    first_id = estimate.quote_of(line.id).fault_id
    first = car.faults.first_where(fault => some(fault.id) == first_id) else continue
    if line.fault_id is none { cases.push("judged by a report that it doesn't name") }
    if line.fault_id is some(named) and named != first.id { cases.push("named a later report") }
    if first.is_dismissed and order.bill is none { cases.push("judged by a dismissed report") }
    if car.orders.any(each => each.entered.has(first.id)) {
      cases.push("judged by an earlier visit")
    }
  }

  for fault in car.faults {
    if order.given_parts.has(fault.id) { cases.push("a report takes a part") }
    if order.entered.has(fault.id) and fault.reported != order.arrived {
      cases.push("an earlier report is copied")
    }

    if order.repaired.has(fault.id) and not order.came_with(fault) {
      cases.push("a report from the visit is repaired")
    }
  }

  cases
}

// Names what's notable about the reports that the car's last order names for its lines' parts.
fn cases_in_naming(plans: [Plan], car: Car) -> List<Text> {
  order = car.orders.last() else return []
  estimate = car.estimate(plans, order)
  var cases = List<Text>()
  for line in order.lines {
    first = estimate.quote_of(line.id)
    for fault in car.faults {
      if line.fault_id == some(fault.id) or fault.part == some(line.part) { continue }
      if not order.parts_naming(fault).has(line.part) { continue }

      is_first = first.fault_id == some(fault.id)
      is_named_by_repair =
        order.lines.any(each => each.work == "repair" and each.fault_id == some(fault.id))
      for (name, is_so) in [
        ("judged by another line's report", is_first and fault.part is none),
        ("judged by another part's report", is_first and fault.part is not none),
        ("put off, and judged by another line's report", is_first and line.work == "deferred"),
        (
          "another line's report is dismissed",
          fault.is_dismissed and order.bill is none and first.fault_id is none,
        ),
        (
          "repairs another line's report",
          line.work == "repair" and order.repaired.has(fault.id) and not is_named_by_repair,
        ),
      ] {
        if is_so { cases.push(name) }
      }
    }
  }

  cases
}

// Names what's notable about closing the car's open order with this day.
fn cases_in_closing(plans: [Plan], car: Car, day: Date) -> List<Text> {
  order = car.orders.first_where(each => each.bill is none) else return []
  estimate = car.estimate(plans, order)
  var cases = List<Text>()
  for line in order.lines.filter(each => not order.repairs_part(each.part)) {
    first_id = estimate.quote_of(line.id).fault_id
    if car.faults.any(fault => some(fault.id) == first_id and fault.is_dismissed) {
      cases.push("a dismissed fault isn't kept")
    }
  }

  for fault in car.faults.filter(each => car.is_open(each) and each.reported.day <= day) {
    is_for_repair = fault.part is some(part) and order.repairs_part(part)
    if is_for_repair and order.closings.any(earlier => earlier < fault.reported.day) {
      cases.push("reported since an earlier closing")
    }
  }

  cases
}

// Names what reopening the car's last order has to undo.
fn cases_in_reopening(car: Car) -> List<Text> {
  order = car.orders.last() else return []
  car.faults.filter_map(fault => {
    if order.repaired.has(fault.id) { return "a repair is undone" }
    if order.given_parts.has(fault.id) { return "a part is taken back" }
    if not order.entered.has(fault.id) { return none }
    if fault.is_dismissed { "a dismissal outlasts a reopening" } else { "a report is withdrawn" }
  })
}

// Names what's notable about correcting the car's open order to these miles.
fn cases_in_correcting(plans: [Plan], car: Car, id: Int, miles: Int) -> List<Text> {
  order = car.orders.first_where(each => each.id == id and each.bill is none) else return []
  (day, readings) = (order.arrived.day, books.odometer(car))
  if readings.any(each => each.day < day and each.miles > miles) { return ["corrected too low"] }
  if readings.any(each => each.day > day and each.miles < miles) { return ["corrected too high"] }

  corrected = Order { ..order, arrived: Point { day, miles } }
  crossed = car.faults.filter(fault => order.came_with(fault) and not corrected.came_with(fault))
  if crossed.any(fault => not order.parts_naming(fault).is_empty()) {
    return ["stopped by a named report"]
  }

  if crossed.any(fault => car.is_open(fault)) { return ["stopped by an open report"] }

  var cases = List<Text>()
  if not crossed.is_empty() { cases.push("corrected below a report that has ended") }
  if car.estimate(plans, corrected).plans != car.estimate(plans, order).plans {
    cases.push("a correction changes who pays")
  }

  for fault in car.faults {
    if not order.came_with(fault) and corrected.came_with(fault) {
      cases.push("corrected up to a report")
    }
  }

  cases
}

// Otherwise a change to the drawing could leave the test above comparing empty orders.
test "the drawn histories reach each of the hard cases" {
  var counts = Map<Text, Int>(), id = 0
  for seed in 0..seeds {
    var reached = Set<Text>()
    _ = run_history(seed, (all, car_at, step) => {
      id += 200  // A closing can enter a report for each of its lines.
      covers = all.cars[car_at].covers.size
      if_done: List<Text> = match step {
        :close(_, day) => cases_in_closing(all.plans, all.cars[car_at], day)
        :reopen(_) => cases_in_reopening(all.cars[car_at])
        else => []
      }

      if step is :correct_miles(order_id, miles) {
        reached.extend(cases_in_correcting(all.plans, all.cars[car_at], order_id, miles))
      }

      all.apply(car_at, step, id) catch _ { return }
      if step is :reopen(_) and all.cars[car_at].covers.size < covers {
        reached.add("a guarantee is withdrawn")
      }

      car = all.cars[car_at]
      reached.extend(cases_in(all.plans, car) + cases_in_reports(all.plans, car) + if_done)
      reached.extend(cases_in_naming(all.plans, car))
    })

    for case in reached { counts.increment(case) }
  }

  // There are 4 kinds, 7 reasons, the 43 cases above and the guarantee's withdrawal.
  expect counts.size == 55
  expect counts.filter((_, histories) => histories < 4).is_empty()
}
