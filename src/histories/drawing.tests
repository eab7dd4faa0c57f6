// Draws histories of three cars. Days and miles are drawn from beside the car's limits, since those
// are where a slip shows.
import random { Rng }
import time { Date }
import ../books { Books, Step }
import ../model { Car, Cover, Fault, Line, Order, Plan, Point, Sale, Terms }

// How many histories there are. Each is drawn from a seed below this.
pub const seeds = 32

const parts: List<Text> = ["pump", "radio", "tire"]
const works: List<Text> = ["repair", "repair", "repair", "diagnosis", "deferred"]

fn pick<T: Copy>(edit rng: Rng, items: [T]) -> T {
  rng.choice(items) else panic("there's no choice")
}

fn draw_parts(edit rng: Rng) -> List<Text> { rng.sample(parts, pick(edit rng, [1, 2, 3, 3])) }

fn draw_terms(edit rng: Rng) -> Terms {
  Terms {
    name: "Plan {rng.below(4)}",
    deductible_cents: pick(edit rng, [0, 50_00, 50_00, 100_01]),
    parts: if rng.chance(0.1) { [] } else { draw_parts(edit rng) },
  }
}

fn draw_plan(edit rng: Rng, kind: Str) -> Plan {
  months = if rng.chance(0.8) { rng.choice([1, 3, 12]) } else { none }
  miles = if months is none or rng.chance(0.8) { rng.choice([500, 3000, 12_000]) } else { none }
  Plan { kind, months, miles, is_transferable: rng.chance(0.5), terms: draw_terms(edit rng) }
}

// Returns one of the nearest values from `now` on, or sometimes one from just before it.
fn draw_near(edit rng: Rng, edges: [Int], now: Int) -> Int {
  values = Set.of(edges.flat_map(edge => [edge - 1, edge, edge + 1])).keys().sorted()
  ahead = values.partition_point(value => value < now)
  pick(edit rng, values[max(ahead - if rng.chance(0.25) { 4 } else { 0 }, 0)..].first_items(8))
}

fn draw_point(edit rng: Rng, car: Car, plans: [Plan]) -> Point {
  readings = books.odometer(car)
  now = readings.max_by(each => (each.day, each.miles)) else model.point("2000-01-30", 100)
  covers = car.covers.map(cover => cover.listed(plans))
  days = [now.day]
    + covers.flat_map(each => [each.starts_on, each.bought_on])
    + covers.filter_map(each => each.last_day)
    + car.sales.map(sale => sale.day)
    + car.orders.filter_map(order => order.bill?.closed_on)
  today = Int(now.day.day_number())
  day = Date.from_day_number(
    draw_near(edit rng, days.map(each => Int(each.day_number())) + [today + 30], today)
  )

  // Most readings are made to fit the odometer.
  miles = draw_near(
    edit rng,
    covers.filter_map(each => each.last_mile) + [now.miles, now.miles + 200],
    now.miles,
  )
  if rng.chance(0.1) { return Point { day, miles: max(miles, 0) } }
  least = readings.filter(each => each.day < day).map(each => each.miles).max() else 0
  most =
    readings.filter(each => each.day > day).map(each => each.miles).min() else max(miles, least)
  Point { day, miles: miles.clamp(least, most) }
}

// Some plans come with the car, and some are sold at the counter as it arrives for a repair.
fn draw_cover(edit rng: Rng, car: Car, plans: [Plan], at: Point) -> Cover {
  plan = pick(edit rng, plans)
  repaired = if plan.kind == "repair_guarantee" { draw_parts(edit rng) } else { [] }
  start = if rng.chance(0.3) { car.orders.last()?.arrived else at } else { at }
  bought_on: Date? = match rng.below(5) {
    0..=1 => none
    2 => car.sales.map(sale => sale.day).max()
    else => draw_point(edit rng, car, plans).day
  }

  Cover { plan_id: plan.id, start, bought_on, parts: repaired }
}

// Returns miles from beside a limit, the order's own, or a reading that it could cross.
fn draw_correction(edit rng: Rng, car: Car, plans: [Plan], order: Order) -> Int {
  edges = [order.arrived.miles]
    + books.odometer(car).map(each => each.miles).sorted().last_items(3)
    + car.covers.filter_map(cover => cover.listed(plans).last_mile).last_items(3)
  max(pick(edit rng, edges) + pick(edit rng, [-1, -1, 0, 1]), 0)
}

// Reports a part just after the order that repaired it first closed, or else closes that again.
fn draw_comeback(edit rng: Rng, car: Car, order: Order) -> Step? {
  first = try order.closings.first()
  day = first.plus_days(1 + rng.below(2)) else panic("it's in range")
  part = (try order.lines.first_where(line => line.work == "repair")).part
  if not car.faults.any(fault => fault.part == some(part) and fault.reported.day > first) {
    if not rng.chance(0.04) { return none }
    return :report(Fault { reported: Point { day, miles: order.arrived.miles }, part })
  }

  if order.closings.size > 2 or not rng.chance(0.4) { return none }
  if order.bill is none { :close(order.id, day) } else { :reopen(order.id) }
}

// Returns none if the step that's drawn has no record to act on. Some steps name another car's
// record, or an order that's closed, and have to be refused.
fn draw_step(edit rng: Rng, all: Books, car: Car) -> Step? {
  at = draw_point(edit rng, car, all.plans)
  owner = if rng.chance(0.1) { pick(edit rng, all.cars) } else { copy car }
  order = if rng.chance(0.1) { rng.choice(car.orders) } else { car.orders.last() }

  // A closing that left reports is often undone, and sometimes after one of them is dismissed.
  if order is some(closed)
      and rng.choice(closed.given_parts + closed.entered) is some(id)
      and rng.chance(0.25) {
    return if rng.chance(0.5) { :dismiss(id) } else { :reopen(closed.id) }
  }

  if order is some(repair) and draw_comeback(edit rng, car, repair) is some(step) { return step }

  // An open order is sometimes corrected to either side of a report from its day of arrival, or has
  // a report that it names dismissed.
  if order is some(open) and open.bill is none {
    same_day = car.faults.filter(fault => fault.reported.day == open.arrived.day)
    if rng.choice(same_day) is some(fault) {
      odds = if open.parts_naming(fault).is_empty() { 0.15 } else { 0.4 }
      if rng.chance(odds) {
        return :correct_miles(open.id, max(fault.reported.miles - rng.below(2), 0))
      }
    }

    if rng.choice(open.lines)?.fault_id is some(id) and rng.chance(0.05) { return :dismiss(id) }
  }

  match rng.below(46) {
    0 => :add_plan(draw_plan(edit rng, pick(edit rng, model.kinds)))
    1..=2 => :change_plan((try rng.choice(all.plans)).id, draw_terms(edit rng))
    3..=7 => :cover(draw_cover(edit rng, car, all.plans, at))
    8 => :remove_cover((try rng.choice(owner.covers)).id)
    9..=11 => :sell(Sale { day: at.day, owner: pick(edit rng, [car.first_owner, "Bo", "Cy"]) })
    12 => :remove_sale((try rng.choice(owner.sales)).id)
    13 => :read_odometer(at)
    14..=17 =>
      :report(Fault { reported: at, part: if rng.chance(0.6) { rng.choice(parts) } else { none } })
    18 => :remove_fault((try rng.choice(owner.faults)).id)
    19 => :remove_order((try order).id)
    20 => :remove_line((try order).id, (try rng.choice((try owner.orders.last()).lines)).id)
    21..=22 => :reopen((try order).id)
    23 => :dismiss((try rng.choice(owner.faults.last_items(3))).id)
    24 => {
      line = try rng.choice((try owner.orders.last()).lines)
      :change_work((try order).id, line.id, pick(edit rng, works))
    }
    25..=28 => :correct_miles((try order).id, draw_correction(edit rng, car, all.plans, try order))
    else => draw_visit_step(edit rng, order, at, owner)
  }
}

// Mostly takes a visit forward: the car arrives, gets some lines, and the order is closed.
fn draw_visit_step(edit rng: Rng, latest: Order?, at: Point, owner: Car) -> Step {
  order = latest else return :arrive(at)
  if rng.chance(if order.bill is none { 0.05 } else { 0.85 }) { return :arrive(at) }
  if rng.chance(if order.lines.size < 2 { 0.1 } else { 0.5 }) {
    return :close(
      order.id,
      order.arrived.day.plus_days(pick(edit rng, [-1, 0, 0, 0, 1, 3, 3]))
        else panic("it's in range"),
    )
  }

  without_part = owner.faults.filter(fault => fault.part is none and owner.is_open(fault))
  named = if rng.chance(0.5) {
    rng.choice(owner.faults.last_items(3))
  } else {
    rng.choice(without_part)
  }

  :add_line(order.id, Line {
    part: pick(edit rng, parts),
    cents: pick(edit rng, [0, 30_00, 50_00, 70_01, 640_10, 1_000_000_000]),
    work: pick(edit rng, works),
    fault_id: if rng.chance(0.6) { named?.id } else { none },
  })
}

pub fn three_cars() -> List<Car> {
  ["A", "B", "C"].map(vin => Car { vin, first_owner: "First of {vin}" })
}

// Draws a history, and has `take_step` apply each of its steps to the books, which it returns.
pub fn run_history(seed: Int, take_step: fn(edit Books, Int, Step)) -> Books {
  var rng = random.new(seed), all = Books { cars: three_cars() }
  for kind in model.kinds { take_step(edit all, 0, :add_plan(draw_plan(edit rng, kind))) }
  for _ in 0..264 {
    car_at = pick(edit rng, [0, 0, 0, 1, 1, 2])
    if draw_step(edit rng, all, all.cars[car_at]) is some(step) {
      take_step(edit all, car_at, step)
    }
  }

  all
}
