// A slow, plain model of the dealership's records, written from SPEC.md, README.md and NOTES.md. It
// imports none of the service's code, and has to stay that way, or one slip could change both.
import json { Json }
import time { Date }

// ## The records

pub data Point is Json { day: Date, miles: Int }
pub data Terms is Json { name: Text, deductible_cents: Int, parts: List<Text> }

pub data Plan {
  id: Int = 0,
  kind: Text,
  months: Int?,
  miles: Int?,
  is_transferable: Bool,
  terms: Terms,
}

// `parts` are the repaired parts of a guarantee, and are empty for any other kind.
pub data Cover {
  id: Int = 0,
  plan_id: Int,
  start: Point,
  bought_on: Date? = none,
  parts: List<Text> = [],
  order_id: Int? = none,
}

pub data Sale { id: Int = 0, day: Date, owner: Text }
pub data Fault { id: Int = 0, reported: Point, part: Text? = none, is_dismissed: Bool = false }
pub data Line { id: Int = 0, part: Text, cents: Int, work: Text = "repair", fault_id: Int? = none }

// `closings` has every day that it has been closed with. The last three have the ids of the reports
// that closing it repaired, gave a part to and entered.
pub data Order {
  id: Int,
  arrived: Point,
  lines: List<Line> = [],
  bill: Estimate? = none,
  closings: List<Date> = [],
  repaired: List<Int> = [],
  given_parts: List<Int> = [],
  entered: List<Int> = [],
}

// Each list is in the order that it was recorded.
pub data Car {
  vin: Text,
  first_owner: Text,
  covers: List<Cover> = [],
  sales: List<Sale> = [],
  readings: List<Point> = [],
  faults: List<Fault> = [],
  orders: List<Order> = [],
}

// ## What the service should say
// These are read from its replies too. They leave out the reasons' sentences, which are proved.

pub data Listed is Json {
  id: Int,
  plan_id: Int,
  order_id: Int?,
  parts: List<Text>,
  starts_on: Date,
  bought_on: Date,
  last_day: Date?,
  last_mile: Int?,
}

pub data Payer { coverage_id: Int, plan_id: Int, plan: Text }
pub data Passed { coverage_id: Int, plan_id: Int, plan: Text, reason: Text }

pub data Priced {
  id: Int,
  part: Text,
  cents: Int,
  work: Text,
  fault_id: Int?,
  first_reported: Point,
  payer: Payer?,
  plan_cents: Int,
  customer_cents: Int,
  explanation: Text,
  passed_over: List<Passed>,
}

pub data Quoted { id: Int, part: Text, cents: Int, fault_id: Int?, first_reported: Point }
pub data SharePlan { id: Int, name: Text, kind: Text, deductible_cents: Int }
pub data Share { plan: SharePlan, cents: Int, deductible_charged_cents: Int }
pub data Customer { name: Text, cents: Int }

pub data Estimate is Json {
  order_id: Int,
  vin: Text,
  arrived: Point,
  closed_on: Date?,
  total_cents: Int,
  customer: Customer,
  plans: List<Share>,
  lines: List<Priced>,
  deferred: List<Quoted>,
}

// ## Who pays

// In the order that they pay, after any guarantee or factory warranty that has no deductible.
pub const kinds: List<Text> = [
  "repair_guarantee", "factory_basic", "factory_powertrain", "extended",
]

pub fn plan_of(plans: [Plan], id: Int) -> Plan {
  plans.first_where(plan => plan.id == id) else panic("there's no such plan")
}

// If the last month is too short, this is its last day.
fn months_after(start: Date, months: Int) -> Date {
  count = start.year * 12 + start.month - 1 + months
  for day in reverse 1..=Int(start.day) {
    if Date.of(count / 12, count % 12 + 1, day) is some(found) { return found }
  }

  panic("every month has a first day")
}

pub fn Cover.listed(self, plans: [Plan]) -> Listed {
  plan = plan_of(plans, @plan_id)
  Listed {
    id: @id,
    plan_id: @plan_id,
    order_id: @order_id,
    parts: if plan.kind == "repair_guarantee" { @parts } else { plan.terms.parts },
    starts_on: @start.day,
    bought_on: @bought_on else @start.day,
    last_day: plan.months.map(months => months_after(@start.day, months)),
    last_mile: plan.miles.map(miles => @start.miles + miles),
  }
}

fn Car.owner_on(self, day: Date) -> Text {
  @sales.filter(sale => sale.day <= day).max_by(sale => sale.day)?.owner else @first_owner
}

fn Car.changes_hands(self, sale: Sale) -> Bool {
  sale.owner != @owner_on(sale.day.plus_days(-1) else panic("it's in range"))
}

// Returns the first reason in README.md's list that rules the coverage out.
fn Car.objection(self, plans: [Plan], cover: Cover, order: Order, line: Line) -> Text? {
  (listed, reported) = (cover.listed(plans), @first_report(order, line))
  if not listed.parts.has(line.part) { return "part_not_covered" }
  began = [listed.starts_on, listed.bought_on]
  if began.any(day => day > order.arrived.day) { return "not_started" }
  is_extended = plan_of(plans, cover.plan_id).kind == "extended"
  if is_extended and began.any(day => day > reported.day) { return "reported_before_plan" }
  if listed.last_day is some(last) and last < reported.day { return "past_date_limit" }
  if listed.last_mile is some(last) and last < reported.miles { return "past_mileage_limit" }
  was_sold =
    @sales.any(sale => listed.bought_on < sale.day <= reported.day and @changes_hands(sale))
  if was_sold and not plan_of(plans, cover.plan_id).is_transferable { return "car_sold" }
  none
}

pub fn Car.is_repaired(self, fault_id: Int) -> Bool {
  @orders.any(order => order.repaired.has(fault_id))
}

pub fn Car.is_open(self, fault: Fault) -> Bool {
  not fault.is_dismissed and not @is_repaired(fault.id)
}

pub fn Order.came_with(self, fault: Fault) -> Bool {
  not (fault.reported.day > @arrived.day or fault.reported.miles > @arrived.miles)
}

pub fn Order.repairs_part(self, part: Str) -> Bool {
  @lines.any(line => line.work == "repair" and line.part == part)
}

// The parts of its lines that name this report.
pub fn Order.parts_naming(self, fault: Fault) -> List<Text> {
  @lines.filter(line => line.fault_id == some(fault.id)).map(line => line.part)
}

fn Car.first_fault(self, order: Order, line: Line) -> Fault? {
  named = @faults.filter(fault => some(fault.id) == line.fault_id)
  for_part = @faults.filter(fault => fault.part == some(line.part) and @is_open(fault))
  on_order = @faults.filter(fault => order.parts_naming(fault).has(line.part) and @is_open(fault))
  (named + for_part + on_order)
    .filter(fault => order.came_with(fault))
    .sorted_by(fault => (fault.reported.day, fault.reported.miles, fault.id))
    .first()
}

fn Car.first_report(self, order: Order, line: Line) -> Point {
  @first_fault(order, line)?.reported else order.arrived
}

fn Car.quote(self, order: Order, line: Line) -> Quoted {
  Quoted {
    id: line.id,
    part: line.part,
    cents: line.cents,
    fault_id: @first_fault(order, line)?.id,
    first_reported: @first_report(order, line),
  }
}

// Leaves the whole line to the customer, for `estimate` to divide.
fn Car.judge(self, plans: [Plan], order: Order, line: Line) -> Priced {
  // The sort is stable, so a tie goes to the one that was recorded first.
  able = @covers.filter(cover => @objection(plans, cover, order, line) is none).sorted_by(cover => {
    plan = plan_of(plans, cover.plan_id)
    (kinds.find(plan.kind) else panic("there's no such kind"), plan.terms.deductible_cents)
  })

  free = able.first_where(cover => {
    plan = plan_of(plans, cover.plan_id)
    plan.kind != "extended" and plan.terms.deductible_cents == 0
  })

  chosen = free else able.first()
  var payer: Payer? = none, passed_over = List<Passed>()
  for cover in @covers {
    plan = plan_of(plans, cover.plan_id).terms.name
    if chosen == some(cover) {
      payer = Payer { coverage_id: cover.id, plan_id: cover.plan_id, plan }
    } else {
      reason = @objection(plans, cover, order, line) else "outranked"
      passed_over.push(Passed { coverage_id: cover.id, plan_id: cover.plan_id, plan, reason })
    }
  }

  Priced {
    id: line.id,
    part: line.part,
    cents: line.cents,
    work: line.work,
    fault_id: @first_fault(order, line)?.id,
    first_reported: @first_report(order, line),
    payer,
    plan_cents: 0,
    customer_cents: line.cents,
    explanation: "No plan covers this line, so the customer pays.",
    passed_over,
  }
}

type Dollars = Decimal(2)

fn in_dollars(cents: Int) -> Text { "$" + Dollars.units(cents).text().with_commas() }

fn says_plan_pays(line: Priced, terms: Terms) -> Text {
  Point { day, miles } = line.first_reported
  covers = "{terms.name} covers this fault, first reported on {day} at {miles.with_commas()} miles."
  if line.customer_cents == 0 { return covers }
  (paid, whole) = (in_dollars(line.customer_cents), in_dollars(terms.deductible_cents))
  "{covers} The customer pays {paid} of its {whole} deductible here."
}

// Returns a closed order's bill, or works out an open one's estimate.
pub fn Car.estimate(self, plans: [Plan], order: Order) -> Estimate {
  if order.bill is some(bill) { return bill }

  var lines = List<Priced>(), deferred = List<Quoted>(), shares = List<Share>()
  for line in order.lines {
    if line.work == "deferred" {
      deferred.push(@quote(order, line))
    } else {
      lines.push(@judge(plans, order, line))
    }
  }

  for plan_id in Set.of(lines.filter_map(line => line.payer?.plan_id)) {
    Plan { kind, terms, .. } = plan_of(plans, plan_id)
    var owed = terms.deductible_cents, cents = 0
    for edit line in lines {
      if line.payer?.plan_id != some(plan_id) { continue }
      line.plan_cents = max(line.cents - owed, 0)
      line.customer_cents -= line.plan_cents
      owed -= line.customer_cents
      cents += line.plan_cents
      line.explanation = says_plan_pays(line, terms)
    }

    plan = SharePlan {
      id: plan_id,
      name: terms.name,
      kind,
      deductible_cents: terms.deductible_cents,
    }

    shares.push(Share { plan, cents, deductible_charged_cents: terms.deductible_cents - owed })
  }

  total_cents = lines.sum(line => line.cents)
  Estimate {
    order_id: order.id,
    vin: @vin,
    arrived: order.arrived,
    closed_on: none,
    total_cents,
    customer: Customer {
      name: @owner_on(order.arrived.day),
      cents: total_cents - shares.sum(share => share.cents),
    },
    plans: shares,
    lines,
    deferred,
  }
}

// Returns all of its lines, as if each had been put off.
pub fn Estimate.quotes(self) -> List<Quoted> {
  @deferred + @lines.map((Priced { id, part, cents, fault_id, first_reported, .. }) => {
    Quoted { id, part, cents, fault_id, first_reported }
  })
}

pub fn Estimate.quote_of(self, line_id: Int) -> Quoted {
  @quotes().first_where(line => line.id == line_id) else panic("there's no such line")
}

pub fn point(day: Str, miles: Int) -> Point {
  Point { day: Date.parse(day) else panic("that isn't a date"), miles }
}

test "the model gives the answer of README.md's example" {
  terms = Terms { name: "Basic", deductible_cents: 0, parts: ["pump", "radio"] }
  basic = Plan {
    id: 1,
    kind: "factory_basic",
    months: 36,
    miles: 36_000,
    is_transferable: true,
    terms,
  }

  plus = Plan {
    id: 2,
    kind: "extended",
    months: 84,
    miles: 100_000,
    is_transferable: false,
    terms: Terms { ..basic.terms, name: "Plus", deductible_cents: 100_00 },
  }

  car = Car {
    vin: "A",
    first_owner: "Ada",
    covers: [1, 2].map(id => Cover { id, plan_id: id, start: point("2024-01-15", 0) }),
    faults: [Fault { id: 1, reported: point("2025-11-01", 35_800) }],
  }

  lines: List<Line> = [
    Line { part: "pump", cents: 640_10, fault_id: 1 },
    Line { part: "radio", cents: 360_33 },
  ]
  estimate =
    car.estimate([basic, plus], Order { id: 1, arrived: point("2026-01-10", 38_000), lines })
  expect estimate.plans.map(share => share.cents) == [640_10, 260_33]
  expect estimate.customer == Customer { name: "Ada", cents: 100_00 }
  expect estimate.lines.map(line => line.passed_over[0].reason)
    == ["outranked", "past_mileage_limit"]
}

test "the model's months end on a short month's last day" {
  for (start, months, last) in [
    ("2024-01-31", 1, "2024-02-29"),
    ("2024-02-29", 12, "2025-02-28"),
    ("2024-11-30", 1, "2024-12-30"),
  ] {
    expect "{months_after(point(start, 0).day, months)}" == last
  }
}
