// The model's side of each request: whether it's refused, and what it changes. Like model.tests,
// this is written from NOTES.md and README.md, and imports none of the service's code.
import time { Date }
import ./model { Car, Cover, Estimate, Fault, Line, Order, Plan, Point, Quoted, Sale, Terms, point }

// Each is about one car, apart from the two that are about plans. An Int is a record's id,
// apart from a correction's second, which is its miles.
pub type Step =
  | add_plan(Plan)
  | change_plan(Int, Terms)
  | cover(Cover)
  | remove_cover(Int)
  | sell(Sale)
  | remove_sale(Int)
  | read_odometer(Point)
  | report(Fault)
  | remove_fault(Int)
  | dismiss(Int)
  | arrive(Point)
  | correct_miles(Int, Int)
  | remove_order(Int)
  | add_line(Int, Line)
  | change_work(Int, Int, Text)
  | remove_line(Int, Int)
  | close(Int, Date)
  | reopen(Int)

pub data Refused { status: Int }

// The model numbers the coverages itself, since closing an order doesn't say what ids it used.
pub data Books { plans: List<Plan> = [], cars: List<Car>, covers_given: Int = 0 }

fn refuse_if(is_wrong: Bool, status: Int) {
  if is_wrong { fail Refused { status } }
}

pub fn odometer(car: Car) -> List<Point> {
  car.readings + car.faults.map(fault => fault.reported) + car.orders.map(order => order.arrived)
}

fn check_odometer(car: Car, new: Point) {
  by_day = (odometer(car) + [new]).sorted_by(each => (each.day, each.miles))
  refuse_if(not by_day.map(each => each.miles).is_sorted(), 409)
}

fn is_named(orders: [Order], fault_id: Int) -> Bool {
  orders.any(order => order.lines.any(line => line.fault_id == some(fault_id)))
}

fn is_on_a_bill(car: Car, fault_id: Int) -> Bool {
  car.orders.any(
    order => order.bill is some(bill) and bill.quotes().any(line => line.fault_id == some(fault_id))
  )
}

// The reports that the order could name and doesn't, unless their part is on it.
pub fn other_faults(car: Car, order: Order) -> List<Int> {
  car.faults
    .filter(fault => {
      check_fault(car, order, fault.id) catch _ { return false }
      not is_named([order], fault.id) and not order.lines.any(line => some(line.part) == fault.part)
    })
    .map(fault => fault.id)
}

fn find_order(car: Car, id: Int) -> Int {
  car.orders.find_where(order => order.id == id) else fail Refused { status: 404 }
}

fn find_open(car: Car, id: Int) -> Int {
  at = find_order(car, id)
  refuse_if(car.orders[at].bill is not none, 409)
  at
}

fn remove_where<T>(edit records: List<T>, is_it: fn(T) -> Bool) {
  _ = records.remove(records.find_where(is_it) else fail Refused { status: 404 })
}

fn check_arrival(car: Car, arrived: Point) {
  for order in car.orders {
    closed_on = order.bill?.closed_on else fail Refused { status: 409 }
    refuse_if(arrived.day <= order.arrived.day or arrived.day < closed_on, 409)
  }

  check_odometer(car, arrived)
}

fn check_fault(car: Car, order: Order, fault_id: Int) {
  fault = car.faults.first_where(each => each.id == fault_id) else fail Refused { status: 400 }
  refuse_if(not order.came_with(fault), 409)
  refuse_if(not car.is_open(fault), 409)
}

fn Books.give(edit self, car_at: Int, cover: Cover) {
  @covers_given += 1
  @cars[car_at].covers.push(Cover { ..cover, id: @covers_given })
}

fn repair_faults(edit car: Car, at: Int) {
  for line in car.orders[at].lines.filter(each => each.work == "repair") {
    for fault in car.faults.filter(each => car.is_open(each)) {
      is_for_part = fault.part == some(line.part)
        and car.orders[at].closings.all(day => fault.reported.day <= day)
      is_named_for_part = car.orders[at].parts_naming(fault).has(line.part)
      if is_named_for_part or is_for_part { car.orders[at].repaired.push(fault.id) }
    }
  }
}

// The reports that this enters are numbered from `new_id`.
fn leave_faults(edit car: Car, at: Int, bill: Estimate, new_id: Int) {
  order = copy car.orders[at]
  for line in order.lines {
    is_settled =
      order.repairs_part(line.part) or order.repaired.any(id => some(id) == line.fault_id)
    if line.work == "repair" or (line.work == "diagnosis" and is_settled) { continue }

    Quoted { fault_id, first_reported: first, .. } = bill.quote_of(line.id)
    if car.faults.any(fault => some(fault.id) == fault_id and fault.is_dismissed) { continue }

    open = car.faults.filter(fault => car.is_open(fault))
    earliest = open
      .filter(fault => fault.part == some(line.part))
      .map(fault => (fault.reported.day, fault.reported.miles))
      .min()
    if earliest is some(found) and found <= (first.day, first.miles) { continue }

    if open.first_where(fault => some(fault.id) == fault_id) is some(judged)
        and judged.part is none {
      for edit fault in car.faults {
        if fault.id == judged.id { fault.part = line.part }
      }

      car.orders[at].given_parts.push(judged.id)
    } else {
      id = new_id + car.orders[at].entered.size
      car.faults.push(Fault { id, reported: first, part: line.part })
      car.orders[at].entered.push(id)
    }
  }
}

fn reopen(edit car: Car, at: Int) {
  Order { id, arrived, lines, closings, given_parts, entered, .. } = copy car.orders[at]
  car.orders[at] = Order { id, arrived, lines, closings }
  car.covers.retain(cover => cover.order_id != some(id))
  car.faults.retain(fault => fault.is_dismissed or not entered.has(fault.id))
  for edit fault in car.faults {
    if given_parts.has(fault.id) { fault.part = none }
  }
}

fn Books.close(edit self, car_at: Int, id: Int, day: Date, new_id: Int) {
  at = find_open(@cars[car_at], id)
  order = copy @cars[car_at].orders[at]
  refuse_if(day < order.arrived.day, 400)
  bill = Estimate { ..@cars[car_at].estimate(@plans, order), closed_on: day }
  @cars[car_at].orders[at].bill = bill
  @cars[car_at].orders[at].closings.push(day)

  repair_faults(edit @cars[car_at], at)
  leave_faults(edit @cars[car_at], at, bill, new_id)
  for plan in @plans.filter(each => each.kind == "repair_guarantee") {
    parts = plan.terms.parts.filter(part => order.repairs_part(part))
    if parts.is_empty() { continue }
    @give(car_at, Cover {
      plan_id: plan.id,
      start: Point { day, miles: order.arrived.miles },
      bought_on: order.arrived.day,
      parts,
      order_id: id,
    })
  }
}

// Takes the step, or fails with Refused and changes nothing. A record that it adds gets `new_id`.
pub fn Books.apply(edit self, car_at: Int, step: Step, new_id: Int) {
  edit car = @cars[car_at]
  match step {
    :add_plan(plan) => @plans.push(Plan { ..plan, id: new_id })
    :change_plan(id, terms) => for edit plan in @plans {
      if plan.id == id { plan.terms = terms }
    }
    :cover(cover) => @give(car_at, cover)
    :remove_cover(id) => remove_where(edit car.covers, cover => cover.id == id)
    :sell(sale) => {
      refuse_if(car.sales.any(other => other.day == sale.day), 409)
      car.sales.push(Sale { ..sale, id: new_id })
    }
    :remove_sale(id) => remove_where(edit car.sales, sale => sale.id == id)
    :read_odometer(reading) => {
      check_odometer(car, reading)
      car.readings.push(reading)
    }
    :report(fault) => {
      check_odometer(car, fault.reported)
      car.faults.push(Fault { ..fault, id: new_id })
    }
    :remove_fault(id) => {
      refuse_if(is_named(car.orders, id) or car.is_repaired(id) or is_on_a_bill(car, id), 409)
      remove_where(edit car.faults, fault => fault.id == id)
    }
    :dismiss(id) => {
      at = car.faults.find_where(fault => fault.id == id) else fail Refused { status: 404 }
      refuse_if(not car.is_open(car.faults[at]), 409)
      car.faults[at].is_dismissed = true
    }
    :arrive(arrived) => {
      check_arrival(car, arrived)
      car.orders.push(Order { id: new_id, arrived })
    }
    :correct_miles(id, miles) => {
      at = find_open(car, id)
      arrived = Point { day: car.orders[at].arrived.day, miles }
      check_odometer(Car { ..car, orders: car.orders.filter(order => order.id != id) }, arrived)
      order = car.orders[at]
      refuse_if(
        car.faults.any(fault => {
          is_in_use = car.is_open(fault) or is_named([order], fault.id)
          is_in_use and order.came_with(fault) and miles < fault.reported.miles
        }),
        409,
      )
      car.orders[at].arrived = arrived
    }
    :remove_order(id) => _ = car.orders.remove(find_open(car, id))
    :add_line(id, line) => {
      at = find_open(car, id)
      if line.fault_id is some(fault_id) { check_fault(car, car.orders[at], fault_id) }
      car.orders[at].lines.push(Line { ..line, id: new_id })
    }
    :change_work(id, line_id, work) => {
      at = find_open(car, id)
      edit line = car.orders[at].lines.first_where(each => each.id == line_id)
        else fail Refused { status: 404 }
      line.work = work
    }
    :remove_line(id, line_id) => {
      at = find_open(car, id)
      remove_where(edit car.orders[at].lines, line => line.id == line_id)
    }
    :close(id, day) => @close(car_at, id, day, new_id)
    :reopen(id) => {
      at = find_order(car, id)
      refuse_if(car.orders[at].bill is none or at != car.orders.size - 1, 409)
      reopen(edit car, at)
    }
  }
}

test "in the model, closing guarantees the repair, and reopening withdraws that" {
  terms = Terms { name: "Ours", deductible_cents: 0, parts: ["pump", "radio"] }
  plan = Plan {
    id: 1,
    kind: "repair_guarantee",
    months: 1,
    miles: 100,
    is_transferable: true,
    terms,
  }

  var books = Books { plans: [plan], cars: [Car { vin: "A", first_owner: "Ada" }] }
  books.apply(0, :arrive(point("2025-01-01", 500)), 7)
  books.apply(0, :add_line(7, Line { part: "pump", cents: 1 }), 1)
  books.apply(0, :close(7, point("2025-01-03", 0).day), 0)
  expect books.cars[0].covers == [
    Cover {
      id: 1,
      plan_id: 1,
      start: point("2025-01-03", 500),
      bought_on: point("2025-01-01", 0).day,
      parts: ["pump"],
      order_id: 7,
    },
  ]

  expect books.apply(0, :remove_line(7, 1), 0) fails Refused { status: 409 }

  books.apply(0, :reopen(7), 0)
  expect books.cars[0].covers.is_empty()
}
