// Counts the hard cases that the drawn histories reach, in the model alone.
import time { Date }
import ../books
import ../model { Car, Order, Plan, Point }
import ./drawing { run_history, seeds }

// Names what's notable about a coverage that was passed over.
fn cases_in_passing(
  plans: [Plan],
  car: Car,
  order: Order,
  line: model.Priced,
  passed: model.Passed,
) -> List<Text> {
  cover = car.covers.first_where(each => each.id == passed.coverage_id) else panic("it's the car's")
  (limits, reported) = (cover.listed(plans), line.first_reported)
  var cases: List<Text> = [passed.reason]
  is_sold_since_start = car.sales.any(sale => limits.starts_on < sale.day <= reported.day)
  if passed.reason == "car_sold" and not is_sold_since_start {
    cases.push("sold before it started")
  }

  if passed.reason == "not_started" and limits.starts_on <= order.arrived.day {
    cases.push("bought since the arrival")
  }

  if passed.reason == "outranked" and line.payer is some(payer) {
    (own, other) = (model.plan_of(plans, passed.plan_id), model.plan_of(plans, payer.plan_id))
    if own.kind == "repair_guarantee" and other.kind != own.kind {
      cases.push("outranked by a free warranty")
    }

    if own.terms.deductible_cents == 0 and other.terms.deductible_cents > 0 {
      cases.push("free, but still last")
    }
  }

  cases
}

// Names what's notable about the car's open order, if it has one.
fn cases_in(plans: [Plan], car: Car) -> List<Text> {
  order = car.orders.first_where(each => each.bill is none) else return []
  estimate = car.estimate(plans, order)
  var cases = estimate.plans.map(share => "{share.plan.kind} pays")
  for fault in car.faults {
    if fault.reported.day == order.arrived.day and fault.reported.miles > order.arrived.miles {
      cases.push("reported later on the day of arrival")
    }
  }

  for line in estimate.lines {
    cases += line.passed_over.flat_map(passed => cases_in_passing(plans, car, order, line, passed))
    payer = car.covers.first_where(cover => some(cover.id) == line.payer?.coverage_id) else continue
    (limits, reported) = (payer.listed(plans), line.first_reported)
    plan = model.plan_of(plans, payer.plan_id)
    (is_personal, began) = (not plan.is_transferable, max(limits.starts_on, limits.bought_on))
    for (name, is_so) in [
      ("reported before it began", reported.day < began),
      ("reported as an extended plan began", plan.kind == "extended" and reported.day == began),
      ("reported on the last day", limits.last_day == some(reported.day)),
      ("reported at the last mile", limits.last_mile == some(reported.miles)),
      ("arrived after the last day", limits.last_day is some(last) and order.arrived.day > last),
      ("arrived past the last mile", limits.last_mile is some(last) and order.arrived.miles > last),
      ("started on the day of a sale", car.sales.any(sale => sale.day == limits.starts_on)),
      (
        "bought on the day of a sale",
        is_personal and car.sales.any(sale => sale.day == limits.bought_on),
      ),
      (
        "bought by a later owner than it started under",
        is_personal
          and car.sales.any(
            sale => limits.starts_on < sale.day <= min(limits.bought_on, reported.day)
          ),
      ),
      (
        "sold to its holder",
        is_personal and car.sales.any(sale => limits.bought_on < sale.day <= reported.day),
      ),
      (
        "sold since the report",
        car.sales.any(sale => reported.day < sale.day <= order.arrived.day),
      ),
      ("guaranteed by an earlier order", payer.order_id is not none),
      (
        "shares a deductible with another coverage",
        line.customer_cents > 0 and estimate.lines.any(other => {
          other.payer?.plan_id == some(payer.plan_id) and other.payer != line.payer
        }),
      ),
    ] {
      if is_so { cases.push(name) }
    }
  }

  cases
}

// Names what's notable about the reports that the car's last order is judged by, or has settled.
fn cases_in_reports(plans: [Plan], car: Car) -> List<Text> {
  order = car.orders.last() else return []
  estimate = car.estimate(plans, order)
  var cases = List<Text>()
  for line in order.lines {
    first_id = estimate.quote_of(line.id).fault_id
    first = car.faults.first_where(fault => some(fault.id) == first_id) else continue
    if line.fault_id is none { cases.push("judged by a report that it doesn't name") }
    if line.fault_id is some(named) and named != first.id { cases.push("named a later report") }
    if first.is_dismissed and order.bill is none { cases.push("judged by a dismissed report") }
    if car.orders.any(each => each.entered.has(first.id)) {
      cases.push("judged by an earlier visit")
    }
  }

  for fault in car.faults {
    if order.given_parts.has(fault.id) { cases.push("a report takes a part") }
    if order.entered.has(fault.id) and fault.reported != order.arrived {
      cases.push("an earlier report is copied")
    }

    if order.repaired.has(fault.id) and not order.came_with(fault) {
      cases.push("a report from the visit is repaired")
    }
  }

  cases
}

// Names what's notable about the reports that the car's last order names for its lines' parts.
fn cases_in_naming(plans: [Plan], car: Car) -> List<Text> {
  order = car.orders.last() else return []
  estimate = car.estimate(plans, order)
  var cases = List<Text>()
  for line in order.lines {
    first = estimate.quote_of(line.id)
    for fault in car.faults {
      if line.fault_id == some(fault.id) or fault.part == some(line.part) { continue }
      if not order.parts_naming(fault).has(line.part) { continue }

      is_first = first.fault_id == some(fault.id)
      is_named_by_repair =
        order.lines.any(each => each.work == "repair" and each.fault_id == some(fault.id))
      for (name, is_so) in [
        ("judged by another line's report", is_first and fault.part is none),
        ("judged by another part's report", is_first and fault.part is not none),
        ("put off, and judged by another line's report", is_first and line.work == "deferred"),
        (
          "another line's report is dismissed",
          fault.is_dismissed and order.bill is none and first.fault_id is none,
        ),
        (
          "repairs another line's report",
          line.work == "repair" and order.repaired.has(fault.id) and not is_named_by_repair,
        ),
      ] {
        if is_so { cases.push(name) }
      }
    }
  }

  cases
}

// Names what's notable about closing the car's open order with this day.
fn cases_in_closing(plans: [Plan], car: Car, day: Date) -> List<Text> {
  order = car.orders.first_where(each => each.bill is none) else return []
  estimate = car.estimate(plans, order)
  var cases = List<Text>()
  for line in order.lines.filter(each => not order.repairs_part(each.part)) {
    first_id = estimate.quote_of(line.id).fault_id
    if car.faults.any(fault => some(fault.id) == first_id and fault.is_dismissed) {
      cases.push("a dismissed fault isn't kept")
    }
  }

  for fault in car.faults.filter(each => car.is_open(each) and each.reported.day <= day) {
    is_for_repair = fault.part is some(part) and order.repairs_part(part)
    if is_for_repair and order.closings.any(earlier => earlier < fault.reported.day) {
      cases.push("reported since an earlier closing")
    }
  }

  cases
}

// Names what reopening the car's last order has to undo.
fn cases_in_reopening(car: Car) -> List<Text> {
  order = car.orders.last() else return []
  car.faults.filter_map(fault => {
    if order.repaired.has(fault.id) { return "a repair is undone" }
    if order.given_parts.has(fault.id) { return "a part is taken back" }
    if not order.entered.has(fault.id) { return none }
    if fault.is_dismissed { "a dismissal outlasts a reopening" } else { "a report is withdrawn" }
  })
}

// Names what's notable about correcting the car's open order to these miles.
fn cases_in_correcting(plans: [Plan], car: Car, id: Int, miles: Int) -> List<Text> {
  order = car.orders.first_where(each => each.id == id and each.bill is none) else return []
  (day, readings) = (order.arrived.day, books.odometer(car))
  if readings.any(each => each.day < day and each.miles > miles) { return ["corrected too low"] }
  if readings.any(each => each.day > day and each.miles < miles) { return ["corrected too high"] }

  corrected = Order { ..order, arrived: Point { day, miles } }
  crossed = car.faults.filter(fault => order.came_with(fault) and not corrected.came_with(fault))
  if crossed.any(fault => not order.parts_naming(fault).is_empty()) {
    return ["stopped by a named report"]
  }

  if crossed.any(fault => car.is_open(fault)) { return ["stopped by an open report"] }

  var cases = List<Text>()
  if not crossed.is_empty() { cases.push("corrected below a report that has ended") }
  if car.estimate(plans, corrected).plans != car.estimate(plans, order).plans {
    cases.push("a correction changes who pays")
  }

  for fault in car.faults {
    if not order.came_with(fault) and corrected.came_with(fault) {
      cases.push("corrected up to a report")
    }
  }

  cases
}

// Otherwise a change to the drawing could leave histories.tests comparing empty orders.
test "the drawn histories reach each of the hard cases" {
  var counts = Map<Text, Int>(), id = 0
  for seed in 0..seeds {
    var reached = Set<Text>()
    _ = run_history(seed, (all, car_at, step) => {
      id += 200  // A closing can enter a report for each of its lines.
      covers = all.cars[car_at].covers.size
      if_done: List<Text> = match step {
        :close(_, day) => cases_in_closing(all.plans, all.cars[car_at], day)
        :reopen(_) => cases_in_reopening(all.cars[car_at])
        else => []
      }

      if step is :correct_miles(order_id, miles) {
        reached.extend(cases_in_correcting(all.plans, all.cars[car_at], order_id, miles))
      }

      all.apply(car_at, step, id) catch _ { return }
      if step is :reopen(_) and all.cars[car_at].covers.size < covers {
        reached.add("a guarantee is withdrawn")
      }

      car = all.cars[car_at]
      reached.extend(cases_in(all.plans, car) + cases_in_reports(all.plans, car) + if_done)
      reached.extend(cases_in_naming(all.plans, car))
    })

    for case in reached { counts.increment(case) }
  }

  // There are 4 kinds, 7 reasons, the 43 cases above and the guarantee's withdrawal.
  expect counts.size == 55
  expect counts.filter((_, histories) => histories < 4).is_empty()
}
