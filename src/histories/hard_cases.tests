// Counts the hard cases that the drawn histories reach, in the model alone.
import time { Date }
import ../books { Books, Step }
import ../model { Car, Order, Plan, Point }
import ./drawing { run_history, seeds }

// The histories have to reach every one of these.
type HardCase =
  // Each kind of plan pays
  | repair_guarantee_pays
  | factory_basic_pays
  | factory_powertrain_pays
  | extended_pays
  // Each reason is given
  | part_not_covered
  | not_started
  | reported_before_plan
  | past_date_limit
  | past_mileage_limit
  | car_sold
  | outranked
  // A coverage that is passed over
  | sold_before_it_started
  | bought_since_arrival
  | outranked_by_free_warranty
  | free_but_still_last
  // The coverage that pays, and the open order
  | reported_later_on_day_of_arrival
  | reported_before_it_began
  | reported_as_extended_plan_began
  | reported_on_last_day
  | reported_at_last_mile
  | arrived_after_last_day
  | arrived_past_last_mile
  | started_on_day_of_sale
  | bought_on_day_of_sale
  | bought_by_later_owner
  | sold_to_its_holder
  | sold_since_report
  | guaranteed_by_earlier_order
  | shares_deductible_with_another_coverage
  // The reports that judge an order's lines, or that it has settled
  | judged_by_unnamed_report
  | named_later_report
  | judged_by_dismissed_report
  | judged_by_earlier_visit
  | report_takes_part
  | earlier_report_copied
  | report_from_visit_repaired
  // A report that another line names
  | judged_by_another_lines_report
  | judged_by_another_parts_report
  | put_off_and_judged_by_another_lines_report
  | another_lines_report_dismissed
  | repairs_another_lines_report
  // Closing
  | dismissed_fault_not_kept
  | reported_since_earlier_closing
  // Reopening
  | repair_undone
  | part_taken_back
  | dismissal_outlasts_reopening
  | report_withdrawn
  | guarantee_withdrawn
  // Correcting
  | corrected_too_low
  | corrected_too_high
  | stopped_by_named_report
  | stopped_by_open_report
  | corrected_below_report_that_has_ended
  | correction_changes_who_pays
  | corrected_up_to_report

fn case_called(name: Str) -> HardCase {
  HardCase.from_name(name) else panic("HardCase lacks that one")
}

fn those_that_hold(conditions: [(HardCase, Bool)]) -> List<HardCase> {
  conditions.filter(((_, holds)) => holds).map(((case, _)) => case)
}

// ## Recognizing them

// Names what's notable about a coverage that was passed over.
fn cases_in_passing(
  plans: [Plan],
  car: Car,
  order: Order,
  line: model.Priced,
  passed: model.Passed,
) -> List<HardCase> {
  cover = car.covers.first_where(each => each.id == passed.coverage_id) else panic("it's the car's")
  (limits, reported) = (cover.listed(plans), line.first_reported)
  var cases: List<HardCase> = [case_called(passed.reason)]
  is_sold_since_start = car.sales.any(sale => limits.starts_on < sale.day <= reported.day)
  if passed.reason == "car_sold" and not is_sold_since_start { cases.push(:sold_before_it_started) }

  if passed.reason == "not_started" and limits.starts_on <= order.arrived.day {
    cases.push(:bought_since_arrival)
  }

  if passed.reason == "outranked" and line.payer is some(payer) {
    (own, other) = (model.plan_of(plans, passed.plan_id), model.plan_of(plans, payer.plan_id))
    if own.kind == "repair_guarantee" and other.kind != own.kind {
      cases.push(:outranked_by_free_warranty)
    }

    if own.terms.deductible_cents == 0 and other.terms.deductible_cents > 0 {
      cases.push(:free_but_still_last)
    }
  }

  cases
}

// Names what's notable about the car's open order, if it has one.
fn cases_in_estimate(plans: [Plan], car: Car) -> List<HardCase> {
  order = car.orders.first_where(each => each.bill is none) else return []
  estimate = car.estimate(plans, order)
  var cases = estimate.plans.map(share => case_called("{share.plan.kind}_pays"))
  for fault in car.faults {
    if fault.reported.day == order.arrived.day and fault.reported.miles > order.arrived.miles {
      cases.push(:reported_later_on_day_of_arrival)
    }
  }

  for line in estimate.lines {
    cases += line.passed_over.flat_map(passed => cases_in_passing(plans, car, order, line, passed))
    payer = car.covers.first_where(cover => some(cover.id) == line.payer?.coverage_id) else continue
    (limits, reported) = (payer.listed(plans), line.first_reported)
    plan = model.plan_of(plans, payer.plan_id)
    (is_personal, began) = (not plan.is_transferable, max(limits.starts_on, limits.bought_on))
    cases += those_that_hold([
      (:reported_before_it_began, reported.day < began),
      (:reported_as_extended_plan_began, plan.kind == "extended" and reported.day == began),
      (:reported_on_last_day, limits.last_day == some(reported.day)),
      (:reported_at_last_mile, limits.last_mile == some(reported.miles)),
      (:arrived_after_last_day, limits.last_day is some(last) and order.arrived.day > last),
      (:arrived_past_last_mile, limits.last_mile is some(last) and order.arrived.miles > last),
      (:started_on_day_of_sale, car.sales.any(sale => sale.day == limits.starts_on)),
      (:bought_on_day_of_sale, is_personal and car.sales.any(sale => sale.day == limits.bought_on)),
      (
        :bought_by_later_owner,
        is_personal
          and car.sales.any(
            sale => limits.starts_on < sale.day <= min(limits.bought_on, reported.day)
          ),
      ),
      (
        :sold_to_its_holder,
        is_personal and car.sales.any(sale => limits.bought_on < sale.day <= reported.day),
      ),
      (:sold_since_report, car.sales.any(sale => reported.day < sale.day <= order.arrived.day)),
      (:guaranteed_by_earlier_order, payer.order_id is not none),
      (
        :shares_deductible_with_another_coverage,
        line.customer_cents > 0 and estimate.lines.any(other => {
          other.payer?.plan_id == some(payer.plan_id) and other.payer != line.payer
        }),
      ),
    ])
  }

  cases
}

// Names what's notable about the reports that the car's last order is judged by, or has settled.
fn cases_in_reports(plans: [Plan], car: Car) -> List<HardCase> {
  order = car.orders.last() else return []
  estimate = car.estimate(plans, order)
  var cases = List<HardCase>()
  for line in order.lines {
    first_id = estimate.quote_of(line.id).fault_id
    first = car.faults.first_where(fault => some(fault.id) == first_id) else continue
    if line.fault_id is none { cases.push(:judged_by_unnamed_report) }
    if line.fault_id is some(named) and named != first.id { cases.push(:named_later_report) }
    if first.is_dismissed and order.bill is none { cases.push(:judged_by_dismissed_report) }
    if car.orders.any(each => each.entered.has(first.id)) { cases.push(:judged_by_earlier_visit) }
  }

  for fault in car.faults {
    if order.given_parts.has(fault.id) { cases.push(:report_takes_part) }
    if order.entered.has(fault.id) and fault.reported != order.arrived {
      cases.push(:earlier_report_copied)
    }

    if order.repaired.has(fault.id) and not order.came_with(fault) {
      cases.push(:report_from_visit_repaired)
    }
  }

  cases
}

// Names what's notable about the reports that the car's last order names for its lines' parts.
fn cases_in_naming(plans: [Plan], car: Car) -> List<HardCase> {
  order = car.orders.last() else return []
  estimate = car.estimate(plans, order)
  var cases = List<HardCase>()
  for line in order.lines {
    first = estimate.quote_of(line.id)
    for fault in car.faults {
      if line.fault_id == some(fault.id) or fault.part == some(line.part) { continue }
      if not order.parts_naming(fault).has(line.part) { continue }

      is_first = first.fault_id == some(fault.id)
      is_named_by_repair =
        order.lines.any(each => each.work == "repair" and each.fault_id == some(fault.id))
      cases += those_that_hold([
        (:judged_by_another_lines_report, is_first and fault.part is none),
        (:judged_by_another_parts_report, is_first and fault.part is not none),
        (:put_off_and_judged_by_another_lines_report, is_first and line.work == "deferred"),
        (
          :another_lines_report_dismissed,
          fault.is_dismissed and order.bill is none and first.fault_id is none,
        ),
        (
          :repairs_another_lines_report,
          line.work == "repair" and order.repaired.has(fault.id) and not is_named_by_repair,
        ),
      ])
    }
  }

  cases
}

// Names what's notable about closing the car's open order with this day.
fn cases_in_closing(plans: [Plan], car: Car, day: Date) -> List<HardCase> {
  order = car.orders.first_where(each => each.bill is none) else return []
  estimate = car.estimate(plans, order)
  var cases = List<HardCase>()
  for line in order.lines.filter(each => not order.repairs_part(each.part)) {
    first_id = estimate.quote_of(line.id).fault_id
    if car.faults.any(fault => some(fault.id) == first_id and fault.is_dismissed) {
      cases.push(:dismissed_fault_not_kept)
    }
  }

  for fault in car.faults.filter(each => car.is_open(each) and each.reported.day <= day) {
    is_for_repair = fault.part is some(part) and order.repairs_part(part)
    if is_for_repair and order.closings.any(earlier => earlier < fault.reported.day) {
      cases.push(:reported_since_earlier_closing)
    }
  }

  cases
}

// Names what reopening the car's last order has to undo.
fn cases_in_reopening(car: Car) -> List<HardCase> {
  order = car.orders.last() else return []
  car.faults.filter_map(fault => {
    if order.repaired.has(fault.id) { return HardCase.repair_undone }
    if order.given_parts.has(fault.id) { return :part_taken_back }
    if not order.entered.has(fault.id) { return none }
    if fault.is_dismissed { HardCase.dismissal_outlasts_reopening } else { :report_withdrawn }
  })
}

// Names what's notable about correcting the car's open order to these miles.
fn cases_in_correcting(plans: [Plan], car: Car, id: Int, miles: Int) -> List<HardCase> {
  order = car.orders.first_where(each => each.id == id and each.bill is none) else return []
  (day, readings) = (order.arrived.day, books.odometer(car))
  if readings.any(each => each.day < day and each.miles > miles) { return [:corrected_too_low] }
  if readings.any(each => each.day > day and each.miles < miles) { return [:corrected_too_high] }

  corrected = Order { ..order, arrived: Point { day, miles } }
  crossed = car.faults.filter(fault => order.came_with(fault) and not corrected.came_with(fault))
  if crossed.any(fault => not order.parts_naming(fault).is_empty()) {
    return [:stopped_by_named_report]
  }

  if crossed.any(fault => car.is_open(fault)) { return [:stopped_by_open_report] }

  var cases = List<HardCase>()
  if not crossed.is_empty() { cases.push(:corrected_below_report_that_has_ended) }
  if car.estimate(plans, corrected).plans != car.estimate(plans, order).plans {
    cases.push(:correction_changes_who_pays)
  }

  for fault in car.faults {
    if not order.came_with(fault) and corrected.came_with(fault) {
      cases.push(:corrected_up_to_report)
    }
  }

  cases
}

// ## Counting them

// Takes a step, and returns the cases that it reaches. Only a correction counts if it's refused.
fn take_step(edit all: Books, car_at: Int, step: Step, new_id: Int) -> List<HardCase> {
  before = copy all.cars[car_at]
  in_step: List<HardCase> = match step {
    :close(_, day) => cases_in_closing(all.plans, before, day)
    :reopen(_) => cases_in_reopening(before)
    :correct_miles(id, miles) => cases_in_correcting(all.plans, before, id, miles)
    else => []
  }

  all.apply(car_at, step, new_id) catch _ {
    return if step is :correct_miles(_, _) { in_step } else { [] }
  }

  car = all.cars[car_at]
  is_withdrawn = step is :reopen(_) and car.covers.size < before.covers.size
  in_step
    + those_that_hold([(:guarantee_withdrawn, is_withdrawn)])
    + cases_in_estimate(all.plans, car)
    + cases_in_reports(all.plans, car)
    + cases_in_naming(all.plans, car)
}

// Otherwise a change to the drawing could leave histories.tests comparing empty orders.
test "each hard case is reached by at least four of the drawn histories" {
  var histories = List<Set<HardCase>>(), id = 0
  for seed in 0..seeds {
    var reached = Set<HardCase>()
    _ = run_history(seed, (all, car_at, step) => {
      id += 200  // A closing can enter a report for each of its lines.
      reached.extend(take_step(edit all, car_at, step, id))
    })

    histories.push(reached)
  }

  too_rare = HardCase.all.filter(case => histories.count(reached => reached.has(case)) < 4)
  expect too_rare == []
}
