// Whether a coverage applies to a repair, and if not, why. Nothing here reads the database.
import json { Json }
import sql { Row }
import time { Date }

// Where several coverages apply, the kind with the lowest rank pays, unless a guarantee or factory
// warranty among them has no deductible (choice.stet).
pub table Kind       | rank: Int {
  repair_guarantee   | 1
  factory_basic      | 2
  factory_powertrain | 3
  extended           | 4
}

claim Kind.repair_guarantee.rank
  < Kind.factory_basic.rank
  < Kind.factory_powertrain.rank
  < Kind.extended.rank

pub Kind is Json, Row

pub type Cents = Int where 0 <= it <= 1_000_000_000

// A point in a car's life.
pub data Reading is Json, Row { day: Date, miles: Int }

// A plan, as the payer of a line.
pub data Plan is Json, Row { id: Int, name: Text, kind: Kind, deductible_cents: Cents }

// One car's contract under a plan. A car can have several under one plan, such as the guarantees of
// two repairs. The last day and the last mile are both covered, and none means no limit.
pub data Coverage {
  id: Int,
  plan: Plan,
  parts: List<Text>,
  starts_on: Date,
  bought_on: Date,
  last_day: Date? = none,
  last_mile: Int? = none,
  ended_by_sale_on: Date? = none,
}

pub fn Coverage.begins_on(self) -> Date {
  claim result == @starts_on or result == @bought_on
  claim result >= @starts_on and result >= @bought_on

  max(@starts_on, @bought_on)
}

// Whether the coverages of each plan all give it the same terms, so that it has one deductible.
pub spec fn agree_on_terms(coverages: [Coverage]) -> Bool {
  every a in coverages {
    every b in coverages { a.plan.id != b.plan.id or a.plan == b.plan }
  }
}

// Whether their ids rise, so that no two share one.
pub spec fn are_in_recorded_order(coverages: [Coverage]) -> Bool {
  every i, a in coverages {
    every j, b in coverages { i >= j or a.id < b.id }
  }
}

// The facts about a repair line that decide who covers it.
pub data Repair { part: Text, arrived_on: Date, first_reported: Reading }

// Each case holds the limit that the repair is outside.
pub type Exclusion =
  | part_not_covered
  | not_started(Date)
  | reported_before_plan(Date)
  | past_date_limit(Date)
  | past_mileage_limit(Int)
  | car_sold(Date)

// The rule, for claims. The beginning is judged by the visit, and for an extended plan by the
// fault's first report too. Every end is judged by that report.
pub spec fn covers(coverage: Coverage, repair: Repair) -> Bool {
  reported = repair.first_reported
  coverage.parts.has(repair.part)
    and coverage.begins_on() <= repair.arrived_on
    and (coverage.plan.kind is not :extended or coverage.begins_on() <= reported.day)
    and (if coverage.last_day is some(last) { reported.day <= last } else { true })
    and (if coverage.last_mile is some(last) { reported.miles <= last } else { true })
    and (if coverage.ended_by_sale_on is some(sold) { reported.day < sold } else { true })
}

pub spec fn is_true_of(exclusion: Exclusion, coverage: Coverage, repair: Repair) -> Bool {
  reported = repair.first_reported
  match exclusion {
    :part_not_covered => not coverage.parts.has(repair.part)
    :not_started(start) => coverage.begins_on() == start and repair.arrived_on < start
    :reported_before_plan(start) =>
      coverage.plan.kind is :extended and coverage.begins_on() == start and reported.day < start
    :past_date_limit(last) => coverage.last_day == some(last) and reported.day > last
    :past_mileage_limit(last) => coverage.last_mile == some(last) and reported.miles > last
    :car_sold(sold) => coverage.ended_by_sale_on == some(sold) and reported.day >= sold
  }
}

// Returns why the coverage doesn't apply, or none if it does.
pub fn Coverage.exclusion(self, repair: Repair) -> Exclusion? {
  claim (result is none) == covers(self, repair)
  claim if result is some(exclusion) { is_true_of(exclusion, self, repair) }

  (reported, start) = (repair.first_reported, @begins_on())
  if not @parts.has(repair.part) { return :part_not_covered }
  if repair.arrived_on < start { return :not_started(start) }
  if @plan.kind is :extended and reported.day < start { return :reported_before_plan(start) }
  if @last_day is some(last) and reported.day > last { return :past_date_limit(last) }
  if @last_mile is some(last) and reported.miles > last { return :past_mileage_limit(last) }
  if @ended_by_sale_on is some(sold) and reported.day >= sold { return :car_sold(sold) }
  none
}

// Nobody loses coverage by reporting a fault sooner, or by coming in for the repair later, unless
// the report then comes before an extended plan began.
pub proof fn early_report_and_late_repair_are_safe(coverage: Coverage, a: Repair, b: Repair) {
  require b.part == a.part, b.arrived_on >= a.arrived_on
  require b.first_reported.day <= a.first_reported.day
  require b.first_reported.miles <= a.first_reported.miles
  claim if coverage.exclusion(a) is none {
    if coverage.plan.kind is :extended and b.first_reported.day < coverage.begins_on() {
      coverage.exclusion(b) is some(:reported_before_plan(_))
    } else {
      coverage.exclusion(b) is none
    }
  }
}

// Returns the day that ends a coverage which isn't transferable. `handovers` are the days when the
// car changed hands, so a sale to its own owner isn't among them. A coverage that's bought on such
// a day is the new owner's, so that day doesn't count.
pub fn first_handover_after(bought_on: Date, handovers: [Date]) -> Date? {
  claim (result is none) == every day in handovers { day <= bought_on }
  claim if result is some(first) {
    handovers.has(first)
      and first > bought_on
      and every day in handovers { day <= bought_on or first <= day }
  }

  handovers.filter(day => day > bought_on).min()
}
