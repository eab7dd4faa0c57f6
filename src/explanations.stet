// Puts the reasons for a choice of payer into words.
import json { Json }
import ./bill { Charge }
import ./choice { Verdict }
import ./coverage { Cents, Coverage, Exclusion, Kind, Plan, Repair, covers, is_true_of }

pub type Reason =
  | part_not_covered
  | not_started
  | reported_before_plan
  | past_date_limit
  | past_mileage_limit
  | car_sold
  | outranked

pub data PassedOver is Json {
  coverage_id: Int,
  plan_id: Int,
  plan: Text,
  reason: Reason,
  explanation: Text,
}

// ## What makes a reason true
// For claims. Each sentence stands beside the facts that it states.

spec fn name_of(kind: Kind) -> Str {
  match kind {
    :repair_guarantee => "a repair guarantee"
    :factory_basic => "a basic factory warranty"
    :factory_powertrain => "a powertrain warranty"
    :extended => "an extended plan"
  }
}

spec fn says_what_outranked(says: Str, each: Coverage, payer: Coverage) -> Bool {
  (own, other) = (each.plan, payer.plan)
  start = "It covers this line too, but {other.name} pays, because"
  if other.kind.rank > own.kind.rank {
    choice.is_free_warranty(other)
      and own.deductible_cents > 0
      and says == "{start} it has no deductible and this plan has one."
  } else if other.kind != own.kind {
    other.kind.rank < own.kind.rank
      and says == "{start} {name_of(other.kind)} comes before {name_of(own.kind)}."
  } else if other.deductible_cents < own.deductible_cents {
    says == "{start} it has the lower deductible."
  } else {
    other.deductible_cents == own.deductible_cents
      and payer.id < each.id
      and says == "{start} its coverage was recorded first."
  }
}

// Whether `passed` names this coverage, and both its reason and its sentence are true of it.
pub spec fn is_true_reason(
  passed: PassedOver,
  each: Coverage,
  payer: Coverage?,
  repair: Repair,
) -> Bool {
  (says, reported) = (passed.explanation, repair.first_reported)
  on_day = "The fault was first reported on {reported.day}"
  at_miles = "The fault was first reported at {reported.miles.with_commas()} miles"
  passed.coverage_id == each.id
    and passed.plan_id == each.plan.id
    and passed.plan == each.plan.name
    and match passed.reason {
      :part_not_covered =>
        not each.parts.has(repair.part) and says == "It doesn't cover the part {repair.part}."
      :not_started => repair.arrived_on < each.begins_on()
        and says == "It starts on {each.begins_on()}, after the car arrived."
      :reported_before_plan => each.plan.kind is :extended
        and reported.day < each.begins_on()
        and says == "{on_day}, before the plan began on {each.begins_on()}."
      :past_date_limit => each.last_day is some(last)
        and reported.day > last
        and says == "{on_day}, after its limit of {last}."
      :past_mileage_limit => each.last_mile is some(last)
        and reported.miles > last
        and says == "{at_miles}, past its limit of {last.with_commas()}."
      :car_sold => each.ended_by_sale_on is some(sold)
        and reported.day >= sold
        and says == "{on_day}, and it ended when the car was sold on {sold}."
      :outranked =>
        covers(each, repair) and payer is some(winner) and says_what_outranked(says, each, winner)
    }
}

// ## The words

fn dollars(cents: Cents) -> Text { "${(cents / 100).with_commas()}.{(cents % 100).zero_pad(2)}" }

table kind_in_words(kind: Kind) -> Str {
  :repair_guarantee   => "a repair guarantee"
  :factory_basic      => "a basic factory warranty"
  :factory_powertrain => "a powertrain warranty"
  :extended           => "an extended plan"
}

fn why_excluded(exclusion: Exclusion, repair: Repair) -> (Reason, Text) {
  on_day = "The fault was first reported on {repair.first_reported.day}"
  at_miles = "The fault was first reported at {repair.first_reported.miles.with_commas()} miles"
  match exclusion {
    :part_not_covered => (:part_not_covered, "It doesn't cover the part {repair.part}.")
    :not_started(start) => (:not_started, "It starts on {start}, after the car arrived.")
    :reported_before_plan(start) =>
      (:reported_before_plan, "{on_day}, before the plan began on {start}.")
    :past_date_limit(last) => (:past_date_limit, "{on_day}, after its limit of {last}.")
    :past_mileage_limit(last) =>
      (:past_mileage_limit, "{at_miles}, past its limit of {last.with_commas()}.")
    :car_sold(sold) => (:car_sold, "{on_day}, and it ended when the car was sold on {sold}.")
  }
}

fn why_outranked(plan: Plan, payer: Plan) -> Text {
  because = if payer.kind.rank > plan.kind.rank {
    "it has no deductible and this plan has one"
  } else if payer.kind != plan.kind {
    "{kind_in_words(payer.kind)} comes before {kind_in_words(plan.kind)}"
  } else if payer.deductible_cents != plan.deductible_cents {
    "it has the lower deductible"
  } else {
    "its coverage was recorded first"
  }

  "It covers this line too, but {payer.name} pays, because {because}."
}

// Returns none for the coverage that pays.
pub fn passed_over(
  each: Coverage,
  verdict: Verdict,
  payer: read Coverage?,
  repair: Repair,
) -> PassedOver? {
  proved require if verdict is :excluded(exclusion) { is_true_of(exclusion, each, repair) }
  proved require if verdict is :outranked {
    covers(each, repair) and payer is some(winner) and choice.comes_before(winner, each)
  }

  claim (result is none) == (verdict is :pays)
  claim if result is some(passed) { is_true_reason(passed, each, payer, repair) }

  (reason, explanation) = match verdict {
    :pays => return none
    :outranked =>
      (Reason.outranked, why_outranked(each.plan, payer?.plan else panic("another plan pays")))
    :excluded(exclusion) => why_excluded(exclusion, repair)
  }

  PassedOver {
    coverage_id: each.id,
    plan_id: each.plan.id,
    plan: each.plan.name,
    reason,
    explanation,
  }
}

pub fn who_pays(charge: Charge, repair: Repair) -> Text {
  plan = charge.choice.plan else return "No plan covers this line, so the customer pays."
  reported = repair.first_reported
  var text = "{plan.name} covers this fault, first reported on {reported.day}"
  text += " at {reported.miles.with_commas()} miles."
  if charge.customer_cents > 0 {
    text += " The customer pays {dollars(charge.customer_cents)} of its"
    text += " {dollars(plan.deductible_cents)} deductible here."
  }

  text
}
