// Puts the reasons for a choice of payer into words.
import json { Json }
import ./bill { Charge }
import ./choice { Verdict }
import ./coverage { Cents, Coverage, Exclusion, Kind, Plan, Repair }

pub type Reason =
  | part_not_covered
  | not_started
  | past_date_limit
  | past_mileage_limit
  | car_sold
  | outranked

pub data PassedOver is Json {
  coverage_id: Int,
  plan_id: Int,
  plan: Text,
  reason: Reason,
  explanation: Text,
}

fn dollars(cents: Cents) -> Text { "${(cents / 100).with_commas()}.{(cents % 100).zero_pad(2)}" }

table kind_in_words(kind: Kind) -> Str {
  :repair_guarantee   => "a repair guarantee"
  :factory_basic      => "a basic factory warranty"
  :factory_powertrain => "a powertrain warranty"
  :extended           => "an extended plan"
}

fn why_excluded(exclusion: Exclusion, repair: Repair) -> (Reason, Text) {
  on_day = "The fault was first reported on {repair.first_reported.day}"
  at_miles = "The fault was first reported at {repair.first_reported.miles.with_commas()} miles"
  match exclusion {
    :part_not_covered => (:part_not_covered, "It doesn't cover the part {repair.part}.")
    :not_started(start) => (:not_started, "It starts on {start}, after the car arrived.")
    :past_date_limit(last) => (:past_date_limit, "{on_day}, after its limit of {last}.")
    :past_mileage_limit(last) =>
      (:past_mileage_limit, "{at_miles}, past its limit of {last.with_commas()}.")
    :car_sold(sold) => (:car_sold, "{on_day}, and it ended when the car was sold on {sold}.")
  }
}

fn why_outranked(plan: Plan, payer: Plan) -> Text {
  because = if payer.kind != plan.kind {
    "{kind_in_words(payer.kind)} comes before {kind_in_words(plan.kind)}"
  } else if payer.deductible_cents != plan.deductible_cents {
    "it has the lower deductible"
  } else {
    "its coverage was recorded first"
  }

  "It covers this line too, but {payer.name} pays, because {because}."
}

pub spec fn gives(reason: Reason, verdict: Verdict) -> Bool {
  match reason {
    :part_not_covered => verdict is :excluded(:part_not_covered)
    :not_started => verdict is :excluded(:not_started(_))
    :past_date_limit => verdict is :excluded(:past_date_limit(_))
    :past_mileage_limit => verdict is :excluded(:past_mileage_limit(_))
    :car_sold => verdict is :excluded(:car_sold(_))
    :outranked => verdict is :outranked
  }
}

// Returns none for the coverage that pays.
pub fn passed_over(each: Coverage, verdict: Verdict, payer: Plan?, repair: Repair) -> PassedOver? {
  claim (result is none) == (verdict is :pays)
  claim if result is some(passed) {
    passed.coverage_id == each.id and gives(passed.reason, verdict)
  }

  (reason, explanation) = match verdict {
    :pays => return none
    :outranked =>
      (Reason.outranked, why_outranked(each.plan, payer else panic("another plan pays")))
    :excluded(exclusion) => why_excluded(exclusion, repair)
  }

  PassedOver {
    coverage_id: each.id,
    plan_id: each.plan.id,
    plan: each.plan.name,
    reason,
    explanation,
  }
}

pub fn who_pays(charge: Charge, repair: Repair) -> Text {
  plan = charge.choice.plan else return "No plan covers this line, so the customer pays."
  reported = repair.first_reported
  var text = "{plan.name} covers this fault, first reported on {reported.day}"
  text += " at {reported.miles.with_commas()} miles."
  if charge.customer_cents > 0 {
    text += " The customer pays {dollars(charge.customer_cents)} of its"
    text += " {dollars(plan.deductible_cents)} deductible here."
  }

  text
}
