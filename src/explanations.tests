import ./examples { day, repair, warranty }

fn said(each: Coverage, fixing: Repair, rival: Coverage = warranty(0)) -> Text {
  chosen = choice.choose([each, rival], fixing)
  payer = if chosen.verdicts[1] is :pays { some(rival) } else { none }
  passed = passed_over(each, chosen.verdicts[0], payer, fixing) else return "pays"
  "{passed.reason}: {passed.explanation}"
}

test "an exclusion gives the fact and the limit" {
  basic = warranty(1)
  expect said(basic, repair("tire")) == "part_not_covered: It doesn't cover the part tire."
  expect said(basic, repair("pump", "2024-01-14"))
    == "not_started: It starts on 2024-01-15, after the car arrived."
  expect said(basic, repair("pump", "2027-01-16"))
    == "past_date_limit: The fault was first reported on 2027-01-16, after its limit of 2027-01-15."
  expect said(basic, repair("pump", miles: 36_001))
    == "past_mileage_limit: The fault was first reported at 36,001 miles, past its limit of 36,000."
  expect said(Coverage { ..basic, ended_by_sale_on: day("2025-03-01") }, repair("pump"))
    == "car_sold: The fault was first reported on 2025-06-01, and it ended when the car was sold on 2025-03-01."
}

test "a plan that's outranked is told what decided it" {
  start = "outranked: It covers this line too, but Plan 0 pays, because"
  expect said(warranty(1, :extended), repair("pump"))
    == "{start} a basic factory warranty comes before an extended plan."
  expect said(warranty(1, :factory_basic, 1), repair("pump"))
    == "{start} it has the lower deductible."
  expect said(warranty(1, :repair_guarantee, 1), repair("pump"))
    == "{start} it has no deductible and this plan has one."
  expect said(warranty(1, :factory_powertrain, 1), repair("pump"))
    == "{start} a basic factory warranty comes before a powertrain warranty."
  expect said(warranty(1), repair("pump")) == "{start} its coverage was recorded first."
  expect said(warranty(1, :repair_guarantee), repair("pump")) == "pays"
}

test "a line says who pays, and what goes toward a deductible" {
  items = ["pump", "radio", "tire"].map(part => bill.Item { repair: repair(part), cents: 2000_00 })
  charges = bill.divide([warranty(1, :extended, 1000_05)], items).charges
  covered = "Plan 1 covers this fault, first reported on 2025-06-01 at 20,000 miles."
  expect [0, 1, 2].map(at => who_pays(charges[at], items[at].repair)) == [
    "{covered} The customer pays $1,000.05 of its $1,000.05 deductible here.",
    covered,
    "No plan covers this line, so the customer pays.",
  ]
}
